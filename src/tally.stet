// Counts how many trees contain each division.
import ./division { Division }

pub type Tally {
  pub readonly tree_count: Size = 0,

  // For each division, the numbers of the trees that contain it.
  pub readonly holders: Map<Division, List<Size>> = Map(),

  // The divisions of each tree that has been added.
  trees: ProofOnly<List<Set<Division>>> = proof_only([]),
}
  claim @tree_count == @trees.size
  claim every division: Division {
    holder_count(@holders, division) == @trees.count(tree => tree.has(division))
  }

spec fn holder_count(holders: Map<Division, List<Size>>, division: Division) -> Int {
  if holders.get(division) is some(trees) { trees.size } else { 0 }
}

pub fn Tally.new() -> Tally {
  claim result.trees.is_empty()

  Tally {}
}

pub fn Tally.add_tree(edit self, divisions: Set<Division>) {
  claim @trees == old @trees + [divisions]

  spec before = @holders
  for division in divisions {
    invariant every other: Division {
      holder_count(@holders, other)
        == holder_count(before, other) + Int(divisions.has(other) and not _rest.has(other))
    }

    @holders.get_or_insert(division, []).push(@tree_count)
  }

  @tree_count += 1
  @trees = proof_only(@trees + [divisions])
}

// Returns how many trees contain the division.
pub fn Tally.support(self, division: Division) -> Size {
  claim result == @trees.count(tree => tree.has(division))

  @holders.get(division)?.size else 0
}

pub fn Tally.is_majority(self, count: Size) -> Bool { count > @tree_count / 2 }

// Returns the divisions that more than half of the trees contain.
pub fn Tally.majority(self) -> List<Division> {
  claim every division: Division {
    result.has(division) == (2 * @trees.count(tree => tree.has(division)) > @trees.size)
  }

  // The trees never outvote themselves: any two of these stand together in some tree.
  claim every first in result {
    every second in result {
      any tree in @trees { tree.has(first) and tree.has(second) }
    }
  }

  @holders.keys().filter(division => @is_majority(@support(division)))
}
