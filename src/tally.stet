// Counts how many trees contain each division.
import parallel
import ./division { Division }
import ./renumbering { Renumbering }
import ./tree { Tree }

part proofs/tally

pub type Tally {
  pub readonly variety_count: Size,
  pub readonly tree_count: Size,

  // For each division, the numbers of the trees that contain it.
  pub readonly holders: Map<Division, List<Size>>,

  pub readonly trees: ProofOnly<List<Tree>>,
}
  claim @tree_count == @trees.size
  claim every tree in @trees { tree.tips.size == @variety_count }
  claim every division: Division {
    holders_of(@holders, division) == containing(@trees, division)
  }
  claim every _, numbers in @holders { numbers.size > 0 }

pub spec fn holders_of(holders: Map<Division, List<Size>>, division: Division) -> [Int] {
  if holders.get(division) is some(numbers) { numbers } else { [] }
}

// The numbers of the trees that contain the division.
pub spec fn containing(trees: [Tree], division: Division) -> [Int] {
  claim result.size == trees.count(tree => tree.contains(division))
  claim every number in result { 0 <= number < trees.size }

  last = trees.last() else return []
  earlier = containing(trees[..trees.size - 1], division)
  if last.contains(division) { earlier + [trees.size - 1] } else { earlier }
}

// Gives each tree one vote.
pub fn Tally.of(trees: [Tree], variety_count: Size) -> Tally {
  proved require every tree in trees { tree.tips.size == variety_count }
  claim result.trees == trees and result.variety_count == variety_count

  var holders = Map<Division, List<Size>>()
  for number, tree in trees {
    invariant every division: Division {
      holders_of(holders, division) == containing(trees[..number], division)
    }

    invariant every _, numbers in holders { numbers.size > 0 }

    spec before = holders
    divisions = tree.divisions()
    for division in divisions {
      invariant every _, numbers in holders { numbers.size > 0 }
      invariant every other: Division {
        holders_of(holders, other)
          == if divisions.has(other) and not _rest.has(other) {
            holders_of(before, other) + [number]
          } else {
            holders_of(before, other)
          }
      }

      holders.get_or_insert(division, []).push(number)
    }
  }

  Tally { variety_count, tree_count: trees.size, holders, trees: proof_only(trees) }
}

// Returns the tally of `trees`, which are this one's trees with just the varieties that stay. It
// goes through the divisions, which are far fewer than the trees' branches.
pub fn Tally.narrowed(self, renumbering: Renumbering, trees: ProofOnly<List<Tree>>) -> Tally {
  proved require renumbering.numbers.size == @variety_count
    and renumbering.narrows_all(@trees, trees)
  claim result.trees == trees and result.variety_count == renumbering.kept.size

  proof lists_each_holder(self)
  narrowed = parallel.filled_by(@holders.size, at => renumbering.narrow(@holders.key_at(at)))
  spec narrowings = narrowed
  prove are_narrowings(narrowings, self, renumbering)
  var holders = Map<Division, List<Size>>()
  holders.reserve(narrowed.size)
  for at, left in take narrowed {
    invariant every _, numbers in holders { numbers.size > 0 }
    invariant every division: Division {
      is_pooled(holders_of(holders, division), self, narrowings, division, at)
    }

    if take left is some(division) {
      pool(edit holders.get_or_insert(division, []), @holders.value_at(at))
    }
  }

  prove are_narrowings(narrowings, self, renumbering) and renumbering.narrows_all(@trees, trees)
  prove every division: Division {
    is_pooled(holders_of(holders, division), self, narrowings, division, narrowings.size)
  }

  prove every division: Division {
    holders_of(holders, division) == containing(trees, division)
  } by {
    pool_is_complete(holders_of(holders, division), self, renumbering, narrowings, trees, division)
  }

  Tally { variety_count: renumbering.kept.size, tree_count: @tree_count, holders, trees }
}

// A tree that's in both lists is kept once.
fn pool(edit numbers: List<Size>, more: [Size]) {
  proved require is_rising(more)
  claim every number in numbers { is_listed(old numbers, number) or is_listed(more, number) }
  claim is_rising(numbers) and numbers.size >= min(more.size, 1)
  claim every number: Int {
    is_listed(numbers, number) == (is_listed(old numbers, number) or is_listed(more, number))
  }

  was_empty = numbers.is_empty()
  numbers.extend(more)
  if was_empty { return }
  numbers.sort()
  numbers.dedup()
}

// Returns how many trees contain the division.
pub fn Tally.support(self, division: Division) -> Size {
  claim result == @trees.count(tree => tree.contains(division))

  @holders.get(division)?.size else 0
}

pub fn Tally.is_majority(self, count: Size) -> Bool { count > @tree_count / 2 }

// Returns the divisions that more than half of the trees contain.
pub fn Tally.majority(self) -> List<Division> {
  claim result.all_distinct(division => division)
  claim every division: Division {
    result.has(division) == (2 * @trees.count(tree => tree.contains(division)) > @trees.size)
  }

  // The trees never outvote themselves: any two of these stand together in some tree.
  claim every first in result {
    every second in result {
      any tree in @trees { tree.contains(first) and tree.contains(second) }
    }
  }

  @holders.filter_map((division, numbers) => if @is_majority(numbers.size) {
    division
  } else {
    none
  })
}

// Returns the sum of the consensus's support counts.
pub fn Tally.total_support(self) -> Int {
  claim is_total_support(result, @trees)

  @majority().sum(division => Int(@support(division)))
}

pub spec fn is_total_support(total: Int, trees: [Tree]) -> Bool {
  opaque
  any majority: List<Division> {
    majority.all_distinct(division => division)
      and (every division: Division {
        majority.has(division) == (2 * trees.count(tree => tree.contains(division)) > trees.size)
      })
      and total == majority.sum(division => trees.count(tree => tree.contains(division)))
  }
}
