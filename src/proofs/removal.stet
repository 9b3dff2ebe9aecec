// Why a settled division needn't be counted again.
part of removal

pub spec fn are_totals(totals: [Int], tally: Tally, groups: [Group]) -> Bool {
  totals.size == groups.size
    and every at, group in groups { is_total_without(totals[at], tally.trees, group) }
}

proof fn has_one_remnant(side: Group, division: Division, removed: Group, anchor: Int) {
  require is_remnant(side, division, removed, anchor)
  claim every other: Group {
    is_remnant(other, division, removed, anchor) == (other == side)
  } by {
    if is_remnant(other, division, removed, anchor) { same_members_are_equal(other, side) }
  }
}

// The division at this position in the tally has `side` as its remnant.
spec fn leaves(tally: Tally, at: Int, side: Group, removed: Group, anchor: Int) -> Bool {
  tally.holders.keys().get(at) is some(division) and is_remnant(side, division, removed, anchor)
}

spec fn covers_majorities(positions: [Size], tally: Tally, removed: Group, anchor: Int) -> Bool {
  (every at in positions { at < tally.holders.size }) and every side: Group {
    if 2 * support_left(side, tally.trees, removed, anchor) > tally.tree_count {
      every at in 0..tally.holders.size {
        if leaves(tally, at, side, removed, anchor) { positions.has(at) }
      }
    }
  }
}

spec fn contains_at(tree: Tree, tally: Tally, at: Int) -> Bool {
  opaque
  tally.holders.keys().get(at) is some(division) and tree.contains(division)
}

// One of the first `end` divisions is in the tree, and has `side` as its remnant.
spec fn supports(
  tree: Tree,
  tally: Tally,
  side: Group,
  removed: Group,
  anchor: Int,
  end: Int,
) -> Bool {
  any at in 0..end {
    contains_at(tree, tally, at) and leaves(tally, at, side, removed, anchor)
  }
}

proof fn support_is_in_tally(tally: Tally, side: Group, removed: Group, anchor: Int) {
  claim support_left(side, tally.trees, removed, anchor)
    == tally.trees.count(tree => supports(tree, tally, side, removed, anchor, tally.holders.size))

  prove every tree in tally.trees {
    every division: Division {
      if tree.contains(division) { tally.holders.keys().has(division) }
    }
  }

  prove every tree in tally.trees {
    supports(tree, tally, side, removed, anchor, tally.holders.size) == any division: Division {
      tree.contains(division) and is_remnant(side, division, removed, anchor)
    }
  }
}

spec fn contains_any(tree: Tree, tally: Tally, positions: [Size]) -> Bool {
  any at in positions { contains_at(tree, tally, at) }
}

spec fn holder_count(tally: Tally, positions: [Size]) -> Int {
  opaque
  tally.trees.count(tree => contains_any(tree, tally, positions))
}

spec fn positions_for(merged: Map<Group, List<Size>>, side: Group) -> [Size] {
  if merged.get(side) is some(positions) { positions } else { [] }
}

// A remnant with a majority is there with all of its trees, and no other has too many.
spec fn is_counted(
  side: Group,
  merged: Map<Group, List<Size>>,
  tally: Tally,
  removed: Group,
  anchor: Int,
) -> Bool {
  support = support_left(side, tally.trees, removed, anchor)
  count = holder_count(tally, positions_for(merged, side))
  count <= support and if 2 * support > tally.tree_count { merged.has(side) and count == support }
}

proof fn holders_give_support(
  tally: Tally,
  positions: [Size],
  side: Group,
  removed: Group,
  anchor: Int,
) {
  require every at in positions { leaves(tally, at, side, removed, anchor) }

  spec support = support_left(side, tally.trees, removed, anchor)
  claim holder_count(tally, positions) <= support
  claim if positions.is_empty() { holder_count(tally, positions) == 0 }
  claim if (every at in 0..tally.holders.size {
    if leaves(tally, at, side, removed, anchor) { positions.has(at) }
  }) {
    holder_count(tally, positions) == support
  }

  support_is_in_tally(tally, side, removed, anchor)
}

proof fn tally_facts(tally: Tally) {
  claim every at in 0..tally.holders.size {
    tally.holders.keys()[at].group.variety_count == tally.variety_count
      and tally.holders.values()[at].size == tally.trees.count(tree => contains_at(tree, tally, at))
      and every number in 0..tally.tree_count {
        tally.holders.values()[at].has(number) == contains_at(tally.trees[number], tally, at)
      }
  } by {
    division = tally.holders.keys()[at]
    prove tally.holders.values()[at] == containing(tally.trees, division)
    lists_holders(tally.trees, division)
  }
}

proof fn lists_holders(trees: [Tree], division: Division) {
  claim every number, tree in trees {
    containing(trees, division).has(number) == tree.contains(division)
  }

  if trees.size > 0 { lists_holders(trees[..trees.size - 1], division) }
}
