// What removing some varieties leaves, worked out by counting again. The command runs none of this.
//
// A division of the varieties that stay is known by its side that lacks one of them, the anchor.
import ./division { Division }
import ./group { Group }
import ./tree { Tree }

// `total` is the sum of the consensus's support counts, once these are removed from every tree.
pub spec fn is_total_without(total: Int, trees: [Tree], removed: Group) -> Bool {
  opaque
  if removed.size == removed.variety_count { return total == 0 }
  any anchor in 0..removed.variety_count {
    not removed.holds(anchor) and any sides: List<Group> {
      lists_groupings(sides, trees, removed, anchor)
        and total == sides.sum(side => support_left(side, trees, removed, anchor))
    }
  }
}

// The list has each division of what stays that more than half of the trees contain, once.
pub spec fn lists_groupings(sides: [Group], trees: [Tree], removed: Group, anchor: Int) -> Bool {
  opaque
  sides.all_distinct(side => side) and every side: Group {
    sides.has(side) == is_grouping_left(side, trees, removed, anchor)
  }
}

pub spec fn is_grouping_left(side: Group, trees: [Tree], removed: Group, anchor: Int) -> Bool {
  2 <= side.size <= removed.variety_count - removed.size - 2
    and 2 * support_left(side, trees, removed, anchor) > trees.size
}

pub spec fn support_left(side: Group, trees: [Tree], removed: Group, anchor: Int) -> Int {
  opaque
  trees.count(tree => any division: Division {
    tree.contains(division) and is_remnant(side, division, removed, anchor)
  })
}

// `side` is what's left of the division's side that lacks the anchor.
pub spec fn is_remnant(side: Group, division: Division, removed: Group, anchor: Int) -> Bool {
  opaque
  side.variety_count == removed.variety_count and every variety in 0..removed.variety_count {
    side.holds(variety) == is_in_remnant(variety, division, removed, anchor)
  }
}

pub spec fn is_in_remnant(variety: Int, division: Division, removed: Group, anchor: Int) -> Bool {
  not removed.holds(variety) and division.group.holds(variety) != division.group.holds(anchor)
}
