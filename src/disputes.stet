// What the ranking has to find, worked out by counting again. The command runs none of this.
import ./division { Division }
import ./tree { Tree }

// The list has each division that's in any of the trees, once.
pub spec fn lists_divisions(divisions: [Division], trees: [Tree]) -> Bool {
  divisions.all_distinct(division => division)
    and every division: Division { divisions.has(division) == (support(trees, division) > 0) }
}

pub spec fn support(trees: [Tree], division: Division) -> Int {
  trees.count(tree => tree.contains(division))
}

// Each tree that has a division is one dispute, unless they're more than half of the trees.
pub spec fn disputed(trees: [Tree], count: Int) -> Int {
  if 2 * count > trees.size { 0 } else { count }
}

pub spec fn count_disputes(divisions: [Division], trees: [Tree]) -> Int {
  divisions.sum(division => disputed(trees, support(trees, division)))
}

// The disputes once the variety is removed from every tree.
pub spec fn count_disputes_without(divisions: [Division], trees: [Tree], variety: Int) -> Int {
  range_list(0, divisions.size).sum(at => disputes_left_at(divisions, trees, variety, at))
}

// Divisions that have become the same are counted once, at the first of them.
pub spec fn disputes_left_at(divisions: [Division], trees: [Tree], variety: Int, at: Int) -> Int {
  division = divisions.get(at) else return 0
  is_first = every earlier in 0..at { not are_same_without(division, divisions[earlier], variety) }
  if is_first and side_size(division, variety) > 2 {
    disputed(trees, support_without(trees, division, variety))
  } else {
    0
  }
}

// The number of varieties on the same side as this one, including itself.
pub spec fn side_size(division: Division, variety: Int) -> Int {
  if division.group.holds(variety) {
    division.group.size
  } else {
    division.group.variety_count - division.group.size
  }
}

pub spec fn support_without(trees: [Tree], division: Division, variety: Int) -> Int {
  trees.count(tree => any other: Division {
    tree.contains(other) and are_same_without(division, other, variety)
  })
}

// The two divide all the other varieties in the same way.
pub spec fn are_same_without(first: Division, second: Division, variety: Int) -> Bool {
  opaque
  count = first.group.variety_count
  second.group.variety_count == count
    and ((every other in 0..count {
      other == variety or first.group.holds(other) == second.group.holds(other)
    })
      or every other in 0..count {
        other == variety or first.group.holds(other) != second.group.holds(other)
      })
}
