// Why an unaffected division needn't be counted again.
part of removal

pub spec fn are_totals(totals: [Int], tally: Tally, groups: [Group]) -> Bool {
  totals.size == groups.size
    and every at, group in groups { is_total_without(totals[at], tally.trees, group) }
}

proof fn has_one_remnant(side: Group, division: Division, removed: Group, anchor: Int) {
  require is_remnant(side, division, removed, anchor)
  claim every other: Group {
    is_remnant(other, division, removed, anchor) == (other == side)
  } by {
    if is_remnant(other, division, removed, anchor) { same_members_are_equal(other, side) }
  }
}

// The division at this position in the tally has `side` as its remnant.
spec fn has_remnant(tally: Tally, at: Int, side: Group, removed: Group, anchor: Int) -> Bool {
  tally.holders.keys().get(at) is some(division) and is_remnant(side, division, removed, anchor)
}

// Unless its remnant lacks a majority, the division neither vanishes nor merges with another.
spec fn is_unaffected(tally: Tally, at: Int, removed: Group, anchor: Int) -> Bool {
  opaque
  every side: Group {
    if has_remnant(tally, at, side, removed, anchor)
        and 2 * support_left(side, tally.trees, removed, anchor) > tally.tree_count {
      stands_alone(tally, at, side, removed, anchor)
    }
  }
}

spec fn stands_alone(tally: Tally, at: Int, side: Group, removed: Group, anchor: Int) -> Bool {
  2 <= side.size <= removed.variety_count - removed.size - 2
    and every other in 0..tally.holders.size {
      other == at or not has_remnant(tally, other, side, removed, anchor)
    }
}

spec fn are_positions(positions: [Size], tally: Tally) -> Bool {
  positions.all_distinct(at => at) and every at in positions { at < tally.holders.size }
}

// Each division that the removal affects is at one of these positions.
spec fn covers(positions: [Size], tally: Tally, removed: Group) -> Bool {
  opaque
  every anchor in 0..removed.variety_count {
    removed.holds(anchor) or covers_for(positions, tally, removed, anchor)
  }
}

spec fn covers_for(positions: [Size], tally: Tally, removed: Group, anchor: Int) -> Bool {
  every at in 0..tally.holders.size {
    is_listed(positions, at) or is_unaffected(tally, at, removed, anchor)
  }
}

// Of the divisions that make up a majority, all are at these positions or none is.
proof fn class_is_whole(tally: Tally, positions: [Size], side: Group, removed: Group, anchor: Int) {
  require covers_for(positions, tally, removed, anchor), are_positions(positions, tally)
  claim if 2 * support_left(side, tally.trees, removed, anchor) > tally.tree_count
      and any at in positions { has_remnant(tally, at, side, removed, anchor) } {
    every at in 0..tally.holders.size {
      if has_remnant(tally, at, side, removed, anchor) { is_listed(positions, at) }
    }
  }
}

spec fn shown_at(tally: Tally, at: Int) -> Int {
  count = tally.holders.values().get(at)?.size else 0
  if 2 * count > tally.tree_count { count } else { 0 }
}

spec fn total_shown(tally: Tally) -> Int {
  opaque
  range_list(0, tally.holders.size).sum(at => shown_at(tally, at))
}

proof fn sum_of_members(members: [Size], end: Size, value: fn(Int) -> Int) {
  require members.all_distinct(member => member), every member in members { member < end }
  claim members.sum(member => value(member))
    == range_list(0, end).sum(number => if is_listed(members, number) { value(number) } else { 0 })

  if members.last() is some(last) {
    earlier = members[..members.size - 1]
    sum_of_members(earlier, end, value)
    sum_differs_at(
      range_list(0, end),
      last,
      number => if is_listed(members, number) { value(number) } else { 0 },
      number => if is_listed(earlier, number) { value(number) } else { 0 },
    )
  }
}

// `sides` has the groupings that are left of the first `end` divisions, apart from those at these
// positions, and they have the support that those divisions had.
spec fn lists_unaffected(
  sides: [Group],
  tally: Tally,
  positions: [Size],
  removed: Group,
  anchor: Int,
  end: Int,
) -> Bool {
  opaque
  sides.size <= end
    and sides.all_distinct(side => side)
    and (every side: Group {
      sides.has(side)
        == (is_grouping_left(side, tally.trees, removed, anchor) and any at in 0..end {
          not is_listed(positions, at) and has_remnant(tally, at, side, removed, anchor)
        })
    })
    and sides.sum(side => support_left(side, tally.trees, removed, anchor))
      == range_list(0, end).sum(at => shown_at(tally, at))
        - range_list(0, end)
          .sum(at => if is_listed(positions, at) { shown_at(tally, at) } else { 0 })
}

proof fn unaffected_add_up(tally: Tally, positions: [Size], removed: Group, anchor: Int, end: Int) {
  require covers_for(positions, tally, removed, anchor), 0 <= end <= tally.holders.size
  claim any sides: List<Group> {
    lists_unaffected(sides, tally, positions, removed, anchor, end)
  }

  if end == 0 {
    unaffected_exist([], tally, positions, removed, anchor, end)
  } else {
    unaffected_add_up(tally, positions, removed, anchor, end - 1)
    division = tally.holders.keys()[end - 1]
    group_exists(
      removed.variety_count,
      variety => is_in_remnant(variety, division, removed, anchor),
      removed.variety_count,
    )
    prove every sides: List<Group> {
      every side: Group {
        if lists_unaffected(sides, tally, positions, removed, anchor, end - 1)
            and is_remnant(side, division, removed, anchor) {
          any more: List<Group> {
            lists_unaffected(more, tally, positions, removed, anchor, end)
          }
        }
      }
    } by {
      one_more_unaffected(sides, side, tally, positions, removed, anchor, end)
    }
  }
}

proof fn one_more_unaffected(
  sides: [Group],
  side: Group,
  tally: Tally,
  positions: [Size],
  removed: Group,
  anchor: Int,
  end: Int,
) {
  require covers_for(positions, tally, removed, anchor), 0 < end <= tally.holders.size
  require lists_unaffected(sides, tally, positions, removed, anchor, end - 1),
    has_remnant(tally, end - 1, side, removed, anchor)
  claim any more: List<Group> {
    lists_unaffected(more, tally, positions, removed, anchor, end)
  }

  has_one_remnant(side, tally.holders.keys()[end - 1], removed, anchor)
  if is_listed(positions, end - 1) {
    // This one is counted again, so the list stays as it was.
    unaffected_exist(sides, tally, positions, removed, anchor, end)
  } else {
    unaffected_keeps_support(tally, end - 1, side, removed, anchor)
    if is_grouping_left(side, tally.trees, removed, anchor) {
      prove stands_alone(tally, end - 1, side, removed, anchor)
      prove not sides.has(side)
      unaffected_exist(sides + [side], tally, positions, removed, anchor, end)
    } else {
      unaffected_exist(sides, tally, positions, removed, anchor, end)
    }
  }
}

proof fn unaffected_exist(
  sides: [Group],
  tally: Tally,
  positions: [Size],
  removed: Group,
  anchor: Int,
  end: Int,
) {
  require lists_unaffected(sides, tally, positions, removed, anchor, end), end <= tally.holders.size
  claim any more: List<Group> {
    lists_unaffected(more, tally, positions, removed, anchor, end)
  }
}

proof fn unaffected_keeps_support(
  tally: Tally,
  at: Size,
  side: Group,
  removed: Group,
  anchor: Int,
) {
  require is_unaffected(tally, at, removed, anchor), has_remnant(tally, at, side, removed, anchor)
  claim shown_at(tally, at)
    == if is_grouping_left(side, tally.trees, removed, anchor) {
      support_left(side, tally.trees, removed, anchor)
    } else {
      0
    }

  lists_each_holder(tally)
  holders_give_support(tally, [at], side, removed, anchor)
  prove holder_count(tally, [at]) == tally.trees.count(tree => contains_at(tree, tally, at))
}

// `sides` has the groupings that are left of the divisions at these positions.
proof fn adds_up(
  tally: Tally,
  positions: [Size],
  removed: Group,
  anchor: Int,
  sides: [Group],
  total: Int,
) {
  require are_positions(positions, tally), covers_for(positions, tally, removed, anchor)
  require 0 <= anchor < removed.variety_count, not removed.holds(anchor)
  require sides.all_distinct(side => side),
    sides.size <= 1 << 32,
    every side: Group {
      sides.has(side)
        == (is_grouping_left(side, tally.trees, removed, anchor)
          and any at in positions { has_remnant(tally, at, side, removed, anchor) })
    }

  require total
    == total_shown(tally)
      - positions.sum(at => shown_at(tally, at))
      + sides.sum(side => support_left(side, tally.trees, removed, anchor))
  claim is_total_without(total, tally.trees, removed)

  prove removed.size < removed.variety_count

  unaffected_add_up(tally, positions, removed, anchor, tally.holders.size)
  sum_of_members(positions, tally.holders.size, at => shown_at(tally, at))
  prove every side: Group {
    if is_grouping_left(side, tally.trees, removed, anchor) {
      any at in 0..tally.holders.size { has_remnant(tally, at, side, removed, anchor) }
    }
  } by {
    support_is_in_tally(tally, side, removed, anchor)
  }

  prove every rest: List<Group> {
    if lists_unaffected(rest, tally, positions, removed, anchor, tally.holders.size) {
      is_total_without(total, tally.trees, removed)
    }
  } by {
    prove every side in rest { not sides.has(side) } by {
      class_is_whole(tally, positions, side, removed, anchor)
    }

    // Those that were counted again and the unaffected ones make up the whole total.
    prove lists_groupings(sides + rest, tally.trees, removed, anchor)
    prove total == (sides + rest).sum(side => support_left(side, tally.trees, removed, anchor))
  }
}

// One of the first `end` divisions is in the tree, and has `side` as its remnant.
spec fn supports(
  tree: Tree,
  tally: Tally,
  side: Group,
  removed: Group,
  anchor: Int,
  end: Int,
) -> Bool {
  any at in 0..end {
    contains_at(tree, tally, at) and has_remnant(tally, at, side, removed, anchor)
  }
}

proof fn support_is_in_tally(tally: Tally, side: Group, removed: Group, anchor: Int) {
  claim support_left(side, tally.trees, removed, anchor)
    == tally.trees.count(tree => supports(tree, tally, side, removed, anchor, tally.holders.size))

  prove every tree in tally.trees {
    every division: Division {
      if tree.contains(division) { tally.holders.keys().has(division) }
    }
  }

  prove every tree in tally.trees {
    supports(tree, tally, side, removed, anchor, tally.holders.size) == any division: Division {
      tree.contains(division) and is_remnant(side, division, removed, anchor)
    }
  }
}

spec fn contains_any(tree: Tree, tally: Tally, positions: [Size]) -> Bool {
  any at in positions { contains_at(tree, tally, at) }
}

spec fn holder_count(tally: Tally, positions: [Size]) -> Int {
  opaque
  tally.trees.count(tree => contains_any(tree, tally, positions))
}

spec fn positions_for(merged: Map<Group, List<Size>>, side: Group) -> [Size] {
  if merged.get(side) is some(positions) { positions } else { [] }
}

// A remnant with a majority has all of its trees if it's there, and no other has too many.
spec fn is_counted(
  side: Group,
  merged: Map<Group, List<Size>>,
  tally: Tally,
  removed: Group,
  anchor: Int,
) -> Bool {
  support = support_left(side, tally.trees, removed, anchor)
  count = holder_count(tally, positions_for(merged, side))
  count <= support and if 2 * support > tally.tree_count and merged.has(side) { count == support }
}

proof fn holders_give_support(
  tally: Tally,
  positions: [Size],
  side: Group,
  removed: Group,
  anchor: Int,
) {
  require every at in positions { has_remnant(tally, at, side, removed, anchor) }

  spec support = support_left(side, tally.trees, removed, anchor)
  claim holder_count(tally, positions) <= support
  claim if positions.is_empty() { holder_count(tally, positions) == 0 }
  claim if (every at in 0..tally.holders.size {
    if has_remnant(tally, at, side, removed, anchor) { positions.has(at) }
  }) {
    holder_count(tally, positions) == support
  }

  support_is_in_tally(tally, side, removed, anchor)
}
