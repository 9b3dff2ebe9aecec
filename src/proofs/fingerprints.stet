// Why the divisions that `keep_affected` drops are unaffected.
//
// Divisions with one remnant have one fingerprint, even when more varieties are removed. Its votes
// are then at least the number of trees that have any of them, and more than any one of them has.
part of removal

spec fn are_apart(removed: Group, kept: Group) -> Bool {
  every variety: Int { not (removed.holds(variety) and kept.holds(variety)) }
}

// How many of the first `end` varieties are kept, and inside the group or else outside it.
spec fn kept_on_side(group: Group, kept: Group, inside: Bool, end: Int) -> Int {
  range_list(0, end).count(variety => kept.holds(variety) and group.holds(variety) == inside)
}

spec fn keeps_two_each(division: Division, kept: Group) -> Bool {
  opaque
  kept_on_side(division.group, kept, true, kept.variety_count) >= 2
    and kept_on_side(division.group, kept, false, kept.variety_count) >= 2
}

proof fn kept_counts(group: Group, kept: Group) {
  require group.variety_count == kept.variety_count

  spec inside = kept_on_side(group, kept, true, kept.variety_count)
  claim inside + kept_on_side(group, kept, false, kept.variety_count) == kept.size
  claim group.size + kept.size - kept.variety_count <= inside <= group.size

  size_is_count(group)
  kept_counts_below(group, kept, kept.variety_count)
}

proof fn kept_counts_below(group: Group, kept: Group, end: Size) {
  spec inside = kept_on_side(group, kept, true, end)
  spec group_size = range_list(0, end).count(variety => group.holds(variety))
  spec kept_size = range_list(0, end).count(variety => kept.holds(variety))
  claim inside + kept_on_side(group, kept, false, end) == kept_size
  claim group_size + kept_size - end <= inside <= group_size

  if end > 0 { kept_counts_below(group, kept, end - 1) }
}

proof fn count_of_members(members: [Variety], group: Group, kept: Group) {
  require members.all_distinct(variety => variety), group.variety_count == kept.variety_count
  require every variety: Variety { members.has(variety) == group.holds(variety) }
  claim members.count(variety => kept.holds(variety))
    == kept_on_side(group, kept, true, kept.variety_count)

  sum_of_members(members, group.variety_count, variety => Int(kept.holds(variety)))
  prove every variety in 0..group.variety_count {
    is_listed(members, variety) == group.holds(variety)
  }
}

proof fn does_not_vanish(
  side: Group,
  division: Division,
  removed: Group,
  anchor: Int,
  kept: Group,
) {
  require is_remnant(side, division, removed, anchor), keeps_two_each(division, kept)
  require are_apart(removed, kept), removed.variety_count == kept.variety_count
  claim 2 <= side.size <= removed.variety_count - removed.size - 2

  size_is_count(side)
  size_is_count(removed)
  sides_hold_kept(side, division, removed, anchor, kept, kept.variety_count)
}

proof fn sides_hold_kept(
  side: Group,
  division: Division,
  removed: Group,
  anchor: Int,
  kept: Group,
  end: Size,
) {
  require is_remnant(side, division, removed, anchor),
    are_apart(removed, kept),
    end <= removed.variety_count

  spec side_size = range_list(0, end).count(variety => side.holds(variety))
  claim kept_on_side(division.group, kept, not division.group.holds(anchor), end) <= side_size
  claim kept_on_side(division.group, kept, division.group.holds(anchor), end)
    <= end - side_size - range_list(0, end).count(variety => removed.holds(variety))

  if end > 0 {
    sides_hold_kept(side, division, removed, anchor, kept, end - 1)
  }
}

spec fn are_fingerprints(
  fingerprints: [u64],
  tally: Tally,
  positions: [Size],
  kept: Group,
  pivot: Int,
) -> Bool {
  fingerprints.size == positions.size and every index, at in positions {
    tally.holders.keys().get(at) is some(division)
      and fingerprints[index] == division.group.spec_fingerprint(kept, pivot)
  }
}

spec fn votes_at(tally: Tally, at: Int) -> Int { tally.holders.values().get(at)?.size else 0 }

// The fingerprint's votes from the divisions at the first `end` positions.
spec fn votes_for(
  tally: Tally,
  positions: [Size],
  fingerprints: [u64],
  fingerprint: u64,
  end: Int,
) -> Int {
  if end <= 0 { return 0 }
  votes = if fingerprints.get(end - 1) == fingerprint and positions.get(end - 1) is some(at) {
    votes_at(tally, at)
  } else {
    0
  }

  votes_for(tally, positions, fingerprints, fingerprint, end - 1) + votes
}

spec fn may_drop(
  tally: Tally,
  positions: [Size],
  fingerprints: [u64],
  kept: Group,
  index: Int,
) -> Bool {
  opaque
  at = positions.get(index) else return false
  fingerprint = fingerprints.get(index) else return false
  division = tally.holders.keys().get(at) else return false
  votes = votes_for(tally, positions, fingerprints, fingerprint, positions.size)
  2 * votes <= tally.tree_count or (votes <= votes_at(tally, at) and keeps_two_each(division, kept))
}

proof fn votes_bound_support(
  tally: Tally,
  positions: [Size],
  fingerprints: [u64],
  fingerprint: u64,
  end: Size,
) {
  require end <= positions.size,
    fingerprints.size == positions.size,
    are_positions(positions, tally)
  claim tally.trees.count(
    tree => has_fingerprint(tree, tally, positions, fingerprints, fingerprint, end)
  ) <= votes_for(tally, positions, fingerprints, fingerprint, end)

  if end > 0 {
    votes_bound_support(tally, positions, fingerprints, fingerprint, end - 1)
    lists_each_holder(tally)
    prove votes_at(tally, positions[end - 1])
      == tally.trees.count(tree => contains_at(tree, tally, positions[end - 1]))
  }
}

spec fn has_fingerprint(
  tree: Tree,
  tally: Tally,
  positions: [Size],
  fingerprints: [u64],
  fingerprint: u64,
  end: Int,
) -> Bool {
  any index in 0..end {
    fingerprints.get(index) == fingerprint
      and positions.get(index) is some(at)
      and contains_at(tree, tally, at)
  }
}

proof fn votes_hold_both(
  tally: Tally,
  positions: [Size],
  fingerprints: [u64],
  first: Size,
  second: Size,
  end: Size,
) {
  require end <= positions.size, fingerprints.size == positions.size
  require first < positions.size,
    second < positions.size,
    first != second,
    fingerprints[first] == fingerprints[second]
  claim votes_for(tally, positions, fingerprints, fingerprints[first], end)
    >= (if first < end { votes_at(tally, positions[first]) } else { 0 })
      + (if second < end { votes_at(tally, positions[second]) } else { 0 })

  if end > 0 {
    votes_hold_both(tally, positions, fingerprints, first, second, end - 1)
  }
}

// Fingerprints are taken from one pivot, but this holds whichever anchor the remnants have.
proof fn still_covers(
  tally: Tally,
  positions: [Size],
  fingerprints: [u64],
  kept: Group,
  pivot: Int,
  fewer: [Size],
  removed: Group,
) {
  require are_positions(positions, tally),
    are_fingerprints(fingerprints, tally, positions, kept, pivot),
    kept.holds(pivot)
  require kept.variety_count == tally.variety_count, removed.variety_count == tally.variety_count
  require are_apart(removed, kept), covers(positions, tally, removed)
  require every index, at in positions {
    fewer.has(at) or may_drop(tally, positions, fingerprints, kept, index)
  }

  claim covers(fewer, tally, removed)

  prove every anchor in 0..removed.variety_count {
    if not removed.holds(anchor) { covers_for(fewer, tally, removed, anchor) }
  } by {
    prove covers_for(positions, tally, removed, anchor)
    prove every index, at in positions {
      if not fewer.has(at) { is_unaffected(tally, at, removed, anchor) }
    } by {
      prove every side: Group {
        if has_remnant(tally, at, side, removed, anchor)
            and 2 * support_left(side, tally.trees, removed, anchor) > tally.tree_count {
          stands_alone(tally, at, side, removed, anchor)
        }
      } by {
        dropped_stands_alone(
          tally, positions, fingerprints, kept, pivot, index, side, removed, anchor,
        )
      }
    }
  }
}

proof fn dropped_stands_alone(
  tally: Tally,
  positions: [Size],
  fingerprints: [u64],
  kept: Group,
  pivot: Int,
  index: Size,
  side: Group,
  removed: Group,
  anchor: Int,
) {
  require are_positions(positions, tally),
    are_fingerprints(fingerprints, tally, positions, kept, pivot),
    kept.holds(pivot)
  require kept.variety_count == tally.variety_count, removed.variety_count == tally.variety_count
  require are_apart(removed, kept), covers_for(positions, tally, removed, anchor)
  require index < positions.size, may_drop(tally, positions, fingerprints, kept, index)
  require has_remnant(tally, positions[index], side, removed, anchor),
    2 * support_left(side, tally.trees, removed, anchor) > tally.tree_count
  claim stands_alone(tally, positions[index], side, removed, anchor)

  division = tally.holders.keys()[positions[index]]
  class_is_whole(tally, positions, side, removed, anchor)
  prove every other, at in positions {
    if has_remnant(tally, at, side, removed, anchor) { fingerprints[other] == fingerprints[index] }
  } by {
    lists_each_holder(tally)
    one_remnant_one_fingerprint(
      side,
      tally.holders.keys()[at],
      division,
      removed,
      anchor,
      kept,
      pivot,
    )
  }

  support_is_in_tally(tally, side, removed, anchor)
  votes_bound_support(tally, positions, fingerprints, fingerprints[index], positions.size)
  prove every tree in tally.trees {
    if supports(tree, tally, side, removed, anchor, tally.holders.size) {
      has_fingerprint(tree, tally, positions, fingerprints, fingerprints[index], positions.size)
    }
  }

  votes = votes_for(tally, positions, fingerprints, fingerprints[index], positions.size)
  prove support_left(side, tally.trees, removed, anchor) <= votes
  does_not_vanish(side, division, removed, anchor, kept)
  prove every other, at in positions {
    if other != index { not has_remnant(tally, at, side, removed, anchor) }
  } by {
    if has_remnant(tally, at, side, removed, anchor) {
      votes_hold_both(tally, positions, fingerprints, index, other, positions.size)
    }
  }
}

proof fn one_remnant_one_fingerprint(
  side: Group,
  first: Division,
  second: Division,
  removed: Group,
  anchor: Int,
  kept: Group,
  pivot: Int,
) {
  require is_remnant(side, first, removed, anchor), is_remnant(side, second, removed, anchor)
  require are_apart(removed, kept), kept.holds(pivot), removed.variety_count == kept.variety_count
  require first.group.variety_count == kept.variety_count,
    second.group.variety_count == kept.variety_count
  claim first.group.spec_fingerprint(kept, pivot) == second.group.spec_fingerprint(kept, pivot)

  fingerprints_match(first.group, second.group, kept, pivot)
}

proof fn batches_join(tally: Tally, batches: [[Group]], totals: [List<Int>]) {
  require totals.size == batches.size,
    every at, batch in batches { are_totals(totals[at], tally, batch) }
  claim are_totals(totals.flat_map(batch => batch), tally, batches.flat_map(batch => batch))

  if batches.size > 0 {
    batches_join(tally, batches[..batches.size - 1], totals[..totals.size - 1])
  }
}
