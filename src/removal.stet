// Works out the consensus's total support with a few varieties removed, without trimming again.
//
// What's left of a division is its remnant, and divisions with the same remnant become one. Nearly
// every division is unaffected: it adds just what it did to the total, so it needn't be counted
// again. One that's unaffected when many groups are removed together is unaffected by each of them
// alone. So the groups are halved again and again, and each half keeps just the divisions that it
// may affect.
import parallel
import ./division { Division }
import ./group {
  Group, Variety, group_exists, fingerprints_match, same_members_are_equal, size_is_count,
}
import ./remnants {
  is_grouping_left, is_in_remnant, is_remnant, is_total_without, lists_groupings, support_left,
}
import ./tally { Tally, contains_at, is_listed, lists_each_holder }
import ./tree { Tree }

part proofs/fingerprints, proofs/removal

// With fewer, a batch would remove so many varieties that it affected nearly every division.
const batch_count = 16

// Returns the sum of the consensus's support counts, once each group alone is removed from every
// tree.
pub fn totals_without(tally: Tally, groups: [Group]) -> List<Int> {
  proved require every group in groups { group.variety_count == tally.variety_count }
  claim are_totals(result, tally, groups)

  all = List.filled_by(tally.holders.size, at => Size(at))
  before = all.sum(at => support_shown(tally, at))
  proof sum_of_members(all, tally.holders.size, at => shown_at(tally, at))
  prove before == total_shown(tally)
  prove every group: Group { covers(all, tally, group) }
  batches = groups.chunks(groups.size / batch_count + 1).list()
  totals = parallel.map(batches, batch => totals_by_halves(tally, before, all, batch))
  proof batches_join(tally, batches, totals)
  totals.flat_map(batch => batch)
}

// `positions` has each division in the tally that any of the groups affects.
fn totals_by_halves(tally: Tally, before: Int, positions: [Size], groups: [Group]) -> List<Int> {
  proved require before == total_shown(tally) and are_positions(positions, tally)
  proved require every group in groups {
    group.variety_count == tally.variety_count and covers(positions, tally, group)
  }

  claim are_totals(result, tally, groups)

  fewer = keep_affected(tally, positions, left_by_all(groups, tally.variety_count))
  if groups.size <= 1 {
    return groups.map(group => total_without(tally, before, fewer, group))
  }

  half = groups.size / 2
  totals_by_halves(tally, before, fewer, groups[..half])
    + totals_by_halves(tally, before, fewer, groups[half..])
}

fn left_by_all(groups: [Group], variety_count: Size) -> Group {
  claim result.variety_count == variety_count
  claim every group in groups { are_apart(group, result) }

  var kept = Group.empty(variety_count).rest()
  for done, group in groups {
    invariant kept.variety_count == variety_count
    invariant every earlier in groups[..done] { are_apart(earlier, kept) }

    members = group.members()
    for at, variety in members {
      invariant kept.variety_count == variety_count
      invariant every earlier in groups[..done] { are_apart(earlier, kept) }
      invariant every earlier in members[..at] { not kept.holds(earlier) }

      if kept.has(variety) { kept.toggle(variety) }
    }
  }

  kept
}

// Drops the divisions that are unaffected so long as the varieties in `kept` stay. Making every
// remnant would be slow, so they're told apart by their fingerprints. Two that match by chance only
// cost time. A fingerprint is of the side that lacks the pivot, which is one of the kept varieties.
fn keep_affected(tally: Tally, positions: [Size], kept: Group) -> List<Size> {
  proved require are_positions(positions, tally) and kept.variety_count == tally.variety_count
  claim are_positions(result, tally)
  claim every removed: Group {
    if removed.variety_count == tally.variety_count
        and are_apart(removed, kept)
        and covers(positions, tally, removed) {
      covers(result, tally, removed)
    }
  }

  proof lists_each_holder(tally)
  pivot = kept.first() else return positions
  fingerprints = positions.map(at => tally.holders.key_at(at).group.fingerprint(kept, pivot))
  votes = votes_by_fingerprint(tally, positions, fingerprints)
  var fewer = List<Size>()
  for index, at in positions {
    invariant fewer.all_distinct(kept_at => kept_at)
      and every kept_at in fewer { positions[..index].has(kept_at) }
    invariant every earlier in 0..index {
      fewer.has(positions[earlier]) or may_drop(tally, positions, fingerprints, kept, earlier)
    }

    pooled = votes[fingerprints[index]]
    if not tally.is_majority(pooled) { continue }
    has_company = pooled > tally.holders.value_at(at).size
    if has_company or may_vanish(tally.holders.key_at(at), kept) { fewer.push(at) }
  }

  prove every removed: Group {
    if removed.variety_count == tally.variety_count
        and are_apart(removed, kept)
        and covers(positions, tally, removed) {
      covers(fewer, tally, removed)
    }
  } by {
    still_covers(tally, positions, fingerprints, kept, pivot, fewer, removed)
  }

  fewer
}

// A tree that has two divisions with one fingerprint is counted twice.
fn votes_by_fingerprint(tally: Tally, positions: [Size], fingerprints: [u64]) -> Map<u64, Size> {
  proved require fingerprints.size == positions.size
  claim every fingerprint: u64 {
    (result.get(fingerprint) else 0)
      == votes_for(tally, positions, fingerprints, fingerprint, positions.size)
  }

  var votes = Map<u64, Size>()
  votes.reserve(positions.size)
  for index, at in positions {
    invariant every fingerprint: u64 {
      (votes.get(fingerprint) else 0)
        == votes_for(tally, positions, fingerprints, fingerprint, index)
    }

    votes.get_or_insert(fingerprints[index], 0) += tally.holders.value_at(at).size
  }

  votes
}

fn may_vanish(division: Division, kept: Group) -> Bool {
  proved require division.group.variety_count == kept.variety_count
  claim result or keeps_two_each(division, kept)

  proof kept_counts(division.group, kept)
  if division.group.size >= kept.variety_count - kept.size + 2 { return false }
  members = division.group.members()
  proof count_of_members(members, division.group, kept)
  inside = members.count(variety => kept.has(variety))
  inside < 2 or kept.size - inside < 2
}

// Counts the divisions at these positions again, and takes the rest from the total `before`.
fn total_without(tally: Tally, before: Int, positions: [Size], removed: Group) -> Int {
  proved require before == total_shown(tally) and removed.variety_count == tally.variety_count
  proved require are_positions(positions, tally) and covers(positions, tally, removed)
  claim is_total_without(result, tally.trees, removed)

  anchor = removed.rest().first() else return 0
  merged = merge(tally, positions, removed, anchor)
  var total = before - positions.sum(at => support_shown(tally, at))
  spec from_unaffected = total
  spec var sides: [Group] = []
  for side, merging in merged {
    invariant total
      == from_unaffected + sides.sum(other => support_left(other, tally.trees, removed, anchor))
    invariant sides.all_distinct(other => other) and sides.size + _rest.size() <= merged.size
    invariant every other: Group {
      sides.has(other)
        == (is_grouping_left(other, tally.trees, removed, anchor)
          and merged.has(other)
          and not _rest.has(other))
    }

    if side.size < 2 or tally.variety_count - removed.size - side.size < 2 { continue }
    support = count_holders(tally, merging)
    if tally.is_majority(support) {
      total += support
      spec sides = sides + [side]
    }
  }

  proof adds_up(tally, positions, removed, anchor, sides, total)
  total
}

// Returns what the division at this position adds to the total while nothing is removed.
fn support_shown(tally: Tally, at: Size) -> Int {
  claim result == shown_at(tally, at)

  count = tally.holders.value_at(at).size
  if tally.is_majority(count) { count } else { 0 }
}

// Groups the divisions at these positions in the tally by their remnants.
fn merge(
  tally: Tally,
  positions: [Size],
  removed: Group,
  anchor: Variety,
) -> Map<Group, List<Size>> {
  proved require anchor < removed.variety_count and removed.variety_count == tally.variety_count
  proved require are_positions(positions, tally) and covers_for(positions, tally, removed, anchor)
  claim every side: Group { is_counted(side, result, tally, removed, anchor) }
  claim every side: Group {
    result.has(side) == any at in positions { has_remnant(tally, at, side, removed, anchor) }
  }

  proof lists_each_holder(tally)
  members = removed.members()
  var merged = Map<Group, List<Size>>()
  for done, at in positions {
    invariant every side: Group {
      every other: Size {
        positions_for(merged, side).has(other)
          == (positions[..done].has(other) and has_remnant(tally, other, side, removed, anchor))
      }
    }

    invariant every _, merging in merged { merging.size > 0 }

    side = remnant(tally.holders.key_at(at), members, anchor)
    proof has_one_remnant(side, tally.holders.key_at(at), removed, anchor)
    merged.get_or_insert(side, []).push(at)
  }

  prove every side: Group { is_counted(side, merged, tally, removed, anchor) } by {
    class_is_whole(tally, positions, side, removed, anchor)
    holders_give_support(tally, positions_for(merged, side), side, removed, anchor)
  }

  merged
}

// Returns what's left of the side that lacks `anchor`, which is a variety that stays.
fn remnant(division: Division, removed: [Variety], anchor: Variety) -> Group {
  claim result.variety_count == division.group.variety_count
  claim every variety in 0..result.variety_count {
    result.has(variety)
      == (not removed.has(variety) and division.group.has(variety) != division.group.has(anchor))
  }

  var side = if division.group.has(anchor) { division.group.rest() } else { copy division.group }
  for done, variety in removed {
    invariant every other in 0..side.variety_count {
      side.has(other)
        == (not removed[..done].has(other)
          and division.group.has(other) != division.group.has(anchor))
    }

    if side.has(variety) { side.toggle(variety) }
  }

  side
}

// Returns how many trees contain any of the divisions at these positions.
fn count_holders(tally: Tally, positions: [Size]) -> Size {
  claim result == holder_count(tally, positions)

  proof lists_each_holder(tally)
  if positions is [at] { return tally.holders.value_at(at).size }

  var is_holder = List.filled(tally.tree_count, false)
  for done, at in positions {
    invariant every number, holds in is_holder {
      holds == contains_any(tally.trees[number], tally, positions[..done])
    }

    holders = tally.holders.value_at(at)
    spec before = is_holder
    for marked, tree in holders {
      invariant every number, holds in is_holder {
        holds == (before[number] or holders[..marked].has(number))
      }

      is_holder[tree] = true
    }
  }

  is_holder.count(holds => holds)
}
