// Works out the consensus's total support with a few varieties removed, without trimming again.
//
// What's left of a division is its remnant, and divisions with the same remnant become one. Nearly
// every division is settled: it adds just what it did to the total, so it needn't be counted again.
// One that's settled when many groups are removed together is settled for each of them alone. So
// the groups are halved again and again, and each half keeps just the divisions that it unsettles.
import parallel
import ./division { Division }
import ./group { Group, Variety, same_members_are_equal }
import ./remnants {
  is_grouping_left, is_in_remnant, is_remnant, is_total_without, lists_groupings, support_left,
}
import ./tally { Tally, containing }
import ./tree { Tree }

part proofs/removal

// With fewer, a batch would remove so many varieties that it settled little.
const batch_count = 16

// Returns the sum of the consensus's support counts, once each group alone is removed from every
// tree.
pub fn totals_without(tally: Tally, groups: [Group]) -> List<Int> {
  proved require every group in groups { group.variety_count == tally.variety_count }
  claim are_totals(result, tally, groups)

  before = tally.total_support()
  all = List.filled_by(tally.holders.size, at => Size(at))
  batches = groups.chunks(groups.size / batch_count + 1).list()
  parallel.map(batches, batch => totals_by_halves(tally, before, all, batch)).join([])
}

// `positions` has each division in the tally that any of the groups unsettles.
fn totals_by_halves(tally: Tally, before: Int, positions: [Size], groups: [Group]) -> List<Int> {
  fewer = unsettled(tally, positions, left_by_all(groups, tally.variety_count))
  if groups.size <= 1 {
    return groups.map(group => total_without(tally, before, fewer, group))
  }

  half = groups.size / 2
  totals_by_halves(tally, before, fewer, groups[..half])
    + totals_by_halves(tally, before, fewer, groups[half..])
}

fn left_by_all(groups: [Group], variety_count: Size) -> Group {
  var kept = Group.empty(variety_count).rest()
  for group in groups {
    for variety in group.members() {
      if kept.has(variety) { kept.toggle(variety) }
    }
  }

  kept
}

// Drops the divisions that are settled so long as the varieties in `kept` stay. Making every
// remnant would be slow, so they're told apart by their fingerprints. Two that match by chance only
// cost time.
fn unsettled(tally: Tally, positions: [Size], kept: Group) -> List<Size> {
  anchor = kept.first() else return positions
  prints = positions.map(at => tally.holders.key_at(at).group.fingerprint(kept, anchor))
  votes = votes_by_print(tally, positions, prints)
  var fewer = List<Size>()
  for place, at in positions {
    pooled = votes[prints[place]]
    if not tally.is_majority(pooled) { continue }
    has_company = pooled > tally.holders.value_at(at).size
    if has_company or may_vanish(tally.holders.key_at(at), kept) { fewer.push(at) }
  }

  fewer
}

// A tree that has two divisions with one fingerprint is counted twice.
fn votes_by_print(tally: Tally, positions: [Size], prints: [u64]) -> Map<u64, Size> {
  var votes = Map<u64, Size>()
  votes.reserve(positions.size)
  for place, at in positions {
    votes.get_or_insert(prints[place], 0) += tally.holders.value_at(at).size
  }

  votes
}

fn may_vanish(division: Division, kept: Group) -> Bool {
  if division.group.size >= kept.variety_count - kept.size + 2 { return false }
  inside = division.group.members().count(variety => kept.has(variety))
  inside < 2 or kept.size - inside < 2
}

// Counts the divisions at these positions again, and takes the rest from the total `before`.
fn total_without(tally: Tally, before: Int, positions: [Size], removed: Group) -> Int {
  anchor = removed.rest().first() else return 0
  merged = merge(tally, positions, removed, anchor)
  var total = before - positions.sum(at => support_shown(tally, at))
  for side, merging in merged {
    if side.size < 2 or tally.variety_count - removed.size - side.size < 2 { continue }
    support = count_holders(tally, merging)
    if tally.is_majority(support) { total += support }
  }

  total
}

// Returns what the division at this position adds to the total while nothing is removed.
fn support_shown(tally: Tally, at: Size) -> Int {
  count = tally.holders.value_at(at).size
  if tally.is_majority(count) { count } else { 0 }
}

// Groups the divisions at these positions in the tally by their remnants.
fn merge(
  tally: Tally,
  positions: [Size],
  removed: Group,
  anchor: Variety,
) -> Map<Group, List<Size>> {
  proved require anchor < removed.variety_count and removed.variety_count == tally.variety_count
  proved require covers_majorities(positions, tally, removed, anchor)
  claim every side: Group { is_counted(side, result, tally, removed, anchor) }

  proof tally_facts(tally)
  members = removed.members()
  var merged = Map<Group, List<Size>>()
  for done, at in positions {
    invariant every side: Group {
      every other: Size {
        positions_for(merged, side).has(other)
          == (positions[..done].has(other) and leaves(tally, other, side, removed, anchor))
      }
    }

    side = remnant(tally.holders.key_at(at), members, anchor)
    proof has_one_remnant(side, tally.holders.key_at(at), removed, anchor)
    merged.get_or_insert(side, []).push(at)
  }

  prove every side: Group { is_counted(side, merged, tally, removed, anchor) } by {
    holders_give_support(tally, positions_for(merged, side), side, removed, anchor)
  }

  merged
}

// Returns what's left of the side that lacks `anchor`, which is a variety that stays.
fn remnant(division: Division, removed: [Variety], anchor: Variety) -> Group {
  claim result.variety_count == division.group.variety_count
  claim every variety in 0..result.variety_count {
    result.has(variety)
      == (not removed.has(variety) and division.group.has(variety) != division.group.has(anchor))
  }

  var side = if division.group.has(anchor) { division.group.rest() } else { copy division.group }
  for done, variety in removed {
    invariant every other in 0..side.variety_count {
      side.has(other)
        == (not removed[..done].has(other)
          and division.group.has(other) != division.group.has(anchor))
    }

    if side.has(variety) { side.toggle(variety) }
  }

  side
}

// Returns how many trees contain any of the divisions at these positions.
fn count_holders(tally: Tally, positions: [Size]) -> Size {
  claim result == holder_count(tally, positions)

  proof tally_facts(tally)
  if positions is [at] { return tally.holders.value_at(at).size }

  var is_holder = List.filled(tally.tree_count, false)
  for done, at in positions {
    invariant every number, holds in is_holder {
      holds == contains_any(tally.trees[number], tally, positions[..done])
    }

    holders = tally.holders.value_at(at)
    spec before = is_holder
    for marked, tree in holders {
      invariant every number, holds in is_holder {
        holds == (before[number] or holders[..marked].has(number))
      }

      is_holder[tree] = true
    }
  }

  is_holder.count(holds => holds)
}
