// Works out the consensus's total support with a few varieties removed, without trimming again.
//
// What's left of a division is its remnant, and divisions with the same remnant become one. Making
// every remnant would be slow, so they're first put in buckets by their weights, which are quick to
// find. Only a bucket that has a majority's worth of trees can hold a grouping, so the rest are
// passed over. The weights affect only the speed.
import random
import ./division { Division }
import ./group { Group, Variety, same_members_are_equal }
import ./remnants {
  is_grouping_left, is_in_remnant, is_remnant, is_total_without, lists_groupings, support_left,
}
import ./tally { Tally, containing }
import ./tree { Tree }

part proofs/removal

// A group's weight is the sum of its varieties'. `divisions` is in the tally's order.
pub type Weights { varieties: List<Int>, total: Int, divisions: List<Int> }

pub fn Weights.of(tally: Tally) -> Weights {
  claim result.are_for(tally)

  proof tally_facts(tally)
  var rng = random.new(0)
  varieties = List.filled_by(tally.variety_count, _ => rng.below(1 << 30))
  divisions = tally.holders.keys().map(division => weigh(varieties, division.group))
  Weights { varieties, total: varieties.sum(), divisions }
}

fn weigh(weights: [Int], group: Group) -> Int {
  proved require weights.size == group.variety_count
  claim result == weight_of(weights, group)

  members = group.members()
  proof weight_of_members(weights, group, members)
  members.sum(variety => weights[variety])
}

// Returns the sum of the consensus's support counts, once these are removed from every tree.
pub fn total_without(tally: Tally, weights: Weights, removed: Group) -> Int {
  proved require weights.are_for(tally) and removed.variety_count == tally.variety_count
  claim is_total_without(result, tally.trees, removed)

  anchor = removed.rest().members().first() else return 0
  merged = merge(tally, hopefuls(tally, weights, removed, anchor), removed, anchor)
  var total = 0
  spec var sides: [Group] = []
  for side, positions in merged {
    invariant total == sides.sum(other => support_left(other, tally.trees, removed, anchor))
    invariant sides.all_distinct(other => other)
    invariant every other: Group {
      sides.has(other)
        == (is_grouping_left(other, tally.trees, removed, anchor) and not _rest.has(other))
    }

    if side.size < 2 or tally.variety_count - removed.size - side.size < 2 { continue }
    support = count_holders(tally, positions)
    if tally.is_majority(support) {
      total += support
      spec sides = sides + [side]
    }
  }

  prove lists_groupings(sides, tally.trees, removed, anchor)
  total
}

// Groups the divisions at these positions in the tally by their remnants.
fn merge(
  tally: Tally,
  positions: [Size],
  removed: Group,
  anchor: Variety,
) -> Map<Group, List<Size>> {
  proved require anchor < removed.variety_count and removed.variety_count == tally.variety_count
  proved require covers_majorities(positions, tally, removed, anchor)
  claim every side: Group { is_counted(side, result, tally, removed, anchor) }

  proof tally_facts(tally)
  members = removed.members()
  var merged = Map<Group, List<Size>>()
  for done, at in positions {
    invariant every side: Group {
      every other: Size {
        positions_for(merged, side).has(other)
          == (positions[..done].has(other) and leaves(tally, other, side, removed, anchor))
      }
    }

    side = remnant(tally.holders.key_at(at), members, anchor)
    proof has_one_remnant(side, tally.holders.key_at(at), removed, anchor)
    merged.get_or_insert(side, []).push(at)
  }

  prove every side: Group { is_counted(side, merged, tally, removed, anchor) } by {
    holders_give_support(tally, positions_for(merged, side), side, removed, anchor)
  }

  merged
}

// Returns what's left of the side that lacks `anchor`, which is a variety that stays.
fn remnant(division: Division, removed: [Variety], anchor: Variety) -> Group {
  claim result.variety_count == division.group.variety_count
  claim every variety in 0..result.variety_count {
    result.has(variety)
      == (not removed.has(variety) and division.group.has(variety) != division.group.has(anchor))
  }

  var side = if division.group.has(anchor) { division.group.rest() } else { copy division.group }
  for done, variety in removed {
    invariant every other in 0..side.variety_count {
      side.has(other)
        == (not removed[..done].has(other)
          and division.group.has(other) != division.group.has(anchor))
    }

    if side.has(variety) { side.toggle(variety) }
  }

  side
}

// Returns the positions in the tally of the divisions whose remnants may have a majority.
fn hopefuls(tally: Tally, weights: Weights, removed: Group, anchor: Variety) -> List<Size> {
  proved require weights.are_for(tally) and removed.variety_count == tally.variety_count
  claim covers_majorities(result, tally, removed, anchor)

  members = removed.members()
  group: ProofOnly<Group> = proof_only(removed)
  bucket_count = 2 * tally.holders.size
  buckets = List.filled_by(tally.holders.size, at => {
    remnant_weight(tally, weights, at, members, anchor, group) % bucket_count
  })

  positions = in_full_buckets(tally, buckets, bucket_count)
  proof full_buckets_cover(
    tally, weights.varieties, buckets, bucket_count, positions, removed, anchor,
  )
  positions
}

// Returns the positions of the divisions whose bucket has a majority's worth of trees.
fn in_full_buckets(tally: Tally, buckets: [Int], bucket_count: Size) -> List<Size> {
  proved require buckets.size == tally.holders.size
  claim every at in result { at < buckets.size }
  claim every at, bucket in buckets {
    if 2 * votes_for(tally, buckets, bucket, buckets.size) > tally.tree_count { result.has(at) }
  }

  var votes = List.filled(bucket_count, Size(0))
  for at, bucket in buckets {
    invariant votes.size == bucket_count
      and every earlier in buckets[..at] { 0 <= earlier < bucket_count }
    invariant every other, count in votes { count == votes_for(tally, buckets, other, at) }

    votes[bucket] += tally.holders.value_at(at).size
  }

  var positions = List<Size>()
  for at, bucket in buckets {
    invariant every earlier in 0..at {
      if 2 * votes_for(tally, buckets, buckets[earlier], buckets.size) > tally.tree_count {
        positions.has(earlier)
      }
    }

    if tally.is_majority(votes[bucket]) { positions.push(at) }
  }

  positions
}

fn remnant_weight(
  tally: Tally,
  weights: Weights,
  at: Size,
  members: [Variety],
  anchor: Variety,
  removed: ProofOnly<Group>,
) -> Int {
  proved require weights.are_for(tally) and at < tally.holders.size
  proved require removed.variety_count == tally.variety_count and lists_members(members, removed)
  claim result == weight_left(weights.varieties, tally.holders.keys()[at], removed, anchor)

  division = tally.holders.key_at(at)
  is_flipped = division.group.has(anchor)
  whole = if is_flipped { weights.total - weights.divisions[at] } else { weights.divisions[at] }
  var lost = 0
  for done, variety in members {
    invariant lost
      == members[..done].sum(earlier => weight_across(weights.varieties, division, anchor, earlier))

    if division.group.has(variety) != is_flipped { lost += weights.varieties[variety] }
  }

  proof weight_left_is_rest(weights.varieties, division, removed, members, anchor)
  whole - lost
}

// Returns how many trees contain any of the divisions at these positions.
fn count_holders(tally: Tally, positions: [Size]) -> Size {
  claim result == holder_count(tally, positions)

  proof tally_facts(tally)
  if positions is [at] { return tally.holders.value_at(at).size }

  var is_holder = List.filled(tally.tree_count, false)
  for done, at in positions {
    invariant every number, holds in is_holder {
      holds == contains_any(tally.trees[number], tally, positions[..done])
    }

    holders = tally.holders.value_at(at)
    spec before = is_holder
    for marked, tree in holders {
      invariant every number, holds in is_holder {
        holds == (before[number] or holders[..marked].has(number))
      }

      is_holder[tree] = true
    }
  }

  is_holder.count(holds => holds)
}
