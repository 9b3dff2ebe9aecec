// Works out the consensus's total support with a few varieties removed, without trimming again.
//
// What's left of a division is its remnant, and divisions with the same remnant become one. Making
// every remnant would be slow, so they're first put in buckets by their weights, which are quick to
// find. Only a bucket that has a majority's worth of trees can hold a grouping, so the rest are
// passed over. The weights affect only the speed.
import random
import ./division { Division }
import ./group { Group, Variety }
import ./tally { Tally }

// A group's weight is the sum of its varieties'. `divisions` is in the tally's order.
pub type Weights { varieties: List<Int>, total: Int, divisions: List<Int> }

pub fn Weights.of(tally: Tally) -> Weights {
  var rng = random.new(0)
  varieties = List.filled_by(tally.variety_count, _ => rng.below(1 << 30))
  divisions = tally.holders.keys()
    .map(division => division.group.members().sum(variety => varieties[variety]))
  Weights { varieties, total: varieties.sum(), divisions }
}

// Returns the sum of the consensus's support counts, once these are removed from every tree.
pub fn total_without(tally: Tally, weights: Weights, removed: Group) -> Int {
  anchor = removed.rest().members().first() else return 0
  members = removed.members()
  merged = hopefuls(tally, weights, members, anchor)
    .group_by(at => remnant(tally.holders.key_at(at), members, anchor))
  var total = 0
  for side, positions in merged {
    if side.size < 2 or tally.variety_count - removed.size - side.size < 2 { continue }
    support = count_holders(tally, positions)
    if tally.is_majority(support) { total += support }
  }

  total
}

// Returns what's left of the side that lacks `anchor`, which is a variety that stays.
fn remnant(division: Division, removed: [Variety], anchor: Variety) -> Group {
  var side = if division.group.has(anchor) { division.group.rest() } else { copy division.group }
  for variety in removed {
    if side.has(variety) { side.toggle(variety) }
  }

  side
}

// Returns the positions in the tally of the divisions whose remnants may have a majority.
fn hopefuls(tally: Tally, weights: Weights, removed: [Variety], anchor: Variety) -> List<Size> {
  bucket_count = 2 * tally.holders.size
  buckets = List.filled_by(tally.holders.size, at => {
    remnant_weight(tally, weights, at, removed, anchor) % bucket_count
  })

  var votes = List.filled(bucket_count, Size(0))
  for at, bucket in buckets { votes[bucket] += tally.holders.value_at(at).size }

  var positions = List<Size>()
  for at, bucket in buckets {
    if tally.is_majority(votes[bucket]) { positions.push(at) }
  }

  positions
}

fn remnant_weight(
  tally: Tally,
  weights: Weights,
  at: Size,
  removed: [Variety],
  anchor: Variety,
) -> Int {
  group = tally.holders.key_at(at).group
  is_flipped = group.has(anchor)
  whole = if is_flipped { weights.total - weights.divisions[at] } else { weights.divisions[at] }
  whole - removed.sum(variety => if group.has(variety) != is_flipped {
    weights.varieties[variety]
  } else {
    0
  })
}

// Returns how many trees contain any of the divisions at these positions.
fn count_holders(tally: Tally, positions: [Size]) -> Size {
  if positions is [at] { return tally.holders.value_at(at).size }

  var is_holder = List.filled(tally.tree_count, false)
  for at in positions {
    for tree in tally.holders.value_at(at) { is_holder[tree] = true }
  }

  is_holder.count(holds => holds)
}
