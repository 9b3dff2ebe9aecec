// Why passing over the light buckets loses no grouping.
//
// Divisions with one remnant have one weight left, so they share a bucket. Its votes are then at
// least the number of trees that have any of them.
part of removal

pub spec fn Weights.are_for(self, tally: Tally) -> Bool {
  opaque
  @varieties.size == tally.variety_count
    and @total == @varieties.sum()
    and @divisions.size == tally.holders.size
    and every at, division in tally.holders.keys() {
      @divisions[at] == weight_of(@varieties, division.group)
    }
}

spec fn weight_if(weights: [Int], variety: Int, counts: Bool) -> Int {
  if counts { weights.get(variety) else 0 } else { 0 }
}

spec fn weight_of(weights: [Int], group: Group) -> Int {
  opaque
  range_list(0, weights.size).sum(variety => weight_if(weights, variety, group.holds(variety)))
}

spec fn weight_left(weights: [Int], division: Division, removed: Group, anchor: Int) -> Int {
  opaque
  range_list(0, weights.size)
    .sum(variety => weight_if(weights, variety, is_in_remnant(variety, division, removed, anchor)))
}

// The variety's weight, if the division parts it from the anchor.
spec fn weight_across(weights: [Int], division: Division, anchor: Int, variety: Int) -> Int {
  weight_if(weights, variety, division.group.holds(variety) != division.group.holds(anchor))
}

spec fn lists_members(members: [Variety], group: Group) -> Bool {
  members.all_distinct(variety => variety)
    and every variety: Variety { members.has(variety) == group.holds(variety) }
}

proof fn sum_of_members(members: [Variety], end: Size, value: fn(Int) -> Int) {
  require members.all_distinct(variety => variety), every variety in members { variety < end }
  claim members.sum(variety => value(variety))
    == range_list(0, end)
      .sum(variety => if is_among(members, variety) { value(variety) } else { 0 })

  if members.last() is some(last) {
    earlier = members[..members.size - 1]
    sum_of_members(earlier, end, value)
    sum_differs_at(
      range_list(0, end),
      last,
      variety => if is_among(members, variety) { value(variety) } else { 0 },
      variety => if is_among(earlier, variety) { value(variety) } else { 0 },
    )
  }
}

spec fn is_among(members: [Variety], variety: Int) -> Bool {
  any member in members { member == variety }
}

proof fn weight_of_members(weights: [Int], group: Group, members: [Variety]) {
  require weights.size == group.variety_count, lists_members(members, group)
  claim weight_of(weights, group) == members.sum(variety => weight_if(weights, variety, true))

  sum_of_members(members, group.variety_count, variety => weight_if(weights, variety, true))
}

proof fn weight_left_is_rest(
  weights: [Int],
  division: Division,
  removed: Group,
  members: [Variety],
  anchor: Int,
) {
  require weights.size == removed.variety_count, lists_members(members, removed)

  spec own = weight_of(weights, division.group)
  claim weight_left(weights, division, removed, anchor)
      + members.sum(variety => weight_across(weights, division, anchor, variety))
    == if division.group.holds(anchor) { weights.sum() - own } else { own }

  sum_of_members(
    members,
    removed.variety_count,
    variety => weight_across(weights, division, anchor, variety),
  )
  weights_add_up(weights, division, removed, members, anchor, weights.size)
}

proof fn weights_add_up(
  weights: [Int],
  division: Division,
  removed: Group,
  members: [Variety],
  anchor: Int,
  end: Int,
) {
  require 0 <= end <= weights.size,
    every variety in 0..weights.size { is_among(members, variety) == removed.holds(variety) }

  spec own =
    range_list(0, end).sum(variety => weight_if(weights, variety, division.group.holds(variety)))
  claim range_list(0, end).sum(
    variety => weight_if(weights, variety, is_in_remnant(variety, division, removed, anchor))
  )
      + range_list(0, end).sum(variety => if is_among(members, variety) {
        weight_across(weights, division, anchor, variety)
      } else {
        0
      })
    == if division.group.holds(anchor) { weights[..end].sum() - own } else { own }

  if end > 0 {
    weights_add_up(weights, division, removed, members, anchor, end - 1)
  }
}

proof fn has_one_remnant(side: Group, division: Division, removed: Group, anchor: Int) {
  require is_remnant(side, division, removed, anchor)
  claim every other: Group {
    is_remnant(other, division, removed, anchor) == (other == side)
  } by {
    if is_remnant(other, division, removed, anchor) { same_members_are_equal(other, side) }
  }
}

// The division at this position in the tally has `side` as its remnant.
spec fn leaves(tally: Tally, at: Int, side: Group, removed: Group, anchor: Int) -> Bool {
  tally.holders.keys().get(at) is some(division) and is_remnant(side, division, removed, anchor)
}

spec fn covers_majorities(positions: [Size], tally: Tally, removed: Group, anchor: Int) -> Bool {
  (every at in positions { at < tally.holders.size }) and every side: Group {
    if 2 * support_left(side, tally.trees, removed, anchor) > tally.tree_count {
      every at in 0..tally.holders.size {
        if leaves(tally, at, side, removed, anchor) { positions.has(at) }
      }
    }
  }
}

// The bucket's votes from the first `end` divisions.
spec fn votes_for(tally: Tally, buckets: [Int], bucket: Int, end: Int) -> Int {
  if end <= 0 { return 0 }
  votes = if buckets.get(end - 1) == bucket {
    tally.holders.values().get(end - 1)?.size else 0
  } else {
    0
  }

  votes_for(tally, buckets, bucket, end - 1) + votes
}

proof fn full_buckets_cover(
  tally: Tally,
  weights: [Int],
  buckets: [Int],
  bucket_count: Int,
  positions: [Size],
  removed: Group,
  anchor: Int,
) {
  require weights.size == removed.variety_count,
    buckets.size == tally.holders.size,
    bucket_count >= buckets.size
  require every at, division in tally.holders.keys() {
    buckets[at] == weight_left(weights, division, removed, anchor) % bucket_count
  }

  require every at in positions { at < buckets.size }
  require every at, bucket in buckets {
    if 2 * votes_for(tally, buckets, bucket, buckets.size) > tally.tree_count { positions.has(at) }
  }

  claim covers_majorities(positions, tally, removed, anchor)

  prove every side: Group {
    every at in 0..buckets.size {
      if leaves(tally, at, side, removed, anchor) {
        buckets[at] == weight_of(weights, side) % bucket_count
      }
    }
  }

  prove every side: Group {
    every at in 0..buckets.size {
      if leaves(tally, at, side, removed, anchor) {
        support_left(side, tally.trees, removed, anchor)
          <= votes_for(tally, buckets, buckets[at], buckets.size)
      }
    }
  } by {
    votes_bound_support(tally, buckets, buckets[at], side, removed, anchor, buckets.size)
    support_is_in_tally(tally, side, removed, anchor)
  }
}

spec fn contains_at(tree: Tree, tally: Tally, at: Int) -> Bool {
  opaque
  tally.holders.keys().get(at) is some(division) and tree.contains(division)
}

// One of the first `end` divisions is in the tree, and has `side` as its remnant.
spec fn supports(
  tree: Tree,
  tally: Tally,
  side: Group,
  removed: Group,
  anchor: Int,
  end: Int,
) -> Bool {
  any at in 0..end {
    contains_at(tree, tally, at) and leaves(tally, at, side, removed, anchor)
  }
}

proof fn support_is_in_tally(tally: Tally, side: Group, removed: Group, anchor: Int) {
  claim support_left(side, tally.trees, removed, anchor)
    == tally.trees.count(tree => supports(tree, tally, side, removed, anchor, tally.holders.size))

  prove every tree in tally.trees {
    every division: Division {
      if tree.contains(division) { tally.holders.keys().has(division) }
    }
  }

  prove every tree in tally.trees {
    supports(tree, tally, side, removed, anchor, tally.holders.size) == any division: Division {
      tree.contains(division) and is_remnant(side, division, removed, anchor)
    }
  }
}

proof fn votes_bound_support(
  tally: Tally,
  buckets: [Int],
  bucket: Int,
  side: Group,
  removed: Group,
  anchor: Int,
  end: Int,
) {
  require 0 <= end <= buckets.size, buckets.size == tally.holders.size
  require every at in 0..buckets.size {
    if leaves(tally, at, side, removed, anchor) { buckets[at] == bucket }
  }

  claim tally.trees.count(tree => supports(tree, tally, side, removed, anchor, end))
    <= votes_for(tally, buckets, bucket, end)

  if end > 0 {
    votes_bound_support(tally, buckets, bucket, side, removed, anchor, end - 1)
    tally_facts(tally)
  }
}

spec fn contains_any(tree: Tree, tally: Tally, positions: [Size]) -> Bool {
  any at in positions { contains_at(tree, tally, at) }
}

spec fn holder_count(tally: Tally, positions: [Size]) -> Int {
  opaque
  tally.trees.count(tree => contains_any(tree, tally, positions))
}

spec fn positions_for(merged: Map<Group, List<Size>>, side: Group) -> [Size] {
  if merged.get(side) is some(positions) { positions } else { [] }
}

// A remnant with a majority is there with all of its trees, and no other has too many.
spec fn is_counted(
  side: Group,
  merged: Map<Group, List<Size>>,
  tally: Tally,
  removed: Group,
  anchor: Int,
) -> Bool {
  support = support_left(side, tally.trees, removed, anchor)
  count = holder_count(tally, positions_for(merged, side))
  count <= support and if 2 * support > tally.tree_count { merged.has(side) and count == support }
}

proof fn holders_give_support(
  tally: Tally,
  positions: [Size],
  side: Group,
  removed: Group,
  anchor: Int,
) {
  require every at in positions { leaves(tally, at, side, removed, anchor) }

  spec support = support_left(side, tally.trees, removed, anchor)
  claim holder_count(tally, positions) <= support
  claim if positions.is_empty() { holder_count(tally, positions) == 0 }
  claim if (every at in 0..tally.holders.size {
    if leaves(tally, at, side, removed, anchor) { positions.has(at) }
  }) {
    holder_count(tally, positions) == support
  }

  support_is_in_tally(tally, side, removed, anchor)
}

proof fn tally_facts(tally: Tally) {
  claim every at in 0..tally.holders.size {
    tally.holders.keys()[at].group.variety_count == tally.variety_count
      and tally.holders.values()[at].size == tally.trees.count(tree => contains_at(tree, tally, at))
      and every number in 0..tally.tree_count {
        tally.holders.values()[at].has(number) == contains_at(tally.trees[number], tally, at)
      }
  } by {
    division = tally.holders.keys()[at]
    prove tally.holders.values()[at] == containing(tally.trees, division)
    lists_holders(tally.trees, division)
  }
}

proof fn lists_holders(trees: [Tree], division: Division) {
  claim every number, tree in trees {
    containing(trees, division).has(number) == tree.contains(division)
  }

  if trees.size > 0 { lists_holders(trees[..trees.size - 1], division) }
}
