// Chooses what one round of pruning sets aside.
import ./division { Division }
import ./group { Group, has_one_member, same_members_are_equal }
import ./remnants { is_total_without }
import ./removal { totals_without }
import ./tally { Tally, is_total_support }
import ./tree { Tree }

const largest_group = 5

pub data Candidate { group: Group, gain: Int }

// Returns none if no gain is above 0.
pub fn best_candidate(tally: Tally) -> Candidate? {
  claim if result is some(best) {
    is_best(best, tally.trees, tally.variety_count)
  } else {
    none_gains_more(0, tally.trees, tally.variety_count)
  }

  candidates = list_candidates(tally)
  best = try candidates.min_by(
    candidate => (-candidate.gain, candidate.group.size, candidate.group.members())
  )
  if best.gain > 0 { best } else { none }
}

pub spec fn is_best(best: Candidate, trees: [Tree], variety_count: Int) -> Bool {
  best.gain > 0
    and is_candidate(best.group, trees, variety_count)
    and has_gain(best, trees)
    and none_gains_more(best.gain, trees, variety_count)
}

pub spec fn none_gains_more(most: Int, trees: [Tree], variety_count: Int) -> Bool {
  opaque
  every group: Group {
    if is_candidate(group, trees, variety_count) {
      any other: Candidate {
        other.group == group and has_gain(other, trees) and other.gain <= most
      }
    }
  }
}

// It's one variety, or a side with two to five of a grouping in the consensus.
pub spec fn is_candidate(group: Group, trees: [Tree], variety_count: Int) -> Bool {
  opaque
  group.variety_count == variety_count
    and (group.size == 1 or (group.size <= 5 and is_side_of_grouping(group, trees)))
}

spec fn is_side_of_grouping(group: Group, trees: [Tree]) -> Bool {
  opaque
  any division: Division {
    2 * trees.count(tree => tree.contains(division)) > trees.size and division.cuts_off(group)
  }
}

pub spec fn has_gain(candidate: Candidate, trees: [Tree]) -> Bool {
  opaque
  any before: Int {
    is_total_support(before, trees)
      and is_total_without(before + candidate.gain, trees, candidate.group)
  }
}

fn list_candidates(tally: Tally) -> List<Candidate> {
  claim every candidate in result {
    is_candidate(candidate.group, tally.trees, tally.variety_count)
      and has_gain(candidate, tally.trees)
  }

  claim every group: Group {
    if is_candidate(group, tally.trees, tally.variety_count) {
      any candidate in result { candidate.group == group }
    }
  }

  before = tally.total_support()
  groups = candidate_groups(tally)
  totals = totals_without(tally, groups)
  List.filled_by(groups.size, at => Candidate { group: groups[at], gain: totals[at] - before })
}

fn candidate_groups(tally: Tally) -> List<Group> {
  claim every group in result { group.variety_count == tally.variety_count }
  claim every group: Group {
    result.has(group) == is_candidate(group, tally.trees, tally.variety_count)
  }

  singles(tally.variety_count) + sides(tally).filter(side => side.size <= largest_group)
}

fn singles(variety_count: Size) -> List<Group> {
  claim every group: Group {
    result.has(group) == (group.variety_count == variety_count and group.size == 1)
  }

  groups = List.filled_by(variety_count, variety => Group.empty(variety_count).toggled(variety))
  prove every group: Group {
    if group.variety_count == variety_count and group.size == 1 { groups.has(group) }
  } by {
    has_one_member(group)
    prove every variety in 0..variety_count {
      if every other in 0..variety_count { group.has(other) == (other == variety) } {
        groups[variety] == group
      }
    } by {
      same_members_are_equal(groups[variety], group)
    }
  }

  groups
}

// Returns both sides of each grouping in the consensus.
fn sides(tally: Tally) -> List<Group> {
  claim every group in result { group.variety_count == tally.variety_count }
  claim every group: Group { result.has(group) == is_side_of_grouping(group, tally.trees) }

  majority = tally.majority()
  groups =
    majority.map(division => division.group) + majority.map(division => division.group.rest())
  prove every group in groups {
    any division in majority { division.cuts_off(group) }
  }

  prove every at, division in majority {
    every group: Group {
      if division.cuts_off(group) { group == groups[at] or group == groups[majority.size + at] }
    }
  } by {
    if group.has(0) == division.group.has(0) {
      same_members_are_equal(group, groups[at])
    } else {
      same_members_are_equal(group, groups[majority.size + at])
    }
  }

  groups
}
