// Chooses what one round of pruning sets aside.
import parallel
import ./group { Group }
import ./removal { Weights, total_without }
import ./tally { Tally }

const largest_group = 5

pub data Candidate { group: Group, gain: Int }

// Returns none if no gain is above 0.
pub fn best_candidate(tally: Tally) -> Candidate? {
  weights = Weights.of(tally)
  before = tally.total_support()
  candidates = parallel.map(candidate_groups(tally), group => Candidate {
    group,
    gain: total_without(tally, weights, group) - before,
  })

  candidates
    .filter(candidate => candidate.gain > 0)
    .min_by(candidate => (-candidate.gain, candidate.group.size, candidate.group.members()))
}

fn candidate_groups(tally: Tally) -> List<Group> {
  singles = List.filled_by(
    tally.variety_count,
    variety => Group.empty(tally.variety_count).toggled(variety),
  )
  majority = tally.majority()
  sides = majority.map(division => division.group) + majority.map(division => division.group.rest())
  singles + sides.filter(side => side.size <= largest_group)
}
