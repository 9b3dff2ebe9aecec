// Ranks varieties by how much their removal improves agreement.
//
// A dispute is one tree's having one division that the consensus lacks. Removing a variety settles
// disputes in two ways. A division vanishes if the variety was one of a pair, and two divisions
// become one if they differ only in which side the variety is on. So every score can be worked out
// from the tally, without trimming the trees again for each variety.
import ./division { Division }
import ./group { Group, Variety }
import ./tally { Tally }

pub data Score { variety: Variety, settled: Int }

// The highest score comes first, and ties are in alphabetical order.
pub data Ranking { tree_count: Size, divisions: Int, disputes: Int, scores: List<Score> }

pub fn Ranking.of(tally: Tally) -> Ranking {
  var scores = List.filled_by(tally.variety_count, variety => Score { variety, settled: 0 })
  var divisions = 0, disputes = 0
  for division, holders in tally.holders {
    divisions += holders.size
    disputes += disputes_for(tally, holders.size)

    group = division.group
    rest = group.rest()
    score_side(tally, holders, group, rest, edit scores)
    score_side(tally, holders, rest, group, edit scores)
  }

  scores.sort_by(score => -score.settled)
  Ranking { tree_count: tally.tree_count, divisions, disputes, scores }
}

// Returns the varieties that keep changing places, which are those whose removal settles more than
// one dispute for every two trees.
pub fn Ranking.wanderers(self) -> List<Variety> {
  @scores.filter(score => 2 * score.settled > @tree_count).map(score => score.variety)
}

// Returns the disputes over a division that this many trees contain.
fn disputes_for(tally: Tally, support: Size) -> Size {
  if tally.is_majority(support) { 0 } else { support }
}

// Scores the removal of each variety on one side of a division, which the trees in `holders` have.
fn score_side(tally: Tally, holders: [Size], side: Group, other: Group, edit scores: [Score]) {
  size = side.size
  other_size = other.size

  // Two divisions that would merge are scored once, from the one where the variety's side is
  // smaller.
  if size > other_size + 1 { return }

  before = disputes_for(tally, holders.size)
  for variety in side.members() {
    // If its side is the same size in both, the lowest of the other varieties decides.
    if size > other_size and other.has(if variety == 0 { 1 } else { 0 }) { continue }

    var remaining = copy side
    remaining.toggle(variety)
    if Division.of(remaining) is some(moved) {
      moved_holders = tally.holders.get(moved) else continue
      after = disputes_for(tally, union_size(holders, moved_holders))
      scores[variety].settled += before + disputes_for(tally, moved_holders.size) - after
    } else {
      scores[variety].settled += before
    }
  }
}

// A tree that has both divisions has only one once they merge.
fn union_size(first: [Size], second: [Size]) -> Size { Set.of(first).union(Set.of(second)).size }
