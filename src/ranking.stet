// Ranks varieties by how much their removal improves agreement.
//
// A dispute is one tree's having one division that the consensus lacks. Removing a variety settles
// disputes in two ways. A division vanishes if the variety was one of a pair, and two divisions
// become one if they differ only in which side the variety is on. So every score can be worked out
// from the tally, without trimming the trees again for each variety.
import ./disputes {
  are_same_without, count_disputes, count_disputes_without, disputed, disputes_left_at,
  lists_divisions, side_size, support, support_without,
}
import ./division { Division, has_one_form, is_a_side }
import ./group { Group, Variety }
import ./tally { Tally, containing }
import ./tree { Tree }

part proofs/ranking

pub data Score { variety: Variety, settled: Int }

// The highest score comes first, and ties are in alphabetical order.
pub data Ranking { tree_count: Size, divisions: Int, disputes: Int, scores: List<Score> }

pub fn Ranking.of(tally: Tally) -> Ranking {
  claim is_ranking(result, tally.holders.keys(), tally.trees, tally.variety_count)

  spec listed = tally.holders.keys()
  prove lists_divisions(listed, tally.trees)
  var settled = List.filled(tally.variety_count, 0), divisions = 0, disputes = 0
  for at in 0..tally.holders.size {
    invariant divisions == listed[..at].sum(division => support(tally.trees, division))
    invariant disputes == count_disputes(listed[..at], tally.trees)
    invariant settled.size == tally.variety_count
    invariant every variety, total in settled {
      total == listed[..at].sum(division => share(listed, tally.trees, division, variety))
    }

    division = tally.holders.key_at(at)
    holders = tally.holders.value_at(at)
    prove division == listed[at] and support(tally.trees, division) > 0
    divisions += holders.size
    disputes += disputes_for(tally, holders.size)
    score_side(tally, division, holders, division.group, edit settled)
    score_side(tally, division, holders, division.group.rest(), edit settled)
  }

  prove every division in listed {
    support(tally.trees, division) > 0 and division.group.variety_count == tally.variety_count
  }

  prove every variety, total in settled {
    total == disputes - count_disputes_without(listed, tally.trees, variety)
  } by {
    shares_add_up(listed, tally.trees, variety)
  }

  Ranking { tree_count: tally.tree_count, divisions, disputes, scores: rank(settled) }
}

// Each variety has one score, which is how many fewer disputes there are without it.
pub spec fn is_ranking(
  ranking: Ranking,
  divisions: [Division],
  trees: [Tree],
  variety_count: Int,
) -> Bool {
  opaque
  lists_divisions(divisions, trees)
    and ranking.tree_count == trees.size
    and ranking.divisions == divisions.sum(division => support(trees, division))
    and ranking.disputes == count_disputes(divisions, trees)
    and is_ranked(ranking.scores, variety_count)
    and every score in ranking.scores {
      score.settled == ranking.disputes - count_disputes_without(divisions, trees, score.variety)
    }
}

spec fn is_ranked(scores: [Score], variety_count: Int) -> Bool {
  scores.size == variety_count
    and scores.all_distinct(score => score.variety)
    and (every score in scores { score.variety < variety_count })
    and every j in 0..scores.size {
      every i in 0..j {
        scores[i].settled > scores[j].settled
          or (scores[i].settled == scores[j].settled and scores[i].variety < scores[j].variety)
      }
    }
}

fn rank(settled: [Int]) -> List<Score> {
  claim is_ranked(result, settled.size)
  claim every score in result { score.settled == settled[score.variety] }

  var scores = List.filled_by(settled.size, variety => Score { variety, settled: settled[variety] })
  scores.sort_by(score => -score.settled)
  scores
}

// Returns the varieties that keep changing places, which are those whose removal settles more than
// one dispute for every two trees.
pub fn Ranking.wanderers(self) -> List<Variety> {
  @scores.filter(score => 2 * score.settled > @tree_count).map(score => score.variety)
}

// Returns the disputes over a division that this many trees contain.
fn disputes_for(tally: Tally, count: Size) -> Size {
  if tally.is_majority(count) { 0 } else { count }
}

// Scores the removal of each variety on one side of a division, which the trees in `holders` have.
fn score_side(tally: Tally, division: Division, holders: [Size], side: Group, edit settled: [Int]) {
  proved require division.cuts_off(side) and side.variety_count == settled.size
  proved require holders == containing(tally.trees, division)
  claim every variety, total in settled {
    total
      == (old settled)[variety]
        + if side.has(variety) {
          share(tally.holders.keys(), tally.trees, division, variety)
        } else {
          0
        }
  }

  proof side_sizes(division, side)
  other_size = side.variety_count - side.size

  // Two divisions that would merge are scored once, from the one where the variety's side is
  // smaller.
  if side.size > other_size + 1 { return }

  members = side.members()
  for done, variety in members {
    invariant every other, total in settled {
      total
        == (old settled)[other]
          + if members[..done].has(other) {
            share(tally.holders.keys(), tally.trees, division, other)
          } else {
            0
          }
    }

    // If its side is the same size in both, the lowest of the other varieties decides.
    if side.size > other_size and not side.has(if variety == 0 { 1 } else { 0 }) { continue }
    settled[variety] += settled_by_moving(tally, division, holders, side, variety)
  }
}

// Returns the disputes that end when the division vanishes, or merges with its twin.
fn settled_by_moving(
  tally: Tally,
  division: Division,
  holders: [Size],
  side: Group,
  variety: Variety,
) -> Int {
  proved require division.cuts_off(side) and side.has(variety) and leads(division, variety)
  proved require holders == containing(tally.trees, division)
  claim result == share(tally.holders.keys(), tally.trees, division, variety)

  proof side_sizes(division, side)
  before = disputes_for(tally, holders.size)
  moved = side.toggled(variety)
  proof finds_twin(division, side, moved, variety)
  twin = Division.of(moved) else return before
  spec listed = tally.holders.keys()
  prove every other: Division { are_twins(division, other, variety) == (other == twin) }
  prove if listed.find_where(other => are_twins(division, other, variety)) is some(at) {
    listed[at] == twin and tally.holders.has(twin)
  } else {
    not tally.holders.has(twin)
  }

  twin_holders = tally.holders.get(twin) else return 0

  proof support_of_twins(tally.trees, division, twin, variety)
  proof union_counts_trees(tally.trees, division, twin)
  prove twin_holders == containing(tally.trees, twin)
  after = disputes_for(tally, union_size(holders, twin_holders))
  prove after == disputed(tally.trees, support_without(tally.trees, division, variety))
  prove twin_holders.size == support(tally.trees, twin)
    and holders.size == support(tally.trees, division)
  before + disputes_for(tally, twin_holders.size) - after
}

// A tree that has both divisions has only one once they merge.
fn union_size(first: [Size], second: [Size]) -> Size {
  claim result == union_count(first, second)

  in_first = Set.of(first)
  first.size + second.count(number => not in_first.has(number))
}
