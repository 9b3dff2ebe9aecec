import ./model
import ./samples { Study, letters, tally_of }

fn ranking_of(trees: [Text]) -> Ranking { Ranking.of(tally_of(trees)) }

fn scores_of(trees: [Text]) -> Text {
  ranking_of(trees).scores.map(score => "{letters([score.variety])}{score.settled}").join(" ")
}

fn wanderers_of(trees: [Text]) -> Text { letters(ranking_of(trees).wanderers()) }

test "a variety that's somewhere else in each tree comes first, and is named" {
  trees: List<Text> = ["(((ag)b)(cd)(ef))", "((ab)((cg)d)(ef))", "((ab)(cd)(e(fg)))"]
  expect scores_of(trees) == "g6 a1 b1 c1 d1 e1 f1"
  expect wanderers_of(trees) == "g"
}

test "trees that agree have no wanderers, even where they're unresolved" {
  expect scores_of(["((abc)de)", "(ab(de)c)"]) == "a0 b0 c0 d0 e0"
  expect wanderers_of(["((abc)de)", "(ab(de)c)"]) == ""
}

test "one dispute for every two trees isn't enough to be named" {
  expect wanderers_of(["((ab)cd)", "(abcd)"]) == ""
  expect wanderers_of(["((ab)cd)", "((ac)bd)", "(abcd)"]) == "abcd"
}

test "each score is what removing the variety and counting again gives" (study: Study) {
  trees = study.texts()
  ranking = ranking_of(trees)
  expect ranking.divisions == model.counts(trees).values().sum()
  expect ranking.disputes == model.disputes(trees)
  expect letters(ranking.scores.map(score => score.variety).sorted()) == model.varieties(trees[0])
  expect ranking.scores.map(score => (-score.settled, score.variety)).is_sorted()
  for score in ranking.scores {
    expect score.settled == model.settled_without(trees, letters([score.variety]))
    expect 0 <= score.settled <= ranking.disputes
  }
}

test "roots, branch order and tree order don't change the ranking" (study: Study, layout: Int) {
  expect ranking_of(study.texts()) == ranking_of(study.texts(layout).reversed())
}

// Writes a tree whose branches cut off each of these masks of varieties. Each holds the one before.
fn nested(masks: [Int], variety_count: Size) -> Text {
  var text = "", inside = 0
  for mask in masks + [(1 << variety_count) - 1] {
    added = List
      .filled_by(variety_count, variety => Size(variety))
      .filter(variety => ((mask & ~inside) >> variety) & 1 == 1)
    text = "({text}{letters(added)})"
    inside = mask
  }

  text
}

// Generated studies seldom have two sides of nearly equal size with variety 0 or 1 between them.
test "the score is right for every two divisions that differ by one variety" {
  variety_count = each(4..=7)
  moved = each(0..variety_count)
  for mask in 0..(1 << variety_count) {
    if (mask >> moved) & 1 == 1 { continue }
    wider = mask | (1 << moved)
    trees: List<Text> = [
      nested([mask], variety_count),
      nested([wider], variety_count),
      nested([mask, wider], variety_count),
      nested([], variety_count),
    ]

    score = ranking_of(trees).scores.first_where(score => score.variety == moved)
    expect score?.settled == model.settled_without(trees, letters([moved]))
  }
}
