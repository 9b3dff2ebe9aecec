import ./model
import ./names { Synonyms }
import ./phyloxml { PhyloXml }
import ./samples { Study, document_of, letters, tally_of }
import ./trimming

fn groups_for(trees: [Text]) -> Text {
  candidate_groups(tally_of(trees)).map(group => letters(group.members())).sorted().join(" ")
}

fn best_for(trees: [Text]) -> (Text, Int)? {
  trimmed = trimming.trim(PhyloXml.read(document_of(trees), :variety), Synonyms.new())
  best = try best_candidate(Tally.of(trimmed.trees, trimmed.remaining.size))
  (best.group.members().map(variety => trimmed.remaining[variety].name).join(""), best.gain)
}

test "either side of a grouping is a candidate, if it has five varieties at most" {
  expect groups_for(["((ab)cdefg)"]) == "a ab b c cdefg d e f g"
  expect groups_for(["((ab)cdefgh)"]) == "a ab b c d e f g h"
  expect groups_for(["((ab)cd)", "(abcd)"]) == "a b c d"
}

test "a gain of 0 isn't enough" {
  expect best_for(["(a)"]) is none
  expect best_for(["((ab)cd)", "((ac)bd)"]) is none
}

test "a tie goes to the first alphabetically" {
  expect best_for(["(((aY)b)(cd)((ex)f)(gh))", "((ab)((cY)d)(ef)((gx)h))"]) == ("x", 4)
}

test "a tie goes to fewer varieties before that" {
  trees: List<Text> = ["(((((ab)c)d)e)(fg)((hx)i)(jk))", "(((cd)e)(((ab)f)g)(hi)((jx)k))"]
  expect best_for(trees) == ("x", 4)
  expect best_for(trees.map(tree => model.deleting(tree, "x"))) == ("ab", 4)
}

test "the choice is the model's" (study: Study, has_wanderers: Bool) {
  trees = if has_wanderers { study.texts_with_wanderers() } else { study.texts() }
  expect best_for(trees) == model.next_round(trees)
}
