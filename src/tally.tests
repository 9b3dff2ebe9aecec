import ./samples { spell, tally_of }

fn majority_of(trees: [Text]) -> Text { spell(tally_of(trees).majority()) }

expect majority_of([]) == ""
expect majority_of(["((ab)c(de))"]) == "ab de"
expect majority_of(["((ab)c(de))", "((ab)d(ce))", "((ac)b(de))"]) == "ab de"

test "half of the trees isn't enough" { expect majority_of(["((ab)c(de))", "((ab)d(ce))"]) == "ab" }

test "a tree that's rooted on a branch doesn't count it twice" {
  expect majority_of(["((ab)(cd))", "((ac)bd)", "((ad)bc)"]) == ""
}

test "support is the number of trees" {
  tally = tally_of(["((ab)c(de))", "((ab)d(ce))", "(a(bcde))"])
  expect tally.holders.keys().map(division => "{spell([division])}={tally.support(division)}")
    == ["ab=2", "de=1", "ce=1"]
}
