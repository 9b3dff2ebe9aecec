import ./model
import ./samples { Study, chosen, group_of, tally_of }

fn removed(group: Str, tally: Tally) -> Group {
  group_of(group.bytes.map(letter => Size(letter - 'a')), tally.variety_count)
}

fn total_for(trees: [Text], group: Str) -> Int {
  tally = tally_of(trees)
  total_without(tally, Weights.of(tally), removed(group, tally))
}

test "divisions that become the same pool their trees" {
  expect total_for(["((abe)cd)", "((ab)cde)", "(abcde)"], "e") == 2
  expect total_for(["((abe)cd)", "((ab)cde)", "(abcde)", "(abcde)"], "e") == 0
}

test "a tree that has both is counted once" {
  expect total_for(["((ab)e(cd))", "(abcde)"], "e") == 0
}

test "a tree that parts the removed varieties counts too" {
  expect total_for(["((abe)(cdf))", "((abf)(cde))"], "ef") == 2
}

test "a division vanishes if either side is left with one variety" {
  expect total_for(["((ab)cde)"], each("a", "cd", "abcde")) == 0
}

test "the total is what deleting any group and counting again gives" (study: Study, mask: u16) {
  trees = study.texts()
  group = chosen(model.varieties(trees[0]), mask)
  expected = model.total_support(trees.map(tree => model.deleting(tree, group)))
  expect total_for(trees, group) == expected

  // It's the same if every division falls in one bucket.
  tally = tally_of(trees)
  zeros = Weights {
    varieties: List.filled(tally.variety_count, 0),
    total: 0,
    divisions: List.filled(tally.holders.size, 0),
  }

  expect total_without(tally, zeros, removed(group, tally)) == expected
}
