import ./model
import ./samples { Study, chosen, group_of, spell, tally_of }

fn removed(group: Str, tally: Tally) -> Group {
  group_of(group.bytes.map(letter => Size(letter - 'a')), tally.variety_count)
}

fn total_for(trees: [Text], group: Str) -> Int {
  tally = tally_of(trees)
  totals_without(tally, [removed(group, tally)])[0]
}

test "divisions that become the same pool their trees" {
  expect total_for(["((abe)cd)", "((ab)cde)", "(abcde)"], "e") == 2
  expect total_for(["((abe)cd)", "((ab)cde)", "(abcde)", "(abcde)"], "e") == 0
}

test "a tree that has both is counted once" {
  expect total_for(["((ab)e(cd))", "(abcde)"], "e") == 0
}

test "a tree that parts the removed varieties counts too" {
  expect total_for(["((abe)(cdf))", "((abf)(cde))"], "ef") == 2
}

test "a division vanishes if either side is left with one variety" {
  expect total_for(["((ab)cde)"], each("a", "cd", "abcde")) == 0
}

test "the total is what deleting any group and counting again gives" (study: Study, mask: u16) {
  trees = study.texts()
  group = chosen(model.varieties(trees[0]), mask)
  expected = model.total_support(trees.map(tree => model.deleting(tree, group)))
  expect total_for(trees, group) == expected

  // It's the same if no division is found to be unaffected, as when all the fingerprints match.
  tally = tally_of(trees)
  all = List.filled_by(tally.holders.size, at => Size(at))
  expect total_without(tally, tally.total_support(), all, removed(group, tally)) == expected
}

type Masks = List<(u16, u16)> where it.size <= 40

test "a group's total doesn't depend on the others in its batch" (study: Study, masks: Masks) {
  trees = study.texts()
  tally = tally_of(trees)
  groups = masks.map(((first, second)) => chosen(model.varieties(trees[0]), first & second))
  expect totals_without(tally, groups.map(group => removed(group, tally)))
    == groups.map(group => model.total_support(trees.map(tree => model.deleting(tree, group))))
}

test "only divisions that merge into a majority, or vanish from one, are counted again" {
  tally = tally_of(["((abh)(cde)(fg))", "((ab)(cdh)e(fg))", "((ab)(ce)d(fg)h)"])
  all = List.filled_by(tally.holders.size, at => Size(at))
  positions = keep_affected(tally, all, removed("h", tally).rest())
  expect spell(positions.map(at => tally.holders.key_at(at))) == "ab abh"
}
