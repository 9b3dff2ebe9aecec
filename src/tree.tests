import random
import ./samples { TipCount, Unrooted, spell, tree_of }

fn groups(text: Str) -> Text { spell(tree_of(text).divisions().keys()) }

expect groups("(((ab)c)((de)(fg)))") == "ab abc de fg"
expect groups("(abcde)") == ""
expect groups("((ab)c)") == ""

test "branches that divide the varieties in the same way count once" {
  expect groups(each("((ab)(cde))", "(((ab))cde)", "(a(b(cde)))")) == "ab"
}

test "neither the root nor the order of branches matters" (tips: TipCount, seed: Int) {
  var rng = random.new(seed)
  unrooted = Unrooted.grow(tips, seed, edit rng)
  expect groups(unrooted.text(edit rng)) == groups(unrooted.text(edit rng))
}
