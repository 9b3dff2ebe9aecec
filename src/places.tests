import ./model
import ./names { Synonyms }
import ./phyloxml { PhyloXml }
import ./samples { Study, chosen, document_of }

// Writes each set-aside variety's places as in "2a 1bc".
fn places_of(trees: [Text], aside: Str) -> List<Text> {
  phylogenies = PhyloXml.read(document_of(trees), :variety)
  trimmed = trimming.trim(phylogenies, Synonyms.new(), aside.char_list().map(name => "{name}"))
  find_places(phylogenies, trimmed).map(places => {
    places
      .map(place => {
        "{place.trees}" + place.varieties.map(variety => trimmed.remaining[variety].name).join("")
      })
      .join(" ")
  })
}

test "the commonest place comes first, then the smallest, then the first alphabetically" {
  trees: List<Text> = ["(((ab)x)cde)", "(abc(dx)e)", "(ab(cx)de)", "(abc((de)x))", "(abc((de)x))"]
  expect places_of(trees, "x") == ["2de 1c 1d 1ab"]
}

test "a place may be on the root's side of a branch" {
  expect places_of([each("(x(a(b(cd))))", "(xa(b(cd)))", "(a(x(b(cd))))")], "x") == ["1a"]
  expect places_of([each("(x(ab)(cd))", "((x(cd))ab)", "(x((cd)(ab)))")], "x") == ["1ab"]
}

test "the branch to a tip can be cut too" { expect places_of(["(cxab)"], "x") == ["1ab"] }

test "a place has only remaining varieties" {
  expect places_of(["(((((xy)z)())a)bc)", "((xy)(ab)c)"], "xy") == ["1a 1c", "1a 1c"]
}

test "a variety with several tips has the best of their places" {
  expect places_of(["(((ab)x)(dx)(cx))"], "x") == ["1c"]
}

test "a variety can stand beside any tip of another" {
  expect places_of([each("(c(cx)ab)", "((cx)cab)")], "x") == ["1c"]
  expect places_of(["(abccx)"], "x") == ["1ac"]
  expect places_of(["(aabbx)"], "x") == ["1ab"]
}

// With `has_copy`, b is a second tip of a. The mask says which varieties are set aside.
test "the places are the model's, whatever the roots and the order" (
  study: Study,
  layout: Int,
  mask: u16,
  has_copy: Bool,
) {
  b = if has_copy { "a" } else { "b" }
  trees = study.texts().map(tree => tree.replace("b", b))
  aside = chosen(model.varieties(trees[0]), mask)
  moved = study.texts(layout).reversed().map(tree => tree.replace("b", b))
  found = places_of(moved, aside) catch trimming.Problem(_) { return }
  expect found == aside.char_list().map(variety => {
    model.places(trees, "{variety}", aside).map(((place, count)) => "{count}{place}").join(" ")
  })
}
