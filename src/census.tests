import ./phyloxml { PhyloXml }
import ./samples { document_of }

// With so few names, trees often share one. "a" and "A" are one variety, as are "b" and "c".
table Tip | text: Str | variety: Str {
  lower   | "a"       | "a"
  upper   | "A"       | "a"
  listed  | "b"       | "b"
  synonym | "c"       | "b"
  other   | "d"       | "d"
  unnamed | "()"      | ""
}

type Trees = List<List<Tip>> where it.size > 0

test "a variety is shared if every tree has it by any name, and is otherwise left out" (
  trees: Trees,
) {
  texts = trees.map(tips => "({tips.map(tip => tip.text).join("")})")
  census = Census.of(PhyloXml.read(document_of(texts)), Synonyms.parse("b,c"))
  counts = ["a", "b", "d"].map(variety => {
    ("{variety}", Size(trees.count(tips => tips.any(tip => tip.variety == variety))))
  })

  expect census.shared.map(sighting => (sighting.key, sighting.trees))
    == counts.filter(((_, count)) => count == trees.size)
  expect census.left_out.map(sighting => (sighting.key, sighting.trees))
    == counts.filter(((_, count)) => 0 < count < trees.size)
}
