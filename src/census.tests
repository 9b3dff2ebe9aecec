import ./phyloxml { PhyloXml }
import ./samples { document_of }

// With so few names, trees often share one. "a" and "A" are one variety, as are "b" and "c".
table Tip | text: Str | variety: Str {
  lower   | "a"       | "a"
  upper   | "A"       | "a"
  listed  | "b"       | "b"
  synonym | "c"       | "b"
  other   | "d"       | "d"
  unnamed | "()"      | ""
}

type Trees = List<List<Tip>> where it.size > 0

test "a variety is shared if every tree has it by any name, and is otherwise left out" (
  trees: Trees,
) {
  texts = trees.map(tips => "({tips.map(tip => tip.text).join("")})")
  census = Census.of(PhyloXml.read(document_of(texts), :variety), Synonyms.parse("b,c"))
  counts = ["a", "b", "d"].map(variety => {
    ("{variety}", Size(trees.count(tips => tips.any(tip => tip.variety == variety))))
  })

  expect census.remaining.map(sighting => (sighting.key, sighting.trees))
    == counts.filter(((_, count)) => count == trees.size)
  expect census.left_out.map(sighting => (sighting.key, sighting.trees))
    == counts.filter(((_, count)) => 0 < count < trees.size)
}

table Symbol | text: Str {
  a          | "a"
  b          | "b"
  space      | " "
  underscore | "_"
}

type Spelling = List<Symbol> where it.size <= 2

// Returns the varieties of a tree with one tip, or none if the synonyms are refused.
fn varieties_for(names: [Text]) -> List<Text>? {
  [name, code, preferred, synonym] = names else panic("there are four names")
  synonyms = Synonyms.parse("y,z\n{preferred},{synonym}") catch _ { return none }
  fields = "<name>{name}</name><taxonomy><code>{code}</code></taxonomy>"
  trees = PhyloXml.read(document_of(["(x)"]).replace("<name>x</name>", fields), :variety)
  Census.of(trees, synonyms).remaining.map(sighting => sighting.key)
}

test "wherever a name is written, an underscore does what a space does" (spellings: [Spelling; 4]) {
  names = spellings.map(symbols => symbols.map(symbol => symbol.text).join(""))
  expect varieties_for(names) == varieties_for(names.map(name => name.replace("_", " ")))
}
