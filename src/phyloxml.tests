import ./model
import ./samples { Study, document_of, letters, tree_of }

pub fn wrap(clades: Str) -> Text { "<phyloxml><phylogeny>{clades}</phylogeny></phyloxml>" }

pub fn tips_of(clades: Str) -> List<Text?> { PhyloXml.read(wrap(clades), :variety)[0].tips }

fn refusal(document: [u8]) -> Text {
  _ = PhyloXml.read(document, :variety) catch e { return e.reason }
  "accepted"
}

test "every tree in a file is read" {
  expect PhyloXml.read(document_of(["(c(ab))", "z"]), :variety) == [
    Phylogeny {
      tips: ["c", "a", "b"],
      clades: [Span { start: 1, end: 3 }, Span { start: 0, end: 3 }],
    },
    Phylogeny { tips: ["z"], clades: [] },
  ]
}

// Every proof starts from what Python returns.
test "each tree is read with just its own tips and clades" (study: Study) {
  expect PhyloXml.read(document_of(study.texts()), :variety) == study.texts().map(text => {
    // An empty clade is a tip with no name. No study has a z.
    tree = tree_of(text.replace("()", "z"))
    names = tree.tips.map(tip => letters([tip]))
    Phylogeny {
      tips: names.map(name => if name == "z" { none } else { some(name) }),
      clades: tree.clades,
    }
  })
}

test "a tip is named by its own name, or else by its taxonomy" {
  expect tips_of("""
    <clade><name>an inner label</name>
      <clade><name> Chinese
        Spring </name><taxonomy><scientific_name>Triticum</scientific_name></taxonomy></clade>
      <clade><name/><taxonomy><code>X</code><scientific_name>Emmer</scientific_name></taxonomy></clade>
      <clade><taxonomy><common_name>Spelt &amp; co</common_name></taxonomy></clade>
      <clade><taxonomy><code>TRIMO</code></taxonomy><x:clade xmlns:x="urn:other"/></clade>
    </clade>
    """)
    == ["Chinese Spring", "Emmer", "Spelt & co", "TRIMO"]
}

test "a name that would have to be guessed is refused" {
  expect refusal(wrap("<clade><name>IR<sub>64</sub></name></clade>"))
    == "tree 1 has <sub> inside a tip's name"
  expect refusal(wrap("<clade><name>a</name><name>b</name></clade>"))
    == "tree 1 has a tip with two names, a and b"

  parents = "<taxonomy><code>a</code></taxonomy><taxonomy><code>b</code></taxonomy>"
  expect refusal(wrap("<clade>{parents}</clade>")) == "tree 1 has a tip with two names, a and b"
  expect tips_of("<clade><name>hybrid</name>{parents}</clade>") == ["hybrid"]
}

test "a name isn't lost to a comment, a blank one or a repeat" {
  expect tips_of("<clade><name/><name>IR<!-- x -->64</name><name>IR64</name></clade>") == ["IR64"]
}

test "a tip may have no name" {
  expect tips_of("<clade><clade/><clade><name> </name></clade></clade>") == [none, none]
}

test "a named root with one branch is a tip" {
  below = "<clade><clade><name>b</name></clade><clade><name>c</name></clade></clade>"
  expect tips_of("<clade><name>a</name>{below}</clade>") == ["a", "b", "c"]
  expect tips_of("<clade>{below}</clade>") == ["b", "c"]
}

test "a file's own encoding is used" {
  document = concat([
    `<?xml version="1.0" encoding="ISO-8859-1"?><phyloxml><phylogeny><clade><name>M`,
    [0xfc],
    "ller</name></clade></phylogeny></phyloxml>",
  ])

  expect PhyloXml.read(document, :variety)[0].tips == ["Müller"]
}

test "a tree can be deeper than Python recurses" {
  ladder = "(a".repeat(5000) + "b" + ")".repeat(5000)
  expect PhyloXml.read(document_of([ladder]), :variety)[0].clades.size == 5000
}

test "what isn't phyloXML is refused" {
  expect refusal("") == "it can't be read as XML: no element found: line 1, column 0"
  expect refusal("<nexml/>") == "it starts with <nexml>, and not with <phyloxml>"
  expect refusal("<phyloxml/>") == "it has no <phylogeny>"
  expect refusal(wrap("")) == "tree 1 has 0 root clades, and needs one"
  expect refusal(wrap("<clade/><clade/>")) == "tree 1 has 2 root clades, and needs one"
  expect refusal(
    `<?xml version="1.0" encoding="{}"?><phyloxml/>`.replace("\{}", each("nope", "big5"))
  ).starts_with("it can't be read as XML")
}

test "a tree or a branch that's out of place is refused, and not skipped" {
  tree = "<phylogeny><clade/></phylogeny>"
  expect refusal(wrap("<clade><clade/><group><clade/></group></clade>"))
    == "it has <clade> inside <group>"
  expect refusal(wrap("<clade><clade/><Clade><name>a</name></Clade></clade>"))
    == "it has <name> inside <Clade>"
  expect refusal(wrap("<clade/>{tree}")) == "it has <phylogeny> inside <phylogeny>"
  expect refusal("<phyloxml>{tree}<clade/></phyloxml>") == "it has <clade> inside <phyloxml>"
  expect refusal("<phyloxml>{tree}<set>{tree}</set></phyloxml>")
    == "it has <phylogeny> inside <set>"
  expect refusal("<phyloxml>{tree}<phyloxml>{tree}</phyloxml></phyloxml>")
    == "it has <phyloxml> inside <phyloxml>"

  include = `<include xmlns="http://www.w3.org/2001/XInclude" href="more.xml"/>`
  expect refusal("<phyloxml>{tree}{include}</phyloxml>")
    == "it includes another file, which can't be read from here"
}

// Ways to write an element wrongly that leave the file well formed. TAG is its own tag.
table Slip  | start: Str                                   | end: Str {
  wrapped   | "<group><TAG>"                               | "</TAG></group>"
  in_file   | "<phyloxml><TAG>"                            | "</TAG></phyloxml>"
  in_tree   | "<phylogeny><TAG>"                           | "</TAG></phylogeny>"
  in_clade  | "<clade><TAG>"                               | "</TAG></clade>"
  in_field  | "<taxonomy><TAG>"                            | "</TAG></taxonomy>"
  in_other  | `<x:set xmlns:x="urn:other"><TAG>`           | "</TAG></x:set>"
  misspelt  | "<TAGs>"                                     | "</TAGs>"
  versioned | `<TAG xmlns="http://www.phyloxml.org/1.10">` | "</TAG>"
}

// Makes the slip in one of the document's trees or clades.
fn with_slip(document: Str, slip: Slip, choice: u16) -> Text {
  var pieces: List<Text> = document.split('<').list()[1..].map(piece => "<{piece}")
  var starts = List<Size>(), elements = List<(Size, Size)>()
  for at, piece in pieces {
    if piece is "<phylogeny>" | "<clade>" { starts.push(at) }
    if piece is "</phylogeny>" | "</clade>" {
      elements.push((starts.pop() else panic("unbalanced"), at))
    }
  }

  (start, end) = elements[Int(choice) % elements.size]
  tag = if pieces[start] == "<clade>" { "clade" } else { "phylogeny" }
  pieces[start] = slip.start.replace("TAG", tag)
  pieces[end] = slip.end.replace("TAG", tag)
  pieces.join("")
}

test "a file that's accepted loses no tree and no tip" (study: Study, slip: Slip, choice: u16) {
  document = document_of(study.texts())
  found = PhyloXml.read(with_slip(document, slip, choice), :variety) catch _ { return }
  expect found.map(tree => tree.tips.map(name => name else "").sorted().join(""))
    == study.texts().map(text => model.varieties(text))
}

// Makes a capital of each letter that the mask has a bit for.
fn with_capitals(text: Str, mask: u32) -> Text {
  var written = ""
  for at, byte in text.bytes {
    written.push_char(Char(if (mask >> at) & 1 == 1 { byte.upper_ascii() } else { byte }))
  }

  written
}

// Puts the element directly inside <phyloxml>, a tree or a clade.
fn beside_a_tree(element: Str) -> Text {
  end = each("</phyloxml>", "</phylogeny>", "</clade></phylogeny>")
  document_of(["(ab)"]).replace(end, element + end)
}

test "no capitals hide a variant of phyloXML's namespace" (mask: u32) {
  ours = "http://www.phyloxml.org"
  namespace = with_capitals(each(ours, "https://phyloxml.org/1.10"), mask)
  answer = refusal(beside_a_tree("<chart xmlns=\"{namespace}\"/>"))
  expect if namespace == ours { answer == "accepted" } else { answer.contains(namespace) }
}

// The first four make up a tree.
type Word = phylogeny | clade | name | taxonomy | node | names | sequence | property
data Tag { word: Word, capitals: u32, is_foreign: Bool }
type Tags = List<Tag> where 1 <= it.size <= 5

fn Tag.text(self) -> Text {
  (if @is_foreign { "x:" } else { "" }) + with_capitals(@word.name, @capitals)
}

fn Tag.is_tree_part(self) -> Bool {
  not @is_foreign and @word is :phylogeny | :clade | :name | :taxonomy
}

// Each tag is inside the one before, after an element that says nothing.
fn nested(tags: [Tag]) -> Text {
  tag = tags.first() else return ""
  "<{tag.text()} xmlns:x=\"urn:other\"><note/>{nested(tags[1..])}</{tag.text()}>"
}

test "an unknown element is refused exactly when part of a tree would go with it" (tags: Tags) {
  is_defined = tags[0].text() == tags[0].word.name and tags[0].word is not :node | :names
  node = Tag { word: :node, capitals: 0, is_foreign: false }
  unknown = if is_defined or tags[0].is_foreign { [node] + tags } else { copy tags[..] }
  document = beside_a_tree(nested(unknown))
  if tags.any(tag => tag.is_tree_part()) {
    expect refusal(document).starts_with("it has <")
  } else {
    expect PhyloXml.read(document, :variety) == PhyloXml.read(document_of(["(ab)"]), :variety)
  }
}

test "what's inside an annotation, or another program's element, is its own affair" {
  outer = each("sequence", "distribution", "property", "clade_relation", "x:breeder")
  inner = "<Clade><node><name>c</name></node></Clade>"
  expect PhyloXml.read(beside_a_tree("<{outer} xmlns:x=\"urn:other\">{inner}</{outer}>"), :variety)
    == PhyloXml.read(document_of(["(ab)"]), :variety)
}

test "annotations and other programs' elements are passed over" {
  expect tips_of("""
    <name>a study</name><render><charts/></render>
    <clade xmlns:x="urn:other">
      <clade><name>a</name><sequence><name>rbcL</name></sequence><chart>1</chart></clade>
      <clade><name>b</name><x:breeder><name>Alleweldt</name></x:breeder></clade>
    </clade>
    """)
    == ["a", "b"]
}

test "an entity can't read a file" {
  entity = `<!DOCTYPE phyloxml [<!ENTITY secret SYSTEM "secret.txt">]>`
  expect refusal(entity + wrap("<clade><name>&secret;</name></clade>")).contains("undefined entity")
}

test "a file that's cut short is refused, even after a whole tree" (length: u16) {
  document = document_of(["(ab)", "(ab)"])
  expect refusal(document[..Int(length) % document.size]).starts_with("it can't be read as XML")
}

test "a damaged file is read or refused, and never crashes the reader" (position: u16, byte: u8) {
  var document = concat([`<?xml version="1.0" encoding="UTF-8"?>`, document_of(["((ab)c)"])])
  document[Int(position) % document.size] = byte
  _ = refusal(document)
}
