import ./model
import ./phyloxml { PhyloXml }
import ./samples { Study, document_of, spell }

fn trimmed(trees: [Text]) -> Trimmed {
  trim(PhyloXml.read(document_of(trees), :variety), Synonyms.new())
}

fn groups(trees: [Text]) -> List<Text> {
  trimmed(trees).trees.map(tree => spell(tree.divisions().keys()))
}

test "varieties that some tree lacks are left out" {
  result = trimmed(["(cyabz)", "(zbca)", "(abc)"])
  expect result.remaining.map(sighting => sighting.name) == ["a", "b", "c"]
  expect result.left_out.map(sighting => "{sighting.name}{sighting.trees}") == ["y1", "z2"]
}

test "trimming joins branches, and drops those that are left with one tip or none" {
  expect groups(["(((ab)x)(cy)((de)(vw)))", "((ac)b(de))"]) == ["ab de", "ac de"]
}

test "the nameless tip that's left when a tree with a stem is rerooted is trimmed" {
  expect groups(["(((ab)(cd)))", "(a(b(()(cd))))"]) == ["cd", "cd"]
  expect trimmed(["(a)", "(a())"]).unnamed_tips == 1
}

test "spellings are reconciled before trimming, whichever comes first" {
  expect trimmed(each(["(a)", "(A)"], ["(A)", "(a)"])).remaining
    == [Sighting { key: "a", name: "A", spellings: ["A", "a"], trees: 2 }]
}

test "synonyms are reconciled before trimming, even if no tree has the preferred name" {
  result = trim(PhyloXml.read(document_of(["(am)", "(mb)"]), :variety), Synonyms.parse("Zed,a,b"))
  expect result.remaining.map(sighting => sighting.name) == ["m", "Zed"]
  expect result.trees.map(tree => tree.tips) == [[1, 0], [0, 1]]
}

test "trees with nothing in common are refused" {
  expect trimmed(["(ab)", "(bc)", "(ca)"]) fails :nothing_shared
}

test "a shared variety in two places is refused" {
  expect trimmed(["(abc)", "((ab)(cA))"]) fails :repeated(1, "A")
  expect trimmed(["((ac)(ad))"]) fails :repeated(0, "a")
}

test "neighboring tips of one variety count as one, wherever the root is" {
  tree = each("(((aa)b)c(de))", "(a(a(b(c(de)))))", "((aab)c(de))", "((a(ax)b)c(de))")
  expect groups([tree, "(abcde)"]) == ["ab de", ""]
  expect trimmed([tree, "(abcde)"]).merged == [0]
}

// Makes b a second tip of a.
test "two tips are merged unless a division parts them, and either could be kept" (study: Study) {
  original = study.texts()[0]
  doubled = original.replace("b", "a")
  if model.divisions(original).any(division => not division.contains("ab")) {
    expect trimmed([doubled]) fails :repeated(0, "a")
  } else {
    expect groups([doubled]) == groups([original.replace("b", "")])
    if original.has('b') {
      expect groups([doubled]) == groups([original.replace("a", "")])
    }
  }
}

test "a variety that's twice in one tree and not in the other isn't shared" {
  expect groups(["((abx)(cdx))", "(abcd)"]) == ["cd", ""]
}
