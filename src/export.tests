import ./model
import ./names { Synonyms }
import ./phyloxml { PhyloXml }
import ./samples { Study, document_of }
import ./tally { Tally }
import ./trimming

fn export(input: Str) -> Text {
  trimmed = trimming.trim(PhyloXml.read(input, :variety), Synonyms.new())
  document(Consensus.of(Tally.of(trimmed.trees, trimmed.remaining.size)), trimmed, [])
}

test "each grouping has its count" {
  expect export(document_of(["((ab)cde)", "((ab)c(de))", "(abcde)"])) == """
    <?xml version="1.0" encoding="UTF-8"?>
    <phyloxml xmlns="http://www.phyloxml.org">
      <phylogeny rooted="false">
        <name>Majority-rule consensus of 3 trees</name>
        <clade>
          <clade><name>c</name></clade>
          <clade><name>d</name></clade>
          <clade><name>e</name></clade>
          <clade>
            <confidence type="count">2</confidence>
            <clade><name>a</name></clade>
            <clade><name>b</name></clade>
          </clade>
        </clade>
      </phylogeny>
    </phyloxml>

    """
}

test "markup in a name is escaped" {
  input = document_of(["(X)"]).replace("X", `B&amp;W &lt;2]]&gt; "é"`)
  expect PhyloXml.read(export(input), :variety)[0].tips == [`B&W <2]]> "é"`]
}

test "Python reads back the model's varieties and groupings" (study: Study) {
  trees = study.texts()
  [written] = PhyloXml.read(export(document_of(trees)), :variety) else panic("one tree is written")
  all = model.varieties(trees[0])
  tips = written.tips.map(name => name else panic("every tip is named"))
  expect tips.sorted().join("") == all

  groups = written.clades.map(clade => tips[clade.start..clade.end].sorted().join(""))
  majority = model.majority(trees).keys()
  expect groups.size == majority.size + 1 and groups.has(all)
  expect majority.all(division => groups.any(group => division.split('|').has(group)))
}
