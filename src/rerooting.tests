import ./phyloxml { PhyloXml }
import ./samples { Study, document_of }

// The proof starts from `is_same_tree`, so this is what ties it to real files.
test "a file that's rerooted and reordered is read as the same tree" (study: Study, layout: Int) {
  trees = PhyloXml.read(document_of([study.texts()[0], study.texts(layout)[0]]), :variety)
  claim is_same_tree(trees[0], trees[1])
}

test "trees with other branches or names aren't the same" {
  trees = PhyloXml.read(document_of(["((ab)cd)", each("((ac)bd)", "(abcd)", "((ab)ce)")]), :variety)
  claim not is_same_tree(trees[0], trees[1])
}
