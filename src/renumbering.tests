import ./model
import ./names { Synonyms }
import ./phyloxml { PhyloXml }
import ./samples { Study, chosen, document_of, group_of }
import ./tally { Tally }
import ./trimming { trim }

test "the varieties that stay keep their order" {
  renumbering = Renumbering.without(group_of([0, 2], 5))
  expect renumbering.removed == [0, 2]
  expect renumbering.kept == [1, 3, 4] and renumbering.numbers == [none, 0, none, 1, 2]
}

// In the first tree, a is at two tips, and z isn't shared. The last variety is set aside already.
test "narrowing gives what trimming and counting again does" (study: Study, mask: u16) {
  var texts = study.texts_with_wanderers()
  texts[0] = texts[0].replace("a", "(aza)")
  phylogenies = PhyloXml.read(document_of(texts), :variety)
  trimmed = trim(phylogenies, Synonyms.new(), ["r"])
  keys = chosen(model.varieties(study.texts()[0]), mask).char_list().map(name => "{name}")
  removed: List<Size> =
    keys.filter_map(key => trimmed.remaining.find_where(variety => variety.key == key))
  renumbering = Renumbering.without(group_of(removed, trimmed.remaining.size))

  again = trim(phylogenies, Synonyms.new(), keys + ["r"])
  expect trimmed.narrowed(renumbering) == again
  expect Tally.of(trimmed.trees, trimmed.remaining.size)
      .narrowed(renumbering, proof_only(again.trees)).holders
    == Tally.of(again.trees, again.remaining.size).holders
}
