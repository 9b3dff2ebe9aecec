// Refuses a tree whose tips can't be named by their species without a guess.
import ./names { Synonyms }
import ./phyloxml { InvalidDocument, Phylogeny, SpeciesTip }

// Takes the trees of one file.
pub fn check_species(phylogenies: [Phylogeny], synonyms: Synonyms) {
  // A key is slow to work out, and each tree has much the same names.
  var keys = Map<Text, Text>()
  for index, phylogeny in phylogenies {
    var by_species = Map<Text, List<SpeciesTip>>()
    for tip in phylogeny.species_tips {
      key = keys.get_or_insert_by(tip.species, () => synonyms.key(tip.species))
      if tip.other_species.first_where(name => synonyms.key(name) != key) is some(other) {
        reason = "tree {index + 1} has a tip with two names, {tip.species} and {other}"
        fail InvalidDocument { reason }
      }

      by_species.get_or_insert(key, []).push(tip)
    }

    for _, namesakes in by_species {
      if namesakes.size > 1 { check_namesakes(namesakes, index + 1, synonyms) }
    }
  }
}

// These tips would be one variety, so the file mustn't say that they're different cultivars.
fn check_namesakes(tips: [SpeciesTip], tree_number: Int, synonyms: Synonyms) {
  var cultivars = List<Text>()
  for tip in tips {
    match tip.cultivar {
      :missing => {}
      :named(name) => cultivars.push(name)
      :unclear(reason) => fail InvalidDocument { reason }
    }
  }

  first = cultivars.first() else return
  key = synonyms.key(first)
  if cultivars.first_where(name => name != first and synonyms.key(name) != key) is some(other) {
    fail InvalidDocument {
      reason: "tree {tree_number} would read both {first} and {other} as {tips[0].species},"
        + " so each needs a <name>",
    }
  }
}
