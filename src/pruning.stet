// Sets varieties aside in rounds, for as long as that raises the consensus's total support.
import ./candidates { best_candidate }
import ./names { Synonyms }
import ./phyloxml { Phylogeny }
import ./tally { Tally }
import ./trimming { Trimmed, trim }

// `keys` are those of the varieties that the round set aside.
pub data Round { keys: List<Text>, gain: Int }

// `trimmed` and `tally` are of the varieties that remain after the last round.
pub data Pruned { rounds: List<Round>, trimmed: Trimmed, tally: Tally }

// Sets aside the varieties whose keys are in `asked`, and then prunes if `should_prune` is true.
pub fn Pruned.of(
  phylogenies: [Phylogeny],
  synonyms: Synonyms,
  asked: [Text],
  should_prune: Bool,
) -> Pruned {
  var aside = copy asked, rounds = List<Round>()
  var trimmed = trim(phylogenies, synonyms, aside)
  var tally = Tally.of(trimmed.trees, trimmed.shared.size)
  while should_prune and best_candidate(tally) is some(best) {
    keys = best.group.members().map(variety => trimmed.shared[variety].key)
    aside.extend(keys)
    rounds.push(Round { keys, gain: best.gain })

    expected = tally.total_support() + best.gain
    trimmed = trim(phylogenies, synonyms, aside) catch _ {
      panic("pruning leaves usable trees usable")
    }

    tally = Tally.of(trimmed.trees, trimmed.shared.size)
    if tally.total_support() != expected { panic("a round raises the total support by its gain") }
  }

  Pruned { rounds, trimmed, tally }
}
