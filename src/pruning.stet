// Sets varieties aside in rounds, for as long as that raises the consensus's total support.
import ./candidates { best_candidate }
import ./names { Synonyms }
import ./phyloxml { Phylogeny }
import ./tally { Tally }
import ./trimming { Trimmed, is_trimming, is_unusable, trim }

// `keys` are those of the varieties that the round set aside.
pub data Round { keys: List<Text>, gain: Int }

// `trimmed` and `tally` are of the varieties that remain after the last round.
pub data Pruned { rounds: List<Round>, trimmed: Trimmed, tally: Tally }

pub spec fn keys_aside(asked: [Text], rounds: [Round]) -> [Text] {
  asked + rounds.flat_map(round => round.keys)
}

// Sets aside the varieties whose keys are in `asked`, and then prunes if `should_prune` is true.
pub fn Pruned.of(
  phylogenies: [Phylogeny],
  synonyms: Synonyms,
  asked: [Text],
  should_prune: Bool,
) -> Pruned {
  claim if succeeds {
    is_trimming(result.trimmed, phylogenies, synonyms, keys_aside(asked, result.rounds))
      and result.tally.trees == result.trimmed.trees
      and result.tally.variety_count == result.trimmed.shared.size
      and (should_prune or result.rounds.is_empty())
  } else {
    is_unusable(phylogenies, synonyms, asked)
  }

  claim if succeeds {
    any unpruned: Trimmed { is_trimming(unpruned, phylogenies, synonyms, asked) }
  }

  var aside = copy asked, rounds = List<Round>()
  var trimmed = trim(phylogenies, synonyms, aside)
  var tally = Tally.of(trimmed.trees, trimmed.shared.size)
  while should_prune and best_candidate(tally) is some(best) {
    invariant aside == keys_aside(asked, rounds) and (should_prune or rounds.is_empty())
    invariant is_trimming(trimmed, phylogenies, synonyms, aside)
    invariant tally.trees == trimmed.trees and tally.variety_count == trimmed.shared.size

    keys = best.group.members().map(variety => trimmed.shared[variety].key)
    aside.extend(keys)
    rounds.push(Round { keys, gain: best.gain })

    expected = tally.total_support() + best.gain
    trimmed = trim(phylogenies, synonyms, aside) catch _ {
      panic("pruning leaves usable trees usable")
    }

    tally = Tally.of(trimmed.trees, trimmed.shared.size)
    if tally.total_support() != expected { panic("a round raises the total support by its gain") }
  }

  Pruned { rounds, trimmed, tally }
}
