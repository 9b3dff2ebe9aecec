// Everything that's worked out from the trees, and the rules that it keeps from end to end.
import ./aside { SetAside, accounts_for_each, list_set_aside, none_is_lost }
import ./consensus { Consensus, is_outline, shows_each_once, shows_majority }
import ./division { Division }
import ./names { Synonyms }
import ./phyloxml { Phylogeny }
import ./pruning { Pruned, Round, keys_aside }
import ./ranking { Ranking, is_ranking }
import ./trimming { Trimmed, is_trimming, is_unusable }

pub data Analysis {
  trimmed: Trimmed,
  consensus: Consensus,
  ranking: Ranking,
  rounds: List<Round>,
  set_aside: List<SetAside>,
}

// `asked` has the keys of the varieties that the user wants set aside.
pub fn Analysis.of(
  phylogenies: [Phylogeny],
  synonyms: Synonyms,
  asked: [Text],
  should_prune: Bool,
) -> Analysis {
  // Each input tree has one vote, for just the divisions that it makes of the remaining varieties.
  // Trees are refused exactly when they share nothing, one has a remaining variety in two places,
  // or so many were asked for that fewer than two remain.
  claim if succeeds {
    is_trimming(result.trimmed, phylogenies, synonyms, keys_aside(asked, result.rounds))
  } else {
    is_unusable(phylogenies, synonyms, asked)
  }

  // That's judged before pruning.
  claim if succeeds {
    any unpruned: Trimmed { is_trimming(unpruned, phylogenies, synonyms, asked) }
  }

  // Each variety that all the trees share either remains or is set aside, once. No other does
  // either.
  claim if succeeds {
    accounts_for_each(result.trimmed.remaining, result.set_aside, phylogenies, synonyms)
  }

  // Without pruning, only what was asked for is set aside.
  claim if succeeds and not should_prune { result.rounds.is_empty() }

  // Each remaining variety appears once, and no other does.
  claim if succeeds {
    shows_each_once(result.consensus.rows, result.trimmed.remaining.size)
  }

  // A grouping appears, with its count, exactly when more than half of the trees contain it.
  claim if succeeds {
    is_outline(result.consensus.rows)
      and shows_majority(result.consensus.rows, result.trimmed.trees)
  }

  // A variety's score is what removing it from every tree and counting again gives.
  claim if succeeds {
    any divisions: List<Division> {
      is_ranking(result.ranking, divisions, result.trimmed.trees, result.trimmed.remaining.size)
    }
  }

  Pruned { rounds, trimmed, tally } = Pruned.of(phylogenies, synonyms, asked, should_prune)
  set_aside = list_set_aside(phylogenies, trimmed, rounds)
  proof none_is_lost(trimmed, set_aside, phylogenies, synonyms, keys_aside(asked, rounds))
  Analysis {
    trimmed,
    consensus: Consensus.of(tally),
    ranking: Ranking.of(tally),
    rounds,
    set_aside,
  }
}
