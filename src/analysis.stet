// Everything that's worked out from the trees, and the rules that it keeps from end to end.
import ./aside { SetAside, list_set_aside }
import ./consensus { Consensus, is_outline, shows_each_once, shows_majority }
import ./division { Division }
import ./names { Synonyms }
import ./phyloxml { Phylogeny }
import ./pruning { Pruned }
import ./ranking { Ranking, is_ranking }
import ./trimming { Trimmed, is_trimming, is_unusable }

pub data Analysis {
  trimmed: Trimmed,
  consensus: Consensus,
  ranking: Ranking,
  set_aside: List<SetAside>,
}

pub spec fn Analysis.keys_aside(self) -> [Text] { @set_aside.map(entry => entry.variety.key) }

// `asked` has the keys of the varieties that the user wants set aside.
pub fn Analysis.of(
  phylogenies: [Phylogeny],
  synonyms: Synonyms,
  asked: [Text],
  should_prune: Bool,
) -> Analysis {
  // Each input tree has one vote, for just the divisions that it makes of the remaining varieties.
  // Trees are refused exactly when they share nothing, one has a remaining variety in two places,
  // or so many were asked for that fewer than two remain.
  claim if succeeds {
    is_trimming(result.trimmed, phylogenies, synonyms, result.keys_aside())
  } else {
    is_unusable(phylogenies, synonyms, asked)
  }

  // Each remaining variety appears once, and no other does.
  claim if succeeds {
    shows_each_once(result.consensus.rows, result.trimmed.shared.size)
  }

  // A grouping appears, with its count, exactly when more than half of the trees contain it.
  claim if succeeds {
    is_outline(result.consensus.rows)
      and shows_majority(result.consensus.rows, result.trimmed.trees)
  }

  // A variety's score is what removing it from every tree and counting again gives.
  claim if succeeds {
    any divisions: List<Division> {
      is_ranking(result.ranking, divisions, result.trimmed.trees, result.trimmed.shared.size)
    }
  }

  Pruned { rounds, trimmed, tally } = Pruned.of(phylogenies, synonyms, asked, should_prune)
  Analysis {
    trimmed,
    consensus: Consensus.of(tally),
    ranking: Ranking.of(tally),
    set_aside: list_set_aside(phylogenies, trimmed, rounds),
  }
}
