// Everything that's worked out from the trees, and the rules that it keeps from end to end.
import ./census { lists_shared }
import ./consensus { Consensus, is_outline, shows_each_once, shows_majority }
import ./names { Synonyms }
import ./phyloxml { Phylogeny }
import ./ranking { Ranking }
import ./tally { Tally }
import ./trimming { Trimmed, is_trimmed_from, trim, varieties_in }

pub data Analysis { trimmed: Trimmed, consensus: Consensus, ranking: Ranking }

pub fn Analysis.of(phylogenies: [Phylogeny], synonyms: Synonyms) -> Analysis {
  claim succeeds == (trim(phylogenies, synonyms) succeeds)
  claim if succeeds { result.trimmed == trim(phylogenies, synonyms) }

  // Each variety that all the trees share appears once, and no other does.
  claim if succeeds {
    lists_shared(result.trimmed.shared, phylogenies, synonyms)
      and shows_each_once(result.consensus.rows, result.trimmed.shared.size)
  }

  // Each input tree has one vote, for just the divisions that it makes of the shared varieties.
  claim if succeeds {
    result.trimmed.trees.size == phylogenies.size and every number, phylogeny in phylogenies {
      is_trimmed_from(
        result.trimmed.trees[number],
        varieties_in(phylogeny, result.trimmed.shared, synonyms),
        phylogeny.clades,
      )
    }
  }

  // A grouping appears, with its count, exactly when more than half of the trees contain it.
  claim if succeeds {
    is_outline(result.consensus.rows)
      and shows_majority(result.consensus.rows, result.trimmed.trees)
  }

  trimmed = trim(phylogenies, synonyms)
  tally = Tally.of(trimmed.trees, trimmed.shared.size)
  Analysis { trimmed, consensus: Consensus.of(tally), ranking: Ranking.of(tally) }
}
