// Sets varieties aside in rounds, for as long as that raises the consensus's total support.
//
// A round first chooses a group to set aside, without changing anything:
// - candidates.stet lists the groups that it may take, and picks the one with the highest gain.
// - removal.stet gives it the total support without each group. It works that out from the tally,
//   by pooling the divisions that have the same remnant. A remnant is what's left of one side of a
//   division, and its varieties keep their numbers.
// - remnants.stet defines that total by counting again, for the claims alone.
//
// Then the round sets that one group aside. renumbering.stet gives the remaining varieties new
// numbers, and `Trimmed.narrowed` and `Tally.narrowed` restate the trees and their tally by those.
// The next round starts from them, so the files' trees are only trimmed once.
import ./candidates { Candidate, best_candidate, is_best, none_gains_more }
import ./census { Sighting }
import ./group { Group }
import ./names { Synonyms }
import ./phyloxml { Phylogeny }
import ./renumbering { Renumbering }
import ./tally { Tally }
import ./trimming { Trimmed, adds_removed, is_trimming, is_unusable, stays_trimming, trim }

// `keys` are those of the varieties that the round set aside.
pub data Round { keys: List<Text>, gain: Int }

// `trimmed` and `tally` are of the varieties that remain after the last round.
pub data Pruned { rounds: List<Round>, trimmed: Trimmed, tally: Tally }

pub spec fn keys_aside(asked: [Text], rounds: [Round]) -> [Text] {
  asked + rounds.flat_map(round => round.keys)
}

// Sets aside the varieties whose keys are in `asked`, and then prunes if `should_prune` is true.
pub fn Pruned.of(
  phylogenies: [Phylogeny],
  synonyms: Synonyms,
  asked: [Text],
  should_prune: Bool,
) -> Pruned {
  claim if succeeds {
    is_trimming(result.trimmed, phylogenies, synonyms, keys_aside(asked, result.rounds))
      and result.tally.trees == result.trimmed.trees
      and result.tally.variety_count == result.trimmed.remaining.size
      and (should_prune or result.rounds.is_empty())
  } else {
    is_unusable(phylogenies, synonyms, asked)
  }

  claim if succeeds {
    any unpruned: Trimmed { is_trimming(unpruned, phylogenies, synonyms, asked) }
  }

  // No candidate would have gained more than a round's did, and after the last none gains anything.
  claim if succeeds {
    every at, round in result.rounds {
      is_best_round(round, phylogenies, synonyms, keys_aside(asked, result.rounds[..at]))
    }
  }

  claim if succeeds and should_prune {
    none_gains_more(0, result.trimmed.trees, result.trimmed.remaining.size)
  }

  var rounds = List<Round>()
  var trimmed = trim(phylogenies, synonyms, asked)
  var tally = Tally.of(trimmed.trees, trimmed.remaining.size)
  while should_prune and best_candidate(tally) is some(best) {
    invariant is_trimming(trimmed, phylogenies, synonyms, keys_aside(asked, rounds))
    invariant tally.trees == trimmed.trees and tally.variety_count == trimmed.remaining.size

    // Each round was the best for the trees as the earlier rounds left them.
    invariant every at, earlier in rounds {
      is_best_round(earlier, phylogenies, synonyms, keys_aside(asked, rounds[..at]))
    }

    round = Round { keys: keys_of(best.group, trimmed.remaining), gain: best.gain }
    prove is_round_for(round, best, trimmed)

    expected = tally.total_support() + best.gain
    renumbering = Renumbering.without(best.group)
    if renumbering.kept.size < 2 { panic("a round leaves two varieties or more") }
    spec before = trimmed
    trimmed = trimmed.narrowed(renumbering)
    spec aside = keys_aside(asked, rounds)
    proof keys_are_removed(aside, round.keys, best.group, before.remaining, renumbering)
    proof stays_trimming(
      trimmed,
      before,
      renumbering,
      phylogenies,
      synonyms,
      aside,
      aside + round.keys,
    )
    tally = tally.narrowed(renumbering, proof_only(trimmed.trees))
    if tally.total_support() != expected { panic("a round raises the total support by its gain") }
    rounds.push(round)
  }

  Pruned { rounds, trimmed, tally }
}

fn keys_of(group: Group, remaining: [Sighting]) -> List<Text> {
  claim are_keys_of(result, group, remaining)

  members = group.members()
  prove every variety in 0..remaining.size { members.has(variety) == group.holds(variety) }
  members.map(variety => remaining[variety].key)
}

// The round takes a best candidate among the varieties that remain without those in `aside`.
spec fn is_best_round(
  round: Round,
  phylogenies: [Phylogeny],
  synonyms: Synonyms,
  aside: [Text],
) -> Bool {
  opaque
  any trimmed: Trimmed {
    is_trimming(trimmed, phylogenies, synonyms, aside)
      and any best: Candidate { is_round_for(round, best, trimmed) }
  }
}

spec fn is_round_for(round: Round, best: Candidate, trimmed: Trimmed) -> Bool {
  opaque
  is_best(best, trimmed.trees, trimmed.remaining.size)
    and round.gain == best.gain
    and are_keys_of(round.keys, best.group, trimmed.remaining)
}

spec fn are_keys_of(keys: [Text], group: Group, remaining: [Sighting]) -> Bool {
  opaque
  (every key in keys {
    any variety, sighting in remaining { group.holds(variety) and sighting.key == key }
  })
    and every variety, sighting in remaining {
      if group.holds(variety) { keys.has(sighting.key) }
    }
}

proof fn keys_are_removed(
  aside: [Text],
  keys: [Text],
  group: Group,
  remaining: [Sighting],
  renumbering: Renumbering,
) {
  require are_keys_of(keys, group, remaining), renumbering.numbers.size == remaining.size
  require every variety, number in renumbering.numbers { (number is none) == group.holds(variety) }
  claim adds_removed(aside + keys, aside, remaining, renumbering)
}
