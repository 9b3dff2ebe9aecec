// The varieties that were set aside, why, and where they stand.
import ./census { Sighting, is_shared, lists_set_aside, lists_remaining }
import ./names { Synonyms }
import ./phyloxml { Phylogeny }
import ./places { Place, find_places }
import ./pruning { Round }
import ./trimming { Trimmed }

part proofs/aside

// Rounds are numbered from 1.
pub type Reason = asked | pruned(round: Int, gain: Int)

pub data SetAside { variety: Sighting, reason: Reason, places: List<Place> }

// Those that were asked for come first, and then each round's, with each lot in alphabetical order.
pub fn list_set_aside(
  phylogenies: [Phylogeny],
  trimmed: Trimmed,
  rounds: [Round],
) -> List<SetAside> {
  claim has_entry_for_each(result, trimmed.set_aside)

  places = find_places(phylogenies, trimmed)
  var entries = List.filled_by(trimmed.set_aside.size, at => {
    variety = trimmed.set_aside[at]
    SetAside { variety, reason: reason_for(variety.key, rounds), places: places[at] }
  })

  entries.sort_by(entry => if entry.reason is :pruned(round, _) { round } else { 0 })
  entries
}

pub spec fn has_entry_for_each(entries: [SetAside], varieties: [Sighting]) -> Bool {
  every key: Text {
    entries.count(entry => entry.variety.key == key)
      == varieties.count(variety => variety.key == key)
  }
}

// Each variety that all the trees share is in just one of the lists, once. No other is in either.
pub spec fn accounts_for_each(
  remaining: [Sighting],
  entries: [SetAside],
  phylogenies: [Phylogeny],
  synonyms: Synonyms,
) -> Bool {
  opaque
  every key: Text {
    remaining.count(variety => variety.key == key)
        + entries.count(entry => entry.variety.key == key)
      == Int(is_shared(key, phylogenies, synonyms))
  }
}

fn reason_for(key: Text, rounds: [Round]) -> Reason {
  at = rounds.find_where(round => round.keys.has(key)) else return :asked
  :pruned(at + 1, rounds[at].gain)
}
