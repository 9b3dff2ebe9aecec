// The varieties that were set aside, why, and where they stand.
import ./census { Sighting }
import ./phyloxml { Phylogeny }
import ./places { Place, find_places }
import ./pruning { Round }
import ./trimming { Trimmed }

// Rounds are numbered from 1.
pub type Reason = asked | pruned(round: Int, gain: Int)

pub data SetAside { variety: Sighting, reason: Reason, places: List<Place> }

// Those that were asked for come first, and then each round's, with each lot in alphabetical order.
pub fn list_set_aside(
  phylogenies: [Phylogeny],
  trimmed: Trimmed,
  rounds: [Round],
) -> List<SetAside> {
  places = find_places(phylogenies, trimmed)
  var entries = List.filled_by(trimmed.set_aside.size, at => {
    variety = trimmed.set_aside[at]
    SetAside { variety, reason: reason_for(variety.key, rounds), places: places[at] }
  })

  entries.sort_by(entry => if entry.reason is :pruned(round, _) { round } else { 0 })
  entries
}

fn reason_for(key: Text, rounds: [Round]) -> Reason {
  at = rounds.find_where(round => round.keys.has(key)) else return :asked
  :pruned(at + 1, rounds[at].gain)
}
