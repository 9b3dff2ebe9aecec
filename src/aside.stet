// The varieties that were set aside, and where they stand.
import ./census { Sighting }
import ./phyloxml { Phylogeny }
import ./places { Place, find_places }
import ./trimming { Trimmed }

pub data SetAside { variety: Sighting, places: List<Place> }

pub fn list_set_aside(phylogenies: [Phylogeny], trimmed: Trimmed) -> List<SetAside> {
  places = find_places(phylogenies, trimmed)
  List.filled_by(trimmed.set_aside.size, at => SetAside {
    variety: trimmed.set_aside[at],
    places: places[at],
  })
}
