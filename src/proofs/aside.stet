// Why the remaining and the set-aside varieties make up those that every tree has.
part of aside

pub proof fn none_is_lost(
  trimmed: Trimmed,
  entries: [SetAside],
  phylogenies: [Phylogeny],
  synonyms: Synonyms,
  keys: [Text],
) {
  require lists_remaining(trimmed.remaining, phylogenies, synonyms, keys)
  require lists_set_aside(trimmed.set_aside, phylogenies, synonyms, keys)
  require has_entry_for_each(entries, trimmed.set_aside)
  claim accounts_for_each(trimmed.remaining, entries, phylogenies, synonyms)

  prove every key: Text {
    trimmed.remaining.count(sighting => sighting.key == key)
        + trimmed.set_aside.count(sighting => sighting.key == key)
      == Int(is_shared(key, phylogenies, synonyms))
  } by {
    counted_once(trimmed.remaining, key)
    counted_once(trimmed.set_aside, key)
  }
}

proof fn counted_once(sightings: [Sighting], key: Text) {
  require sightings.all_distinct(sighting => sighting.key)
  claim sightings.count(sighting => sighting.key == key)
    == Int(any sighting in sightings { sighting.key == key })

  if sightings.size > 0 { counted_once(sightings[..sightings.size - 1], key) }
}
