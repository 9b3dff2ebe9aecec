// Finds the varieties that the trees have, and those that they all share. A shared variety is
// either set aside or remaining.
import ./group { Variety }
import ./names { Synonyms }
import ./phyloxml { Phylogeny }

// `key` is what the variety's names have in common. `trees` is the number of trees that have it,
// and `spellings` is sorted.
pub data Sighting { key: Text, name: Text, spellings: List<Text>, trees: Size }

// The lists are in alphabetical order, and a Variety is a position in `remaining`. Neither their
// order nor their names depend on the order of the input. A variety that every tree has is in
// either `remaining` or `set_aside`.
pub type Census {
  pub readonly remaining: List<Sighting>,
  pub readonly set_aside: List<Sighting>,
  pub readonly left_out: List<Sighting>,
  varieties: Map<Text, Variety>,  // Has each spelling of each remaining variety.
}

// Two tips are the same variety if they have the same key. A tip with no name has none.
pub fn key_of(tip: Text?, synonyms: Synonyms) -> Text? { synonyms.key(try tip) }

pub spec fn has_variety(phylogeny: Phylogeny, key: Text, synonyms: Synonyms) -> Bool {
  any tip in phylogeny.tips { key_of(tip, synonyms) == key }
}

pub spec fn is_shared(key: Text, phylogenies: [Phylogeny], synonyms: Synonyms) -> Bool {
  phylogenies.size > 0 and every phylogeny in phylogenies { has_variety(phylogeny, key, synonyms) }
}

// The list has just the varieties that every tree has, each once and in order, apart from those
// whose keys are in `aside`.
pub spec fn lists_remaining(
  remaining: [Sighting],
  phylogenies: [Phylogeny],
  synonyms: Synonyms,
  aside: [Text],
) -> Bool {
  opaque
  (every j in 0..remaining.size {
    every i in 0..j { remaining[i].key < remaining[j].key }
  })
    and (every sighting in remaining {
      is_shared(sighting.key, phylogenies, synonyms) and not aside.has(sighting.key)
    })
    and every key: Text {
      if is_shared(key, phylogenies, synonyms) and not aside.has(key) {
        any sighting in remaining { sighting.key == key }
      }
    }
}

// The list has the rest of the varieties that every tree has, each once.
pub spec fn lists_set_aside(
  set_aside: [Sighting],
  phylogenies: [Phylogeny],
  synonyms: Synonyms,
  aside: [Text],
) -> Bool {
  opaque
  set_aside.all_distinct(sighting => sighting.key)
    and (every sighting in set_aside {
      is_shared(sighting.key, phylogenies, synonyms) and aside.has(sighting.key)
    })
    and every key in aside {
      if is_shared(key, phylogenies, synonyms) {
        any sighting in set_aside { sighting.key == key }
      }
    }
}

// Which of the remaining varieties a tip is, if it's any of them.
pub spec fn variety_of(tip: Text?, remaining: [Sighting], synonyms: Synonyms) -> Int? {
  remaining.find_where(sighting => key_of(tip, synonyms) == sighting.key)
}

pub fn Census.of(phylogenies: [Phylogeny], synonyms: Synonyms, aside: [Text] = []) -> Census {
  claim lists_remaining(result.remaining, phylogenies, synonyms, aside)
  claim lists_set_aside(result.set_aside, phylogenies, synonyms, aside)
  claim every phylogeny in phylogenies {
    every tip in phylogeny.tips {
      result.variety_at(tip) == variety_of(tip, result.remaining, synonyms)
    }
  }

  keys = find_keys(phylogenies, synonyms)
  sightings = list_sightings(count_trees(phylogenies, keys), keys, synonyms)
  remaining =
    sightings.filter(sighting => sighting.trees == phylogenies.size and not aside.has(sighting.key))
  set_aside =
    sightings.filter(sighting => sighting.trees == phylogenies.size and aside.has(sighting.key))
  left_out = sightings.filter(sighting => sighting.trees < phylogenies.size)
  prove every key: Text {
    phylogenies.count(phylogeny => has_key(phylogeny, key, keys))
      == phylogenies.count(phylogeny => has_variety(phylogeny, key, synonyms))
  } by {
    prove every phylogeny in phylogenies {
      has_key(phylogeny, key, keys) == has_variety(phylogeny, key, synonyms)
    }
  }

  prove every key: Text {
    is_shared(key, phylogenies, synonyms)
      == (phylogenies.size > 0
        and phylogenies.count(phylogeny => has_variety(phylogeny, key, synonyms))
          == phylogenies.size)
  }

  prove every sighting in remaining {
    is_shared(sighting.key, phylogenies, synonyms) and not aside.has(sighting.key)
  }

  prove every key: Text {
    if is_shared(key, phylogenies, synonyms) and not aside.has(key) {
      any sighting in remaining { sighting.key == key }
    }
  } by {
    prove any sighting in sightings { sighting.key == key and sighting.trees == phylogenies.size }
  }

  prove every sighting in set_aside { is_shared(sighting.key, phylogenies, synonyms) }
  prove every key in aside {
    if is_shared(key, phylogenies, synonyms) {
      any sighting in set_aside { sighting.key == key }
    }
  } by {
    prove any sighting in sightings { sighting.key == key and sighting.trees == phylogenies.size }
  }

  Census { remaining, set_aside, left_out, varieties: number_spellings(keys, remaining) }
}

pub fn Census.variety_at(self, tip: Text?) -> Variety? { @varieties.get(try tip) }

pub spec fn have_same_root(phylogenies: [Phylogeny], synonyms: Synonyms) -> Bool {
  phylogenies.size > 0 and every first in phylogenies {
    first.root_name is not none and every second in phylogenies {
      key_of(first.root_name, synonyms) == key_of(second.root_name, synonyms)
    }
  }
}

// Returns the name that's on every tree's root, as the first tree spells it.
pub fn common_root(phylogenies: [Phylogeny], synonyms: Synonyms) -> Text? {
  claim (result is not none) == have_same_root(phylogenies, synonyms)

  name = try phylogenies.first()?.root_name
  key = key_of(name, synonyms)
  if phylogenies.all(tree => key_of(tree.root_name, synonyms) == key) { name } else { none }
}

// Returns the first of these names whose variety is in no tree.
pub fn first_unknown(names: [Text], phylogenies: [Phylogeny], synonyms: Synonyms) -> Text? {
  if names.is_empty() { return none }
  counts = count_trees(phylogenies, find_keys(phylogenies, synonyms))
  names.first_where(name => not counts.has(synonyms.key(name)))
}

// Maps each spelling to its key, which is slow to work out.
fn find_keys(phylogenies: [Phylogeny], synonyms: Synonyms) -> Map<Text, Text> {
  claim every phylogeny in phylogenies { knows_keys(result, phylogeny.tips, synonyms) }

  var keys = Map<Text, Text>()
  for number, phylogeny in phylogenies {
    invariant every spelling, key in keys { key_of(spelling, synonyms) == key }
    invariant every earlier in phylogenies[..number] {
      every tip in earlier.tips {
        if tip is some(name) { keys.has(name) }
      }
    }

    for at, tip in phylogeny.tips {
      invariant every spelling, key in keys { key_of(spelling, synonyms) == key }
      invariant every earlier in phylogenies[..number] {
        every other in earlier.tips {
          if other is some(name) { keys.has(name) }
        }
      }

      invariant every other in phylogeny.tips[..at] {
        if other is some(name) { keys.has(name) }
      }

      if tip is some(name) and not keys.has(name) and key_of(tip, synonyms) is some(key) {
        keys[name] = key
      }
    }
  }

  keys
}

spec fn knows_keys(keys: Map<Text, Text>, tips: [Text?], synonyms: Synonyms) -> Bool {
  every tip in tips {
    if tip is some(name) { keys.has(name) and key_of(tip, synonyms) == keys[name] }
  }
}

spec fn has_key(phylogeny: Phylogeny, key: Text, keys: Map<Text, Text>) -> Bool {
  any tip in phylogeny.tips { tip is some(name) and keys.get(name) == key }
}

// Maps each key to the number of trees that have it.
fn count_trees(phylogenies: [Phylogeny], keys: Map<Text, Text>) -> Map<Text, Size> {
  claim every key: Text {
    (result.get(key) else 0) == phylogenies.count(phylogeny => has_key(phylogeny, key, keys))
  }

  claim every _, count in result { count > 0 }

  var counts = Map<Text, Size>()
  for number, phylogeny in phylogenies {
    invariant every key: Text {
      (counts.get(key) else 0)
        == phylogenies[..number].count(earlier => has_key(earlier, key, keys))
    }

    present = keys_in(phylogeny, keys)
    spec before = counts
    for key in present {
      invariant every other: Text {
        (counts.get(other) else 0)
          == (before.get(other) else 0) + Int(present.has(other) and not _rest.has(other))
      }

      counts.get_or_insert(key, 0) += 1
    }
  }

  counts
}

fn keys_in(phylogeny: Phylogeny, keys: Map<Text, Text>) -> Set<Text> {
  claim every key: Text { result.has(key) == has_key(phylogeny, key, keys) }

  var present = Set<Text>()
  for at, tip in phylogeny.tips {
    invariant every key: Text {
      present.has(key)
        == any earlier in phylogeny.tips[..at] { earlier is some(name) and keys.get(name) == key }
    }

    if tip is some(name) { present.add(keys[name]) }
  }

  present
}

fn list_sightings(
  counts: Map<Text, Size>,
  keys: Map<Text, Text>,
  synonyms: Synonyms,
) -> List<Sighting> {
  claim every j in 0..result.size {
    every i in 0..j { result[i].key < result[j].key }
  }

  claim every sighting in result { counts.get(sighting.key) == sighting.trees }
  claim every key, _ in counts {
    any sighting in result { sighting.key == key }
  }

  spellings_by_key = keys.keys().sorted().group_by(spelling => keys[spelling])
  counts.keys().sorted().map(key => {
    spellings = spellings_by_key[key]
    name = synonyms.preferred_name(spellings[0]) else spellings[0]
    Sighting { key, name, spellings, trees: counts[key] }
  })
}

fn number_spellings(keys: Map<Text, Text>, remaining: [Sighting]) -> Map<Text, Variety> {
  proved require remaining.all_distinct(sighting => sighting.key)
  claim every spelling, key in keys {
    result.get(spelling) == remaining.find_where(sighting => sighting.key == key)
  }

  var by_key = Map<Text, Variety>()
  for variety, sighting in remaining {
    invariant every key: Text {
      by_key.get(key) == remaining[..variety].find_where(earlier => earlier.key == key)
    }

    by_key[sighting.key] = variety
  }

  var varieties = Map<Text, Variety>()
  for spelling, key in keys {
    if by_key.get(key) is some(variety) { varieties[spelling] = variety }
  }

  varieties
}
