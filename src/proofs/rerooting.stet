// Why trees with the same branches have the same varieties, refusals and divisions.
part of rerooting

proof fn stays_usable(
  first: [Phylogeny],
  second: [Phylogeny],
  remaining: [Sighting],
  synonyms: Synonyms,
  aside: [Text],
) {
  require are_same_trees(first, second),
    lists_remaining(remaining, first, synonyms, aside),
    not must_refuse(first, remaining, synonyms),
    not leaves_too_few(remaining, first, synonyms, aside)
  claim every other: List<Sighting> {
    not (lists_remaining(other, second, synonyms, aside)
      and (must_refuse(second, other, synonyms) or leaves_too_few(other, second, synonyms, aside)))
  } by {
    if lists_remaining(other, second, synonyms, aside) {
      all_alike(first, second, remaining, other, synonyms, aside)
    }
  }

  claim not is_unusable(second, synonyms, aside)
}

proof fn same_counts(
  first: [Phylogeny],
  second: [Phylogeny],
  one: Trimmed,
  two: Trimmed,
  synonyms: Synonyms,
  aside: [Text],
) {
  require are_same_trees(first, second),
    is_trimming(one, first, synonyms, aside),
    is_trimming(two, second, synonyms, aside)
  claim have_same_keys(one.remaining, two.remaining) and have_same_counts(one.trees, two.trees)

  all_alike(first, second, one.remaining, two.remaining, synonyms, aside)
  prove every number in 0..first.size {
    every division: Division {
      one.trees[number].contains(division) == two.trees[number].contains(division)
    }
  }
}

proof fn all_alike(
  first: [Phylogeny],
  second: [Phylogeny],
  remaining: [Sighting],
  other_remaining: [Sighting],
  synonyms: Synonyms,
  aside: [Text],
) {
  require are_same_trees(first, second)
  require lists_remaining(remaining, first, synonyms, aside),
    lists_remaining(other_remaining, second, synonyms, aside)
  claim have_same_keys(remaining, other_remaining)
  claim every number in 0..first.size {
    are_alike(first[number], remaining, second[number], other_remaining, synonyms)
  }

  claim must_refuse(first, remaining, synonyms) == must_refuse(second, other_remaining, synonyms)

  same_varieties(first, second, remaining, other_remaining, synonyms, aside)
  prove every number in 0..first.size {
    are_alike(first[number], remaining, second[number], other_remaining, synonyms)
  } by {
    keeps_meaning(first[number], remaining, second[number], other_remaining, synonyms)
    keeps_meaning(second[number], other_remaining, first[number], remaining, synonyms)
  }
}

proof fn same_varieties(
  first: [Phylogeny],
  second: [Phylogeny],
  remaining: [Sighting],
  other_remaining: [Sighting],
  synonyms: Synonyms,
  aside: [Text],
) {
  require are_same_trees(first, second)
  require lists_remaining(remaining, first, synonyms, aside),
    lists_remaining(other_remaining, second, synonyms, aside)
  claim have_same_keys(remaining, other_remaining)

  same_members_sorted(
    remaining.map(sighting => sighting.key),
    other_remaining.map(sighting => sighting.key),
    (a, b) => a < b,
  )
}

spec fn are_alike(
  first: Phylogeny,
  remaining: [Sighting],
  second: Phylogeny,
  other_remaining: [Sighting],
  synonyms: Synonyms,
) -> Bool {
  tips = varieties_in(first, remaining, synonyms)
  other_tips = varieties_in(second, other_remaining, synonyms)
  is_ambiguous(tips, first.clades) == is_ambiguous(other_tips, second.clades)
    and every division: Division {
      if division.group.variety_count == remaining.size {
        divides(tips, first.clades, division) == divides(other_tips, second.clades, division)
      }
    }
}

proof fn keeps_meaning(
  from: Phylogeny,
  remaining: [Sighting],
  to: Phylogeny,
  other_remaining: [Sighting],
  synonyms: Synonyms,
) {
  require keeps_branches(from, to), have_same_keys(remaining, other_remaining)
  require remaining.all_distinct(sighting => sighting.key)
  require every sighting in remaining { has_variety(from, sighting.key, synonyms) }

  spec tips = varieties_in(from, remaining, synonyms)
  spec other_tips = varieties_in(to, other_remaining, synonyms)
  claim if is_ambiguous(tips, from.clades) { is_ambiguous(other_tips, to.clades) }
  claim every division: Division {
    if division.group.variety_count == remaining.size and divides(tips, from.clades, division) {
      divides(other_tips, to.clades, division)
    }
  }

  prove every tip in to.tips {
    variety_of(tip, remaining, synonyms) == variety_of(tip, other_remaining, synonyms)
  }

  prove every variety in 0..remaining.size {
    any tip in tips { tip == variety }
  }

  keeps_ambiguity(from, tips, to, other_tips)
  prove every division: Division {
    if division.group.variety_count == remaining.size and divides(tips, from.clades, division) {
      divides(other_tips, to.clades, division)
    }
  } by {
    keeps_division(from, tips, to, other_tips, division)
  }
}

// A tip's variety depends only on its name, and a tip with no name has none.
spec fn is_labeling(from: Phylogeny, tips: [Int?], to: Phylogeny, other_tips: [Int?]) -> Bool {
  tips.size == from.tips.size
    and other_tips.size == to.tips.size
    and (every at, name in from.tips {
      if name is none { tips[at] is none }
    })
    and (every at, name in to.tips {
      if name is none { other_tips[at] is none }
    })
    and (every i, name in from.tips {
      every j, other in from.tips {
        if name == other { tips[i] == tips[j] }
      }
    })
    and every i, name in from.tips {
      every j, other in to.tips {
        if name == other { tips[i] == other_tips[j] }
      }
    }
}

proof fn keeps_ambiguity(from: Phylogeny, tips: [Int?], to: Phylogeny, other_tips: [Int?]) {
  require keeps_branches(from, to), is_labeling(from, tips, to, other_tips)
  claim if is_ambiguous(tips, from.clades) { is_ambiguous(other_tips, to.clades) }

  prove every tip in tips {
    every clade in from.clades {
      if tip is some(variety) and splits(tips, clade, variety) {
        is_ambiguous(other_tips, to.clades)
      }
    }
  } by {
    if tip is some(variety) {
      prove every other in to.clades {
        if is_same_branch(from, clade, to, other, false) { splits(other_tips, other, variety) }
      }

      prove every other in to.clades {
        if is_same_branch(from, clade, to, other, true) { splits(other_tips, other, variety) }
      }
    }
  }
}

proof fn keeps_division(
  from: Phylogeny,
  tips: [Int?],
  to: Phylogeny,
  other_tips: [Int?],
  division: Division,
) {
  require keeps_branches(from, to), is_labeling(from, tips, to, other_tips)
  require every variety in 0..division.group.variety_count {
    any tip in tips { tip == variety }
  }

  claim if divides(tips, from.clades, division) { divides(other_tips, to.clades, division) }

  prove every clade in from.clades {
    if side_is(tips, clade, true, division.group) { divides(other_tips, to.clades, division) }
  } by {
    keeps_side(from, tips, to, other_tips, division, clade, true)
  }

  prove every clade in from.clades {
    if side_is(tips, clade, false, division.group) { divides(other_tips, to.clades, division) }
  } by {
    keeps_side(from, tips, to, other_tips, division, clade, false)
  }
}

proof fn keeps_side(
  from: Phylogeny,
  tips: [Int?],
  to: Phylogeny,
  other_tips: [Int?],
  division: Division,
  clade: Span,
  inside: Bool,
) {
  require keeps_branches(from, to), is_labeling(from, tips, to, other_tips)
  require every variety in 0..division.group.variety_count {
    any tip in tips { tip == variety }
  }

  require from.clades.has(clade), side_is(tips, clade, inside, division.group)
  claim divides(other_tips, to.clades, division)

  has_another_on_each_side(division, 0)
  prove every variety in 0..division.group.variety_count {
    has_two_names(from, clade, division.group.has(variety) == inside)
  } by {
    has_another_on_each_side(division, variety)
  }

  prove every other in to.clades {
    if is_same_branch(from, clade, to, other, false) {
      side_is(other_tips, other, inside, division.group)
    }
  }

  prove every other in to.clades {
    if is_same_branch(from, clade, to, other, true) {
      side_is(other_tips, other, not inside, division.group)
    }
  }
}
