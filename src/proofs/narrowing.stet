// Why narrowing the trimmed trees gives what trimming the files' trees again does.
part of trimming

pub spec fn is_narrowing(narrowed: Trimmed, trimmed: Trimmed, renumbering: Renumbering) -> Bool {
  renumbering.numbers.size == trimmed.remaining.size
    and is_selection(narrowed.remaining, trimmed.remaining, renumbering.kept)
    and (any leaving: List<Sighting> {
      is_selection(leaving, trimmed.remaining, renumbering.removed)
        and is_permutation(narrowed.set_aside, trimmed.set_aside + leaving)
    })
    and renumbering.narrows_all(trimmed.trees, narrowed.trees)
}

spec fn is_selection(chosen: [Sighting], remaining: [Sighting], varieties: [Variety]) -> Bool {
  chosen.size == varieties.size and every at, variety in varieties {
    variety < remaining.size and chosen[at].key == remaining[variety].key
  }
}

// `more` has the keys in `aside`, and those of the removed varieties.
pub spec fn adds_removed(
  more: [Text],
  aside: [Text],
  remaining: [Sighting],
  renumbering: Renumbering,
) -> Bool {
  every key: Text {
    more.has(key)
      == (aside.has(key)
        or any variety in renumbering.removed { remaining.get(variety)?.key == key })
  }
}

spec fn are_renumbered(left: [Int?], tips: [Int?], renumbering: Renumbering) -> Bool {
  left.size == tips.size and every at, tip in tips {
    if tip is some(variety) {
      0 <= variety < renumbering.numbers.size and left[at] == renumbering.numbers[variety]
    } else {
      left[at] is none
    }
  }
}

spec fn has_all(tips: [Int?], variety_count: Int) -> Bool {
  every variety in 0..variety_count {
    any tip in tips { tip == variety }
  }
}

pub proof fn stays_trimming(
  narrowed: Trimmed,
  trimmed: Trimmed,
  renumbering: Renumbering,
  phylogenies: [Phylogeny],
  synonyms: Synonyms,
  aside: [Text],
  more: [Text],
) {
  require is_trimming(trimmed, phylogenies, synonyms, aside),
    is_narrowing(narrowed, trimmed, renumbering)
  require adds_removed(more, aside, trimmed.remaining, renumbering), renumbering.kept.size >= 2
  claim is_trimming(narrowed, phylogenies, synonyms, more)

  rest_remain(
    narrowed.remaining, trimmed.remaining, renumbering, phylogenies, synonyms, aside, more,
  )
  prove every leaving: List<Sighting> {
    if is_selection(leaving, trimmed.remaining, renumbering.removed)
        and is_permutation(narrowed.set_aside, trimmed.set_aside + leaving) {
      lists_set_aside(narrowed.set_aside, phylogenies, synonyms, more)
    }
  } by {
    removed_are_aside(
      narrowed.set_aside, leaving, trimmed, renumbering, phylogenies, synonyms, aside, more,
    )
  }

  prove every number, phylogeny in phylogenies {
    not is_ambiguous(varieties_in(phylogeny, narrowed.remaining, synonyms), phylogeny.clades)
      and is_trimmed_from(
        narrowed.trees[number],
        varieties_in(phylogeny, narrowed.remaining, synonyms),
        phylogeny.clades,
      )
  } by {
    tips = varieties_in(phylogeny, trimmed.remaining, synonyms)
    left = varieties_in(phylogeny, narrowed.remaining, synonyms)
    prove trimmed.remaining.all_distinct(sighting => sighting.key)
    prove every sighting in trimmed.remaining { has_variety(phylogeny, sighting.key, synonyms) }
    tips_are_renumbered(phylogeny, narrowed.remaining, trimmed.remaining, renumbering, synonyms)
    prove not is_ambiguous(tips, phylogeny.clades)
    prove has_each_once(trimmed.trees[number].tips, trimmed.remaining.size)
    narrowing_keeps_tips(left, tips, phylogeny.clades, trimmed.trees[number], renumbering)
    prove renumbering.narrows(trimmed.trees[number], narrowed.trees[number])
  }

  prove not must_refuse(phylogenies, narrowed.remaining, synonyms)
  prove not leaves_too_few(narrowed.remaining, phylogenies, synonyms, more)
}

proof fn rest_remain(
  rest: [Sighting],
  remaining: [Sighting],
  renumbering: Renumbering,
  phylogenies: [Phylogeny],
  synonyms: Synonyms,
  aside: [Text],
  more: [Text],
) {
  require lists_remaining(remaining, phylogenies, synonyms, aside),
    renumbering.numbers.size == remaining.size
  require is_selection(rest, remaining, renumbering.kept),
    adds_removed(more, aside, remaining, renumbering)
  claim lists_remaining(rest, phylogenies, synonyms, more)
}

proof fn removed_are_aside(
  set_aside: [Sighting],
  leaving: [Sighting],
  trimmed: Trimmed,
  renumbering: Renumbering,
  phylogenies: [Phylogeny],
  synonyms: Synonyms,
  aside: [Text],
  more: [Text],
) {
  require lists_remaining(trimmed.remaining, phylogenies, synonyms, aside),
    lists_set_aside(trimmed.set_aside, phylogenies, synonyms, aside)
  require is_selection(leaving, trimmed.remaining, renumbering.removed),
    is_permutation(set_aside, trimmed.set_aside + leaving)
  require adds_removed(more, aside, trimmed.remaining, renumbering)
  claim lists_set_aside(set_aside, phylogenies, synonyms, more)

  joined = trimmed.set_aside + leaving
  prove trimmed.remaining.all_distinct(sighting => sighting.key)
  prove leaving.all_distinct(sighting => sighting.key)
  prove every sighting in leaving {
    is_shared(sighting.key, phylogenies, synonyms)
      and more.has(sighting.key)
      and not aside.has(sighting.key)
  }

  prove joined.all_distinct(sighting => sighting.key)
  prove set_aside.all_distinct(sighting => sighting.key)
  prove every sighting in joined {
    is_shared(sighting.key, phylogenies, synonyms) and more.has(sighting.key)
  }

  prove every key in more {
    if is_shared(key, phylogenies, synonyms) {
      any sighting in joined { sighting.key == key }
    }
  } by {
    if aside.has(key) {
      prove any sighting in trimmed.set_aside { sighting.key == key }
    } else {
      prove any sighting in leaving { sighting.key == key }
    }
  }

  prove every sighting in joined {
    any other in set_aside { other.key == sighting.key }
  } by {
    permutation_count_of(set_aside, joined, sighting)
    count_of_positive(joined, sighting)
    count_of_positive(set_aside, sighting)
  }
}

proof fn tips_are_renumbered(
  phylogeny: Phylogeny,
  rest: [Sighting],
  remaining: [Sighting],
  renumbering: Renumbering,
  synonyms: Synonyms,
) {
  require remaining.all_distinct(sighting => sighting.key),
    renumbering.numbers.size == remaining.size
  require is_selection(rest, remaining, renumbering.kept),
    every sighting in remaining { has_variety(phylogeny, sighting.key, synonyms) }
  claim has_all(varieties_in(phylogeny, remaining, synonyms), remaining.size)
  claim are_renumbered(
    varieties_in(phylogeny, rest, synonyms),
    varieties_in(phylogeny, remaining, synonyms),
    renumbering,
  )
}

proof fn is_own_trimming(tree: Tree, tips: [Int?]) {
  require tips.size == tree.tips.size, every at, tip in tree.tips { tips[at] == tip }
  claim has_all(tips, tree.tips.size) and not is_ambiguous(tips, tree.clades)
  claim is_trimmed_from(tree, tips, tree.clades)
}

// `tree` was trimmed from `tips`, and `left` has those of them that stay.
proof fn narrowing_keeps_tips(
  left: [Int?],
  tips: [Int?],
  clades: [Span],
  tree: Tree,
  renumbering: Renumbering,
) {
  require are_renumbered(left, tips, renumbering), renumbering.numbers.size == tree.tips.size
  require has_all(tips, tree.tips.size),
    not is_ambiguous(tips, clades),
    is_trimmed_from(tree, tips, clades)
  claim has_all(left, renumbering.kept.size) and not is_ambiguous(left, clades)
  claim every division: Division {
    renumbering.narrows_one_to(tree, division)
      == (division.group.variety_count == renumbering.kept.size and divides(left, clades, division))
  } by {
    if renumbering.narrows_one_to(tree, division) {
      prove every whole: Division {
        if tree.contains(whole) and renumbering.narrows_to(whole, division) {
          divides(left, clades, division)
        }
      }
    } else if division.group.variety_count == renumbering.kept.size {
      prove every clade in clades {
        not side_is(left, clade, true, division.group)
          and not side_is(left, clade, false, division.group)
      } by {
        if side_is(left, clade, true, division.group) {
          is_narrowed_from_tree(left, tips, clades, clade, true, tree, renumbering, division)
        }

        if side_is(left, clade, false, division.group) {
          is_narrowed_from_tree(left, tips, clades, clade, false, tree, renumbering, division)
        }
      }
    }
  }

  prove every number, variety in renumbering.kept {
    any tip in left { tip == number }
  } by {
    prove any tip in tips { tip == variety }
  }
}

// A branch that divides the varieties that stay has others on each side, so it can't have a removed
// one on both. So it divides all the varieties too.
proof fn is_narrowed_from_tree(
  left: [Int?],
  tips: [Int?],
  clades: [Span],
  clade: Span,
  inside: Bool,
  tree: Tree,
  renumbering: Renumbering,
  division: Division,
) {
  require are_renumbered(left, tips, renumbering), renumbering.numbers.size == tree.tips.size
  require has_all(tips, tree.tips.size),
    not is_ambiguous(tips, clades),
    is_trimmed_from(tree, tips, clades)
  require clades.has(clade),
    division.group.variety_count == renumbering.kept.size,
    side_is(left, clade, inside, division.group)
  claim renumbering.narrows_one_to(tree, division)

  prove every number, variety in renumbering.kept {
    side_has(tips, clade, division.group.holds(number) == inside, variety)
      and not side_has(tips, clade, division.group.holds(number) != inside, variety)
  }

  prove every variety in 0..tree.tips.size {
    side_has_another(tips, clade, inside, variety)
      and side_has_another(tips, clade, not inside, variety)
  } by {
    has_another_on_each_side(division, renumbering.numbers[variety] else 0)
  }

  group_exists(tree.tips.size, variety => side_has(tips, clade, inside, variety), tree.tips.size)
  prove every group: Group {
    if group.variety_count == tree.tips.size and every variety in 0..tree.tips.size {
      group.holds(variety) == side_has(tips, clade, inside, variety)
    } {
      renumbering.narrows_one_to(tree, division)
    }
  } by {
    side_makes_division(tips, clades, clade, inside, tree, renumbering, division, group)
  }
}

proof fn side_makes_division(
  tips: [Int?],
  clades: [Span],
  clade: Span,
  inside: Bool,
  tree: Tree,
  renumbering: Renumbering,
  division: Division,
  group: Group,
) {
  require is_trimmed_from(tree, tips, clades),
    clades.has(clade),
    side_is(tips, clade, inside, group)
  require group.variety_count == tree.tips.size,
    renumbering.numbers.size == tree.tips.size,
    division.group.variety_count == renumbering.kept.size
  require every tip in tips {
    if tip is some(variety) { 0 <= variety < tree.tips.size }
  }

  require every number, variety in renumbering.kept {
    group.holds(variety) == division.group.holds(number)
  }

  claim renumbering.narrows_one_to(tree, division)

  prove every first, one in renumbering.kept {
    every second, other in renumbering.kept {
      if first != second and division.group.holds(first) == division.group.holds(second) {
        if division.group.holds(first) {
          group.size >= 2
        } else {
          group.size <= group.variety_count - 2
        }
      }
    }
  } by {
    has_two(group, one, other)
  }

  has_another_on_each_side(division, 0)
  prove every number in 0..renumbering.kept.size {
    if division.group.holds(number) {
      group.size >= 2
    } else {
      group.size <= group.variety_count - 2
    }
  } by {
    has_another_on_each_side(division, number)
  }

  if Division.of(group) is some(whole) {
    prove whole.cuts_off(group)
    prove side_is(tips, clade, inside, whole.group) or side_is(tips, clade, not inside, whole.group)
    prove tree.contains(whole) and renumbering.narrows_to(whole, division)
  }
}
