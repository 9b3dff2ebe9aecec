// Why counting tips finds a split variety, and why any tip of the others will do.
part of trimming

proof fn counts_show_split(
  tips: [Variety?],
  clade: Span,
  variety: Variety,
  all: [Size],
  copies: [Size],
) {
  require clade.end <= tips.size, all.size == tips.size + 1, copies.size == tips.size + 1
  require every end in 0..=tips.size { all[end] == tips[..end].count(tip => tip is not none) }
  require every end in 0..=tips.size { copies[end] == tips[..end].count(tip => tip == variety) }
  claim is_split(all, copies, clade) == splits(tips, clade, variety)

  counts_between(tips, 0, clade.start, variety, all, copies)
  counts_between(tips, clade.start, clade.end, variety, all, copies)
  counts_between(tips, clade.end, tips.size, variety, all, copies)
}

proof fn counts_between(
  tips: [Variety?],
  from: Int,
  to: Int,
  variety: Variety,
  all: [Size],
  copies: [Size],
) {
  require 0 <= from <= to <= tips.size, all.size == tips.size + 1, copies.size == tips.size + 1
  require every end in 0..=tips.size { all[end] == tips[..end].count(tip => tip is not none) }
  require every end in 0..=tips.size { copies[end] == tips[..end].count(tip => tip == variety) }
  claim 0 <= copies[to] - copies[from] <= all[to] - all[from]
  claim (copies[to] > copies[from]) == any at in from..to { tips[at] == variety }
  claim (all[to] - all[from] > copies[to] - copies[from])
    == any at in from..to { tips[at] is some(other) and other != variety }

  if from < to { counts_between(tips, from, to - 1, variety, all, copies) }
}

// Unless the tree is ambiguous, its divisions don't depend on which tip of each variety is kept.
proof fn any_tip_will_do(tips: [Int?], clades: [Span], tree: Tree) {
  require not is_ambiguous(tips, clades), tree.clades.size == clades.size
  require every tip in tips {
    if tip is some(variety) { 0 <= variety < tree.tips.size }
  }

  require every number, clade in clades {
    every place, variety in tree.tips {
      side_has(tips, clade, tree.clades[number].has(place), variety)
    }
  }

  claim is_trimmed_from(tree, tips, clades)

  prove every division: Division {
    if division.group.variety_count == tree.tips.size {
      tree.contains(division) == divides(tips, clades, division)
    }
  } by {
    prove every number, clade in clades {
      makes(tree.tips, tree.clades[number], division)
        == (side_is(tips, clade, true, division.group)
          or side_is(tips, clade, false, division.group))
    } by {
      same_side(tips, clade, tree, tree.clades[number], division, true)
      same_side(tips, clade, tree, tree.clades[number], division, false)
    }
  }
}

proof fn same_side(
  tips: [Int?],
  clade: Span,
  tree: Tree,
  kept: Span,
  division: Division,
  inside: Bool,
) {
  require division.group.variety_count == tree.tips.size
  require every tip in tips {
    if tip is some(variety) {
      0 <= variety < tree.tips.size and not splits(tips, clade, variety)
    }
  }

  require every place, variety in tree.tips { side_has(tips, clade, kept.has(place), variety) }
  claim side_is(tips, clade, inside, division.group) == every place, variety in tree.tips {
    division.group.has(variety) == (kept.has(place) == inside)
  }

  if every place, variety in tree.tips {
    division.group.has(variety) == (kept.has(place) == inside)
  } {
    prove every variety in 0..tree.tips.size {
      side_has(tips, clade, division.group.has(variety) == inside, variety)
    }

    prove every at, tip in tips {
      if tip is some(variety) { division.group.holds(variety) == (clade.has(at) == inside) }
    } by {
      if tip is some(variety) { has_another_on_each_side(division, variety) }
    }
  }
}
