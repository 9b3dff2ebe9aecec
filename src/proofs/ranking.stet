// Proves that the ranking's shortcut gives what counting again does.
//
// Two divisions are twins if they differ only in which side one variety is on. Removing that
// variety merges them, and leaves every other division as it was, unless it vanishes.
part of ranking

spec fn are_twins(first: Division, second: Division, variety: Int) -> Bool {
  first != second and are_same_without(first, second, variety)
}

// True of just one of two twins.
spec fn leads(division: Division, variety: Int) -> Bool {
  size = side_size(division, variety)
  other_size = division.group.variety_count - size
  lowest = if variety == 0 { 1 } else { 0 }
  size <= other_size
    or (size == other_size + 1 and division.group.holds(lowest) == division.group.holds(variety))
}

// What the shortcut adds to a variety's score for one division.
spec fn share(divisions: [Division], trees: [Tree], division: Division, variety: Int) -> Int {
  opaque
  before = disputed(trees, support(trees, division))
  if side_size(division, variety) <= 2 { return before }
  if not leads(division, variety) { return 0 }
  at = divisions.find_where(other => are_twins(division, other, variety)) else return 0
  before
    + disputed(trees, support(trees, divisions[at]))
    - disputed(trees, support_without(trees, division, variety))
}

proof fn shares_add_up(divisions: [Division], trees: [Tree], variety: Variety) {
  require lists_divisions(divisions, trees)
  require every division in divisions { variety < division.group.variety_count }
  claim divisions.sum(division => share(divisions, trees, division, variety))
    == count_disputes(divisions, trees) - count_disputes_without(divisions, trees, variety)

  places = range_list(0, divisions.size)
  partners = places.map(at => partner(divisions, variety, at))
  excesses = places.map(at => excess(divisions, trees, variety, at))
  prove every at in 0..divisions.size {
    0 <= partners[at] < divisions.size
      and partners[partners[at]] == at
      and excesses[at] + excesses[partners[at]] == 0
  } by {
    pair_cancels(divisions, trees, variety, at)
  }

  pairs_cancel(excesses, partners, divisions.size)
  prove places.sum(at => paired_value(excesses, partners, divisions.size, at))
    == places.sum(at => excess(divisions, trees, variety, at))
  excesses_add_up(divisions, trees, variety, divisions.size)
}

proof fn excesses_add_up(divisions: [Division], trees: [Tree], variety: Int, end: Int) {
  require 0 <= end <= divisions.size
  claim range_list(0, end).sum(at => excess(divisions, trees, variety, at))
    == divisions[..end].sum(division => share(divisions, trees, division, variety))
      - count_disputes(divisions[..end], trees)
      + range_list(0, end).sum(at => disputes_left_at(divisions, trees, variety, at))

  if end > 0 { excesses_add_up(divisions, trees, variety, end - 1) }
}

// The position of a division's twin, or its own if it has none.
spec fn partner(divisions: [Division], variety: Int, at: Int) -> Int {
  division = divisions.get(at) else return at
  divisions.find_where(other => are_twins(division, other, variety)) else at
}

// How much more the shortcut gives a division than counting again does.
spec fn excess(divisions: [Division], trees: [Tree], variety: Int, at: Int) -> Int {
  opaque
  division = divisions.get(at) else return 0
  share(divisions, trees, division, variety)
    - disputed(trees, support(trees, division))
    + disputes_left_at(divisions, trees, variety, at)
}

proof fn pair_cancels(divisions: [Division], trees: [Tree], variety: Variety, at: Int) {
  require lists_divisions(divisions, trees),
    0 <= at < divisions.size,
    variety < divisions[at].group.variety_count

  spec other = partner(divisions, variety, at)
  claim 0 <= other < divisions.size and partner(divisions, variety, other) == at
  claim excess(divisions, trees, variety, at) + excess(divisions, trees, variety, other) == 0

  if other == at {
    single_cancels(divisions, trees, variety, at)
  } else {
    twins_cancel(divisions, trees, variety, at, other)
  }
}

proof fn single_cancels(divisions: [Division], trees: [Tree], variety: Variety, at: Int) {
  require lists_divisions(divisions, trees), 0 <= at < divisions.size
  require every other in divisions { not are_twins(divisions[at], other, variety) }
  claim excess(divisions, trees, variety, at) == 0

  division = divisions[at]
  prove are_same_without(division, division, variety)
  prove every tree in trees {
    every other: Division {
      if tree.contains(other) { divisions.has(other) }
    }
  }

  prove every tree in trees {
    tree.contains(division) == any other: Division {
      tree.contains(other) and are_same_without(division, other, variety)
    }
  }
}

proof fn twins_cancel(divisions: [Division], trees: [Tree], variety: Variety, at: Int, other: Int) {
  require divisions.all_distinct(division => division),
    0 <= at < divisions.size,
    0 <= other < divisions.size
  require variety < divisions[at].group.variety_count,
    are_twins(divisions[at], divisions[other], variety)
  claim partner(divisions, variety, other) == at
  claim excess(divisions, trees, variety, at) + excess(divisions, trees, variety, other) == 0

  first = divisions[at]
  second = divisions[other]
  one_twin_leads(first, second, variety)
  has_no_other_twin(first, second, variety)
  has_no_other_twin(second, first, variety)
  support_of_twins(trees, first, second, variety)
  support_of_twins(trees, second, first, variety)
  prove partner(divisions, variety, at) == other and partner(divisions, variety, other) == at
}

proof fn support_of_twins(trees: [Tree], first: Division, second: Division, variety: Variety) {
  require variety < first.group.variety_count, are_twins(first, second, variety)
  claim support_without(trees, first, variety)
    == trees.count(tree => tree.contains(first) or tree.contains(second))

  has_no_other_twin(first, second, variety)
}

proof fn has_no_other_twin(first: Division, second: Division, variety: Variety) {
  require variety < first.group.variety_count, are_twins(first, second, variety)
  claim every other: Division {
    are_same_without(first, other, variety) == (other == first or other == second)
  } by {
    has_one_form(first, other)
    has_one_form(second, other)
    has_one_form(first, second)
  }
}

proof fn one_twin_leads(first: Division, second: Division, variety: Variety) {
  require variety < first.group.variety_count, are_twins(first, second, variety)
  claim are_twins(second, first, variety)
    and second.group.variety_count == first.group.variety_count
  claim side_size(first, variety) > 2 and side_size(second, variety) > 2
  claim leads(first, variety) != leads(second, variety)

  moved = first.group.toggled(variety)
  finds_twin(first, first.group, moved, variety)
  is_a_side(second, moved)
}

// Moving the variety across from either of a division's sides gives its twin.
proof fn finds_twin(division: Division, side: Group, moved: Group, variety: Variety) {
  require division.cuts_off(side),
    variety < side.variety_count,
    moved.variety_count == side.variety_count
  require every other in 0..side.variety_count {
    moved.has(other) == (side.has(other) != (other == variety))
  }

  claim every other: Division { are_twins(division, other, variety) == other.cuts_off(moved) } by {
    has_one_form(division, other)
    lowest = if variety == 0 { 1 } else { 0 }
    prove moved.has(lowest) == side.has(lowest) and moved.has(variety) != side.has(variety)
  }
}

proof fn side_sizes(division: Division, side: Group) {
  require division.cuts_off(side)
  claim every variety in 0..side.variety_count {
    if side.has(variety) { side_size(division, variety) == side.size }
  }

  claim 2 <= side.size <= side.variety_count - 2

  is_a_side(division, side)
}

spec fn union_count(first: [Int], second: [Int]) -> Int {
  opaque
  first.size + second.count(number => not first.has(number))
}

proof fn union_counts_trees(trees: [Tree], first: Division, second: Division) {
  claim trees.count(tree => tree.contains(first) or tree.contains(second))
    == union_count(containing(trees, first), containing(trees, second))

  if trees.size > 0 {
    earlier = trees[..trees.size - 1]
    union_counts_trees(earlier, first, second)
    count_same(
      containing(earlier, second),
      number => not containing(trees, first).has(number),
      number => not containing(earlier, first).has(number),
    )
  }
}

// The value at `at`, if its partner is before `end`.
spec fn paired_value(values: [Int], partners: [Int], end: Int, at: Int) -> Int {
  if partners.get(at) is some(other) and other < end { values.get(at) else 0 } else { 0 }
}

proof fn pairs_cancel(values: [Int], partners: [Int], end: Int) {
  require partners.size == values.size, 0 <= end <= values.size
  require every at in 0..values.size {
    0 <= partners[at] < values.size
      and partners[partners[at]] == at
      and values[at] + values[partners[at]] == 0
  }

  claim range_list(0, end).sum(at => paired_value(values, partners, end, at)) == 0

  if end > 0 {
    last = end - 1
    pairs_cancel(values, partners, last)
    if partners[last] < last {
      sum_differs_at(
        range_list(0, last),
        partners[last],
        at => paired_value(values, partners, end, at),
        at => paired_value(values, partners, last, at),
      )
    }
  }
}
