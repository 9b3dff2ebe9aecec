// What a tally holds at each position, and why pooling the divisions that become the same gives
// what counting the narrowed trees does.
part of tally

spec fn is_rising(numbers: [Int]) -> Bool {
  every j in 0..numbers.size {
    every i in 0..j { numbers[i] < numbers[j] }
  }
}

pub spec fn is_listed(numbers: [Int], number: Int) -> Bool { numbers.has(number) }

proof fn lists_holders(trees: [Tree], division: Division) {
  claim is_rising(containing(trees, division))
  claim every number, tree in trees {
    containing(trees, division).has(number) == tree.contains(division)
  }

  if trees.size > 0 { lists_holders(trees[..trees.size - 1], division) }
}

pub proof fn lists_each_holder(tally: Tally) {
  claim every at in 0..tally.holders.size {
    tally.holders.keys()[at].group.variety_count == tally.variety_count
      and tally.holders.values()[at].size > 0
      and tally.holders.values()[at].size == tally.trees.count(tree => contains_at(tree, tally, at))
      and is_rising(tally.holders.values()[at])
      and every number: Int {
        is_listed(tally.holders.values()[at], number) == is_holder(tally, at, number)
      }
  } by {
    division = tally.holders.keys()[at]
    prove tally.holders.values()[at] == containing(tally.trees, division)
    lists_holders(tally.trees, division)
  }
}

// The tree contains the division at this position.
pub spec fn contains_at(tree: Tree, tally: Tally, at: Int) -> Bool {
  opaque
  tally.holders.keys().get(at) is some(division) and tree.contains(division)
}

spec fn is_holder(tally: Tally, at: Int, number: Int) -> Bool {
  tally.trees.get(number) is some(tree) and contains_at(tree, tally, at)
}

// `narrowings` has what each of the tally's divisions narrows to, or none if it vanishes.
spec fn are_narrowings(narrowings: [Division?], tally: Tally, renumbering: Renumbering) -> Bool {
  opaque
  narrowings.size == tally.holders.size and every at, division in tally.holders.keys() {
    every left: Division {
      (narrowings[at] == left) == renumbering.narrows_to(division, left)
    }
  }
}

// The list has the trees that contain any of the first `end` divisions that narrow to `left`.
spec fn is_pooled(
  numbers: [Int],
  tally: Tally,
  narrowings: [Division?],
  left: Division,
  end: Int,
) -> Bool {
  is_rising(numbers)
    and (every number in numbers { 0 <= number < tally.tree_count })
    and every number: Int {
      is_listed(numbers, number) == any at in 0..end {
        at < narrowings.size and narrowings[at] == left and is_holder(tally, at, number)
      }
    }
}

proof fn pool_is_complete(
  numbers: [Int],
  tally: Tally,
  renumbering: Renumbering,
  narrowings: [Division?],
  trees: [Tree],
  left: Division,
) {
  require are_narrowings(narrowings, tally, renumbering),
    renumbering.narrows_all(tally.trees, trees)
  require is_pooled(numbers, tally, narrowings, left, narrowings.size)
  claim numbers == containing(trees, left)

  lists_holders(trees, left)
  prove every number, tree in tally.trees {
    is_listed(numbers, number) == renumbering.narrows_one_to(tree, left)
  } by {
    prove every division: Division {
      if tree.contains(division) { tally.holders.keys().has(division) }
    }
  }

  prove every at in 0..numbers.size { is_listed(numbers, numbers[at]) }

  prove every number in containing(trees, left) { is_listed(numbers, number) }
  same_members_sorted(numbers, containing(trees, left), (first, second) => first < second)
}
