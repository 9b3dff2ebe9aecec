// Numbers the varieties that stay once some are removed, in the order that they had. To narrow a
// division, a tree or a tally is to restate it for just those varieties, by their new numbers.
import ./division { Division }
import ./group { Group, Variety }
import ./tree { Tree }

pub type Renumbering {
  pub readonly numbers: List<Variety?>,  // The new number for each old one.
  pub readonly kept: List<Variety>,      // The old number for each new one.
  pub readonly removed: List<Variety>,
}
  claim every number, variety in @kept { variety < @numbers.size and @numbers[variety] == number }
  claim every variety, found in @numbers {
    if found is some(number) { number < @kept.size and @kept[number] == variety }
  }
  claim every j in 0..@kept.size {
    every i in 0..j { @kept[i] < @kept[j] }
  }
  claim @removed.all_distinct(variety => variety)
  claim every variety: Variety {
    @removed.has(variety) == (variety < @numbers.size and @numbers[variety] is none)
  }

pub fn Renumbering.without(removed: Group) -> Renumbering {
  claim result.numbers.size == removed.variety_count
  claim every variety, number in result.numbers { (number is none) == removed.holds(variety) }

  var kept = List<Variety>(), numbers = List<Variety?>()
  for variety in 0..removed.variety_count {
    invariant numbers.size == variety

    if removed.has(variety) {
      numbers.push(none)
    } else {
      numbers.push(kept.size)
      kept.push(variety)
    }
  }

  Renumbering { numbers, kept, removed: removed.members() }
}

// Returns what's left of the division, or none if it vanishes.
pub fn Renumbering.narrow(self, division: Division) -> Division? {
  proved require division.group.variety_count == @numbers.size
  claim every left: Division { (result == left) == @narrows_to(division, left) }

  members = division.group.members()
  var group = Group.empty(@kept.size)
  for done, variety in members {
    invariant every number, stayer in @kept { group.holds(number) == members[..done].has(stayer) }

    if @numbers[variety] is some(number) { group.toggle(number) }
  }

  prove every number, stayer in @kept { group.holds(number) == division.group.holds(stayer) }
  Division.of(group)
}

// `left` divides the varieties that stay as `division` does.
pub spec fn Renumbering.narrows_to(self, division: Division, left: Division) -> Bool {
  left.group.variety_count == @kept.size
    and ((every number, variety in @kept {
      left.group.holds(number) == division.group.holds(variety)
    })
      or every number, variety in @kept {
        left.group.holds(number) != division.group.holds(variety)
      })
}

// `narrowed` has just what's left of the tree's divisions.
pub spec fn Renumbering.narrows(self, tree: Tree, narrowed: Tree) -> Bool {
  narrowed.tips.size == @kept.size
    and every left: Division { narrowed.contains(left) == @narrows_one_to(tree, left) }
}

// One of the tree's divisions narrows to `left`.
pub spec fn Renumbering.narrows_one_to(self, tree: Tree, left: Division) -> Bool {
  opaque
  any division: Division { tree.contains(division) and @narrows_to(division, left) }
}

pub spec fn Renumbering.narrows_all(self, trees: [Tree], narrowed: [Tree]) -> Bool {
  opaque
  narrowed.size == trees.size and every number, tree in trees { @narrows(tree, narrowed[number]) }
}
