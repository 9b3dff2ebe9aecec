// Numbers the varieties that stay once some are removed, in the order that they had.
import ./division { Division }
import ./group { Group, Variety }

// `kept` has the old number of each variety that stays, and `numbers` is the other way round.
pub type Renumbering { pub readonly kept: List<Variety>, pub readonly numbers: List<Variety?> }

pub fn Renumbering.without(removed: Group) -> Renumbering {
  var kept = List<Variety>(), numbers = List<Variety?>()
  for variety in 0..removed.variety_count {
    if removed.has(variety) {
      numbers.push(none)
    } else {
      numbers.push(kept.size)
      kept.push(variety)
    }
  }

  Renumbering { kept, numbers }
}

// Returns what's left of the division, or none if it vanishes.
pub fn Renumbering.narrow(self, division: Division) -> Division? {
  var group = Group.empty(@kept.size)
  for variety in division.group.members() {
    if @numbers[variety] is some(number) { group.toggle(number) }
  }

  Division.of(group)
}
