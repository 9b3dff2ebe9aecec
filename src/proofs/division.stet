// Lemmas about a division's two sides.
part of division

pub proof fn has_another_on_each_side(division: Division, variety: Int) {
  claim any other in 0..division.group.variety_count {
    other != variety and division.group.has(other)
  }

  claim any other in 0..division.group.variety_count {
    other != variety and not division.group.has(other)
  }

  has_another(division.group, variety)
  has_another(division.group.rest(), variety)
}

pub proof fn has_one_form(first: Division, second: Division) {
  claim (first == second) == first.cuts_off(second.group)

  if first.cuts_off(second.group) { is_a_side(first, second.group) }
}

pub proof fn is_a_side(division: Division, side: Group) {
  require division.cuts_off(side)
  claim division.group == side or division.group == side.rest()

  if every variety in 0..side.variety_count { division.group.has(variety) == side.has(variety) } {
    same_members_are_equal(division.group, side)
  } else {
    same_members_are_equal(division.group, side.rest())
  }
}
