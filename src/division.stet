// A division of the varieties into two groups, which is what cutting one branch of a tree makes.
import ./group { Group, has_another, same_members_are_equal }

part proofs/division

// Holds the smaller group, or in a tie, the group without variety 0. So a division has one form,
// whichever side of the branch the root was on.
pub type Division { pub readonly group: Group }
  claim 2 <= @group.size and 2 * @group.size <= @group.variety_count
  claim if 2 * @group.size == @group.variety_count { not @group.has(0) }

// The division has `group` on one side, and the rest of the varieties on the other.
pub spec fn Division.cuts_off(self, group: Group) -> Bool {
  @group.variety_count == group.variety_count
    and ((every variety in 0..group.variety_count { @group.has(variety) == group.has(variety) })
      or every variety in 0..group.variety_count { @group.has(variety) != group.has(variety) })
}

// Divides `group` from the rest of the varieties. Returns none if either side has fewer than two,
// since every tree has those divisions and they say nothing.
pub fn Division.of(take group: Group) -> Division? {
  claim (result is none) == (group.size < 2 or group.variety_count - group.size < 2)
  claim every division: Division { (result == division) == division.cuts_off(group) }

  inside = group.size
  outside = group.variety_count - inside
  prove every division: Division {
    if division.cuts_off(group) { division.group == group or division.group == group.rest() }
  } by {
    is_a_side(division, group)
  }

  if inside < 2 or outside < 2 { return none }

  is_smaller = inside < outside or (inside == outside and not group.has(0))
  Division { group: if is_smaller { group } else { group.rest() } }
}
