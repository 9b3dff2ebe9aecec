// A division of the varieties into two groups, which is what cutting one branch of a tree makes.
import bitset { BitSet }

// A variety's position in the list of shared varieties.
pub type Variety = Size

// Holds the bits of the smaller group, or in a tie, of the group without variety 0. So a division
// has one form, whichever side of the branch the root was on.
pub type Division { words: List<u64> }

// Divides `group` from the rest of the varieties. Returns none if either side has fewer than two,
// since every tree has those divisions and they say nothing.
pub fn Division.of(group: BitSet, variety_count: Size) -> Division? {
  require group.first_from(variety_count) is none

  inside = group.count()
  outside = variety_count - inside
  if inside < 2 or outside < 2 { return none }

  if inside < outside or (inside == outside and not group.has(0)) {
    Division { words: copy group.key() }
  } else {
    Division { words: copy group.complement(variety_count).key() }
  }
}

// Returns the smaller of the two groups.
pub fn Division.group(self) -> BitSet { BitSet.of_words(@words) }
