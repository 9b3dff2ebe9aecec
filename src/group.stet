// A group of the remaining varieties, with one bit for each. Proofs know neither the size nor the
// words of the library's BitSet, and a division's form rests on both.
import splitmix

part proofs/group

// A variety's position in the list of remaining varieties.
pub type Variety = Size

pub type Group { words: List<u64>, pub readonly variety_count: Size, pub readonly size: Size }
  claim @words.size == (@variety_count + 63) / 64
  claim every variety: Int {
    if holds(@words, variety) { variety < @variety_count }
  }
  claim @size == count_below(@words, @variety_count)

spec fn holds(words: [u64], variety: Int) -> Bool {
  opaque
  0 <= variety < 64 * words.size and has_bit(words[variety / 64], variety % 64)
}

spec fn count_below(words: [u64], end: Int) -> Int {
  range_list(0, end).count(variety => holds(words, variety))
}

pub fn Group.empty(variety_count: Size) -> Group {
  claim result.variety_count == variety_count and result.size == 0
  claim every variety: Int { not result.has(variety) }

  Group { words: List.filled((variety_count + 63) / 64, u64(0)), variety_count, size: 0 }
}

pub spec fn Group.holds(self, variety: Int) -> Bool { holds(@words, variety) }

pub fn Group.has(self, variety: Int) -> Bool {
  claim result == @holds(variety)

  0 <= variety < 64 * @words.size and (@words[variety / 64] >> (variety % 64)) & 1 == 1
}

// Puts the variety in the group if it's outside, and takes it out if it's inside.
pub fn Group.toggle(edit self, variety: Variety) {
  require variety < @variety_count
  claim @variety_count == old @variety_count
  claim @size == old @size + if @has(variety) { 1 } else { -1 }
  claim every other: Int { @has(other) == ((old self).has(other) != (other == variety)) }

  was_inside = @has(variety)
  @words[variety / 64] ^= u64(1) << (variety % 64)
  @size += if was_inside { -1 } else { 1 }
  prove every other: Int {
    holds(@words, other) == (holds(old @words, other) != (other == variety))
  }

  proof count_differs_at(
    range_list(0, @variety_count),
    variety,
    other => holds(@words, other),
    other => holds(old @words, other),
  )
}

pub fn Group.toggled(self, variety: Variety) -> Group {
  var group = copy self
  group.toggle(variety)
  group
}

// Returns the varieties that aren't in the group.
pub fn Group.rest(self) -> Group {
  claim result.variety_count == @variety_count and result.size == @variety_count - @size
  claim every variety in 0..@variety_count { result.has(variety) != @has(variety) }

  var words = @words.map(word => ~word)
  if @variety_count % 64 > 0 {
    words[words.size - 1] &= (u64(1) << (@variety_count % 64)) - 1
  }

  prove every variety: Int {
    holds(words, variety) == (0 <= variety < @variety_count and not holds(@words, variety))
  }

  Group { words, variety_count: @variety_count, size: @variety_count - @size }
}

pub fn Group.without(self, part: Group) -> Group {
  proved require part.variety_count == @variety_count
  proved require every variety in 0..@variety_count {
    if part.has(variety) { @has(variety) }
  }

  claim result.variety_count == @variety_count
  claim every variety in 0..@variety_count {
    result.has(variety) == (@has(variety) and not part.has(variety))
  }

  words = List.filled_by(@words.size, at => @words[at] & ~part.words[at])
  prove every variety: Int {
    holds(words, variety) == (holds(@words, variety) and not holds(part.words, variety))
  }

  prove every variety in 0..@variety_count {
    if holds(part.words, variety) { holds(@words, variety) }
  }

  Group { words, variety_count: @variety_count, size: @size - part.size }
}

// Returns the same number for any two groups that part the same varieties of `kept` from `pivot`,
// and nearly always different numbers for any others.
pub fn Group.fingerprint(self, kept: Group, pivot: Variety) -> u64 {
  proved require kept.variety_count == @variety_count
  claim result == @spec_fingerprint(kept, pivot)

  flip = if @has(pivot) { ~u64(0) } else { u64(0) }
  var fingerprint = u64(0)
  for at, word in @words {
    fingerprint +%= word_fingerprint((word ^ flip) & kept.words[at], at)
  }

  fingerprint
}

// Most words are empty.
fn word_fingerprint(word: u64, at: Size) -> u64 {
  if word == 0 { 0 } else { splitmix.mix(word +% u64(at) *% splitmix.increment) }
}

pub fn Group.first(self) -> Variety? {
  claim if result is some(variety) {
    variety < @variety_count and @has(variety)
  } else {
    @size == 0
  }

  for variety in 0..@variety_count {
    invariant every earlier in 0..variety { not holds(@words, earlier) }

    if @has(variety) { return variety }
  }

  none
}

// Lists the group's varieties in order.
pub fn Group.members(self) -> List<Variety> {
  claim result.size == @size and result.all_distinct(variety => variety)
  claim every variety: Variety { result.has(variety) == @has(variety) }

  var members = List<Variety>()
  members.reserve(@size)
  for at, word in @words {
    // The members in the earlier words are listed.
    invariant lists_below(members, @words, 64 * at)

    var unlisted = word
    spec var next = 0
    while unlisted != 0 {
      invariant 0 <= next <= 64 and lists_below(members, @words, 64 * at + next)
      invariant every bit in 0..64 {
        has_bit(unlisted, bit) == (bit >= next and has_bit(word, bit))
      }

      lowest = unlisted.trailing_zeros()
      proof nothing_between(members, @words, at, next, lowest)
      prove holds(@words, 64 * at + lowest)
      members.push(64 * at + lowest)
      unlisted &= unlisted - 1
      spec next = lowest + 1
    }

    proof nothing_between(members, @words, at, next, 64)
  }

  prove every end in @variety_count..=64 * @words.size { count_below(@words, end) == @size }
  members
}
