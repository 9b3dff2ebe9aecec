// Lemmas about a group's bits.
part of group

spec fn lists_below(members: [Variety], words: [u64], end: Int) -> Bool {
  members.size == count_below(words, end)
    and members.all_distinct(variety => variety)
    and every variety: Variety {
      members.has(variety) == (variety < end and holds(words, variety))
    }
}

proof fn nothing_between(members: [Variety], words: [u64], at: Int, from: Int, to: Int) {
  require 0 <= at < words.size, 0 <= from <= to <= 64, lists_below(members, words, 64 * at + from)
  require every bit in from..to { not has_bit(words[at], bit) }
  claim lists_below(members, words, 64 * at + to)

  if from < to { nothing_between(members, words, at, from, to - 1) }
}

// A group has one form, so `==` and a Map's keys go by its varieties alone.
pub proof fn same_members_are_equal(first: Group, second: Group) {
  require first.variety_count == second.variety_count
  require every variety in 0..first.variety_count { first.has(variety) == second.has(variety) }
  claim first == second

  prove every at in 0..first.words.size { first.words[at] == second.words[at] } by {
    prove every bit in 0..64 {
      has_bit(first.words[at], bit) == has_bit(second.words[at], bit)
    } by {
      prove holds(first.words, 64 * at + bit) == holds(second.words, 64 * at + bit)
    }

    same_bits(first.words[at], second.words[at])
  }
}

proof fn same_bits(first: u64, second: u64) {
  require every bit in 0..64 { has_bit(first, bit) == has_bit(second, bit) }
  claim first == second
}

pub proof fn has_another(group: Group, variety: Int) {
  require group.size >= 2
  claim any other in 0..group.variety_count { other != variety and group.has(other) }

  if every other in 0..group.variety_count { other == variety or not group.has(other) } {
    prove every other in 0..group.variety_count {
      other == variety or not holds(group.words, other)
    }
  }
}

pub proof fn has_one_member(group: Group) {
  require group.size == 1
  claim any variety in 0..group.variety_count {
    every other in 0..group.variety_count { group.has(other) == (other == variety) }
  }

  prove any variety in 0..group.variety_count { holds(group.words, variety) }
  prove every j in 0..group.variety_count {
    every i in 0..j { not (holds(group.words, i) and holds(group.words, j)) }
  }
}

pub proof fn size_is_count(group: Group) {
  claim group.size == range_list(0, group.variety_count).count(variety => group.holds(variety))
}

// What `Group.fingerprint` returns, in a form that proofs can use.
pub spec fn Group.spec_fingerprint(self, kept: Group, pivot: Int) -> u64 {
  opaque
  fingerprint_below(@words, kept.words, if @holds(pivot) { ~u64(0) } else { u64(0) }, @words.size)
}

spec fn fingerprint_below(words: [u64], kept: [u64], flip: u64, end: Int) -> u64 {
  if end <= 0 or end > words.size or end > kept.size or end > 1 << 48 { return 0 }
  fingerprint_below(words, kept, flip, end - 1)
    +% word_fingerprint((words[end - 1] ^ flip) & kept[end - 1], end - 1)
}

pub proof fn fingerprints_match(first: Group, second: Group, kept: Group, pivot: Int) {
  require first.variety_count == kept.variety_count, second.variety_count == kept.variety_count
  require every variety in 0..kept.variety_count {
    if kept.holds(variety) {
      (first.holds(variety) == first.holds(pivot)) == (second.holds(variety) == second.holds(pivot))
    }
  }

  claim first.spec_fingerprint(kept, pivot) == second.spec_fingerprint(kept, pivot)

  first_flip = if first.holds(pivot) { ~u64(0) } else { u64(0) }
  second_flip = if second.holds(pivot) { ~u64(0) } else { u64(0) }
  prove every at in 0..kept.words.size {
    (first.words[at] ^ first_flip) & kept.words[at]
      == (second.words[at] ^ second_flip) & kept.words[at]
  } by {
    prove every bit in 0..64 {
      has_bit((first.words[at] ^ first_flip) & kept.words[at], bit)
        == has_bit((second.words[at] ^ second_flip) & kept.words[at], bit)
    } by {
      prove holds(kept.words, 64 * at + bit) == has_bit(kept.words[at], bit)
    }

    same_bits(
      (first.words[at] ^ first_flip) & kept.words[at],
      (second.words[at] ^ second_flip) & kept.words[at],
    )
  }

  prove every end in 0..=kept.words.size {
    fingerprint_below(first.words, kept.words, first_flip, end)
      == fingerprint_below(second.words, kept.words, second_flip, end)
  }
}

// Some group has just those that are wanted, of the first `end`.
pub proof fn group_exists(variety_count: Size, is_wanted: fn(Int) -> Bool, end: Size) {
  require end <= variety_count <= 1 << 54
  claim any group: Group {
    group.variety_count == variety_count
      and every variety in 0..end { group.holds(variety) == is_wanted(variety) }
  }

  if end == 0 {
    prove Group.empty(variety_count).variety_count == variety_count
  } else {
    group_exists(variety_count, is_wanted, end - 1)
    prove every group: Group {
      if group.variety_count == variety_count {
        any other: Group {
          other.variety_count == variety_count and every variety in 0..end {
            other.holds(variety) == (group.holds(variety) != (variety == end - 1))
          }
        }
      }
    } by {
      prove group.toggled(end - 1).variety_count == variety_count
    }
  }
}

pub proof fn has_two(group: Group, first: Int, second: Int) {
  require 0 <= first < group.variety_count, 0 <= second < group.variety_count, first != second
  claim if group.holds(first) and group.holds(second) { group.size >= 2 }
  claim if not group.holds(first) and not group.holds(second) {
    group.size <= group.variety_count - 2
  }

  two_are_counted(group.words, first, second, group.variety_count)
}

proof fn two_are_counted(words: [u64], first: Size, second: Size, end: Size) {
  require first != second
  claim count_below(words, end)
    >= Int(first < end and holds(words, first)) + Int(second < end and holds(words, second))
  claim end - count_below(words, end)
    >= Int(first < end and not holds(words, first)) + Int(second < end and not holds(words, second))

  if end > 0 { two_are_counted(words, first, second, end - 1) }
}
