type Count = Int where 1 <= it <= 200

test "the group is the smaller side, or in a tie the side without variety 0" {
  expect Division.of(BitSet.of([0, 1]), 5)?.group().list() == [0, 1]
  expect Division.of(BitSet.of([0, 1, 3]), 5)?.group().list() == [2, 4]
  expect Division.of(BitSet.of([0, 2]), 4)?.group().list() == [1, 3]
}

test "a side with fewer than two varieties makes no division" {
  expect Division.of(BitSet.new().complement(each(0, 1, 4, 5)), 5) is none
}

test "either side gives the same division" (count: Count, picks: List<u8>) {
  group = BitSet.of(picks.map(pick => Int(pick) % count))
  expect Division.of(group, count) == Division.of(group.complement(count), count)
}

test "a variety that was added and removed leaves no trace" {
  var group = BitSet.of([1, 2, 150])
  group.remove(150)
  expect Division.of(group, 200) == Division.of(BitSet.of([1, 2]), 200)
}
