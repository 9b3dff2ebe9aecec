import ./samples { group_of }

type Count = Int where 1 <= it <= 200

test "the group is the smaller side, or in a tie the side without variety 0" {
  expect Division.of(group_of([0, 1], 5))?.group.members() == [0, 1]
  expect Division.of(group_of([0, 1, 3], 5))?.group.members() == [2, 4]
  expect Division.of(group_of([0, 2], 4))?.group.members() == [1, 3]
}

test "a side with fewer than two varieties makes no division" {
  size = each(0, 1, 4, 5)
  expect Division.of(group_of(List.filled_by(size, variety => Size(variety)), 5)) is none
}

test "either side gives the same division" (count: Count, picks: List<u8>) {
  group = group_of(picks.map(pick => Int(pick) % count), count)
  expect Division.of(group) == Division.of(group.rest())
}

test "a variety that was added and removed leaves no trace" {
  var group = group_of([1, 2, 150], 200)
  group.toggle(150)
  expect Division.of(group) == Division.of(group_of([1, 2], 200))
}
