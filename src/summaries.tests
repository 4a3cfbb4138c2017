test "the largest count is first, ties keep their order, and zeros are left out" {
  expect ranked([2, 0, 10, 2, 1, 10, 0]) == [2, 5, 0, 3, 4]
  expect ranked([]) == []
}

test "a reason whose number is out of range is damage" {
  var counts: List<Int> = [0, 0]
  expect add_one(edit counts, 2) fails Damaged { .. }
}
