test "sets are sorted name by name" {
  names: List<Text> = ["a", "a b", "b", "c"]
  expect sets_of(names, 1) == [["a"], ["a b"], ["b"], ["c"]]
  expect sets_of(names, 2)
    == [["a", "a b"], ["a", "b"], ["a", "c"], ["a b", "b"], ["a b", "c"], ["b", "c"]]
  expect sets_of(names, 4) == [names]
  expect sets_of(names[..3], 4).is_empty()
}

test "each subset is given once, with its names in order" {
  expect subsets(["a", "b", "c"]).sorted()
    == [[], ["a"], ["a", "b"], ["a", "b", "c"], ["a", "c"], ["b"], ["b", "c"], ["c"]]
}

test "the sets are counted exactly, without being made" {
  (name_count, largest) = (each(1..=9), each(1..=4))
  names = List.filled_by(name_count, i => "{i}")
  var total = 0
  for size in 1..=largest { total += sets_of(names, size).size }
  expect has_more_sets(name_count, largest, total - 1)
  expect not has_more_sets(name_count, largest, total)
}

test "a huge number of sets doesn't overflow" {
  expect has_more_sets(each(100_000, 4_999_999, 5_000_000, 1 << 40), 4, 5_000_000)
}
