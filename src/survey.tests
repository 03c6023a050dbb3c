import ./engine { Component }
import ./sample { example_tables }
import ./tables { Draft }

test "every set is counted, by its size and its verdict" {
  expect Survey.of(example_tables(), 3, ["no_icing", "not_etops"]).counts == [
    Tally { size: 1, unrestricted: 1, time_limited: 7, forbidden: 4 },
    Tally { size: 2, time_limited: 22, forbidden: 44 },
    Tally { size: 3, time_limited: 28, forbidden: 192 },
  ]
}

fn with_components(count: Size) -> Tables {
  Tables(Draft { components: List.filled_by(count, i => Component { name: "c{i}" }), entries: [] })
}

test "a size with no sets is counted too" {
  expect Survey.of(with_components(0), 1, []).counts == [Tally { size: 1 }]
  expect Survey.of(with_components(1), 3, []).counts
    == [Tally { size: 1, forbidden: 1 }, Tally { size: 2 }, Tally { size: 3 }]
}

test "a size outside 1 to 4 is refused" {
  size = each(Int.min_value(), -1, 0, 5, Int.max_value())
  expect Survey.of(example_tables(), size, []) fails SurveyError.size_out_of_range(_)
}

test "an undeclared condition is refused" {
  expect Survey.of(example_tables(), 1, [
    "no_icing",
    each("dry", "", "t2_a"),
  ]) fails TablesError.unknown_condition(_)
}

test "one more component than fits in 5,000,000 sets is refused" {
  (most, largest) = each((3161, 2), (310, 3), (105, 4))
  expect not has_more_sets(most, largest, max_sets)
  expect Survey.of(with_components(most + 1), largest, []) fails SurveyError.too_many_sets
}
