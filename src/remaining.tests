fn left(minutes: Int, flights: Int) -> Remaining {
  Remaining { minutes: exactly(minutes), flights: exactly(flights) }
}

test "no entries set no limits, and an entry with no choice allows nothing" {
  expect best_shared([]) == no_limits
  expect best_shared([[left(5, 5)], []]) is none
}

test "the tightest entry sets each limit" {
  expect best_shared([[left(100, 9)], [left(200, 3)], [no_limits]]) == left(100, 3)
}

test "one allowance's minutes aren't combined with another's flights" {
  expect best_shared([[left(100, 9), left(200, 3)]]) == left(200, 3)
}

test "flights aren't given up for minutes that can't be used" {
  expect best_shared([[left(100, 9), left(200, 3)], [left(100, 50)]]) == left(100, 9)
}

test "no number is as good as no limit" { expect exactly(Int.max_value()) < unlimited }
