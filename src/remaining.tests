import ./helpers { left }

test "no entries set no limits, and an entry with no choice allows nothing" {
  expect shared_choices([]) == [no_limits]
  expect shared_choices([[left(5, 5)], []]).is_empty()
}

test "the tightest entry sets each limit" {
  expect shared_choices([[left(100, 9)], [left(200, 3)], [no_limits]]) == [left(100, 3)]
}

test "one allowance's minutes aren't combined with another's flights" {
  expect shared_choices([[left(100, 9), left(200, 3)]]) == [left(200, 3), left(100, 9)]
}

test "flights aren't given up for minutes that can't be used" {
  expect shared_choices([[left(100, 9), left(200, 3)], [left(100, 50)]]) == [left(100, 9)]
}

test "a choice is given once, and not at all if another beats it in just one number" {
  expect shared_choices([[left(5, 5), left(4, 5), left(5, 4), left(5, 5)]]) == [left(5, 5)]
}

test "no number is as good as no limit" { expect exactly(Int.max_value()) < unlimited }
