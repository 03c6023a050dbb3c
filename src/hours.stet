// Engine time, which is kept in whole minutes and written as hours and minutes.

pub type Count = Int where it >= 0

pub data Hours { minutes: Count }

pub Hours is Shown {
  fn text(self) -> Text { "{@minutes / 60}:{(@minutes % 60).zero_pad(2)}" }
}

// Reads "125:30" or "125". Decimal hours are refused, since "1.30" has two meanings.
pub Hours is FromText {
  misfit = `must be hours and minutes, such as "125:30" or "125"`

  fn read(text: Str) -> Hours? {
    (hour_digits, after_colon) = text.cut(':')
    minute_digits = after_colon else "00"
    hours = try Int.of(try hour_digits.to_u64())
    minutes = try minute_digits.to_u64()
    if minute_digits.size != 2 or minutes >= 60 { return none }
    whole_hours = try hours.checked_mul(60)
    Hours { minutes: try whole_hours.checked_add(Int(minutes)) }
  }
}

test "hours are read to the minute" {
  expect Hours.read("125") == Hours { minutes: 7500 }
  expect Hours.read("0:01") == Hours { minutes: 1 }
  expect Hours.read("2:59") == Hours { minutes: 179 }
  expect Hours.read("153722867280912930:07") == Hours { minutes: Int.max_value() }
}

test "anything else is refused" {
  expect Hours.read(each("", ":30", "1:", "1:5", "1:60", "1:005", "1.5", "-1", "1:+5")) is none
  expect Hours.read(each("1:00:00", "153722867280912930:08", "153722867280912931")) is none
}

test "what is written reads back" (hours: Hours) { expect Hours.read("{hours}") == hours }
