// What the tests share: the example tables, and one way to build each part of a test.
import json
import /dispatch { Case }
import ./engine { Name }
import ./history { Event, History, Reading }
import ./hours { Count, Hours }
import ./remaining { Remaining, exactly, unlimited }
import ./tables { Allowance, Entry, Tables }
import ./verdict { Situation, Verdict }

pub const tables_json: [u8] = embed "../examples/tables.json"

pub fn example_tables() -> Tables { Tables.from_json(tables_json) }

pub fn hours_of(text: Str) -> Hours { Hours.read(text) else panic("a test's hours are valid") }

// An allowance with no limit in hours or flights is unrestricted.
pub fn allow(
  name: Name,
  limit: Str? = none,
  flights: Count? = none,
  backups: List<Name> = [],
  conditions: List<Name> = [],
) -> Allowance {
  hours = limit.map(text => hours_of(text))
  unrestricted = hours is none and flights is none
  Allowance { name, backups, conditions, hours, flights, unrestricted }
}

pub fn entry(combination: List<Name>, allowances: List<Allowance>) -> Entry {
  Entry { combination, allowances }
}

pub fn reading(hours: Str, flights: Count) -> Reading {
  Reading { hours: hours_of(hours), flights }
}

pub fn fault(component: Str, hours: Str = "0", flights: Count = 0) -> Event {
  Event { event: :fault, component, hours: hours_of(hours), flights }
}

pub fn repair(component: Str, hours: Str, flights: Count) -> Event {
  Event { event: :repair, component, hours: hours_of(hours), flights }
}

// A test that calls this is run with each of the two names first.
pub fn swap_of(one: Str, other: Str, hours: Str, flights: Count) -> Event {
  (first, second) = each((one, other), (other, one))
  Event { event: :swap, component: first, with: second, hours: hours_of(hours), flights }
}

// A case named x, which is judged at this reading.
pub fn case_at(
  history: List<Event>,
  hours: Str = "0",
  flights: Count = 0,
  conditions: List<Name> = [],
) -> Case {
  Case { name: "x", history, now: reading(hours, flights), conditions }
}

pub fn situation_after(
  events: List<Event>,
  now: Str = "0",
  flights: Count = 0,
  conditions: List<Text> = [],
  next_flight: Str = "0:01",
) -> Situation {
  Situation {
    history: History.of(example_tables().engine, events, reading(now, flights)),
    conditions: Set.of(conditions),
    next_flight: hours_of(next_flight),
  }
}

// Time left, in which none means that there's no limit.
pub fn left(minutes: Int?, flights: Int?) -> Remaining {
  Remaining {
    minutes: minutes.map(count => exactly(count)) else unlimited,
    flights: flights.map(count => exactly(count)) else unlimited,
  }
}

pub fn limited(time: Str, flights: Int? = none) -> Verdict {
  :time_limited([left(hours_of(time).minutes, flights)])
}

// Removes a field such as `"a": 1`, and its comma, so that what's left is still valid JSON.
pub fn without_field(source: Str, field: Str) -> Text {
  shorter = source.replace(if source.contains(", {field}") { ", {field}" } else { "{field}, " }, "")
  expect source.count(field) == 1 and json.decode<json.Tree>(shorter) succeeds
  shorter
}

pub fn with_null_field(source: Str, field: Str) -> Text {
  source.replace(field, "{field.cut(':').0}: null")
}
