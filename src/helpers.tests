// What the tests share: two sets of tables, and one way to build each part of a test.
import json
import /dispatch { Case, assess }
import ./engine { Component, Name }
import ./events { Event, Reading }
import ./history { History }
import ./hours { Count, Hours }
import ./remaining { Remaining, exactly, unlimited }
import ./report
import ./tables { Allowance, Draft, Entry, Tables }
import ./verdict { Situation, Verdict }

pub const tables_json: [u8] = embed "../examples/tables.json"

pub fn example_tables() -> Tables { Tables.from_json(tables_json) }

pub fn hours_of(text: Str) -> Hours { Hours.read(text) else panic("a test's hours are valid") }

// An allowance with no limit in hours or flights is unrestricted.
pub fn allow(
  name: Name,
  limit: Str? = none,
  flights: Count? = none,
  backups: List<Name> = [],
  conditions: List<Name> = [],
) -> Allowance {
  hours = limit.map(text => hours_of(text))
  unrestricted = hours is none and flights is none
  Allowance { name, backups, conditions, hours, flights, unrestricted }
}

pub fn entry(combination: List<Name>, allowances: List<Allowance>) -> Entry {
  Entry { combination, allowances }
}

pub fn reading(hours: Str, flights: Count) -> Reading {
  Reading { hours: hours_of(hours), flights }
}

pub fn fault(component: Str, hours: Str = "0", flights: Count = 0) -> Event {
  Event { event: :fault, component, hours: hours_of(hours), flights }
}

pub fn repair(component: Str, hours: Str, flights: Count) -> Event {
  Event { event: :repair, component, hours: hours_of(hours), flights }
}

// A test that calls this is run with each of the two names first.
pub fn swap_of(one: Str, other: Str, hours: Str, flights: Count) -> Event {
  (first, second) = each((one, other), (other, one))
  Event { event: :swap, component: first, with: second, hours: hours_of(hours), flights }
}

// A case named x, which is judged at this reading.
pub fn case_at(
  history: List<Event>,
  hours: Str = "0",
  flights: Count = 0,
  conditions: List<Name> = [],
) -> Case {
  Case { name: "x", history, now: reading(hours, flights), conditions }
}

pub fn situation_after(
  events: List<Event>,
  now: Str = "0",
  flights: Count = 0,
  conditions: List<Text> = [],
  next_flight: Str = "0:01",
) -> Situation {
  Situation {
    history: History.of(example_tables().engine, events, reading(now, flights)),
    conditions: Set.of(conditions),
    next_flight: hours_of(next_flight),
  }
}

// Time left, in which none means that there's no limit.
pub fn left(minutes: Int?, flights: Int?) -> Remaining {
  Remaining {
    minutes: minutes.map(count => exactly(count)) else unlimited,
    flights: flights.map(count => exactly(count)) else unlimited,
  }
}

pub fn limited(time: Str, flights: Int? = none) -> Verdict {
  :time_limited([left(hours_of(time).minutes, flights)])
}

// A probe may be carried for 500 hours with its spare working, or for 10 flights with no backup.
pub fn hours_or_flights() -> List<Allowance> {
  [allow("H", "500", backups: ["spare"]), allow("F", flights: 10)]
}

// Tables with these allowances for a probe and a valve. The probe's spare is unrestricted.
pub fn probe_tables(probe: List<Allowance>, valve: List<Allowance> = []) -> Tables {
  var entries: List<Entry> = [entry(["probe"], probe), entry(["spare"], [allow("S")])]
  if not valve.is_empty() { entries.push(entry(["valve"], valve)) }

  Tables(Draft {
    components: [
      Component { name: "probe" },
      Component { name: "spare" },
      Component { name: "valve" },
    ],
    conditions: ["no_icing", "not_etops"],
    entries,
  })
}

// The probe failed on a new engine, and the others have failed just now.
pub fn probe_case(others: [Str] = [], hours: Str = "18", flights: Int = 9) -> Case {
  case_at([fault("probe")] + others.map(name => fault(name, hours, flights)), hours, flights)
}

// The report's lines for the verdict, the deciding combination and the repairs.
pub fn answer(rules: Tables, case: Case) -> List<Text> {
  text = report.render(case.name, assess(rules, case))
  lines = text.lines().map(line => "{line.trim()}")
  lines.filter(line => ["x: ", "deciding ", "repair "].any(start => line.starts_with(start)))
}

// Removes a field such as `"a": 1`, and its comma, so that what's left is still valid JSON.
pub fn without_field(source: Str, field: Str) -> Text {
  shorter = source.replace(if source.contains(", {field}") { ", {field}" } else { "{field}, " }, "")
  expect source.count(field) == 1 and json.decode<json.Tree>(shorter) succeeds
  shorter
}

pub fn with_null_field(source: Str, field: Str) -> Text {
  source.replace(field, "{field.cut(':').0}: null")
}
