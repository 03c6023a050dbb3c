// Helpers for tests that use the example tables.
import json
import ./history { Event, History, Reading }
import ./hours { Count, Hours }
import ./remaining { Remaining, exactly, unlimited }
import ./tables { Tables }
import ./verdict { Situation, Verdict }

pub const tables_json: [u8] = embed "../examples/tables.json"

pub fn example_tables() -> Tables { Tables.from_json(tables_json) }

pub fn hours_of(text: Str) -> Hours { Hours.read(text) else panic("a test's hours are valid") }

pub fn fault(component: Str, at: Str = "0", flights: Count = 0) -> Event {
  Event { event: :fault, component, hours: hours_of(at), flights }
}

pub fn situation_after(
  events: List<Event>,
  now: Str = "0",
  flights: Count = 0,
  conditions: List<Text> = [],
  next_flight: Str = "0:01",
) -> Situation {
  Situation {
    history: History.of(example_tables().engine, events, Reading { hours: hours_of(now), flights }),
    conditions: Set.of(conditions),
    next_flight: hours_of(next_flight),
  }
}

pub fn limited(time: Str, flights: Int? = none) -> Verdict {
  flights_left = if flights is some(count) { exactly(count) } else { unlimited }
  :time_limited([Remaining { minutes: exactly(hours_of(time).minutes), flights: flights_left }])
}

// Removes a field such as `"a": 1`, and its comma, so that what's left is still valid JSON.
pub fn without_field(source: Str, field: Str) -> Text {
  shorter = source.replace(if source.contains(", {field}") { ", {field}" } else { "{field}, " }, "")
  expect source.count(field) == 1 and json.decode<json.Tree>(shorter) succeeds
  shorter
}

pub fn with_null_field(source: Str, field: Str) -> Text {
  source.replace(field, "{field.cut(':').0}: null")
}
