import /dispatch { Case }
import ./helpers { allow, answer, probe_case, probe_tables }

fn with_both_conditions(others: [Str] = []) -> Case {
  Case { ..probe_case(others), conditions: ["not_etops", "no_icing"] }
}

test "a verdict and a repair name the condition that they require, and no other" {
  rules = probe_tables([allow("A", conditions: ["no_icing"])])
  expect answer(rules, with_both_conditions())[0] == "x: UNRESTRICTED (requires no_icing)"
  expect answer(rules, with_both_conditions(["valve"])) == [
    "x: FORBIDDEN",
    "deciding combination: valve",
    "repair valve: UNRESTRICTED (requires no_icing)",
  ]
}

test "if either of two conditions would do, just one is required" {
  rules =
    probe_tables([allow("A", conditions: ["no_icing"]), allow("B", conditions: ["not_etops"])])
  line = answer(rules, with_both_conditions())[0]
  expect line is "x: UNRESTRICTED (requires no_icing)" | "x: UNRESTRICTED (requires not_etops)"
}

test "the conditions that are required together are sorted" {
  rules = probe_tables([allow("A", conditions: ["not_etops", "no_icing"])])
  expect answer(rules, with_both_conditions())[0]
    == "x: UNRESTRICTED (requires no_icing, not_etops)"
}

test "a condition that only a later choice needs is required too" {
  by_hours = allow("H", "500", conditions: ["no_icing"])
  expect answer(probe_tables([by_hours, allow("F", flights: 10)]), with_both_conditions()) == [
    "x: TIME LIMITED, 1 flight left, or 482:00 hours left (requires no_icing)",
    "deciding combination: probe",
    "repair probe: UNRESTRICTED",
  ]
}
