import /dispatch { AllowanceFinding, Case, Repair, assess }
import ./engine { Component, Name }
import ./helpers { allow, case_at, entry, example_tables, fault, hours_of, left }
import ./tables { Allowance, Draft, Entry, Tables }

test describe_verdict {
  :unrestricted                   => "UNRESTRICTED"
  :time_limited([left(61, none)]) => "TIME LIMITED, 1:01 hours left"
  :time_limited([left(none, 1)])  => "TIME LIMITED, 1 flight left"
  :time_limited([left(none, 12)]) => "TIME LIMITED, 12 flights left"
  :time_limited([left(1, 2)])     => "TIME LIMITED, 0:01 hours and 2 flights left"
  :forbidden                      => "FORBIDDEN"
}

test describe_standing {
  :usable(no_limits)              => "no limit"
  :usable(left(61, none))         => "1:01 hours left"
  :usable(left(none, 1))          => "1 flight left"
  :usable(left(none, 12))         => "12 flights left"
  :usable(left(1, 2))             => "0:01 hours and 2 flights left"
  :refused(:backup_out("b"))      => "backup b is out"
  :refused(:condition_unmet("c")) => "condition c isn't met"
  :refused(:too_few_minutes(1))   => "only 0:01 left for the next flight"
  :refused(:too_few_minutes(0))   => "no time left"
  :refused(:too_few_minutes(-1))  => "overrun by 0:01"
  :refused(:no_flights_left)      => "no flights left"
}

test "a limit in flights alone is shown for the case, its allowance and a repair" {
  standing: Standing = :usable(left(none, 3))
  found = Assessment {
    verdict: :time_limited([left(none, 3)]),
    required_conditions: [],
    faults: ["a", "b"],
    unlisted_faults: [],
    lost_components: [],
    lost_functions: [],
    lost_essential_functions: [],
    entries: [
      EntryFinding { combination: ["a"], allowances: [AllowanceFinding { name: "A\n", standing }] },
    ],
    deciding_faults: ["a"],
    repairs: [
      Repair {
        components: ["a"],
        verdict: :time_limited([left(none, 9)]),
        required_conditions: [],
      },
    ],
  }

  expect render("x", found).lines() == [
    "x: TIME LIMITED, 3 flights left",
    "  faults: a, b",
    "  deciding combination: a",
    "  a under A\u{FFFD}: 3 flights left",
    "  repair a: TIME LIMITED, 9 flights left",
  ]
}

// A probe may be carried for 500 hours with its spare working, or for 10 flights with no backup.
fn hours_or_flights() -> List<Allowance> {
  [allow("H", "500", backups: ["spare"]), allow("F", flights: 10)]
}

fn probe_tables(probe: List<Allowance>, valve: List<Allowance> = []) -> Tables {
  var entries: List<Entry> = [entry(["probe"], probe), entry(["spare"], [allow("S")])]
  if not valve.is_empty() { entries.push(entry(["valve"], valve)) }

  Tables(Draft {
    components: [
      Component { name: "probe" },
      Component { name: "spare" },
      Component { name: "valve" },
    ],
    conditions: ["no_icing", "not_etops"],
    entries,
  })
}

// The probe failed on a new engine, and the others have failed just now.
fn probe_case(others: [Str] = [], hours: Str = "18", flights: Int = 9) -> Case {
  case_at([fault("probe")] + others.map(name => fault(name, hours, flights)), hours, flights)
}

// The report's lines for the verdict, the deciding combination and the repairs.
fn answer(rules: Tables, case: Case) -> List<Text> {
  report = render(case.name, assess(rules, case))
  lines = report.lines().map(line => "{line.trim()}")
  lines.filter(line => ["x: ", "deciding ", "repair "].any(start => line.starts_with(start)))
}

test "a limit in flights doesn't hide a choice in hours" {
  rules = probe_tables(hours_or_flights())
  expect answer(rules, probe_case())[0] == "x: TIME LIMITED, 1 flight left, or 482:00 hours left"
}

test "an allowance that can't cover the next flight gives no choice" {
  rules = probe_tables(hours_or_flights())
  long_flight = Case { ..probe_case(), next_flight: hours_of("482:01") }
  expect answer(rules, long_flight)[0] == "x: TIME LIMITED, 1 flight left"
  expect answer(rules, probe_case([], "20", 10))[0] == "x: TIME LIMITED, 480:00 hours left"
}

test "a failed backup takes a choice away, and its repair gives that back" {
  backed_flights: List<Allowance> = [allow("H", "500"), allow("F", flights: 10, backups: ["spare"])]
  (allowances, time_left) = each((hours_or_flights(), "1 flight"), (backed_flights, "482:00 hours"))
  expect answer(probe_tables(allowances), probe_case(["spare"])) == [
    "x: TIME LIMITED, {time_left} left",
    "deciding combination: probe, spare",
    "repair probe: UNRESTRICTED",
    "repair spare: TIME LIMITED, 1 flight left, or 482:00 hours left",
  ]
}

test "a choice that another beats isn't given" {
  rules = probe_tables(hours_or_flights(), [allow("V", "100", 40)])
  expect answer(rules, probe_case(["valve"])) == [
    "x: TIME LIMITED, 100:00 hours and 40 flights left",
    "deciding combination: valve",
    "repair valve: TIME LIMITED, 1 flight left, or 482:00 hours left",
    "repair probe + valve: UNRESTRICTED",
  ]
}

test "the choices of two entries are combined, with the most minutes first" {
  rules = probe_tables(hours_or_flights(), [allow("V", "600", 5), allow("W", "100", 40)])
  expect answer(rules, probe_case(["valve"]))[0]
    == "x: TIME LIMITED, 600:00 hours and 1 flight left, or 482:00 hours and 5 flights left, "
      + "or 100:00 hours and 40 flights left"
}

test "a better repair comes first, though one that's neither better nor worse lies between" {
  allowances: List<Allowance> = [
    allow("F", flights: 10),
    allow("A", "100", 20, ["a"]),
    allow("B", "50", 40, ["b"]),
    allow("C", "100", 30, ["c"]),
  ]
  var draft = Draft {
    components: [Component { name: "probe" }],
    entries: [entry(["probe"], allowances)],
  }

  for name in ["a", "b", "c"] {
    draft.components.push(Component { name })
    draft.entries.push(entry([name], [allow(name)]))
  }

  expect answer(Tables(draft), probe_case(["a", "b", "c"], "0", 0)) == [
    "x: TIME LIMITED, 10 flights left",
    "deciding combination: a, b, c, probe",
    "repair probe: UNRESTRICTED",
    "repair c: TIME LIMITED, 10 flights left, or 100:00 hours and 30 flights left",
    "repair a: TIME LIMITED, 10 flights left, or 100:00 hours and 20 flights left",
    "repair b: TIME LIMITED, 10 flights left, or 50:00 hours and 40 flights left",
  ]
}

fn repairs_for_new_faults(rules: Tables, faults: [Text]) -> List<Text> {
  case = case_at(faults.map(name => fault(name)))
  answer(rules, case).filter(line => line.starts_with("repair "))
}

fn probes(count: Int) -> List<Text> { List.filled_by(count, i => "probe{i + 1}").sorted() }

// Each probe has both supplies as its backups, and all of them have just failed.
fn repairs_for_probes(count: Int, limit: Str?) -> List<Text> {
  supplies: List<Name> = ["supply_a", "supply_b"]
  names = probes(count).map(name => Name(name)) + supplies
  entries = names.map(name => {
    backups: List<Name> = if supplies.has(name) { [] } else { supplies }
    entry([name], [allow(name, limit, backups: backups)])
  })

  rules = Tables(Draft { components: names.map(name => Component { name }), entries })
  repairs_for_new_faults(rules, names)
}

test "two supplies are suggested before all the probes that they back up" {
  count = each(6, 10)
  all_probes = probes(count).join(" + ")
  expect repairs_for_probes(count, "100") == [
    "repair supply_a + supply_b: TIME LIMITED, 100:00 hours left",
    "repair {all_probes}: TIME LIMITED, 100:00 hours left",
    "repair {all_probes} + supply_a + supply_b: UNRESTRICTED",
  ]
  expect repairs_for_probes(count, none)
    == ["repair supply_a + supply_b: UNRESTRICTED", "repair {all_probes}: UNRESTRICTED"]
}

test "with more than 12 faults, no smaller set of repairs is looked for" {
  all_probes = probes(11).join(" + ")
  expect repairs_for_probes(11, "100") == [
    "repair {all_probes}: TIME LIMITED, 100:00 hours left",
    "repair {all_probes} + supply_a + supply_b: UNRESTRICTED",
  ]
}

test "two repairs are suggested before three that give the same time" {
  faults: List<Text> = ["channel_a", "p3_a", "sensor_supply", "t2_a", "t2_b"]
  expect repairs_for_new_faults(example_tables(), faults) == [
    "repair sensor_supply + t2_b: TIME LIMITED, 125:00 hours left",
    "repair channel_a + p3_a + t2_a: TIME LIMITED, 125:00 hours left",
    "repair channel_a + p3_a + sensor_supply + t2_a + t2_b: UNRESTRICTED",
  ]
}

fn with_both_conditions(others: [Str] = []) -> Case {
  Case { ..probe_case(others), conditions: ["not_etops", "no_icing"] }
}

test "a verdict and a repair name the condition that they require, and no other" {
  rules = probe_tables([allow("A", conditions: ["no_icing"])])
  expect answer(rules, with_both_conditions())[0] == "x: UNRESTRICTED (requires no_icing)"
  expect answer(rules, with_both_conditions(["valve"])) == [
    "x: FORBIDDEN",
    "deciding combination: valve",
    "repair valve: UNRESTRICTED (requires no_icing)",
  ]
}

test "if either of two conditions would do, just one is required" {
  rules =
    probe_tables([allow("A", conditions: ["no_icing"]), allow("B", conditions: ["not_etops"])])
  line = answer(rules, with_both_conditions())[0]
  expect line is "x: UNRESTRICTED (requires no_icing)" | "x: UNRESTRICTED (requires not_etops)"
}

test "the conditions that are required together are sorted" {
  rules = probe_tables([allow("A", conditions: ["not_etops", "no_icing"])])
  expect answer(rules, with_both_conditions())[0]
    == "x: UNRESTRICTED (requires no_icing, not_etops)"
}

test "a condition that only a later choice needs is required too" {
  by_hours = allow("H", "500", conditions: ["no_icing"])
  expect answer(probe_tables([by_hours, allow("F", flights: 10)]), with_both_conditions()) == [
    "x: TIME LIMITED, 1 flight left, or 482:00 hours left (requires no_icing)",
    "deciding combination: probe",
    "repair probe: UNRESTRICTED",
  ]
}

test "a condition is named once, and its name can't add a line to the report" {
  name: Name = "dry\ny: UNRESTRICTED"
  rules = Tables(Draft {
    components: [Component { name: "probe" }],
    conditions: [name],
    entries: [entry(["probe"], [allow("A", conditions: [name, name])])],
  })

  expect answer(rules, Case { ..probe_case(), conditions: [name, name] })
    == ["x: UNRESTRICTED (requires dry\u{FFFD}y: UNRESTRICTED)"]
}
