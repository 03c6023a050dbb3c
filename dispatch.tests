import ./src/helpers {
  allow, case_at, entry, example_tables, fault, hours_of, left, limited, repair, swap_of,
  with_null_field, without_field,
}

fn case_with(faults: List<Text>, conditions: List<Name> = []) -> Case {
  case_at(faults.map(name => fault(name)), "1:30", 1, conditions)
}

test "an assessment says what is lost, and why each allowance can't be used" {
  expect assess(example_tables(), case_with(["sensor_supply", "p3_a", "air_data"])) == Assessment {
    verdict: :forbidden,
    required_conditions: [],
    faults: ["air_data", "p3_a", "sensor_supply"],
    unlisted_faults: ["air_data"],
    lost_components: ["p3_b", "t2_b"],
    lost_functions: ["burner_pressure", "cross_check"],
    lost_essential_functions: ["burner_pressure"],
    entries: [
      finding_for("sensor_supply", [("SUPPLY", :refused(:backup_out("p3_a")))]),
      finding_for("t2_b", [
        ("T2-B", usable("498:30")),
        ("T2-B-AIR", :refused(:backup_out("air_data"))),
      ]),
      finding_for("p3_a", [("P3-A", :refused(:backup_out("p3_b")))]),
      finding_for("p3_b", [("P3-B", :refused(:backup_out("p3_a")))]),
    ],
    deciding_faults: ["air_data"],
    repairs: [
      Repair {
        components: ["air_data", "sensor_supply"],
        verdict: limited("248:30"),
        required_conditions: [],
      },
      Repair {
        components: ["air_data", "p3_a"],
        verdict: limited("123:30"),
        required_conditions: [],
      },
      Repair {
        components: ["air_data", "p3_a", "sensor_supply"],
        verdict: :unrestricted,
        required_conditions: [],
      },
    ],
  }
}

fn finding_for(name: Text, allowances: List<(Text, Standing)>) -> EntryFinding {
  findings = allowances.map(((each, standing)) => AllowanceFinding { name: each, standing })
  EntryFinding { combination: [name], allowances: findings }
}

fn usable(time: Str) -> Standing { :usable(left(hours_of(time).minutes, none)) }

test "a deciding fault keeps the clock that another fault started" {
  rules = Tables(Draft {
    components: [Component { name: "supply" }, Component { name: "probe", needs: ["supply"] }],
    entries: [entry(["supply"], [allow("S", "500")]), entry(["probe"], [allow("P", "50")])],
  })

  (supply, probe) = (fault("supply"), fault("probe", "60"))
  found = assess(rules, case_at([supply, probe], "61", 0))
  expect found.verdict == :forbidden and found.deciding_faults == ["probe"]

  repaired = repair("supply", "61", 0)
  expect assess(rules, case_at([supply, probe, repaired], "61", 0)).verdict == :forbidden
  expect assess(rules, case_at([probe], "61", 0)).verdict == limited("49")
}

test "a repair that holds for a flight gives a new clock, and one that never ran doesn't" {
  (flights, expected) = each((4, limited("19", 5)), (3, limited("9", 1)))
  events = [fault("alternator"), repair("alternator", "10", 3), fault("alternator", "10", flights)]
  found = assess(example_tables(), case_at(events, "11", 5, ["not_etops"]))
  expect found.verdict == expected and found.required_conditions == ["not_etops"]
}

test "a limit in flights and one in hours are both choices, for a case and for a repair" {
  by_flights = allow("F", flights: 10, backups: ["b"])
  rules = Tables(Draft {
    components: [Component { name: "a" }, Component { name: "b" }],
    entries: [entry(["a"], [allow("H", "500"), by_flights]), entry(["b"], [allow("B")])],
  })

  both = Verdict.time_limited([left(none, 1), left(482 * 60, none)])
  expect assess(rules, case_at([fault("a")], "18", 9)).verdict == both

  found = assess(rules, case_at([fault("a"), fault("b")], "18", 9))
  expect found.verdict == limited("482")
  expect found.repairs.has(Repair { components: ["b"], verdict: both, required_conditions: [] })
}

test "a misspelled condition is refused" {
  expect assess(example_tables(), case_with([], ["no_ice"])) fails TablesError.unknown_condition(
    "no_ice"
  )
}

test "a case needs its history, and a planned flight takes some time" {
  start = `[{"name": "x", "now": {"hours": "1:30", "flights": 1}`
  expect cases_from_json(start + `, "history": []}]`) == [case_with([])]

  rest = each(
    "}]",
    `, "history": null}]`,
    `, "history": [], "next_flight": "0"}]`,
    `, "history": [], "next_fligth": "2"}]`,
  )
  expect cases_from_json(start + rest) fails json.Error { .. }
}

test "a case that plans no flight needs just one minute" {
  history = `[{"event": "fault", "component": "t2_a", "hours": "0", "flights": 0}]`
  (now, expected) = each(("499:59", limited("0:01")), ("500:00", Verdict.forbidden))
  cases = cases_from_json(
    "[\{\"name\": \"x\", \"history\": {history}, \"now\": \{\"hours\": \"{now}\", \"flights\": 1}}]"
  )
  expect cases[0].next_flight == Hours { minutes: 1 }
  expect assess(example_tables(), cases[0]).verdict == expected
}

test "a case that lists no conditions meets none" {
  source = `[{"name": "x", "history": [], "now": {"hours": "0", "flights": 0}}]`
  expect cases_from_json(source)[0].conditions.is_empty()
}

test "no other field of a case may be left out, or be null" {
  source = `[{"name": "x", "now": {"hours": "2", "flights": 2}, "history": `
    + `[{"event": "fault", "component": "a", "hours": "1", "flights": 1}]}]`
  expect cases_from_json(source) succeeds

  field = each(
    `"name": "x"`,
    `"now": {"hours": "2", "flights": 2}`,
    `"hours": "2"`,
    `"flights": 2`,
    `"event": "fault"`,
    `"component": "a"`,
    `"hours": "1"`,
    `"flights": 1`,
  )
  expect cases_from_json(without_field(source, field)) fails json.Error { .. }
  expect cases_from_json(with_null_field(source, field)) fails json.Error { .. }
}

test "a swap may be read or built, and no event's `with` may be null" {
  source = `[{"name": "x", "now": {"hours": "30", "flights": 2}, "history": [`
    + `{"event": "fault", "component": "t2_a", "hours": "0", "flights": 0}, `
    + `{"event": "swap", "component": "t2_a", "with": "t2_b", "hours": "10", "flights": 1}]}]`
  swapped = Event {
    event: :swap,
    component: "t2_a",
    with: "t2_b",
    hours: hours_of("10"),
    flights: 1,
  }

  built = case_at([fault("t2_a"), swapped], "30", 2)
  expect cases_from_json(source) == [built]

  found = assess(example_tables(), built)
  expect found.faults == ["t2_b"] and found.verdict == limited("470")

  expect cases_from_json(with_null_field(source, `"with": "t2_b"`)) fails json.Error { .. }
  expect cases_from_json(source.replace(`"fault"`, `"fault", "with": null`)) fails json.Error { .. }
}

test "a position that a fault has only passed through keeps that fault's clock" {
  events = [
    fault("t2_a", "1000", 400),
    swap_of("t2_a", "t2_b", "1200", 480),
    swap_of("t2_b", "recorder", "1200", 480),
    fault("t2_b", "1200:10", 480),
  ]
  found = assess(example_tables(), case_at(events, "1210", 484))
  expect found.faults == ["recorder", "t2_b"] and found.verdict == limited("290")
}

// With its twin as backup, a supply may be carried for 500 hours, and the probe that needs it
// for 50.
fn twin_supplies() -> Tables {
  var draft = Draft { components: [], entries: [] }
  for (side, twin) in [("a", "b"), ("b", "a")] {
    draft.components.push(Component { name: "supply_{side}" })
    draft.components.push(Component { name: "probe_{side}", needs: ["supply_{side}"] })
    for (kind, limit) in [("supply", "500"), ("probe", "50")] {
      name: Name = "{kind}_{side}"
      allowance = allow(name, limit, backups: ["{kind}_{twin}"])
      draft.entries.push(entry([name], [allowance]))
    }
  }

  Tables(draft)
}

test "swapping a failed supply doesn't renew the limit on a probe that needs it" {
  events: List<Event> = [fault("supply_a"), swap_of("supply_a", "supply_b", "49", 16)]
  expect assess(twin_supplies(), case_at(events, "49", 16)).verdict == limited("1")

  back: List<Event> = [swap_of("supply_a", "supply_b", "49:01", 16)]
  (history, probe) = each((events, "probe_b"), (events + back, "probe_a"))
  found = assess(twin_supplies(), case_at(history, "60", 20))
  expect found.verdict == :forbidden
  expect found.entries.has(finding_for(probe, [(probe, :refused(:too_few_minutes(-600)))]))
}

test "a function is timed from when too few sources were left, and so is what needs it" {
  (at_least, expected) = each((1, limited("60", 26)), (2, limited("30", 16)))
  sources: List<Name> = ["a", "b", "c"]
  rules = Tables(Draft {
    components: sources.map(name => Component { name })
      + [Component { name: "valve", needs: ["feed"] }],
    functions: [Function { name: "feed", sources: ["a", "b"], at_least, essential: false }],
    entries: sources.map(name => entry([name], [allow(name)]))
      + [entry(["valve"], [allow("V", "100", 40)])],
  })

  events = [fault("c"), fault("a", "30", 10), swap_of("c", "b", "60", 20)]
  expect assess(rules, case_at(events, "70", 24)).verdict == expected
}
