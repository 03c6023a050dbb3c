import /dispatch { AllowanceFinding, Repair }
import ./engine { Component, Name }
import ./helpers { allow, answer, case_at, entry, fault, left, probe_tables }
import ./tables { Draft, Tables }

test describe_verdict {
  :unrestricted                   => "UNRESTRICTED"
  :time_limited([left(61, none)]) => "TIME LIMITED, 1:01 hours left"
  :time_limited([left(none, 1)])  => "TIME LIMITED, 1 flight left"
  :time_limited([left(none, 12)]) => "TIME LIMITED, 12 flights left"
  :time_limited([left(1, 2)])     => "TIME LIMITED, 0:01 hours and 2 flights left"
  :forbidden                      => "FORBIDDEN"
}

test describe_standing {
  :usable(no_limits)              => "no limit"
  :usable(left(61, none))         => "1:01 hours left"
  :usable(left(none, 1))          => "1 flight left"
  :usable(left(none, 12))         => "12 flights left"
  :usable(left(1, 2))             => "0:01 hours and 2 flights left"
  :refused(:backup_out("b"))      => "backup b is out"
  :refused(:condition_unmet("c")) => "condition c isn't met"
  :refused(:too_few_minutes(1))   => "only 0:01 left for the next flight"
  :refused(:too_few_minutes(0))   => "no time left"
  :refused(:too_few_minutes(-1))  => "overrun by 0:01"
  :refused(:no_flights_left)      => "no flights left"
}

test "flights are printed with commas, and hours aren't" {
  rules = probe_tables([allow("P", "1500", 1200)])
  expect answer(rules, case_at([fault("probe")]))[0]
    == "x: TIME LIMITED, 1500:00 hours and 1,200 flights left"
}

test "a limit in flights alone is shown for the case, its allowance and a repair" {
  standing: Standing = :usable(left(none, 3))
  found = Assessment {
    verdict: :time_limited([left(none, 3)]),
    required_conditions: [],
    faults: ["a", "b"],
    unlisted_faults: [],
    lost_components: [],
    lost_functions: [],
    lost_essential_functions: [],
    entries: [
      EntryFinding { combination: ["a"], allowances: [AllowanceFinding { name: "A\n", standing }] },
    ],
    deciding_faults: ["a"],
    repairs: [
      Repair {
        components: ["a"],
        verdict: :time_limited([left(none, 9)]),
        required_conditions: [],
      },
    ],
  }

  expect render("x", found).lines() == [
    "x: TIME LIMITED, 3 flights left",
    "  faults: a, b",
    "  deciding combination: a",
    "  a under A\u{FFFD}: 3 flights left",
    "  repair a: TIME LIMITED, 9 flights left",
  ]
}

test "a condition is named once, and its name can't add a line to the report" {
  name: Name = "dry\ny: UNRESTRICTED"
  rules = Tables(Draft {
    components: [Component { name: "probe" }],
    conditions: [name],
    entries: [entry(["probe"], [allow("A", conditions: [name, name])])],
  })

  expect answer(rules, case_at([fault("probe")], "18", 9, [name, name]))
    == ["x: UNRESTRICTED (requires dry\u{FFFD}y: UNRESTRICTED)"]
}
