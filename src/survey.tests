import /dispatch { assess }
import ./engine { Component, Function, Name }
import ./report
import ./helpers { allow, case_at, entry, example_tables, fault }
import ./tables { Draft, Entry }

test "every set is counted, by its size and its verdict" {
  expect Survey.of(example_tables(), 3, ["no_icing", "not_etops"]).counts == [
    Tally { size: 1, unrestricted: 1, time_limited: 7, forbidden: 4 },
    Tally { size: 2, time_limited: 22, forbidden: 44 },
    Tally { size: 3, time_limited: 28, forbidden: 192 },
  ]
}

fn with_components(count: Size) -> Tables {
  Tables(Draft { components: List.filled_by(count, i => Component { name: "c{i}" }), entries: [] })
}

test "a size with no sets is counted too" {
  expect Survey.of(with_components(0), 1, []).counts == [Tally { size: 1 }]
  expect Survey.of(with_components(1), 3, []).counts
    == [Tally { size: 1, forbidden: 1 }, Tally { size: 2 }, Tally { size: 3 }]
}

test "a size outside 1 to 4 is refused" {
  size = each(Int.min_value(), -1, 0, 5, Int.max_value())
  expect Survey.of(example_tables(), size, []) fails SurveyError.size_out_of_range(_)
}

test "an undeclared condition is refused" {
  expect Survey.of(example_tables(), 1, [
    "no_icing",
    each("dry", "", "t2_a"),
  ]) fails TablesError.unknown_condition(_)
}

test "one more component than fits in 5,000,000 sets is refused" {
  (most, largest) = each((3161, 2), (310, 3), (105, 4))
  expect not has_more_sets(most, largest, max_sets)
  expect Survey.of(with_components(most + 1), largest, []) fails SurveyError.too_many_sets
}

fn draft_of(components: List<Name>, entries: List<Entry>) -> Draft {
  Draft {
    components: components.map(name => Component { name }),
    conditions: ["no_icing", "not_etops"],
    entries,
  }
}

fn printed(draft: Draft, largest: Int, met: [Text] = []) -> List<Text> {
  text = report.render_survey(Survey.of(Tables(draft), largest, met))
  text.lines().map(line => "{line}")
}

fn backup_or_condition() -> Draft {
  draft_of(
    ["a", "b"],
    [
      entry(
        ["a"],
        [allow("A1", "100", backups: ["b"]), allow("A2", "100", conditions: ["no_icing"])],
      ),
      entry(["b"], [allow("B")]),
    ],
  )
}

test "a pair is listed for its condition alone" {
  expect printed(backup_or_condition(), 2, ["no_icing"]) == [
    "sets of 1: 1 unrestricted, 1 time limited, 0 forbidden",
    "sets of 2: 0 unrestricted, 1 time limited, 0 forbidden",
    "a: TIME LIMITED, 100:00 hours left",
    "b: UNRESTRICTED",
    "a + b: TIME LIMITED, 100:00 hours left (requires no_icing)",
  ]
}

test "a pair isn't listed if the conditions already named would do, though it would name another" {
  // `a` needs not_etops for its 500 hours, but `b` cuts those to 100, for which no_icing would do.
  draft = draft_of(
    ["a", "b"],
    [
      entry(
        ["a"],
        [
          allow("A1", "500", conditions: ["not_etops"]),
          allow("A2", "100", conditions: ["no_icing"]),
        ],
      ),
      entry(["b"], [allow("B", "100")]),
    ],
  )
  met: List<Name> = ["no_icing", "not_etops"]
  pair = case_at([fault("a"), fault("b")], conditions: met)
  expect assess(Tables(draft), pair).required_conditions == ["no_icing"]
  expect printed(draft, 2, met)[2..] == [
    "a: TIME LIMITED, 500:00 hours left (requires not_etops)",
    "b: TIME LIMITED, 100:00 hours left",
  ]
}

test "a pair is listed only if it loses a choice that its faults share" {
  (backups, added): (List<Name>, List<Text>) =
    each(([], []), (["b"], ["a + b: TIME LIMITED, 100:00 hours and 10 flights left"]))
  draft = draft_of(
    ["a", "b"],
    [
      entry(["a"], [allow("H", "500", backups: backups), allow("F", flights: 10)]),
      entry(["b"], [allow("B", "100", 40)]),
    ],
  )
  expect printed(draft, 2)
    == [
      "sets of 1: 0 unrestricted, 2 time limited, 0 forbidden",
      "sets of 2: 0 unrestricted, 1 time limited, 0 forbidden",
      "a: TIME LIMITED, 10 flights left, or 500:00 hours left",
      "b: TIME LIMITED, 100:00 hours and 40 flights left",
    ] + added
}

test "a larger set is listed with the limits and conditions of each entry within it" {
  names: List<Name> = ["a", "b", "c", "d"]
  combinations: List<Entry> = [
    entry(["a", "b", "c"], [allow("THREE", "20", conditions: ["no_icing"])]),
    entry(names, [allow("FOUR", flights: 3, conditions: ["not_etops"])]),
  ]
  draft = draft_of(names, names.map(name => entry([name], [allow(name)])) + combinations)
  expect printed(draft, 4, ["no_icing", "not_etops"])[4..] == [
    "a: UNRESTRICTED",
    "b: UNRESTRICTED",
    "c: UNRESTRICTED",
    "d: UNRESTRICTED",
    "a + b + c: TIME LIMITED, 20:00 hours left (requires no_icing)",
    "a + b + c + d: TIME LIMITED, 20:00 hours and 3 flights left (requires no_icing, not_etops)",
  ]
}

test "names are sorted by their bytes" {
  listed = Survey.of(Tables(draft_of(["b", "a2", "B", "a10"], [])), 1, []).listed
  expect listed.map(set => set.faults) == [["B"], ["a10"], ["a2"], ["b"]]
}

fn probe_and_spare() -> Draft {
  Draft {
    components: [
      Component { name: "probe" },
      Component { name: "supply" },
      Component { name: "spare", needs: ["supply"] },
    ],
    functions: [Function { name: "sensing", sources: ["probe", "spare"], essential: true }],
    entries: [
      entry(["probe"], [allow("P", "500", backups: ["spare"])]),
      entry(["spare"], [allow("S", "500", backups: ["probe"])]),
      entry(["supply"], [allow("V", "125")]),
    ],
  }
}

test "a forbidden set has its reasons, and no larger set that holds it is listed" {
  expect printed(probe_and_spare(), 3) == [
    "sets of 1: 0 unrestricted, 3 time limited, 0 forbidden",
    "sets of 2: 0 unrestricted, 1 time limited, 2 forbidden",
    "sets of 3: 0 unrestricted, 0 time limited, 1 forbidden",
    "probe: TIME LIMITED, 500:00 hours left",
    "spare: TIME LIMITED, 500:00 hours left",
    "supply: TIME LIMITED, 125:00 hours left",
    "probe + spare: FORBIDDEN",
    "  essential functions lost: sensing",
    "  probe under P: backup spare is out",
    "  spare under S: backup probe is out",
    "probe + supply: FORBIDDEN",
    "  essential functions lost: sensing",
    "  probe under P: backup spare is out",
    "  spare under S: backup probe is out",
  ]
}

test "every kind of reason is given, in a report's order" {
  var draft = draft_of(
    ["a"],
    [
      entry(["z", "a"], []),
      entry(["z"], [allow("Z1", "0"), allow("Z2")]),
      entry(["y"], [allow("Y1", "0"), allow("Y2", flights: 0)]),
    ],
  )
  for name in ["z", "y"] {
    draft.functions.push(Function { name, sources: ["a"], essential: true })
  }

  expect printed(draft, 1)[1..] == [
    "a: FORBIDDEN",
    "  essential functions lost: y, z",
    "  no allowance listed: a",
    "  z + a: forbidden by the tables",
    "  y under Y1: no time left",
    "  y under Y2: no flights left",
    "unused allowance: Z1",
    "unused allowance: Z2",
    "unused allowance: Y1",
    "unused allowance: Y2",
  ]
}

test "a component with no entry forbids dispatch, yet may be carried dead with its supply" {
  var draft = probe_and_spare()
  draft.entries.retain(each => each.combination != ["spare"])
  expect printed(draft, 1) == [
    "sets of 1: 0 unrestricted, 2 time limited, 1 forbidden",
    "probe: TIME LIMITED, 500:00 hours left",
    "spare: FORBIDDEN",
    "  no allowance listed: spare",
    "supply: TIME LIMITED, 125:00 hours left",
    "out with no entry: spare, as with supply",
  ]
}

test "an allowance whose condition isn't met is unused" {
  expect printed(backup_or_condition(), 2) == [
    "sets of 1: 1 unrestricted, 1 time limited, 0 forbidden",
    "sets of 2: 0 unrestricted, 0 time limited, 1 forbidden",
    "a: TIME LIMITED, 100:00 hours left",
    "b: UNRESTRICTED",
    "a + b: FORBIDDEN",
    "  a under A1: backup b is out",
    "  a under A2: condition no_icing isn't met",
    "unused allowance: A2",
  ]
}

test "sets that aren't listed still show what can be out, and larger ones use more allowances" {
  var draft = draft_of(
    ["a", "b", "c"],
    [
      entry(["a"], [allow("A"), allow("SELF", backups: ["a"])]),
      entry(["b"], [allow("B")]),
      entry(["c"], [allow("C")]),
      entry(["a", "b", "c"], [allow("T", "20")]),
    ],
  )
  draft.functions = [
    Function { name: "vote", sources: ["a", "b", "c"], at_least: 2, essential: false },
  ]
  lines = printed(draft, 4)
  expect lines == [
    "sets of 1: 3 unrestricted, 0 time limited, 0 forbidden",
    "sets of 2: 3 unrestricted, 0 time limited, 0 forbidden",
    "sets of 3: 0 unrestricted, 1 time limited, 0 forbidden",
    "sets of 4: 0 unrestricted, 0 time limited, 0 forbidden",
    "a: UNRESTRICTED",
    "b: UNRESTRICTED",
    "c: UNRESTRICTED",
    "a + b + c: TIME LIMITED, 20:00 hours left",
    "out with no entry: vote, as with a + b",
    "unused allowance: SELF",
  ]
  expect printed(draft, 2) == lines[..2] + lines[4..7] + lines[8..] + ["unused allowance: T"]
}

test "no name can add a line to a survey" {
  draft = Draft {
    components: [Component { name: "a\n" }, Component { name: "b\r", needs: ["a\n"] }],
    conditions: ["c\n"],
    entries: [entry(["a\n"], [allow("A", conditions: ["c\n"]), allow("B\n", "0")])],
  }

  expect printed(draft, 1, ["c\n"])[1..] == [
    "a\u{FFFD}: UNRESTRICTED (requires c\u{FFFD})",
    "b\u{FFFD}: FORBIDDEN",
    "  no allowance listed: b\u{FFFD}",
    "out with no entry: b\u{FFFD}, as with a\u{FFFD}",
    "unused allowance: B\u{FFFD}",
  ]
}
