import ./engine { Component, Name }
import ./helpers {
  allow, answer, case_at, entry, example_tables, fault, limited, probe_case, situation_after,
}
import ./tables { Allowance, Draft }

fn deciding(faults: List<Text>) -> List<Text> {
  deciding_faults(example_tables(), situation_after(faults.map(name => fault(name))))
}

fn suggested(faults: List<Text>) -> List<(Text, Verdict)> {
  repairs = suggest_repairs(example_tables(), situation_after(faults.map(name => fault(name))))
  repairs.map(repair => (repair.components.join(" "), repair.verdict))
}

test "nothing decides an unrestricted verdict, or improves it" {
  expect deciding(["recorder"]).is_empty() and suggested(["recorder"]).is_empty()
}

test "the deciding combination leaves out faults that make no difference" {
  expect deciding(["recorder", "t2_a", "p3_a"]) == ["p3_a"]
  expect deciding(["recorder", "t2_a", "p3_b"]) == ["p3_b", "t2_a"]
  expect deciding(["recorder", "t2_a", "sensor_supply"]) == ["sensor_supply", "t2_a"]
}

test "every single repair that helps is suggested, the best first" {
  expect suggested(["recorder", "t2_a", "p3_b"])
    == [("p3_b", limited("500")), ("t2_a", limited("250")), ("p3_b t2_a", :unrestricted)]
}

test "repairs that only help together are suggested together" {
  expect suggested(["fuel_valve", "air_data", "p3_a"])
    == [("air_data fuel_valve", limited("250")), ("air_data fuel_valve p3_a", :unrestricted)]
}

test "an unavoidable repair is paired with each one that completes it" {
  expect suggested(["fuel_valve", "t2_a", "t2_b"]) == [
    ("fuel_valve t2_a", limited("500")),
    ("fuel_valve t2_b", limited("500")),
    ("fuel_valve t2_a t2_b", :unrestricted),
  ]
}

test "two separate conflicts get one way out" {
  expect suggested(["t2_a", "t2_b", "p3_a", "p3_b"])
    == [("p3_a t2_a", limited("250")), ("p3_a p3_b t2_a t2_b", :unrestricted)]
}

test "a better repair comes first, though one that's neither better nor worse lies between" {
  allowances: List<Allowance> = [
    allow("F", flights: 10),
    allow("A", "100", 20, ["a"]),
    allow("B", "50", 40, ["b"]),
    allow("C", "100", 30, ["c"]),
  ]
  var draft = Draft {
    components: [Component { name: "probe" }],
    entries: [entry(["probe"], allowances)],
  }

  for name in ["a", "b", "c"] {
    draft.components.push(Component { name })
    draft.entries.push(entry([name], [allow(name)]))
  }

  expect answer(Tables(draft), probe_case(["a", "b", "c"], "0", 0)) == [
    "x: TIME LIMITED, 10 flights left",
    "deciding combination: a, b, c, probe",
    "repair probe: UNRESTRICTED",
    "repair c: TIME LIMITED, 10 flights left, or 100:00 hours and 30 flights left",
    "repair a: TIME LIMITED, 10 flights left, or 100:00 hours and 20 flights left",
    "repair b: TIME LIMITED, 10 flights left, or 50:00 hours and 40 flights left",
  ]
}

fn repairs_for_new_faults(rules: Tables, faults: [Text]) -> List<Text> {
  case = case_at(faults.map(name => fault(name)))
  answer(rules, case).filter(line => line.starts_with("repair "))
}

fn probes(count: Int) -> List<Text> { List.filled_by(count, i => "probe{i + 1}").sorted() }

// Each probe has both supplies as its backups, and all of them have just failed.
fn repairs_for_probes(count: Int, limit: Str?) -> List<Text> {
  supplies: List<Name> = ["supply_a", "supply_b"]
  names = probes(count).map(name => Name(name)) + supplies
  entries = names.map(name => {
    backups: List<Name> = if supplies.has(name) { [] } else { supplies }
    entry([name], [allow(name, limit, backups: backups)])
  })

  rules = Tables(Draft { components: names.map(name => Component { name }), entries })
  repairs_for_new_faults(rules, names)
}

test "two supplies are suggested before all the probes that they back up" {
  count = each(6, 10)
  all_probes = probes(count).join(" + ")
  expect repairs_for_probes(count, "100") == [
    "repair supply_a + supply_b: TIME LIMITED, 100:00 hours left",
    "repair {all_probes}: TIME LIMITED, 100:00 hours left",
    "repair {all_probes} + supply_a + supply_b: UNRESTRICTED",
  ]
  expect repairs_for_probes(count, none)
    == ["repair supply_a + supply_b: UNRESTRICTED", "repair {all_probes}: UNRESTRICTED"]
}

test "with more than 12 faults, no smaller set of repairs is looked for" {
  all_probes = probes(11).join(" + ")
  expect repairs_for_probes(11, "100") == [
    "repair {all_probes}: TIME LIMITED, 100:00 hours left",
    "repair {all_probes} + supply_a + supply_b: UNRESTRICTED",
  ]
}

test "two repairs are suggested before three that give the same time" {
  faults: List<Text> = ["channel_a", "p3_a", "sensor_supply", "t2_a", "t2_b"]
  expect repairs_for_new_faults(example_tables(), faults) == [
    "repair sensor_supply + t2_b: TIME LIMITED, 125:00 hours left",
    "repair channel_a + p3_a + t2_a: TIME LIMITED, 125:00 hours left",
    "repair channel_a + p3_a + sensor_supply + t2_a + t2_b: UNRESTRICTED",
  ]
}

test "a smallest way to do better isn't added if the one to unrestricted is as small" {
  (spares, supplies): (List<Name>, List<Name>) = (["spare_a", "spare_b"], ["supply_a", "supply_b"])
  var entries = (spares + supplies).map(name => entry([name], [allow(name)]))
  for name in probes(3) {
    on_supplies = allow("{name} on supplies", backups: supplies)
    on_spares = allow("{name} on spares", "100", backups: spares)
    entries.push(entry([name], [on_supplies, on_spares]))
  }

  names = entries.map(each => each.combination[0])
  rules = Tables(Draft { components: names.map(name => Component { name }), entries })
  expect repairs_for_new_faults(rules, names)
    == ["repair supply_a + supply_b: UNRESTRICTED", "repair probe1 + probe2 + probe3: UNRESTRICTED"]
}
