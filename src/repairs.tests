import ./helpers { example_tables, fault, limited, situation_after }

fn deciding(faults: List<Text>) -> List<Text> {
  deciding_faults(example_tables(), situation_after(faults.map(name => fault(name))))
}

fn suggested(faults: List<Text>) -> List<(Text, Verdict)> {
  repairs = suggest_repairs(example_tables(), situation_after(faults.map(name => fault(name))))
  repairs.map(repair => (repair.components.join(" "), repair.verdict))
}

test "nothing decides an unrestricted verdict, or improves it" {
  expect deciding(["recorder"]).is_empty() and suggested(["recorder"]).is_empty()
}

test "the deciding combination leaves out faults that make no difference" {
  expect deciding(["recorder", "t2_a", "p3_a"]) == ["p3_a"]
  expect deciding(["recorder", "t2_a", "p3_b"]) == ["p3_b", "t2_a"]
  expect deciding(["recorder", "t2_a", "sensor_supply"]) == ["sensor_supply", "t2_a"]
}

test "every single repair that helps is suggested, the best first" {
  expect suggested(["recorder", "t2_a", "p3_b"])
    == [("p3_b", limited("500")), ("t2_a", limited("250")), ("p3_b t2_a", :unrestricted)]
}

test "repairs that only help together are suggested together" {
  expect suggested(["fuel_valve", "air_data", "p3_a"])
    == [("air_data fuel_valve", limited("250")), ("air_data fuel_valve p3_a", :unrestricted)]
}

test "an unavoidable repair is paired with each one that completes it" {
  expect suggested(["fuel_valve", "t2_a", "t2_b"]) == [
    ("fuel_valve t2_a", limited("500")),
    ("fuel_valve t2_b", limited("500")),
    ("fuel_valve t2_a t2_b", :unrestricted),
  ]
}

test "two separate conflicts get one way out" {
  expect suggested(["t2_a", "t2_b", "p3_a", "p3_b"])
    == [("p3_a t2_a", limited("250")), ("p3_a p3_b t2_a t2_b", :unrestricted)]
}
