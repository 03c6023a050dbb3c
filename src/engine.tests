fn part(name: Str, needs: List<Name> = []) -> Component { Component { name, needs } }

fn voted(name: Str, at_least: Int, sources: List<Name>) -> Function {
  Function { name, sources, at_least, essential: false }
}

// Everything is declared before what it depends on, so the order has to be worked out.
fn out_after(failed: List<Text>) -> List<Text> {
  components = [
    part("probe_a", ["channel_a"]),
    part("probe_b", ["channel_b"]),
    part("probe_c"),
    part("channel_a", ["power"]),
    part("channel_b", ["power"]),
    part("alternator"),
    part("battery"),
  ]
  functions = [
    voted("speed", 2, ["probe_a", "probe_b", "probe_c"]),
    voted("power", 1, ["alternator", "battery"]),
  ]
  Engine(components, functions).out(Set.of(failed)).keys().sorted()
}

test "nothing is out while nothing has failed" { expect out_after([]).is_empty() }

test "a channel takes its sensors with it" {
  expect out_after(["channel_a"]) == ["channel_a", "probe_a"]
}

test "a function is lost when too few of its sources work" {
  expect out_after(["probe_c"]) == ["probe_c"]
  expect out_after(["probe_c", "channel_b"]) == ["channel_b", "probe_b", "probe_c", "speed"]
}

test "a shared supply takes both channels with it" {
  expect out_after(["battery"]) == ["battery"]
  expect out_after(["battery", "alternator"])
    == ["alternator", "battery", "channel_a", "channel_b", "power", "probe_a", "probe_b", "speed"]
}

test "a mistaken description is refused" {
  a = part("a")
  expect Engine([a], [voted("a", 1, ["a"])]) fails EngineError.declared_twice("a")
  expect Engine([part("a", ["b"])], []) fails EngineError.unknown_input("a", "b")
  expect Engine([a], [voted("f", 2, ["a", "a"])]) fails EngineError.repeated_input("f", "a")
  expect Engine([a], [voted("f", each(-1, 0, 2), ["a"])]) fails EngineError.impossible_count("f")
  expect Engine([part("a", ["a"])], []) fails EngineError.circular(["a"])
  expect Engine([part("a", ["f"])], [voted("f", 1, ["a"])]) fails EngineError.circular(_)
}

test "an undeclared or repeated input is refused, wherever it is in the list" {
  var components: List<Component> = [part("a"), part("b"), part("c")], functions = List<Function>()
  var inputs: List<Name> = ["a", "b", "c"]
  extra = each("a", "b", "c", "typo")
  inputs.insert(each(0..=3), extra)
  if each(true, false) {
    components.push(part("x", inputs))
  } else {
    functions.push(voted("x", 1, inputs))
  }

  if extra == "typo" {
    expect Engine(components, functions) fails EngineError.unknown_input("x", "typo")
  } else {
    expect Engine(components, functions) fails EngineError.repeated_input("x", extra)
  }
}

test "each mistake has its own words" {
  (mistake, words) = each(
    (EngineError.declared_twice("a"), "a is declared twice"),
    (EngineError.unknown_input("a", "b"), "a depends on b, which isn't declared"),
    (EngineError.repeated_input("f", "a"), "f lists a twice"),
    (EngineError.impossible_count("f"), "f: at_least must be from 1 to the number of its sources"),
    (EngineError.circular(["a", "b"]), "these depend on each other in a circle: a, b"),
  )
  expect "{mistake}" == words
}
