// These tests run the real main on a simulated machine.
import json
import server/scenarios { CommandResult, run_command, start_command, write_file }
import ./helpers { tables_json }

const cases_json: [u8] = embed "../examples/cases.json"
const example_report: [u8] = embed "../examples/report.txt"
const example_survey: [u8] = embed "../examples/survey.txt"

fn with_tool(scene: fn()) {
  scenarios.run(main, autostart: false, () => {
    write_file("tables", tables_json)
    write_file("cases", cases_json)
    scene()
  })
}

// Judges one case, in which the components fail on a new engine.
fn run_case(name: Str, faults: [Str], hours: Str, flights: Int) -> CommandResult {
  events = faults.map(component => {
    `{"event": "fault", "hours": "0", "flights": 0, "component": ` + "\"{component}\"}"
  })

  now = "\{\"hours\": \"{hours}\", \"flights\": {flights}}"
  write_file(
    "case",
    "[\{\"name\": \"{name}\", \"history\": [{events.join(",")}], \"now\": {now}, "
      + `"conditions": ["not_etops"]}]`,
  )
  run_command("tables case")
}

test "the example cases" with scenarios {
  with_tool(() => {
    expect run_command("tables cases") == CommandResult { stdout: example_report.utf8_lossy() }
  })
}

test "the report says which limit or entry forbids dispatch" with scenarios {
  with_tool(() => {
    expect run_case("x", ["alternator"], "20:00", 1).stdout.contains("ALT: no time left\n")
    expect run_case("x", ["alternator"], "21:01", 1).stdout.contains("ALT: overrun by 1:01\n")
    expect run_case("x", ["alternator"], "1:00", 6).stdout.contains("ALT: no flights left\n")
    expect run_case("x", ["alternator", "channel_a"], "0", 0).stdout
      .contains("  alternator + channel_a: forbidden by the tables\n")
  })
}

test "a name can't add a line to the report" with scenarios {
  with_tool(() => {
    expect run_case(`a\nb`, [], "0", 0) == CommandResult { stdout: "a\u{FFFD}b: UNRESTRICTED\n" }
  })
}

test "a mistake in the input gives no verdicts" with scenarios {
  with_tool(() => {
    expect run_case("x", ["t3_a"], "0", 0) == CommandResult {
      exit_code: 1,
      stderr: "dispatch: in case x: t3_a isn't a declared component\n",
    }

    expect run_command("cases cases")
      == CommandResult { exit_code: 1, stderr: "dispatch: in the tables: must be an object\n" }
    expect run_command("tables tables").exit_code == 1
    expect run_command("tables x")
      == CommandResult { exit_code: 2, stderr: "dispatch: \"x\": no such file or folder\n" }
  })
}

test "a mistake in the last case withholds the verdicts of those before it" with scenarios {
  (sound, mistaken, words) = each(
    (
      `"repair", "component": "t2_b"`,
      `"repair", "component": "t2_a"`,
      "t2_a is repaired, but it hadn't failed",
    ),
    (
      `"now": {"hours": "61:05"`,
      `"now": {"hours": "61:04"`,
      "hours 61:04, flights 24 is less than an earlier reading",
    ),
  )
  with_tool(() => {
    write_file("cases", cases_json.replace(sound, mistaken))
    expect run_command("tables cases")
      == CommandResult { exit_code: 1, stderr: "dispatch: in case Wrong repair: {words}\n" }
  })
}

fn event_json(kind: Str, component: Str, other: Str?, hours: Str, flights: Int) -> Text {
  var fields = json.object().put("event", kind).put("component", component)
  if other is some(name) { fields = fields.put("with", name) }
  fields.put("hours", hours).put("flights", flights).finish()
}

fn fault(component: Str, hours: Str, flights: Int) -> Text {
  event_json("fault", component, none, hours, flights)
}

// Tries the swap with each of its names first.
fn swap_of(one: Str, other: Str, hours: Str, flights: Int) -> Text {
  (first, second) = each((one, other), (other, one))
  event_json("swap", first, second, hours, flights)
}

fn run_history(
  events: [Text],
  hours: Str,
  flights: Int,
  met: [Text] = [],
  next_flight: Str = "0:01",
) -> CommandResult {
  now = json.object().put("hours", hours).put("flights", flights).finish()
  write_file(
    "case",
    "[\{\"name\": \"Swapped\", \"history\": [{events.join(",")}], \"now\": {now}, "
      + "\"conditions\": {json.encode(met)}, \"next_flight\": \"{next_flight}\"}]",
  )
  run_command("tables case")
}

test "an allowance with no flights left doesn't offer time for a shorter one" with scenarios {
  (hours, flights, reason) = each(
    ("318:20", 99, "no flights left"),
    ("318:20", 96, "no flights left"),
    ("319:59", 96, "no flights left"),
    ("318:20", 95, "only 1:40 left for the next flight"),
    ("320:00", 99, "no time left"),
    ("321:00", 99, "overrun by 1:00"),
  )
  events = [fault("alternator", "300:00", 90)]
  with_tool(() => {
    lines = run_history(events, hours, flights, ["not_etops"], "2:15").stdout.lines()
    expect lines[0] == "Swapped: FORBIDDEN" and lines.has("  alternator under ALT: {reason}")
  })
}

fn probe_swapped() -> List<Text> {
  [fault("t2_a", "1000:10", 400), swap_of("t2_a", "t2_b", "1000:10", 400)]
}

test "a moved fault is reported by its new position" with scenarios {
  events = probe_swapped()
  with_tool(() => {
    expect run_history(events, "1030:00", 412) == CommandResult {
      stdout: """
        Swapped: TIME LIMITED, 470:10 hours left
          faults: t2_b
          deciding combination: t2_b
          t2_b under T2-B: 470:10 hours left
          t2_b under T2-B-AIR: condition no_icing isn't met
          repair t2_b: UNRESTRICTED

        """,
    }
  })
}

test "a moved fault is repaired in its new position" with scenarios {
  events = probe_swapped()
  with_tool(() => {
    expect run_history(
      events + [event_json("repair", "t2_b", none, "1030:00", 412)],
      "1030:00",
      412,
    ) == CommandResult { stdout: "Swapped: UNRESTRICTED\n" }
    expect run_history(
      events + [event_json("repair", "t2_a", none, "1030:00", 412)],
      "1030:00",
      412,
    )
      == CommandResult {
        exit_code: 1,
        stderr: "dispatch: in case Swapped: t2_a is repaired, but it hadn't failed\n",
      }
  })
}

test "a moved fault needs an entry for its new position, and puts out what needs it"
    with scenarios {
  events = [fault("channel_a", "200:00", 80), swap_of("channel_a", "channel_b", "200:00", 80)]
  with_tool(() => {
    lines = run_history(events, "210:00", 84).stdout.lines()
    expect lines[0] == "Swapped: FORBIDDEN" and lines.has("  faults: channel_b")
    expect lines.has("  components lost with them: p3_b, t2_b")
    expect lines.has("  no allowance listed: channel_b")
  })
}

test "a moved fault joins the combinations of its new position" with scenarios {
  faults = [fault("t2_a", "500:00", 200), fault("p3_a", "500:00", 200)]
  swapped = swap_of("p3_a", "p3_b", "500:00", 200)
  with_tool(() => {
    lines = run_history(faults + [swapped], "520:00", 208).stdout.lines()
    expect lines[0] == "Swapped: TIME LIMITED, 130:00 hours left"
    expect lines.has("  faults: p3_b, t2_a")
    expect lines.has("  t2_a + p3_b under CROSSED: 130:00 hours left")
    expect run_history(faults, "520:00", 208).stdout.lines()[0]
      == "Swapped: TIME LIMITED, 230:00 hours left"
  })
}

test "a combination that a swap brings about is timed from its members' clocks" with scenarios {
  faults = [fault("t2_a", "1000:00", 400), fault("p3_a", "1000:00", 400)]
  swapped = swap_of("p3_a", "p3_b", "1200:00", 480)
  with_tool(() => {
    lines = run_history(faults + [swapped], "1200:00", 480).stdout.lines()
    expect lines.has("  t2_a + p3_b under CROSSED: overrun by 50:00")
  })
}

test "swapping sound parts changes nothing, even if one of them is out" with scenarios {
  supply = fault("sensor_supply", "2000:00", 800)
  swapped = swap_of("t2_a", "t2_b", "2040:30", 817)
  with_tool(() => {
    ran = run_history([supply, swapped], "2041:00", 818)
    expect ran == run_history([supply], "2041:00", 818)

    lines = ran.stdout.lines()
    expect lines[0] == "Swapped: TIME LIMITED, 84:00 hours left"
    expect lines.has("  faults: sensor_supply")
      and lines.has("  t2_b under T2-B: 459:00 hours left")
  })
}

test "swapping two failed parts leaves both failed" with scenarios {
  faults = [fault("t2_a", "1000:00", 400), fault("t2_b", "1000:00", 400)]
  swapped = swap_of("t2_a", "t2_b", "1010:00", 404)
  with_tool(() => {
    expect run_history(faults + [swapped], "1012:00", 405, ["no_icing"]).stdout.lines()[..2] == [
      "Swapped: TIME LIMITED, 38:00 hours and 15 flights left (requires no_icing)",
      "  faults: t2_a, t2_b",
    ]
  })
}

test "a swap just before a limit wins no time" with scenarios {
  events = [fault("t2_a", "1000:00", 400), swap_of("t2_a", "t2_b", "1499:00", 600)]
  (now, words) = each(("1499:59", "TIME LIMITED, 0:01 hours left"), ("1500:00", "FORBIDDEN"))
  with_tool(() => {
    expect run_history(events, now, 601).stdout.lines()[0] == "Swapped: {words}"
  })
}

test "a fault that doesn't follow its part keeps its clock, if it shows before the next flight"
    with scenarios {
  (hours, flights, words, standing) = each(
    ("1490:10", 596, "FORBIDDEN", "overrun by 10:00"),
    ("1492:00", 597, "TIME LIMITED, 482:00 hours left", "482:00 hours left"),
  )
  events = [
    fault("t2_a", "1000:00", 400),
    swap_of("t2_a", "t2_b", "1490:00", 596),
    event_json("repair", "t2_b", none, hours, flights),
    fault("t2_a", hours, flights),
  ]
  with_tool(() => {
    lines = run_history(events, "1510:00", 600).stdout.lines()
    expect lines[0] == "Swapped: {words}" and lines.has("  t2_a under T2-A: {standing}")
  })
}

test "a position keeps its clock after a swap whatever puts it out, but not after a repair alone"
    with scenarios {
  (failed, channel) = (fault("t2_a", "1000:00", 400), fault("channel_a", "1490:10", 596))
  swapped = [
    failed,
    swap_of("t2_a", "t2_b", "1490:00", 596),
    event_json("repair", "t2_b", none, "1490:00", 596),
    channel,
  ]
  repaired = [failed, event_json("repair", "t2_a", none, "1490:00", 596), channel]
  with_tool(() => {
    lines = run_history(swapped, "1495:00", 598).stdout.lines()
    expect lines[0] == "Swapped: TIME LIMITED, 5:00 hours left"
    expect lines.has("  t2_a under T2-A: 5:00 hours left")
    expect run_history(repaired, "1495:00", 598).stdout.lines()[0]
      == "Swapped: TIME LIMITED, 120:10 hours left"
  })
}

test "a mistaken swap gives no verdicts" with scenarios {
  needless = `a fault or a repair of t2_a can't have a "with"`
  (event, words) = each(
    (event_json("swap", "t2_a", none, "100:00", 40), `t2_a is swapped, but there's no "with"`),
    (event_json("fault", "t2_a", "t2_b", "100:00", 40), needless),
    (event_json("repair", "t2_a", "t2_b", "100:00", 40), needless),
    (event_json("swap", "t2_a", "t2_c", "100:00", 40), "t2_c isn't a declared component"),
    (event_json("swap", "t2_a", "power", "100:00", 40), "power isn't a declared component"),
    (event_json("swap", "t2_a", "t2_a", "100:00", 40), "t2_a is swapped with itself"),
    (
      event_json("swap", "t2_a", "t2_b", "99:59", 40),
      "hours 99:59, flights 40 is less than an earlier reading",
    ),
  )
  with_tool(() => {
    expect run_history([fault("t2_a", "100:00", 40), event], "101:00", 41)
      == CommandResult { exit_code: 1, stderr: "dispatch: in case Swapped: {words}\n" }
  })
}

test "damaged input is judged or refused, and never causes a panic" (
  in_tables: Bool,
  position: u16,
  new_byte: u8?,
) with scenarios {
  var input = if in_tables { copy tables_json } else { copy cases_json }
  index = Int(position) % input.size
  if new_byte is some(byte) { input[index] = byte } else { _ = input.remove(index) }
  with_tool(() => {
    write_file(if in_tables { "tables" } else { "cases" }, input)
    ran = run_command("tables cases")
    expect ran.exit_code == if ran.stdout.is_empty() { 1 } else { 0 }
  })
}

test "a reader that goes away ends the tool with 141" with scenarios {
  with_tool(() => {
    process = start_command("tables cases")
    process.close_output()
    expect process.wait_for_exit(1m) == 141
  })
}

test "the example survey" with scenarios {
  with_tool(() => {
    ran = run_command("tables --survey 3 --met no_icing --met not_etops")
    expect ran == CommandResult { stdout: example_survey.utf8_lossy() }

    lines = ran.stdout.lines()
    sets = lines.filter(line => not line.starts_with(" ") and line.contains(" + "))
    expect lines.size == 45 and sets.size == 9 and sets.all(line => line.count(" + ") == 1)
    expect sets.filter(line => not line.ends_with("FORBIDDEN")) == [
      "channel_a + t2_b: TIME LIMITED, 50:00 hours and 20 flights left (requires no_icing)",
      "p3_b + t2_a: TIME LIMITED, 150:00 hours left",
      "t2_a + t2_b: TIME LIMITED, 50:00 hours and 20 flights left (requires no_icing)",
    ]
    expect ran.stdout.contains(
      "sensor_supply + t2_a: FORBIDDEN\n  sensor_supply under SUPPLY: backup t2_a is out\nt2_a + "
    )
    expect lines[44] == "out with no entry: cross_check, as with channel_a"
  })
}

test "a survey meets just the conditions that are named" with scenarios {
  (options, counts) = each(
    ("", "6 time limited, 5 forbidden"),
    (" --met no_icing", "6 time limited, 5 forbidden"),
    (" --met not_etops --met no_icing --met not_etops", "7 time limited, 4 forbidden"),
  )
  with_tool(() => {
    ran = run_command("tables --survey 1{options}")
    expect ran.exit_code == 0 and ran.stdout.lines()[0] == "sets of 1: 1 unrestricted, {counts}"
  })
}

test "a survey that's refused prints nothing but the reason" with scenarios {
  (arguments, words) = each(
    ("cases --survey 1", "in the tables: must be an object"),
    ("tables --survey 1 --met dry", "in the survey: dry isn't a declared condition"),
    ("tables --survey 1 --met=", "in the survey:  isn't a declared condition"),
    ("many --survey 3", "in the survey: there are more sets than the limit of 5,000,000"),
  )
  components = List.filled_by(311, i => "\{\"name\": \"c{i}\"}")
  with_tool(() => {
    write_file("many", "\{\"components\": [{components.join(",")}], \"entries\": []}")
    expect run_command(arguments) == CommandResult { exit_code: 1, stderr: "dispatch: {words}\n" }
  })
}

test "it takes either cases, or a survey of 1 to 4 with its conditions" with scenarios {
  (arguments, words) = each(
    ("tables --survey 0", "must be from 1 to 4"),
    ("tables --survey 5", "must be from 1 to 4"),
    ("tables --survey two", "has to be an integer"),
    ("tables cases --survey 2", "either CASES or --survey"),
    ("tables", "either CASES or --survey"),
    ("tables --met no_icing", "either CASES or --survey"),
    ("tables cases --met no_icing", "--met is only for --survey"),
  )
  with_tool(() => {
    ran = run_command(arguments)
    expect ran.exit_code == 2 and ran.stdout.is_empty() and ran.stderr.contains(words)
  })
}
