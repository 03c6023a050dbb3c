// These tests run the real main on a simulated machine.
import json
import server/scenarios { CommandResult, run_command, start_command, write_file }
import /dispatch { Case, Event }
import ./helpers { case_at, fault, hours_of, repair, swap_of, tables_json }

const cases_json: [u8] = embed "../examples/cases.json"
const example_report: [u8] = embed "../examples/report.txt"
const example_survey: [u8] = embed "../examples/survey.txt"

fn with_tool(scene: fn()) {
  scenarios.run(main, autostart: false, () => {
    write_file("tables", tables_json)
    write_file("cases", cases_json)
    scene()
  })
}

fn event_json(event: Event) -> Text {
  var fields = json.object().put("event", event.event.name).put("component", event.component)
  if event.with is some(other) { fields = fields.put("with", other) }
  fields.put("hours", "{event.hours}").put("flights", event.flights).finish()
}

// The fields are spelled out, since `json.encode` would follow a change to the format unnoticed.
fn case_json(case: Case) -> Text {
  events = case.history.map(event => event_json(event)).join(", ")
  now = json.object().put("hours", "{case.now.hours}").put("flights", case.now.flights).finish()
  "\{\"name\": {json.quote(case.name)}, \"history\": [{events}], \"now\": {now}, "
    + "\"conditions\": {json.encode(case.conditions)}, \"next_flight\": \"{case.next_flight}\"}"
}

// Judges the cases against the example tables.
fn run_cases(cases: [Case]) -> CommandResult {
  write_file("given", "[{cases.map(case => case_json(case)).join(", ")}]")
  run_command("tables given")
}

fn report_lines(case: Case) -> List<Text> { run_cases([case]).stdout.lines().map(line => "{line}") }

test "the example cases" with scenarios {
  with_tool(() => {
    expect run_command("tables cases") == CommandResult { stdout: example_report.utf8_lossy() }
  })
}

test "the report says which limit or entry forbids dispatch" with scenarios {
  (faults, hours, flights, reason): (List<Text>, Str, Int, Str) = each(
    (["alternator"], "20:00", 1, "alternator under ALT: no time left"),
    (["alternator"], "21:01", 1, "alternator under ALT: overrun by 1:01"),
    (["alternator"], "1:00", 6, "alternator under ALT: no flights left"),
    (["alternator", "channel_a"], "0", 0, "alternator + channel_a: forbidden by the tables"),
  )
  case = case_at(faults.map(name => fault(name)), hours, flights, ["not_etops"])
  with_tool(() => { expect report_lines(case).has("  {reason}") })
}

test "an overrun in the past isn't reported" with scenarios {
  events = [fault("t2_a"), repair("t2_a", "600:00", 240), fault("t2_a", "700:00", 280)]
  with_tool(() => {
    lines = report_lines(case_at(events, "710:00", 284))
    expect lines[0] == "x: TIME LIMITED, 490:00 hours left"
    expect not lines.any(line => line.contains("overrun"))
  })
}

test "cases may share a name, and are reported in order with a blank line between" with scenarios {
  cases = [case_at([fault("fuel_valve")]), case_at([])].map(case => Case { ..case, name: "E1" })
  with_tool(() => {
    expect run_cases(cases) == CommandResult {
      stdout: """
        E1: FORBIDDEN
          faults: fuel_valve
          deciding combination: fuel_valve
          no allowance listed: fuel_valve
          repair fuel_valve: UNRESTRICTED

        E1: UNRESTRICTED

        """,
    }
  })
}

test "an empty list of cases prints nothing" with scenarios {
  with_tool(() => {
    expect run_cases([]) == CommandResult { exit_code: 0, stdout: "" }
  })
}

test "a name can't add a line to the report" with scenarios {
  with_tool(() => {
    expect run_cases([Case { ..case_at([]), name: "a\nb" }])
      == CommandResult { stdout: "a\u{FFFD}b: UNRESTRICTED\n" }
  })
}

test "a mistake in the input gives no verdicts" with scenarios {
  with_tool(() => {
    expect run_cases([case_at([fault("t3_a")])]) == CommandResult {
      exit_code: 1,
      stderr: "dispatch: in case x: t3_a isn't a declared component\n",
    }

    expect run_command("cases cases")
      == CommandResult { exit_code: 1, stderr: "dispatch: in the tables: must be an object\n" }
    expect run_command("tables tables").exit_code == 1
    expect run_command("tables x")
      == CommandResult { exit_code: 2, stderr: "dispatch: \"x\": no such file or folder\n" }
  })
}

test "a mistake in the last case withholds the verdicts of those before it" with scenarios {
  (sound, mistaken, words) = each(
    (
      `"repair", "component": "t2_b"`,
      `"repair", "component": "t2_a"`,
      "t2_a is repaired, but it hadn't failed",
    ),
    (
      `"now": {"hours": "61:05"`,
      `"now": {"hours": "61:04"`,
      "hours 61:04, flights 24 is less than an earlier reading",
    ),
  )
  with_tool(() => {
    write_file("cases", cases_json.replace(sound, mistaken))
    expect run_command("tables cases")
      == CommandResult { exit_code: 1, stderr: "dispatch: in case Wrong repair: {words}\n" }
  })
}

test "an allowance with no flights left doesn't offer time for a shorter one" with scenarios {
  (hours, flights, reason) = each(
    ("318:20", 99, "no flights left"),
    ("318:20", 96, "no flights left"),
    ("319:59", 96, "no flights left"),
    ("318:20", 95, "only 1:40 left for the next flight"),
    ("320:00", 99, "no time left"),
    ("321:00", 99, "overrun by 1:00"),
  )
  case = Case {
    ..case_at([fault("alternator", "300:00", 90)], hours, flights, ["not_etops"]),
    next_flight: hours_of("2:15"),
  }

  with_tool(() => {
    lines = report_lines(case)
    expect lines[0] == "x: FORBIDDEN" and lines.has("  alternator under ALT: {reason}")
  })
}

fn probe_swapped() -> List<Event> {
  [fault("t2_a", "1000:10", 400), swap_of("t2_a", "t2_b", "1000:10", 400)]
}

test "a moved fault is reported by its new position" with scenarios {
  events = probe_swapped()
  with_tool(() => {
    expect run_cases([case_at(events, "1030:00", 412)]) == CommandResult {
      stdout: """
        x: TIME LIMITED, 470:10 hours left
          faults: t2_b
          deciding combination: t2_b
          t2_b under T2-B: 470:10 hours left
          t2_b under T2-B-AIR: condition no_icing isn't met
          repair t2_b: UNRESTRICTED

        """,
    }
  })
}

test "a moved fault is repaired in its new position" with scenarios {
  events = probe_swapped()
  in_new = case_at(events + [repair("t2_b", "1030:00", 412)], "1030:00", 412)
  in_old = case_at(events + [repair("t2_a", "1030:00", 412)], "1030:00", 412)
  with_tool(() => {
    expect run_cases([in_new]) == CommandResult { stdout: "x: UNRESTRICTED\n" }
    expect run_cases([in_old]) == CommandResult {
      exit_code: 1,
      stderr: "dispatch: in case x: t2_a is repaired, but it hadn't failed\n",
    }
  })
}

test "a moved fault needs an entry for its new position, and puts out what needs it"
    with scenarios {
  events = [fault("channel_a", "200:00", 80), swap_of("channel_a", "channel_b", "200:00", 80)]
  with_tool(() => {
    lines = report_lines(case_at(events, "210:00", 84))
    expect lines[0] == "x: FORBIDDEN" and lines.has("  faults: channel_b")
    expect lines.has("  components lost with them: p3_b, t2_b")
    expect lines.has("  no allowance listed: channel_b")
  })
}

test "a moved fault joins the combinations of its new position" with scenarios {
  faults = [fault("t2_a", "500:00", 200), fault("p3_a", "500:00", 200)]
  swapped = swap_of("p3_a", "p3_b", "500:00", 200)
  with_tool(() => {
    lines = report_lines(case_at(faults + [swapped], "520:00", 208))
    expect lines[0] == "x: TIME LIMITED, 130:00 hours left"
    expect lines.has("  faults: p3_b, t2_a")
    expect lines.has("  t2_a + p3_b under CROSSED: 130:00 hours left")
    expect report_lines(case_at(faults, "520:00", 208))[0] == "x: TIME LIMITED, 230:00 hours left"
  })
}

test "a combination that a swap brings about is timed from its members' clocks" with scenarios {
  faults = [fault("t2_a", "1000:00", 400), fault("p3_a", "1000:00", 400)]
  swapped = swap_of("p3_a", "p3_b", "1200:00", 480)
  with_tool(() => {
    lines = report_lines(case_at(faults + [swapped], "1200:00", 480))
    expect lines.has("  t2_a + p3_b under CROSSED: overrun by 50:00")
  })
}

test "swapping sound parts changes nothing, even if one of them is out" with scenarios {
  supply = fault("sensor_supply", "2000:00", 800)
  swapped = swap_of("t2_a", "t2_b", "2040:30", 817)
  with_tool(() => {
    ran = run_cases([case_at([supply, swapped], "2041:00", 818)])
    expect ran == run_cases([case_at([supply], "2041:00", 818)])

    lines = ran.stdout.lines()
    expect lines[0] == "x: TIME LIMITED, 84:00 hours left"
    expect lines.has("  faults: sensor_supply")
      and lines.has("  t2_b under T2-B: 459:00 hours left")
  })
}

test "swapping two failed parts leaves both failed" with scenarios {
  faults = [fault("t2_a", "1000:00", 400), fault("t2_b", "1000:00", 400)]
  swapped = swap_of("t2_a", "t2_b", "1010:00", 404)
  with_tool(() => {
    expect report_lines(case_at(faults + [swapped], "1012:00", 405, ["no_icing"]))[..2] == [
      "x: TIME LIMITED, 38:00 hours and 15 flights left (requires no_icing)",
      "  faults: t2_a, t2_b",
    ]
  })
}

test "a swap just before a limit wins no time" with scenarios {
  events = [fault("t2_a", "1000:00", 400), swap_of("t2_a", "t2_b", "1499:00", 600)]
  (now, words) = each(("1499:59", "TIME LIMITED, 0:01 hours left"), ("1500:00", "FORBIDDEN"))
  with_tool(() => {
    expect report_lines(case_at(events, now, 601))[0] == "x: {words}"
  })
}

test "a fault that doesn't follow its part keeps its clock, if it shows before the next flight"
    with scenarios {
  (hours, flights, words, standing) = each(
    ("1490:10", 596, "FORBIDDEN", "overrun by 10:00"),
    ("1492:00", 597, "TIME LIMITED, 482:00 hours left", "482:00 hours left"),
  )
  events = [
    fault("t2_a", "1000:00", 400),
    swap_of("t2_a", "t2_b", "1490:00", 596),
    repair("t2_b", hours, flights),
    fault("t2_a", hours, flights),
  ]
  with_tool(() => {
    lines = report_lines(case_at(events, "1510:00", 600))
    expect lines[0] == "x: {words}" and lines.has("  t2_a under T2-A: {standing}")
  })
}

test "a position keeps its clock after a swap whatever puts it out, but not after a repair alone"
    with scenarios {
  (failed, channel) = (fault("t2_a", "1000:00", 400), fault("channel_a", "1490:10", 596))
  swapped = [
    failed,
    swap_of("t2_a", "t2_b", "1490:00", 596),
    repair("t2_b", "1490:00", 596),
    channel,
  ]
  repaired = [failed, repair("t2_a", "1490:00", 596), channel]
  with_tool(() => {
    lines = report_lines(case_at(swapped, "1495:00", 598))
    expect lines[0] == "x: TIME LIMITED, 5:00 hours left"
    expect lines.has("  t2_a under T2-A: 5:00 hours left")
    expect report_lines(case_at(repaired, "1495:00", 598))[0]
      == "x: TIME LIMITED, 120:10 hours left"
  })
}

test "a mistaken swap gives no verdicts" with scenarios {
  failed = fault("t2_a", "100:00", 40)
  unpaired = Event { ..failed, event: :swap }
  needless = `a fault or a repair of t2_a can't have a "with"`
  (event, words) = each(
    (unpaired, `t2_a is swapped, but there's no "with"`),
    (Event { ..failed, with: "t2_b" }, needless),
    (Event { ..failed, event: :repair, with: "t2_b" }, needless),
    (Event { ..unpaired, with: "t2_c" }, "t2_c isn't a declared component"),
    (Event { ..unpaired, with: "power" }, "power isn't a declared component"),
    (Event { ..unpaired, with: "t2_a" }, "t2_a is swapped with itself"),
    (
      Event { ..unpaired, with: "t2_b", hours: hours_of("99:59") },
      "hours 99:59, flights 40 is less than an earlier reading",
    ),
  )
  with_tool(() => {
    expect run_cases([case_at([failed, event], "101:00", 41)])
      == CommandResult { exit_code: 1, stderr: "dispatch: in case x: {words}\n" }
  })
}

test "damaged input is judged or refused, and never causes a panic" (
  in_tables: Bool,
  position: u16,
  new_byte: u8?,
) with scenarios {
  var input = if in_tables { copy tables_json } else { copy cases_json }
  index = Int(position) % input.size
  if new_byte is some(byte) { input[index] = byte } else { _ = input.remove(index) }
  with_tool(() => {
    write_file(if in_tables { "tables" } else { "cases" }, input)
    ran = run_command("tables cases")
    expect ran.exit_code == if ran.stdout.is_empty() { 1 } else { 0 }
  })
}

test "a reader that goes away ends the tool with 141" with scenarios {
  with_tool(() => {
    process = start_command("tables cases")
    process.close_output()
    expect process.wait_for_exit(1m) == 141
  })
}

test "the example survey" with scenarios {
  with_tool(() => {
    ran = run_command("tables --survey 3 --met no_icing --met not_etops")
    expect ran == CommandResult { stdout: example_survey.utf8_lossy() }

    lines = ran.stdout.lines()
    sets = lines.filter(line => not line.starts_with(" ") and line.contains(" + "))
    expect lines.size == 45 and sets.size == 9 and sets.all(line => line.count(" + ") == 1)
    expect sets.filter(line => not line.ends_with("FORBIDDEN")) == [
      "channel_a + t2_b: TIME LIMITED, 50:00 hours and 20 flights left (requires no_icing)",
      "p3_b + t2_a: TIME LIMITED, 150:00 hours left",
      "t2_a + t2_b: TIME LIMITED, 50:00 hours and 20 flights left (requires no_icing)",
    ]
    expect ran.stdout.contains(
      "sensor_supply + t2_a: FORBIDDEN\n  sensor_supply under SUPPLY: backup t2_a is out\nt2_a + "
    )
    expect lines[44] == "out with no entry: cross_check, as with channel_a"
  })
}

test "a survey meets just the conditions that are named" with scenarios {
  (options, counts) = each(
    ("", "6 time limited, 5 forbidden"),
    (" --met no_icing", "6 time limited, 5 forbidden"),
    (" --met not_etops --met no_icing --met not_etops", "7 time limited, 4 forbidden"),
  )
  with_tool(() => {
    ran = run_command("tables --survey 1{options}")
    expect ran.exit_code == 0 and ran.stdout.lines()[0] == "sets of 1: 1 unrestricted, {counts}"
  })
}

test "a survey that's refused prints nothing but the reason" with scenarios {
  (arguments, words) = each(
    ("cases --survey 1", "in the tables: must be an object"),
    ("tables --survey 1 --met dry", "in the survey: dry isn't a declared condition"),
    ("tables --survey 1 --met=", "in the survey:  isn't a declared condition"),
    ("many --survey 3", "in the survey: there are more sets than the limit of 5,000,000"),
  )
  components = List.filled_by(311, i => "\{\"name\": \"c{i}\"}")
  with_tool(() => {
    write_file("many", "\{\"components\": [{components.join(",")}], \"entries\": []}")
    expect run_command(arguments) == CommandResult { exit_code: 1, stderr: "dispatch: {words}\n" }
  })
}

test "it takes either cases, or a survey of 1 to 4 with its conditions" with scenarios {
  (arguments, words) = each(
    ("tables --survey 0", "must be from 1 to 4"),
    ("tables --survey 5", "must be from 1 to 4"),
    ("tables --survey two", "has to be an integer"),
    ("tables cases --survey 2", "either CASES or --survey"),
    ("tables", "either CASES or --survey"),
    ("tables --met no_icing", "either CASES or --survey"),
    ("tables cases --met no_icing", "--met is only for --survey"),
  )
  with_tool(() => {
    ran = run_command(arguments)
    expect ran.exit_code == 2 and ran.stdout.is_empty() and ran.stderr.contains(words)
  })
}
