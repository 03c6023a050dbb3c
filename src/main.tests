// These tests run the real main on a simulated machine.
import server/scenarios { CommandResult, run_command, start_command, write_file }
import ./sample { tables_json }

const cases_json: [u8] = embed "../examples/cases.json"
const example_report: [u8] = embed "../examples/report.txt"
const example_survey: [u8] = embed "../examples/survey.txt"

fn with_tool(scene: fn()) {
  scenarios.run(main, autostart: false, () => {
    write_file("tables", tables_json)
    write_file("cases", cases_json)
    scene()
  })
}

// Judges one case, in which the components fail on a new engine.
fn run_case(name: Str, faults: [Str], hours: Str, flights: Int) -> CommandResult {
  events = faults.map(component => {
    `{"event": "fault", "hours": "0", "flights": 0, "component": ` + "\"{component}\"}"
  })

  now = "\{\"hours\": \"{hours}\", \"flights\": {flights}}"
  write_file(
    "case",
    "[\{\"name\": \"{name}\", \"history\": [{events.join(",")}], \"now\": {now}, "
      + `"conditions": ["not_etops"]}]`,
  )
  run_command("tables case")
}

test "the example cases" with scenarios {
  with_tool(() => {
    expect run_command("tables cases") == CommandResult { stdout: example_report.utf8_lossy() }
  })
}

test "the report says which limit or entry forbids dispatch" with scenarios {
  with_tool(() => {
    expect run_case("x", ["alternator"], "20:00", 1).stdout.contains("ALT: no time left\n")
    expect run_case("x", ["alternator"], "21:01", 1).stdout.contains("ALT: overrun by 1:01\n")
    expect run_case("x", ["alternator"], "1:00", 6).stdout.contains("ALT: no flights left\n")
    expect run_case("x", ["alternator", "channel_a"], "0", 0).stdout
      .contains("  alternator + channel_a: forbidden by the tables\n")
  })
}

test "a name can't add a line to the report" with scenarios {
  with_tool(() => {
    expect run_case(`a\nb`, [], "0", 0) == CommandResult { stdout: "a\u{FFFD}b: UNRESTRICTED\n" }
  })
}

test "a mistake in the input gives no verdicts" with scenarios {
  with_tool(() => {
    expect run_case("x", ["t3_a"], "0", 0) == CommandResult {
      exit_code: 1,
      stderr: "dispatch: in case x: t3_a isn't a declared component\n",
    }

    expect run_command("cases cases")
      == CommandResult { exit_code: 1, stderr: "dispatch: in the tables: must be an object\n" }
    expect run_command("tables tables").exit_code == 1
    expect run_command("tables x")
      == CommandResult { exit_code: 2, stderr: "dispatch: \"x\": no such file or folder\n" }
  })
}

test "a mistake in the last case withholds the verdicts of those before it" with scenarios {
  (sound, mistaken, words) = each(
    (
      `"repair", "component": "t2_b"`,
      `"repair", "component": "t2_a"`,
      "t2_a is repaired, but it hadn't failed",
    ),
    (
      `"now": {"hours": "61:05"`,
      `"now": {"hours": "61:04"`,
      "hours 61:04, flights 24 is less than an earlier reading",
    ),
  )
  with_tool(() => {
    write_file("cases", cases_json.replace(sound, mistaken))
    expect run_command("tables cases")
      == CommandResult { exit_code: 1, stderr: "dispatch: in case Wrong repair: {words}\n" }
  })
}

test "damaged input is judged or refused, and never causes a panic" (
  in_tables: Bool,
  position: u16,
  new_byte: u8?,
) with scenarios {
  var input = if in_tables { copy tables_json } else { copy cases_json }
  index = Int(position) % input.size
  if new_byte is some(byte) { input[index] = byte } else { _ = input.remove(index) }
  with_tool(() => {
    write_file(if in_tables { "tables" } else { "cases" }, input)
    ran = run_command("tables cases")
    expect ran.exit_code == if ran.stdout.is_empty() { 1 } else { 0 }
  })
}

test "a reader that goes away ends the tool with 141" with scenarios {
  with_tool(() => {
    process = start_command("tables cases")
    process.close_output()
    expect process.wait_for_exit(1m) == 141
  })
}

test "the example survey" with scenarios {
  with_tool(() => {
    ran = run_command("tables --survey 3 --met no_icing --met not_etops")
    expect ran == CommandResult { stdout: example_survey.utf8_lossy() }

    lines = ran.stdout.lines()
    sets = lines.filter(line => not line.starts_with(" ") and line.contains(" + "))
    expect lines.size == 45 and sets.size == 9 and sets.all(line => line.count(" + ") == 1)
    expect sets.filter(line => not line.ends_with("FORBIDDEN")) == [
      "channel_a + t2_b: TIME LIMITED, 50:00 hours and 20 flights left (requires no_icing)",
      "p3_b + t2_a: TIME LIMITED, 150:00 hours left",
      "t2_a + t2_b: TIME LIMITED, 50:00 hours and 20 flights left (requires no_icing)",
    ]
    expect ran.stdout.contains(
      "sensor_supply + t2_a: FORBIDDEN\n  sensor_supply under SUPPLY: backup t2_a is out\nt2_a + "
    )
    expect lines[44] == "out with no entry: cross_check, as with channel_a"
  })
}

test "a survey meets just the conditions that are named" with scenarios {
  (options, counts) = each(
    ("", "6 time limited, 5 forbidden"),
    (" --met no_icing", "6 time limited, 5 forbidden"),
    (" --met not_etops --met no_icing --met not_etops", "7 time limited, 4 forbidden"),
  )
  with_tool(() => {
    ran = run_command("tables --survey 1{options}")
    expect ran.exit_code == 0 and ran.stdout.lines()[0] == "sets of 1: 1 unrestricted, {counts}"
  })
}

test "a survey that's refused prints nothing but the reason" with scenarios {
  (arguments, words) = each(
    ("cases --survey 1", "in the tables: must be an object"),
    ("tables --survey 1 --met dry", "in the survey: dry isn't a declared condition"),
    ("tables --survey 1 --met=", "in the survey:  isn't a declared condition"),
    ("many --survey 3", "in the survey: there are more sets than the limit of 5,000,000"),
  )
  components = List.filled_by(311, i => "\{\"name\": \"c{i}\"}")
  with_tool(() => {
    write_file("many", "\{\"components\": [{components.join(",")}], \"entries\": []}")
    expect run_command(arguments) == CommandResult { exit_code: 1, stderr: "dispatch: {words}\n" }
  })
}

test "it takes either cases, or a survey of 1 to 4 with its conditions" with scenarios {
  (arguments, words) = each(
    ("tables --survey 0", "must be from 1 to 4"),
    ("tables --survey 5", "must be from 1 to 4"),
    ("tables --survey two", "has to be an integer"),
    ("tables cases --survey 2", "either CASES or --survey"),
    ("tables", "either CASES or --survey"),
    ("tables --met no_icing", "either CASES or --survey"),
    ("tables cases --met no_icing", "--met is only for --survey"),
  )
  with_tool(() => {
    ran = run_command(arguments)
    expect ran.exit_code == 2 and ran.stdout.is_empty() and ran.stderr.contains(words)
  })
}
