import /dispatch { Case }
import ./helpers {
  allow, answer, example_tables, fault, hours_of, hours_or_flights, limited, probe_case,
  probe_tables, situation_after,
}

fn judged(situation: Situation) -> Verdict {
  judge(example_tables(), situation, situation.history.failed)
}

test "a sound engine is unrestricted, and so is one with a harmless fault" {
  expect judged(situation_after([], "9000")) == :unrestricted
  expect judged(situation_after([fault("recorder")], "9000")) == :unrestricted
}

test "a fault without an allowance forbids dispatch" {
  expect judged(situation_after([fault(each("fuel_valve", "air_data", "channel_b"))])) == :forbidden
}

test "time is counted to the minute, up to the limit" {
  events = [fault("t2_a", "100:07")]
  expect judged(situation_after(events, "230:50")) == limited("369:17")
  expect judged(situation_after(events, "600:06")) == limited("0:01")
  expect judged(situation_after(events, each("600:07", "153722867280912930:07"))) == :forbidden
}

test "the next flight has to fit in the time that's left" {
  events = [fault("t2_a")]
  expect judged(situation_after(events, "498", next_flight: "2:00")) == limited("2:00")
  expect judged(situation_after(events, "498", next_flight: "2:01")) == :forbidden
}

test "flights are counted up to the limit" {
  events = [fault("alternator", "10", 4)]
  expect judged(situation_after(events, "15", 9, ["not_etops"])) == limited("15", 1)
  expect judged(situation_after(events, "15", 10, ["not_etops"])) == :forbidden
}

test "an allowance needs its relief condition" {
  expect judged(situation_after([fault("alternator")], conditions: ["no_icing"])) == :forbidden
}

test "a backup that has failed, or lost its supply, excuses nothing" {
  expect judged(situation_after([fault("t2_a"), fault(each("t2_b", "sensor_supply"))]))
    == :forbidden
}

test "a second fault brings in a shorter allowance on the first fault's clock" {
  events = [fault("t2_a", "0", 0), fault("t2_b", "30", 12)]
  expect judged(situation_after(events, "31", 13, ["no_icing"])) == limited("19", 7)
}

test "a combination has its own clock, and the first fault's runs on" {
  expect judged(situation_after([fault("t2_a"), fault("p3_b", "100")], "110")) == limited("140")
  expect judged(situation_after([fault("t2_a"), fault("p3_b", "400")], "410")) == limited("90")
}

test "a listed combination can be forbidden, though each fault alone is allowed" {
  expect judged(situation_after([fault("channel_a")])) == limited("125")
  events = [fault("channel_a"), fault("alternator")]
  expect judged(situation_after(events, conditions: ["not_etops"])) == :forbidden
}

test "losing an essential function forbids dispatch, whatever the allowances say" {
  source = """
    \{"components": [\{"name": "a"}],
    "functions": [\{"name": "f", "sources": ["a"], "essential": true}],
    "entries": [
      \{"combination": ["a"], "allowances": [\{"name": "A", "backups": [], "unrestricted": true}]},
      \{"combination": ["f"], "allowances": [\{"name": "F", "backups": [], "unrestricted": true}]}]}
    """
  situation = situation_after([])
  faults = Set<Text>.of(["a"])
  expect judge(Tables.from_json(source), situation, faults) == :forbidden
  expect judge(Tables.from_json(source.replace("true}],", "false}],")), situation, faults)
    == :unrestricted
}

test "a limit in flights doesn't hide a choice in hours" {
  rules = probe_tables(hours_or_flights())
  expect answer(rules, probe_case())[0] == "x: TIME LIMITED, 1 flight left, or 482:00 hours left"
}

test "an allowance that can't cover the next flight gives no choice" {
  rules = probe_tables(hours_or_flights())
  long_flight = Case { ..probe_case(), next_flight: hours_of("482:01") }
  expect answer(rules, long_flight)[0] == "x: TIME LIMITED, 1 flight left"
  expect answer(rules, probe_case([], "20", 10))[0] == "x: TIME LIMITED, 480:00 hours left"
}

test "a failed backup takes a choice away, and its repair gives that back" {
  backed_flights: List<Allowance> = [allow("H", "500"), allow("F", flights: 10, backups: ["spare"])]
  (allowances, time_left) = each((hours_or_flights(), "1 flight"), (backed_flights, "482:00 hours"))
  expect answer(probe_tables(allowances), probe_case(["spare"])) == [
    "x: TIME LIMITED, {time_left} left",
    "deciding combination: probe, spare",
    "repair probe: UNRESTRICTED",
    "repair spare: TIME LIMITED, 1 flight left, or 482:00 hours left",
  ]
}

test "a choice that another beats isn't given" {
  rules = probe_tables(hours_or_flights(), [allow("V", "100", 40)])
  expect answer(rules, probe_case(["valve"])) == [
    "x: TIME LIMITED, 100:00 hours and 40 flights left",
    "deciding combination: valve",
    "repair valve: TIME LIMITED, 1 flight left, or 482:00 hours left",
    "repair probe + valve: UNRESTRICTED",
  ]
}

test "the choices of two entries are combined, with the most minutes first" {
  rules = probe_tables(hours_or_flights(), [allow("V", "600", 5), allow("W", "100", 40)])
  expect answer(rules, probe_case(["valve"]))[0]
    == "x: TIME LIMITED, 600:00 hours and 1 flight left, or 482:00 hours and 5 flights left, "
      + "or 100:00 hours and 40 flights left"
}
