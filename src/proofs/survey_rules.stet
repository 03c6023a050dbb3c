part of survey_meaning

// The rules that a survey must keep, in terms of what `survey` and `assess` return.

// Whether the case's faults are just these, they all appear at a reading that's also now, and no
// next flight is given.
spec fn is_case_of(faults: [Text], case: Case) -> Bool {
  case.next_flight.minutes == 1 and all_appear_at(case.history, case.now) and every name: Text {
    faults.has(name) == any event in case.history { event.component == name }
  }
}

spec fn all_appear_at(events: [Event], now: Reading) -> Bool {
  every event in events { event.event is :fault and reading_of(event) == now }
}

spec fn meets_just(case: Case, met: SpecSet<Text>) -> Bool {
  every name: Text {
    met.has(name) == any each in case.conditions { each == name }
  }
}

spec fn is_surveyed(rules: Tables, largest: Int, faults: [Text]) -> Bool {
  1 <= faults.size <= largest
    and (every name in faults { has_role(rules.engine.items, name, :component) })
    and every j in 0..faults.size {
      every i in 0..j { faults[i] < faults[j] }
    }
}

// Whether `outcome` grants just the amounts that every listed set within `faults` does.
spec fn grants_what_all_do(outcome: Verdict, listed: [ListedSet], faults: [Text]) -> Bool {
  every wanted: Remaining {
    if is_some_flight(wanted) {
      is_within_one(wanted, granted(outcome)) == every set in listed {
        if is_inside(set.faults, faults) { is_within_one(wanted, granted(set.verdict)) }
      }
    }
  }
}

// Whether the case meets each condition that the listed sets within `faults` require.
spec fn meets_all_named(case: Case, listed: [ListedSet], faults: [Text]) -> Bool {
  every set in listed {
    if is_inside(set.faults, faults) {
      every name in set.required_conditions { case.conditions.any(each => each == name) }
    }
  }
}

// The verdict by which a set is counted, and that its line gives, is the one that it gets as a
// case.
pub proof fn a_set_is_judged_as_its_case(
  rules: Tables,
  met: SpecSet<Text>,
  faults: [Text],
  case: Case,
) {
  require is_case_of(faults, case), meets_just(case, met)
  claim if assess(rules, case) returns judged {
    every outcome: Verdict {
      is_verdict_at_once(rules, met, faults, outcome) == (outcome == judged.verdict)
    }
  }

  if is_valid(rules, case) { a_case_of_a_set_permits_the_same(rules, met, faults, case) }
  prove every outcome: Verdict {
    every other: Verdict {
      if is_verdict(rules, case, outcome) and is_verdict(rules, case, other) { other == outcome }
    }
  } by {
    verdict.no_other_verdict_grants_the_same(outcome)
  }
}

// Any surveyed set is permitted just what all the listed sets within it are permitted.
pub proof fn a_survey_hides_no_limit(
  rules: Tables,
  largest: Int,
  met: [Text],
  faults: List<Text>,
  case: Case,
) {
  require is_surveyed(rules, largest, faults),
    is_case_of(faults, case),
    meets_just(case, SpecSet.of(met))
  claim if survey(rules, largest, met) returns found and assess(rules, case) returns judged {
    grants_what_all_do(judged.verdict, found.listed, faults)
  }

  if survey(rules, largest, met) returns found and assess(rules, case) returns judged {
    prove is_set_of(rules.engine.components(), faults.size, faults)
    the_lines_give_the_limits(rules, SpecSet.of(met), found.listed, faults, case, judged.verdict)
  }
}

// Any surveyed set keeps its verdict while the conditions named by the listed sets within it are
// met.
pub proof fn a_survey_hides_no_condition(
  rules: Tables,
  largest: Int,
  met: [Text],
  faults: List<Text>,
  case: Case,
  other: Case,
) {
  require is_surveyed(rules, largest, faults),
    is_case_of(faults, case),
    meets_just(case, SpecSet.of(met))
  require differ_only_in_conditions(case, other), every name in other.conditions { met.has(name) }
  claim if survey(rules, largest, met) returns found
      and assess(rules, case) returns judged
      and assess(rules, other) returns again
      and meets_all_named(other, found.listed, faults) {
    again.verdict == judged.verdict
  }

  if survey(rules, largest, met) returns found
      and assess(rules, case) returns judged
      and assess(rules, other) returns again
      and meets_all_named(other, found.listed, faults) {
    prove is_set_of(rules.engine.components(), faults.size, faults)
    the_lines_give_the_limits(rules, SpecSet.of(met), found.listed, faults, case, judged.verdict)
    the_lines_give_the_conditions(
      rules, found.listed, faults, case, judged.verdict, other, again.verdict,
    )
  }
}

// With the same conditions met, no history is given more than any listed set within its unrepaired
// faults.
pub proof fn no_history_beats_a_listed_set(rules: Tables, largest: Int, met: [Text], case: Case) {
  require meets_just(case, SpecSet.of(met))
  claim if survey(rules, largest, met) returns found and assess(rules, case) returns judged {
    every set in found.listed {
      if every name in set.faults { faults_after(case.history).has(name) } {
        is_no_better(judged.verdict, set.verdict)
      }
    }
  }

  if survey(rules, largest, met) returns found and assess(rules, case) returns judged {
    no_time_used_permits_the_most(rules, SpecSet.of(met), found.listed, case, judged.verdict)
  }
}

proof fn the_lines_give_the_limits(
  rules: Tables,
  met: SpecSet<Text>,
  listed: [ListedSet],
  faults: [Text],
  case: Case,
  outcome: Verdict,
) {
  require is_case_of(faults, case),
    meets_just(case, met),
    is_valid(rules, case),
    is_verdict(rules, case, outcome)
  require hides_nothing(rules, listed, faults),
    every set in listed { is_right_line(rules, met, set) }
  claim grants_what_all_do(outcome, listed, faults)

  a_case_of_a_set_permits_the_same(rules, met, faults, case)
  no_time_used_permits_the_most(rules, met, listed, case, outcome)
  prove every wanted: Remaining {
    if is_some_flight(wanted) and lines_allow(listed, faults, met, wanted) {
      is_within_one(wanted, granted(outcome))
    }
  }
}

proof fn the_lines_give_the_conditions(
  rules: Tables,
  listed: [ListedSet],
  faults: [Text],
  case: Case,
  outcome: Verdict,
  other: Case,
  again: Verdict,
) {
  require is_case_of(faults, case),
    differ_only_in_conditions(case, other),
    every name in other.conditions { case.conditions.has(name) }
  require is_valid(rules, case), is_verdict(rules, case, outcome), is_verdict(rules, other, again)
  require hides_nothing(rules, listed, faults),
    grants_what_all_do(outcome, listed, faults),
    meets_all_named(other, listed, faults)
  claim again == outcome

  fewer = SpecSet<Text>.of(other.conditions)
  a_case_of_a_set_permits_the_same(rules, fewer, faults, other)
  prove every left in granted(outcome) {
    is_some_flight(left) and is_within_one(left, granted(outcome))
  }

  prove every left in granted(outcome) { lines_allow(listed, faults, fewer, left) }
  prove is_no_better(outcome, again)
  prove every left in granted(again) { permits(rules, case, faults_after(case.history), left) }
  verdict.no_other_verdict_grants_the_same(outcome)
}

proof fn no_clock_has_run(items: [engine.Item], events: [Event], now: Reading) {
  require engine.are_well_formed(items), is_possible(items, events, now), all_appear_at(events, now)
  claim every name: Text { clock_start(items, events, now, name) == now }
  claim every name: Text {
    faults_after(events).has(name) == any event in events { event.component == name }
  }

  claim clocks.nothing_is_held(events, now)

  if events.size > 0 {
    no_clock_has_run(items, events[..events.size - 1], now)
    clocks.most_events_move_no_clock(items, events, now)
  }
}

proof fn a_case_of_a_set_permits_the_same(
  rules: Tables,
  met: SpecSet<Text>,
  faults: [Text],
  case: Case,
) {
  require is_case_of(faults, case),
    meets_just(case, met),
    is_possible(rules.engine.items, case.history, case.now)
  claim every name: Text { faults_after(case.history).has(name) == faults.has(name) }
  claim every wanted: Remaining {
    permits(rules, case, faults_after(case.history), wanted)
      == permits_at_once(rules, met, faults, wanted)
  }

  claim every outcome: Verdict {
    is_verdict(rules, case, outcome) == is_verdict_at_once(rules, met, faults, outcome)
  }

  no_clock_has_run(rules.engine.items, case.history, case.now)
  same_faults_put_same_out(rules.engine.items, faults_after(case.history), SpecSet.of(faults))
}

proof fn no_time_used_permits_the_most(
  rules: Tables,
  met: SpecSet<Text>,
  listed: [ListedSet],
  case: Case,
  outcome: Verdict,
) {
  require meets_just(case, met), is_valid(rules, case), is_verdict(rules, case, outcome)
  require every set in listed { is_right_line(rules, met, set) }
  claim every set in listed {
    if every name in set.faults { faults_after(case.history).has(name) } {
      is_no_better(outcome, set.verdict)
    }
  } by {
    fewer_faults_are_permitted_at_once(rules, met, set.faults, case)
  }
}

proof fn fewer_faults_are_permitted_at_once(
  rules: Tables,
  met: SpecSet<Text>,
  faults: [Text],
  case: Case,
) {
  require meets_just(case, met),
    is_valid(rules, case),
    every name in faults { faults_after(case.history).has(name) }
  claim every wanted: Remaining {
    if permits(rules, case, faults_after(case.history), wanted) {
      permits_at_once(rules, met, faults, wanted)
    }
  }

  more_faults_put_more_out(rules.engine.items, SpecSet.of(faults), faults_after(case.history))
  clocks.no_clock_starts_after_now(rules.engine.items, case.history, case.now)
}
