part of meaning

// Carries what's proved of `judge` over to the case that its situation came from.
pub proof fn a_situation_permits_what_its_case_does(
  rules: Tables,
  case: Case,
  situation: Situation,
  faults: SpecSet<Text>,
  same_faults: SpecSet<Text>,
) {
  require describes(rules, case, situation), faults == same_faults
  claim every wanted: Remaining {
    verdict.permits(rules, situation, faults, wanted) == permits(rules, case, same_faults, wanted)
  }

  same_faults_put_same_out(rules.engine.items, faults, same_faults)
}

pub proof fn open_faults_may_be_carried(rules: Tables, case: Case, outcome: Verdict) {
  require is_valid(rules, case)
  claim if is_verdict(rules, case, outcome) and granted(outcome) is some(left) {
    every at, event in case.history {
      if is_open_fault(case.history, at) { may_be_carried(rules, case, event, left) }
    }
  }

  prove every at, event in case.history {
    if is_open_fault(case.history, at) {
      began = clock_start(rules.engine.items, case.history, case.now, event.component)
      faults_after(case.history).has(event.component)
        and began.hours.minutes <= event.hours.minutes
        and began.flights <= event.flights
    }
  } by {
    history.an_open_fault_is_timed_from_its_report(rules.engine.items, case.history, case.now, at)
  }
}

spec fn differ_only_in_history(one: Case, other: Case) -> Bool {
  one.now == other.now
    and one.conditions == other.conditions
    and one.next_flight == other.next_flight
}

// One more fault, at any point in the history, never makes the verdict better.
pub proof fn one_more_fault_is_never_better(rules: Tables, case: Case, worse: Case, at: Int) {
  require 0 <= at < worse.history.size, worse.history[at].event is :fault
  require case.history == worse.history.without(at), differ_only_in_history(case, worse)
  claim if assess(rules, case) returns without_it and assess(rules, worse) returns with_it {
    is_no_better(with_it.verdict, without_it.verdict)
  }

  if is_valid(rules, worse) {
    history.one_more_fault_delays_no_clock(rules.engine.items, worse.history, worse.now, at)
    a_worse_case_permits_no_more(
      rules,
      case,
      faults_after(case.history),
      worse,
      faults_after(worse.history),
    )
  }
}

proof fn a_worse_case_permits_no_more(
  rules: Tables,
  case: Case,
  fewer: SpecSet<Text>,
  worse: Case,
  more: SpecSet<Text>,
) {
  require differ_only_in_history(case, worse), more.has_all(fewer)
  require every name: Text {
    clock_start(rules.engine.items, worse.history, worse.now, name)
      .is_no_later_than(clock_start(rules.engine.items, case.history, case.now, name))
  }

  claim every wanted: Remaining {
    if permits(rules, worse, more, wanted) { permits(rules, case, fewer, wanted) }
  }

  more_faults_put_more_out(rules.engine.items, fewer, more)
}
