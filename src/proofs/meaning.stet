part of meaning

// Carries what's proved of `judge` over to the case that its situation came from.
pub proof fn a_situation_permits_what_its_case_does(
  rules: Tables,
  case: Case,
  situation: Situation,
  faults: SpecSet<Text>,
  same_faults: SpecSet<Text>,
) {
  require describes(rules, case, situation), faults == same_faults
  claim every wanted: Remaining {
    verdict.permits(rules, situation, faults, wanted) == permits(rules, case, same_faults, wanted)
  }

  same_faults_put_same_out(rules.engine.items, faults, same_faults)
}

pub proof fn open_faults_may_be_carried(rules: Tables, case: Case, outcome: Verdict) {
  require is_valid(rules, case)
  claim if is_verdict(rules, case, outcome) and granted(outcome) is some(left) {
    every at, event in case.history {
      if is_open_fault(case.history, at) { may_be_carried(rules, case, event, left) }
    }
  }

  prove every at, event in case.history {
    if is_open_fault(case.history, at) {
      began = clock_start(rules.engine.items, case.history, case.now, event.component)
      faults_after(case.history).has(event.component)
        and began.hours.minutes <= event.hours.minutes
        and began.flights <= event.flights
    }
  } by {
    an_open_fault_is_timed_from_its_report(rules.engine.items, case.history, case.now, at)
  }
}
