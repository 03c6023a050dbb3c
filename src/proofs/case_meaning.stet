part of case_meaning

// Carries what's proved of `judge` over to the case that its situation came from.
pub proof fn a_situation_is_judged_as_its_case(rules: Tables, case: Case, situation: Situation) {
  require describes(rules, case, situation)
  claim every outcome: Verdict {
    verdict.is_best(rules, situation, members(situation.history.failed), outcome)
      == is_verdict(rules, case, outcome)
  } by {
    a_situation_permits_what_its_case_does(
      rules,
      case,
      situation,
      members(situation.history.failed),
      faults_after(case.history),
    )
  }

  claim every repaired: SpecSet<Text> {
    every outcome: Verdict {
      verdict.is_best(rules, situation, repairs.left_after(situation, repaired), outcome)
        == is_verdict_with(rules, case, faults_left(case, repaired), outcome)
    }
  } by {
    a_situation_permits_what_its_case_does(
      rules,
      case,
      situation,
      repairs.left_after(situation, repaired),
      faults_left(case, repaired),
    )
  }
}

proof fn a_situation_permits_what_its_case_does(
  rules: Tables,
  case: Case,
  situation: Situation,
  faults: SpecSet<Text>,
  same_faults: SpecSet<Text>,
) {
  require describes(rules, case, situation), faults == same_faults
  claim every wanted: Remaining {
    verdict.permits(rules, situation, faults, wanted) == permits(rules, case, same_faults, wanted)
  }

  claim every outcome: Verdict {
    verdict.is_best(rules, situation, faults, outcome)
      == is_verdict_with(rules, case, same_faults, outcome)
  }

  same_faults_put_same_out(rules.engine.items, faults, same_faults)
}

// Carries what's proved of `required_conditions` over to the case.
pub proof fn a_case_requires_what_its_situation_does(
  rules: Tables,
  case: Case,
  situation: Situation,
) {
  require describes(rules, case, situation)

  spec failed = members(situation.history.failed)
  claim every outcome: Verdict {
    every required: List<Text> {
      if is_verdict(rules, case, outcome)
          and relief.are_required(rules, situation, failed, outcome, required) {
        requires_just(rules, case, faults_after(case.history), outcome, required)
      }
    }
  } by {
    the_same_conditions_are_required(
      rules,
      case,
      situation,
      failed,
      faults_after(case.history),
      outcome,
      required,
    )
  }

  claim every repair: Repair {
    if repairs.is_right(rules, situation, repair) {
      requires_just(
        rules,
        case,
        faults_left(case, SpecSet.of(repair.components)),
        repair.verdict,
        repair.required_conditions,
      )
    }
  } by {
    repaired = SpecSet.of(repair.components)
    a_situation_is_judged_as_its_case(rules, case, situation)
    the_same_conditions_are_required(
      rules,
      case,
      situation,
      repairs.left_after(situation, repaired),
      faults_left(case, repaired),
      repair.verdict,
      repair.required_conditions,
    )
  }
}

proof fn the_same_conditions_are_required(
  rules: Tables,
  case: Case,
  situation: Situation,
  faults: SpecSet<Text>,
  same_faults: SpecSet<Text>,
  outcome: Verdict,
  required: [Text],
) {
  require describes(rules, case, situation), faults == same_faults
  require is_verdict_with(rules, case, same_faults, outcome)
  require relief.are_required(rules, situation, faults, outcome, required)
  claim requires_just(rules, case, same_faults, outcome, required)

  relief.same_faults_require_the_same(rules, situation, faults, same_faults, outcome, required)
  out = out_with(rules.engine.items, same_faults)
  prove every other: Case {
    if differ_only_in_conditions(case, other)
        and every name in other.conditions { required.has(name) } {
      is_verdict_with(rules, other, same_faults, outcome)
        == every name in required { other.conditions.any(each => each == name) }
    }
  } by {
    met = SpecSet<Text>.of(other.conditions)
    a_verdict_stands_while_its_choices_do(rules, case, situation, same_faults, outcome, other, met)
    prove met.has_all(SpecSet.of(required))
      == every name in required { other.conditions.any(each => each == name) }
  }
}

// Fewer conditions permit nothing new, so they can only change a verdict by losing a choice.
proof fn a_verdict_stands_while_its_choices_do(
  rules: Tables,
  case: Case,
  situation: Situation,
  faults: SpecSet<Text>,
  outcome: Verdict,
  other: Case,
  met: SpecSet<Text>,
) {
  require describes(rules, case, situation), is_verdict_with(rules, case, faults, outcome)
  require differ_only_in_conditions(case, other),
    every name in other.conditions { case.conditions.has(name) }
  require every name: Text { met.has(name) == other.conditions.any(each => each == name) }

  spec out = out_with(rules.engine.items, faults)
  claim is_verdict_with(rules, other, faults, outcome)
    == relief.holds_under(rules.entries, situation.history, out, met, granted(outcome))

  prove every wanted: Remaining {
    if permits(rules, other, faults, wanted) { permits(rules, case, faults, wanted) }
  }

  prove every entry in rules.entries {
    every left in granted(outcome) {
      is_excused(rules, other, out, entry, left)
        == relief.is_excused_under(entry, situation.history, out, met, left)
    }
  }
}

// Carries what's proved of `suggest_repairs` over to the case.
pub proof fn a_case_has_the_same_smallest_repairs(
  rules: Tables,
  case: Case,
  situation: Situation,
  present: Verdict,
) {
  require describes(rules, case, situation)
  require verdict.is_best(rules, situation, members(situation.history.failed), present)
  claim every suggested: List<Repair> {
    if repairs.are_smallest(rules, situation, suggested) {
      suggests_the_smallest(rules, case, present, suggested)
    }
  }

  a_situation_is_judged_as_its_case(rules, case, situation)
}

pub proof fn open_faults_may_be_carried(rules: Tables, case: Case, outcome: Verdict) {
  require is_valid(rules, case)
  claim if is_verdict(rules, case, outcome) {
    every left in granted(outcome) {
      every at, event in case.history {
        if open_fault(case.history, at) is some(position) {
          may_be_carried(rules, case, event, position, left)
        }
      }
    }
  }

  prove every at, event in case.history {
    if open_fault(case.history, at) is some(position) {
      began = clock_start(rules.engine.items, case.history, case.now, position)
      faults_after(case.history).has(position)
        and began.hours.minutes <= event.hours.minutes
        and began.flights <= event.flights
    }
  } by {
    clocks.an_open_fault_is_timed_from_its_report(rules.engine.items, case.history, case.now, at)
  }
}
