part of meaning

// Carries what's proved of `judge` over to the case that its situation came from.
pub proof fn a_situation_is_judged_as_its_case(rules: Tables, case: Case, situation: Situation) {
  require describes(rules, case, situation)
  claim every outcome: Verdict {
    verdict.is_best(rules, situation, members(situation.history.failed), outcome)
      == is_verdict(rules, case, outcome)
  } by {
    a_situation_permits_what_its_case_does(
      rules,
      case,
      situation,
      members(situation.history.failed),
      faults_after(case.history),
    )
  }

  claim every repaired: SpecSet<Text> {
    every outcome: Verdict {
      verdict.is_best(rules, situation, repairs.left_after(situation, repaired), outcome)
        == is_verdict_with(rules, case, faults_left(case, repaired), outcome)
    }
  } by {
    a_situation_permits_what_its_case_does(
      rules,
      case,
      situation,
      repairs.left_after(situation, repaired),
      faults_left(case, repaired),
    )
  }
}

proof fn a_situation_permits_what_its_case_does(
  rules: Tables,
  case: Case,
  situation: Situation,
  faults: SpecSet<Text>,
  same_faults: SpecSet<Text>,
) {
  require describes(rules, case, situation), faults == same_faults
  claim every wanted: Remaining {
    verdict.permits(rules, situation, faults, wanted) == permits(rules, case, same_faults, wanted)
  }

  claim every outcome: Verdict {
    verdict.is_best(rules, situation, faults, outcome)
      == is_verdict_with(rules, case, same_faults, outcome)
  }

  same_faults_put_same_out(rules.engine.items, faults, same_faults)
}

// Carries what's proved of `required_conditions` over to the case.
pub proof fn a_case_requires_what_its_situation_does(
  rules: Tables,
  case: Case,
  situation: Situation,
) {
  require describes(rules, case, situation)

  spec failed = members(situation.history.failed)
  claim every outcome: Verdict {
    every required: List<Text> {
      if is_verdict(rules, case, outcome)
          and relief.are_required(rules, situation, failed, outcome, required) {
        requires_just(rules, case, faults_after(case.history), outcome, required)
      }
    }
  } by {
    the_same_conditions_are_required(
      rules,
      case,
      situation,
      failed,
      faults_after(case.history),
      outcome,
      required,
    )
  }

  claim every repair: Repair {
    if repairs.is_right(rules, situation, repair) {
      requires_just(
        rules,
        case,
        faults_left(case, SpecSet.of(repair.components)),
        repair.verdict,
        repair.required_conditions,
      )
    }
  } by {
    repaired = SpecSet.of(repair.components)
    a_situation_is_judged_as_its_case(rules, case, situation)
    the_same_conditions_are_required(
      rules,
      case,
      situation,
      repairs.left_after(situation, repaired),
      faults_left(case, repaired),
      repair.verdict,
      repair.required_conditions,
    )
  }
}

proof fn the_same_conditions_are_required(
  rules: Tables,
  case: Case,
  situation: Situation,
  faults: SpecSet<Text>,
  same_faults: SpecSet<Text>,
  outcome: Verdict,
  required: [Text],
) {
  require describes(rules, case, situation), faults == same_faults
  require is_verdict_with(rules, case, same_faults, outcome)
  require relief.are_required(rules, situation, faults, outcome, required)
  claim requires_just(rules, case, same_faults, outcome, required)

  relief.same_faults_require_the_same(rules, situation, faults, same_faults, outcome, required)
  out = out_with(rules.engine.items, same_faults)
  prove every other: Case {
    if differ_only_in_conditions(case, other)
        and every name in other.conditions { required.has(name) } {
      is_verdict_with(rules, other, same_faults, outcome)
        == every name in required { other.conditions.any(each => each == name) }
    }
  } by {
    met = SpecSet<Text>.of(other.conditions)
    a_verdict_stands_while_its_choices_do(rules, case, situation, same_faults, outcome, other, met)
    prove met.has_all(SpecSet.of(required))
      == every name in required { other.conditions.any(each => each == name) }
  }
}

// Fewer conditions permit nothing new, so they can only change a verdict by losing a choice.
proof fn a_verdict_stands_while_its_choices_do(
  rules: Tables,
  case: Case,
  situation: Situation,
  faults: SpecSet<Text>,
  outcome: Verdict,
  other: Case,
  met: SpecSet<Text>,
) {
  require describes(rules, case, situation), is_verdict_with(rules, case, faults, outcome)
  require differ_only_in_conditions(case, other),
    every name in other.conditions { case.conditions.has(name) }
  require every name: Text { met.has(name) == other.conditions.any(each => each == name) }

  spec out = out_with(rules.engine.items, faults)
  claim is_verdict_with(rules, other, faults, outcome)
    == relief.holds_under(rules.entries, situation.history, out, met, granted(outcome))

  prove every wanted: Remaining {
    if permits(rules, other, faults, wanted) { permits(rules, case, faults, wanted) }
  }

  prove every entry in rules.entries {
    every left in granted(outcome) {
      is_excused(rules, other, out, entry, left)
        == relief.is_excused_under(entry, situation.history, out, met, left)
    }
  }
}

// Carries what's proved of `suggest_repairs` over to the case.
pub proof fn a_case_has_the_same_smallest_repairs(
  rules: Tables,
  case: Case,
  situation: Situation,
  present: Verdict,
) {
  require describes(rules, case, situation)
  require verdict.is_best(rules, situation, members(situation.history.failed), present)
  claim every suggested: List<Repair> {
    if repairs.are_smallest(rules, situation, suggested) {
      suggests_the_smallest(rules, case, present, suggested)
    }
  }

  a_situation_is_judged_as_its_case(rules, case, situation)
}

pub proof fn open_faults_may_be_carried(rules: Tables, case: Case, outcome: Verdict) {
  require is_valid(rules, case)
  claim if is_verdict(rules, case, outcome) {
    every left in granted(outcome) {
      every at, event in case.history {
        if open_fault(case.history, at) is some(position) {
          may_be_carried(rules, case, event, position, left)
        }
      }
    }
  }

  prove every at, event in case.history {
    if open_fault(case.history, at) is some(position) {
      began = clock_start(rules.engine.items, case.history, case.now, position)
      faults_after(case.history).has(position)
        and began.hours.minutes <= event.hours.minutes
        and began.flights <= event.flights
    }
  } by {
    clocks.an_open_fault_is_timed_from_its_report(rules.engine.items, case.history, case.now, at)
  }
}

spec fn differ_only_in_history(one: Case, other: Case) -> Bool {
  one.now == other.now
    and one.conditions == other.conditions
    and one.next_flight == other.next_flight
}

// One more fault, at any point in the history, never makes the verdict better.
pub proof fn one_more_fault_is_never_better(rules: Tables, case: Case, worse: Case, at: Int) {
  require 0 <= at < worse.history.size, worse.history[at].event is :fault
  require case.history == worse.history.without(at), differ_only_in_history(case, worse)
  claim if assess(rules, case) returns without_it and assess(rules, worse) returns with_it {
    is_no_better(with_it.verdict, without_it.verdict)
  }

  if is_valid(rules, worse) {
    clocks.one_more_fault_delays_no_clock(rules.engine.items, worse.history, worse.now, at)
    a_worse_case_permits_no_more(
      rules,
      case,
      faults_after(case.history),
      worse,
      faults_after(worse.history),
    )
  }
}

proof fn a_worse_case_permits_no_more(
  rules: Tables,
  case: Case,
  fewer: SpecSet<Text>,
  worse: Case,
  more: SpecSet<Text>,
) {
  require differ_only_in_history(case, worse), more.has_all(fewer)
  require every name: Text {
    clock_start(rules.engine.items, worse.history, worse.now, name)
      .is_no_later_than(clock_start(rules.engine.items, case.history, case.now, name))
  }

  claim every wanted: Remaining {
    if permits(rules, worse, more, wanted) { permits(rules, case, fewer, wanted) }
  }

  more_faults_put_more_out(rules.engine.items, fewer, more)
}

// A case has as many faults with a swap added to the end of its history as it had without.
pub proof fn a_swap_keeps_the_number_of_faults(rules: Tables, case: Case, swapped: Case) {
  require swapped.history.last() is some(event) and event.event is :swap
  require case.history == swapped.history[..swapped.history.size - 1]
  claim if assess(rules, case) returns before and assess(rules, swapped) returns after {
    after.faults.size == before.faults.size
  }
}

// Swapping two components of which neither has failed, at any point in the history, changes neither
// the verdict nor what is out.
pub proof fn swapping_sound_parts_changes_nothing(
  rules: Tables,
  case: Case,
  swapped: Case,
  at: Int,
) {
  require swaps_sound_parts(swapped.history, at)
  require case.history == swapped.history.without(at), differ_only_in_history(case, swapped)
  claim if assess(rules, case) returns without_it and assess(rules, swapped) returns with_it {
    with_it.verdict == without_it.verdict and lists_what_is_out(rules, case, with_it)
  }

  if assess(rules, swapped) returns with_it {
    clocks.swapping_sound_parts_moves_nothing(rules.engine.items, swapped.history, swapped.now, at)
    (faults, same_faults) = (faults_after(case.history), faults_after(swapped.history))
    same_faults_put_same_out(rules.engine.items, faults, same_faults)
    a_worse_case_permits_no_more(rules, case, faults, swapped, same_faults)
    a_worse_case_permits_no_more(rules, swapped, same_faults, case, faults)
    verdict.no_other_verdict_grants_the_same(with_it.verdict)
  }
}

// Whether `repaired` is the case with these repairs entered at its present reading, in any order.
spec fn has_repairs_entered(case: Case, repaired: Case, components: [Text]) -> Bool {
  differ_only_in_history(case, repaired)
    and case.history.is_prefix_of(repaired.history)
    and (every event in repaired.history[case.history.size..] {
      event.event is :repair and reading_of(event) == case.now
    })
    and every name: Text {
      components.has(name)
        == any event in repaired.history[case.history.size..] { event.component == name }
    }
}

// Once a suggested repair is really entered in the history, the verdict is the one that was
// promised.
pub proof fn a_repair_gives_what_it_promised(
  rules: Tables,
  case: Case,
  repair: Repair,
  repaired: Case,
) {
  require has_repairs_entered(case, repaired, repair.components)
  claim if assess(rules, case) returns before and assess(rules, repaired) returns after {
    if before.repairs.has(repair) { after.verdict == repair.verdict }
  }

  if is_valid(rules, repaired) {
    clocks.repairs_made_now_move_no_clock(
      rules.engine.items, repaired.history, case.now, case.history.size,
    )
    promised = faults_left(case, SpecSet.of(repair.components))
    a_worse_case_permits_no_more(rules, case, promised, repaired, faults_after(repaired.history))
    a_worse_case_permits_no_more(rules, repaired, faults_after(repaired.history), case, promised)
  }

  verdict.no_other_verdict_grants_the_same(repair.verdict)
}

// Each choice that the case has now is within one that a suggested repair promises.
pub proof fn a_repair_takes_nothing_away(rules: Tables, case: Case, repair: Repair) {
  claim if assess(rules, case) returns found and found.repairs.has(repair) {
    is_no_better(found.verdict, repair.verdict)
  }

  promised = faults_left(case, SpecSet.of(repair.components))
  a_worse_case_permits_no_more(rules, case, promised, case, faults_after(case.history))
}

// With just the conditions that it says it requires, a case gets the same verdict.
pub proof fn the_required_conditions_are_enough(rules: Tables, case: Case, other: Case) {
  require differ_only_in_conditions(case, other)
  claim if assess(rules, case) returns found and assess(rules, other) returns again {
    if found.required_conditions == other.conditions { again.verdict == found.verdict }
  }

  prove every outcome: Verdict {
    every again: Verdict {
      if is_verdict(rules, other, outcome) and is_verdict(rules, other, again) { again == outcome }
    }
  } by {
    verdict.no_other_verdict_grants_the_same(outcome)
  }
}
