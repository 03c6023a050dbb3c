part of case_meaning

// The rules that relate one case to another, in terms of what `assess` returns.

spec fn differ_only_in_history(one: Case, other: Case) -> Bool {
  one.now == other.now
    and one.conditions == other.conditions
    and one.next_flight == other.next_flight
}

// One more fault, at any point in the history, never makes the verdict better.
pub proof fn one_more_fault_is_never_better(rules: Tables, case: Case, worse: Case, at: Int) {
  require 0 <= at < worse.history.size, worse.history[at].event is :fault
  require case.history == worse.history.without(at), differ_only_in_history(case, worse)
  claim if assess(rules, case) returns without_it and assess(rules, worse) returns with_it {
    is_no_better(with_it.verdict, without_it.verdict)
  }

  if is_valid(rules, worse) {
    clocks.one_more_fault_delays_no_clock(rules.engine.items, worse.history, worse.now, at)
    a_worse_case_permits_no_more(
      rules,
      case,
      faults_after(case.history),
      worse,
      faults_after(worse.history),
    )
  }
}

proof fn a_worse_case_permits_no_more(
  rules: Tables,
  case: Case,
  fewer: SpecSet<Text>,
  worse: Case,
  more: SpecSet<Text>,
) {
  require differ_only_in_history(case, worse), more.has_all(fewer)
  require every name: Text {
    clock_start(rules.engine.items, worse.history, worse.now, name)
      .is_no_later_than(clock_start(rules.engine.items, case.history, case.now, name))
  }

  claim every wanted: Remaining {
    if permits(rules, worse, more, wanted) { permits(rules, case, fewer, wanted) }
  }

  more_faults_put_more_out(rules.engine.items, fewer, more)
}

// A case has as many faults with a swap added to the end of its history as it had without.
pub proof fn a_swap_keeps_the_number_of_faults(rules: Tables, case: Case, swapped: Case) {
  require swapped.history.last() is some(event) and event.event is :swap
  require case.history == swapped.history[..swapped.history.size - 1]
  claim if assess(rules, case) returns before and assess(rules, swapped) returns after {
    after.faults.size == before.faults.size
  }
}

// Swapping two components of which neither has failed, at any point in the history, changes neither
// the verdict nor what is out.
pub proof fn swapping_sound_parts_changes_nothing(
  rules: Tables,
  case: Case,
  swapped: Case,
  at: Int,
) {
  require swaps_sound_parts(swapped.history, at)
  require case.history == swapped.history.without(at), differ_only_in_history(case, swapped)
  claim if assess(rules, case) returns without_it and assess(rules, swapped) returns with_it {
    with_it.verdict == without_it.verdict and lists_what_is_out(rules, case, with_it)
  }

  if assess(rules, swapped) returns with_it {
    clocks.swapping_sound_parts_moves_nothing(rules.engine.items, swapped.history, swapped.now, at)
    (faults, same_faults) = (faults_after(case.history), faults_after(swapped.history))
    a_worse_case_permits_no_more(rules, case, faults, swapped, same_faults)
    a_worse_case_permits_no_more(rules, swapped, same_faults, case, faults)
    verdict.no_other_verdict_grants_the_same(with_it.verdict)
  }
}

// Whether `repaired` is the case with these repairs entered at its present reading, in any order.
spec fn has_repairs_entered(case: Case, repaired: Case, components: [Text]) -> Bool {
  differ_only_in_history(case, repaired)
    and case.history.is_prefix_of(repaired.history)
    and (every event in repaired.history[case.history.size..] {
      event.event is :repair and reading_of(event) == case.now
    })
    and every name: Text {
      components.has(name)
        == any event in repaired.history[case.history.size..] { event.component == name }
    }
}

// Once a suggested repair is really entered in the history, the verdict is the one that was
// promised.
pub proof fn a_repair_gives_what_it_promised(
  rules: Tables,
  case: Case,
  repair: Repair,
  repaired: Case,
) {
  require has_repairs_entered(case, repaired, repair.components)
  claim if assess(rules, case) returns before and assess(rules, repaired) returns after {
    if before.repairs.has(repair) { after.verdict == repair.verdict }
  }

  if is_valid(rules, repaired) {
    clocks.repairs_made_now_move_no_clock(
      rules.engine.items, repaired.history, case.now, case.history.size,
    )
    promised = faults_left(case, SpecSet.of(repair.components))
    a_worse_case_permits_no_more(rules, case, promised, repaired, faults_after(repaired.history))
    a_worse_case_permits_no_more(rules, repaired, faults_after(repaired.history), case, promised)
  }

  verdict.no_other_verdict_grants_the_same(repair.verdict)
}

// Each choice that the case has now is within one that a suggested repair promises.
pub proof fn a_repair_takes_nothing_away(rules: Tables, case: Case, repair: Repair) {
  claim if assess(rules, case) returns found and found.repairs.has(repair) {
    is_no_better(found.verdict, repair.verdict)
  }

  promised = faults_left(case, SpecSet.of(repair.components))
  a_worse_case_permits_no_more(rules, case, promised, case, faults_after(case.history))
}

// With just the conditions that it says it requires, a case gets the same verdict.
pub proof fn the_required_conditions_are_enough(rules: Tables, case: Case, other: Case) {
  require differ_only_in_conditions(case, other)
  claim if assess(rules, case) returns found and assess(rules, other) returns again {
    if found.required_conditions == other.conditions { again.verdict == found.verdict }
  }

  prove every outcome: Verdict {
    every again: Verdict {
      if is_verdict(rules, other, outcome) and is_verdict(rules, other, again) { again == outcome }
    }
  } by {
    verdict.no_other_verdict_grants_the_same(outcome)
  }
}
