part of survey_meaning

// Carries what's proved of `judge` over to faults that have only just appeared.
pub proof fn a_new_engine_is_judged_at_once(
  rules: Tables,
  situation: Situation,
  met: SpecSet<Text>,
  failed: SpecSet<Text>,
  faults: [Text],
) {
  require is_at_once(situation, met), every name: Text { failed.has(name) == faults.has(name) }
  claim every wanted: Remaining {
    verdict.permits(rules, situation, failed, wanted) == permits_at_once(rules, met, faults, wanted)
  }

  claim every outcome: Verdict {
    verdict.is_best(rules, situation, failed, outcome)
      == is_verdict_at_once(rules, met, faults, outcome)
  }

  same_faults_put_same_out(rules.engine.items, failed, SpecSet.of(faults))
}

// Nothing is lost by meeting more conditions, or by asking for less.
pub proof fn less_is_permitted_at_once(
  rules: Tables,
  fewer: SpecSet<Text>,
  faults: [Text],
  outcome: Verdict,
) {
  claim if every left in granted(outcome) { permits_at_once(rules, fewer, faults, left) } {
    every met: SpecSet<Text> {
      every wanted: Remaining {
        if met.has_all(fewer)
            and is_some_flight(wanted)
            and is_within_one(wanted, granted(outcome)) {
          permits_at_once(rules, met, faults, wanted)
        }
      }
    }
  }
}

// The conditions that a verdict requires are enough for it.
pub proof fn the_required_are_enough_at_once(
  rules: Tables,
  situation: Situation,
  met: SpecSet<Text>,
  failed: SpecSet<Text>,
  faults: [Text],
  outcome: Verdict,
  required: [Text],
) {
  require is_at_once(situation, met), every name: Text { failed.has(name) == faults.has(name) }
  require is_verdict_at_once(rules, met, faults, outcome)
  require relief.are_required(rules, situation, failed, outcome, required)
  claim every name in required { met.has(name) }
  claim every left in granted(outcome) {
    permits_at_once(rules, SpecSet.of(required), faults, left)
  }

  same_faults_put_same_out(rules.engine.items, failed, SpecSet.of(faults))
  prove relief.holds_under(
    rules.entries,
    situation.history,
    out_with(rules.engine.items, failed),
    SpecSet.of(required),
    granted(outcome),
  )
}

pub proof fn more_lines_hide_nothing(rules: Tables, fewer: [ListedSet], more: [ListedSet]) {
  require fewer.is_prefix_of(more)
  claim every faults: List<Text> {
    if hides_nothing(rules, fewer, faults) { hides_nothing(rules, more, faults) }
  }
}

pub proof fn a_set_has_one_category(
  rules: Tables,
  met: SpecSet<Text>,
  faults: [Text],
  outcome: Verdict,
) {
  require is_verdict_at_once(rules, met, faults, outcome)
  claim is_verdict_at_once(rules, met, faults, :unrestricted) == (outcome is :unrestricted)
  claim is_verdict_at_once(rules, met, faults, :forbidden) == (outcome is :forbidden)
}

pub proof fn same_conditions_survey_alike(
  rules: Tables,
  one: SpecSet<Text>,
  other: SpecSet<Text>,
  names: [Text],
) {
  require every name: Text { one.has(name) == other.has(name) }
  claim every set: ListedSet {
    is_right_line(rules, one, set) == is_right_line(rules, other, set)
  }

  claim every tally: Tally {
    counts_each_once(rules, one, names, tally) == counts_each_once(rules, other, names, tally)
  }

  prove every faults: List<Text> {
    every wanted: Remaining {
      permits_at_once(rules, one, faults, wanted) == permits_at_once(rules, other, faults, wanted)
    }
  }

  prove every faults: List<Text> {
    every outcome: Verdict {
      is_verdict_at_once(rules, one, faults, outcome)
        == is_verdict_at_once(rules, other, faults, outcome)
    }
  }
}
