part of relief

proof fn a_verdict_holds_under_its_conditions(
  rules: Tables,
  situation: Situation,
  faults: SpecSet<Text>,
  outcome: Verdict,
) {
  claim if is_best(rules, situation, faults, outcome) {
    (every left in granted(outcome) { fits_next_flight(situation, left) })
      and holds_under(
        rules.entries,
        situation.history,
        out_with(rules.engine.items, faults),
        members(situation.conditions),
        granted(outcome),
      )
  }
}

proof fn more_conditions_lose_nothing(
  entries: [Entry],
  past: History,
  out: SpecSet<Text>,
  fewer: SpecSet<Text>,
  more: SpecSet<Text>,
  choices: [Remaining],
) {
  about holds_under(entries, past, out, fewer, choices),
    holds_under(entries, past, out, more, choices)
  claim if more.has_all(fewer) and holds_under(entries, past, out, fewer, choices) {
    holds_under(entries, past, out, more, choices)
  }
}

proof fn only_what_applies_counts(
  entries: [Entry],
  applicable: [Entry],
  past: History,
  out: SpecSet<Text>,
  same_out: SpecSet<Text>,
  choices: [Remaining],
) {
  require every name: Text { out.has(name) == same_out.has(name) }
  require every entry in applicable { entries.has(entry) }
  require every entry in entries {
    if entry.combination.all(name => out.has(name)) { applicable.has(entry) }
  }

  claim every met: SpecSet<Text> {
    holds_under(applicable, past, same_out, met, choices)
      == holds_under(entries, past, out, met, choices)
  }
}

pub proof fn same_faults_require_the_same(
  rules: Tables,
  situation: Situation,
  one: SpecSet<Text>,
  other: SpecSet<Text>,
  outcome: Verdict,
  required: [Text],
) {
  require one == other, are_required(rules, situation, one, outcome, required)
  claim are_required(rules, situation, other, outcome, required)

  items = rules.engine.items
  engine.same_faults_put_same_out(items, one, other)
  only_what_applies_counts(
    rules.entries,
    rules.entries,
    situation.history,
    out_with(items, one),
    out_with(items, other),
    granted(outcome),
  )
}
