part of verdict

// More faults never make a verdict better, which the searches in repairs.stet rely on. That goes
// for any two that `judge` gives, since it claims `is_best`.
pub proof fn more_faults_are_never_better(
  rules: Tables,
  situation: Situation,
  fewer: SpecSet<Text>,
  with_fewer: Verdict,
  more: SpecSet<Text>,
  with_more: Verdict,
) {
  require every name: Text {
    if fewer.has(name) { more.has(name) }
  }

  require is_best(rules, situation, fewer, with_fewer), is_best(rules, situation, more, with_more)

  claim is_no_better(with_more, with_fewer)

  fewer_faults_are_permitted(rules, situation, fewer, more)
}

pub proof fn fewer_faults_are_permitted(
  rules: Tables,
  situation: Situation,
  fewer: SpecSet<Text>,
  more: SpecSet<Text>,
) {
  require more.has_all(fewer)
  claim every wanted: Remaining {
    if permits(rules, situation, more, wanted) { permits(rules, situation, fewer, wanted) }
  }

  more_faults_put_more_out(rules.engine.items, fewer, more)
}

proof fn same_out_is_excused_alike(
  entries: [Entry],
  situation: Situation,
  one: SpecSet<Text>,
  other: SpecSet<Text>,
) {
  require every name: Text { one.has(name) == other.has(name) }
  claim every wanted: Remaining {
    all_excused(entries, situation, one, wanted) == all_excused(entries, situation, other, wanted)
  }
}

pub proof fn same_faults_have_the_same_best(
  rules: Tables,
  situation: Situation,
  one: SpecSet<Text>,
  other: SpecSet<Text>,
  outcome: Verdict,
) {
  require every name: Text { one.has(name) == other.has(name) }

  claim is_best(rules, situation, one, outcome) == is_best(rules, situation, other, outcome)

  fewer_faults_are_permitted(rules, situation, one, other)
  fewer_faults_are_permitted(rules, situation, other, one)
}

pub proof fn no_other_verdict_grants_the_same(one: Verdict) {
  claim every other: Verdict {
    if is_well_formed(one)
        and is_well_formed(other)
        and is_no_better(one, other)
        and is_no_better(other, one) {
      one == other
    }
  } by {
    remaining.the_same_cover_has_the_same_choices(granted(one), granted(other))
  }
}

proof fn each_fault_has_a_sound_allowance(
  rules: Tables,
  situation: Situation,
  faults: Set<Text>,
  left: Remaining,
) {
  require permits(rules, situation, members(faults), left)
  claim every fault in faults {
    any entry in rules.entries {
      entry.combination == [fault] and any allowance in entry.allowances {
        every backup in allowance.backups { not faults.has(backup) }
      }
    }
  }
}
