part of repairs

// Whether the tables permit enough to meet the goal, with just these faults left.
spec fn Goal.is_met_with(self, rules: Tables, situation: Situation, left: SpecSet<Text>) -> Bool {
  opaque

  match self {
    :better_than(present) => any wanted: Remaining {
      permits(rules, situation, left, wanted) and not is_within_one(wanted, granted(present))
    }
    :unrestricted => permits(rules, situation, left, no_limits)
  }
}

spec fn Search.would_do(self, repaired: SpecSet<Text>) -> Bool {
  @goal.is_met_with(@rules, @situation, left_after(@situation, repaired))
}

// Whether some suggestion meets the goal with no more than `size` repairs.
spec fn has_one_within(repairs: [Repair], goal: Goal, size: Int) -> Bool {
  any repair in repairs {
    repair.components.size <= size and goal.is_met_by(repair.verdict)
  }
}

// Whether no set of repairs that meets the goal is smaller than all the suggestions that do.
spec fn Goal.has_a_smallest_in(
  self,
  repairs: [Repair],
  rules: Tables,
  situation: Situation,
) -> Bool {
  every repaired: SpecSet<Text> {
    if @is_met_with(rules, situation, left_after(situation, repaired)) {
      has_one_within(repairs, self, repaired.size())
    }
  }
}

// Whether `sorted` has each repair that was found, and begins with one that's no larger.
spec fn has_smallest_first(sorted: [Repair], found: [Repair]) -> Bool {
  every repair in found {
    sorted.has(repair) and sorted[0].components.size <= repair.components.size
  }
}

// A goal of doing better is measured against the engine's present verdict.
spec fn is_goal_for(goal: Goal, rules: Tables, situation: Situation) -> Bool {
  if goal is :better_than(present) {
    is_best(rules, situation, members(situation.history.failed), present)
  }
}

spec fn are_faults_of(faults: [Text], situation: Situation) -> Bool {
  is_set_of(faults, faults.size, faults)
    and every name: Text { faults.has(name) == situation.history.failed.has(name) }
}

spec fn is_unavoidable(fault: Text, goal: Goal, rules: Tables, situation: Situation) -> Bool {
  opaque

  every repaired: SpecSet<Text> {
    if goal.is_met_with(rules, situation, left_after(situation, repaired)) { repaired.has(fault) }
  }
}

spec fn among(names: [Text], repaired: SpecSet<Text>) -> [Text] {
  names.filter(name => repaired.has(name))
}

proof fn a_verdict_shows_whether_a_goal_is_met(
  goal: Goal,
  rules: Tables,
  situation: Situation,
  left: SpecSet<Text>,
  outcome: Verdict,
) {
  require is_goal_for(goal, rules, situation), members(situation.history.failed).has_all(left)
  require is_best(rules, situation, left, outcome)
  claim goal.is_met_by(outcome) == goal.is_met_with(rules, situation, left)

  if goal is :better_than(present) {
    verdict.more_faults_are_never_better(
      rules,
      situation,
      left,
      outcome,
      members(situation.history.failed),
      present,
    )
    prove goal.is_met_with(rules, situation, left) == not is_no_better(outcome, present)
  }
}

proof fn a_fault_that_fails_alone_is_unavoidable(
  fault: Text,
  goal: Goal,
  rules: Tables,
  situation: Situation,
  alone: SpecSet<Text>,
  outcome: Verdict,
) {
  require every name: Text { alone.has(name) == (name == fault) }
  require is_best(rules, situation, alone, outcome)
  claim if is_goal_for(goal, rules, situation)
      and situation.history.failed.has(fault)
      and not goal.is_met_by(outcome) {
    is_unavoidable(fault, goal, rules, situation)
  } by {
    a_verdict_shows_whether_a_goal_is_met(goal, rules, situation, alone, outcome)
    prove every repaired: SpecSet<Text> {
      if not repaired.has(fault) {
        not goal.is_met_with(rules, situation, left_after(situation, repaired))
      }
    } by {
      verdict.fewer_faults_are_permitted(rules, situation, alone, left_after(situation, repaired))
    }
  }
}

// Any set of repairs that would do is the unavoidable ones, with some set of the others.
proof fn each_way_is_among_the_sets(search: Search, others: [Text]) {
  require others == search.faults.filter(fault => not search.unavoidable.has(fault))
  claim has_no_repeats(others)
  claim every repaired: SpecSet<Text> {
    if search.would_do(repaired) {
      extra = among(others, repaired)
      is_set_of(others, extra.size, extra)
        and search.unavoidable.size + extra.size <= repaired.size()
        and every name in search.faults {
          repaired.has(name) == (search.unavoidable.has(name) or extra.has(name))
        }
    }
  } by {
    prove every name in search.unavoidable { repaired.has(name) }
    a_set_has_room_for(search.unavoidable + among(others, repaired), repaired)
  }
}

proof fn a_set_has_room_for(names: [Text], set: SpecSet<Text>) {
  require has_no_repeats(names), every name in names { set.has(name) }
  claim names.size <= set.size()

  if names.last() is some(last) {
    a_set_has_room_for(names[..names.size - 1], set.without(last))
  }
}

proof fn nothing_beats_unrestricted(rules: Tables, situation: Situation) {
  require is_best(rules, situation, members(situation.history.failed), :unrestricted)
  claim are_smallest(rules, situation, [])
}

// It's enough to find a smallest way to each goal, and then to put the smallest first.
proof fn the_smallest_are_suggested(rules: Tables, situation: Situation, present: Verdict) {
  spec failed = members(situation.history.failed)

  require is_best(rules, situation, failed, present)

  claim every found: List<Repair> {
    every sorted: List<Repair> {
      if Goal.better_than(present).has_a_smallest_in(found, rules, situation)
          and Goal.unrestricted.has_a_smallest_in(found, rules, situation)
          and has_smallest_first(sorted, found) {
        are_smallest(rules, situation, sorted)
      }
    }
  }

  prove every other: Verdict {
    if is_best(rules, situation, failed, other) { other == present }
  } by {
    verdict.no_other_verdict_grants_the_same(present)
  }
}
