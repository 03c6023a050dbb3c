// Finds the faults that decide a verdict, and the repairs that would improve it.
//
// There are exponentially many sets of repairs, so there are two searches for them:
// - The quick one, `Search.quick_ways`, always runs. It judges the engine just a few times for each
//   fault. It finds every single repair that helps, but a larger set may not be a smallest.
// - The exhaustive one, `Search.smallest_way_missing_from`, makes up for that. It may have to try
//   every set, so it only runs with 12 faults or fewer. It adds one set at most for each goal.
//
// Both rely on the rule that more faults never make a verdict better, which is proved as
// `more_faults_are_never_better`.
part proofs/repairs

import ./engine { members }
import ./fault_sets { is_set_of, sets_of }
import ./relief { are_required, required_conditions }
import ./remaining { Remaining, is_within_one, no_limits }
import ./repeats { has_no_repeats }
import ./tables { Tables }
import ./verdict { Situation, Verdict, granted, is_best, is_no_better, judge, permits }

// With more faults than this, there are too many sets of repairs to be sure of a smallest.
const max_faults_for_smallest = 12

// Components to repair together, the verdict once that's done, and the conditions that it requires.
pub data Repair { components: List<Text>, verdict: Verdict, required_conditions: List<Text> }

// Drops each name that `is_enough` can do without. None of those that remain can be spared.
fn pared_down(names: [Text], is_enough: fn(Set<Text>) -> Bool) -> List<Text> {
  var kept = Set.of(names)
  for name in reverse names {
    kept.swap_remove(name)
    if not is_enough(kept) { kept.add(name) }
  }

  names.filter(name => kept.has(name))
}

// Returns faults that would still give the engine's verdict if the others were repaired now, and
// wouldn't with any one more repaired.
pub fn deciding_faults(rules: Tables, situation: Situation) -> List<Text> {
  failed = situation.history.failed
  present = judge(rules, situation, failed)
  pared_down(failed.keys().sorted(), faults => judge(rules, situation, faults) == present)
}

// Returns ways to get any better verdict, and ways to get to unrestricted. They include every
// single repair that helps and, unless there are too many faults, a smallest way to each. The
// smallest come first, and among those a better verdict does.
pub fn suggest_repairs(rules: Tables, situation: Situation) -> List<Repair> {
  claim every repair in result { is_right(rules, situation, repair) }
  claim if situation.history.failed.size <= 12 { are_smallest(rules, situation, result) }

  present = judge(rules, situation, situation.history.failed)
  if present is :unrestricted {
    proof nothing_beats_unrestricted(rules, situation)
    return []
  }

  proof the_smallest_are_suggested(rules, situation, present)
  in_order(find_repairs(rules, situation, present))
}

// Runs both searches for both goals. `present` is the engine's verdict as it stands.
fn find_repairs(rules: Tables, situation: Situation, take present: Verdict) -> List<Repair> {
  proved require is_best(rules, situation, members(situation.history.failed), present)
  claim every repair in result { is_right(rules, situation, repair) }
  claim if situation.history.failed.size <= max_faults_for_smallest {
    Goal.better_than(old present).has_a_smallest_in(result, rules, situation)
      and Goal.unrestricted.has_a_smallest_in(result, rules, situation)
  }

  faults = situation.history.failed.keys().sorted()
  to_better = Search(rules, situation, faults, :better_than(present))
  to_unrestricted = Search(rules, situation, faults, :unrestricted)
  ways = Set.of(to_better.quick_ways() + to_unrestricted.quick_ways()).keys()
  var repairs = ways.map(components => repair_of(rules, situation, components))
  if faults.size <= max_faults_for_smallest {
    // Unrestricted is looked for first, since the same set may be a smallest way to do better.
    to_unrestricted.add_smallest_if_missing(edit repairs)
    to_better.add_smallest_if_missing(edit repairs)
  }

  repairs
}

// Puts the smallest first, and among those of one size a better verdict.
//
// That takes two sorts, with the lesser key first. The second has to be stable, as `sort_by` is, or
// it would lose the order of the verdicts. It's a sort of its own because the proof that a smallest
// comes first then needs nothing about verdicts.
fn in_order(take repairs: List<Repair>) -> List<Repair> {
  claim every repair in result { (old repairs).has(repair) }
  claim has_smallest_first(result, old repairs)

  // A sort can't go by `is_better_than`, which leaves some pairs unordered. This order agrees with
  // it, since a better verdict has the greater choice where the two first differ.
  repairs.sort_with((a, b) => a.verdict.choices() > b.verdict.choices())
  repairs.sort_by(repair => repair.components.size)
  repairs
}

fn repair_of(rules: Tables, situation: Situation, components: List<Text>) -> Repair {
  claim is_right(rules, situation, result)

  faults = situation.history.failed.difference(Set.of(components))
  outcome = judge(rules, situation, faults)
  required = required_conditions(rules, situation, faults, outcome)

  spec left = left_after(situation, SpecSet.of(components))
  proof verdict.same_faults_have_the_same_best(rules, situation, members(faults), left, outcome)
  proof relief.same_faults_require_the_same(
    rules,
    situation,
    members(faults),
    left,
    outcome,
    required,
  )
  Repair { components, verdict: outcome, required_conditions: required }
}

// What a set of repairs is meant to give.
type Goal = better_than(Verdict) | unrestricted

fn Goal.is_met_by(self, outcome: Verdict) -> Bool {
  match self {
    :better_than(present) => outcome.is_better_than(present)
    :unrestricted => outcome is :unrestricted
  }
}

// Whether the goal is missed even if this is the only fault left.
fn Goal.needs_repair_of(self, fault: Text, rules: Tables, situation: Situation) -> Bool {
  claim if result and is_goal_for(self, rules, situation) and situation.history.failed.has(fault) {
    is_unavoidable(fault, self, rules, situation)
  }

  left = Set.of([fault])
  outcome = judge(rules, situation, left)
  proof a_fault_that_fails_alone_is_unavoidable(
    fault,
    self,
    rules,
    situation,
    members(left),
    outcome,
  )
  not @is_met_by(outcome)
}

// What both searches start from. A "way" is a set of repairs that's enough to meet the goal.
type Search {
  rules: read Tables,
  situation: read Situation,
  goal: Goal,
  faults: [Text],
  unavoidable: List<Text>,  // No set is enough without all of these.
}
  claim is_goal_for(@goal, @rules, @situation) and are_faults_of(@faults, @situation)
  claim has_no_repeats(@unavoidable)
  claim every fault in @unavoidable { is_unavoidable(fault, @goal, @rules, @situation) }

fn Search.new(rules: Tables, situation: Situation, faults: [Text], goal: Goal) -> Search {
  proved require is_goal_for(goal, rules, situation) and are_faults_of(faults, situation)
  claim identical(result.rules, rules)
    and identical(result.situation, situation)
    and result.goal == goal

  unavoidable = faults.filter(fault => goal.needs_repair_of(fault, rules, situation))
  Search { rules, situation, goal, faults, unavoidable }
}

fn Search.is_enough(self, repaired: Set<Text>) -> Bool {
  claim every same: SpecSet<Text> {
    if every name in @faults { same.has(name) == repaired.has(name) } { result == @would_do(same) }
  }

  left = @situation.history.failed.difference(repaired)
  outcome = judge(@rules, @situation, left)
  prove every same: SpecSet<Text> {
    if every name in @faults { same.has(name) == repaired.has(name) } {
      @goal.is_met_by(outcome) == @would_do(same)
    }
  } by {
    verdict.same_faults_have_the_same_best(
      @rules,
      @situation,
      members(left),
      left_after(@situation, same),
      outcome,
    )
    a_verdict_shows_whether_a_goal_is_met(
      @goal,
      @rules,
      @situation,
      left_after(@situation, same),
      outcome,
    )
  }

  @goal.is_met_by(outcome)
}

// The quick search. Returns sets of repairs that are enough, with none to spare. Each has the
// repairs that can't be avoided. If one more is enough, every such choice is given. Otherwise one
// larger set is, which depends on the order of the names and may not be a smallest.
fn Search.quick_ways(self) -> List<List<Text>> {
  if @is_enough(Set.of(@unavoidable)) { return [@unavoidable] }

  ways = @faults.map(fault => @unavoidable + [fault]).filter(way => @is_enough(Set.of(way)))
  if ways.is_empty() { return [pared_down(@faults, way => @is_enough(way))] }
  ways.map(way => way.sorted())
}

// The exhaustive search. It tries the unavoidable repairs with each set of the others, from the
// smallest up, and returns the first that's enough. It stops with none once it reaches the size of
// one of `known` that meets the goal, which is then a smallest.
fn Search.smallest_way_missing_from(self, known: [Repair]) -> List<Text>? {
  claim if result is some(way) { @would_do(SpecSet.of(way)) }
  claim every repaired: SpecSet<Text> {
    if @would_do(repaired) {
      if result is some(way) {
        way.size <= repaired.size()
      } else {
        has_one_within(known, @goal, repaired.size())
      }
    }
  }

  others = @faults.filter(fault => not @unavoidable.has(fault))
  proof each_way_is_among_the_sets(self, others)
  for more in 0..others.size + 1 {
    invariant every repaired: SpecSet<Text> {
      if @would_do(repaired) { among(others, repaired).size >= more }
    }

    size = @unavoidable.size + more
    if known.any(repair => repair.components.size <= size and @goal.is_met_by(repair.verdict)) {
      return none
    }

    sets = sets_of(others, more)
    proof fault_sets.each_set_is_made_once(others, more)
    for at, extra in sets {
      invariant every repaired: SpecSet<Text> {
        if @would_do(repaired) { not sets[..at].has(among(others, repaired)) }
      }

      way = @unavoidable + extra
      if @is_enough(Set.of(way)) {
        prove every name: Text { SpecSet.of(way.sorted()).has(name) == way.has(name) }
        return way.sorted()
      }
    }
  }

  none
}

// Makes a suggestion of what the exhaustive search finds, if it finds anything.
fn Search.add_smallest_if_missing(self, edit repairs: List<Repair>) {
  claim @goal.has_a_smallest_in(repairs, @rules, @situation)
  claim (old repairs).is_prefix_of(repairs)
  claim every repair in repairs[old repairs.size..] { is_right(@rules, @situation, repair) }

  way = @smallest_way_missing_from(repairs) else return
  repair = repair_of(@rules, @situation, way)
  proof a_verdict_shows_whether_a_goal_is_met(
    @goal,
    @rules,
    @situation,
    left_after(@situation, SpecSet.of(way)),
    repair.verdict,
  )
  repairs.push(repair)
}

// The rest are the terms in which the claims on `suggest_repairs` are stated. None of it runs.

pub spec fn left_after(situation: Situation, repaired: SpecSet<Text>) -> SpecSet<Text> {
  members(situation.history.failed).difference(repaired)
}

// Whether a repair has the right verdict and conditions for the faults that it leaves.
pub spec fn is_right(rules: Tables, situation: Situation, repair: Repair) -> Bool {
  faults = left_after(situation, SpecSet.of(repair.components))
  is_best(rules, situation, faults, repair.verdict)
    and are_required(rules, situation, faults, repair.verdict, repair.required_conditions)
}

// Whether the first suggestion is no larger than any set of repairs that improves the verdict, and
// one that gives unrestricted is no larger than any other set that does.
pub spec fn are_smallest(rules: Tables, situation: Situation, repairs: [Repair]) -> Bool {
  opaque

  every present: Verdict {
    every repaired: SpecSet<Text> {
      every outcome: Verdict {
        if is_best(rules, situation, members(situation.history.failed), present)
            and is_best(rules, situation, left_after(situation, repaired), outcome)
            and not is_no_better(outcome, present) {
          repairs.size > 0
            and repairs[0].components.size <= repaired.size()
            and if outcome is :unrestricted {
              any repair in repairs {
                repair.verdict is :unrestricted and repair.components.size <= repaired.size()
              }
            }
        }
      }
    }
  }
}
