// Finds the faults that decide a verdict, and the repairs that would improve it.
//
// There can be exponentially many such sets, so these searches don't list them all. They rely on
// the rule that one more fault never makes a verdict better (`more_faults_are_never_better`).
import ./engine { members }
import ./fault_sets { sets_of }
import ./relief { are_required, required_conditions }
import ./tables { Tables }
import ./verdict { Situation, Verdict, is_best, judge }

// With more faults than this, there are too many sets of repairs to be sure of a smallest.
const max_faults_for_smallest = 12

// Components to repair together, the verdict once that's done, and the conditions that it requires.
pub data Repair { components: List<Text>, verdict: Verdict, required_conditions: List<Text> }

// Drops each name that `is_enough` can do without. None of those that remain can be spared.
fn pared_down(names: [Text], is_enough: fn(Set<Text>) -> Bool) -> List<Text> {
  var kept = Set.of(names)
  for name in reverse names {
    kept.swap_remove(name)
    if not is_enough(kept) { kept.add(name) }
  }

  names.filter(name => kept.has(name))
}

// Returns faults that would still give the engine's verdict if the others were repaired now, and
// wouldn't with any one more repaired.
pub fn deciding_faults(rules: Tables, situation: Situation) -> List<Text> {
  failed = situation.history.failed
  present = judge(rules, situation, failed)
  pared_down(failed.keys().sorted(), faults => judge(rules, situation, faults) == present)
}

type Goal = better_than(Verdict) | unrestricted

fn Goal.is_met_by(self, outcome: Verdict) -> Bool {
  match self {
    :better_than(present) => outcome.is_better_than(present)
    :unrestricted => outcome is :unrestricted
  }
}

// A search for sets of repairs that are enough to meet a goal.
type Search {
  rules: read Tables,
  situation: read Situation,
  goal: Goal,
  faults: [Text],
  unavoidable: List<Text>,  // No set is enough without all of these.
}

fn Search.new(rules: Tables, situation: Situation, faults: [Text], goal: Goal) -> Search {
  unavoidable = faults.filter(fault => not goal.is_met_by(judge(rules, situation, Set.of([fault]))))
  Search { rules, situation, goal, faults, unavoidable }
}

fn Search.is_enough(self, repaired: Set<Text>) -> Bool {
  @goal.is_met_by(judge(@rules, @situation, @situation.history.failed.difference(repaired)))
}

// Returns sets of repairs that are enough, with none to spare. Each has the repairs that can't be
// avoided. If one more is enough, every such choice is given, and otherwise one larger set is.
fn Search.ways(self) -> List<List<Text>> {
  if @is_enough(Set.of(@unavoidable)) { return [@unavoidable] }

  ways = @faults.map(fault => @unavoidable + [fault]).filter(way => @is_enough(Set.of(way)))
  if ways.is_empty() { return [pared_down(@faults, way => @is_enough(way))] }
  ways.map(way => way.sorted())
}

// Returns a smallest set of repairs that's enough, unless one of `known` is already as small.
fn Search.smaller_way(self, known: [Repair]) -> List<Text>? {
  others = @faults.filter(fault => not @unavoidable.has(fault))
  for more in 0..=others.size {
    size = @unavoidable.size + more
    if known.any(repair => repair.components.size <= size and @goal.is_met_by(repair.verdict)) {
      return none
    }

    for extra in sets_of(others, more) {
      way = @unavoidable + extra
      if @is_enough(Set.of(way)) { return way.sorted() }
    }
  }

  none
}

pub spec fn left_after(situation: Situation, repaired: SpecSet<Text>) -> SpecSet<Text> {
  members(situation.history.failed).difference(repaired)
}

// Whether a repair has the right verdict and conditions for the faults that it leaves.
pub spec fn is_right(rules: Tables, situation: Situation, repair: Repair) -> Bool {
  faults = left_after(situation, SpecSet.of(repair.components))
  is_best(rules, situation, faults, repair.verdict)
    and are_required(rules, situation, faults, repair.verdict, repair.required_conditions)
}

fn repair_of(rules: Tables, situation: Situation, components: List<Text>) -> Repair {
  claim is_right(rules, situation, result)

  faults = situation.history.failed.difference(Set.of(components))
  outcome = judge(rules, situation, faults)
  required = required_conditions(rules, situation, faults, outcome)

  spec left = left_after(situation, SpecSet.of(components))
  proof verdict.same_faults_have_the_same_best(rules, situation, members(faults), left, outcome)
  proof relief.same_faults_require_the_same(
    rules,
    situation,
    members(faults),
    left,
    outcome,
    required,
  )
  Repair { components, verdict: outcome, required_conditions: required }
}

// Returns ways to get any better verdict, and ways to get to unrestricted. They include every
// single repair that helps and, unless there are too many faults, a smallest way to each. The
// smallest come first, and among those a better verdict does.
pub fn suggest_repairs(rules: Tables, situation: Situation) -> List<Repair> {
  claim every repair in result { is_right(rules, situation, repair) }

  present = judge(rules, situation, situation.history.failed)
  if present is :unrestricted { return [] }

  faults = situation.history.failed.keys().sorted()
  to_better = Search(rules, situation, faults, :better_than(present))
  to_unrestricted = Search(rules, situation, faults, :unrestricted)
  ways = Set.of(to_better.ways() + to_unrestricted.ways()).keys()
  var repairs = ways.map(components => repair_of(rules, situation, components))
  if faults.size <= max_faults_for_smallest {
    // Unrestricted is looked for first, since the same set may be a smallest way to do better.
    if to_unrestricted.smaller_way(repairs) is some(way) {
      repairs.push(repair_of(rules, situation, way))
    }

    if to_better.smaller_way(repairs) is some(way) {
      repairs.push(repair_of(rules, situation, way))
    }
  }

  repairs.sort_with((a, b) => a.goes_before(b))
  repairs
}

fn Repair.goes_before(self, other: Repair) -> Bool {
  if @components.size != other.components.size { return @components.size < other.components.size }

  // A sort can't go by `is_better_than`, which leaves some pairs unordered. This order agrees with
  // it, since a better verdict has the greater choice where the two first differ.
  @verdict.choices() > other.verdict.choices()
}
