// Tries every small set of faults against the tables, and keeps what's worth reading.
import ./fault_sets { extensions, has_more_sets, sets_of, subsets }
import ./history { History }
import ./hours { Count, Hours }
import ./relief { required_conditions }
import ./remaining { Remaining, shared_choices }
import ./tables { Tables, TablesError, check_conditions }
import ./verdict { EntryFinding, Situation, Verdict, applies, judge }

pub type SetSize = Int where 1 <= it <= 4, "must be from 1 to 4"

const max_sets = 5_000_000

pub type SurveyError = size_out_of_range(Int) | too_many_sets

pub SurveyError is Shown {
  fn text(self) -> Text {
    match self {
      :size_out_of_range(size) => "the size of the sets must be from 1 to 4, and not {size}"
      :too_many_sets => "there are more sets than the limit of {max_sets.with_commas()}"
    }
  }
}

// How many of the sets of one size get each verdict.
pub data Tally { size: Int, unrestricted: Count = 0, time_limited: Count = 0, forbidden: Count = 0 }

fn Tally.add(edit self, outcome: Verdict) {
  match outcome {
    :unrestricted => @unrestricted += 1
    :time_limited(_) => @time_limited += 1
    :forbidden => @forbidden += 1
  }
}

// What forbids a set of faults, as an assessment gives it. It's all empty if nothing does.
pub data Reasons {
  lost_essential_functions: List<Text>,
  unlisted_faults: List<Text>,
  entries: List<EntryFinding>,  // These apply, and have no usable allowance.
}

fn reasons_against(rules: Tables, situation: Situation, faults: [Text]) -> Reasons {
  out = rules.engine.out(Set.of(faults))
  essential = out.keys().filter(name => rules.engine.role(name) == :essential_function)
  unexcused =
    rules.entries.filter(entry => applies(entry, out) and situation.choices(entry, out).is_empty())

  Reasons {
    lost_essential_functions: essential.sorted(),
    unlisted_faults: faults.filter(name => not rules.listed.has(name)),
    entries: unexcused.map(entry => situation.finding(entry, out)),
  }
}

// A set of faults whose verdict the smaller listed sets within it don't tell.
pub data ListedSet {
  faults: List<Text>,
  verdict: Verdict,
  required_conditions: List<Text>,
  reasons: Reasons,
}

// A component or function that has no entry to itself, and the first set of faults that may be
// dispatched with it out.
pub data OutWithNoEntry { name: Text, faults: List<Text> }

pub data Survey {
  counts: List<Tally>,
  listed: List<ListedSet>,  // Smaller sets come first, and then they're sorted name by name.
  out_with_no_entry: List<OutWithNoEntry>,  // These are sorted by name.
  unused_allowances: List<Text>,  // These are in the tables' order.
}

// The sets that have been listed so far, and where each one is among them.
type Listing { sets: List<ListedSet> = [], positions: Map<List<Text>, Size> = Map() }

// Whether the listed sets within `faults` already tell its verdict, which is `outcome`.
fn Listing.tells(
  self,
  rules: Tables,
  situation: Situation,
  faults: [Text],
  outcome: Verdict,
) -> Bool {
  var offers = List<List<Remaining>>(), named = Set<Text>()
  for smaller in subsets(faults) {
    at = @positions.get(smaller) else continue
    offers.push(@sets[at].verdict.choices())
    named.extend(@sets[at].required_conditions)
  }

  if shared_choices(offers) != outcome.choices() { return false }

  // The set's own line might name other conditions that would do as well, so it's judged again.
  named == situation.conditions
    or judge(rules, Situation { ..situation, conditions: named }, Set.of(faults)) == outcome
}

// Lists the set unless its verdict is already told. The smaller sets have to be considered first.
fn Listing.consider(
  edit self,
  rules: Tables,
  situation: Situation,
  faults: List<Text>,
  outcome: Verdict,
) {
  if faults.size > 1 and @tells(rules, situation, faults, outcome) { return }

  required = required_conditions(rules, situation, Set.of(faults), outcome)
  reasons = reasons_against(rules, situation, faults)
  @positions[faults] = @sets.size
  @sets.push(ListedSet { faults, verdict: outcome, required_conditions: required, reasons })
}

// What has been seen so far in the sets that may be dispatched, whether or not they're listed.
type Usage { first_out_with: Map<Text, List<Text>> = Map(), usable: Set<Text> = Set() }

fn Usage.add(edit self, rules: Tables, situation: Situation, faults: [Text]) {
  out = rules.engine.out(Set.of(faults))

  // `rules.listed` also leaves out an entry with no allowances, but that would have forbidden.
  for name in out {
    if not rules.listed.has(name) and not @first_out_with.has(name) {
      @first_out_with[name] = faults
    }
  }

  for entry in rules.entries {
    if not applies(entry, out) { continue }
    for allowance in entry.allowances {
      if situation.standing(entry, allowance, out) is :usable(_) { @usable.add(allowance.name) }
    }
  }
}

fn Usage.out_with_no_entry(self) -> List<OutWithNoEntry> {
  @first_out_with
    .map((name, faults) => OutWithNoEntry { name, faults })
    .sorted_by(each => each.name[..])
}

fn Usage.unused_allowances(self, rules: Tables) -> List<Text> {
  names = rules.entries.flat_map(entry => entry.allowances.map(allowance => Text(allowance.name)))
  names.filter(name => not @usable.has(name))
}

pub fn Survey.of(rules: Tables, largest: Int, met: [Text]) -> Survey
    fails SurveyError | TablesError {
  if SetSize.of(largest) is none { fail SurveyError.size_out_of_range(largest) }
  check_conditions(rules.conditions, met)
  components = rules.engine.items.filter(item => item.role is :component)
  names = components.map(item => item.name).sorted()
  if has_more_sets(names.size, largest, max_sets) { fail SurveyError.too_many_sets }

  // On a new engine no clock has run, just as if the faults had all appeared a moment ago.
  situation = Situation {
    history: History(),
    conditions: Set.of(met),
    next_flight: Hours { minutes: 1 },
  }

  var counts = List<Tally>(), listing = Listing {}, usage = Usage {}
  for size in 1..=largest {
    var tally = Tally { size }

    // There may be millions of sets of this size, so they aren't all made at once.
    for smaller in sets_of(names, size - 1) {
      for faults in extensions(names, smaller) {
        outcome = judge(rules, situation, Set.of(faults))
        tally.add(outcome)
        if outcome is not :forbidden { usage.add(rules, situation, faults) }
        listing.consider(rules, situation, faults, outcome)
      }
    }

    counts.push(tally)
  }

  Survey {
    counts,
    listed: listing.sets,
    out_with_no_entry: usage.out_with_no_entry(),
    unused_allowances: usage.unused_allowances(rules),
  }
}
