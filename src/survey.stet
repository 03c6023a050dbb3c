// Tries every small set of faults against the tables, and keeps what's worth reading.
import ./engine { members }
import ./fault_sets { each_with_one_more, extensions, has_more_sets, is_set_of, sets_of, subsets }
import ./history { History }
import ./hours { Count, Hours }
import ./relief { required_conditions }
import ./remaining { Remaining, all_cover, shared_choices }
import ./repeats { has_no_repeats }
import ./survey_meaning {
  counts_each_once, hides_nothing, is_at_once, is_inside, is_right_line, is_tally_of,
  is_verdict_at_once, lines_allow,
}
import ./tables { Tables, TablesError, check_conditions }
import ./verdict { EntryFinding, Situation, Verdict, applies, judge }

pub type SetSize = Int where 1 <= it <= 4, "must be from 1 to 4"

const max_sets = 5_000_000

pub type SurveyError = size_out_of_range(Int) | too_many_sets

pub SurveyError is Shown {
  fn text(self) -> Text {
    match self {
      :size_out_of_range(size) => "the size of the sets must be from 1 to 4, and not {size}"
      :too_many_sets => "there are more sets than the limit of {max_sets.with_commas()}"
    }
  }
}

// How many of the sets of one size get each verdict.
pub data Tally {
  size: SetSize,
  unrestricted: Count = 0,
  time_limited: Count = 0,
  forbidden: Count = 0,
}

fn Tally.add(edit self, outcome: Verdict) {
  match outcome {
    :unrestricted => @unrestricted += 1
    :time_limited(_) => @time_limited += 1
    :forbidden => @forbidden += 1
  }
}

// What forbids a set of faults, as an assessment gives it. It's all empty if nothing does.
pub data Reasons {
  lost_essential_functions: List<Text>,
  unlisted_faults: List<Text>,
  entries: List<EntryFinding>,  // These apply, and have no usable allowance.
}

fn reasons_against(rules: Tables, situation: Situation, faults: [Text]) -> Reasons {
  out = rules.engine.out(Set.of(faults))
  essential = out.keys().filter(name => rules.engine.role(name) == :essential_function)
  unexcused =
    rules.entries.filter(entry => applies(entry, out) and situation.choices(entry, out).is_empty())

  Reasons {
    lost_essential_functions: essential.sorted(),
    unlisted_faults: faults.filter(name => not rules.listed.has(name)),
    entries: unexcused.map(entry => situation.finding(entry, out)),
  }
}

// A set of faults whose verdict the smaller listed sets within it don't tell.
pub data ListedSet {
  faults: List<Text>,
  verdict: Verdict,
  required_conditions: List<Text>,
  reasons: Reasons,
}

// A component or function that has no entry to itself, and the first set of faults that may be
// dispatched with it out.
pub data OutWithNoEntry { name: Text, faults: List<Text> }

pub data Survey {
  counts: List<Tally>,
  listed: List<ListedSet>,  // Smaller sets come first, and then they're sorted name by name.
  out_with_no_entry: List<OutWithNoEntry>,  // These are sorted by name.
  unused_allowances: List<Text>,  // These are in the tables' order.
}

fn verdict_of(rules: Tables, situation: Situation, faults: [Text]) -> Verdict {
  spec met = members(situation.conditions)
  proved require is_at_once(situation, met)
  claim is_verdict_at_once(rules, met, faults, result)

  failed = Set.of(faults)
  proof survey_meaning.a_new_engine_is_judged_at_once(
    rules,
    situation,
    met,
    members(failed),
    faults,
  )
  judge(rules, situation, failed)
}

// The sets that have been listed so far, and where each one is among them.
type Listing { sets: List<ListedSet> = [], positions: Map<List<Text>, Size> = Map() }
  claim every faults, at in @positions { at < @sets.size and @sets[at].faults == faults }

// Whether the listed sets within `faults` already tell its verdict, which is `outcome`.
fn Listing.tells(
  self,
  rules: Tables,
  situation: Situation,
  faults: [Text],
  outcome: Verdict,
) -> Bool {
  spec met = members(situation.conditions)
  proved require is_at_once(situation, met), is_verdict_at_once(rules, met, faults, outcome)
  claim if result { hides_nothing(rules, @sets, faults) }

  var offers = List<List<Remaining>>(), named = Set<Text>()
  for smaller in subsets(faults) {
    invariant every others: SpecSet<Text> {
      every wanted: Remaining {
        if lines_allow(@sets, faults, others, wanted) {
          all_cover(offers, wanted) and others.has_all(members(named))
        }
      }
    }

    at = @positions.get(smaller) else continue
    prove is_inside(@sets[at].faults, faults)
    offers.push(@sets[at].verdict.choices())
    named.extend(@sets[at].required_conditions)
  }

  if shared_choices(offers) != outcome.choices() { return false }

  proof survey_meaning.less_is_permitted_at_once(rules, met, faults, outcome)
  proof survey_meaning.less_is_permitted_at_once(rules, members(named), faults, outcome)

  // The set's own line might name other conditions that would do as well, so it's judged again.
  named == situation.conditions
    or verdict_of(rules, Situation { ..situation, conditions: named }, faults) == outcome
}

// Lists the set unless its verdict is already told. The smaller sets have to be considered first.
fn Listing.consider(
  edit self,
  rules: Tables,
  situation: Situation,
  faults: List<Text>,
  outcome: Verdict,
) {
  spec met = members(situation.conditions)
  proved require is_at_once(situation, met), is_verdict_at_once(rules, met, faults, outcome)
  claim (old @sets).is_prefix_of(@sets) and hides_nothing(rules, @sets, faults)
  claim if every set in old @sets { is_right_line(rules, met, set) } {
    every set in @sets { is_right_line(rules, met, set) }
  }

  if faults.size > 1 and @tells(rules, situation, faults, outcome) { return }

  failed = Set.of(faults)
  proof survey_meaning.a_new_engine_is_judged_at_once(
    rules,
    situation,
    met,
    members(failed),
    faults,
  )
  required = required_conditions(rules, situation, failed, outcome)
  proof survey_meaning.the_required_are_enough_at_once(
    rules,
    situation,
    met,
    members(failed),
    faults,
    outcome,
    required,
  )
  proof survey_meaning.less_is_permitted_at_once(rules, SpecSet.of(required), faults, outcome)
  reasons = reasons_against(rules, situation, faults)
  @positions[faults] = @sets.size
  @sets.push(ListedSet { faults, verdict: outcome, required_conditions: required, reasons })
  prove is_inside(@sets[@sets.size - 1].faults, faults)
}

// What has been seen so far in the sets that may be dispatched, whether or not they're listed.
type Usage { first_out_with: Map<Text, List<Text>> = Map(), usable: Set<Text> = Set() }

fn Usage.add(edit self, rules: Tables, situation: Situation, faults: [Text]) {
  out = rules.engine.out(Set.of(faults))

  // `rules.listed` also leaves out an entry with no allowances, but that would have forbidden.
  for name in out {
    if not rules.listed.has(name) and not @first_out_with.has(name) {
      @first_out_with[name] = faults
    }
  }

  for entry in rules.entries {
    if not applies(entry, out) { continue }
    for allowance in entry.allowances {
      if situation.standing(entry, allowance, out) is :usable(_) { @usable.add(allowance.name) }
    }
  }
}

fn Usage.out_with_no_entry(self) -> List<OutWithNoEntry> {
  @first_out_with
    .map((name, faults) => OutWithNoEntry { name, faults })
    .sorted_by(each => each.name[..])
}

fn Usage.unused_allowances(self, rules: Tables) -> List<Text> {
  names = rules.entries.flat_map(entry => entry.allowances.map(allowance => Text(allowance.name)))
  names.filter(name => not @usable.has(name))
}

// Judges each set of `size` of the names, in order.
fn survey_size(
  rules: Tables,
  situation: Situation,
  names: [Text],
  size: SetSize,
  edit listing: Listing,
  edit usage: Usage,
) -> Tally {
  spec met = members(situation.conditions)
  proved require is_at_once(situation, met), has_no_repeats(names)
  proved require every set in listing.sets { is_right_line(rules, met, set) }
  claim result.size == size and counts_each_once(rules, met, names, result)
  claim (old listing.sets).is_prefix_of(listing.sets)
  claim every set in listing.sets { is_right_line(rules, met, set) }
  claim every faults: List<Text> {
    if is_set_of(names, size, faults) { hides_nothing(rules, listing.sets, faults) }
  }

  // There may be millions of sets of this size, so they aren't all made at once.
  smaller_sets = sets_of(names, size - 1)
  var tally = Tally { size }
  spec var done = each_with_one_more(names, [])
  for i, smaller in smaller_sets {
    // `done` is the sets that have been judged so far.
    invariant done == each_with_one_more(names, smaller_sets[..i])
    invariant tally.size == size and is_tally_of(rules, met, done, tally)
    invariant every set in listing.sets { is_right_line(rules, met, set) }
    invariant every each: List<Text> {
      if done.has(each) { hides_nothing(rules, listing.sets, each) }
    }

    sets = extensions(names, smaller)
    for j, faults in sets {
      invariant done == each_with_one_more(names, smaller_sets[..i]) + sets[..j]
      invariant tally.size == size and is_tally_of(rules, met, done, tally)

      outcome = verdict_of(rules, situation, faults)
      proof survey_meaning.a_set_has_one_category(rules, met, faults, outcome)
      tally.add(outcome)
      if outcome is not :forbidden { usage.add(rules, situation, faults) }
      spec before = listing.sets
      listing.consider(rules, situation, faults, outcome)
      proof survey_meaning.more_lines_hide_nothing(rules, before, listing.sets)
      spec done = done + [faults]
    }
  }

  proof fault_sets.each_set_is_made_once(names, size)
  prove done == fault_sets.all_sets(names, size)

  tally
}

pub fn Survey.of(rules: Tables, largest: Int, met: [Text]) -> Survey
    fails SurveyError | TablesError {
  claim if succeeds {
    survey_meaning.is_survey(rules, largest, SpecSet.of(met), rules.engine.components(), result)
  }

  if SetSize.of(largest) is none { fail SurveyError.size_out_of_range(largest) }
  check_conditions(rules.conditions, met)
  names = rules.engine.components()
  if has_more_sets(names.size, largest, max_sets) { fail SurveyError.too_many_sets }

  // On a new engine no clock has run, just as if the faults had all appeared a moment ago.
  situation = Situation {
    history: History(),
    conditions: Set.of(met),
    next_flight: Hours { minutes: 1 },
  }

  var counts = List<Tally>(), listing = Listing {}, usage = Usage {}
  for size in 1..largest + 1 {
    invariant counts.size == size - 1
    invariant every at, tally in counts {
      tally.size == at + 1 and counts_each_once(rules, members(situation.conditions), names, tally)
    }

    invariant every faults: List<Text> {
      if 1 <= faults.size < size and is_set_of(names, faults.size, faults) {
        hides_nothing(rules, listing.sets, faults)
      }
    }

    counts.push(survey_size(rules, situation, names, size, edit listing, edit usage))
  }

  proof survey_meaning.same_conditions_survey_alike(
    rules,
    members(situation.conditions),
    SpecSet.of(met),
    names,
  )
  Survey {
    counts,
    listed: listing.sets,
    out_with_no_entry: usage.out_with_no_entry(),
    unused_allowances: usage.unused_allowances(rules),
  }
}
