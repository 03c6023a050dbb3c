// A slow model of the library, which the tests in this folder compare it with. It flies a history a
// minute or a flight at a time, and then tries every way of choosing the allowances. It calls none
// of the library's code, so that one slip can't change both.
//
// The library remembers where each clock started. The model counts the time that has been used, and
// does so in two ways, which `Run` describes.
import /dispatch { Allowance, Amount, Case, Draft, Entry, Event, Standing, Verdict }

// An amount of minutes and of flights.
pub type Left = (Int, Int)

// The model's verdict is its choices, with the most minutes first.
pub type Choices = List<Left>

const endless = 1_000_000
pub const grounded: Choices = []
pub const free: Choices = [(endless, endless)]

fn fits(wanted: Left, choice: Left) -> Bool { wanted.0 <= choice.0 and wanted.1 <= choice.1 }

pub fn permits_all(choices: Choices, others: Choices) -> Bool {
  others.all(other => choices.any(choice => fits(other, choice)))
}

pub fn is_better(one: Choices, other: Choices) -> Bool {
  permits_all(one, other) and not permits_all(other, one)
}

pub fn works(draft: Draft, failed: [Text], name: Str) -> Bool {
  if failed.any(each => each == name) { return false }
  if draft.components.first_where(each => each.name == name) is some(component) {
    return component.needs.all(each => works(draft, failed, each))
  }

  function = draft.functions.first_where(each => each.name == name) else panic("it's declared")
  function.sources.count(each => works(draft, failed, each)) >= function.at_least
}

pub fn all_out(draft: Draft, failed: [Text], entry: Entry) -> Bool {
  entry.combination.all(name => not works(draft, failed, name))
}

// An engine partway through its history.
pub data Run {
  failed: List<Text> = [],
  minutes: Int = 0,
  flights: Int = 0,
  // For each entry, how long its whole combination has been out. Limits are counted by these alone.
  stopwatches: List<Left>,
  // For each component and function, how long it has been out, or been a suspect. The rules for
  // swaps move time from name to name, which the entries' stopwatches couldn't follow. So they're
  // applied to these, and `record` then puts the stopwatches forward.
  time_out: Map<Text, Left>,
  suspects: List<Text> = [],  // The positions that a fault has left since the last flight.
}

fn Run.fly_to(edit self, draft: Draft, minutes: Int, flights: Int) {
  while (@minutes, @flights) != (minutes, flights) {
    step = if @minutes < minutes { (1, 0) } else { (0, 1) }
    @minutes += step.0
    @flights += step.1
    if step.1 > 0 { @suspects.clear() }
    for i, entry in draft.entries {
      running = (@stopwatches[i].0 + step.0, @stopwatches[i].1 + step.1)
      @stopwatches[i] = if all_out(draft, @failed, entry) { running } else { (0, 0) }
    }

    for name, edit time in @time_out {
      is_cleared = works(draft, @failed, name) and not @suspects.has(name)
      time = if is_cleared { (0, 0) } else { (time.0 + step.0, time.1 + step.1) }
    }
  }
}

// Each fault takes the time that it has used to its new position.
fn Run.swap_parts(edit self, one: Text, other: Text) {
  before = copy @time_out
  for edit name in @failed {
    destination = if name == one { other } else if name == other { one } else { continue }
    @time_out[destination] = [before[name], before[destination]].max() else panic("there are two")
    @suspects.push(name)
    name = destination
  }
}

// Whatever would be out with just the outages of some age is at least that old itself.
fn Run.age_losses(edit self, draft: Draft) {
  outages =
    @time_out.keys().filter(name => @time_out[name] != (0, 0) and not works(draft, @failed, name))
  for age in Set.of(outages.map(name => @time_out[name])) {
    as_old = outages.filter(name => fits(age, @time_out[name]))
    for name, edit time in @time_out {
      if not works(draft, as_old, name) { time = max(time, age) }
    }
  }
}

fn Run.record(edit self, draft: Draft, event: Event) {
  before = copy @time_out
  if event.with is some(other) {
    @swap_parts(event.component, other)
  } else {
    @failed.retain(name => name != event.component)
    if event.event is :fault { @failed.push(event.component) }
  }

  @age_losses(draft)

  // An entry's stopwatch is put forward to the least time of any of its members. That's needed if
  // one was just given more time, or is a suspect, whose time runs on while the stopwatch is at
  // zero. Other entries are skipped on purpose. Their stopwatches then owe nothing to `time_out`,
  // and so check the library's rule for combinations instead of repeating it.
  for i, entry in draft.entries {
    if entry.combination.all(name => @time_out[name] == before[name] and not @suspects.has(name)) {
      continue
    }

    @stopwatches[i] = entry.combination.map(name => @time_out[name]).min() else panic("not empty")
  }
}

pub fn fly(draft: Draft, case: Case) -> Run {
  names = draft.components.map(each => each.name) + draft.functions.map(each => each.name)
  var run = Run {
    stopwatches: draft.entries.map(_ => (0, 0)),
    time_out: Map.of(names, name => ("{name}", (0, 0))),
  }

  for event in case.history {
    run.fly_to(draft, event.hours.minutes, event.flights)
    run.record(draft, event)
  }

  run.fly_to(draft, case.now.hours.minutes, case.now.flights)
  run
}

pub fn model_verdict(draft: Draft, case: Case) -> Choices {
  verdict_after(draft, case, fly(draft, case))
}

pub fn verdict_after(draft: Draft, case: Case, run: Run) -> Choices {
  for fault in run.failed {
    if not draft.entries.any(entry => entry.combination == [fault]) { return grounded }
  }

  for function in draft.functions {
    if function.essential and not works(draft, run.failed, function.name) { return grounded }
  }

  var plans = free
  for i, entry in draft.entries {
    if not all_out(draft, run.failed, entry) { continue }
    var extended = Set<Left>()
    for allowance in entry.allowances {
      if not allowance.backups.all(name => works(draft, run.failed, name)) { continue }
      if not allowance.conditions.all(name => case.conditions.has(name)) { continue }
      minutes = allowance.hours.map(limit => limit.minutes - run.stopwatches[i].0) else endless
      flights = allowance.flights.map(limit => limit - run.stopwatches[i].1) else endless
      for plan in plans { extended.add((min(plan.0, minutes), min(plan.1, flights))) }
    }

    plans = extended.keys()
  }

  usable = plans.filter(plan => plan.0 >= case.next_flight.minutes and plan.1 >= 1)
  unbeaten = usable.filter(plan => not usable.any(other => other != plan and fits(plan, other)))
  unbeaten.sorted().reversed()
}

// The model's verdict once these repairs have really been entered in the history.
pub fn after_repairs(draft: Draft, case: Case, components: [Text]) -> Choices {
  events = components.map(component => {
    Event { event: :repair, component, hours: case.now.hours, flights: case.now.flights }
  })

  model_verdict(draft, Case { ..case, history: case.history + events })
}

// An allowance's standing, in the model's words. Just one of its problems is given.
pub fn model_standing(
  draft: Draft,
  case: Case,
  run: Run,
  used: Left,
  allowance: Allowance,
) -> Text {
  for name in allowance.backups {
    if not works(draft, run.failed, name) { return "backup {name}" }
  }

  for name in allowance.conditions {
    if not case.conditions.has(name) { return "condition {name}" }
  }

  minutes = allowance.hours.map(limit => limit.minutes - used.0) else endless
  flights = allowance.flights.map(limit => limit - used.1) else endless
  if minutes >= 1 and flights < 1 { return "flights" }
  if minutes < case.next_flight.minutes {
    "minutes {minutes}"
  } else {
    "usable {minutes} {flights}"
  }
}

// Each set of these names, with the smallest first.
pub fn sets_within(names: [Text]) -> List<List<Text>> {
  sets = List.filled_by(1 << names.size, mask => {
    var set = List<Text>()
    for i, name in names {
      if (mask >> i) % 2 == 1 { set.push(name) }
    }

    set
  })

  sets.sorted().sorted_by(set => set.size)
}

// The library's answers in the model's terms, so that the two can be compared.

fn plain(amount: Amount) -> Int {
  if amount.is_unlimited { endless } else { amount.count }
}

pub fn as_choices(outcome: Verdict) -> Choices {
  match outcome {
    :unrestricted => free
    :time_limited(choices) => choices.map(left => (plain(left.minutes), plain(left.flights)))
    :forbidden => grounded
  }
}

pub fn as_words(standing: Standing) -> Text {
  match standing {
    :usable(left) => "usable {plain(left.minutes)} {plain(left.flights)}"
    :refused(:backup_out(name)) => "backup {name}"
    :refused(:condition_unmet(name)) => "condition {name}"
    :refused(:too_few_minutes(minutes)) => "minutes {minutes}"
    :refused(:no_flights_left) => "flights"
  }
}
