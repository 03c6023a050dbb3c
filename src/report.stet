// Writes an assessment or a survey for people to read.
import printf
import /dispatch { Assessment, EntryFinding, ListedSet, Survey, Tally }
import ./hours { Hours }
import ./remaining { Remaining, no_limits }
import ./verdict { Standing, Verdict }

fn describe_remaining(left: Remaining) -> Text {
  var parts = List<Text>()
  if not left.minutes.is_unlimited { parts.push("{Hours { minutes: left.minutes.count }} hours") }
  if not left.flights.is_unlimited {
    parts.push(left.flights.count.with_noun("flight", "flights"))
  }

  "{parts.join(" and ")} left"
}

fn describe_verdict(outcome: Verdict) -> Text {
  claim (result == "UNRESTRICTED") == (outcome is :unrestricted)
  claim result.starts_with("TIME LIMITED, ") == (outcome is :time_limited(_))
  claim (result == "FORBIDDEN") == (outcome is :forbidden)

  match outcome {
    :unrestricted => "UNRESTRICTED"
    :time_limited(choices) => "TIME LIMITED, {choices.map(describe_remaining).join(", or ")}"
    :forbidden => "FORBIDDEN"
  }
}

fn describe_with_conditions(outcome: Verdict, required: [Text]) -> Text {
  words = describe_verdict(outcome)
  if required.is_empty() { words } else { "{words} (requires {required.join(", ")})" }
}

fn describe_standing(standing: Standing) -> Text {
  claim (result == "no limit") == (standing == :usable(no_limits))

  match standing {
    :usable(left) => if left == no_limits { "no limit" } else { describe_remaining(left) }
    :refused(:backup_out(name)) => "backup {name} is out"
    :refused(:condition_unmet(name)) => "condition {name} isn't met"
    :refused(:too_few_minutes(0)) => "no time left"
    :refused(:too_few_minutes(minutes)) if minutes < 0 => "overrun by {Hours { minutes: -minutes }}"
    :refused(:too_few_minutes(minutes)) => "only {Hours { minutes }} left for the next flight"
    :refused(:no_flights_left) => "no flights left"
  }
}

fn describe_entry(entry: EntryFinding) -> List<Text> {
  combination = entry.combination.join(" + ")
  if entry.allowances.is_empty() { return ["{combination}: forbidden by the tables"] }
  entry.allowances.map(
    each => "{combination} under {each.name}: {describe_standing(each.standing)}"
  )
}

// Returns one line, or none if there's nothing to list.
fn listing(label: Str, names: [Text]) -> List<Text> {
  if names.is_empty() { [] } else { ["{label}: {names.join(", ")}"] }
}

fn describe_reasons(essential: [Text], unlisted: [Text], entries: [EntryFinding]) -> List<Text> {
  listing("essential functions lost", essential)
    + listing("no allowance listed", unlisted)
    + entries.flat_map(entry => describe_entry(entry))
}

// A line break in a name could otherwise pass for another verdict, so control characters are
// cleared.
fn paragraph(heading: Str, details: [Text] = []) -> Text {
  var text = "{printf.replace_control_chars(heading)}\n"
  for line in details { text.add("  {printf.replace_control_chars(line)}\n") }
  text
}

pub fn render(case_name: Str, found: Assessment) -> Text {
  var details = listing("faults", found.faults)
  details += listing("deciding combination", found.deciding_faults)
  details += listing("components lost with them", found.lost_components)
  details += listing("functions lost", found.lost_functions)
  details += describe_reasons(found.lost_essential_functions, found.unlisted_faults, found.entries)
  details += found.repairs.map(repair => {
    promise = describe_with_conditions(repair.verdict, repair.required_conditions)
    "repair {repair.components.join(" + ")}: {promise}"
  })

  heading = "{case_name}: {describe_with_conditions(found.verdict, found.required_conditions)}"
  paragraph(heading, details)
}

fn describe_tally(tally: Tally) -> Text {
  "sets of {tally.size}: {tally.unrestricted} unrestricted, {tally.time_limited} time limited, "
    + "{tally.forbidden} forbidden"
}

fn render_set(set: ListedSet) -> Text {
  words = describe_with_conditions(set.verdict, set.required_conditions)
  why = set.reasons
  details = describe_reasons(why.lost_essential_functions, why.unlisted_faults, why.entries)
  paragraph("{set.faults.join(" + ")}: {words}", details)
}

pub fn render_survey(found: Survey) -> Text {
  var text = ""
  for tally in found.counts { text.add(paragraph(describe_tally(tally))) }
  for set in found.listed { text.add(render_set(set)) }
  for each in found.out_with_no_entry {
    text.add(paragraph("out with no entry: {each.name}, as with {each.faults.join(" + ")}"))
  }

  for name in found.unused_allowances { text.add(paragraph("unused allowance: {name}")) }
  text
}
