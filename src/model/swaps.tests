// Checks what a swap must never do, on random histories and without using the stopwatches.
import /dispatch { Case, Event, Reading, Tables, assess }
import ../history { History }
import ./model { as_choices, works }
import ./worlds { in_worlds_with_swaps }

// The case as it stood just after its first `count` events.
fn after_first(case: Case, count: Int) -> Case {
  events = copy case.history[..count]
  last = events.last() else return Case { ..case, history: [] }
  Case { ..case, history: events, now: Reading { hours: last.hours, flights: last.flights } }
}

test "a swap keeps the number of faults, and of two sound parts it changes nothing" {
  var by_failed_parts = [0, 0, 0]
  in_worlds_with_swaps((draft, case) => {
    rules = Tables(draft)
    for at, event in case.history {
      other = event.with else continue
      before = assess(rules, after_first(case, at)).faults
      expect assess(rules, after_first(case, at + 1)).faults.size == before.size

      failed_parts = before.count(name => name == event.component or name == other)
      by_failed_parts[failed_parts] += 1
      var changed = case
      if failed_parts == 0 {
        _ = changed.history.remove(at)
      } else {
        changed.history[at] = Event { ..event, component: other, with: event.component }
      }

      // It doesn't matter which is named first, either.
      expect assess(rules, changed) == assess(rules, case)
    }
  })

  expect by_failed_parts.all(count => count >= 300)
}

// This follows the parts, and knows nothing of the rule for clocks.
test "however its parts are swapped, no fault is flown past a limit counted from its report" {
  var moved = 0
  in_worlds_with_swaps((draft, case) => {
    var reports = Map<Text, Event>()
    for event in case.history {
      here = reports.swap_remove(event.component)
      if event.with is some(other) {
        if reports.swap_remove(other) is some(there) { reports[event.component] = there }
        if here is some(first) { reports[other] = first }
      } else if event.event is :fault {
        reports[event.component] = here else event
      }
    }

    for left in as_choices(assess(Tables(draft), case).verdict) {
      for position, first in reports {
        if position != first.component { moved += 1 }
        minutes = case.now.hours.minutes - first.hours.minutes + left.0
        flights = case.now.flights - first.flights + left.1
        entry = draft.entries.first_where(each => each.combination == [position])
        expect entry is some(own) and own.allowances.any(allowance => {
          (allowance.hours.map(limit => minutes <= limit.minutes) else true)
            and (allowance.flights.map(limit => flights <= limit) else true)
        })
      }
    }
  })

  expect moved >= 300
}

// This knows nothing of the rule for clocks either. Had the swap been left out, the position would
// have stayed out, on the clock that it had.
test "a position that's out again before the next flight has won no time by a swap" {
  var out_again = 0
  in_worlds_with_swaps((draft, case) => {
    engine = Tables(draft).engine
    for at, event in case.history {
      other = event.with else continue
      before = History.of(engine, case.history[..at], Reading {
        hours: event.hours,
        flights: event.flights,
      })

      for count in at + 1..=case.history.size {
        later = after_first(case, count)
        if later.now.flights > event.flights { break }
        after = History.of(engine, later.history, later.now)
        for position in [event.component, other] {
          if not before.failed.has(position) or works(draft, after.failed.keys(), position) {
            continue
          }

          expect after.clock_start(position).is_no_later_than(before.clock_start(position))
          if later.now != before.now { out_again += 1 }
        }
      }
    }
  })

  expect out_again >= 300
}
