// Which histories are possible, and what has failed after each, in terms of the events alone. None
// of this runs. clocks.stet goes on to say where each clock starts.
import ./engine { Item, has_role, out_with }
import ./events { Event, Reading }

pub spec fn reading_of(event: Event) -> Reading {
  Reading { hours: event.hours, flights: event.flights }
}

// Where the part in this position is after the event, which is also where its replacement was.
pub spec fn moved_by(event: Event, position: Text) -> Text {
  other = event.with else return position
  if event.event is not :swap { return position }
  if position == event.component {
    other
  } else if position == other {
    event.component
  } else {
    position
  }
}

spec fn with_fault_if(faults: SpecSet<Text>, position: Text, has_failed: Bool) -> SpecSet<Text> {
  if has_failed { faults.with_key(position) } else { faults.without(position) }
}

// The positions that hold a failed part.
pub spec fn faults_after(events: [Event]) -> SpecSet<Text> {
  last = events.last() else return SpecSet<Text>()
  before = faults_after(events[..events.size - 1])
  if last.event is :swap {
    other = moved_by(last, last.component)
    with_fault_if(
      with_fault_if(before, last.component, before.has(other)),
      other,
      before.has(last.component),
    )
  } else {
    with_fault_if(before, last.component, last.event is :fault)
  }
}

pub spec fn out_after(items: [Item], events: [Event]) -> SpecSet<Text> {
  out_with(items, faults_after(events))
}

// A swap names two different components, and any other event names just one.
pub spec fn has_right_names(items: [Item], event: Event) -> Bool {
  has_role(items, event.component, :component)
    and if event.with is some(other) {
      event.event is :swap and has_role(items, other, :component) and other != event.component
    } else {
      event.event is not :swap
    }
}

// No reading goes backward, each event has the right names, and each repair is of a component that
// had failed.
pub spec fn is_possible(items: [Item], events: [Event], now: Reading) -> Bool {
  last = events.last() else return true
  earlier = events[..events.size - 1]
  is_possible(items, earlier, reading_of(last))
    and last.hours.minutes <= now.hours.minutes
    and last.flights <= now.flights
    and has_right_names(items, last)
    and (last.event is not :repair or faults_after(earlier).has(last.component))
}

// Follows the part that this event reports as failed, and returns the position that it's in now.
// That's none if it has been repaired, or the event isn't a fault.
pub spec fn open_fault(events: [Event], at: Int) -> Text? {
  if not 0 <= at < events.size { return none }
  last = events[events.size - 1]
  if at == events.size - 1 {
    return if last.event is :fault { last.component } else { none }
  }

  position = try open_fault(events[..events.size - 1], at)
  if last.event is :repair and last.component == position { none } else { moved_by(last, position) }
}

// Whether this event swaps two components of which neither has failed.
pub spec fn swaps_sound_parts(events: [Event], at: Int) -> Bool {
  0 <= at < events.size
    and events[at].event is :swap
    and events[at].with is some(other)
    and not faults_after(events[..at]).has(events[at].component)
    and not faults_after(events[..at]).has(other)
}
