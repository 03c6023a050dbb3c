import ./engine { Component, Function }
import ./events { Change }
import ./helpers { fault, reading, repair, swap_of }

fn replay(events: List<Event>, now: Reading = reading("16:40", 100)) -> History {
  components = [
    Component { name: "supply" },
    Component { name: "probe", needs: ["supply"] },
    Component { name: "spare" },
  ]
  sensing = Function { name: "sensing", sources: ["probe", "spare"], essential: true }
  History.of(Engine(components, [sensing]), events, now)
}

test "each fault has its own clock" {
  history = replay([fault("probe", "0:10", 1), fault("spare", "0:30", 3)])
  expect history.clock_start("probe") == reading("0:10", 1)
  expect history.clock_start("spare") == reading("0:30", 3)
  expect history.clock_start("sensing") == reading("0:30", 3)
  expect history.clock_start("supply") == history.now
}

test "reporting a fault again doesn't restart its clock" {
  history = replay([fault("probe", "0:10", 1), fault("probe", "0:30", 3)])
  expect history.clock_start("probe") == reading("0:10", 1)
}

test "a clock runs on when one cause of an outage replaces another" {
  history =
    replay([fault("supply", "0:10", 1), fault("probe", "0:30", 3), repair("supply", "0:50", 5)])
  expect history.failed == Set.of(["probe"])
  expect history.clock_start("probe") == reading("0:10", 1)
}

test "a fault that follows a good repair starts a new clock" {
  history =
    replay([fault("probe", "0:10", 1), repair("probe", "0:30", 3), fault("probe", "0:31", 3)])
  expect history.clock_start("probe") == reading("0:31", 3)
}

test "a repair that never ran doesn't restart the clock" {
  cause = each("probe", "supply")
  history = replay([fault("probe", "0:10", 1), repair("probe", "0:30", 3), fault(cause, "0:30", 3)])
  expect history.clock_start("probe") == reading("0:10", 1)
}

test "an impossible history is refused" {
  failed = fault("probe", "0:30", 3)
  expect replay([failed, fault("spare", "0:29", 2)]) fails HistoryError.goes_backward(_)

  too_early = each(reading("0:29", 3), reading("0:30", 2))
  expect replay([failed], too_early) fails HistoryError.goes_backward(_)

  name = each("sensing", "prob")
  expect replay([fault(name, "0:01", 0)]) fails HistoryError.not_a_component(_)
  expect replay([failed, repair("spare", "0:40", 4)]) fails HistoryError.nothing_to_repair("spare")
}

test "a swap moves a fault, and its clock goes with it" {
  history = replay([fault("probe", "0:10", 1), swap_of("probe", "spare", "0:30", 3)])
  expect history.failed == Set.of(["spare"])
  expect history.clock_start("spare") == reading("0:10", 1)
  expect history.clock_start("probe") == history.now
}

test "swapping back and forth never restarts a fault's clock" {
  times = List.filled_by(6, i => Hours { minutes: 100 * (i + 1) })
  swaps = times.map(time => swap_of("probe", "spare", "{time}", time.minutes / 10))
  history = replay([fault("probe", "0:10", 1)] + swaps)
  expect history.failed == Set.of(["probe"])
  expect history.clock_start("probe") == reading("0:10", 1)
}

test "a repair that never ran doesn't restart the clock of a fault that is then moved" {
  recurs = [fault("probe", "0:10", 1), repair("probe", "0:30", 3), fault("probe", "0:30", 3)]
  history = replay(recurs + [swap_of("probe", "spare", "0:30", 3)])
  expect history.clock_start("spare") == reading("0:10", 1)
}

test "what needs a fault's new position takes that fault's clock" {
  history = replay([fault("spare", "0:10", 1), swap_of("spare", "supply", "0:30", 3)])
  expect history.clock_start("supply") == reading("0:10", 1)
  expect history.clock_start("probe") == reading("0:10", 1)
}

test "a clock passes down a chain, and stays on what's still out once its fault is repaired" {
  moved = [
    fault("spare", "0:10", 1),
    fault("probe", "0:20", 2),
    swap_of("spare", "supply", "0:30", 3),
  ]
  repaired = each(repair("supply", "0:30", 3), repair("supply", "0:40", 4))
  history = replay(moved + [fault("spare", "0:30", 3), repaired])
  expect history.clock_start(each("probe", "sensing")) == reading("0:10", 1)
}

test "two failed parts that are swapped are both on the older clock" {
  faults = [fault("probe", "0:10", 1), fault("spare", "0:20", 2)]
  history = replay(faults + [swap_of("probe", "spare", "0:30", 3)])
  expect history.failed == Set.of(["probe", "spare"])
  expect history.clock_start(each("probe", "spare")) == reading("0:10", 1)
  expect history.clock_start("sensing") == reading("0:10", 1)
}

test "a fault that moves to a position that was out is on the earlier of their clocks" {
  (first, second) = each(("supply", "spare"), ("spare", "supply"))
  faults = [fault(first, "0:10", 1), fault(second, "0:20", 2)]
  history = replay(faults + [swap_of("probe", "spare", "0:30", 3)])
  expect history.failed == Set.of(["supply", "probe"])
  expect history.clock_start("probe") == reading("0:10", 1)
}

test "a position that stays out keeps its clock when its fault leaves" {
  cause = each("probe", "supply")
  moved = [fault("probe", "0:10", 1), swap_of("probe", "spare", "0:30", 3)]
  expect replay(moved + [fault(cause, "0:30", 3)]).clock_start("probe") == reading("0:10", 1)
}

test "a position that a fault has left keeps its clock until the count of flights goes up" {
  cause = each("probe", "supply")
  moved = [fault("probe", "0:10", 1), swap_of("probe", "spare", "0:30", 3)]
  expect replay(moved + [fault(cause, "0:39", 3)]).clock_start("probe") == reading("0:10", 1)
  expect replay(moved + [fault(cause, "0:40", 4)]).clock_start("probe") == reading("0:40", 4)

  recurs: List<Event> = [fault(cause, "0:31", 3), repair(cause, "0:32", 3), fault(cause, "0:39", 3)]
  expect replay(moved + recurs).clock_start("probe") == reading("0:10", 1)
}

test "a position passes on the clock that it has kept, but only once it's out again" {
  moved = [fault("supply", "0:10", 1), swap_of("supply", "spare", "0:30", 3)]
  expect replay(moved + [fault("supply", "0:35", 3)]).clock_start("probe") == reading("0:10", 1)
  expect replay(moved + [fault("probe", "0:35", 3)]).clock_start("probe") == reading("0:35", 3)
}

test "each of two failed parts that are swapped leaves its position on the older clock" {
  faults = [
    fault("probe", "0:10", 1),
    fault("spare", "0:20", 2),
    swap_of("probe", "spare", "0:30", 3),
  ]
  position = each("probe", "spare")
  history = replay(faults + [repair(position, "0:30", 3), fault(position, "0:35", 3)])
  expect history.clock_start(position) == reading("0:10", 1)
}

test "a moved fault's clock counts the time that its position was out before it failed" {
  events = [fault("supply", "0:10", 1), fault("probe", "0:20", 2), repair("supply", "0:20", 2)]
  expect replay(events + [swap_of("probe", "spare", "0:30", 3)]).clock_start("spare")
    == reading("0:10", 1)
}

test "a position that stays out keeps a swapped-in clock once that fault has gone" {
  moved = [
    fault("spare", "0:10", 1),
    fault("supply", "0:20", 2),
    swap_of("probe", "spare", "0:30", 3),
  ]
  gone = each(repair("probe", "0:40", 4), swap_of("probe", "spare", "0:40", 4))
  expect replay(moved + [gone]).clock_start("probe") == reading("0:10", 1)
}

test "a sound part takes no clock with it" {
  cause: List<Event> =
    each([fault("supply", "0:10", 1)], [fault("probe", "0:10", 1), repair("probe", "0:30", 3)])
  history = replay(cause + [swap_of("probe", "spare", "0:30", 3), fault("spare", "0:30", 3)])
  expect history.clock_start("spare") == reading("0:30", 3)
}

test "a mistaken swap is refused" {
  unpaired = Event { ..fault("probe", "0:01", 0), event: :swap }
  expect replay([unpaired]) fails HistoryError.missing_with("probe")

  with_itself = swap_of("probe", "probe", "0:01", 0)
  expect replay([with_itself]) fails HistoryError.swapped_with_itself("probe")

  other = each("sensing", "prob", "")
  expect replay([swap_of("probe", other, "0:01", 0)]) fails HistoryError.not_a_component(_)

  failed = fault("probe", "0:30", 3)
  expect replay([failed, swap_of("probe", "spare", "0:29", 2)]) fails HistoryError.goes_backward(_)

  paired = Event { ..failed, event: each(Change.fault, Change.repair), with: "spare" }
  expect replay([failed, paired]) fails HistoryError.needless_with("probe")
}
