import ./engine { Component, Function }

fn reading(minutes: Count, flights: Count) -> Reading {
  Reading { hours: Hours { minutes }, flights }
}

fn at(minutes: Count, event: Change, component: Str) -> Event {
  Event { event, component, hours: Hours { minutes }, flights: minutes / 10 }
}

fn swap_at(minutes: Count, component: Str, other: Str) -> Event {
  Event { ..at(minutes, :swap, component), with: other }
}

// Tries the swap with each of its names first.
fn either_swap(minutes: Count, one: Str, other: Str) -> Event {
  each(swap_at(minutes, one, other), swap_at(minutes, other, one))
}

fn replay(events: List<Event>, now: Reading = reading(1000, 100)) -> History {
  components = [
    Component { name: "supply" },
    Component { name: "probe", needs: ["supply"] },
    Component { name: "spare" },
  ]
  sensing = Function { name: "sensing", sources: ["probe", "spare"], essential: true }
  History.of(Engine(components, [sensing]), events, now)
}

test "each fault has its own clock" {
  history = replay([at(10, :fault, "probe"), at(30, :fault, "spare")])
  expect history.last_worked("probe") == reading(10, 1)
  expect history.last_worked("spare") == reading(30, 3)
  expect history.last_worked("sensing") == reading(30, 3)
  expect history.last_worked("supply") == history.now
}

test "reporting a fault again doesn't restart its clock" {
  history = replay([at(10, :fault, "probe"), at(30, :fault, "probe")])
  expect history.last_worked("probe") == reading(10, 1)
}

test "a clock runs on when one cause of an outage replaces another" {
  history = replay([at(10, :fault, "supply"), at(30, :fault, "probe"), at(50, :repair, "supply")])
  expect history.failed == Set.of(["probe"])
  expect history.last_worked("probe") == reading(10, 1)
}

test "a fault that follows a good repair starts a new clock" {
  history = replay([at(10, :fault, "probe"), at(30, :repair, "probe"), at(31, :fault, "probe")])
  expect history.last_worked("probe") == reading(31, 3)
}

test "a repair that never ran doesn't restart the clock" {
  cause = each("probe", "supply")
  history = replay([at(10, :fault, "probe"), at(30, :repair, "probe"), at(30, :fault, cause)])
  expect history.last_worked("probe") == reading(10, 1)
}

test "an impossible history is refused" {
  fault = at(30, :fault, "probe")
  expect replay([fault, at(29, :fault, "spare")]) fails HistoryError.goes_backward(_)
  expect replay([fault], each(reading(29, 3), reading(30, 2))) fails HistoryError.goes_backward(_)
  expect replay([at(1, :fault, each("sensing", "prob"))]) fails HistoryError.not_a_component(_)
  expect replay([fault, at(40, :repair, "spare")]) fails HistoryError.nothing_to_repair("spare")
}

test "a swap moves a fault, and its clock goes with it" {
  history = replay([at(10, :fault, "probe"), either_swap(30, "probe", "spare")])
  expect history.failed == Set.of(["spare"])
  expect history.last_worked("spare") == reading(10, 1)
  expect history.last_worked("probe") == history.now
}

test "swapping back and forth never restarts a fault's clock" {
  swaps = List.filled_by(6, i => swap_at(100 * (i + 1), "probe", "spare"))
  history = replay([at(10, :fault, "probe")] + swaps)
  expect history.failed == Set.of(["probe"])
  expect history.last_worked("probe") == reading(10, 1)
}

test "a repair that never ran doesn't restart the clock of a fault that is then moved" {
  recurs = [at(10, :fault, "probe"), at(30, :repair, "probe"), at(30, :fault, "probe")]
  history = replay(recurs + [either_swap(30, "probe", "spare")])
  expect history.last_worked("spare") == reading(10, 1)
}

test "what needs a fault's new position takes that fault's clock" {
  history = replay([at(10, :fault, "spare"), either_swap(30, "spare", "supply")])
  expect history.last_worked("supply") == reading(10, 1)
  expect history.last_worked("probe") == reading(10, 1)
}

test "a clock passes down a chain, and stays on what's still out once its fault is repaired" {
  moved = [at(10, :fault, "spare"), at(20, :fault, "probe"), either_swap(30, "spare", "supply")]
  history = replay(moved + [at(30, :fault, "spare"), at(each(30, 40), :repair, "supply")])
  expect history.last_worked(each("probe", "sensing")) == reading(10, 1)
}

test "two failed parts that are swapped are both on the older clock" {
  faults = [at(10, :fault, "probe"), at(20, :fault, "spare")]
  history = replay(faults + [either_swap(30, "probe", "spare")])
  expect history.failed == Set.of(["probe", "spare"])
  expect history.last_worked(each("probe", "spare")) == reading(10, 1)
  expect history.last_worked("sensing") == reading(10, 1)
}

test "a fault that moves to a position that was out is on the earlier of their clocks" {
  (first, second) = each(("supply", "spare"), ("spare", "supply"))
  faults = [at(10, :fault, first), at(20, :fault, second)]
  history = replay(faults + [either_swap(30, "probe", "spare")])
  expect history.failed == Set.of(["supply", "probe"])
  expect history.last_worked("probe") == reading(10, 1)
}

test "a position that stays out keeps its clock when its fault leaves" {
  cause = each("probe", "supply")
  moved = [at(10, :fault, "probe"), either_swap(30, "probe", "spare")]
  expect replay(moved + [at(30, :fault, cause)]).last_worked("probe") == reading(10, 1)
}

test "a position that a fault has left keeps its clock until the count of flights goes up" {
  cause = each("probe", "supply")
  moved = [at(10, :fault, "probe"), either_swap(30, "probe", "spare")]
  expect replay(moved + [at(39, :fault, cause)]).last_worked("probe") == reading(10, 1)
  expect replay(moved + [at(40, :fault, cause)]).last_worked("probe") == reading(40, 4)

  recurs: List<Event> = [at(31, :fault, cause), at(32, :repair, cause), at(39, :fault, cause)]
  expect replay(moved + recurs).last_worked("probe") == reading(10, 1)
}

test "a position passes on the clock that it has kept, but only once it's out again" {
  moved = [at(10, :fault, "supply"), either_swap(30, "supply", "spare")]
  expect replay(moved + [at(35, :fault, "supply")]).last_worked("probe") == reading(10, 1)
  expect replay(moved + [at(35, :fault, "probe")]).last_worked("probe") == reading(35, 3)
}

test "each of two failed parts that are swapped leaves its position on the older clock" {
  faults = [at(10, :fault, "probe"), at(20, :fault, "spare"), either_swap(30, "probe", "spare")]
  position = each("probe", "spare")
  history = replay(faults + [at(30, :repair, position), at(35, :fault, position)])
  expect history.last_worked(position) == reading(10, 1)
}

test "a moved fault's clock counts the time that its position was out before it failed" {
  events = [at(10, :fault, "supply"), at(20, :fault, "probe"), at(20, :repair, "supply")]
  expect replay(events + [either_swap(30, "probe", "spare")]).last_worked("spare") == reading(10, 1)
}

test "a position that stays out keeps a swapped-in clock once that fault has gone" {
  moved = [at(10, :fault, "spare"), at(20, :fault, "supply"), either_swap(30, "probe", "spare")]
  gone = each(at(40, :repair, "probe"), swap_at(40, "probe", "spare"))
  expect replay(moved + [gone]).last_worked("probe") == reading(10, 1)
}

test "a sound part takes no clock with it" {
  cause: List<Event> =
    each([at(10, :fault, "supply")], [at(10, :fault, "probe"), at(30, :repair, "probe")])
  history = replay(cause + [either_swap(30, "probe", "spare"), at(30, :fault, "spare")])
  expect history.last_worked("spare") == reading(30, 3)
}

test "a mistaken swap is refused" {
  expect replay([at(1, :swap, "probe")]) fails HistoryError.missing_with("probe")
  expect replay([swap_at(1, "probe", "probe")]) fails HistoryError.swapped_with_itself("probe")
  expect replay([
    either_swap(1, "probe", each("sensing", "prob", "")),
  ]) fails HistoryError.not_a_component(_)

  fault = at(30, :fault, "probe")
  expect replay([fault, swap_at(29, "probe", "spare")]) fails HistoryError.goes_backward(_)
  expect replay([
    fault,
    Event { ..fault, event: each(Change.fault, Change.repair), with: "spare" },
  ]) fails HistoryError.needless_with("probe")
}
