import ./engine { Component, Function }

fn reading(minutes: Count, flights: Count) -> Reading {
  Reading { hours: Hours { minutes }, flights }
}

fn at(minutes: Count, event: Change, component: Str) -> Event {
  Event { event, component, hours: Hours { minutes }, flights: minutes / 10 }
}

fn replay(events: List<Event>, now: Reading = reading(1000, 100)) -> History {
  components = [
    Component { name: "supply" },
    Component { name: "probe", needs: ["supply"] },
    Component { name: "spare" },
  ]
  sensing = Function { name: "sensing", sources: ["probe", "spare"], essential: true }
  History.of(Engine(components, [sensing]), events, now)
}

test "each fault has its own clock" {
  history = replay([at(10, :fault, "probe"), at(30, :fault, "spare")])
  expect history.last_worked("probe") == reading(10, 1)
  expect history.last_worked("spare") == reading(30, 3)
  expect history.last_worked("sensing") == reading(30, 3)
  expect history.last_worked("supply") == history.now
}

test "reporting a fault again doesn't restart its clock" {
  history = replay([at(10, :fault, "probe"), at(30, :fault, "probe")])
  expect history.last_worked("probe") == reading(10, 1)
}

test "a clock runs on when one cause of an outage replaces another" {
  history = replay([at(10, :fault, "supply"), at(30, :fault, "probe"), at(50, :repair, "supply")])
  expect history.failed == Set.of(["probe"])
  expect history.last_worked("probe") == reading(10, 1)
}

test "a fault that follows a good repair starts a new clock" {
  history = replay([at(10, :fault, "probe"), at(30, :repair, "probe"), at(31, :fault, "probe")])
  expect history.last_worked("probe") == reading(31, 3)
}

test "a repair that never ran doesn't restart the clock" {
  cause = each("probe", "supply")
  history = replay([at(10, :fault, "probe"), at(30, :repair, "probe"), at(30, :fault, cause)])
  expect history.last_worked("probe") == reading(10, 1)
}

test "an impossible history is refused" {
  fault = at(30, :fault, "probe")
  expect replay([fault, at(29, :fault, "spare")]) fails HistoryError.goes_backward(_)
  expect replay([fault], each(reading(29, 3), reading(30, 2))) fails HistoryError.goes_backward(_)
  expect replay([at(1, :fault, each("sensing", "prob"))]) fails HistoryError.not_a_component(_)
  expect replay([fault, at(40, :repair, "spare")]) fails HistoryError.nothing_to_repair("spare")
}
