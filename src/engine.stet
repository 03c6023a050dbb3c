// What the engine's control system is made of, and what stops working when components fail.
import graph
import json { Json }

pub type Name = Text where not it.is_blank(), "can't be blank"

// A sensor, a control channel, a supply, an actuator or anything else that can fail and be
// repaired. It works if it hasn't failed and everything that it needs works.
pub data Component is Json { name: Name, needs: List<Name> = [] }

// Something that the system does. It works while at least `at_least` of its sources do. Losing an
// essential function forbids dispatch.
pub data Function is Json { name: Name, sources: List<Name>, at_least: Int = 1, essential: Bool }

pub type Role = component | function | essential_function

// A component or a function, which works only while at least `at_least` of its inputs do.
pub data Item { name: Text, role: Role, inputs: List<Text>, at_least: Int }

// Each item comes after its inputs, so one pass finds everything that is out.
pub type Engine { pub readonly items: List<Item>, roles: Map<Text, Role> }
  claim is_in_order(@items)

// No item has the name of an earlier one, or is an input of itself or of an earlier one.
spec fn is_in_order(items: [Item]) -> Bool {
  every j in 0..items.size {
    not items[j].inputs.has(items[j].name) and every i in 0..j {
      items[i].name != items[j].name and not items[i].inputs.has(items[j].name)
    }
  }
}

pub type EngineError =
  | declared_twice(Text)
  | unknown_input(item: Text, input: Text)
  | repeated_input(item: Text, input: Text)
  | impossible_count(Text)
  | circular(List<Text>)

pub EngineError is Shown {
  fn text(self) -> Text {
    match self {
      :declared_twice(name) => "{name} is declared twice"
      :unknown_input(item, input) => "{item} depends on {input}, which isn't declared"
      :repeated_input(item, input) => "{item} lists {input} twice"
      :impossible_count(name) => "{name}: at_least must be from 1 to the number of its sources"
      :circular(names) => "these depend on each other in a circle: {names.join(", ")}"
    }
  }
}

// Returns a name that appears more than once, if there is one.
pub fn repeated_name(names: [Text]) -> Text? {
  var seen = Set<Text>()
  for name in names {
    if not seen.add(name) { return name }
  }

  none
}

fn Component.item(self) -> Item {
  Item { name: @name, role: :component, inputs: @needs, at_least: @needs.size }
}

fn Function.item(self) -> Item {
  if not 1 <= @at_least <= @sources.size { fail EngineError.impossible_count(@name) }
  role: Role = if @essential { :essential_function } else { :function }
  Item { name: @name, role, inputs: @sources, at_least: @at_least }
}

fn in_dependency_order(items: [Item]) -> List<Item> {
  if repeated_name(items.map(item => item.name)) is some(name) {
    fail EngineError.declared_twice(name)
  }

  by_name = Map.of(items, item => (item.name, item))
  var edges = List<(Text, Text)>()
  for item in items {
    // A source that was listed twice would count as its own backup.
    if repeated_name(item.inputs) is some(input) {
      fail EngineError.repeated_input(item.name, input)
    }

    for input in item.inputs {
      if not by_name.has(input) { fail EngineError.unknown_input(item.name, input) }
      edges.push((item.name, input))
    }
  }

  match graph.dependency_order(by_name.keys(), edges) {
    :sorted(names) => names.map(name => by_name[name])
    :cycle(names) => fail EngineError.circular(names)
  }
}

// Checks the sort's answer, which everything else relies on.
fn check_order(items: [Item]) {
  claim is_in_order(items)

  var mentioned = Set<Text>()
  for at, item in items {
    invariant every i in 0..at {
      mentioned.has(items[i].name) and every input in items[i].inputs { mentioned.has(input) }
    }

    mentioned.extend(item.inputs)
    if not mentioned.add(item.name) { panic("the sort puts each item after its inputs") }
  }
}

// The components and functions may be given in any order.
pub fn Engine.new(components: [Component], functions: [Function]) -> Engine fails EngineError {
  declared = components.map(each => each.item()) + functions.map(each => each.item())
  items = in_dependency_order(declared)
  check_order(items)
  Engine { items, roles: Map.of(items, item => (item.name, item.role)) }
}

pub fn Engine.role(self, name: Str) -> Role? { @roles.get(name) }

spec fn lacks_inputs(item: Item, out: Set<Text>) -> Bool {
  item.inputs.count(input => not out.has(input)) < item.at_least
}

// Returns the names of all that doesn't work: the failed components, and every component and
// function that is lost with them.
pub fn Engine.out(self, failed: Set<Text>) -> Set<Text> {
  claim every name in failed { result.has(name) }
  claim every item in @items {
    result.has(item.name) == (failed.has(item.name) or lacks_inputs(item, result))
  }

  var out = copy failed
  for at, item in @items {
    invariant every i in at..@items.size { out.has(@items[i].name) == failed.has(@items[i].name) }
    invariant every i in 0..at {
      out.has(@items[i].name) == (failed.has(@items[i].name) or lacks_inputs(@items[i], out))
    }

    if item.inputs.count(input => not out.has(input)) < item.at_least { out.add(item.name) }
  }

  out
}
