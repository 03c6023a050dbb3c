// What the engine's control system is made of, and what stops working when components fail.
part proofs/engine

import graph
import json { Json }
import ./repeats { has_no_repeats, repeated_name }

pub type Name = Text where not it.is_blank(), "can't be blank"

// A sensor, a control channel, a supply, an actuator or anything else that can fail and be
// repaired. It works if it hasn't failed and everything that it needs works.
pub data Component is Json { name: Name, needs: List<Name> = [] }

// Something that the system does. It works while at least `at_least` of its sources do. Losing an
// essential function forbids dispatch.
pub data Function is Json { name: Name, sources: List<Name>, at_least: Int = 1, essential: Bool }

pub type Role = component | function | essential_function

// A component or a function, which works only while at least `at_least` of its inputs do.
pub data Item { name: Text, role: Role, inputs: List<Text>, at_least: Int }

// Each item comes after its inputs, so one pass finds everything that is out.
pub type Engine { pub readonly items: List<Item>, roles: Map<Text, Role> }
  claim is_in_order(@items)
  claim can_all_work(@items)
  claim every item in @items { has_sound_inputs(item, @items) }
  claim every item in @items { @roles.get(item.name) == item.role }
  claim every name, _ in @roles {
    any item in @items { item.name == name }
  }

// No item has the name of an earlier one, or is an input of itself or of an earlier one.
pub spec fn is_in_order(items: [Item]) -> Bool {
  every j in 0..items.size {
    not items[j].inputs.has(items[j].name) and every i in 0..j {
      items[i].name != items[j].name and not items[i].inputs.has(items[j].name)
    }
  }
}

// No item needs more inputs than it has, so nothing is out until something fails.
pub spec fn can_all_work(items: [Item]) -> Bool {
  every item in items { item.at_least <= item.inputs.size }
}

// What the lemmas about clocks need of an engine's items. It's true of every Engine.
pub spec fn are_well_formed(items: [Item]) -> Bool { can_all_work(items) and is_in_order(items) }

// An undeclared input would never be out, and one that was listed twice would be its own backup.
spec fn has_sound_inputs(item: Item, items: [Item]) -> Bool {
  are_declared(items, item.inputs) and has_no_repeats(item.inputs)
}

pub type EngineError =
  | declared_twice(Text)
  | unknown_input(item: Text, input: Text)
  | repeated_input(item: Text, input: Text)
  | impossible_count(Text)
  | circular(List<Text>)

pub EngineError is Shown {
  fn text(self) -> Text {
    match self {
      :declared_twice(name) => "{name} is declared twice"
      :unknown_input(item, input) => "{item} depends on {input}, which isn't declared"
      :repeated_input(item, input) => "{item} lists {input} twice"
      :impossible_count(name) => "{name}: at_least must be from 1 to the number of its sources"
      :circular(names) => "these depend on each other in a circle: {names.join(", ")}"
    }
  }
}

fn Component.item(self) -> Item {
  Item { name: @name, role: :component, inputs: @needs, at_least: @needs.size }
}

fn Function.item(self) -> Item {
  if not 1 <= @at_least <= @sources.size { fail EngineError.impossible_count(@name) }
  role: Role = if @essential { :essential_function } else { :function }
  Item { name: @name, role, inputs: @sources, at_least: @at_least }
}

fn in_dependency_order(items: [Item]) -> List<Item> {
  claim if succeeds {
    (every item in items { result.has(item) }) and every item in result { items.has(item) }
  }

  claim if succeeds {
    every item in items { has_sound_inputs(item, items) }
  }

  if repeated_name(items.map(item => item.name)) is some(name) {
    fail EngineError.declared_twice(name)
  }

  by_name = Map.of(items, item => (item.name, item))
  var edges = List<(Text, Text)>()
  for item in items {
    if repeated_name(item.inputs) is some(input) {
      fail EngineError.repeated_input(item.name, input)
    }

    for input in item.inputs {
      if not by_name.has(input) { fail EngineError.unknown_input(item.name, input) }
      edges.push((item.name, input))
    }
  }

  match graph.dependency_order(by_name.keys(), edges) {
    :sorted(names) => arranged(by_name, names)
    :cycle(names) => fail EngineError.circular(names)
  }
}

// Puts the items in the sort's order. An essential function that it left out would never be lost.
fn arranged(take by_name: Map<Text, Item>, names: [Text]) -> List<Item> {
  claim every _, item in old by_name { result.has(item) }
  claim every item in result {
    any _, each in old by_name { each == item }
  }

  var items = List<Item>()
  for name in names {
    invariant every key, item in old by_name { items.has(item) or by_name.get(key) == item }
    invariant every key, item in by_name { (old by_name).get(key) == item }

    items.push(by_name.swap_remove(name) else panic("the sort gives each name once"))
  }

  if not by_name.is_empty() { panic("the sort gives every name") }
  items
}

// Checks the sort's answer, which everything else relies on.
fn check_order(items: [Item]) {
  claim is_in_order(items)

  var mentioned = Set<Text>()
  for at, item in items {
    invariant every i in 0..at {
      mentioned.has(items[i].name) and every input in items[i].inputs { mentioned.has(input) }
    }

    mentioned.extend(item.inputs)
    if not mentioned.add(item.name) { panic("the sort puts each item after its inputs") }
  }
}

spec fn stands_for_component(item: Item, component: Component) -> Bool {
  item.name == component.name
    and item.role is :component
    and item.inputs == component.needs
    and item.at_least == component.needs.size
}

spec fn stands_for_function(item: Item, function: Function) -> Bool {
  item.name == function.name
    and item.role == (if function.essential { Role.essential_function } else { Role.function })
    and item.inputs == function.sources
    and item.at_least == function.at_least
}

// The items are these components and functions, just as they were declared, and nothing else.
pub spec fn is_made_of(items: [Item], components: [Component], functions: [Function]) -> Bool {
  (every component in components {
    any item in items { stands_for_component(item, component) }
  })
    and (every function in functions {
      any item in items { stands_for_function(item, function) }
    })
    and every item in items {
      (any component in components { stands_for_component(item, component) })
        or any function in functions { stands_for_function(item, function) }
    }
}

// The components and functions may be given in any order.
pub fn Engine.new(components: [Component], functions: [Function]) -> Engine fails EngineError {
  claim if succeeds { is_made_of(result.items, components, functions) }

  declared = components.map(each => each.item()) + functions.map(each => each.item())
  items = in_dependency_order(declared)
  check_order(items)
  Engine { items, roles: Map.of(items, item => (item.name, item.role)) }
}

pub spec fn has_role(items: [Item], name: Text, role: Role) -> Bool {
  any item in items { item.name == name and item.role == role }
}

pub spec fn are_declared(items: [Item], names: [Text]) -> Bool {
  every name in names {
    any item in items { item.name == name }
  }
}

pub fn Engine.role(self, name: Str) -> Role? {
  claim every role: Role { (result == role) == has_role(@items, name, role) }

  @roles.get(name)
}

// Returns the components' names, sorted.
pub fn Engine.components(self) -> List<Text> {
  claim every name: Text { result.has(name) == has_role(@items, name, :component) }
  claim has_no_repeats(result)

  @items.filter(item => item.role is :component).map(item => item.name).sorted()
}

spec fn lacks_inputs(item: Item, out: Set<Text>) -> Bool {
  item.inputs.count(input => not out.has(input)) < item.at_least
}

pub spec fn members(names: Set<Text>) -> SpecSet<Text> {
  claim every name: Text { result.has(name) == names.has(name) }

  SpecSet.of(names.keys())
}

// All that is out while these components have failed.
pub spec fn out_with(items: [Item], failed: SpecSet<Text>) -> SpecSet<Text> {
  claim result.has_all(failed)

  last = items.last() else return failed
  out = out_with(items[..items.size - 1], failed)
  if last.inputs.count(input => not out.has(input)) < last.at_least {
    out.with_key(last.name)
  } else {
    out
  }
}

// Returns the names of all that doesn't work: the failed components, and every component and
// function that is lost with them.
pub fn Engine.out(self, failed: Set<Text>) -> Set<Text> {
  claim every name in failed { result.has(name) }
  claim every item in @items {
    result.has(item.name) == (failed.has(item.name) or lacks_inputs(item, result))
  }

  claim every name: Text {
    result.has(name) == out_with(@items, members(failed)).has(name)
  }

  var out = copy failed
  for at, item in @items {
    invariant every name: Text {
      out.has(name) == out_with(@items[..at], members(failed)).has(name)
    }

    invariant every i in at..@items.size { out.has(@items[i].name) == failed.has(@items[i].name) }
    invariant every i in 0..at {
      out.has(@items[i].name) == (failed.has(@items[i].name) or lacks_inputs(@items[i], out))
    }

    if item.inputs.count(input => not out.has(input)) < item.at_least { out.add(item.name) }
  }

  out
}
