// Which assemblies go into which, and the rule that none contains itself.
//
// One list may contain another in March, and be contained by it in April. So the lists of all days
// together may have a loop, which is called a tangle here, even though no single day has one. Only
// the parts in a tangle have to be looked at a day at a time, and most catalogs have none.
import graph { Graph }
import time { Date }
import ./catalog { Catalog, PartId }
import ./refusals { Refusal }

type Level = assembly(PartId) | tangle(List<PartId>)

// No part goes into a level that comes after its own.
pub type Nesting { levels: List<Level> }

// Has an edge from each part to every line of every version of its list, and to its successor. So
// whatever goes into a part on some day can be reached from it.
pub fn uses_on_any_day(catalog: Catalog) -> Graph {
  Graph.of(catalog.parts, (edges, part) => {
    if part.successor is some(successor) { edges.add(successor.part) }
    if part.list is some(list) {
      for version in list.versions {
        for used in version.value { edges.add(used.part) }
      }
    }
  })
}

// Fails if an assembly contains itself on any day.
pub fn Nesting.of(catalog: Catalog) -> Nesting {
  uses = uses_on_any_day(catalog)
  components = uses.strongly_connected_components()
  var levels = List<Level>()
  for component in reverse 0..components.count {
    members: List<PartId> = components.members(component).map(member => PartId(member))
    if uses.is_on_cycle(components, members[0]) {
      for day in days_of_change(catalog, members) { _ = untangle(catalog, members, day) }
      levels.push(:tangle(members))
    } else if catalog.parts[members[0]].list is not none {
      levels.push(:assembly(members[0]))
    }
  }

  Nesting { levels }
}

// Every assembly, each before all that go into it on this day.
pub fn Nesting.top_down(self, catalog: Catalog, day: Date) -> List<PartId> {
  var order = List<PartId>()
  for level in @levels {
    match level {
      :assembly(part) => order.push(part)
      :tangle(members) => order.append(untangle(catalog, members, day))
    }
  }

  order
}

// The days on which any of these parts may begin to go into another of them.
fn days_of_change(catalog: Catalog, members: [PartId]) -> List<Date> {
  var days = Set<Date>()
  for member in members {
    if catalog.changeover_of(member) is some(day) { days.add(day) }
    if catalog.parts[member].list is some(list) {
      for version in list.versions { days.add(version.from) }
    }
  }

  days.keys().sorted()
}

// Orders a tangle's assemblies from the top down, as they're nested on one day.
fn untangle(catalog: Catalog, members: [PartId], day: Date) -> List<PartId> {
  var positions = Map<PartId, Size>()
  for position, member in members { positions[member] = position }

  var uses = Graph()
  for member in members {
    for used in catalog.uses_on(member, day) {
      if positions.get(used.part) is some(position) { uses.add(position) }
    }

    uses.end_node()
  }

  bottom_up = uses.reverse_toposort() catch cycle {
    path = cycle.nodes.map(position => catalog.parts[members[position]].number)
    fail Refusal.contains_itself(day, path + [path[0]])
  }

  bottom_up.reversed()
    .map(position => members[position])
    .filter(part => catalog.parts[part].list is not none)
}
