// Which assemblies go into which, and the rule that none contains itself.
//
// One list may contain another in March, and be contained by it in April. So the lists of all days
// together may have a loop, which is called a tangle here, even though no single day has one. Only
// the parts in a tangle have to be looked at a day at a time, and most catalogs have none.
//
// The searches come from a library. What they find is checked here, and those checks are proved to
// leave no loop.
part proofs/nesting

import graph { Graph }
import time { Date }
import ./catalog { Catalog, Part, PartId }
import ./meaning {
  has_no_loop, holds, is_loop, is_nested, is_top_down, is_top_down_around_waiting, part_after,
  part_on, replacement, written,
}
import ./refusals { Refusal }
import ./timeline

type Level = single(PartId) | tangle(List<PartId>)

fn Level.members(self) -> List<PartId> {
  match self {
    :single(part) => [part]
    :tangle(members) => members
  }
}

// No part goes into a level that comes after its own. `depths` has the position of each part's
// level. One that has no list and no successor is below them all.
pub type Nesting { levels: List<Level>, depths: List<Size> }

// Whether this is a nesting of these parts. That doesn't depend on the changeover days.
pub spec fn Nesting.fits(self, parts: [Part]) -> Bool {
  @has_places_for(parts)
    and every id in 0..parts.size { @is_above_its_parts(parts[id], @depths[id]) }
}

// Has an edge from each part to every line of every version of its list, and to its successor. So
// whatever goes into a part on some day can be reached from it.
pub fn uses_on_any_day(catalog: Catalog) -> Graph {
  Graph.of(catalog.parts, (edges, part) => {
    if part.successor is some(successor) { edges.add(successor.part) }
    if part.list is some(list) {
      for version in list.versions {
        for used in version.value { edges.add(used.part) }
      }
    }
  })
}

// This looks for no loops, so it suits a catalog whose days are still being chosen.
pub fn Nesting.for_any_days(catalog: Catalog) -> Nesting {
  claim result.fits(catalog.parts)

  Nesting.checked(find_levels(catalog), catalog.parts)
    else panic("a graph's components are in order")
}

// Fails if an assembly contains itself on any day.
pub fn Nesting.of(catalog: Catalog) -> Nesting {
  claim if succeeds { has_no_loop(catalog) and result.fits(catalog.parts) }

  nesting = Nesting.for_any_days(catalog)
  nesting.check_no_loop(catalog)
  nesting
}

pub fn Nesting.check_no_loop(self, catalog: Catalog) {
  proved require @fits(catalog.parts)
  claim if succeeds { has_no_loop(catalog) }

  if @first_loop(catalog) is some((_, refusal)) { fail refusal }
  proof untangled_levels_have_no_loop(catalog, self)
}

// The first day that has a loop, and the refusal that names one.
pub fn Nesting.first_loop(self, catalog: Catalog) -> (Date, Refusal)? {
  claim if result is none {
    every level in @levels { is_untangled(catalog, level) }
  }

  var loops = List<(Date, Refusal)>()
  for level in @levels {
    if level is :tangle(members) and first_loop_among(catalog, members) is some(found) {
      loops.push(found)
    }
  }

  loops.min_by(((day, _)) => day)
}

pub fn Nesting.has_loop_on(self, catalog: Catalog, day: Date) -> Bool {
  for level in @levels {
    if level is :tangle(members) {
      _ = untangle(catalog, members, day) catch _ { return true }
    }
  }

  false
}

fn find_levels(catalog: Catalog) -> List<Level> {
  uses = uses_on_any_day(catalog)
  components = uses.strongly_connected_components()
  var levels = List<Level>()
  for component in reverse 0..components.count {
    members: List<PartId> = components.members(component).map(member => PartId(member))
    if uses.is_on_cycle(components, members[0]) {
      levels.push(:tangle(members))
    } else if not is_bottom(catalog.parts[members[0]]) {
      levels.push(:single(members[0]))
    }
  }

  levels
}

fn is_bottom(part: Part) -> Bool { part.list is none and part.successor is none }

// Returns none unless these levels are a nesting of the parts.
fn Nesting.checked(take levels: List<Level>, parts: [Part]) -> Nesting? {
  claim if result is some(nesting) { nesting.fits(parts) }

  depths = try depths_in(levels, parts.size)
  nesting = Nesting { levels, depths }
  is_right = every id in 0..parts.size {
    (nesting.depths[id] < nesting.levels.size or is_bottom(parts[id]))
      and nesting.is_above_its_parts(parts[id], nesting.depths[id])
  }

  if is_right { nesting } else { none }
}

// Returns none if a part comes twice.
fn depths_in(levels: [Level], part_count: Size) -> List<Size>? {
  claim if result is some(depths) {
    depths.size == part_count and are_depths(depths, levels, levels.size)
  }

  var depths = List<Size>.filled(part_count, levels.size)
  for depth, level in levels {
    spec earlier = depths
    members = level.members()
    for done, member in members {
      invariant every i in 0..done {
        members[i] < part_count and earlier[members[i]] == levels.size
      }

      // Just the members so far have been given this depth.
      invariant every id in 0..part_count {
        depths[id] == if members[..done].has(id) { depth } else { earlier[id] }
      }

      if depths[member] != levels.size { return none }
      depths[member] = depth
    }
  }

  depths
}

// Whether a part at this depth is above its successor and all of its lines.
fn Nesting.is_above_its_parts(self, part: Part, depth: Size) -> Bool {
  (if part.successor is some(successor) { @is_above(depth, successor.part) } else { true })
    and if part.list is some(list) {
      list.versions.all(version => version.value.all(used => @is_above(depth, used.part)))
    } else {
      true
    }
}

// A tangle counts as being above its own parts.
fn Nesting.is_above(self, depth: Size, part: PartId) -> Bool {
  @depths.get(part) is some(other)
    and (depth < other or (depth == other and @levels.get(depth) is some(:tangle(_))))
}

// Every assembly, each before all that go into it on this day. An old part that's waiting for its
// day may come anywhere, since it may yet switch on this one, and so break a loop that it's in.
pub fn Nesting.top_down(self, catalog: Catalog, day: Date) -> List<PartId> {
  proved require @fits(catalog.parts)
  claim if succeeds { is_top_down_around_waiting(catalog, result, day) }
  claim if succeeds {
    every id, part in catalog.parts { part.list is none or result.has(id) }
  }

  var order = List<PartId>()
  for depth, level in @levels {
    // The order so far is right, and has just the parts of the levels above this one.
    invariant @orders_levels(catalog, order, depth, day)

    spec above = order
    match level {
      :single(part) => {
        order.push(part)
        proof next_level_is_below(catalog, self, above, [part], depth, day)
      }
      :tangle(members) => {
        sorted = untangle_around_waiting(catalog, members, day)
        proof next_level_is_below(catalog, self, above, sorted, depth, day)
        order.append(sorted)
      }
    }
  }

  order.filter(part => catalog.parts[part].list is not none)
}

fn first_loop_among(catalog: Catalog, members: [PartId]) -> (Date, Refusal)? {
  claim if result is none { is_checked_on_days_of_change(catalog, members) }

  for day in days_of_change(catalog, members) {
    order = untangle(catalog, members, day) catch refusal { return (day, refusal) }
    proof order_leaves_no_loop(catalog, members, order, day)
  }

  none
}

// The days on which any of these parts may begin to go into another of them.
fn days_of_change(catalog: Catalog, members: [PartId]) -> List<Date> {
  claim every member in members {
    every day: Date {
      if changes_on(catalog, member, day) { result.has(day) }
    }
  }

  var days = Set<Date>()
  for done, member in members {
    invariant every i in 0..done {
      every day: Date {
        if changes_on(catalog, members[i], day) { days.has(day) }
      }
    }

    if catalog.changeover_of(member) is some(day) { days.add(day) }
    if catalog.parts[member].list is some(list) {
      days.extend(list.versions.map(version => version.from))
    }
  }

  days.keys().sorted()
}

// Orders a tangle's parts from the top down, as they're nested on one day.
fn untangle(catalog: Catalog, members: [PartId], day: Date) -> List<PartId> {
  claim if succeeds {
    is_top_down(catalog, result, day) and have_same_parts(result, members)
  }

  edges = edges_among(catalog, members, day)
  sorted_positions(catalog, members, edges, day).map(position => members[position])
}

// The same, but an old part that's waiting for its day may come above those that hold it.
fn untangle_around_waiting(catalog: Catalog, members: [PartId], day: Date) -> List<PartId> {
  claim if succeeds {
    is_top_down_around_waiting(catalog, result, day) and have_same_parts(result, members)
  }

  var edges = edges_among(catalog, members, day)
  edges.retain(((_, inner)) => not catalog.is_waiting(members[inner]))
  sorted_positions(catalog, members, edges, day).map(position => members[position])
}

// The positions in `members`, each before all that its edges lead to. Fails if those make a loop.
fn sorted_positions(
  catalog: Catalog,
  members: [PartId],
  edges: [(Int, Int)],
  day: Date,
) -> List<Size> {
  uses = Graph.from_edges(members.size, edges) else panic("an edge joins two members")
  bottom_up = uses.reverse_toposort() catch cycle {
    path = cycle.nodes.map(position => catalog.parts[members[position]].number)
    fail Refusal.contains_itself(day, path + [path[0]])
  }

  order = bottom_up.reversed().map(position => Size(position))
  if not follows_edges(order, members.size, edges) { panic("a toposort is in order") }
  order
}

// Pairs of positions in `members`, of which the first holds the second on this day.
fn edges_among(catalog: Catalog, members: [PartId], day: Date) -> List<(Int, Int)> {
  claim every j in 0..members.size {
    every i in 0..j { members[i] != members[j] }
  }

  claim every outer in 0..members.size { has_edges_from(catalog, members, result, outer, day) }

  var positions = Map<PartId, Size>()
  for position, member in members {
    invariant every i in 0..position { positions.get(members[i]) == i }

    if positions.put(member, position) is not none { panic("a tangle has each part once") }
  }

  var edges = List<(Int, Int)>()
  for outer, member in members {
    invariant every done in 0..outer { has_edges_from(catalog, members, edges, done, day) }

    uses = catalog.uses_on(member, day)
    spec earlier = edges
    for at, used in uses {
      invariant every edge in earlier { edges.has(edge) }
      invariant every i in 0..at {
        if positions.get(uses[i]) is some(inner) { edges.has((outer, inner)) }
      }

      if positions.get(used) is some(inner) { edges.push((outer, inner)) }
    }
  }

  edges
}

// Whether an order has each of a graph's nodes once, and before all that its edges lead to.
fn follows_edges(order: [Size], node_count: Size, edges: [(Int, Int)]) -> Bool {
  claim if result {
    every node in 0..node_count { order.has(node) }
  }

  claim if result {
    every j in 0..order.size {
      every i in 0..j + 1 {
        (i == j or order[i] != order[j]) and not edges.has((order[j], order[i]))
      }
    }
  }

  var ranks = List<Size>.filled(node_count, 0)
  for rank, node in order { ranks[node] = rank }

  (every node, rank in ranks { order.get(rank) == node })
    and (every rank, node in order { ranks[node] == rank })
    and edges.all(((outer, inner)) => ranks[outer] < ranks[inner])
}
