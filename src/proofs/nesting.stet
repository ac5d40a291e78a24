// Why the checks in nesting.stet leave no loop. Going from a part to one inside it never goes up a
// level, so a loop lies within one tangle. It was then there on that tangle's last day of change,
// when the tangle had an order.
part of nesting

spec fn Level.has(self, part: Int) -> Bool {
  match self {
    :single(only) => only == part
    :tangle(members) => any member in members { member == part }
  }
}

// The parts of the first `count` levels have their level's position, and the rest are below all.
spec fn are_depths(depths: [Size], levels: [Level], count: Int) -> Bool {
  0 <= count <= levels.size
    and (every id in 0..depths.size {
      depths[id] == levels.size or (depths[id] < count and levels[depths[id]].has(id))
    })
    and every depth in 0..count {
      every id: PartId {
        if levels[depth].has(id) { id < depths.size and depths[id] == depth }
      }
    }
}

spec fn Nesting.has_places_for(self, parts: [Part]) -> Bool {
  @depths.size == parts.size
    and are_depths(@depths, @levels, @levels.size)
    and every id in 0..parts.size { @depths[id] < @levels.size or is_bottom(parts[id]) }
}

spec fn Nesting.depth_of(self, part: Int) -> Int { @depths.get(part) else @levels.size }

spec fn have_same_parts(a: [PartId], b: [PartId]) -> Bool {
  (every part in a { b.has(part) }) and every part in b { a.has(part) }
}

// Whether this is an order of the parts that are above a depth.
spec fn Nesting.orders_levels(
  self,
  catalog: Catalog,
  order: [PartId],
  depth: Int,
  day: Date,
) -> Bool {
  is_top_down_around_waiting(catalog, order, day)
    and (every part in order { @depth_of(part) < depth })
    and every id in 0..@depths.size { @depths[id] >= depth or order.has(id) }
}

spec fn changes_on(catalog: Catalog, id: Int, day: Date) -> Bool {
  part = catalog.parts.get(id) else return false
  (part.successor is some(successor)
      and catalog.changeovers.get(successor.group) == some(some(day)))
    or (part.list is some(list) and any version in list.versions { version.from == day })
}

spec fn has_edges_from(
  catalog: Catalog,
  members: [PartId],
  edges: [(Int, Int)],
  outer: Int,
  day: Date,
) -> Bool {
  0 <= outer < members.size and every inner in 0..members.size {
    if holds(catalog, members[outer], members[inner], day) {
      any edge in edges { edge.0 == outer and edge.1 == inner }
    }
  }
}

spec fn are_among(path: [Int], members: [PartId]) -> Bool {
  every part in path {
    any member in members { member == part }
  }
}

spec fn has_no_loop_among(catalog: Catalog, members: [PartId], day: Date) -> Bool {
  every path: List<Int> {
    not (are_among(path, members) and is_loop(catalog, path, day))
  }
}

spec fn is_checked_on_days_of_change(catalog: Catalog, members: [PartId]) -> Bool {
  every member in members {
    every day: Date {
      if changes_on(catalog, member, day) { has_no_loop_among(catalog, members, day) }
    }
  }
}

spec fn is_untangled(catalog: Catalog, level: Level) -> Bool {
  if level is :tangle(members) { is_checked_on_days_of_change(catalog, members) } else { true }
}

proof fn successors_are_below(
  catalog: Catalog,
  nesting: Nesting,
  part: Int,
  day: Date,
  steps: Int,
) {
  require nesting.fits(catalog.parts)
  claim nesting.depth_of(part) <= nesting.depth_of(part_after(catalog, part, day, steps))
  decreases steps

  if steps > 0 and replacement(catalog, part, day) is some(successor) {
    successors_are_below(catalog, nesting, successor.part, day, steps - 1)
  }
}

proof fn parts_are_below(catalog: Catalog, nesting: Nesting, outer: Int, inner: Int, day: Date) {
  require nesting.fits(catalog.parts) and holds(catalog, outer, inner, day)
  claim 0 <= nesting.depth_of(outer) < nesting.levels.size
  claim nesting.depth_of(outer) <= nesting.depth_of(inner)
  claim nesting.depth_of(outer) < nesting.depth_of(inner)
    or nesting.levels[nesting.depth_of(outer)] is :tangle(_)

  if written(catalog, outer, day).first_where(line => part_on(catalog, line, day) == inner)
      is some(line) {
    prove nesting.is_above(nesting.depths[outer], line.part)
    successors_are_below(catalog, nesting, line.part, day, catalog.parts.size)
  }
}

proof fn next_level_is_below(
  catalog: Catalog,
  nesting: Nesting,
  above: [PartId],
  level: [PartId],
  depth: Int,
  day: Date,
) {
  require nesting.fits(catalog.parts) and 0 <= depth < nesting.levels.size
  require nesting.orders_levels(catalog, above, depth, day)
  require match nesting.levels[depth] {
    :single(part) => level == [part]
    :tangle(members) =>
      is_top_down_around_waiting(catalog, level, day) and have_same_parts(level, members)
  }

  claim nesting.orders_levels(catalog, above + level, depth + 1, day)

  prove every outer in level {
    every inner in above + level {
      if holds(catalog, outer, inner, day) {
        nesting.depth_of(inner) >= depth and nesting.levels[depth] is :tangle(_)
      }
    }
  } by {
    parts_are_below(catalog, nesting, outer, inner, day)
  }
}

spec fn rank(order: [PartId], part: Int) -> Int {
  claim if any other in order { other == part } {
    0 <= result < order.size and order[result] == part
  }

  order.find_where(other => other == part) else order.size
}

proof fn order_leaves_no_loop(catalog: Catalog, members: [PartId], order: [PartId], day: Date) {
  require is_top_down(catalog, order, day) and have_same_parts(order, members)
  claim has_no_loop_among(catalog, members, day)

  prove every path: List<Int> {
    if are_among(path, members) and is_nested(catalog, path, day) {
      not is_loop(catalog, path, day)
    }
  } by {
    prove every at in 1..path.size { rank(order, path[at - 1]) < rank(order, path[at]) }
  }
}

// None of these parts changes after `earlier`, up to and including `day`.
spec fn is_quiet(catalog: Catalog, members: [PartId], earlier: Date, day: Date) -> Bool {
  earlier <= day and every member in members {
    every other: Date {
      not (changes_on(catalog, member, other) and earlier < other <= day)
    }
  }
}

// A line that stays within a tangle is replaced only on that tangle's days of change.
proof fn line_was_the_same(
  catalog: Catalog,
  nesting: Nesting,
  depth: Int,
  members: [PartId],
  part: Int,
  earlier: Date,
  day: Date,
  steps: Int,
) {
  require nesting.fits(catalog.parts) and is_tangle_at(nesting, depth, members)
  require is_quiet(catalog, members, earlier, day)
  require nesting.depth_of(part_after(catalog, part, day, steps)) == depth
  require depth <= nesting.depth_of(part)
  claim part_after(catalog, part, earlier, steps) == part_after(catalog, part, day, steps)
  decreases steps

  successors_are_below(catalog, nesting, part, day, steps)
  if steps > 0 and replacement(catalog, part, day) is some(successor) {
    line_was_the_same(catalog, nesting, depth, members, successor.part, earlier, day, steps - 1)
  }
}

spec fn is_tangle_at(nesting: Nesting, depth: Int, members: [PartId]) -> Bool {
  nesting.levels.get(depth) is some(:tangle(parts)) and parts == members
}

proof fn tangle_was_the_same(
  catalog: Catalog,
  nesting: Nesting,
  depth: Int,
  members: [PartId],
  outer: Int,
  inner: Int,
  earlier: Date,
  day: Date,
) {
  require nesting.fits(catalog.parts) and is_tangle_at(nesting, depth, members)
  require is_quiet(catalog, members, earlier, day) and holds(catalog, outer, inner, day)
  require nesting.depth_of(outer) == depth and nesting.depth_of(inner) == depth
  claim holds(catalog, outer, inner, earlier)

  if catalog.parts.get(outer)?.list is some(list) {
    at = list.position_on(day)
    prove changes_on(catalog, outer, list.versions[at].from)
  }

  if written(catalog, outer, day).first_where(line => part_on(catalog, line, day) == inner)
      is some(line) {
    prove nesting.is_above(nesting.depths[outer], line.part)
    line_was_the_same(catalog, nesting, depth, members, line.part, earlier, day, catalog.parts.size)
  }
}

spec fn days_of(catalog: Catalog, id: Int) -> [Date] {
  claim every day: Date { result.has(day) == changes_on(catalog, id, day) }

  part = catalog.parts.get(id) else return []
  written_days = if part.list is some(list) {
    list.versions.map(version => version.from)
  } else {
    []
  }

  if part.successor is some(successor)
      and catalog.changeovers.get(successor.group) is some(some(day)) {
    written_days + [day]
  } else {
    written_days
  }
}

// The latest of these days that isn't after `day`, or else `start`.
spec fn latest(days: [Date], start: Date, day: Date) -> Date {
  claim result == start or days.has(result)
  claim if start <= day { result <= day }
  claim every other in days { other <= result or day < other }

  last = days.last() else return start
  before = latest(days[..days.size - 1], start, day)
  if before < last <= day { last } else { before }
}

proof fn path_is_no_loop(catalog: Catalog, nesting: Nesting, path: [Int], day: Date) {
  require nesting.fits(catalog.parts) and path.size <= 1 << 48
  require every level in nesting.levels { is_untangled(catalog, level) }
  claim not is_loop(catalog, path, day)

  if not is_loop(catalog, path, day) { return }
  depth = nesting.depth_of(path[0])
  prove every at in 1..path.size {
    nesting.depth_of(path[at - 1]) <= nesting.depth_of(path[at])
  } by {
    parts_are_below(catalog, nesting, path[at - 1], path[at], day)
  }

  prove every j in 0..path.size {
    every i in 0..j + 1 { nesting.depth_of(path[i]) <= nesting.depth_of(path[j]) }
  }

  prove every at in 0..path.size { nesting.depth_of(path[at]) == depth }
  parts_are_below(catalog, nesting, path[0], path[1], day)
  if nesting.levels[depth] is :tangle(members) {
    prove every at in 0..path.size { nesting.levels[depth].has(path[at]) }
    prove are_among(path, members)  // So the whole loop lies within this tangle.
    days = members.flat_map(member => days_of(catalog, member))
    earlier = latest(days, timeline.beginning, day)
    prove changes_on(catalog, path[0], timeline.beginning)
    prove is_quiet(catalog, members, earlier, day)
    prove has_no_loop_among(catalog, members, earlier)
    prove every at in 1..path.size { holds(catalog, path[at - 1], path[at], earlier) } by {
      tangle_was_the_same(catalog, nesting, depth, members, path[at - 1], path[at], earlier, day)
    }
  }
}

proof fn untangled_levels_have_no_loop(catalog: Catalog, nesting: Nesting) {
  require nesting.fits(catalog.parts)
  require every level in nesting.levels { is_untangled(catalog, level) }
  claim has_no_loop(catalog)

  prove every day: Date {
    every path: List<Int> { not is_loop(catalog, path, day) }
  } by {
    path_is_no_loop(catalog, nesting, path, day)
  }
}
