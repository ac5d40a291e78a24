// What goes into an assembly on a day, written from the spec. Only claims use these, so they're
// never built. Don't have the code share them, or one slip would change both.
import time { Date }
import ./catalog { Catalog, PartId, Successor, Use }

// What has replaced a part by this day. It depends on nothing but the day of the part's group.
pub spec fn replacement(catalog: Catalog, part: Int, day: Date) -> Successor? {
  successor = try catalog.parts.get(part)?.successor
  changeover = try try catalog.changeovers.get(successor.group)
  if day >= changeover { successor } else { none }
}

pub spec fn has_switched(catalog: Catalog, part: Int, day: Date) -> Bool {
  replacement(catalog, part, day) is not none
}

// The part that a line has come to name, after at most this many replacements.
pub spec fn part_after(catalog: Catalog, part: Int, day: Date, steps: Int) -> Int {
  decreases steps

  if steps <= 0 { return part }
  successor = replacement(catalog, part, day) else return part
  part_after(catalog, successor.part, day, steps - 1)
}

// How many of that part the line then has. Each replacement rounds up.
pub spec fn quantity_after(
  catalog: Catalog,
  part: Int,
  quantity: Int,
  day: Date,
  steps: Int,
) -> Int {
  decreases steps
  claim if quantity >= 1 { result >= 1 }

  if steps <= 0 { return quantity }
  successor = replacement(catalog, part, day) else return quantity
  converted = (quantity * successor.ratio.new_units).ceil_div(successor.ratio.old_units)
  quantity_after(catalog, successor.part, converted, day, steps - 1)
}

// No part replaces itself, so a line is replaced fewer times than there are parts.
pub spec fn part_on(catalog: Catalog, line: Use, day: Date) -> Int {
  part_after(catalog, line.part, day, catalog.parts.size)
}

pub spec fn quantity_on(catalog: Catalog, line: Use, day: Date) -> Int {
  quantity_after(catalog, line.part, line.quantity, day, catalog.parts.size)
}

// The lines that the engineers wrote for this day. A part that's bought has none.
pub spec fn written(catalog: Catalog, assembly: Int, day: Date) -> [Use] {
  list = catalog.parts.get(assembly)?.list else return []
  list.on(day)
}

pub spec fn holds(catalog: Catalog, assembly: Int, part: Int, day: Date) -> Bool {
  any line in written(catalog, assembly, day) { part_on(catalog, line, day) == part }
}

// How many of a part these lines come to.
pub spec fn total_in(catalog: Catalog, lines: [Use], part: Int, day: Date) -> Int {
  lines.sum(line => if part_on(catalog, line, day) == part {
    quantity_on(catalog, line, day)
  } else {
    0
  })
}

// How many of a part go into one of the assembly.
pub spec fn count_in(catalog: Catalog, assembly: Int, part: Int, day: Date) -> Int {
  total_in(catalog, written(catalog, assembly, day), part, day)
}

// Whether each of these parts holds the next.
pub spec fn is_nested(catalog: Catalog, path: [Int], day: Date) -> Bool {
  every at in 1..path.size { holds(catalog, path[at - 1], path[at], day) }
}

pub spec fn is_loop(catalog: Catalog, path: [Int], day: Date) -> Bool {
  path.size >= 2 and path[0] == path[path.size - 1] and is_nested(catalog, path, day)
}

// No assembly contains itself on any day, at any depth.
pub spec fn has_no_loop(catalog: Catalog) -> Bool {
  every day: Date {
    every path: List<Int> { not is_loop(catalog, path, day) }
  }
}

// No part comes twice, and none holds itself or one that comes before it.
pub spec fn is_top_down(catalog: Catalog, order: [PartId], day: Date) -> Bool {
  every j in 0..order.size {
    every i in 0..j + 1 {
      (i == j or order[i] != order[j]) and not holds(catalog, order[j], order[i], day)
    }
  }
}
