// The versions of a parts list, as people read them. A new one begins wherever an engineer dated
// one, and on each changeover that affects it.
import json { Json }
import time { Date }
import ./catalog { Catalog, PartId, Use }
import ./meaning {
  count_in, has_switched, holds, part_after, part_on, quantity_after, quantity_on, total_in,
  written,
}
import ./parts { PartNumber }
import ./timeline

// Lines that have come to name the same part are added up, so this may be more than a Quantity.
pub data Entry is Json { part: PartNumber, quantity: Int }

// A version is in force on `from`, and no longer on `until`. The first has no start, and the last
// has no end.
pub data DatedList { from: Date?, until: Date?, lines: List<Entry> }
pub DatedList is Json { writes_null = true }

spec fn is_within(day: Date, from: Date, until: Date?) -> Bool {
  from <= day and (if until is some(end) { day < end })
}

// Whether a line has the same part and quantity on two days.
spec fn is_alike(catalog: Catalog, line: Use, day: Date, other: Date) -> Bool {
  part_on(catalog, line, other) == part_on(catalog, line, day)
    and quantity_on(catalog, line, other) == quantity_on(catalog, line, day)
}

// Returns none for a part that's bought.
pub fn in_force(catalog: Catalog, assembly: PartId, day: Date) -> DatedList? {
  // An assembly has a version on every day, and its dates take in that day.
  claim if succeeds { (result is none) == (catalog.parts[assembly].list is none) }
  claim if succeeds and result is some(shown) {
    (shown.from else timeline.beginning) <= day and (if shown.until is some(end) { day < end })
  }

  // It has one line for each part that goes into the assembly on that day, with all of its
  // quantity. None is for an old part whose group has switched.
  claim if succeeds and result is some(shown) {
    every entry in shown.lines {
      catalog.find(entry.part) is some(part)
        and holds(catalog, assembly, part, day)
        and entry.quantity == count_in(catalog, assembly, part, day)
        and not has_switched(catalog, part, day)
    }
  }

  claim if succeeds and result is some(shown) {
    every id, part in catalog.parts {
      if holds(catalog, assembly, id, day) { shown.lines.any(entry => entry.part == part.number) }
    }
  }

  claim if succeeds and result is some(shown) {
    every j in 0..shown.lines.size {
      every i in 0..j { shown.lines[i].part != shown.lines[j].part }
    }
  }

  // The same goes into the assembly on every day between its dates.
  claim if succeeds and result is some(shown) {
    every other: Date {
      if is_within(other, shown.from else timeline.beginning, shown.until) {
        (every line in written(catalog, assembly, day) { is_alike(catalog, line, day, other) })
          and written(catalog, assembly, other) == written(catalog, assembly, day)
      }
    }
  }

  list = try catalog.parts[assembly].list
  at = list.position_on(day)
  var from = list.versions[at].from, until = list.end_of(at), totals = Map<PartId, Int>()
  lines = list.versions[at].value
  for done, line in lines {
    invariant is_within(day, from, until)
    invariant every other: Date {
      if is_within(other, from, until) {
        list.is_in_force(at, other)
          and every i in 0..done { is_alike(catalog, lines[i], day, other) }
      }
    }

    invariant every part, _ in totals {
      holds(catalog, assembly, part, day) and not has_switched(catalog, part, day)
    }

    invariant every part: PartId {
      (totals.get(part) else 0) == total_in(catalog, lines[..done], part, day)
    }

    invariant every i in 0..done {
      any part, _ in totals { part == part_on(catalog, lines[i], day) }
    }

    used = catalog.follow(line, day, _ => {})
    from = later(from, last_switch(catalog, line, day))
    if catalog.changeover_of(used.part) is some(coming) { until = earlier(until, coming) }
    totals.get_or_insert(used.part, 0) += used.quantity
  }

  DatedList {
    from: if from == timeline.beginning { none } else { from },
    until,
    lines: totals.map((part, quantity) => Entry { part: catalog.parts[part].number, quantity }),
  }
}

// The latest changeover that a line has been through by this day, or else the beginning.
fn last_switch(catalog: Catalog, line: Use, day: Date) -> Date {
  claim result <= day
  claim every other: Date {
    if result <= other and not has_switched(catalog, part_on(catalog, line, day), other) {
      is_alike(catalog, line, day, other)
    }
  }

  var part = line.part, latest = timeline.beginning
  spec var quantity: Int = line.quantity
  for steps in 0..catalog.parts.size {
    spec left = catalog.parts.size - steps

    invariant every other: Date {
      if latest <= other {
        part_after(catalog, part, other, left) == part_on(catalog, line, other)
          and quantity_after(catalog, part, quantity, other, left)
            == quantity_on(catalog, line, other)
      }
    }

    successor = catalog.successor_on(part, day) else break
    if catalog.changeover_of(part) is some(passed) { latest = later(latest, passed) }
    part = successor.part
    spec quantity = (quantity * successor.ratio.new_units).ceil_div(successor.ratio.old_units)
  }

  latest
}

fn later(a: Date, b: Date) -> Date {
  if a > b { a } else { b }
}

fn earlier(end: Date?, day: Date) -> Date {
  if end is some(last) and last < day { last } else { day }
}
