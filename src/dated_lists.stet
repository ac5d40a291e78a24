// The versions of a parts list, as people read them. A new one begins wherever an engineer dated
// one, and on each changeover that affects it.
import json { Json }
import time { Date }
import ./catalog { Catalog, PartId }
import ./meaning { count_in, has_switched, holds, part_on, total_in }
import ./parts { PartNumber }
import ./timeline

// Lines that have come to name the same part are added up, so this may be more than a Quantity.
pub data Entry is Json { part: PartNumber, quantity: Int }

// A version is in force on `from`, and no longer on `until`. The first has no start, and the last
// has no end.
pub data DatedList { from: Date?, until: Date?, lines: List<Entry> }
pub DatedList is Json { writes_null = true }

// Returns none for a part that's bought.
pub fn in_force(catalog: Catalog, assembly: PartId, day: Date) -> DatedList? {
  // An assembly has a version on every day, and its dates take in that day.
  claim if succeeds { (result is none) == (catalog.parts[assembly].list is none) }
  claim if succeeds and result is some(shown) {
    (shown.from else timeline.beginning) <= day and (if shown.until is some(end) { day < end })
  }

  // It has one line for each part that goes into the assembly on that day, with all of its
  // quantity. None is for an old part whose group has switched.
  claim if succeeds and result is some(shown) {
    every entry in shown.lines {
      catalog.find(entry.part) is some(part)
        and holds(catalog, assembly, part, day)
        and entry.quantity == count_in(catalog, assembly, part, day)
        and not has_switched(catalog, part, day)
    }
  }

  claim if succeeds and result is some(shown) {
    every id, part in catalog.parts {
      if holds(catalog, assembly, id, day) { shown.lines.any(entry => entry.part == part.number) }
    }
  }

  claim if succeeds and result is some(shown) {
    every j in 0..shown.lines.size {
      every i in 0..j { shown.lines[i].part != shown.lines[j].part }
    }
  }

  list = try catalog.parts[assembly].list
  at = list.position_on(day)
  var from = list.versions[at].from, until = list.end_of(at), totals = Map<PartId, Int>()
  lines = list.versions[at].value
  for done, line in lines {
    invariant from <= day and (if until is some(end) { day < end })
    invariant every part, _ in totals {
      holds(catalog, assembly, part, day) and not has_switched(catalog, part, day)
    }

    invariant every part: PartId {
      (totals.get(part) else 0) == total_in(catalog, lines[..done], part, day)
    }

    invariant every i in 0..done {
      any part, _ in totals { part == part_on(catalog, lines[i], day) }
    }

    used = catalog.follow(line, day, replaced => {
      if catalog.changeover_of(replaced.part) is some(passed) and passed > from { from = passed }
    })

    if catalog.changeover_of(used.part) is some(coming) { until = earlier(until, coming) }
    totals.get_or_insert(used.part, 0) += used.quantity
  }

  DatedList {
    from: if from == timeline.beginning { none } else { from },
    until,
    lines: totals.map((part, quantity) => Entry { part: catalog.parts[part].number, quantity }),
  }
}

fn earlier(end: Date?, day: Date) -> Date {
  if end is some(last) and last < day { last } else { day }
}
