// The versions of a parts list, as people read them. A new one begins wherever an engineer dated
// one, and on each changeover that affects it.
import json { Json }
import time { Date }
import ./catalog { Catalog, PartId, Use }
import ./meaning { count_in, group_of, has_switched, holds, part_on, total_in, written }
import ./parts { PartNumber }
import ./reading { Reading, totals_last }
import ./timeline { Version }

// Lines that have come to name the same part are added up, so this may be more than a Quantity.
pub data Entry is Json { part: PartNumber, quantity: Int }

// A version is in force on `from`, and no longer on `until`. The first has no start, and the last
// has no end.
pub data DatedList { from: Date?, until: Date?, lines: List<Entry> }
pub DatedList is Json { writes_null = true }

spec fn is_within(day: Date, from: Date, until: Date?) -> Bool {
  from <= day and (if until is some(end) { day < end })
}

// Returns none for a part that's bought.
pub fn in_force(catalog: Catalog, assembly: PartId, day: Date) -> DatedList? {
  // An assembly has a version on every day, and its dates take in that day.
  claim if succeeds { (result is none) == (catalog.parts[assembly].list is none) }
  claim if succeeds and result is some(shown) {
    (shown.from else timeline.beginning) <= day and (if shown.until is some(end) { day < end })
  }

  // It has one line for each part that goes into the assembly on that day, with all of its
  // quantity. None is for an old part whose group has switched.
  claim if succeeds and result is some(shown) {
    every entry in shown.lines {
      catalog.find(entry.part) is some(part)
        and holds(catalog, assembly, part, day)
        and entry.quantity == count_in(catalog, assembly, part, day)
        and not has_switched(catalog, part, day)
    }
  }

  claim if succeeds and result is some(shown) {
    every id, part in catalog.parts {
      if holds(catalog, assembly, id, day) { shown.lines.any(entry => entry.part == part.number) }
    }
  }

  claim if succeeds and result is some(shown) {
    every j in 0..shown.lines.size {
      every i in 0..j { shown.lines[i].part != shown.lines[j].part }
    }
  }

  // The same goes into the assembly on every day between its dates.
  claim if succeeds and result is some(shown) {
    every other: Date {
      if is_within(other, shown.from else timeline.beginning, shown.until) {
        (every part: Int {
          count_in(catalog, assembly, part, other) == count_in(catalog, assembly, part, day)
        }) and written(catalog, assembly, other) == written(catalog, assembly, day)
      }
    }
  }

  list = try catalog.parts[assembly].list
  at = list.position_on(day)
  Version { from: written_from, value: lines } = list.versions[at]
  var so_far = Reading(catalog), until = list.end_of(at), totals = Map<PartId, Int>()
  for done, line in lines {
    invariant is_within(day, written_from, until) and so_far.is_of(catalog, lines[..done], day)
    invariant every other: Date {
      if is_within(other, written_from, until) {
        list.is_in_force(at, other)
          and every part, _ in totals { not has_switched(catalog, part, other) }
      }
    }

    invariant every part, _ in totals {
      holds(catalog, assembly, part, day) and not has_switched(catalog, part, day)
    }

    invariant every part: PartId {
      (totals.get(part) else 0) == total_in(catalog, lines[..done], part, day)
    }

    invariant every i in 0..done {
      any part, _ in totals { part == part_on(catalog, lines[i], day) }
    }

    prove lines[..done + 1] == lines[..done] + [line]
    used = so_far.add(catalog, proof_only(lines[..done]), line, day, _ => {})
    prove every part: PartId {
      total_in(catalog, lines[..done + 1], part, day)
        == total_in(catalog, lines[..done], part, day)
          + if part == used.part { used.quantity } else { 0 }
    }

    if catalog.changeover_of(used.part) is some(coming) { until = earlier(until, coming) }
    totals.get_or_insert(used.part, 0) += used.quantity
  }

  from = later(written_from, so_far.since)
  prove every other: Date {
    if is_within(other, from, until) {
      every part: Int {
        total_in(catalog, lines, part, other) == total_in(catalog, lines, part, day)
      }
    }
  } by {
    totals_last(so_far, catalog, lines, day, other)
  }

  DatedList {
    from: if from == timeline.beginning { none } else { from },
    until,
    lines: entries(totals, catalog),
  }
}

spec fn DatedList.shows(self, catalog: Catalog, part: PartId) -> Bool {
  any entry in @lines { catalog.find(entry.part) == part }
}

// There's no day on which one list has lost an old part of a group, while that list or any other
// has kept another. `a` is a line of the assembly `in_a`, and `b` is one of `in_b`.
pub proof fn groups_switch_together(
  catalog: Catalog,
  a: Use,
  in_a: PartId,
  b: Use,
  in_b: PartId,
  day: Date,
) {
  require written(catalog, in_a, day).has(a) and written(catalog, in_b, day).has(b)
  require group_of(catalog, a.part) is some(group) and group_of(catalog, b.part) == group
  claim if in_force(catalog, in_a, day) returns some(first)
      and in_force(catalog, in_b, day) returns some(second) {
    first.shows(catalog, a.part) == second.shows(catalog, b.part)
  }
}

fn entries(totals: Map<PartId, Int>, catalog: Catalog) -> List<Entry> {
  claim every entry in result {
    catalog.find(entry.part) is some(part) and totals.get(part) == entry.quantity
  }

  claim every part, _ in totals {
    result.any(entry => entry.part == catalog.parts[part].number)
  }

  claim every j in 0..result.size {
    every i in 0..j { result[i].part != result[j].part }
  }

  totals.map((part, quantity) => Entry { part: catalog.parts[part].number, quantity })
}

fn later(a: Date, b: Date) -> Date {
  if a > b { a } else { b }
}

fn earlier(end: Date?, day: Date) -> Date {
  if end is some(last) and last < day { last } else { day }
}
