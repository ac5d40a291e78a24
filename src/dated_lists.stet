// The versions of a parts list, as people read them. A new one begins wherever an engineer dated
// one, and on each changeover that affects it.
import json { Json }
import time { Date }
import ./catalog { Catalog, PartId }
import ./parts { PartNumber }
import ./timeline

// Lines that have come to name the same part are added up, so this may be more than a Quantity.
pub data Entry is Json { part: PartNumber, quantity: Int }

// A version is in force on `from`, and no longer on `until`. The first has no start, and the last
// has no end.
pub data DatedList { from: Date?, until: Date?, lines: List<Entry> }
pub DatedList is Json { writes_null = true }

// Returns none for a part that's bought.
pub fn in_force(catalog: Catalog, assembly: PartId, day: Date) -> DatedList? {
  // An assembly has a version on every day, and its dates take in that day.
  claim if succeeds { (result is none) == (catalog.parts[assembly].list is none) }
  claim if succeeds and result is some(shown) {
    (shown.from else timeline.beginning) <= day and (if shown.until is some(end) { day < end })
  }

  list = try catalog.parts[assembly].list
  at = list.position_on(day)
  var from = list.versions[at].from, until = list.end_of(at), totals = Map<PartId, Int>()
  for line in list.versions[at].value {
    invariant from <= day and (if until is some(end) { day < end })

    used = catalog.follow(line, day, replaced => {
      if catalog.changeover_of(replaced.part) is some(passed) and passed > from { from = passed }
    })

    if catalog.changeover_of(used.part) is some(coming) { until = earlier(until, coming) }
    totals.get_or_insert(used.part, 0) += used.quantity
  }

  DatedList {
    from: if from == timeline.beginning { none } else { from },
    until,
    lines: totals.map((part, quantity) => Entry { part: catalog.parts[part].number, quantity }),
  }
}

fn earlier(end: Date?, day: Date) -> Date {
  if end is some(last) and last < day { last } else { day }
}
