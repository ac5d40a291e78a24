// What goes into an assembly on a day, written from the spec. Only claims use these, so they're
// never built. Don't have the code share them, or one slip would change both.
import time { Date }
import ./catalog { Catalog, GroupId, PartId, Successor, Use }
import ./changes { Group }
import ./substitutions { Ratio }

// What has replaced a part by this day. It depends on nothing but the day of the part's group.
pub spec fn replacement(catalog: Catalog, part: Int, day: Date) -> Successor? {
  successor = try catalog.parts.get(part)?.successor
  changeover = try try catalog.changeovers.get(successor.group)
  if day >= changeover { successor } else { none }
}

pub spec fn has_switched(catalog: Catalog, part: Int, day: Date) -> Bool {
  replacement(catalog, part, day) is not none
}

// The part that a line has come to name, after at most this many replacements.
pub spec fn part_after(catalog: Catalog, part: Int, day: Date, steps: Int) -> Int {
  decreases steps

  if steps <= 0 { return part }
  successor = replacement(catalog, part, day) else return part
  part_after(catalog, successor.part, day, steps - 1)
}

// No part replaces itself, so a line is replaced fewer times than there are parts.
pub spec fn part_on(catalog: Catalog, line: Use, day: Date) -> Int {
  part_after(catalog, line.part, day, catalog.parts.size)
}

// The lines that the engineers wrote for this day. A part that's bought has none.
pub spec fn written(catalog: Catalog, assembly: Int, day: Date) -> [Use] {
  list = catalog.parts.get(assembly)?.list else return []
  list.on(day)
}

pub spec fn holds(catalog: Catalog, assembly: Int, part: Int, day: Date) -> Bool {
  any line in written(catalog, assembly, day) { part_on(catalog, line, day) == part }
}

// Whether a part goes into an assembly on some day from `first` until just before `until`.
pub spec fn holds_between(
  catalog: Catalog,
  assembly: Int,
  part: Int,
  first: Date,
  until: Date,
) -> Bool {
  any day: Date { first <= day < until and holds(catalog, assembly, part, day) }
}

// How many of a part these lines name.
pub spec fn named_in(lines: [Use], part: Int) -> Int {
  lines.sum(line => if line.part == part { line.quantity } else { 0 })
}

// The fewest whole new parts that do the work of this many old ones.
pub spec fn converted(ratio: Ratio, quantity: Int) -> Int {
  (quantity * ratio.new_units).ceil_div(ratio.old_units)
}

// A part's whole line: what's written, and what comes of the whole line of each part that it has
// replaced, going back at most this many replacements.
pub spec fn line_of(catalog: Catalog, lines: [Use], part: Int, day: Date, steps: Int) -> Int {
  decreases steps

  if steps <= 0 { return named_in(lines, part) }
  named_in(lines, part) + range_list(0, catalog.parts.size).sum(old_part => {
    if replacement(catalog, old_part, day) is some(successor) and successor.part == part {
      converted(successor.ratio, line_of(catalog, lines, old_part, day, steps - 1))
    } else {
      0
    }
  })
}

// How many of a part these lines come to.
pub spec fn total_in(catalog: Catalog, lines: [Use], part: Int, day: Date) -> Int {
  if has_switched(catalog, part, day) { return 0 }
  line_of(catalog, lines, part, day, catalog.parts.size)
}

// How many of a part go into one of the assembly.
pub spec fn count_in(catalog: Catalog, assembly: Int, part: Int, day: Date) -> Int {
  total_in(catalog, written(catalog, assembly, day), part, day)
}

// Whether each of these parts holds the next.
pub spec fn is_nested(catalog: Catalog, path: [Int], day: Date) -> Bool {
  every at in 1..path.size { holds(catalog, path[at - 1], path[at], day) }
}

pub spec fn is_loop(catalog: Catalog, path: [Int], day: Date) -> Bool {
  path.size >= 2 and path[0] == path[path.size - 1] and is_nested(catalog, path, day)
}

// No assembly contains itself on any day, at any depth.
pub spec fn has_no_loop(catalog: Catalog) -> Bool {
  every day: Date {
    every path: List<Int> { not is_loop(catalog, path, day) }
  }
}

// Whether this is an old part whose group has no day yet.
pub spec fn awaits_day(catalog: Catalog, part: Int) -> Bool {
  group_of(catalog, part) is some(group) and catalog.changeovers.get(group) is some(none)
}

// No part comes twice, and none holds itself or one that comes before it.
pub spec fn is_top_down(catalog: Catalog, order: [PartId], day: Date) -> Bool {
  every j in 0..order.size {
    every i in 0..j + 1 {
      (i == j or order[i] != order[j]) and not holds(catalog, order[j], order[i], day)
    }
  }
}

// The same, but any may hold a part that awaits its day.
pub spec fn is_top_down_around_waiting(catalog: Catalog, order: [PartId], day: Date) -> Bool {
  every j in 0..order.size {
    every i in 0..j + 1 {
      (i == j or order[i] != order[j])
        and (not holds(catalog, order[j], order[i], day) or awaits_day(catalog, order[i]))
    }
  }
}

// The group in which a part is an old part.
pub spec fn group_of(catalog: Catalog, part: Int) -> GroupId? {
  (try catalog.parts.get(part)?.successor).group
}

pub spec fn has_several(catalog: Catalog, group: GroupId) -> Bool {
  any j in 0..catalog.parts.size {
    any i in 0..j {
      group_of(catalog, i) == group and group_of(catalog, j) == group
    }
  }
}

// Whether a part is another, or becomes it in at most this many replacements, on whatever days.
// Only the catalog's first `groups` count.
pub spec fn becomes_within(
  catalog: Catalog,
  part: Int,
  other: Int,
  groups: Int,
  steps: Int,
) -> Bool {
  decreases steps

  if steps < 0 { return false }
  if part == other { return true }
  successor = catalog.parts.get(part)?.successor else return false
  steps > 0
    and successor.group < groups
    and becomes_within(catalog, successor.part, other, groups, steps - 1)
}

// Any number of replacements, where an Int would have a limit.
pub spec data Steps { count: Int }

pub spec fn becomes(catalog: Catalog, part: Int, other: Int, groups: Int) -> Bool {
  any steps: Steps { becomes_within(catalog, part, other, groups, steps.count) }
}

// Whether `fed` is in a group of two or more, which switches before `feeder` does.
pub spec fn is_too_early(catalog: Catalog, fed: Int, feeder: Int) -> Bool {
  group_of(catalog, fed) is some(group)
    and has_several(catalog, group)
    and catalog.changeovers.get(group) is some(some(day))
    and group_of(catalog, feeder) is not none
    and not has_switched(catalog, feeder, day)
}

// Whether the replacement of `feeder` feeds the group of `fed` too late, among the first `groups`.
pub spec fn splits(catalog: Catalog, feeder: Int, fed: Int, groups: Int) -> Bool {
  group_of(catalog, fed) is some(group)
    and group < groups
    and becomes(catalog, feeder, fed, groups)
    and is_too_early(catalog, fed, feeder)
}

// Whether it does so, but didn't split that group when there were only the `committed` ones.
pub spec fn newly_splits(catalog: Catalog, feeder: Int, fed: Int, committed: Int) -> Bool {
  splits(catalog, feeder, fed, catalog.changeovers.size) and every other: Int {
    not (group_of(catalog, other) == group_of(catalog, fed)
      and splits(catalog, feeder, other, committed))
  }
}

// Whether neither group has switched before today, and a substitution of `taken` feeds `later`,
// which was committed after it.
pub spec fn relies_on(catalog: Catalog, later: Group, taken: Group, today: Date) -> Bool {
  taken.committed is some(first)
    and later.committed is some(second)
    and first.changeover >= today
    and second.changeover >= today
    and (second.revision, second.at) > (first.revision, first.at)
    and later.together.size >= 2
    and any feeder in taken.together {
      any fed in later.together {
        catalog.find(feeder.new_part) is some(from)
          and catalog.find(fed.old_part) is some(to)
          and becomes(catalog, from, to, catalog.changeovers.size)
      }
    }
}
