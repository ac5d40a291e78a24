// Why carrying a surplus from line to line comes to the same as rounding up each whole line.
part of reading

// How many of each part have been replaced so far, by PartId.
spec data Replaced { counts: List<Int> }

spec fn Replaced.count(self, part: Int) -> Int { @counts.get(part) else 0 }

spec fn Replaced.with_more(self, part: Int, quantity: Int) -> Replaced {
  Replaced { counts: @counts.with_item_at(part, @count(part) + quantity) }
}

spec fn brought_by(catalog: Catalog, replaced: Replaced, old_part: Int, part: Int) -> Int {
  successor = catalog.parts.get(old_part)?.successor else return 0
  if successor.part == part { converted(successor.ratio, replaced.count(old_part)) } else { 0 }
}

// How many of a part those replacements have brought in.
spec fn brought(catalog: Catalog, replaced: Replaced, part: Int) -> Int {
  range_list(0, catalog.parts.size).sum(old_part => brought_by(catalog, replaced, old_part, part))
}

// Whether each part that has switched has been replaced in full, and no other at all.
spec fn is_complete(catalog: Catalog, lines: [Use], replaced: Replaced, day: Date) -> Bool {
  every part: Int {
    replaced.count(part)
      == if has_switched(catalog, part, day) {
        named_in(lines, part) + brought(catalog, replaced, part)
      } else {
        0
      }
  }
}

// How many of a part are accounted for, while one more line is on its way.
spec fn settled(
  catalog: Catalog,
  earlier: [Use],
  before: Replaced,
  now: Replaced,
  part: Int,
  day: Date,
) -> Int {
  if has_switched(catalog, part, day) { return now.count(part) }
  named_in(earlier, part) + brought(catalog, before, part)
}

spec fn surplus_of(ratio: Ratio, count: Int) -> Int {
  converted(ratio, count) * ratio.old_units - count * ratio.new_units
}

// Whether the fields that the code keeps agree with `replaced`.
spec fn Reading.has_counted(self, catalog: Catalog, day: Date) -> Bool {
  @since <= day
    and @replaced.counts.size == catalog.parts.size
    and every id, part in catalog.parts {
      (@replaced.count(id) == 0 or (catalog.changeover_of(id) is some(passed) and passed <= @since))
        and if part.successor is some(successor) {
          (@surplus.get(id) else 0) == surplus_of(successor.ratio, @replaced.count(id))
        }
    }
}

// Whether this has read just these lines.
pub spec fn Reading.is_of(self, catalog: Catalog, lines: [Use], day: Date) -> Bool {
  @has_counted(catalog, day) and is_complete(catalog, lines, @replaced, day)
}

proof fn rounds_up_once(ratio: Ratio, count: Int, more: Int, added: Int, surplus: Int, left: Int) {
  require surplus == surplus_of(ratio, count) and 0 <= left < ratio.old_units
  require added * ratio.old_units + surplus == more * ratio.new_units + left
  claim converted(ratio, count + more) == converted(ratio, count) + added
  claim left == surplus_of(ratio, count + more)
}

proof fn replacing_brings_more(catalog: Catalog, replaced: Replaced, old_part: Int, more: Int) {
  require replaced.counts.size == catalog.parts.size and 0 <= old_part < catalog.parts.size

  spec next = replaced.with_more(old_part, more)
  claim every part: Int {
    brought(catalog, next, part) - brought_by(catalog, next, old_part, part)
      == brought(catalog, replaced, part) - brought_by(catalog, replaced, old_part, part)
  } by {
    sum_differs_at(
      range_list(0, catalog.parts.size),
      old_part,
      other => brought_by(catalog, replaced, other, part),
      other => brought_by(catalog, next, other, part),
    )
  }
}

// `path` goes back from a part that hasn't switched, each time to one that the last has replaced.
// It can't have a part twice, so the steps never run out.
proof fn line_is_known(
  catalog: Catalog,
  lines: [Use],
  replaced: Replaced,
  day: Date,
  path: [Int],
  part: Int,
  steps: Int,
) {
  require is_complete(catalog, lines, replaced, day)
  require path.size >= 1 and path[path.size - 1] == part and path.size + steps > catalog.parts.size
  require path.all_distinct(id => id) and every id in path { 0 <= id < catalog.parts.size }
  require not has_switched(catalog, path[0], day)
  require every at in 1..path.size {
    replacement(catalog, path[at], day) is some(successor) and successor.part == path[at - 1]
  }

  claim line_of(catalog, lines, part, day, steps)
    == named_in(lines, part) + brought(catalog, replaced, part)
  decreases steps

  pigeonhole_in_range(path, id => id, 0, catalog.parts.size)
  prove every old_part in 0..catalog.parts.size {
    if replacement(catalog, old_part, day) is some(successor) and successor.part == part {
      line_of(catalog, lines, old_part, day, steps - 1) == replaced.count(old_part)
    }
  } by {
    line_is_known(catalog, lines, replaced, day, path + [old_part], old_part, steps - 1)
  }
}

proof fn totals_are_known(catalog: Catalog, lines: [Use], replaced: Replaced, day: Date) {
  require is_complete(catalog, lines, replaced, day)
  claim every part: Int {
    if not has_switched(catalog, part, day) {
      total_in(catalog, lines, part, day)
        == named_in(lines, part) + brought(catalog, replaced, part)
    }
  } by {
    if 0 <= part < catalog.parts.size {
      line_is_known(catalog, lines, replaced, day, [part], part, catalog.parts.size)
    }
  }
}

// A line whose part hasn't switched needn't be read.
pub proof fn kept_line_adds_itself(
  reading: Reading,
  catalog: Catalog,
  earlier: [Use],
  line: Use,
  day: Date,
) {
  require reading.is_of(catalog, earlier, day) and not has_switched(catalog, line.part, day)
  claim reading.is_of(catalog, earlier + [line], day)
  claim every part: Int {
    total_in(catalog, earlier + [line], part, day)
      == total_in(catalog, earlier, part, day) + if part == line.part { line.quantity } else { 0 }
  }

  totals_are_known(catalog, earlier, reading.replaced, day)
  totals_are_known(catalog, earlier + [line], reading.replaced, day)
}

// The lines come to the same on any day from `since` on, until one of their parts switches.
pub proof fn totals_last(reading: Reading, catalog: Catalog, lines: [Use], day: Date, other: Date) {
  require reading.is_of(catalog, lines, day) and reading.since <= other
  require every part: Int {
    total_in(catalog, lines, part, day) == 0 or not has_switched(catalog, part, other)
  }

  claim every part: Int {
    total_in(catalog, lines, part, other) == total_in(catalog, lines, part, day)
  }

  totals_are_known(catalog, lines, reading.replaced, day)
  totals_are_known(catalog, lines, reading.replaced, other)
}
