// Terms for the proofs about adding to a catalog, and searching it.
part of catalog

// Whether the only difference from an earlier catalog is some more bought parts.
spec fn Catalog.only_adds_parts(self, earlier: Catalog) -> Bool {
  @changeovers == earlier.changeovers
    and @parts.size >= earlier.parts.size
    and every id, part in @parts {
      if id < earlier.parts.size {
        identical(part, earlier.parts[id])
      } else {
        part.list is none and part.successor is none
      }
    }
}

spec fn Catalog.are_uses_of(self, uses: [Use], lines: [Line]) -> Bool {
  uses.size == lines.size and every at, used in uses {
    @parts.get(used.part) is some(part)
      and part.number == lines[at].part
      and used.quantity == lines[at].quantity
  }
}

spec fn Catalog.names_between(self, line: Use, part: Int, start: Date, end: Date) -> Bool {
  any day: Date { start <= day < end and part_on(self, line, day) == part }
}

// The group that replaces the part with this number.
spec fn Catalog.group_replacing(self, number: Str) -> Int? {
  (try (try @parts.get(try @ids.get(number))).successor).group
}
