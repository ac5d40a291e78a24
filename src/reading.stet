// Reads a written list through the changeovers that have come by one day, a line at a time.
//
// Several lines may have come to name one part before it's replaced in its turn. They're one line
// by then, and are rounded up only once. So what one was rounded up by goes toward the next.
part proofs/reading

import time { Date }
import ./catalog { Catalog, PartId, Use }
import ./meaning {
  converted, has_switched, line_of, named_in, part_after, part_on, replacement, total_in,
}
import ./parts { Count }
import ./refusals { Refusal }
import ./substitutions { Ratio }
import ./timeline

// What a line adds to those before it, which may be nothing.
pub data Addition { part: PartId, quantity: Count }

pub type Reading {
  // The latest changeover that the lines so far have been through.
  pub readonly since: Date = timeline.beginning,
  // For each old part, what `Ratio.convert` has left over.
  surplus: Map<PartId, Count> = Map(),
  replaced: ProofOnly<Replaced>,
}

pub fn Reading.new(catalog: Catalog) -> Reading {
  claim result.since == timeline.beginning and every day: Date { result.is_of(catalog, [], day) }

  claim every day: Date {
    every part: Int { total_in(catalog, [], part, day) == 0 }
  } by {
    totals_are_known(catalog, [], result.replaced, day)
  }

  Reading { replaced: proof_only(Replaced { counts: catalog.parts.map(_ => 0) }) }
}

// Reads the line that follows the `earlier` ones. A new part may have been replaced in its turn, so
// `on_replaced` is given each old part along the way, with what the line would have added of it.
pub fn Reading.add(
  edit self,
  catalog: Catalog,
  earlier: ProofOnly<List<Use>>,
  line: Use,
  day: Date,
  on_replaced: fn(Addition) fails Refusal,
) -> Addition {
  proved require @is_of(catalog, earlier, day)
  claim if succeeds { @is_of(catalog, earlier + [line], day) }
  claim if succeeds {
    result.part == part_on(catalog, line, day) and not has_switched(catalog, result.part, day)
  }

  claim if succeeds {
    every part: Int {
      total_in(catalog, earlier + [line], part, day)
        == total_in(catalog, earlier, part, day)
          + if part == result.part { result.quantity } else { 0 }
    }
  }

  var added = Addition { part: line.part, quantity: line.quantity }
  for steps in 0..catalog.parts.size {
    invariant part_after(catalog, added.part, day, catalog.parts.size - steps)
      == part_on(catalog, line, day)
    invariant @has_counted(catalog, day)
    invariant every part: Int {
      named_in(earlier + [line], part) + brought(catalog, @replaced, part)
        == settled(catalog, earlier, old @replaced, @replaced, part, day)
          + if part == added.part { added.quantity } else { 0 }
    }

    successor = catalog.successor_on(added.part, day) else {
      proof totals_are_known(catalog, earlier, old @replaced, day)
      proof totals_are_known(catalog, earlier + [line], @replaced, day)
      return added
    }

    on_replaced(added)
    if catalog.changeovers[successor.group] is some(passed) and passed > @since { @since = passed }
    surplus = @surplus.get(added.part) else 0
    (quantity, left) = successor.ratio.convert(added.quantity, surplus)
      else fail Refusal.too_many(catalog.parts[successor.part].number)

    // Most ratios leave nothing over, and then the map takes no memory.
    if left != surplus { @surplus[added.part] = left }

    proof rounds_up_once(
      successor.ratio,
      @replaced.counts[added.part],
      added.quantity,
      quantity,
      surplus,
      left,
    )
    proof replacing_brings_more(catalog, @replaced, added.part, added.quantity)
    @replaced = proof_only(@replaced.with_more(added.part, added.quantity))
    added = Addition { part: successor.part, quantity }
  }

  panic("no part replaces itself")
}
