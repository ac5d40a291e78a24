// Replacing one part by another.
import json { Json }
import ./parts { PartNumber, Quantity }

// `old_units` of the old part do the work of `new_units` of the new one.
pub data Ratio is Json { old_units: Quantity, new_units: Quantity }

pub data Substitution is Json {
  old_part: PartNumber,
  new_part: PartNumber,
  ratio: Ratio = Ratio { old_units: 1, new_units: 1 },
}

// How many of the new part take the place of a line's old ones, or none if that's too many for a
// line.
pub fn Ratio.convert(self, quantity: Quantity) -> Quantity? {
  // The assembly is never left short, and one fewer wouldn't do.
  claim if result is some(converted) {
    converted * @old_units >= quantity * @new_units
      and (converted - 1) * @old_units < quantity * @new_units
  }

  claim (result is none) == (quantity * @new_units > parts.max_quantity * @old_units)

  Quantity.of((quantity * @new_units).ceil_div(@old_units))
}

expect Ratio { old_units: 1, new_units: 2 }.convert(3) == 6
expect Ratio { old_units: 2, new_units: 1 }.convert(3) == 2
expect Ratio { old_units: 1, new_units: 2 }.convert(parts.max_quantity) is none
