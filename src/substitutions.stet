// Replacing one part by another.
import json { Json }
import time { Date }
import ./parts { Count, PartNumber, Quantity }

// `old_units` of the old part do the work of `new_units` of the new one.
pub data Ratio is Json { old_units: Quantity, new_units: Quantity }

pub data Substitution {
  old_part: PartNumber,
  new_part: PartNumber,
  ratio: Ratio = Ratio { old_units: 1, new_units: 1 },
  // The changeover day, if it isn't ours to choose.
  switch_on: Date? = none,
}

pub Substitution is Json { writes_null = true }

// How many of the new part take the place of some old ones, or none if that's too many for a line.
// Rounding up leaves a surplus, of which `old_units` make one new part. It's given the surplus so
// far, and also returns what's then left.
pub fn Ratio.convert(self, quantity: Count, surplus: Count) -> (Count, Count)? {
  require surplus < @old_units

  // The assembly is never left short, and one fewer wouldn't do.
  claim if result is some((converted, left)) {
    converted * @old_units + surplus == quantity * @new_units + left and left < @old_units
  }

  claim (result is none) == (quantity * @new_units - surplus > parts.max_quantity * @old_units)

  needed = quantity * @new_units - surplus
  converted = try Count.of(needed.ceil_div(@old_units))
  (converted, converted * @old_units - needed)
}

expect Ratio { old_units: 1, new_units: 2 }.convert(3, 0) == (6, 0)
expect Ratio { old_units: 2, new_units: 1 }.convert(3, 0) == (2, 1)
expect Ratio { old_units: 2, new_units: 1 }.convert(1, 1) == (0, 0)
expect Ratio { old_units: 1, new_units: 2 }.convert(parts.max_quantity, 0) is none
