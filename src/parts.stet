// Part numbers, quantities and the lines of a parts list.
import json { Json }

// Part numbers are compared exactly, so one with stray spaces is refused instead of being taken for
// another part.
pub type PartNumber = Text
  where is_part_number(it),
    "must be 1 to 64 printable ASCII characters, with no space at either end"

fn is_part_number(text: Str) -> Bool {
  1 <= text.size <= 64 and text.bytes.all(byte => byte is ' '..='~') and text.trim() == text
}

pub const max_quantity = 1_000_000_000

pub type Quantity = Int where 1 <= it <= max_quantity
pub type Count = Int where 0 <= it <= max_quantity

// How many of a part go into one of the assembly.
pub data Line is Json { part: PartNumber, quantity: Quantity }

pub type Lines = List<Line>
  where 1 <= it.size <= 1_000 and are_distinct(it.map(line => line.part)),
    "must have 1 to 1,000 lines, each for a different part"

pub fn are_distinct(parts: [PartNumber]) -> Bool { Set.of(parts).size == parts.size }
