// Short ways to write the tests' data.
import ./parts { Line, Lines, PartNumber, Quantity }

fn quantity(text: Str) -> Quantity {
  Quantity.of(text.to_int() else panic("not a number")) else panic("not a quantity")
}

// Reads a list such as "bike: 2 wheel, 4 bolt".
pub fn list(text: Str) -> (PartNumber, Lines) {
  (assembly, some(lines)) = text.cut(':') else panic("a list has a colon")
  (
    assembly,
    lines.split(',').map(line => {
      [count, part] = line.words().list() else panic("a line has two words")
      Line { part, quantity: quantity(count) }
    }),
  )
}

// Writes lines as in "2 wheel, 4 bolt".
pub fn text_of(lines: [Line]) -> Text {
  lines.map(line => "{line.quantity} {line.part}").join(", ")
}
