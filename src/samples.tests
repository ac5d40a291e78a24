// Short ways to write the tests' data.
import time { Date }
import ./catalog { Catalog }
import ./changes { Change, Commitment, Group }
import ./plans { Amount, Build, LeadTime, Order, Plan }
import ./substitutions { Ratio, Substitution }
import ./timeline { Timeline }
import ./parts { Line, Lines, PartNumber, Quantity }

fn quantity(text: Str) -> Quantity {
  Quantity.of(text.to_int() else panic("not a number")) else panic("not a quantity")
}

// Reads lines such as "2 wheel, 4 bolt".
fn lines_in(text: Str) -> List<Line> {
  if text.is_blank() { return [] }
  text.split(',').map(line => {
    [count, part] = line.words().list() else panic("a line has two words")
    Line { part, quantity: quantity(count) }
  })
}

// Reads a list such as "bike: 2 wheel, 4 bolt".
pub fn list(text: Str) -> (PartNumber, Lines) {
  (assembly, some(lines)) = text.cut(':') else panic("a list has a colon")
  (assembly, lines_in(lines))
}

// Writes lines as in "2 wheel, 4 bolt".
pub fn text_of(lines: [Line]) -> Text {
  lines.map(line => "{line.quantity} {line.part}").join(", ")
}

pub fn march(day: Int) -> Date { Date.of(2027, 3, day) else panic("not a day of March") }

// Reads lists as `list` does. One such as "bike@5: 2 wheel" is a later version, from March 5.
// Each group comes with its changeover day.
pub fn catalog(lists: [Str], groups: [(Str, Int)] = []) -> Catalog {
  var timelines = Map<Text, Timeline<Lines>>()
  for text in lists {
    (name, lines) = list(text)
    match name.cut('@') {
      (assembly, none) => timelines[assembly] = Timeline.new(lines)
      (assembly, some(day)) => {
        edit versions = timelines.get(assembly) else panic("the first version comes first")
        versions.revise(march(quantity(day)), lines)
      }
    }
  }

  var all = Catalog()
  for assembly, versions in timelines { _ = all.add_list(assembly, versions) }

  for (together, day) in groups { all.add_group(group(together), march(day)) }

  all
}

// Reads stock such as "9 bolt, 2 hub", builds or orders such as "3 bike@5", which is on March 5,
// and lead times such as "14 screw".
pub fn plan(stock: Str, builds: Str, orders: Str = "", lead_times: Str = "") -> Plan {
  Plan {
    stock: Map.of(lines_in(stock), line => (line.part, Amount(line.quantity))),
    builds: lines_in(builds).map(line => {
      (assembly, some(day)) = line.part.cut('@') else panic("a build has a day")
      Build { assembly, date: march(quantity(day)), quantity: line.quantity }
    }),
    orders: lines_in(orders).map(line => {
      (part, some(day)) = line.part.cut('@') else panic("an order has a day")
      Order { part, date: march(quantity(day)), quantity: line.quantity }
    }),
    lead_times: Map.of(lines_in(lead_times), line => (line.part, LeadTime(line.quantity))),
  }
}

// Reads substitutions such as "bolt>screw 1:2, nut>clip", where one bolt becomes two screws.
// One such as "bolt>screw@5" names March 5 as its day.
pub fn group(text: Str) -> List<Substitution> {
  text.split(',').map(item => {
    (replacement, day) = item.trim().cut('@')
    (names, units) = replacement.cut(' ')
    (old_part, some(new_part)) = names.cut('>') else panic("a substitution has two parts")
    (from, some(to)) = (units else "1:1").cut(':') else panic("a ratio has two numbers")
    Substitution {
      old_part,
      new_part,
      ratio: Ratio { old_units: quantity(from), new_units: quantity(to) },
      switch_on: day.map(named => march(quantity(named))),
    }
  })
}

// Reads each group as `group` does.
pub fn staged(groups: [Str]) -> List<Group> { groups.map(text => Group { together: group(text) }) }

pub fn commitment(day: Int) -> Commitment {
  Commitment { changeover: march(day), by: "pam", at: Moment.epoch() }
}

pub fn change(take groups: List<Group>) -> Change {
  Change { title: "a change", staged_by: "eve", staged_at: Moment.epoch(), groups }
}
