// Compares the chosen days with a slow model of a factory, which is written from the spec and
// shares no logic with the code. The model takes parts off a shelf one at a time, and every
// possible choice of days is tried on it.
import random
import ./catalog { Catalog }
import ./changeovers
import ./parts { Line }
import ./plans { Amount, Build, Plan }
import ./samples { march }
import ./substitutions { Ratio, Substitution }
import ./timeline { Timeline }

// Parts are numbers, and days are days of March. A part only holds, or is replaced by, parts with
// higher numbers, so there are no loops.
const part_count = 8
const last_day = 4

data Version { assembly: Int, from: Int, lines: List<(Int, Int)> }
data Swap { old_part: Int, new_part: Int, old_units: Int, new_units: Int, group: Int }
data Order { assembly: Int, day: Int, quantity: Int }

data Factory {
  versions: List<Version> = [],
  swaps: List<Swap> = [],
  group_count: Int = 0,
  stock: List<Int> = [],
  orders: List<Order> = [],
}

fn any_factory(seed: u64) -> Factory {
  var rng = random.new(seed), factory = Factory {}
  for assembly in 0..5 {
    if assembly > 1 and rng.below(4) == 0 { continue }
    for from in [0, 2 + rng.below(3)].first_items(1 + rng.below(2)) {
      var lines: List<(Int, Int)> = [(part_count - 1, 1)]
      for part in assembly + 1..part_count - 1 {
        if rng.below(5) < 3 { lines.push((part, 1 + rng.below(3))) }
      }

      factory.versions.push(Version { assembly, from, lines })
    }
  }

  factory.group_count = 1 + rng.below(3)
  var old_parts = List.filled_by(part_count - 2, at => at + 1)
  rng.shuffle(edit old_parts)
  for at, old_part in old_parts.first_items(factory.group_count + rng.below(3)) {
    factory.swaps.push(Swap {
      old_part,
      new_part: old_part + 1 + rng.below(part_count - 1 - old_part),
      old_units: 1 + rng.below(2),
      new_units: 1 + rng.below(2),
      group: at % factory.group_count,
    })
  }

  factory.stock = List.filled_by(part_count, _ => rng.below(1 + rng.below(24)))
  factory.orders = [Order { assembly: 0, day: last_day, quantity: 1 }]
  for _ in 0..rng.below(6) {
    factory.orders.push(Order {
      assembly: rng.below(2),
      day: 1 + rng.below(last_day),
      quantity: 1 + rng.below(2),
    })
  }

  factory
}

// What's left on the shelf, and how many of each part were wanted when there were none.
data Shelf { left: List<Int>, missing: List<Int> }

fn Factory.run(self, days: [Int]) -> Shelf {
  var shelf = Shelf { left: @stock, missing: List.filled(part_count, 0) }
  for order in @orders.sorted_by(order => order.day) {
    for _ in 0..order.quantity { @build(order.assembly, order.day, days, edit shelf) }
  }

  shelf
}

fn Factory.build(self, assembly: Int, day: Int, days: [Int], edit shelf: Shelf) {
  version = @versions.last_where(each_one => each_one.assembly == assembly and each_one.from <= day)
    else return
  for (part, quantity) in version.lines { @fit(part, quantity, day, days, edit shelf) }
}

fn Factory.fit(self, part: Int, quantity: Int, day: Int, days: [Int], edit shelf: Shelf) {
  swap = @swaps.first_where(swap => swap.old_part == part)
  if swap is some(made) and days[made.group] <= day {
    var enough = 0
    while enough * made.old_units < quantity * made.new_units { enough += 1 }

    return @fit(made.new_part, enough, day, days, edit shelf)
  }

  for _ in 0..quantity {
    if shelf.left[part] > 0 {
      shelf.left[part] -= 1
    } else {
      shelf.missing[part] += 1
      if swap is none { @build(part, day, days, edit shelf) }
    }
  }
}

fn Factory.has_enough_old_stock(self, days: [Int]) -> Bool {
  shelf = @run(days)
  @swaps.all(swap => shelf.missing[swap.old_part] == 0)
}

// Every way to give each group a day, up to the one after the plan.
fn all_choices(group_count: Int) -> List<List<Int>> {
  if group_count == 0 { return [[]] }
  all_choices(group_count - 1)
    .flat_map(days => List.filled_by(last_day + 1, day => days + [day + 1]))
}

fn Factory.catalog(self) -> Catalog {
  var timelines = Map<Int, Timeline<parts.Lines>>(), all = Catalog()
  for version in @versions {
    lines = version.lines.map(((part, quantity)) => Line { part: "{part}", quantity })
    if edit timelines.get(version.assembly) is some(versions) {
      versions.revise(march(version.from), lines)
    } else {
      timelines[version.assembly] = Timeline.new(lines)
    }
  }

  for assembly, versions in timelines { _ = all.add_list("{assembly}", versions) }

  for group in 0..@group_count {
    together = @swaps.filter(swap => swap.group == group).map(swap => Substitution {
      old_part: "{swap.old_part}",
      new_part: "{swap.new_part}",
      ratio: Ratio { old_units: swap.old_units, new_units: swap.new_units },
    })

    _ = all.add_group(together, none)
  }

  all
}

fn Factory.plan(self) -> Plan {
  var stock = Map<parts.PartNumber, Amount>()
  for part, count in @stock { stock["{part}"] = count }

  builds = @orders.map(order => {
    Build { assembly: "{order.assembly}", date: march(order.day), quantity: order.quantity }
  })

  Plan { stock, builds }
}

test "the chosen days never run out of old stock, and no group could safely be later" (seed: u64) {
  factory = any_factory(seed)
  var chosen = factory.catalog()
  expansion = changeovers.choose(edit chosen, factory.plan(), march(1))
  days = chosen.changeovers.map(day => Int((day else panic("every group has a day")).day))

  expect factory.has_enough_old_stock(days)
  for other in all_choices(factory.group_count) {
    if any group in 0..days.size { other[group] > days[group] } {
      expect not factory.has_enough_old_stock(other)
    }
  }

  shelf = factory.run(days)
  for id, part in chosen.parts {
    number = part.number.to_int() else panic("the model's parts are numbers")
    expect expansion.balances[id].leftover() == shelf.left[number]
    expect expansion.balances[id].shortfall() == shelf.missing[number]
  }
}
