// Draws factories for the model, from a test's seed.
import random
import ../model {
  Delivery, Factory, Planned, Review, Swap, Version, last_day, last_delivery_day, max_assemblies,
  never_day, part_count,
}

// A test draws several of these from one seed. Each flips other bits of it, or they would all get
// the same numbers, and vary together. It only matters that the masks differ.
table Draw   | mask: u64 {
  factory    | 0
  tangles    | 1
  review     | 2
  named_days | 3
  shuffle    | 4
  days       | 0xffff_ffff_ffff_ffff
}

fn rng_for(draw: Draw, seed: u64) -> random.Rng { random.new(seed ^ draw.mask) }

// An assembly holds only parts with higher numbers, so there are no loops.
pub fn any_factory(seed: u64) -> Factory {
  var rng = rng_for(:factory, seed), factory = Factory {}
  for assembly in 0..max_assemblies {
    if assembly > 1 and rng.below(4) == 0 { continue }
    for from in [0, 2 + rng.below(3)].first_items(1 + rng.below(2)) {
      var lines: List<(Int, Int)> = [(part_count - 1, 1)]
      for part in assembly + 1..part_count - 1 {
        if rng.below(5) < 3 { lines.push((part, 1 + rng.below(3))) }
      }

      factory.versions.push(Version { assembly, from, lines })
    }
  }

  factory.group_count = 1 + rng.below(3)
  var old_parts = List.filled_by(part_count - 2, at => at + 1)
  rng.shuffle(edit old_parts)
  for at, old_part in old_parts.first_items(factory.group_count + rng.below(3)) {
    factory.swaps.push(Swap {
      old_part,
      new_part: old_part + 1 + rng.below(part_count - 1 - old_part),
      old_units: 1 + rng.below(2),
      new_units: 1 + rng.below(2),
      group: at % factory.group_count,
    })
  }

  factory.stock = List.filled_by(part_count, _ => rng.below(1 + rng.below(24)))
  factory.builds = [Planned { assembly: 0, day: last_day, quantity: 1 }]
  for _ in 0..rng.below(6) {
    factory.builds.push(Planned {
      assembly: rng.below(2),
      day: 1 + rng.below(last_day),
      quantity: 1 + rng.below(2),
    })
  }

  // A third have no orders. The others' may be on days with no build, or after the last.
  factory.deliveries = List.filled_by(8 * rng.below(3), _ => Delivery {
    part: rng.below(part_count),
    day: 1 + rng.below(last_delivery_day),
    quantity: 1 + rng.below(1 + rng.below(16)),
  })

  for part in 0..part_count {
    if rng.below(3) > 0 { factory.lead_times[part] = rng.below(last_day + 2) }
  }

  factory
}

// A factory in which some lists also hold a part from further up, so that there may be loops.
pub fn tangled_factory(seed: u64) -> Factory {
  var factory = any_factory(seed), rng = rng_for(:tangles, seed)
  for edit version in factory.versions {
    version.lines.retain(((part, _)) => part == part_count - 1 or rng.below(2) == 0)
    if rng.below(3) == 0 { version.lines.push((rng.below(version.assembly + 1), 1)) }
  }

  factory
}

// The same factory, in which some swaps name a day, which may be after the last build. Those of one
// group mostly agree, and the first groups can only name the days that they were committed for.
pub fn naming_days(take factory: Factory, seed: u64, committed_days: [Int]) -> Factory {
  var rng = rng_for(:named_days, seed)
  usual = List.filled_by(factory.group_count, _ => 1 + rng.below(last_delivery_day))
  for edit swap in factory.swaps {
    if rng.below(2) == 0 { continue }
    day = if rng.below(4) == 0 { 1 + rng.below(last_delivery_day) } else { usual[swap.group] }
    swap.switch_on = committed_days.get(swap.group) else day
  }

  factory
}

// The same factory with its assemblies' numbers shuffled, but not its swaps'. So a new part may be
// above its old one, and then whether there's a loop depends on the days.
pub fn shuffled(factory: Factory, seed: u64) -> Factory {
  var rng = rng_for(:shuffle, seed), numbers = List.filled_by(part_count, part => part)
  rng.shuffle(edit numbers[1..part_count - 1])
  versions = factory.versions.map(version => Version {
    assembly: numbers[version.assembly],
    from: version.from,
    lines: version.lines.map(((part, quantity)) => (numbers[part], quantity)),
  })

  builds = factory.builds.map(planned => Planned { ..planned, assembly: numbers[planned.assembly] })
  Factory { ..factory, versions, builds }
}

// A seed whose shuffled factory has a loop if just its first group switches, but none if all do.
pub fn near_loop_seed(seed: u64) -> u64 {
  var rng = random.new(seed)
  loop {
    drawn = u64(rng.below(1 << 30))
    factory = shuffled(any_factory(drawn), drawn)
    if factory.first_loop_day(List.filled(factory.group_count, 1)) is none
        and factory.first_loop_day([1] + List.filled(factory.group_count - 1, never_day))
          is not none {
      return drawn
    }
  }
}

pub fn any_days(factory: Factory, seed: u64) -> List<Int> {
  var rng = rng_for(:days, seed)
  List.filled_by(factory.group_count, _ => 1 + rng.below(last_day + 1))
}

pub fn any_review(factory: Factory, seed: u64) -> Review {
  var rng = rng_for(:review, seed)
  committed_days = List.filled_by(rng.below(factory.group_count + 1), _ => 1 + rng.below(last_day))
  Review {
    today: 1 + rng.below(1 + rng.below(last_day + 2)),
    committed_days,
    first_group: rng.below(min(committed_days.size + 1, factory.group_count)),
  }
}
