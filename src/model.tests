// A slow model of a factory, written from the rules in SPEC.md, README.md and NOTES.md. It takes
// parts off a shelf one at a time, and tries every choice of days. Where a function takes `days`,
// those are the changeovers, by group.
//
// It imports nothing, so that it shares no logic with the program. model/ has the tests that
// compare the two.

// Parts are numbers, and one is only ever replaced by a higher one.
pub const part_count = 8
pub const max_assemblies = 5

// Days are days of March, and a first list is in force from day 0. No build is after `last_day`.
pub const last_day = 4
pub const last_delivery_day = last_day + 2
pub const never_day = 31

pub data Version { assembly: Int, from: Int, lines: List<(Int, Int)> }

pub data Swap {
  old_part: Int,
  new_part: Int,
  old_units: Int,
  new_units: Int,
  group: Int,
  switch_on: Int? = none,
}

pub data Planned { assembly: Int, day: Int, quantity: Int }
pub data Delivery { part: Int, day: Int, quantity: Int }

pub data Factory {
  versions: List<Version> = [],
  swaps: List<Swap> = [],
  group_count: Int = 0,
  stock: List<Int> = [],
  builds: List<Planned> = [],
  deliveries: List<Delivery> = [],
  lead_times: Map<Int, Int> = Map(),
}

pub fn Factory.assemblies(self) -> List<Int> {
  Set.of(@versions.map(version => version.assembly)).keys().sorted()
}

pub fn Factory.swaps_in(self, group: Int) -> List<Swap> {
  @swaps.filter(swap => swap.group == group)
}

// The different days that a group's swaps name.
pub fn Factory.named_days(self, group: Int) -> List<Int> {
  Set.of(@swaps_in(group).filter_map(swap => swap.switch_on)).keys()
}

// How many of a part are due after a day.
pub fn Factory.due_after(self, part: Int, day: Int) -> Int {
  @deliveries.filter(due => due.part == part and due.day > day).sum(due => due.quantity)
}

pub fn Factory.first_groups(self, group_count: Int) -> Factory {
  Factory { ..self, swaps: @swaps.filter(swap => swap.group < group_count), group_count }
}

// The same factory, in which one old part has a group of its own, after the others.
fn Factory.with_part_alone(self, old_part: Int) -> Factory {
  swaps = @swaps.map(swap => {
    if swap.old_part == old_part { Swap { ..swap, group: @group_count } } else { swap }
  })

  Factory { ..self, swaps, group_count: @group_count + 1 }
}

// Building

// What's left on the shelf, what was taken from it, how many of each part were wanted when there
// were none, and the first day on which that happened.
pub data Shelf {
  left: List<Int>,
  taken: List<Int> = List.filled(part_count, 0),
  missing: List<Int> = List.filled(part_count, 0),
  short_on: Map<Int, Int> = Map(),
  // The subassemblies that are half built. None is begun again, or a loop would never end.
  begun: List<Int> = [],
}

pub fn Factory.run(self, days: [Int]) -> Shelf {
  var shelf = Shelf { left: @stock }
  for day in 1..=last_delivery_day {
    for delivery in @deliveries.filter(delivery => delivery.day == day) {
      shelf.left[delivery.part] += delivery.quantity
    }

    for planned in @builds.filter(planned => planned.day == day) {
      for _ in 0..planned.quantity { @build(planned.assembly, day, days, edit shelf) }
    }
  }

  shelf
}

fn Factory.build(self, assembly: Int, day: Int, days: [Int], edit shelf: Shelf) {
  version = @versions.last_where(each_one => each_one.assembly == assembly and each_one.from <= day)
    else return
  var quantities = List.filled(part_count, 0)
  for (part, quantity) in version.lines { quantities[part] += quantity }

  // The list is edited as an engineer would do it, so each part's line is whole when it's reached.
  for part in 0..part_count {
    if @swaps.first_where(swap => swap.old_part == part) is some(made) and days[made.group] <= day {
      var enough = 0
      while enough * made.old_units < quantities[part] * made.new_units { enough += 1 }

      quantities[made.new_part] += enough
    } else {
      @fit(part, quantities[part], day, days, edit shelf)
    }
  }
}

fn Factory.fit(self, part: Int, quantity: Int, day: Int, days: [Int], edit shelf: Shelf) {
  swap = @swaps.first_where(swap => swap.old_part == part)
  for _ in 0..quantity {
    if shelf.left[part] > 0 {
      shelf.left[part] -= 1
      shelf.taken[part] += 1
    } else {
      shelf.missing[part] += 1
      if not shelf.short_on.has(part) { shelf.short_on[part] = day }
      if swap is none and not shelf.begun.has(part) {
        shelf.begun.push(part)
        @build(part, day, days, edit shelf)
        _ = shelf.begun.pop()
      }
    }
  }
}

pub fn Factory.has_enough_old_stock(self, days: [Int]) -> Bool {
  shelf = @run(days)
  @swaps.all(swap => shelf.missing[swap.old_part] == 0)
}

// The old part that's short earliest, with that day, and how many of it are missing in all.
pub fn Factory.first_shortage(self, days: [Int]) -> (Swap, Int, Int) {
  shelf = @run(days)
  for day in 1..=last_day {
    for swap in @swaps.sorted_by(swap => swap.old_part) {
      if shelf.short_on.get(swap.old_part) == day {
        return (swap, day, shelf.missing[swap.old_part])
      }
    }
  }

  panic("no old part is short")
}

// Lists and loops

// The parts in one assembly on a day, which are what building it takes from a full shelf.
pub fn Factory.contents(self, assembly: Int, day: Int, days: [Int]) -> List<Int> {
  plenty = 1_000
  var shelf = Shelf { left: List.filled(part_count, plenty) }
  @build(assembly, day, days, edit shelf)
  shelf.left.map(left => plenty - left)
}

// Whether `inner` is within this many levels of `outer`.
pub fn Factory.holds(self, outer: Int, inner: Int, levels: Int, day: Int, days: [Int]) -> Bool {
  if levels == 0 { return false }
  contents = @contents(outer, day, days)
  any part in 0..part_count {
    contents[part] > 0 and (part == inner or @holds(part, inner, levels - 1, day, days))
  }
}

// The shortest loop passes through no assembly twice, so that's as deep as this has to look.
pub fn Factory.first_loop_day(self, days: [Int]) -> Int? {
  for day in 0..=last_delivery_day {
    if @assemblies().any(assembly => @holds(assembly, assembly, max_assemblies, day, days)) {
      return day
    }
  }

  none
}

// Choosing days

// When a proposal is asked for. The first groups have been committed, for `committed_days`. The
// change has the groups from `first_group` on, so it may have been reopened and kept some of those.
pub data Review { today: Int, committed_days: List<Int>, first_group: Int }

// The days that keep the committed and the named ones, put no other in the past, and leave no build
// short. It's none if there are no such days, and otherwise each group is as late as it is in any
// of them.
pub fn Factory.latest_days(self, review: Review) -> List<Int>? {
  @latest_days_where(review, days => @has_enough_old_stock(days))
}

// The same, but a group whose day is committed or named may run short.
pub fn Factory.days_from_stock(self, review: Review) -> List<Int>? {
  free = @swaps.filter(swap => {
    swap.group >= review.committed_days.size and @named_days(swap.group).is_empty()
  })

  @latest_days_where(review, days => {
    shelf = @run(days)
    free.all(swap => shelf.missing[swap.old_part] == 0)
  })
}

fn Factory.latest_days_where(self, review: Review, is_safe: fn([Int]) -> Bool) -> List<Int>? {
  safe = all_choices(@group_count - review.committed_days.size)
    .map(days => @as_named(review.committed_days + days.map(day => max(day, review.today))))
    .filter(days => days[review.committed_days.size..].all(day => day >= review.today))
    .filter(
      days => @swaps.all(swap => swap.switch_on is none or swap.switch_on == days[swap.group])
    )
    .filter(days => is_safe(days))
  if safe.is_empty() { return none }
  List.filled_by(
    @group_count,
    group => safe.map(days => days[group]).max() else panic("one is safe"),
  )
}

// Every way to give each group a day, up to the one after the plan.
pub fn all_choices(group_count: Int) -> List<List<Int>> {
  if group_count == 0 { return [[]] }
  all_choices(group_count - 1)
    .flat_map(days => List.filled_by(last_day + 1, day => days + [day + 1]))
}

// These days, but with each group that names a day moved to it.
pub fn Factory.as_named(self, days: [Int]) -> List<Int> {
  List.filled_by(@group_count, group => @named_days(group).first() else days[group])
}

// What a proposal shows

// When an old part would run short, if it never switched and the others did.
pub fn Factory.short_if_kept(self, old_part: Int, days: [Int]) -> Int? {
  @with_part_alone(old_part).run(days + [never_day]).short_on.get(old_part)
}

// The assemblies that would still have an old part on some day from `from` on, if it never
// switched.
pub fn Factory.users_of(self, old_part: Int, from: Int, days: [Int]) -> List<Int> {
  kept = @with_part_alone(old_part)
  @assemblies().filter(assembly => any day in from..last_day + 3 {
    kept.contents(assembly, day, days + [never_day])[old_part] > 0
  })
}

// The parts to buy for a new part: itself, or whatever replaces it or is in a list of its own.
pub fn Factory.bought_for(self, part: Int, above: [Int] = []) -> List<Int> {
  if above.has(part) { return [] }
  inside = @versions
    .filter(version => version.assembly == part)
    .flat_map(version => version.lines.map(line => line.0))
  successors = @swaps.filter(swap => swap.old_part == part).map(swap => swap.new_part)
  if inside.is_empty() and successors.is_empty() { return [part] }
  (inside + successors).flat_map(other => @bought_for(other, above + [part]))
}

// The oldest parts are taken first, so what's left on the shelf is those that came last. Returns
// each day on which some of them came, and how many.
pub fn Factory.never_used(self, part: Int, shelf: Shelf) -> List<(Int, Int)> {
  arrivals = @deliveries
    .filter(delivery => delivery.part == part)
    .flat_map(delivery => List.filled(delivery.quantity, delivery.day))
    .sorted()
  arrivals.last_items(shelf.left[part]).group_by(day => day).map((day, left) => (day, left.size))
}

// This counts back into February, whose last day is 0.
pub fn Factory.order_by(self, part: Int, shelf: Shelf) -> Int? {
  (try shelf.short_on.get(part)) - (try @lead_times.get(part))
}

// How many of a part the builds go without, before an order that's placed today could arrive.
pub fn Factory.late(self, part: Int, today: Int, days: [Int]) -> Int {
  lead_time = @lead_times.get(part) else return 0
  builds = @builds.filter(planned => planned.day < today + lead_time)
  Factory { ..self, builds }.run(days).missing[part]
}

// Keeping groups whole

// Whether a swap feeds a group, by way of this factory's swaps.
fn Factory.feeds(self, swap: Swap, group: Int) -> Bool {
  next = @swaps.first_where(other => other.old_part == swap.new_part) else return false
  if next.group == group { @swaps_in(group).size >= 2 } else { @feeds(next, group) }
}

// Each swap, and each group that it feeds and that switches before it, among the first groups.
fn Factory.splits(self, group_count: Int, days: [Int]) -> List<(Swap, Int)> {
  first = @first_groups(group_count)
  var found = List<(Swap, Int)>()
  for swap in first.swaps {
    for group in 0..group_count {
      if first.feeds(swap, group) and days[group] < days[swap.group] { found.push((swap, group)) }
    }
  }

  found
}

pub fn Factory.newly_splits(self, review: Review, days: [Int]) -> Bool {
  already = @splits(review.committed_days.size, days)
  @splits(@group_count, days).any(split => not already.has(split))
}

// Which of a group's old parts the line for `part` has come to name by a day, if that group never
// switched.
pub fn Factory.waits_for(self, group: Int, part: Int, day: Int, days: [Int]) -> List<Int> {
  var kept = copy days
  kept[group] = never_day
  alone = Factory { ..self, versions: [Version { assembly: 0, from: 0, lines: [(part, 1)] }] }
  contents = alone.contents(0, day, kept)
  @swaps
    .filter(swap => swap.group == group and contents[swap.old_part] > 0)
    .map(swap => swap.old_part)
}
