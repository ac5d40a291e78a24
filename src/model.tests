// Compares the chosen days with a slow model of a factory, which is written from the spec and
// shares no logic with the code. The model takes parts off a shelf one at a time, and every
// possible choice of days is tried on it.
import time { Date }
import ./audit
import ./dated_lists
import ./model/converting {
  committed_catalog, following, model_part, part_numbered, plan_of, propose, staged_catalog,
  substitutions_of,
}
import ./model/drawing {
  any_days, any_factory, any_review, naming_days, near_loop_seed, shuffled, tangled_factory,
}
import ./nesting { Nesting }
import ./cancellations { Cancellation }
import ./changeovers
import ./plans { LeadTime }
import ./proposals { Proposal }
import ./refusals { Refusal }
import ./samples { march }
import ./timeline

// Parts are numbers, and one is only ever replaced by a higher one.
pub const part_count = 8
pub const max_assemblies = 5

// Days are days of March, and 0 is the beginning of the calendar. No build is after `last_day`.
pub const last_day = 4
pub const last_delivery_day = last_day + 2
pub const never_day = 31

pub data Version { assembly: Int, from: Int, lines: List<(Int, Int)> }

pub data Swap {
  old_part: Int,
  new_part: Int,
  old_units: Int,
  new_units: Int,
  group: Int,
  switch_on: Int? = none,
}

pub data Planned { assembly: Int, day: Int, quantity: Int }
pub data Delivery { part: Int, day: Int, quantity: Int }

pub data Factory {
  versions: List<Version> = [],
  swaps: List<Swap> = [],
  group_count: Int = 0,
  stock: List<Int> = [],
  builds: List<Planned> = [],
  deliveries: List<Delivery> = [],
  lead_times: Map<Int, LeadTime> = Map(),
}

pub fn Factory.swaps_in(self, group: Int) -> List<Swap> {
  @swaps.filter(swap => swap.group == group)
}

// The different days that a group's swaps name.
pub fn Factory.named_days(self, group: Int) -> List<Int> {
  Set.of(@swaps_in(group).filter_map(swap => swap.switch_on)).keys()
}

// What's left on the shelf, what was taken from it, how many of each part were wanted when there
// were none, and the first day on which that happened.
data Shelf {
  left: List<Int>,
  taken: List<Int> = List.filled(part_count, 0),
  missing: List<Int> = List.filled(part_count, 0),
  short_on: Map<Int, Int> = Map(),
  // The subassemblies that are half built. None is begun again, or a loop would never end.
  begun: List<Int> = [],
}

fn Factory.run(self, days: [Int]) -> Shelf {
  var shelf = Shelf { left: @stock }
  for day in 1..=last_delivery_day {
    for delivery in @deliveries.filter(delivery => delivery.day == day) {
      shelf.left[delivery.part] += delivery.quantity
    }

    for planned in @builds.filter(planned => planned.day == day) {
      for _ in 0..planned.quantity { @build(planned.assembly, day, days, edit shelf) }
    }
  }

  shelf
}

fn Factory.build(self, assembly: Int, day: Int, days: [Int], edit shelf: Shelf) {
  version = @versions.last_where(each_one => each_one.assembly == assembly and each_one.from <= day)
    else return
  var quantities = List.filled(part_count, 0)
  for (part, quantity) in version.lines { quantities[part] += quantity }

  // The list is edited as an engineer would do it, so each part's line is whole when it's reached.
  for part in 0..part_count {
    if @swaps.first_where(swap => swap.old_part == part) is some(made) and days[made.group] <= day {
      var enough = 0
      while enough * made.old_units < quantities[part] * made.new_units { enough += 1 }

      quantities[made.new_part] += enough
    } else {
      @fit(part, quantities[part], day, days, edit shelf)
    }
  }
}

fn Factory.fit(self, part: Int, quantity: Int, day: Int, days: [Int], edit shelf: Shelf) {
  swap = @swaps.first_where(swap => swap.old_part == part)
  for _ in 0..quantity {
    if shelf.left[part] > 0 {
      shelf.left[part] -= 1
      shelf.taken[part] += 1
    } else {
      shelf.missing[part] += 1
      if not shelf.short_on.has(part) { shelf.short_on[part] = day }
      if swap is none and not shelf.begun.has(part) {
        shelf.begun.push(part)
        @build(part, day, days, edit shelf)
        _ = shelf.begun.pop()
      }
    }
  }
}

fn Factory.has_enough_old_stock(self, days: [Int]) -> Bool {
  shelf = @run(days)
  @swaps.all(swap => shelf.missing[swap.old_part] == 0)
}

// The old part that's short earliest, with that day, and how many of it are missing in all.
fn Factory.first_shortage(self, days: [Int]) -> (Swap, Date, Int) {
  shelf = @run(days)
  for day in 1..=last_day {
    for swap in @swaps.sorted_by(swap => swap.old_part) {
      if shelf.short_on.get(swap.old_part) == day {
        return (swap, march(day), shelf.missing[swap.old_part])
      }
    }
  }

  panic("no old part is short")
}

// Every way to give each group a day, up to the one after the plan.
fn all_choices(group_count: Int) -> List<List<Int>> {
  if group_count == 0 { return [[]] }
  all_choices(group_count - 1)
    .flat_map(days => List.filled_by(last_day + 1, day => days + [day + 1]))
}

// How many of a part are due after a day.
fn Factory.due_after(self, part: Int, day: Int) -> Int {
  @deliveries.filter(due => due.part == part and due.day > day).sum(due => due.quantity)
}

test "the chosen days never run out of old stock, and no group could safely be later" (seed: u64) {
  factory = any_factory(seed)
  var chosen = staged_catalog(factory)
  expansion = changeovers.choose(edit chosen, plan_of(factory), march(1))
  days = chosen.changeovers.map(day => Int((day else panic("every group has a day")).day))

  expect factory.has_enough_old_stock(days)
  for other in all_choices(factory.group_count) {
    if any group in 0..days.size { other[group] > days[group] } {
      expect not factory.has_enough_old_stock(other)
    }
  }

  shelf = factory.run(days)
  for id in 0..chosen.parts.size {
    number = model_part(chosen, id)
    expect expansion.balances[id].on_hand + factory.due_after(number, last_day)
      == shelf.left[number]
    expect expansion.balances[id].shortfall == shelf.missing[number]
  }
}

test "the audit passes committed days just when the old stock lasts until them" (seed: u64) {
  factory = any_factory(seed)
  days = any_days(factory, seed)
  committed = committed_catalog(factory, days)
  if factory.has_enough_old_stock(days) {
    audit.check_old_stock(committed, Nesting.of(committed), plan_of(factory))
  } else {
    (swap, day, missing) = factory.first_shortage(days)
    expect audit.check_old_stock(committed, Nesting.of(committed), plan_of(factory)) fails refusal
      and refusal == :old_stock_short("{swap.old_part}", day, missing)
  }
}

// When a proposal is asked for. The first groups have been committed, for `committed_days`. The
// change has the groups from `first_group` on, so it may have been reopened and kept some of those.
pub data Review { today: Int, committed_days: List<Int>, first_group: Int }

// These days, but with each group that names a day moved to it.
fn Factory.as_named(self, days: [Int]) -> List<Int> {
  List.filled_by(@group_count, group => @named_days(group).first() else days[group])
}

// The days that keep the committed and the named ones, put no other in the past, and leave no build
// short. It's none if there are no such days, and otherwise each group is as late as it is in any
// of them.
pub fn Factory.latest_days(self, review: Review) -> List<Int>? {
  @latest_days_where(review, days => @has_enough_old_stock(days))
}

// The same, but a group whose day is committed or named may run short.
fn Factory.days_from_stock(self, review: Review) -> List<Int>? {
  free = @swaps.filter(swap => {
    swap.group >= review.committed_days.size and @named_days(swap.group).is_empty()
  })

  @latest_days_where(review, days => {
    shelf = @run(days)
    free.all(swap => shelf.missing[swap.old_part] == 0)
  })
}

fn Factory.latest_days_where(self, review: Review, is_safe: fn([Int]) -> Bool) -> List<Int>? {
  safe = all_choices(@group_count - review.committed_days.size)
    .map(days => @as_named(review.committed_days + days.map(day => max(day, review.today))))
    .filter(days => days[review.committed_days.size..].all(day => day >= review.today))
    .filter(
      days => @swaps.all(swap => swap.switch_on is none or swap.switch_on == days[swap.group])
    )
    .filter(days => is_safe(days))
  if safe.is_empty() { return none }
  List.filled_by(
    @group_count,
    group => safe.map(days => days[group]).max() else panic("one is safe"),
  )
}

// The same factory, in which one old part has a group of its own, after the others.
fn Factory.with_part_alone(self, old_part: Int) -> Factory {
  swaps = @swaps.map(swap => {
    if swap.old_part == old_part { Swap { ..swap, group: @group_count } } else { swap }
  })

  Factory { ..self, swaps, group_count: @group_count + 1 }
}

// When an old part would run short, if it never switched and the others did.
fn Factory.short_if_kept(self, old_part: Int, days: [Int]) -> Int? {
  @with_part_alone(old_part).run(days + [never_day]).short_on.get(old_part)
}

// The assemblies that would still have an old part on some day from `from` on, if it never
// switched.
pub fn Factory.users_of(self, old_part: Int, from: Int, days: [Int]) -> List<Int> {
  kept = @with_part_alone(old_part)
  @assemblies().filter(assembly => any day in from..last_day + 3 {
    kept.contents(assembly, day, days + [never_day])[old_part] > 0
  })
}

pub fn Factory.assemblies(self) -> List<Int> {
  Set.of(@versions.map(version => version.assembly)).keys().sorted()
}

// The parts to buy for a new part: itself, or whatever replaces it or is in a list of its own.
fn Factory.bought_for(self, part: Int, above: [Int] = []) -> List<Int> {
  if above.has(part) { return [] }
  inside = @versions
    .filter(version => version.assembly == part)
    .flat_map(version => version.lines.map(line => line.0))
  successors = @swaps.filter(swap => swap.old_part == part).map(swap => swap.new_part)
  if inside.is_empty() and successors.is_empty() { return [part] }
  (inside + successors).flat_map(other => @bought_for(other, above + [part]))
}

// The oldest parts are taken first, so what's left on the shelf is those that came last.
fn Factory.never_used(self, part: Int, shelf: Shelf) -> List<Cancellation> {
  arrivals = @deliveries
    .filter(delivery => delivery.part == part)
    .flat_map(delivery => List.filled(delivery.quantity, delivery.day))
    .sorted()
  arrivals.last_items(shelf.left[part])
    .group_by(day => day)
    .map((day, left) => Cancellation { date: march(day), quantity: left.size })
}

fn Factory.order_by(self, part: Int, shelf: Shelf) -> Date? {
  day = (try shelf.short_on.get(part)) - (try @lead_times.get(part))
  if day >= 1 { march(day) } else { Date { year: 2027, month: 2, day: 28 + day } }
}

// How many of a part the builds go without, before an order that's placed today could arrive.
fn Factory.late(self, part: Int, today: Int, days: [Int]) -> Int {
  lead_time = @lead_times.get(part) else return 0
  builds = @builds.filter(planned => planned.day < today + lead_time)
  Factory { ..self, builds }.run(days).missing[part]
}

// Compares all that a proposal shows with what happens in the factory, if it switches on `days`.
pub fn Factory.expect_proposal(self, proposal: Proposal, review: Review, days: [Int]) {
  expect @has_enough_old_stock(days)
  expect proposal.groups.map(group => group.changeover)
    == days[review.first_group..].map(day => march(day))

  shelf = @run(days)
  for at, shown in proposal.groups {
    group = review.first_group + at
    swaps = @swaps_in(group)
    expect shown.is_committed == (group < review.committed_days.size)
    expect shown.together.map(row => (row.old_part, row.new_part, row.ratio, row.switch_on))
      == substitutions_of(self, group)
        .map(made => (made.old_part, made.new_part, made.ratio, made.switch_on))
    for row_at, row in shown.together {
      part = swaps[row_at].old_part
      expect (row.stock, row.on_order, row.used, row.leftover)
        == (@stock[part], @due_after(part, 0), shelf.taken[part], shelf.left[part])
      expect row.cancel == @never_used(part, shelf)
      expect row.runs_short_on == @short_if_kept(part, days).map(day => march(day))
      expect row.assemblies == @users_of(part, days[group], days).map(assembly => "{assembly}")
    }
  }

  bought = @swaps
    .filter(swap => swap.group >= review.first_group)
    .flat_map(swap => @bought_for(swap.new_part))
  expect proposal.purchases == Set.of(bought).keys().sorted().map(part => proposals.Purchase {
    part: "{part}",
    needed: shelf.taken[part] + shelf.missing[part],
    stock: @stock[part],
    on_order: @due_after(part, 0),
    to_buy: shelf.missing[part],
    needed_by: shelf.short_on.get(part).map(day => march(day)),
    order_by: @order_by(part, shelf),
    late: @late(part, review.today, days),
  })
}

pub fn Factory.first_groups(self, group_count: Int) -> Factory {
  Factory { ..self, swaps: @swaps.filter(swap => swap.group < group_count), group_count }
}

// Whether a swap feeds a group, by way of this factory's swaps.
fn Factory.feeds(self, swap: Swap, group: Int) -> Bool {
  next = @swaps.first_where(other => other.old_part == swap.new_part) else return false
  if next.group == group { @swaps_in(group).size >= 2 } else { @feeds(next, group) }
}

// Each swap, and each group that it feeds and that switches before it, among the first groups.
fn Factory.splits(self, group_count: Int, days: [Int]) -> List<(Swap, Int)> {
  first = @first_groups(group_count)
  var found = List<(Swap, Int)>()
  for swap in first.swaps {
    for group in 0..group_count {
      if first.feeds(swap, group) and days[group] < days[swap.group] { found.push((swap, group)) }
    }
  }

  found
}

pub fn Factory.newly_splits(self, review: Review, days: [Int]) -> Bool {
  already = @splits(review.committed_days.size, days)
  @splits(@group_count, days).any(split => not already.has(split))
}

// Each test that calls this runs twice: with no named days, and with some.
fn any_reviewed_factory(seed: u64) -> (Factory, Review) {
  factory = any_factory(seed)
  review = any_review(factory, seed)
  (each(factory, naming_days(factory, seed, review.committed_days)), review)
}

test "a proposal is what the factory would do, after earlier changes and past builds" (seed: u64) {
  (factory, review) = any_reviewed_factory(seed)
  if factory.latest_days(review) is some(days) {
    if factory.newly_splits(review, days) {
      expect propose(factory, review) fails :splits_group(_)
      return
    }

    return factory.expect_proposal(propose(factory, review), review, days)
  }

  // Switching as soon as may be doesn't help a build that's past.
  staged_count = factory.group_count - review.committed_days.size
  shelf =
    factory.run(factory.as_named(review.committed_days + List.filled(staged_count, review.today)))
  staged = factory.swaps.filter(swap => swap.group >= review.committed_days.size)
  is_too_late = staged.any(swap => {
    factory.named_days(swap.group).is_empty() and shelf.short_on.has(swap.old_part)
  })

  if staged.any(swap => swap.switch_on is some(day) and day < review.today) {
    expect propose(factory, review) fails :day_has_passed(_)
  } else if staged.any(swap => factory.named_days(swap.group).size > 1) {
    expect propose(factory, review) fails :names_another_day(_, _, _)
  } else if is_too_late {
    expect propose(factory, review) fails :plan_out_of_date(_, _)
  } else {
    factory.expect_shortage(review)
  }
}

// The refusal says whether the part that runs short has a committed day, or just a named one.
fn Factory.expect_shortage(self, review: Review) {
  days = @days_from_stock(review) else panic("only a committed or named day leaves a part short")
  (swap, day, missing) = @first_shortage(days)
  expected: Refusal = if swap.group < review.committed_days.size {
    :old_stock_short("{swap.old_part}", day, missing)
  } else {
    :short_before_named_day("{swap.old_part}", day, missing)
  }

  expect propose(self, review) fails refusal and refusal == expected
}

// This says nothing of how a proposal's numbers are worked out.
test "doing as a proposal says leaves no build short, but buying one fewer does" (seed: u64) {
  (factory, review) = any_reviewed_factory(seed)
  days = factory.latest_days(review) else return
  if factory.newly_splits(review, days) { return }
  proposal = propose(factory, review)
  advised = following(factory, proposal)
  expect advised.has_enough_old_stock(days)
  for purchase in proposal.purchases {
    part = part_numbered(purchase.part)
    expect advised.run(days).missing[part] == 0
    expect (purchase.to_buy == 0) == (purchase.needed_by is none)
    date = purchase.needed_by else continue
    deliveries = advised.deliveries + [Delivery { part, day: date.day, quantity: -1 }]
    expect Factory { ..advised, deliveries }.run(days).missing[part] == 1
  }
}

// The parts in one assembly on a day, which are what building it takes from a full shelf.
pub fn Factory.contents(self, assembly: Int, day: Int, days: [Int]) -> List<Int> {
  plenty = 1_000
  var shelf = Shelf { left: List.filled(part_count, plenty) }
  @build(assembly, day, days, edit shelf)
  shelf.left.map(left => plenty - left)
}

// Which of a group's old parts the line for `part` has come to name by a day, if that group never
// switched.
fn Factory.waits_for(self, group: Int, part: Int, day: Int, days: [Int]) -> List<Int> {
  var kept = copy days
  kept[group] = never_day
  alone = Factory { ..self, versions: [Version { assembly: 0, from: 0, lines: [(part, 1)] }] }
  contents = alone.contents(0, day, kept)
  @swaps
    .filter(swap => swap.group == group and contents[swap.old_part] > 0)
    .map(swap => swap.old_part)
}

// This says nothing of what feeds what, so it would notice a mistake in that rule itself.
test "whatever is committed, no line gets its half of a group late" (seed: u64) {
  whole = each(any_factory(seed), naming_days(any_factory(seed), seed, []))
  var days = List<Int>()
  for group in 0..whole.group_count {
    factory = whole.first_groups(group + 1)
    review = Review { today: 1, committed_days: days, first_group: group }
    proposal = propose(factory, review) catch _ { return }
    days.push(proposal.groups[0].changeover.day)
    for switched, day in days {
      if factory.swaps_in(switched).size == 1 { continue }  // It has no halves.
      for part in 1..part_count {
        expect factory.waits_for(switched, part, day, days)
          == factory.waits_for(switched, part, last_delivery_day, days)
      }
    }
  }
}

test "a version has what goes into its assembly, on each of the days between its dates" (
  seed: u64,
) {
  factory = any_factory(seed)
  days = any_days(factory, seed)
  committed = committed_catalog(factory, days)
  for assembly in factory.versions.map(version => version.assembly) {
    versions = List.filled_by(last_day + 1, at => {
      dated_lists.in_force(committed, committed.id_of("{assembly}"), march(at + 1))
        else panic("it has a list")
    })

    for at, version in versions {
      quantities = List.filled_by(part_count, part => {
        version.lines.first_where(line => line.part == "{part}")?.quantity else 0
      })

      expect quantities == factory.contents(assembly, at + 1, days)
      if at == 0 { continue }
      today = march(at + 1)
      expect version == versions[at - 1]
        or (versions[at - 1].until == today and version.from == today)
    }
  }
}

// Whether `inner` is within this many levels of `outer`.
fn Factory.holds(self, outer: Int, inner: Int, levels: Int, day: Int, days: [Int]) -> Bool {
  if levels == 0 { return false }
  contents = @contents(outer, day, days)
  any part in 0..part_count {
    contents[part] > 0 and (part == inner or @holds(part, inner, levels - 1, day, days))
  }
}

// The shortest loop passes through no assembly twice, so that's as deep as this has to look.
pub fn Factory.first_loop_day(self, days: [Int]) -> Int? {
  for day in 0..=last_delivery_day {
    if @assemblies().any(assembly => @holds(assembly, assembly, max_assemblies, day, days)) {
      return day
    }
  }

  none
}

// Whether a refusal names the first day with a loop, and a loop of that day.
fn Factory.is_first_loop(self, refusal: Refusal, days: [Int]) -> Bool {
  :contains_itself(date, numbers) = refusal else return false
  day = @first_loop_day(days) else return false
  path = numbers.map(number => part_numbered(number))
  date == (if day == 0 { timeline.beginning } else { march(day) })
    and path.size >= 2
    and path.first() == path.last()
    and every at in 1..path.size { @contents(path[at - 1], day, days)[path[at]] > 0 }
}

test "lists are refused just when an assembly would hold itself on some day" (seed: u64) {
  factory = tangled_factory(seed)
  days = any_days(factory, seed)
  committed = committed_catalog(factory, days)
  if factory.first_loop_day(days) is not none {
    expect Nesting.of(committed) fails refusal and factory.is_first_loop(refusal, days)
    return
  }

  for day in 1..=last_day + 1 {
    order =
      Nesting.of(committed).top_down(committed, march(day)).map(id => model_part(committed, id))
    expect order.sorted() == factory.assemblies()
    for at, assembly in order {
      expect not order[..at].any(above => factory.holds(assembly, above, 1, day, days))
    }
  }
}

test "a proposal is refused for a loop just when the days from its stock make one" (seed: u64) {
  set_time_limit(5m)
  drawn = each(seed, near_loop_seed(seed))
  (plain, review) = any_reviewed_factory(drawn)
  factory = shuffled(plain, drawn)
  days = factory.days_from_stock(review) else return
  if factory.first_loop_day(days) is not none {
    expect propose(factory, review) fails refusal and factory.is_first_loop(refusal, days)
  } else if not factory.has_enough_old_stock(days) {
    factory.expect_shortage(review)
  } else if factory.newly_splits(review, days) {
    expect propose(factory, review) fails :splits_group(_)
  } else {
    factory.expect_proposal(propose(factory, review), review, days)
  }
}
