// Expands planned builds through the nested lists, a day at a time, to find what they need.
part proofs/expansion

import time { Date }
import ./catalog { Catalog, PartId, Use }
import ./meaning { count_in, holds, part_on, total_in }
import ./nesting { Nesting }
import ./parts { PartNumber, Quantity }
import ./plans { Amount, Plan }
import ./reading { Addition, Reading, kept_line_adds_itself }
import ./refusals { Refusal }
import ./schedules {
  Workday, arrived_by, builds_what_is_needed, delivered_by, is_late_count, is_schedule, is_too_soon,
  planned_on, short_at, taken_in, used_in, used_on,
}
import ./timeline

// All of the builds of one day.
pub data Day { date: Date, builds: List<Use> }

// Whether this has just what the plan builds on its date.
pub spec fn Day.is_of(self, plan: Plan, catalog: Catalog) -> Bool {
  every part: PartId {
    total_of(@builds, part) == planned_on(catalog, plan.builds, part, @date)
  }
}

// The days of a plan that have builds, in order.
pub fn days_of(plan: Plan, catalog: Catalog) -> List<Day> {
  claim every at in 1..result.size { result[at - 1].date < result[at].date }
  claim every build in plan.builds { result.any(day => day.date == build.date) }
  claim every day in result { day.is_of(plan, catalog) }

  var builds = Map<Date, List<Use>>()
  for done, build in plan.builds {
    invariant every i in 0..done { builds.has(plan.builds[i].date) }
    invariant every date: Date {
      every part: PartId {
        total_of(builds.get(date) else [], part)
          == planned_on(catalog, plan.builds[..done], part, date)
      }
    }

    used = Use { part: catalog.id_of(build.assembly), quantity: build.quantity }
    builds.get_or_insert(build.date, []).push(used)
  }

  builds.map((date, uses) => Day { date, builds: uses }).sorted_by(day => day.date)
}

data Arrival { part: PartId, date: Date, quantity: Quantity }

// The plan's orders, latest first. No build needs a part that isn't in the catalog.
fn arrivals_of(plan: Plan, catalog: Catalog) -> List<Arrival> {
  claim is_latest_first(result)
  claim every id: Int {
    every date: Date {
      due_by(result, id, date) == delivered_by(catalog, plan.orders, id, date)
    }
  }

  var arrivals = List<Arrival>()
  for done, order in plan.orders {
    invariant every id: Int {
      every date: Date {
        due_by(arrivals, id, date) == delivered_by(catalog, plan.orders[..done], id, date)
      }
    }

    part = catalog.find(order.part) else continue
    arrivals.push(Arrival { part, date: order.date, quantity: order.quantity })
  }

  arrivals.sorted_by(arrival => -arrival.date.day_number())
}

// One part's totals, over the days so far.
pub data Balance {
  // What's left of the stock, and of the orders that have arrived.
  on_hand: Amount,
  // How many go into other assemblies.
  needed: Amount = 0,
  // How many more would have, if this part hadn't been replaced.
  spared: Amount = 0,
  // The first day on which those two come to more than has arrived.
  short_on: Date? = none,
  // How many weren't on hand when they were needed. A later order doesn't make up for them.
  shortfall: Amount = 0,
  // When a new order would arrive, and how much of the shortfall comes before then.
  soonest_arrival: Date?,
  late: Amount = 0,
}

// Whether no day before `short_on` is short, and `late` is what a new order can't bring in time.
pub spec fn Balance.dates_shortages(
  self,
  catalog: Catalog,
  plan: Plan,
  days: [Workday],
  id: Int,
  today: Date,
) -> Bool {
  (every at in 0..days.size {
    short_at(catalog, plan, days, id, at) <= 0
      or (@short_on is some(first) and first <= days[at].date)
  })
    and (if @short_on is some(first) { days.last() is some(last) and first <= last.date })
    and is_late_count(catalog, plan, days, id, today, @late)
    and every date: Date {
      (@soonest_arrival is some(arrival) and date < arrival)
        == is_too_soon(catalog, plan, id, today, date)
    }
}

// What one day adds to each Balance. These are plain lists of numbers, by PartId, since the inner
// loop jumps about in them.
pub data Demand { date: Date, needed: List<Amount>, spared: List<Amount>, work: ProofOnly<Workday> }

// The first two lists are by PartId.
pub type Expansion {
  pub readonly balances: List<Balance>,
  is_old: List<Bool>,
  // The orders that have yet to arrive, latest first.
  due: List<Arrival>,
  // The last day that has begun.
  pub readonly date: ProofOnly<Date> = proof_only(timeline.beginning),
  // What's been built on the days so far.
  pub readonly schedule: ProofOnly<List<Workday>> = proof_only([]),
}

// Whether the balances are what comes of carrying out the plan on the days so far.
pub spec fn Expansion.is_of(self, plan: Plan, catalog: Catalog) -> Bool {
  @marks_old_parts(catalog)
    and is_latest_first(@due)
    and is_schedule(catalog, plan, @schedule)
    and every id in 0..catalog.parts.size {
      @balances[id].needed == used_in(catalog, @schedule, id)
        and @balances[id].needed - @balances[id].shortfall == taken_in(catalog, plan, @schedule, id)
        and @loses_none_of(id, plan, catalog)
    }
}

pub spec fn Expansion.dates_shortages(self, plan: Plan, catalog: Catalog, today: Date) -> Bool {
  every id, balance in @balances { balance.dates_shortages(catalog, plan, @schedule, id, today) }
}

// Whether this day's orders have arrived, and no later ones.
pub spec fn Expansion.has_begun(self, date: Date) -> Bool {
  @date == date and every arrival in @due { arrival.date > date }
}

// Whether this is what a plan needs on a day that follows the earlier ones.
pub spec fn Demand.is_of(self, plan: Plan, catalog: Catalog, earlier: [Workday]) -> Bool {
  @work.date == @date
    and builds_what_is_needed(catalog, plan, earlier, @work)
    and are_used_on(catalog, @work, @needed)
}

// `ordering_on` is the first day on which more could be ordered. Without it, nothing counts as
// late.
pub fn Expansion.new(catalog: Catalog, plan: Plan, ordering_on: Date? = none) -> Expansion {
  claim result.is_of(plan, catalog)
    and result.schedule.is_empty()
    and result.date == timeline.beginning
  claim if ordering_on is some(today) { result.dates_shortages(plan, catalog, today) }

  Expansion {
    balances: catalog.parts.map(part => Balance {
      // A part that the plan doesn't count has no stock.
      on_hand: plan.stock.get(part.number) else 0,
      soonest_arrival: if ordering_on is some(day) {
        plan.arrival_day(part.number, day)
      } else {
        none
      },
    }),
    is_old: catalog.parts.map(part => part.successor is not none),
    due: arrivals_of(plan, catalog),
  }
}

// Begins a day, by adding to stock the orders that are due by then.
pub fn Expansion.receive(edit self, date: Date) {
  proved require @date <= date and is_latest_first(@due)
  claim @has_begun(date) and @schedule == old @schedule and @only_receives(old self, date)
  claim every plan: Plan {
    every catalog: Catalog {
      if (old self).is_of(plan, catalog) { @is_of(plan, catalog) }
    }
  }

  @date = proof_only(date)
  while @due.last() is some(arrival) and arrival.date <= date {
    @balances[arrival.part].on_hand += arrival.quantity
    _ = @due.pop()
  }
}

// What a day's builds would need, if they came after the days so far. Receive its orders first.
pub fn Expansion.demand_of(self, day: Day, catalog: Catalog, nesting: Nesting) -> Demand {
  proved require nesting.fits(catalog.parts) and @marks_old_parts(catalog)
  claim if succeeds { result.date == day.date and result.work.date == day.date }
  claim every plan: Plan {
    if succeeds and @is_of(plan, catalog) and @has_begun(day.date) and day.is_of(plan, catalog) {
      result.is_of(plan, catalog, @schedule)
    }
  }

  planned = planned_counts(day.builds, @balances.size)
  var needed = List<Amount>.filled(@balances.size, 0), spared = copy needed
  spec var work = Workday { date: day.date, built: needed.map(_ => 0) }
  proof nothing_built_uses_nothing(catalog, work)
  proof nothing_is_overdue(self, day.date)

  // Going from the top down, all that's needed of an assembly is known by the time it's reached.
  // An old part may be reached sooner, but only its planned builds are made.
  order = nesting.top_down(catalog, day.date)
  for done, assembly in order {
    invariant work.date == day.date and work.built.size == planned.size
    invariant are_used_on(catalog, work, needed)
    invariant every id in 0..planned.size {
      work.built[id]
        == if order[..done].has(id) { planned[id] + @lacking(id, needed[id]) } else { 0 }
    }

    count = planned[assembly] + @lacking(assembly, needed[assembly])
    if count == 0 { continue }
    list = catalog.parts[assembly].list else panic("an assembly has a list")
    @add_lines(edit needed, edit spared, list.on(day.date), count, catalog, day.date)

    spec next = with_built(work, assembly, count)
    prove every id in 0..needed.size { needed[id] == used_on(catalog, next, id) } by {
      building_uses_parts(catalog, work, assembly, count, id)
    }

    spec work = next
  }

  Demand { date: day.date, needed, spared, work: proof_only(work) }
}

// How many of each part these builds are for, by PartId.
fn planned_counts(builds: [Use], part_count: Size) -> List<Amount> {
  claim result.size == part_count
  claim every id in 0..part_count { result[id] == total_of(builds, id) }

  var planned = List<Amount>.filled(part_count, 0)
  for build in builds { planned[build.part] += build.quantity }

  planned
}

// An assembly that goes into others is built once its own stock is gone, unless it's an old part.
fn Expansion.lacking(self, assembly: PartId, needed: Amount) -> Amount {
  if @is_old[assembly] { 0 } else { max(needed - @balances[assembly].on_hand, 0) }
}

// Adds what `count` assemblies take of these lines on a day.
inline fn Expansion.add_lines(
  self,
  edit needed: [Amount],
  edit spared: [Amount],
  lines: [Use],
  count: Int,
  catalog: Catalog,
  date: Date,
) {
  proved require @marks_old_parts(catalog)
  claim if succeeds {
    every id in 0..needed.size {
      needed[id] == (old needed)[id] + count * total_in(catalog, lines, id, date)
    }
  }

  claim every id in 0..needed.size {
    needed[id] == (old needed)[id] or any line in lines { part_on(catalog, line, date) == id }
  }

  var so_far = Reading(catalog)
  for done, line in lines {
    // This holds even though the lines that have no old part are skipped.
    invariant so_far.is_of(catalog, lines[..done], date)
    invariant every id in 0..needed.size {
      needed[id] == (old needed)[id] + count * total_in(catalog, lines[..done], id, date)
    }

    used = if @is_old[line.part] {
      so_far.add(catalog, proof_only(lines[..done]), line, date, replaced => {
        add_use(edit spared, replaced, count, catalog)
      })
    } else {
      proof kept_line_adds_itself(so_far, catalog, lines[..done], line, date)
      Addition { part: line.part, quantity: line.quantity }
    }

    add_use(edit needed, used, count, catalog)
  }
}

// Adds what `count` assemblies take of one line.
fn add_use(edit totals: [Amount], used: Addition, count: Int, catalog: Catalog) {
  totals[used.part] = Amount.of(i128(totals[used.part]) + i128(count) * i128(used.quantity))
    else fail too_many(used.part, catalog)
}

fn too_many(part: PartId, catalog: Catalog) -> Refusal { :too_many(catalog.parts[part].number) }

// Days have to be added in order.
pub fn Expansion.add(edit self, demand: Demand, catalog: Catalog) {
  proved require @schedule.is_empty() or @schedule[@schedule.size - 1].date < demand.date
  proved require @has_begun(demand.date) and demand.work.date == demand.date
  claim if succeeds { @schedule == old @schedule + [demand.work] }
  claim every plan: Plan {
    if succeeds and (old self).is_of(plan, catalog) and demand.is_of(plan, catalog, old @schedule) {
      @is_of(plan, catalog)
    }
  }

  claim every plan: Plan {
    every today: Date {
      if succeeds
          and (old self).is_of(plan, catalog)
          and @is_of(plan, catalog)
          and (old self).dates_shortages(plan, catalog, today) {
        @dates_shortages(plan, catalog, today)
      }
    }
  } by {
    shortages_stay_dated(old self, self, plan, catalog, today)
  }

  proof nothing_is_overdue(self, demand.date)
  @schedule = proof_only(@schedule + [demand.work])
  for part, edit balance in @balances {
    balance.needed =
      Amount.of(balance.needed + demand.needed[part]) else fail too_many(part, catalog)
    balance.spared =
      Amount.of(balance.spared + demand.spared[part]) else fail too_many(part, catalog)
    if demand.needed[part] + balance.spared > balance.on_hand and balance.short_on is none {
      balance.short_on = demand.date
    }

    taken = min(demand.needed[part], balance.on_hand)
    balance.on_hand -= taken
    balance.shortfall += demand.needed[part] - taken
    if balance.soonest_arrival is some(arrival) and demand.date < arrival {
      balance.late = balance.shortfall
    }
  }
}

// An old part is first short on `day`, and `missing` more of it would do.
pub data Shortage { part: PartNumber, day: Date, missing: Amount }

// The old part that's short earliest on the days so far. Ties go by part number. Once a part has
// been replaced nothing needs it, so all that it's needed for comes before its changeover.
pub fn Expansion.first_shortage(self, catalog: Catalog) -> Shortage? {
  require @balances.size == catalog.parts.size
  claim (result is none) == every id in 0..catalog.parts.size {
    catalog.parts[id].successor is none or @balances[id].shortfall == 0
  }

  // That's just when every day has enough of every old part.
  claim every plan: Plan {
    if @is_of(plan, catalog) {
      (result is none) == schedules.has_enough_old_stock(catalog, plan, @schedule)
    }
  } by {
    shortfalls_are_the_worst(catalog, plan, @schedule)
  }

  var shortages = List<Shortage>()
  for id, part in catalog.parts {
    balance = @balances[id]
    if part.successor is not none and balance.shortfall > 0 {
      day = balance.short_on else panic("the day is noted as a part runs short")
      shortages.push(Shortage { part: part.number, day, missing: balance.shortfall })
    }
  }

  shortages.min_by(shortage => (shortage.day, shortage.part[..]))
}
