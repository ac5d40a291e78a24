// Why going through the assemblies once, from the top down, builds all that's needed.
part of expansion

spec fn total_of(builds: [Use], part: Int) -> Int {
  builds.sum(build => if build.part == part { build.quantity } else { 0 })
}

spec fn Expansion.marks_old_parts(self, catalog: Catalog) -> Bool {
  @balances.size == @is_old.size == catalog.parts.size
    and every id, part in catalog.parts { @is_old[id] == (part.successor is not none) }
}

spec fn are_used_on(catalog: Catalog, day: Workday, needed: [Amount]) -> Bool {
  needed.size == catalog.parts.size
    and every id in 0..needed.size { needed[id] == used_on(catalog, day, id) }
}

proof fn nothing_built_uses_nothing(catalog: Catalog, day: Workday) {
  require every count in day.built { count == 0 }
  claim every part: Int { used_on(catalog, day, part) == 0 }
}

spec fn with_built(day: Workday, assembly: Int, count: Int) -> Workday {
  Workday { date: day.date, built: day.built.with_item_at(assembly, count) }
}

proof fn building_uses_parts(catalog: Catalog, day: Workday, assembly: Int, count: Int, part: Int) {
  require day.built.get(assembly) == 0
  claim used_on(catalog, with_built(day, assembly, count), part)
    == used_on(catalog, day, part) + count * count_in(catalog, assembly, part, day.date)

  next = with_built(day, assembly, count)
  sum_differs_at(
    range_list(0, day.built.size),
    assembly,
    other => schedules.used_for(catalog, day, other, part),
    other => schedules.used_for(catalog, next, other, part),
  )
}

spec fn is_latest_first(arrivals: [Arrival]) -> Bool {
  every j in 0..arrivals.size {
    every i in 0..j { arrivals[i].date >= arrivals[j].date }
  }
}

spec fn due_by(arrivals: [Arrival], part: Int, date: Date) -> Int {
  arrivals.sum(arrival => if arrival.part == part and arrival.date <= date {
    arrival.quantity
  } else {
    0
  })
}

// Whether all of a part that arrives has been taken, is on hand or is still due.
spec fn Expansion.loses_none_of(self, id: Int, plan: Plan, catalog: Catalog) -> Bool {
  @balances.get(id) is some(balance) and every date: Date {
    if date >= @date {
      balance.needed - balance.shortfall + balance.on_hand + due_by(@due, id, date)
        == arrived_by(catalog, plan, id, date)
    }
  }
}

// Whether the only change to the balances is that some orders which were due by `first` are on
// hand.
spec fn Expansion.only_receives(self, before: Expansion, first: Date) -> Bool {
  @balances.size == before.balances.size and every id, balance in @balances {
    balance == Balance { ..before.balances[id], on_hand: balance.on_hand } and every date: Date {
      if date >= first {
        balance.on_hand + due_by(@due, id, date)
          == before.balances[id].on_hand + due_by(before.due, id, date)
      }
    }
  }
}

proof fn nothing_is_overdue(so_far: Expansion, date: Date) {
  claim if so_far.has_begun(date) {
    every part: Int { due_by(so_far.due, part, date) == 0 }
  }
}

spec fn lacked_in(catalog: Catalog, plan: Plan, days: [Workday], part: Int) -> Int {
  used_in(catalog, days, part) - taken_in(catalog, plan, days, part)
}

// What couldn't be taken from stock is the most that the days have ever been short by.
spec fn is_worst(catalog: Catalog, plan: Plan, days: [Workday], part: Int) -> Bool {
  shortfall = lacked_in(catalog, plan, days, part)
  shortfall >= 0
    and (every at in 0..days.size { short_at(catalog, plan, days, part, at) <= shortfall })
    and (shortfall == 0
      or any at in 0..days.size { short_at(catalog, plan, days, part, at) == shortfall })
}

proof fn shortfall_is_the_worst(catalog: Catalog, plan: Plan, days: [Workday], part: Int) {
  claim is_worst(catalog, plan, days, part)
  decreases days.size

  if days.size > 0 {
    earlier = days[..days.size - 1]
    shortfall_is_the_worst(catalog, plan, earlier, part)
  }
}

pub proof fn shortfalls_are_the_worst(catalog: Catalog, plan: Plan, days: [Workday]) {
  claim every part in 0..catalog.parts.size { is_worst(catalog, plan, days, part) } by {
    shortfall_is_the_worst(catalog, plan, days, part)
  }
}

// How adding a day changes what a Balance says of its shortages.
spec fn Balance.follows(self, before: Balance, date: Date) -> Bool {
  @soonest_arrival == before.soonest_arrival
    and @late
      == (if @soonest_arrival is some(arrival) and date < arrival {
        @shortfall
      } else {
        before.late
      })
    and (@short_on == before.short_on or (before.short_on is none and @short_on == date))
    and (@shortfall == before.shortfall or @short_on is not none)
}

spec fn Expansion.follows(self, before: Expansion) -> Bool {
  @schedule.last() is some(day)
    and @schedule == before.schedule + [day]
    and @balances.size == before.balances.size
    and every id, balance in @balances { balance.follows(before.balances[id], day.date) }
}

proof fn shortage_stays_dated(
  before: Balance,
  after: Balance,
  catalog: Catalog,
  plan: Plan,
  days: [Workday],
  id: Int,
  today: Date,
) {
  require days.size > 0 and every at in 1..days.size { days[at - 1].date < days[at].date }
  require after.follows(before, days[days.size - 1].date)
  require before.dates_shortages(catalog, plan, days[..days.size - 1], id, today)
  require before.shortfall == lacked_in(catalog, plan, days[..days.size - 1], id)
  require after.shortfall == lacked_in(catalog, plan, days, id)
  claim after.dates_shortages(catalog, plan, days, id, today)

  earlier = days[..days.size - 1]
  shortfall_is_the_worst(catalog, plan, earlier, id)
  shortfall_is_the_worst(catalog, plan, days, id)
  prove every at in 0..days.size { days[at].date <= days[earlier.size].date }
  prove every at in 0..earlier.size {
    short_at(catalog, plan, days, id, at) == short_at(catalog, plan, earlier, id, at)
  }
}

proof fn shortages_stay_dated(
  before: Expansion,
  after: Expansion,
  plan: Plan,
  catalog: Catalog,
  today: Date,
) {
  claim if after.follows(before)
      and before.is_of(plan, catalog)
      and after.is_of(plan, catalog)
      and before.dates_shortages(plan, catalog, today) {
    after.dates_shortages(plan, catalog, today)
  } by {
    prove every id in 0..after.balances.size {
      after.balances[id].dates_shortages(catalog, plan, after.schedule, id, today)
    } by {
      shortage_stays_dated(
        before.balances[id],
        after.balances[id],
        catalog,
        plan,
        after.schedule,
        id,
        today,
      )
    }
  }
}
