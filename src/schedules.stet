// What it takes to carry out a plan, written from the spec and NOTES.md. As in meaning.stet, only
// claims use these.
import time { Date }
import ./catalog { Catalog }
import ./meaning { count_in }
import ./plans { Build, Order, Plan }

// How many of each assembly are built on one day, by PartId.
pub spec data Workday { date: Date, built: List<Int> }

pub spec fn stock_of(catalog: Catalog, plan: Plan, id: Int) -> Int {
  part = catalog.parts.get(id) else return 0
  plan.stock.get(part.number) else 0
}

// How many of a part these orders have brought by the start of a day.
pub spec fn delivered_by(catalog: Catalog, orders: [Order], id: Int, date: Date) -> Int {
  orders.sum(order => {
    if order.date <= date and catalog.find(order.part) is some(found) and found == id {
      order.quantity
    } else {
      0
    }
  })
}

// A part's stock, and all of its orders up to and including a day.
pub spec fn arrived_by(catalog: Catalog, plan: Plan, id: Int, date: Date) -> Int {
  stock_of(catalog, plan, id) + delivered_by(catalog, plan.orders, id, date)
}

pub spec fn planned_on(catalog: Catalog, builds: [Build], id: Int, date: Date) -> Int {
  builds.sum(build => {
    if build.date == date and catalog.find(build.assembly) is some(found) and found == id {
      build.quantity
    } else {
      0
    }
  })
}

// How many of a part go into all of one assembly that are built on a day.
pub spec fn used_for(catalog: Catalog, day: Workday, assembly: Int, part: Int) -> Int {
  (day.built.get(assembly) else 0) * count_in(catalog, assembly, part, day.date)
}

pub spec fn used_on(catalog: Catalog, day: Workday, part: Int) -> Int {
  range_list(0, day.built.size).sum(assembly => used_for(catalog, day, assembly, part))
}

pub spec fn used_in(catalog: Catalog, days: [Workday], part: Int) -> Int {
  days.sum(day => used_on(catalog, day, part))
}

// How many of a part these days take from stock. Each takes what it uses, or else all that's there.
pub spec fn taken_in(catalog: Catalog, plan: Plan, days: [Workday], part: Int) -> Int {
  day = days.last() else return 0
  earlier = taken_in(catalog, plan, days[..days.size - 1], part)
  earlier + min(used_on(catalog, day, part), arrived_by(catalog, plan, part, day.date) - earlier)
}

// Whether a day builds what's planned, and each subassembly that's needed once all that have
// arrived are gone. An old part is only ever taken from stock.
pub spec fn builds_what_is_needed(
  catalog: Catalog,
  plan: Plan,
  earlier: [Workday],
  day: Workday,
) -> Bool {
  day.built.size == catalog.parts.size and every id, part in catalog.parts {
    left = arrived_by(catalog, plan, id, day.date) - taken_in(catalog, plan, earlier, id)
    lacking = if part.successor is none { max(used_on(catalog, day, id) - left, 0) } else { 0 }
    part.list is none or day.built[id] == planned_on(catalog, plan.builds, id, day.date) + lacking
  }
}

pub spec fn is_schedule(catalog: Catalog, plan: Plan, days: [Workday]) -> Bool {
  (every at in 1..days.size { days[at - 1].date < days[at].date })
    and every at in 0..days.size { builds_what_is_needed(catalog, plan, days[..at], days[at]) }
}

// Whether these days take in every build that comes before some changeover.
pub spec fn reaches_changeovers(catalog: Catalog, plan: Plan, days: [Workday]) -> Bool {
  every build in plan.builds {
    every changeover in catalog.changeovers {
      if changeover is some(date) and build.date < date {
        any day in days { day.date == build.date }
      }
    }
  }
}

// How many more of a part have been used than have arrived, by the end of one of these days.
pub spec fn short_at(catalog: Catalog, plan: Plan, days: [Workday], part: Int, at: Int) -> Int {
  day = days.get(at) else return 0
  used_in(catalog, days[..at + 1], part) - arrived_by(catalog, plan, part, day.date)
}

pub spec fn has_enough_old_stock(catalog: Catalog, plan: Plan, days: [Workday]) -> Bool {
  every id, part in catalog.parts {
    part.successor is none
      or every at in 0..days.size { short_at(catalog, plan, days, id, at) <= 0 }
  }
}

// No planned build before a changeover needs more of an old part than has arrived by its day.
pub spec fn old_stock_lasts(catalog: Catalog, plan: Plan) -> Bool {
  any days: List<Workday> {
    is_schedule(catalog, plan, days)
      and reaches_changeovers(catalog, plan, days)
      and has_enough_old_stock(catalog, plan, days)
  }
}

// Whether no day is short of a part, if `extra` more of it arrive on the day `from`.
pub spec fn is_covered(
  catalog: Catalog,
  plan: Plan,
  days: [Workday],
  part: Int,
  extra: Int,
  from: Date?,
) -> Bool {
  every at in 0..days.size {
    short_at(catalog, plan, days, part, at)
      <= if from is some(date) and date <= days[at].date { extra } else { 0 }
  }
}

// Whether a day comes before today plus a part's lead time.
pub spec fn is_too_soon(catalog: Catalog, plan: Plan, id: Int, today: Date, date: Date) -> Bool {
  catalog.parts.get(id) is some(part)
    and plan.lead_times.get(part.number) is some(lead_time)
    and date.day_number() < today.day_number() + lead_time
}

// Whether this is the fewest more of a part that would do for the days that are too soon for a new
// order.
pub spec fn is_late_count(
  catalog: Catalog,
  plan: Plan,
  days: [Workday],
  part: Int,
  today: Date,
  count: Int,
) -> Bool {
  (every at in 0..days.size {
    if is_too_soon(catalog, plan, part, today, days[at].date) {
      short_at(catalog, plan, days, part, at) <= count
    }
  })
    and (count == 0 or any at in 0..days.size {
      is_too_soon(catalog, plan, part, today, days[at].date)
        and short_at(catalog, plan, days, part, at) == count
    })
}
