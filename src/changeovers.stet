// Chooses the day on which each group switches, unless it's committed or names its own.
//
// A group switches on the first day whose builds would need more of one of its old parts than is
// on hand. An old part is never built, so a switch can only add to what's needed of other parts, as
// when the new part is an assembly that holds another old one. So every switch made here is forced,
// and no group could be later, whatever was done with the others.
part proofs/changeovers

import time { Date }
import ./catalog { Catalog, PartId, Use }
import ./expansion { Day, Expansion }
import ./meaning { awaits_day, count_in, line_of, replacement }
import ./nesting { Nesting }
import ./plans { Plan }
import ./refusals { Refusal }
import ./schedules {
  Workday, builds_what_is_needed, planned_on, short_at, taken_in, used_in, used_on,
}
import ./timeline

// How far through the plan `choose` has got.
pub data Progress {
  // The days whose builds it has begun to expand.
  build_days: List<Date> = [],
  // No more groups will switch before this day, so the lists of earlier days are final.
  settled_until: Date = timeline.beginning,
}

// Gives a day to each group that has none, and returns what the whole plan then needs. Whether
// those days will do is for feasibility.stet to say.
pub fn choose(
  edit catalog: Catalog,
  nesting: Nesting,
  plan: Plan,
  today: Date,
  edit progress: Progress,
) -> Expansion {
  proved require nesting.fits(catalog.parts)

  // No committed or named day moves, and no other is in the past.
  claim if succeeds { only_gives_days(old catalog, catalog, today) }

  // With those days, these are the totals of the whole plan.
  claim if succeeds {
    result.is_of(plan, catalog) and result.dates_shortages(plan, catalog, today)
  }

  claim if succeeds {
    every build in plan.builds {
      any day in result.schedule { day.date == build.date }
    }
  }

  days = expansion.days_of(plan, catalog)
  var waiting = waiting_parts(catalog), so_far = Expansion(catalog, plan, ordering_on: today)
  for done, day in days {
    invariant only_gives_days(old catalog, catalog, today) and are_waiting(waiting, catalog)
    invariant so_far.is_of(plan, catalog) and so_far.schedule.size == done
    invariant every i in 0..done { so_far.schedule[i].date == days[i].date }
    invariant done == days.size or so_far.date <= days[done].date
    invariant so_far.dates_shortages(plan, catalog, today)

    progress.build_days.push(day.date)
    progress.settled_until = day.date
    so_far.receive(day.date)
    loop {
      invariant so_far.is_of(plan, catalog) and so_far.has_begun(day.date)
      invariant so_far.dates_shortages(plan, catalog, today)

      proof day_is_the_same(old catalog, catalog, today, plan, day)
      demand = so_far.demand_of(day, catalog, nesting)
      short = waiting.filter(part => demand.needed[part] > so_far.balances[part].on_hand)
      if short.is_empty() {
        progress.settled_until = day_after(day)
        so_far.add(demand, catalog)
        break
      }

      if day.date < today {
        fail Refusal.plan_out_of_date(catalog.parts[short[0]].number, day.date)
      }

      spec before = catalog
      switch(edit catalog, short, day.date)
      proof earlier_days_are_the_same(before, catalog, day.date, plan, so_far)
      proof shortages_are_the_same(before, catalog, day.date, plan, so_far, today)
      waiting.retain(part => catalog.is_waiting(part))
    }
  }

  spec before = catalog
  last_day = day_after_plan(days, today)
  switch(edit catalog, waiting, last_day)
  prove every i in 0..days.size { days[i].date <= days[days.size - 1].date }

  // Every build comes before that day, so the totals still hold.
  proof earlier_days_are_the_same(before, catalog, last_day, plan, so_far)
  proof shortages_are_the_same(before, catalog, last_day, plan, so_far, today)

  so_far
}

// Whether the only difference is that some groups which had no day now have one, from `first` on.
pub spec fn only_gives_days(before: Catalog, after: Catalog, first: Date) -> Bool {
  after.has_parts_of(before)
    and after.changeovers.size == before.changeovers.size
    and every group, day in after.changeovers {
      day == before.changeovers[group]
        or (before.changeovers[group] is none and day is some(given) and given >= first)
    }
}

fn switch(edit catalog: Catalog, old_parts: [PartId], day: Date) {
  proved require are_waiting(old_parts, catalog)
  claim only_gives_days(old catalog, catalog, day)

  for part in old_parts {
    group = catalog.parts[part].successor?.group else panic("only an old part waits for a day")
    catalog.set_changeover(group, day)
  }
}

fn waiting_parts(catalog: Catalog) -> List<PartId> {
  claim are_waiting(result, catalog)

  var waiting = List<PartId>()
  for part in 0..catalog.parts.size {
    if catalog.is_waiting(part) { waiting.push(part) }
  }

  waiting
}

// The day for a group whose old stock outlasts the plan.
fn day_after_plan(days: [Day], today: Date) -> Date {
  claim result >= today and (if days.last() is some(last) { result > last.date })

  next = day_after(days.last() else return today)
  if next > today { next } else { today }
}

fn day_after(day: Day) -> Date {
  day.date.plus_days(1) else panic("no build is on the calendar's last day")
}
