// Chooses the day on which each group switches.
//
// A group switches on the first day whose builds would need more of one of its old parts than is
// left. An old part is never built, so a switch can only add to what's needed of other parts, as
// when the new part is an assembly that holds another old one. So every switch made here is forced,
// and no group could be later, whatever was done with the others.
import time { Date }
import ./catalog { Catalog, GroupId, PartId }
import ./expansion { Day, Expansion }
import ./nesting { Nesting }
import ./plans { Plan }
import ./refusals { Refusal }

// Gives a day to each group that has none, and returns what the whole plan then needs.
pub fn choose(edit catalog: Catalog, plan: Plan, today: Date) -> Expansion {
  days = expansion.days_of(plan, catalog)
  nesting = Nesting.of(catalog)
  var waiting = waiting_parts(catalog), so_far = Expansion(catalog, plan)
  for done, day in days {
    invariant so_far.schedule.size == done
    invariant every i in 0..done { so_far.schedule[i].date == days[i].date }

    loop {
      demand = so_far.demand_of(day, catalog, nesting)
      short = waiting.filter(
        old_part => demand.needed[old_part.part] > so_far.balances[old_part.part].leftover()
      )
      if short.is_empty() {
        so_far.add(demand, catalog)
        break
      }

      if day.date < today {
        fail Refusal.plan_out_of_date(catalog.parts[short[0].part].number, day.date)
      }

      for old_part in short { catalog.set_changeover(old_part.group, day.date) }

      waiting.retain(old_part => catalog.changeovers[old_part.group] is none)
    }
  }

  for old_part in waiting {
    catalog.set_changeover(old_part.group, day_after(days, today))
  }

  _ = Nesting.of(catalog)  // The new days may close a loop on a day that has no builds.
  so_far.check_old_stock(catalog)
  so_far
}

// An old part whose group has no day yet.
data Waiting { part: PartId, group: GroupId }

fn waiting_parts(catalog: Catalog) -> List<Waiting> {
  var waiting = List<Waiting>()
  for id, part in catalog.parts {
    if part.successor is some(successor) and catalog.changeovers[successor.group] is none {
      waiting.push(Waiting { part: id, group: successor.group })
    }
  }

  waiting
}

// The day for a group whose old stock outlasts the plan.
fn day_after(days: [Day], today: Date) -> Date {
  last = days.last() else return today
  next = last.date.plus_days(1) else panic("no build is on the calendar's last day")
  if next > today { next } else { today }
}
