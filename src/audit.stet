// The rules that span many rows. They're checked on the data as each write would leave it.
import ./catalog { Catalog }
import ./expansion { Expansion, Shortage }
import ./meaning
import ./nesting { Nesting }
import ./plans { Plan }
import ./refusals { Refusal }
import ./schedules
import ./state { State }

// These keep the expansion of the largest plan to seconds. The lines of every version count.
const max_assemblies = 50_000
const max_lines = 250_000

// No assembly contains itself, and no build before a changeover is short of an old part.
pub spec fn keeps_rules(catalog: Catalog, plan: Plan) -> Bool {
  meaning.has_no_loop(catalog) and schedules.old_stock_lasts(catalog, plan)
}

pub fn check(state: State) {
  claim if succeeds { keeps_rules(state.catalog(), state.plan()) }

  if state.lists.size() > max_assemblies { fail Refusal.over_quota(max_assemblies, "assemblies") }
  var line_count = 0
  for row in state.lists.all() {
    line_count += row.value().versions.sum(version => version.value.size)
  }

  if line_count > max_lines { fail Refusal.over_quota(max_lines, "lines of parts lists") }
  catalog = state.catalog()
  nesting = Nesting.of(catalog)
  _ = catalog.affected_assemblies()  // This fails if a ratio makes a line too large.
  check_old_stock(catalog, nesting, state.plan())
}

// A new plan, a new list or another change can each add to what's needed before a changeover.
pub fn check_old_stock(catalog: Catalog, nesting: Nesting, plan: Plan) {
  proved require nesting.fits(catalog.parts)
  claim if succeeds { schedules.old_stock_lasts(catalog, plan) }

  last_changeover = catalog.changeovers.filter_map(day => day).max() else {
    prove schedules.is_schedule(catalog, plan, [])
      and schedules.has_enough_old_stock(catalog, plan, [])
    return
  }

  var totals = Expansion(catalog, plan)
  days = expansion.days_of(plan, catalog)
  for done, day in days {
    invariant totals.is_of(plan, catalog) and totals.schedule.size == done
    invariant every i in 0..done { totals.schedule[i].date == days[i].date }

    if day.date >= last_changeover { break }
    totals.receive(day.date)
    totals.add(totals.demand_of(day, catalog, nesting), catalog)
  }

  if totals.first_shortage(catalog) is some(Shortage { part, day, missing }) {
    fail Refusal.old_stock_short(part, day, missing)
  }

  prove schedules.reaches_changeovers(catalog, plan, totals.schedule)
}
