// Whether a change has a proposal, and which refusal it gets if it has none.
import time { Date }
import ./catalog { Catalog, PartId }
import ./changeovers { Progress }
import ./changes { Change, Group }
import ./expansion { Expansion, Shortage }
import ./feeding
import ./meaning { has_no_loop }
import ./nesting { Nesting }
import ./plans { Plan }
import ./refusals { Refusal }
import ./schedules { has_enough_old_stock }

// What the whole plan needs, and for each old part the assemblies whose lists change.
pub data Findings { totals: Expansion, affected: Map<PartId, Set<PartId>> }

// Whether a catalog has a staged group's named day, if there is one.
spec fn has_named_day(catalog: Catalog, group: Group) -> Bool {
  if group.committed is none and group.named_day() is some(day) {
    catalog.has_substitution(group.together[0], day)
  } else {
    true
  }
}

// Adds a change's staged groups to a catalog that has every committed one. Each takes the day that
// it names, or is given one. The refusals come in the order of the steps here.
pub fn check(change: Change, edit catalog: Catalog, plan: Plan, today: Date) -> Findings {
  // Each named day is a valid one, and is kept.
  claim if succeeds {
    change.check_named_days(today) succeeds
      and every group in change.groups { has_named_day(catalog, group) }
  }

  // The totals are those of the whole plan.
  claim if succeeds {
    result.totals.is_of(plan, catalog) and result.totals.dates_shortages(plan, catalog, today)
  }

  claim if succeeds {
    every build in plan.builds {
      any day in result.totals.schedule { day.date == build.date }
    }
  }

  // With those days, no build is short of an old part, and no assembly is inside itself.
  claim if succeeds {
    has_enough_old_stock(catalog, plan, result.totals.schedule) and has_no_loop(catalog)
  }

  // A named day has passed, or a group names two.
  change.check_named_days(today)

  // A part is already replaced, or would come to replace itself.
  committed = catalog.changeovers.size
  for done, group in change.groups {
    invariant every i in 0..done { has_named_day(catalog, change.groups[i]) }

    if group.committed is none { catalog.add_group(group.together, group.named_day()) }
  }

  // The plan is out of date, or a build meets a loop, or needs too many of a part. Looking for
  // loops on each day would be slow, so it's left until the choosing stops. A past day has none.
  nesting = Nesting.for_any_days(catalog)
  var progress = Progress {}
  totals = changeovers.choose(edit catalog, nesting, plan, today, edit progress) catch refusal {
    if refusal is not :plan_out_of_date(_, _) { check_no_loop_so_far(catalog, nesting, progress) }
    fail refusal
  }

  // The days make a loop, even if it's on a day that has no builds.
  nesting.check_no_loop(catalog)

  // An old part doesn't last until a day that's committed or named.
  if totals.first_shortage(catalog) is some(shortage) { fail refusal_for(shortage, change) }

  // A ratio makes a line too large.
  affected = catalog.affected_assemblies()

  // A group would switch before a substitution that feeds it.
  feeding.check_proposal(catalog, committed)

  Findings { totals, affected }
}

// Fails with the earliest loop, if any day of builds so far has one. A loop that begins on a day
// that isn't settled doesn't count, since another switch might break it.
fn check_no_loop_so_far(catalog: Catalog, nesting: Nesting, progress: Progress) {
  if nesting.first_loop(catalog) is some((first_day, refusal))
      and first_day < progress.settled_until
      and progress.build_days.any(day => nesting.has_loop_on(catalog, day)) {
    fail refusal
  }
}

// A staged group can run short only if it has named its day, and there's no commit to reopen.
fn refusal_for(shortage: Shortage, change: Change) -> Refusal {
  Shortage { part, day, missing } = shortage
  if change.groups.any(group => group.committed is none and group.replaces(part)) {
    :short_before_named_day(part, day, missing)
  } else {
    :old_stock_short(part, day, missing)
  }
}
