// Why the totals so far are still right after a group is given a day: they're all for earlier days.
part of changeovers

spec fn are_waiting(old_parts: [PartId], catalog: Catalog) -> Bool {
  every part in old_parts { awaits_day(catalog, part) }
}

proof fn day_is_the_same(before: Catalog, after: Catalog, first: Date, plan: Plan, day: Day) {
  require only_gives_days(before, after, first) and day.is_of(plan, before)
  claim day.is_of(plan, after)
}

proof fn line_is_the_same(
  before: Catalog,
  after: Catalog,
  first: Date,
  lines: [Use],
  part: Int,
  date: Date,
  steps: Int,
) {
  require only_gives_days(before, after, first) and date < first
  claim line_of(after, lines, part, date, steps) == line_of(before, lines, part, date, steps)
  decreases steps

  if steps > 0 {
    prove every other in 0..before.parts.size {
      replacement(after, other, date) == replacement(before, other, date)
        and line_of(after, lines, other, date, steps - 1)
          == line_of(before, lines, other, date, steps - 1)
    } by {
      line_is_the_same(before, after, first, lines, other, date, steps - 1)
    }
  }
}

proof fn list_is_the_same(
  before: Catalog,
  after: Catalog,
  first: Date,
  assembly: Int,
  part: Int,
  date: Date,
) {
  require only_gives_days(before, after, first) and date < first
  claim count_in(after, assembly, part, date) == count_in(before, assembly, part, date)

  lines = meaning.written(before, assembly, date)
  line_is_the_same(before, after, first, lines, part, date, before.parts.size)
}

proof fn use_is_the_same(before: Catalog, after: Catalog, first: Date, day: Workday, part: Int) {
  require only_gives_days(before, after, first) and day.date < first
  claim used_on(after, day, part) == used_on(before, day, part)

  prove every assembly in 0..day.built.size {
    count_in(after, assembly, part, day.date) == count_in(before, assembly, part, day.date)
  } by {
    list_is_the_same(before, after, first, assembly, part, day.date)
  }
}

proof fn total_is_the_same(
  before: Catalog,
  after: Catalog,
  first: Date,
  days: [Workday],
  part: Int,
) {
  require only_gives_days(before, after, first) and every day in days { day.date < first }
  claim used_in(after, days, part) == used_in(before, days, part)

  prove every day in days { used_on(after, day, part) == used_on(before, day, part) } by {
    use_is_the_same(before, after, first, day, part)
  }
}

proof fn taken_is_the_same(
  before: Catalog,
  after: Catalog,
  first: Date,
  plan: Plan,
  days: [Workday],
  part: Int,
) {
  require only_gives_days(before, after, first) and every day in days { day.date < first }
  claim taken_in(after, plan, days, part) == taken_in(before, plan, days, part)
  decreases days.size

  if days.last() is some(day) {
    taken_is_the_same(before, after, first, plan, days[..days.size - 1], part)
    use_is_the_same(before, after, first, day, part)
  }
}

proof fn builds_are_the_same(
  before: Catalog,
  after: Catalog,
  first: Date,
  plan: Plan,
  earlier: [Workday],
  day: Workday,
) {
  require only_gives_days(before, after, first)
    and builds_what_is_needed(before, plan, earlier, day)
  require day.date < first and every other in earlier { other.date < first }
  claim builds_what_is_needed(after, plan, earlier, day)

  prove every id in 0..after.parts.size {
    used_in(after, earlier, id) == used_in(before, earlier, id)
      and taken_in(after, plan, earlier, id) == taken_in(before, plan, earlier, id)
      and used_on(after, day, id) == used_on(before, day, id)
      and planned_on(after, plan.builds, id, day.date)
        == planned_on(before, plan.builds, id, day.date)
  } by {
    total_is_the_same(before, after, first, earlier, id)
    taken_is_the_same(before, after, first, plan, earlier, id)
    use_is_the_same(before, after, first, day, id)
  }
}

proof fn earlier_days_are_the_same(
  before: Catalog,
  after: Catalog,
  first: Date,
  plan: Plan,
  so_far: Expansion,
) {
  require only_gives_days(before, after, first) and so_far.is_of(plan, before)
  require every day in so_far.schedule { day.date < first }
  claim so_far.is_of(plan, after)

  days = so_far.schedule
  prove every at in 0..days.size { builds_what_is_needed(after, plan, days[..at], days[at]) } by {
    builds_are_the_same(before, after, first, plan, days[..at], days[at])
  }
}

proof fn shortages_are_the_same(
  before: Catalog,
  after: Catalog,
  first: Date,
  plan: Plan,
  so_far: Expansion,
  today: Date,
) {
  require only_gives_days(before, after, first) and so_far.dates_shortages(plan, before, today)
  require every day in so_far.schedule { day.date < first }
  claim so_far.dates_shortages(plan, after, today)

  days = so_far.schedule
  prove every id in 0..so_far.balances.size {
    so_far.balances[id].dates_shortages(after, plan, days, id, today)
  } by {
    prove every at in 0..days.size {
      short_at(after, plan, days, id, at) == short_at(before, plan, days, id, at)
    } by {
      total_is_the_same(before, after, first, days[..at + 1], id)
    }
  }
}
