// Why going through the assemblies once, from the top down, builds all that's needed.
part of expansion

spec fn total_of(builds: [Use], part: Int) -> Int {
  builds.sum(build => if build.part == part { build.quantity } else { 0 })
}

spec fn Expansion.marks_old_parts(self, catalog: Catalog) -> Bool {
  @balances.size == @is_old.size == catalog.parts.size
    and every id, part in catalog.parts { @is_old[id] == (part.successor is not none) }
}

spec fn are_used_on(catalog: Catalog, day: Workday, needed: [Amount]) -> Bool {
  needed.size == catalog.parts.size
    and every id in 0..needed.size { needed[id] == used_on(catalog, day, id) }
}

proof fn nothing_built_uses_nothing(catalog: Catalog, day: Workday) {
  require every count in day.built { count == 0 }
  claim every part: Int { used_on(catalog, day, part) == 0 }
}

spec fn with_built(day: Workday, assembly: Int, count: Int) -> Workday {
  Workday { date: day.date, built: day.built.with_item_at(assembly, count) }
}

proof fn building_uses_parts(catalog: Catalog, day: Workday, assembly: Int, count: Int, part: Int) {
  require day.built.get(assembly) == 0
  claim used_on(catalog, with_built(day, assembly, count), part)
    == used_on(catalog, day, part) + count * count_in(catalog, assembly, part, day.date)

  next = with_built(day, assembly, count)
  sum_differs_at(
    range_list(0, day.built.size),
    assembly,
    other => schedules.used_for(catalog, day, other, part),
    other => schedules.used_for(catalog, next, other, part),
  )
}
