// Why the checks in feeding.stet miss no split. Of the feeders that newly split a group, one is
// nearest to it, and that one is followed all the way.
part of feeding

// Whether a part becomes all that a later one does.
spec fn leads_on_to(catalog: Catalog, part: Int, later: Int, groups: Int) -> Bool {
  every other: Int {
    if becomes(catalog, later, other, groups) { becomes(catalog, part, other, groups) }
  }
}

// Whether a part becomes another in fewer replacements than this.
spec fn is_nearer(catalog: Catalog, part: Int, other: Int, steps: Steps) -> Bool {
  any fewer: Steps {
    fewer.count < steps.count
      and becomes_within(catalog, part, other, catalog.changeovers.size, fewer.count)
  }
}

// Whether `part` is on the way to each group that `feeder` newly splits.
spec fn has_new_splits_ahead(catalog: Catalog, feeder: Int, part: Int, committed: Int) -> Bool {
  every fed: Int {
    every steps: Steps {
      if splits_within(catalog, feeder, fed, committed, steps) {
        is_nearer(catalog, part, fed, steps)
      }
    }
  }
}

spec fn splits_within(
  catalog: Catalog,
  feeder: Int,
  fed: Int,
  committed: Int,
  steps: Steps,
) -> Bool {
  newly_splits(catalog, feeder, fed, committed)
    and becomes_within(catalog, feeder, fed, catalog.changeovers.size, steps.count)
}

// Whether each group that `feeder` newly splits is newly split by a nearer one too.
spec fn is_never_nearest(catalog: Catalog, feeder: Int, committed: Int) -> Bool {
  every fed: Int {
    every steps: Steps {
      if splits_within(catalog, feeder, fed, committed, steps) {
        any other: Int {
          newly_splits(catalog, other, fed, committed) and is_nearer(catalog, other, fed, steps)
        }
      }
    }
  }
}

proof fn becomes_after(catalog: Catalog, part: Int, other: Int, groups: Int, steps: Steps) {
  require becomes_within(catalog, part, other, groups, steps.count)
  claim becomes(catalog, part, other, groups)
}

proof fn becomes_by_steps(catalog: Catalog, part: Int, groups: Int) {
  claim every other: Int {
    becomes(catalog, part, other, groups)
      == (part == other
        or (catalog.parts.get(part)?.successor is some(next)
          and next.group < groups
          and becomes(catalog, next.part, other, groups)))
  }

  claim becomes(catalog, part, part, groups)

  becomes_after(catalog, part, part, groups, Steps { count: 0 })

  if catalog.parts.get(part)?.successor is some(next) and next.group < groups {
    prove every other: Int {
      every steps: Steps {
        if becomes_within(catalog, next.part, other, groups, steps.count) {
          becomes(catalog, part, other, groups)
        }
      }
    } by {
      becomes_after(catalog, part, other, groups, Steps { count: steps.count + 1 })
    }
  }
}

proof fn no_split_is_within(catalog: Catalog, committed: Int, limit: Int) {
  require every feeder in 0..catalog.parts.size { is_never_nearest(catalog, feeder, committed) }
  claim every feeder: Int {
    every fed: Int {
      every steps: Steps {
        steps.count > limit or not splits_within(catalog, feeder, fed, committed, steps)
      }
    }
  }

  decreases limit + 1

  if limit >= 0 { no_split_is_within(catalog, committed, limit - 1) }
}

proof fn no_split_is_new(catalog: Catalog, committed: Int) {
  require every feeder in 0..catalog.parts.size { is_never_nearest(catalog, feeder, committed) }
  claim every feeder: Int {
    every fed: Int {
      every steps: Steps { not splits_within(catalog, feeder, fed, committed, steps) }
    }
  } by {
    no_split_is_within(catalog, committed, steps.count)
  }
}

// Whether a group has this old part and this commitment, which is for today or later.
spec fn will_switch(
  catalog: Catalog,
  group: Group,
  part: PartId,
  commitment: Commitment,
  today: Date,
) -> Bool {
  group.committed == commitment
    and commitment.changeover >= today
    and any substitution in group.together { catalog.find(substitution.old_part) == part }
}

spec fn has_old_parts_of(
  catalog: Catalog,
  found: Map<PartId, Commitment>,
  group: Group,
  today: Date,
) -> Bool {
  commitment = group.committed else return true
  commitment.changeover < today or every substitution in group.together {
    if catalog.find(substitution.old_part) is some(part) { found.get(part) == commitment }
  }
}

// Whether a feeder comes to be one of the `upcoming` parts that were committed after it.
spec fn feeds_later(
  catalog: Catalog,
  feeder: PartId,
  upcoming: Map<PartId, Commitment>,
  commitment: Commitment,
) -> Bool {
  catalog.parts.get(feeder)?.successor is some(first) and any fed, other in upcoming {
    other.is_after(commitment) and becomes(catalog, first.part, fed, catalog.changeovers.size)
  }
}
