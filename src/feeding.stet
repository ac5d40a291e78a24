// A substitution feeds a group of two or more if its new part is one of that group's old parts, or
// becomes one through further replacements. If the group switched first, a list could get the rest
// of the group without that part.
part proofs/feeding

import time { Date }
import ./catalog { Catalog, GroupId, PartId }
import ./changes { Commitment, Group }
import ./meaning {
  Steps, becomes, becomes_within, group_of, has_several, newly_splits, part_after, relies_on,
  splits,
}
import ./refusals { Feed, Refusal }

// Fails if a group switches before a substitution that feeds it, unless that's so among the
// committed groups alone. Those are the first `committed` of the catalog's.
pub fn check_proposal(catalog: Catalog, committed: Size) {
  claim fails == any feeder: Int {
    any fed: Int { newly_splits(catalog, feeder, fed, committed) }
  }

  divisible = groups_of_several(catalog)
  for part in 0..catalog.parts.size { check_feeder(catalog, part, committed, divisible) }

  proof no_split_is_new(catalog, committed)
}

// If nothing splits a group, no line gets its half late. One that ever comes to name an old part of
// the group has done so by the group's day.
pub proof fn no_line_is_late(catalog: Catalog, part: Int, fed: Int, day: Date, steps: Int) {
  require group_of(catalog, fed) is some(group)
    and has_several(catalog, group)
    and catalog.changeovers.get(group) == some(some(day))
  require every feeder: Int { not splits(catalog, feeder, fed, catalog.changeovers.size) }
  require becomes_within(catalog, part, fed, catalog.changeovers.size, steps)
  claim any taken in 0..steps + 1 { part_after(catalog, part, day, taken) == fed }
  decreases steps

  if part != fed and catalog.parts.get(part)?.successor is some(next) {
    no_line_is_late(catalog, next.part, fed, day, steps - 1)
    prove every taken in 0..steps {
      if part_after(catalog, next.part, day, taken) == fed {
        any more in 0..steps + 1 { part_after(catalog, part, day, more) == fed }
      }
    } by {
      prove part_after(catalog, part, day, taken + 1) == fed
    }
  }
}

fn groups_of_several(catalog: Catalog) -> Set<GroupId> {
  claim every group: GroupId { result.has(group) == has_several(catalog, group) }

  var seen = Set<GroupId>(), several = Set<GroupId>()
  for done, part in catalog.parts {
    invariant every g: GroupId {
      seen.has(g) == (any i in 0..done { group_of(catalog, i) == g })
        and several.has(g) == any j in 0..done {
          any i in 0..j { group_of(catalog, i) == g and group_of(catalog, j) == g }
        }
    }

    group = (part.successor else continue).group
    if not seen.add(group) { several.add(group) }
  }

  several
}

// Follows a part through its replacements, to each group that it feeds.
fn check_feeder(catalog: Catalog, feeder: PartId, committed: Size, divisible: Set<GroupId>) {
  proved require every group: GroupId { divisible.has(group) == has_several(catalog, group) }
  claim if succeeds { is_never_nearest(catalog, feeder, committed) }
  claim if fails {
    any fed: Int { newly_splits(catalog, feeder, fed, committed) }
  }

  spec all = catalog.changeovers.size
  proof becomes_by_steps(catalog, feeder, all)
  proof becomes_by_steps(catalog, feeder, committed)
  first = catalog.parts[feeder].successor else return
  day = day_of(catalog, feeder)
  var part = first.part, is_committed = first.group < committed, already_split = Set<GroupId>()
  while catalog.parts[part].successor is some(next) {
    invariant leads_on_to(catalog, feeder, part, all)
    invariant if is_committed { leads_on_to(catalog, feeder, part, committed) }
    invariant has_new_splits_ahead(catalog, feeder, part, committed)
    invariant every group in already_split {
      any fed: Int {
        group_of(catalog, fed) == group and splits(catalog, feeder, fed, committed)
      }
    }

    invariant every fed: Int {
      if splits(catalog, feeder, fed, committed) and group_of(catalog, fed) is some(group) {
        already_split.has(group) or (is_committed and becomes(catalog, part, fed, committed))
      }
    }

    proof becomes_by_steps(catalog, part, all)
    proof becomes_by_steps(catalog, part, committed)
    is_earlier = day_of(catalog, part) < day

    // This part's own check finds any new split from here on. So a long chain isn't followed to its
    // end from each of its parts.
    if is_committed and not is_earlier { return }

    is_committed = is_committed and next.group < committed
    if is_earlier and divisible.has(next.group) and not already_split.has(next.group) {
      if not is_committed { fail Refusal.splits_group(feed(catalog, feeder, part)) }
      already_split.add(next.group)
    }

    part = next.part
  }
}

// Fails if reopening a change's `own` groups would take a feeder from another change's group, which
// was committed after it and has yet to switch. The catalog is from before the reopening.
pub fn check_reopening(catalog: Catalog, own: [Group], others: [Group], today: Date) {
  proved require every group in own { group.is_in(catalog) }
  claim fails == any taken in own {
    any later in others { relies_on(catalog, later, taken, today) }
  }

  upcoming = yet_to_switch(catalog, others.filter(group => group.together.size >= 2), today)
  feeders = yet_to_switch(catalog, own, today)
  for feeder, commitment in feeders {
    if find_fed(catalog, feeder, upcoming, commitment) is some(fed) {
      prove any taken in own { will_switch(catalog, taken, feeder, commitment, today) }
      prove every part, other in upcoming {
        any later in others {
          later.together.size >= 2 and will_switch(catalog, later, part, other, today)
        }
      }

      fail Refusal.feeds_later_group(feed(catalog, feeder, fed))
    }
  }

  prove every feeder, commitment in feeders {
    not feeds_later(catalog, feeder, upcoming, commitment)
  }

  prove every taken in own { has_old_parts_of(catalog, feeders, taken, today) }
  prove every later in others {
    later.together.size < 2 or has_old_parts_of(catalog, upcoming, later, today)
  }
}

// One of the `upcoming` parts that a feeder comes to be, and that was committed after it.
fn find_fed(
  catalog: Catalog,
  feeder: PartId,
  upcoming: Map<PartId, Commitment>,
  commitment: Commitment,
) -> PartId? {
  claim (result is not none) == feeds_later(catalog, feeder, upcoming, commitment)

  spec all = catalog.changeovers.size
  first = try catalog.parts[feeder].successor
  var part = first.part
  loop {
    invariant every fed, other in upcoming {
      if other.is_after(commitment) {
        becomes(catalog, first.part, fed, all) == becomes(catalog, part, fed, all)
      }
    }

    proof becomes_by_steps(catalog, part, all)
    if upcoming.get(part) is some(other) and other.is_after(commitment) { return part }
    part = (try catalog.parts[part].successor).part
  }
}

// The old parts of those groups that are committed for today or later.
fn yet_to_switch(catalog: Catalog, groups: [Group], today: Date) -> Map<PartId, Commitment> {
  claim every part: PartId {
    every commitment: Commitment {
      (result.get(part) == commitment)
        == any group in groups { will_switch(catalog, group, part, commitment, today) }
    }
  }

  var found = Map<PartId, Commitment>()
  for done, group in groups {
    invariant every part: PartId {
      every other: Commitment {
        (found.get(part) == other)
          == any i in 0..done { will_switch(catalog, groups[i], part, other, today) }
      }
    }

    spec before = found
    if group.committed is some(commitment) and commitment.changeover >= today {
      for at, substitution in group.together {
        invariant every part: PartId {
          if any i in 0..at { catalog.find(group.together[i].old_part) == part } {
            found.get(part) == commitment and not before.has(part)
          } else {
            found.get(part) == before.get(part)
          }
        }

        if found.put(catalog.id_of(substitution.old_part), commitment) is not none {
          panic("a part is replaced only once")
        }
      }
    }
  }

  found
}

fn day_of(catalog: Catalog, old_part: PartId) -> Date {
  catalog.changeover_of(old_part) else panic("every group has been given a day")
}

fn feed(catalog: Catalog, feeder: PartId, fed: PartId) -> Feed {
  Feed {
    part: catalog.parts[feeder].number,
    day: day_of(catalog, feeder),
    fed: catalog.parts[fed].number,
    group_day: day_of(catalog, fed),
  }
}
