// A substitution feeds a group of two or more if its new part is one of that group's old parts, or
// becomes one through further replacements. If the group switched first, a list could get the rest
// of the group without that part.
import time { Date }
import ./catalog { Catalog, GroupId, PartId }
import ./changes { Commitment, Group }
import ./refusals { Feed, Refusal }

// Fails if a group switches before a substitution that feeds it, unless that's so among the
// committed groups alone. Those are the first `committed` of the catalog's.
pub fn check_proposal(catalog: Catalog, committed: Size) {
  divisible = groups_of_several(catalog)
  for part in 0..catalog.parts.size { check_feeder(catalog, part, committed, divisible) }
}

fn groups_of_several(catalog: Catalog) -> Set<GroupId> {
  var seen = Set<GroupId>(), several = Set<GroupId>()
  for part in catalog.parts {
    group = (part.successor else continue).group
    if not seen.add(group) { several.add(group) }
  }

  several
}

// Follows a part through its replacements, to each group that it feeds.
fn check_feeder(catalog: Catalog, feeder: PartId, committed: Size, divisible: Set<GroupId>) {
  first = catalog.parts[feeder].successor else return
  day = day_of(catalog, feeder)
  var part = first.part, is_committed = first.group < committed, already_split = Set<GroupId>()
  while catalog.parts[part].successor is some(next) {
    is_earlier = day_of(catalog, part) < day

    // This part's own check finds any new split from here on. So a long chain isn't followed to its
    // end from each of its parts.
    if is_committed and not is_earlier { return }

    is_committed = is_committed and next.group < committed
    if is_earlier and divisible.has(next.group) and not already_split.has(next.group) {
      if not is_committed { fail Refusal.splits_group(feed(catalog, feeder, part)) }
      already_split.add(next.group)
    }

    part = next.part
  }
}

// Fails if reopening a change's `own` groups would take a feeder from another change's group, which
// was committed after it and has yet to switch. The catalog is from before the reopening.
pub fn check_reopening(catalog: Catalog, own: [Group], others: [Group], today: Date) {
  waiting = yet_to_switch(catalog, others.filter(group => group.together.size >= 2), today)
  for feeder, commitment in yet_to_switch(catalog, own, today) {
    var part = feeder
    while catalog.parts[part].successor is some(next) {
      part = next.part
      if waiting.get(part) is some(other) and other.is_after(commitment) {
        fail Refusal.feeds_later_group(feed(catalog, feeder, part))
      }
    }
  }
}

// The old parts of those groups that are committed for today or later.
fn yet_to_switch(catalog: Catalog, groups: [Group], today: Date) -> Map<PartId, Commitment> {
  var found = Map<PartId, Commitment>()
  for group in groups {
    if group.committed is some(commitment) and commitment.changeover >= today {
      for substitution in group.together {
        found[catalog.id_of(substitution.old_part)] = commitment
      }
    }
  }

  found
}

fn day_of(catalog: Catalog, old_part: PartId) -> Date {
  catalog.changeover_of(old_part) else panic("every group has been given a day")
}

fn feed(catalog: Catalog, feeder: PartId, fed: PartId) -> Feed {
  Feed {
    part: catalog.parts[feeder].number,
    day: day_of(catalog, feeder),
    fed: catalog.parts[fed].number,
    group_day: day_of(catalog, fed),
  }
}
