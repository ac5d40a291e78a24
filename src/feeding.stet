// A substitution feeds a group of two or more if its new part is one of that group's old parts, or
// becomes one through further replacements. If the group switched first, a list could get the rest
// of the group without that part.
import time { Date }
import ./catalog { Catalog, GroupId, PartId }
import ./refusals { Feed, Refusal }

// Fails if a group switches before a substitution that feeds it, unless that's so among the
// committed groups alone. Those are the first `committed` of the catalog's.
pub fn check_proposal(catalog: Catalog, committed: Size) {
  divisible = groups_of_several(catalog)
  for part in 0..catalog.parts.size { check_feeder(catalog, part, committed, divisible) }
}

fn groups_of_several(catalog: Catalog) -> Set<GroupId> {
  var seen = Set<GroupId>(), several = Set<GroupId>()
  for part in catalog.parts {
    group = (part.successor else continue).group
    if not seen.add(group) { several.add(group) }
  }

  several
}

// Follows a part through its replacements, to each group that it feeds.
fn check_feeder(catalog: Catalog, feeder: PartId, committed: Size, divisible: Set<GroupId>) {
  first = catalog.parts[feeder].successor else return
  day = day_of(catalog, feeder)
  var part = first.part, is_committed = first.group < committed, already_split = Set<GroupId>()
  while catalog.parts[part].successor is some(next) {
    is_earlier = day_of(catalog, part) < day

    // This part's own check finds any new split from here on. So a long chain isn't followed to its
    // end from each of its parts.
    if is_committed and not is_earlier { return }

    is_committed = is_committed and next.group < committed
    if is_earlier and divisible.has(next.group) and not already_split.has(next.group) {
      if not is_committed { fail Refusal.splits_group(feed(catalog, feeder, part)) }
      already_split.add(next.group)
    }

    part = next.part
  }
}

fn day_of(catalog: Catalog, old_part: PartId) -> Date {
  catalog.changeover_of(old_part) else panic("every group has been given a day")
}

fn feed(catalog: Catalog, feeder: PartId, fed: PartId) -> Feed {
  Feed {
    part: catalog.parts[feeder].number,
    day: day_of(catalog, feeder),
    fed: catalog.parts[fed].number,
    group_day: day_of(catalog, fed),
  }
}
