// All of the parts lists and changeovers, with parts numbered from 0 so that a plan can be expanded
// through them quickly. It's built from the stored rows when it's needed, and never saved.
//
// A changeover isn't copied into the lists that it affects. Each list is read through the
// changeovers whose day has come, so no list can miss one, even if it's written later.
part proofs/catalog

import time { Date }
import ./meaning { has_switched, holds, holds_between, part_after, part_on }
import ./parts { Line, Lines, PartNumber, Quantity }
import ./reading { Reading }
import ./refusals { Refusal }
import ./substitutions { Ratio, Substitution }
import ./timeline { Timeline }

// Positions in one Catalog.
pub type PartId = Size
pub type GroupId = Size

pub data Use { part: PartId, quantity: Quantity }

// What replaces an old part. The day is its group's, so it can't differ from the others in that
// group.
pub data Successor { part: PartId, ratio: Ratio, group: GroupId }

// A part that has no list is bought. `list` is as the engineers wrote it, before any changeover.
pub data Part {
  number: PartNumber,
  list: Timeline<List<Use>>? = none,
  successor: Successor? = none,
}

pub type Catalog {
  pub readonly parts: List<Part> = [],
  // Each group's changeover day, or none while it's still being chosen.
  pub readonly changeovers: List<Date?> = [],
  ids: Map<PartNumber, PartId> = Map(),
}
  // Each part number has one position.
  claim every id, part in @parts { @ids.get(part.number) == id }
  claim every number, id in @ids { id < @parts.size and @parts[id].number == number }
  claim every part in @parts {
    if part.successor is some(successor) {
      successor.part < @parts.size and successor.group < @changeovers.size
    }
  }

pub fn Catalog.new() -> Catalog { Catalog {} }

pub fn Catalog.find(self, number: Str) -> PartId? { @ids.get(number) }

// This is for a part that the caller has added.
pub fn Catalog.id_of(self, number: Str) -> PartId {
  @find(number) else panic("the part was added to the catalog")
}

fn Catalog.find_or_add(edit self, number: PartNumber) -> PartId {
  claim @only_adds_parts(old self) and @find(number) == result

  if @find(number) is some(id) { return id }
  @ids[number] = @parts.size
  @parts.push(Part { number })
  @parts.size - 1
}

// Whether an assembly has just these versions of its list.
pub spec fn Catalog.has_list(self, assembly: Str, versions: Timeline<Lines>) -> Bool {
  @find(assembly) is some(id)
    and @parts[id].list is some(list)
    and list.versions.size == versions.versions.size
    and every at, version in versions.versions {
      list.versions[at].from == version.from
        and @are_uses_of(list.versions[at].value, version.value)
    }
}

pub spec fn Catalog.is_assembly(self, number: Str) -> Bool {
  @find(number) is some(id) and @parts[id].list is not none
}

// Whether this substitution is made on this day.
pub spec fn Catalog.has_substitution(self, substitution: Substitution, day: Date?) -> Bool {
  @find(substitution.old_part) is some(id)
    and @parts[id].successor is some(successor)
    and @parts[successor.part].number == substitution.new_part
    and successor.ratio == substitution.ratio
    and @changeovers[successor.group] == day
}

pub spec fn Catalog.is_old(self, number: Str) -> Bool {
  @find(number) is some(id) and @parts[id].successor is not none
}

// Whether this has every substitution that an earlier catalog had.
pub spec fn Catalog.keeps_substitutions_of(self, earlier: Catalog) -> Bool {
  every substitution: Substitution {
    every day: Date? {
      if earlier.has_substitution(substitution, day) { @has_substitution(substitution, day) }
    }
  }
}

pub fn Catalog.add_list(edit self, assembly: PartNumber, versions: Timeline<Lines>) -> PartId {
  claim @find(assembly) == result and @has_list(assembly, versions)

  // Nothing else changes.
  claim every other: PartNumber {
    every list: Timeline<Lines> {
      if other != assembly and (old self).has_list(other, list) { @has_list(other, list) }
    }
  }

  claim every other: PartNumber {
    @is_assembly(other) == (other == assembly or (old self).is_assembly(other))
      and @is_old(other) == (old self).is_old(other)
  }

  claim @keeps_substitutions_of(old self)

  id = @find_or_add(assembly)
  var lists = List<List<Use>>()
  for done, version in versions.versions {
    invariant @only_adds_parts(old self) and @find(assembly) == id and lists.size == done
    invariant every i in 0..done { @are_uses_of(lists[i], versions.versions[i].value) }

    lists.push(@uses_of(version.value))
  }

  @parts[id].list = versions.with_values(lists)
  id
}

fn Catalog.uses_of(edit self, lines: [Line]) -> List<Use> {
  claim @only_adds_parts(old self) and @are_uses_of(result, lines)

  var uses = List<Use>()
  for done, line in lines {
    invariant @only_adds_parts(old self) and @are_uses_of(uses, lines[..done])

    uses.push(Use { part: @find_or_add(line.part), quantity: line.quantity })
  }

  uses
}

// Adds substitutions that must change together, as the last group.
pub fn Catalog.add_group(edit self, together: [Substitution], changeover: Date?) {
  claim if succeeds {
    every substitution in together {
      @group_replacing(substitution.old_part) == (old @changeovers).size
    }
  }

  claim if succeeds { @changeovers == old @changeovers + [changeover] }

  claim if succeeds {
    every substitution in together { @has_substitution(substitution, changeover) }
  }

  // Nothing else changes.
  claim if succeeds { @keeps_substitutions_of(old self) }
  claim every other: PartNumber {
    if succeeds {
      @is_assembly(other) == (old self).is_assembly(other)
        and @is_old(other) == ((old self).is_old(other) or together.any(it => it.old_part == other))
    }
  }

  group = @changeovers.size
  @changeovers.push(changeover)
  for at, substitution in together {
    invariant every done in together[..at] { @group_replacing(done.old_part) == group }
    invariant every i in 0..at { @has_substitution(together[i], changeover) }
    invariant @keeps_substitutions_of(old self)
    invariant every other: PartNumber {
      @is_assembly(other) == (old self).is_assembly(other)
        and @is_old(other)
          == ((old self).is_old(other) or together[..at].any(it => it.old_part == other))
    }

    (from, to) = (@find_or_add(substitution.old_part), @find_or_add(substitution.new_part))
    if @parts[from].successor is some(earlier) {
      fail Refusal.already_replaced(substitution.old_part, @parts[earlier.part].number)
    }

    if @last_successor(to) == from { fail Refusal.replaces_itself(substitution.old_part) }
    @parts[from].successor = Successor { part: to, ratio: substitution.ratio, group }
  }
}

pub spec fn Catalog.has_parts_of(self, other: Catalog) -> Bool {
  identical(@parts, other.parts) and identical(@ids, other.ids)
}

pub fn Catalog.set_changeover(edit self, group: GroupId, day: Date) { @changeovers[group] = day }

fn Catalog.last_successor(self, part: PartId) -> PartId {
  var last = part
  while @parts[last].successor is some(successor) { last = successor.part }

  last
}

pub fn Catalog.changeover_of(self, part: PartId) -> Date? {
  @changeovers[(try @parts[part].successor).group]
}

// Whether this is an old part whose day is still being chosen.
pub fn Catalog.is_waiting(self, part: PartId) -> Bool {
  @parts[part].successor is not none and @changeover_of(part) is none
}

// What has replaced a part by this day.
pub fn Catalog.successor_on(self, part: PartId, day: Date) -> Successor? {
  if @changeover_of(part) is some(changeover) and changeover <= day {
    @parts[part].successor
  } else {
    none
  }
}

// The part that a line has come to name by this day. This is for the search for loops, which needs
// no quantities. Lists and builds go through `Reading.add`.
fn Catalog.follow(self, line: Use, day: Date) -> PartId {
  // No line keeps an old part from its changeover on, and none loses it any sooner.
  claim not has_switched(self, result, day)
  claim if not has_switched(self, line.part, day) { result == line.part }
  claim result == part_on(self, line, day)

  var part = line.part
  for steps in 0..@parts.size {
    invariant part_after(self, part, day, @parts.size - steps) == part_on(self, line, day)

    part = (@successor_on(part, day) else return part).part
  }

  panic("no part replaces itself")
}

// What goes into a part on a day, which is nothing if it's bought. A part may come twice.
pub fn Catalog.uses_on(self, part: PartId, day: Date) -> List<PartId> {
  claim every inner: PartId { holds(self, part, inner, day) == result.has(inner) }

  list = @parts[part].list else return []
  list.on(day).map(line => @follow(line, day))
}

// Looks for one of these parts in the lists of the days from `first` until just before `until`.
// Returns an assembly, and the part that goes into it.
pub fn Catalog.find_use(self, wanted: Set<PartId>, first: Date, until: Date) -> (PartId, PartId)? {
  claim if result is some((assembly, used)) {
    wanted.has(used) and holds_between(self, assembly, used, first, until)
  } else {
    every assembly: Int {
      every used in wanted { not holds_between(self, assembly, used, first, until) }
    }
  }

  for assembly, part in @parts {
    invariant every done in 0..assembly {
      every used in wanted { not holds_between(self, done, used, first, until) }
    }

    list = part.list else continue
    for at, version in list.versions {
      invariant every day: Date {
        if first <= day < until and list.position_on(day) < at {
          every used in wanted { not holds(self, assembly, used, day) }
        }
      }

      start = if version.from > first { version.from } else { first }
      end = if list.end_of(at) is some(next) and next < until { next } else { until }
      for done, line in version.value {
        invariant every i in 0..done {
          every used in wanted { not @names_between(version.value[i], used, start, end) }
        }

        if @find_named(line, wanted, start, end) is some(used) { return (assembly, used) }
      }
    }
  }

  none
}

// One of these parts that a line names on some day from `start` until just before `end`.
fn Catalog.find_named(self, line: Use, wanted: Set<PartId>, start: Date, end: Date) -> PartId? {
  claim if result is some(used) {
    wanted.has(used) and @names_between(line, used, start, end)
  } else {
    every used in wanted { not @names_between(line, used, start, end) }
  }

  var part = line.part, since = start
  for steps in 0..@parts.size {
    invariant since >= start and every day: Date {
      if day >= since {
        part_after(self, part, day, @parts.size - steps) == part_on(self, line, day)
      } else if day >= start {
        every used in wanted { part_on(self, line, day) != used }
      }
    }

    if since >= end { return none }
    if wanted.has(part) and @successor_on(part, since) is none { return part }
    successor = try @parts[part].successor
    changeover = try @changeovers[successor.group]
    if changeover > since { since = changeover }
    part = successor.part
  }

  panic("no part replaces itself")
}

// For each old part, the assemblies whose lists would have it on or after its changeover. This
// follows every line as far as it ever goes, so it fails if any version has too large a quantity.
pub fn Catalog.affected_assemblies(self) -> Map<PartId, Set<PartId>> {
  var affected = Map<PartId, Set<PartId>>()
  for assembly, part in @parts {
    list = part.list else continue
    for at, version in list.versions {
      last_day = list.last_day_of(at)
      for line in version.value {
        // A line adds the most when it's read alone, so if this passes, it does on every day.
        var alone = Reading(self)
        _ = alone.add(self, proof_only([]), line, last_day, replaced => {
          _ = affected.get_or_insert(replaced.part, Set()).add(assembly)
        })
      }
    }
  }

  affected
}
