// What an upload of lists or of a plan writes, and what refuses it before the audit.
import json { Json }
import time { Date }
import ./meaning { holds_between }
import ./parts { Line, Lines, PartNumber }
import ./plans { Plan }
import ./refusals { Refusal }
import ./state { State, Update }
import ./timeline { Timeline }

pub data NewList is Json { assembly: PartNumber, lines: Lines }

pub type NewLists = List<NewList>
  where 1 <= it.size <= 5_000 and parts.are_distinct(it.map(list => list.assembly)),
    "must have 1 to 5,000 lists, each for a different assembly"

// The lists come into force on `from`, which is today unless it's given.
pub data Upload is Json { from: Date?, lists: NewLists }

// The refusals come in the order of these checks, whichever of the lists each is about.
pub fn lists_update(state: State, upload: Upload, today: Date) -> Update {
  from = upload.from else today
  if from < today { fail Refusal.day_has_passed(from) }
  check_new_numbers(state, upload.lists)
  check_first_lists(state, upload.lists, from, today)
  :lists(upload.lists.map(list => (list.assembly, revised(state, list, from, today))))
}

// A new assembly needs a number by which a URL can ask for its list.
fn check_new_numbers(state: State, lists: [NewList]) {
  for list in lists {
    if not state.lists.has(list.assembly) and not fits_in_url(list.assembly) {
      fail Refusal.unusable_number(list.assembly)
    }
  }
}

const separators = ascii_set(`/\;`)

// The server refuses a path that has "." or ".." as a segment, even if it's escaped.
fn fits_in_url(number: Str) -> Bool {
  not number.split_in(separators).any(piece => piece is "." | "..")
}

// A first list also counts for the days before `from`, so its part mustn't be in use on them.
fn check_first_lists(state: State, lists: [NewList], from: Date, today: Date) {
  claim fails == any list in lists {
    state.lists.row(list.assembly) is none
      and state.catalog().find(list.assembly) is some(part)
      and any assembly: Int { holds_between(state.catalog(), assembly, part, today, from) }
  }

  first = lists.map(list => list.assembly).filter(assembly => not state.lists.has(assembly))
  if from == today or first.is_empty() { return }

  catalog = state.catalog()
  wanted = Set.of(first.filter_map(assembly => catalog.find(assembly)))
  if catalog.find_use(wanted, today, from) is some((assembly, part)) {
    fail Refusal.used_before_from(catalog.parts[part].number, catalog.parts[assembly].number, from)
  }
}

// A new assembly's first list is also in force before `from`, so that no day is without one.
fn revised(state: State, list: NewList, from: Date, today: Date) -> Timeline<Lines> {
  // A list for a later day gets a version that begins on that day.
  claim if from > today {
    any version in result.versions { version.from == from and version.value == list.lines }
  }

  // Only an upload for its own day replaces a version.
  claim if state.lists.row(list.assembly) is some(before) {
    every version in before.versions {
      version.from == from or result.versions.any(kept => identical(kept, version))
    }
  }

  // A list for today changes nothing if it has today's lines. Any other is put in force.
  claim if from == today
      and state.lists.row(list.assembly) is some(before)
      and every line: Line { before.on(today).has(line) == list.lines.has(line) } {
    identical(result, before)
  } else {
    result.on(from) == list.lines
  }

  var versions = state.lists.get(list.assembly) else Timeline.new(list.lines)

  // A nightly upload of every list would soon fill the quota, if each made a version.
  if from == today and Set.of(versions.on(today)) == Set.of(list.lines) { return versions }
  versions.revise(from, list.lines)
  versions
}

pub fn plan_update(state: State, plan: Plan) -> Update {
  if plan.builds.first_where(build => not state.lists.has(build.assembly)) is some(build) {
    fail Refusal.no_list(build.assembly)
  }

  :plan(plan)
}
