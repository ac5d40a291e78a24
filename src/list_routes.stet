// The routes for parts lists.
import error
import json { Json }
import time { Date }
import server/http { Request, Response, SignedIn }
import server/verbs { Verbs }
import ./access { Engineer }
import ./catalog { Catalog, PartId }
import ./dated_lists { DatedList }
import ./meaning { holds_between }
import ./parts { Line, Lines, PartNumber }
import ./timeline { Timeline }
import ./refusals { Refusal }
import ./saving
import ./state { database, State }

pub fn add_routes(edit router: http.Router<Text>) {
  // allow(mass-assignment): the engineer is meant to set all of a line.
  router.with(saving.large_request, group => group.write("POST /lists", upload))
  router.read("GET /lists/:assembly*", show)
  router.read("GET /lists/:assembly*/versions", show_versions)
}

data NewList is Json { assembly: PartNumber, lines: Lines }

type NewLists = List<NewList>
  where 1 <= it.size <= 5_000 and parts.are_distinct(it.map(list => list.assembly)),
    "must have 1 to 5,000 lists, each for a different assembly"

// The lists come into force on `from`, which is today unless it's given.
data Upload is Json { from: Date?, lists: NewLists }

fn upload(engineer: Engineer, request: Request, body: Upload) -> Response {
  saving.save(request, engineer.caller, (state, today) => {
    from = body.from else today
    if from < today { fail Refusal.day_has_passed(from) }
    lists = body.lists.map(list => (list.assembly, revised(state, list, from, today)))
    check_first_lists(state, body.lists, from, today)
    :lists(lists)
  })
}

// A first list also counts for the days before `from`, so its part mustn't be in use on them.
fn check_first_lists(state: State, lists: [NewList], from: Date, today: Date) {
  claim fails == any list in lists {
    state.lists.row(list.assembly) is none
      and state.catalog().find(list.assembly) is some(part)
      and any assembly: Int { holds_between(state.catalog(), assembly, part, today, from) }
  }

  first = lists.map(list => list.assembly).filter(assembly => not state.lists.has(assembly))
  if from == today or first.is_empty() { return }

  catalog = state.catalog()
  wanted = Set.of(first.filter_map(assembly => catalog.find(assembly)))
  if catalog.find_use(wanted, today, from) is some((assembly, part)) {
    fail Refusal.used_before_from(catalog.parts[part].number, catalog.parts[assembly].number, from)
  }
}

// A new assembly's first list is also in force before `from`, so that no day is without one.
fn revised(state: State, list: NewList, from: Date, today: Date) -> Timeline<Lines> {
  // A list for a later day gets a version that begins on that day.
  claim if succeeds and from > today {
    any version in result.versions { version.from == from and version.value == list.lines }
  }

  // Only an upload for its own day replaces a version.
  claim if succeeds and state.lists.row(list.assembly) is some(before) {
    every version in before.versions {
      version.from == from or result.versions.any(kept => identical(kept, version))
    }
  }

  // A list for today changes nothing if it has today's lines. Any other is put in force.
  claim if succeeds {
    if from == today
        and state.lists.row(list.assembly) is some(before)
        and every line: Line { before.on(today).has(line) == list.lines.has(line) } {
      identical(result, before)
    } else {
      result.on(from) == list.lines
    }
  }

  var versions = state.lists.get(list.assembly) else {
    if not fits_in_url(list.assembly) { fail Refusal.unusable_number(list.assembly) }
    Timeline.new(list.lines)
  }

  // A nightly upload of every list would soon fill the quota, if each made a version.
  if from == today and Set.of(versions.on(today)) == Set.of(list.lines) { return versions }
  versions.revise(from, list.lines)
  versions
}

const separators = ascii_set(`/\;`)

// The server refuses a path that has "." or ".." as a segment, even if it's escaped.
fn fits_in_url(number: Str) -> Bool {
  not number.split_in(separators).any(piece => piece is "." | "..")
}

// A catalog in which only this assembly has its list. It fails with 404 if there's no such
// assembly.
fn catalog_for(state: State, assembly: Str) -> (Catalog, PartId) {
  claim if succeeds {
    state.has_changeovers_of(result.0)
      and result.0.find(assembly) == result.1
      and PartNumber.of(assembly) is some(number)
      and state.lists.row(number) is some(versions)
      and result.0.has_list(assembly, versions)
  }

  number = error.found(PartNumber.of(assembly))
  versions = error.found(state.lists.get(number))
  var catalog = state.changeovers()
  id = catalog.add_list(number, versions)
  (catalog, id)
}

fn list_on(catalog: Catalog, assembly: PartId, day: Date) -> DatedList {
  list = dated_lists.in_force(catalog, assembly, day) catch _ {
    panic("the audit has followed every line")
  }

  list else panic("the assembly has a list")
}

data OnDay is http.Query { on: Date? }

fn show(
  _: SignedIn<Text>,
  request: Request,
  assembly: http.WithSlashes,
  query: OnDay,
) -> DatedList {
  day = query.on else time.date(Clock.now())
  database.read(request, state => {
    (catalog, id) = catalog_for(state, assembly.text)
    list_on(catalog, id, day)
  })
}

const versions_per_page = 50

data VersionsFrom is http.Query { from: Date = timeline.beginning }

// `next` is the `from` that asks for the following page.
data VersionsPage { versions: List<DatedList>, next: Date? }
VersionsPage is Json { writes_null = true }

fn show_versions(
  _: SignedIn<Text>,
  request: Request,
  assembly: http.WithSlashes,
  query: VersionsFrom,
) -> VersionsPage {
  database.read(request, state => {
    (catalog, id) = catalog_for(state, assembly.text)
    var page = VersionsPage { versions: [], next: query.from }
    while page.next is some(day) and page.versions.size < versions_per_page {
      list = list_on(catalog, id, day)
      page.next = list.until
      page.versions.push(list)
    }

    page
  })
}
