// The routes for parts lists.
import error
import json { Json }
import time { Date }
import server/http { Request, Response, SignedIn }
import server/verbs { Verbs }
import ./access { Engineer }
import ./catalog { Catalog, PartId }
import ./dated_lists { DatedList }
import ./parts { PartNumber }
import ./saving
import ./state { database, State }
import ./timeline
import ./uploads { Upload }

pub fn add_routes(edit router: http.Router<Text>) {
  // allow(mass-assignment): the engineer is meant to set all of a line.
  router.with(saving.large_request, group => group.write("POST /lists", upload))
  router.read("GET /lists/:assembly*", show)
  router.read("GET /lists/:assembly*/versions", show_versions)
}

fn upload(engineer: Engineer, request: Request, body: Upload) -> Response {
  saving.save(request, engineer.caller, (state, today) => {
    uploads.lists_update(state, body, today)
  })
}

// A catalog in which only this assembly has its list. It fails with 404 if there's no such
// assembly.
fn catalog_for(state: State, assembly: Str) -> (Catalog, PartId) {
  claim if succeeds {
    state.has_changeovers_of(result.0)
      and result.0.find(assembly) == result.1
      and PartNumber.of(assembly) is some(number)
      and state.lists.row(number) is some(versions)
      and result.0.has_list(assembly, versions)
  }

  number = error.found(PartNumber.of(assembly))
  versions = error.found(state.lists.get(number))
  var catalog = state.changeovers()
  id = catalog.add_list(number, versions)
  (catalog, id)
}

fn list_on(catalog: Catalog, assembly: PartId, day: Date) -> DatedList {
  list = dated_lists.in_force(catalog, assembly, day) catch _ {
    panic("the audit has followed every line")
  }

  list else panic("the assembly has a list")
}

data OnDay is http.Query { on: Date? }

fn show(
  _: SignedIn<Text>,
  request: Request,
  assembly: http.WithSlashes,
  query: OnDay,
) -> DatedList {
  day = query.on else time.date(Clock.now())
  database.read(request, state => {
    (catalog, id) = catalog_for(state, assembly.text)
    list_on(catalog, id, day)
  })
}

const versions_per_page = 50

data VersionsFrom is http.Query { from: Date = timeline.beginning }

// `next` is the `from` that asks for the following page.
data VersionsPage { versions: List<DatedList>, next: Date? }
VersionsPage is Json { writes_null = true }

fn show_versions(
  _: SignedIn<Text>,
  request: Request,
  assembly: http.WithSlashes,
  query: VersionsFrom,
) -> VersionsPage {
  database.read(request, state => {
    (catalog, id) = catalog_for(state, assembly.text)
    var page = VersionsPage { versions: [], next: query.from }
    while page.next is some(day) and page.versions.size < versions_per_page {
      list = list_on(catalog, id, day)
      page.next = list.until
      page.versions.push(list)
    }

    page
  })
}
