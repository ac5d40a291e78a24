// The routes for changes.
import error
import json { Json }
import time
import server/http { Created, Reply, Request, Response, SignedIn }
import server/verbs { Verbs }
import ./access { Engineer, PurchasingManager }
import ./change_control { NewChange, Reviewed }
import ./changes { Change, Group, Status }
import ./parts { PartNumber }
import ./refusals { Refusal }
import ./saving
import ./state { database }

pub fn add_routes(edit router: http.Router<Text>) {
  router.read("GET /changes", list)
  router.read("GET /changes/:id", show)
  router.write("DELETE /changes/:id", discard)
  router.with(saving.large_request, group => {
    // allow(mass-assignment): the engineer is meant to set all of a substitution.
    group.write("POST /changes", stage)
    group.read("GET /changes/:id/proposal", show_proposal)
    group.write("POST /changes/:id/commit", commit)
    group.write("POST /changes/:id/reopen", reopen)
  })
}

data ChangeView {
  id: Text,
  title: Text,
  status: Status,
  staged_by: Text,
  staged_at: Moment,
  groups: List<Group>,
}

ChangeView is Json { writes_null = true }

fn view(id: Str, change: Change) -> ChangeView {
  Change { title, staged_by, staged_at, groups } = change
  ChangeView { id, title, status: change.status(), staged_by, staged_at, groups }
}

fn stage(engineer: Engineer, request: Request, new: NewChange) -> Response {
  database.write(request, engineer.caller, (state, tx) => {
    id = tx.new_id()
    groups = new.groups.map(group => Group { together: group.together })
    change = Change { title: new.title, staged_by: tx.user_id, staged_at: tx.now, groups }
    {
      change_control.check_staging(state, change, time.date(tx.now))
      state.stage(id, change)
    } catch refusal {
      return refusal.response()
    }

    Created(view(id, change)).respond()
  })
}

data ChangeSummary is Json { id: Text, title: Text, status: Status }

data ChangesPage { changes: List<ChangeSummary>, next: Text? }
ChangesPage is Json { writes_null = true }

// `old_part` finds the change to reopen, when a write is refused for want of that part.
data Wanted is http.Query { from: Text = "", old_part: PartNumber? }

const changes_per_page = 100

fn list(_: SignedIn<Text>, request: Request, query: Wanted) -> ChangesPage {
  database.read(request, state => {
    page = state.changes.all().reversed().page(query.from, changes_per_page, (id, change) => {
      if query.old_part is some(part) and not change.replaces(part) { return none }
      ChangeSummary { id, title: change.title, status: change.status() }
    })

    ChangesPage { changes: page.items, next: page.next }
  })
}

fn show(_: SignedIn<Text>, request: Request, id: Str) -> ChangeView {
  database.read(request, state => view(id, error.found(state.changes.get(id))))
}

fn show_proposal(_: SignedIn<Text>, request: Request, id: Str) -> Response {
  today = time.date(Clock.now())
  database.read(request, state => {
    proposal = change_control.proposal_for(state, id, today) catch refusal {
      return refusal.response()
    }

    http.json_of(200, proposal)
  })
}

fn commit(manager: PurchasingManager, request: Request, id: Str, reviewed: Reviewed) -> Response {
  saving.save(request, manager.caller, (state, today) => {
    change_control.reviewed_commit(state, id, reviewed, today)
  })
}

fn reopen(manager: PurchasingManager, request: Request, id: Str) -> Response {
  saving.save(request, manager.caller, (state, today) => {
    change_control.reopening(state, id, today)
  })
}

fn discard(engineer: Engineer, request: Request, id: Str) -> Response {
  database.write(request, engineer.caller, (state, _) => {
    state.discard(id) catch Refusal(refusal) { return refusal.response() }
    http.empty(204)
  })
}
