// The routes for changes.
import error
import json { Json }
import time { Date }
import server/http { Created, Reply, Request, Response, SignedIn }
import server/verbs { Verbs }
import ./access { Engineer, PurchasingManager }
import ./changes { Change, Group, Status, Title, Together }
import ./parts { PartNumber }
import ./proposals { Proposal }
import ./refusals { Refusal }
import ./saving
import ./state { database, State, Update }

pub fn add_routes(edit router: http.Router<Text>) {
  router.read("GET /changes", list)
  router.read("GET /changes/:id", show)
  router.write("DELETE /changes/:id", discard)
  router.with(saving.large_request, group => {
    // allow(mass-assignment): the engineer is meant to set all of a substitution.
    group.write("POST /changes", stage)
    group.read("GET /changes/:id/proposal", show_proposal)
    group.write("POST /changes/:id/commit", commit)
    group.write("POST /changes/:id/reopen", reopen)
  })
}

data ChangeView {
  id: Text,
  title: Text,
  status: Status,
  staged_by: Text,
  staged_at: Moment,
  groups: List<Group>,
}

ChangeView is Json { writes_null = true }

fn view(id: Str, change: Change) -> ChangeView {
  Change { title, staged_by, staged_at, groups } = change
  ChangeView { id, title, status: change.status(), staged_by, staged_at, groups }
}

data NewGroup is Json { together: Together }

type NewGroups = List<NewGroup>
  where are_valid(it),
    "must have 1 to 1,000 substitutions in all, in which each old part is named only once"

fn are_valid(groups: [NewGroup]) -> Bool {
  all = groups.flat_map(group => group.together)
  1 <= all.size <= 1_000 and changes.is_unambiguous(all)
}

data NewChange is Json { title: Title, groups: NewGroups }

fn stage(engineer: Engineer, request: Request, new: NewChange) -> Response {
  database.write(request, engineer.caller, (state, tx) => {
    id = tx.new_id()
    groups = new.groups.map(group => Group { together: group.together })
    change = Change { title: new.title, staged_by: tx.user_id, staged_at: tx.now, groups }
    {
      today = time.date(tx.now)
      change.check_named_days(today)
      check_old_parts(state, change, today)
      state.stage(id, change)
    } catch refusal {
      return refusal.response()
    }

    Created(view(id, change)).respond()
  })
}

// A mistyped old part would change nothing, and leave the rest of its group to switch without it.
fn check_old_parts(state: State, change: Change, today: Date) {
  var catalog = state.catalog()
  for group in change.groups { _ = catalog.add_group(group.together, today) }

  affected = catalog.affected_assemblies()
  for substitution in change.substitutions() {
    if not affected.has(catalog.id_of(substitution.old_part)) {
      fail Refusal.not_used(substitution.old_part)
    }
  }
}

data ChangeSummary is Json { id: Text, title: Text, status: Status }

data ChangesPage { changes: List<ChangeSummary>, next: Text? }
ChangesPage is Json { writes_null = true }

// `old_part` finds the change to reopen, when a write is refused for want of that part.
data Wanted is http.Query { from: Text = "", old_part: PartNumber? }

const changes_per_page = 100

fn list(_: SignedIn<Text>, request: Request, query: Wanted) -> ChangesPage {
  database.read(request, state => {
    page = state.changes.all().reversed().page(query.from, changes_per_page, (id, change) => {
      if query.old_part is some(part) and not change.replaces(part) { return none }
      ChangeSummary { id, title: change.title, status: change.status() }
    })

    ChangesPage { changes: page.items, next: page.next }
  })
}

fn show(_: SignedIn<Text>, request: Request, id: Str) -> ChangeView {
  database.read(request, state => view(id, error.found(state.changes.get(id))))
}

fn find(state: State, id: Str) -> Change { state.changes.get(id) else fail Refusal.no_such_change }

fn proposal_for(state: State, id: Str, today: Date) -> Proposal {
  proposals.propose(id, find(state, id), state.catalog(), state.plan(), today)
}

fn show_proposal(_: SignedIn<Text>, request: Request, id: Str) -> Response {
  today = time.date(Clock.now())
  database.read(request, state => {
    http.json_of(200, proposal_for(state, id, today)) catch Refusal(refusal) { refusal.response() }
  })
}

data Reviewed is Json { fingerprint: Text, accept_late: Bool = false }

fn commit(manager: PurchasingManager, request: Request, id: Str, reviewed: Reviewed) -> Response {
  saving.save(request, manager.caller, (state, today) => {
    reviewed_commit(state, id, reviewed, today)
  })
}

// The proposal is worked out again, since the plan or the lists may have changed since the review.
fn reviewed_commit(state: State, id: Str, reviewed: Reviewed, today: Date) -> Update {
  // The days are those of the proposal that has this fingerprint.
  claim if succeeds {
    proposal_for(state, id, today) returns proposal
      and proposal.fingerprint == reviewed.fingerprint
      and result is :commit(committed, days)
      and committed == id
      and days == proposal.groups.map(group => group.changeover)
  }

  // A part that names its day is committed for no other.
  claim if succeeds and result is :commit(_, days) and state.changes.row(id) is some(change) {
    every at, group in change.groups {
      every substitution in group.together {
        if group.committed is none and substitution.switch_on is some(day) { days.get(at) == day }
      }
    }
  }

  // No purchase is late, unless the manager accepts that.
  claim if succeeds and not reviewed.accept_late {
    proposal_for(state, id, today) returns proposal
      and every purchase in proposal.purchases { purchase.late == 0 }
  }

  // Those two are enough, for a change that's still staged.
  claim if proposal_for(state, id, today) returns proposal
      and proposal.fingerprint == reviewed.fingerprint
      and (reviewed.accept_late or every purchase in proposal.purchases { purchase.late == 0 })
      and state.changes.row(id) is some(change)
      and change.groups.any(group => group.committed is none) {
    succeeds
  }

  if find(state, id).status() is :committed { fail Refusal.is_committed }
  proposal = proposal_for(state, id, today)
  if proposal.fingerprint != reviewed.fingerprint { fail Refusal.proposal_changed }
  if not reviewed.accept_late
      and proposal.purchases.first_where(purchase => purchase.late > 0) is some(first) {
    needed_by = first.needed_by else panic("a part that's late is short on some day")
    fail Refusal.arrives_late(first.part, first.late, needed_by)
  }

  :commit(id, proposal.groups.map(group => group.changeover))
}

fn reopen(manager: PurchasingManager, request: Request, id: Str) -> Response {
  saving.save(request, manager.caller, (state, today) => {
    if not find(state, id).can_reopen(today) { fail Refusal.nothing_to_reopen }
    :reopen(id)
  })
}

fn discard(engineer: Engineer, request: Request, id: Str) -> Response {
  database.write(request, engineer.caller, (state, _) => {
    state.discard(id) catch Refusal(refusal) { return refusal.response() }
    http.empty(204)
  })
}
