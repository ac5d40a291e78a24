// What may be staged, committed or reopened. A commit or a reopening is then audited too.
import json { Json }
import time { Date }
import ./changes { Change, Title, Together }
import ./proposals { Proposal }
import ./refusals { Refusal }
import ./state { State, Update }

pub data NewGroup is Json { together: Together }

pub type NewGroups = List<NewGroup>
  where are_valid(it),
    "must have 1 to 1,000 substitutions in all, in which each old part is named only once"

fn are_valid(groups: [NewGroup]) -> Bool {
  all = groups.flat_map(group => group.together)
  1 <= all.size <= 1_000 and changes.is_unambiguous(all)
}

pub data NewChange is Json { title: Title, groups: NewGroups }

// This looks at neither the plan nor loops, so a change that's staged may yet have no proposal.
pub fn check_staging(state: State, change: Change, today: Date) {
  change.check_named_days(today)
  check_old_parts(state, change, today)
}

// A mistyped old part would change nothing, and leave the rest of its group to switch without it.
fn check_old_parts(state: State, change: Change, today: Date) {
  var catalog = state.catalog()
  for group in change.groups { catalog.add_group(group.together, today) }

  affected = catalog.affected_assemblies()
  for substitution in change.substitutions() {
    if not affected.has(catalog.id_of(substitution.old_part)) {
      fail Refusal.not_used(substitution.old_part)
    }
  }
}

fn find(state: State, id: Str) -> Change { state.changes.get(id) else fail Refusal.no_such_change }

pub fn proposal_for(state: State, id: Str, today: Date) -> Proposal {
  proposals.propose(id, find(state, id), state.catalog(), state.plan(), today)
}

pub data Reviewed is Json { fingerprint: Text, accept_late: Bool = false }

// The proposal is worked out again, since the plan or the lists may have changed since the review.
pub fn reviewed_commit(state: State, id: Str, reviewed: Reviewed, today: Date) -> Update {
  // The days are those of the proposal that has this fingerprint.
  claim if succeeds {
    proposal_for(state, id, today) returns proposal
      and proposal.fingerprint == reviewed.fingerprint
      and result is :commit(committed, days)
      and committed == id
      and days == proposal.groups.map(group => group.changeover)
  }

  // A part that names its day is committed for no other.
  claim if succeeds and result is :commit(_, days) and state.changes.row(id) is some(change) {
    every at, group in change.groups {
      every substitution in group.together {
        if group.committed is none and substitution.switch_on is some(day) { days.get(at) == day }
      }
    }
  }

  // No purchase is late, unless the manager accepts that.
  claim if succeeds and not reviewed.accept_late {
    proposal_for(state, id, today) returns proposal
      and every purchase in proposal.purchases { purchase.late == 0 }
  }

  // Those two are enough, for a change that's still staged.
  claim if proposal_for(state, id, today) returns proposal
      and proposal.fingerprint == reviewed.fingerprint
      and (reviewed.accept_late or every purchase in proposal.purchases { purchase.late == 0 })
      and state.changes.row(id) is some(change)
      and change.groups.any(group => group.committed is none) {
    succeeds
  }

  if find(state, id).status() is :committed { fail Refusal.is_committed }
  proposal = proposal_for(state, id, today)
  if proposal.fingerprint != reviewed.fingerprint { fail Refusal.proposal_changed }
  if not reviewed.accept_late
      and proposal.purchases.first_where(purchase => purchase.late > 0) is some(first) {
    needed_by = first.needed_by else panic("a part that's late is short on some day")
    fail Refusal.arrives_late(first.part, first.late, needed_by)
  }

  :commit(id, proposal.groups.map(group => group.changeover))
}

pub fn reopening(state: State, id: Str, today: Date) -> Update {
  if not find(state, id).can_reopen(today) { fail Refusal.nothing_to_reopen }
  :reopen(id)
}
