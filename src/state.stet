// The stored rows, and the rules that the store checks on every write. Everyone who can sign in
// works for the one manufacturer, and may read them all.
part state/catalogs, state/reopening, state/staging, state/verdicts

import error
import time { Date }
import server/saved_state { Tx }
import server/store
import ./access { Role }
import ./audit
import ./catalog { Catalog }
import ./changes { Change, Group }
import ./feeding
import ./meaning { relies_on }
import ./refusals { Refusal }
import ./parts { Lines, PartNumber }
import ./plans { Plan }
import ./timeline { Timeline }

// Other modules change these only through State's methods, so that no write can skip the audit.
pub type State {
  pub readonly lists: store.Table<PartNumber, Timeline<Lines>> = store.Table(),
  pub readonly changes: store.Table<Text, Change> = store.Table(),
  // This has one row at most. A plain field would be copied by every change.
  plans: store.Table<Text, Plan> = store.Table(),
  // Counts the writes to lists, the plan and changeovers, each of which could make any Verdict
  // wrong.
  revision: Int = 0,
}

pub State is store.Tables

pub const database = saved_state.Database<State>.new()

const plan_key = "current"

pub fn State.plan(self) -> Plan { @plans.get(plan_key) else plans.empty() }

pub State is saved_state.Stored {
  keeps_members = true

  // This runs after every change, whichever route made it. If a rule is broken, nothing is saved.
  fn rules(before: State, after: State, edit tx: Tx) {
    // A new table won't compile until it's listed here.
    State { lists, changes: change_rows, plans: plan_rows, revision } = after

    today = time.date(tx.now)
    is_past_kept = lists.all_changes(before.lists, (_, earlier, later) => match (earlier, later) {
      (_, none) => false
      (none, some(_)) => true
      (some(was), some(now)) => was.versions_before(today) == now.versions_before(today)
    })

    tx.guard_rule("an assembly keeps the lists of its past days", is_past_kept)

    by_engineer = lists.all_changes(before.lists, (_, _, _) => tx.role == Role.engineer.number)
    tx.guard_rule("only an engineer writes a list", by_engineer)

    by_manager =
      plan_rows.all_changes(before.plans, (_, _, _) => tx.role == Role.purchasing_manager.number)
    tx.guard_rule("only a purchasing manager writes the plan", by_manager)

    commits_by_manager = change_rows.all_changes(before.changes, (_, earlier, later) => {
      tx.role == Role.purchasing_manager.number
        or committed_groups(earlier) == committed_groups(later)
    })

    tx.guard_rule("only a purchasing manager commits or reopens", commits_by_manager)

    keeps_changeovers = change_rows.all_changes(before.changes, (_, earlier, later) => {
      committed_groups(earlier).filter(group => group.has_switched_before(today))
        == committed_groups(later).filter(group => group.has_switched_before(today))
    })

    tx.guard_rule("no changeover is put on a past day, or taken from one", keeps_changeovers)

    keeps_named_days = change_rows.all_changes(before.changes, (_, _, later) => {
      committed_groups(later).all(group => group.together.all(substitution => {
        substitution.switch_on is none or substitution.switch_on == group.committed?.changeover
      }))
    })

    tx.guard_rule("a part that names its day is committed for no other", keeps_named_days)

    // Otherwise a Verdict from before this write would still pass for current.
    is_counted = revision > before.revision
      or (revision == before.revision
        and lists.all_changes(before.lists, (_, _, _) => false)
        and plan_rows.all_changes(before.plans, (_, _, _) => false)
        and change_rows.all_changes(before.changes, (_, earlier, later) => {
          committed_groups(earlier) == committed_groups(later)
        }))

    kept_count =
      tx.keeps_rule("a write to a list, the plan or a changeover makes a new revision", is_counted)
    proved require kept_count
  }
}

fn committed_groups(change: Change?) -> List<Group> {
  (change else return []).groups.filter(group => group.committed is not none)
}
