// The stored data. Everyone who can sign in works for the one manufacturer, and may read all of it.
part state/reopening, state/verdicts

import error
import time { Date }
import server/saved_state { Tx }
import server/store
import ./access { Role }
import ./audit
import ./catalog { Catalog }
import ./changes { Change, Group }
import ./feeding
import ./meaning { relies_on }
import ./refusals { Refusal }
import ./parts { Lines, PartNumber }
import ./plans { Plan }
import ./timeline { Timeline }

// Other modules change these only through State's methods, so that no write can skip the audit.
pub type State {
  pub readonly lists: store.Table<PartNumber, Timeline<Lines>> = store.Table(),
  pub readonly changes: store.Table<Text, Change> = store.Table(),
  // This has one row at most. A plain field would be copied by every change.
  plans: store.Table<Text, Plan> = store.Table(),
  // Counts the writes to lists, the plan and changeovers, each of which could make any Verdict
  // wrong.
  revision: Int = 0,
}

pub State is store.Tables

pub const database = saved_state.Database<State>.new()

const plan_key = "current"

spec fn State.has_commitments_of(self, other: State) -> Bool {
  every id: Text {
    commitments(@changes.row(id)) == commitments(other.changes.row(id))
  }
}

const max_substitutions = 100_000

// A staged change affects no list, so this needs no audit.
pub fn State.stage(edit self, id: Str, take change: Change) {
  require change.groups.all(group => group.committed is none)
  claim @has_commitments_of(old self) and @changes.differs_only_at(old @changes, id)
  claim if succeeds { @changes.row(id) == change }
  claim @keeps_verdicts_of(old self, id)

  var count = change.substitutions().size
  for row in @changes.all() {
    count += row.value().groups.sum(group => group.together.size)
  }

  if count > max_substitutions { fail Refusal.over_quota(max_substitutions, "substitutions") }
  @changes.insert(id, change)
}

// Removes a change's staged groups. It still has committed ones if it was reopened after their day.
pub fn State.discard(edit self, id: Str) {
  claim @has_commitments_of(old self) and @changes.differs_only_at(old @changes, id)
  claim @keeps_verdicts_of(old self, id)
  claim if succeeds and @changes.row(id) is some(left) {
    left.groups.all(group => group.committed is not none)
  }

  // No commit that was judged before this can be saved after it.
  claim every verdict: Verdict {
    every now: Moment {
      if succeeds and verdict.writes(id) and (old self).is_current(verdict, now) {
        not @is_current(verdict, now)
      }
    }
  }

  claim if (old @changes).row(id) is some(was)
      and was.groups.all(group => group.committed is not none) {
    fails
  }

  var change = error.found(@changes.get(id))
  if change.status() is :committed { fail Refusal.is_committed }
  change.groups.retain(group => group.committed is not none)
  if change.groups.is_empty() { @changes.remove(id) } else { @changes.put(id, change) }
}

pub fn State.plan(self) -> Plan { @plans.get(plan_key) else plans.empty() }

// Whether a catalog has every committed substitution, on its group's day, and no others.
pub spec fn State.has_changeovers_of(self, catalog: Catalog) -> Bool {
  (every id: Text {
    if @changes.row(id) is some(change) {
      every group in change.groups { group.is_in(catalog) }
    }
  })
    and every part: PartNumber {
      if catalog.is_old(part) { @has_replaced(part) }
    }
}

spec fn State.has_replaced(self, part: Str) -> Bool {
  any id: Text {
    @changes.row(id) is some(change) and any group in change.groups { group.has_replaced(part) }
  }
}

pub fn State.catalog(self) -> Catalog {
  claim @has_changeovers_of(result)

  // It has every stored list, as it was written, and no others.
  claim every assembly: PartNumber {
    if @lists.row(assembly) is some(versions) {
      result.has_list(assembly, versions)
    } else {
      not result.is_assembly(assembly)
    }
  }

  var catalog = @changeovers()
  for row in @lists.all() {
    invariant @has_changeovers_of(catalog)
    invariant every assembly: PartNumber {
      if @lists.row(assembly) is some(versions) {
        catalog.has_list(assembly, versions) or _rest.rows_left().has(assembly)
      } else {
        not catalog.is_assembly(assembly)
      }
    }

    _ = catalog.add_list(row.key(), row.value())
  }

  catalog
}

// A catalog with every committed group, and no lists yet.
pub fn State.changeovers(self) -> Catalog {
  claim @has_changeovers_of(result)
  claim every part: PartNumber { not result.is_assembly(part) }

  var catalog = Catalog()
  for row in @changes.all() {
    invariant every part: PartNumber {
      not catalog.is_assembly(part) and (if catalog.is_old(part) { @has_replaced(part) })
    }

    invariant every id: Text {
      if @changes.row(id) is some(change) {
        (every group in change.groups { group.is_in(catalog) }) or _rest.rows_left().has(id)
      }
    }

    prove @changes.row(row.key()) == row.value()
    add_committed(edit catalog, row.value().groups)
  }

  catalog
}

fn add_committed(edit catalog: Catalog, groups: [Group]) {
  claim catalog.keeps_substitutions_of(old catalog)
    and every group in groups { group.is_in(catalog) }
  claim every part: PartNumber {
    catalog.is_assembly(part) == (old catalog).is_assembly(part)
      and catalog.is_old(part)
        == ((old catalog).is_old(part) or any group in groups { group.has_replaced(part) })
  }

  for done, group in groups {
    invariant catalog.keeps_substitutions_of(old catalog)
      and every i in 0..done { groups[i].is_in(catalog) }
    invariant every part: PartNumber {
      catalog.is_assembly(part) == (old catalog).is_assembly(part)
        and catalog.is_old(part)
          == ((old catalog).is_old(part) or any i in 0..done { groups[i].has_replaced(part) })
    }

    if group.committed is some(commitment) {
      _ = catalog.add_group(group.together, commitment.changeover) catch _ {
        panic("each commit's proposal has added its groups to the others")
      }
    }
  }
}

pub State is saved_state.Stored {
  keeps_members = true

  // This runs after every change, whichever route made it. If a rule is broken, nothing is saved.
  fn rules(before: State, after: State, edit tx: Tx) {
    // A new table won't compile until it's listed here.
    State { lists, changes: staged, plans: plan, revision } = after

    today = time.date(tx.now)
    is_past_kept = lists.all_changes(before.lists, (_, earlier, later) => match (earlier, later) {
      (_, none) => false
      (none, some(_)) => true
      (some(was), some(now)) => was.versions_before(today) == now.versions_before(today)
    })

    tx.guard_rule("an assembly keeps the lists of its past days", is_past_kept)

    by_engineer = lists.all_changes(before.lists, (_, _, _) => tx.role == Role.engineer.number)
    tx.guard_rule("only an engineer writes a list", by_engineer)

    by_manager =
      plan.all_changes(before.plans, (_, _, _) => tx.role == Role.purchasing_manager.number)
    tx.guard_rule("only a purchasing manager writes the plan", by_manager)

    commits_by_manager = staged.all_changes(before.changes, (_, earlier, later) => {
      tx.role == Role.purchasing_manager.number or commitments(earlier) == commitments(later)
    })

    tx.guard_rule("only a purchasing manager commits or reopens", commits_by_manager)

    keeps_changeovers = staged.all_changes(before.changes, (_, earlier, later) => {
      commitments(earlier).filter(group => group.has_switched_before(today))
        == commitments(later).filter(group => group.has_switched_before(today))
    })

    tx.guard_rule("no changeover is put on a past day, or taken from one", keeps_changeovers)

    keeps_named_days = staged.all_changes(before.changes, (_, _, later) => {
      commitments(later).all(group => group.together.all(substitution => {
        substitution.switch_on is none or substitution.switch_on == group.committed?.changeover
      }))
    })

    tx.guard_rule("a part that names its day is committed for no other", keeps_named_days)

    // Otherwise a Verdict from before this write would still pass for current.
    is_counted = revision > before.revision
      or (revision == before.revision
        and lists.all_changes(before.lists, (_, _, _) => false)
        and plan.all_changes(before.plans, (_, _, _) => false)
        and staged.all_changes(before.changes, (_, earlier, later) => {
          commitments(earlier) == commitments(later)
        }))

    kept_count =
      tx.keeps_rule("a write to a list, the plan or a changeover makes a new revision", is_counted)
    proved require kept_count
  }
}

fn commitments(change: Change?) -> List<Group> {
  (change else return []).groups.filter(group => group.committed is not none)
}
