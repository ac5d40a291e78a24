// Adding and removing staged groups. They affect no list, so neither needs an audit.
part of state

const max_substitutions = 100_000

spec fn State.has_committed_groups_of(self, other: State) -> Bool {
  every id: Text {
    committed_groups(@changes.row(id)) == committed_groups(other.changes.row(id))
  }
}

pub fn State.stage(edit self, id: Str, take change: Change) {
  require change.groups.all(group => group.committed is none)
  claim @has_committed_groups_of(old self) and @changes.differs_only_at(old @changes, id)
  claim if succeeds { @changes.row(id) == change }
  claim @keeps_verdicts_of(old self, id)

  var count = change.substitutions().size
  for row in @changes.all() {
    count += row.value().groups.sum(group => group.together.size)
  }

  if count > max_substitutions { fail Refusal.over_quota(max_substitutions, "substitutions") }
  @changes.insert(id, change)
}

// Removes a change's staged groups. It still has committed ones if it was reopened after their day.
pub fn State.discard(edit self, id: Str) {
  claim @has_committed_groups_of(old self) and @changes.differs_only_at(old @changes, id)
  claim @keeps_verdicts_of(old self, id)
  claim if succeeds and @changes.row(id) is some(left) {
    left.groups.all(group => group.committed is not none)
  }

  // No commit that was judged before this can be saved after it.
  claim every verdict: Verdict {
    every now: Moment {
      if succeeds and verdict.writes(id) and (old self).is_current(verdict, now) {
        not @is_current(verdict, now)
      }
    }
  }

  claim if (old @changes).row(id) is some(was)
      and was.groups.all(group => group.committed is not none) {
    fails
  }

  var change = error.found(@changes.get(id))
  if change.status() is :committed { fail Refusal.is_committed }
  change.groups.retain(group => group.committed is not none)
  if change.groups.is_empty() { @changes.remove(id) } else { @changes.put(id, change) }
}
