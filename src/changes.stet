// A change is the substitutions that an engineer uploads at once, in groups that must switch
// together.
import json { Json }
import time { Date }
import server/store
import ./catalog { Catalog }
import ./refusals { Refusal }
import ./substitutions { Substitution }

pub type Title = Text where 1 <= it.size <= 400
pub type Together = List<Substitution> where 1 <= it.size <= 1_000

// `by` is the purchasing manager's id. `revision` is the one that the commit made of the data. It
// keeps commits in order even if the clock doesn't, and is 0 in those from before it was saved.
pub data Commitment { changeover: Date, by: Text, at: Moment, revision: Int = 0 }
pub Commitment is Json { skip revision }
pub Commitment is store.Row

pub fn Commitment.is_after(self, other: Commitment) -> Bool {
  @revision > other.revision or (@revision == other.revision and @at > other.at)
}

// A group has one changeover day, which is all that a commit stores. It has no effect until then.
pub data Group { together: Together, committed: Commitment? = none }
pub Group is Json { writes_null = true }

// The parts of a group switch together, so a day that's named for one is the day of them all.
pub fn Group.named_day(self) -> Date? {
  claim (result is none) == every substitution in @together { substitution.switch_on is none }
  claim result is none or any substitution in @together { substitution.switch_on == result }

  @together.first_where(substitution => substitution.switch_on is not none)?.switch_on
}

spec fn Group.names_one_day_at_most(self) -> Bool {
  every a in @together {
    every b in @together {
      a.switch_on is none or b.switch_on is none or a.switch_on == b.switch_on
    }
  }
}

fn Group.check_days_agree(self) {
  claim succeeds == @names_one_day_at_most()

  first = @named_day() else return
  for substitution in @together {
    if substitution.switch_on is some(day) and day != first {
      fail Refusal.names_another_day(substitution.old_part, day, first)
    }
  }
}

pub fn Group.replaces(self, part: Str) -> Bool {
  @together.any(substitution => substitution.old_part == part)
}

pub fn Group.has_switched_before(self, day: Date) -> Bool {
  @committed is some(commitment) and commitment.changeover < day
}

// Whether a catalog makes each of these substitutions on the committed day, if there is one.
pub spec fn Group.is_in(self, catalog: Catalog) -> Bool {
  if @committed is some(commitment) {
    every substitution in @together {
      catalog.has_substitution(substitution, commitment.changeover)
    }
  } else {
    true
  }
}

pub spec fn Group.has_replaced(self, part: Str) -> Bool {
  @committed is not none and @together.any(substitution => substitution.old_part == part)
}

pub data Change { title: Title, staged_by: Text, staged_at: Moment, groups: List<Group> }

pub type Status = staged | committed

// A change is staged for as long as it has a group to commit.
pub fn Change.status(self) -> Status {
  if @groups.all(group => group.committed is not none) { :committed } else { :staged }
}

pub fn Change.substitutions(self) -> List<Substitution> {
  @groups.flat_map(group => group.together)
}

pub fn Change.replaces(self, part: Str) -> Bool { @groups.any(group => group.replaces(part)) }

// Fails if a group names two different days, or is staged and names one that has passed.
pub fn Change.check_named_days(self, today: Date) {
  claim succeeds == every group in @groups {
    group.names_one_day_at_most() and every substitution in group.together {
      if group.committed is none and substitution.switch_on is some(day) { day >= today }
    }
  }

  for group in @groups {
    if group.committed is not none { continue }
    for substitution in group.together {
      if substitution.switch_on is some(day) and day < today { fail Refusal.day_has_passed(day) }
    }
  }

  for done, group in @groups {
    invariant every i in 0..done { @groups[i].names_one_day_at_most() }

    group.check_days_agree()
  }
}

// Whether this is the staged change with every group committed. One that had no day has the day at
// its position.
pub spec fn Change.is_commit_of(self, staged: Change, days: [Date]) -> Bool {
  @groups.size == staged.groups.size == days.size and every at in 0..days.size {
    @groups[at].together == staged.groups[at].together
      and @groups[at].committed is some(commitment)
      and commitment.changeover == (staged.groups[at].committed?.changeover else days[at])
  }
}

// Gives each group the day at its position, unless it's committed already.
pub fn Change.commit(edit self, days: [Date], by: Str, at: Moment, revision: Int) {
  require days.size == @groups.size
  claim @is_commit_of(old self, days)

  for position, edit group in @groups {
    if group.committed is none {
      group.committed = Commitment { changeover: days[position], by, at, revision }
    }
  }
}

// Takes back the changeovers of today and later. Builds may have relied on the earlier ones.
pub fn Change.reopen(edit self, today: Date) {
  claim @groups.size == (old @groups).size
  claim every at in 0..@groups.size {
    if (old @groups)[at].committed is some(commitment) and commitment.changeover < today {
      @groups[at] == (old @groups)[at]
    } else {
      @groups[at].committed is none and @groups[at].together == (old @groups)[at].together
    }
  }

  for edit group in @groups {
    if not group.has_switched_before(today) { group.committed = none }
  }
}

pub fn Change.can_reopen(self, today: Date) -> Bool {
  @groups.any(group => group.committed is not none and not group.has_switched_before(today))
}

// Whether each old part is named just once. "A to B, and B to C" could mean that A ends up as B or
// as C, so it takes two changes.
pub fn is_unambiguous(all: [Substitution]) -> Bool {
  old_parts = Set.of(all.map(substitution => substitution.old_part))
  old_parts.size == all.size and all.all(substitution => not old_parts.has(substitution.new_part))
}
