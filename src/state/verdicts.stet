// An audited write takes two steps. `judge` tries it on a snapshot, and `apply` saves it if that
// Verdict is still current. saving.stet joins the two.
part of state

// The rows that one request writes.
pub type Update =
  | lists(List<(PartNumber, Timeline<Lines>)>)
  | plan(Plan)
  | commit(id: Text, days: List<Date>)
  | reopen(id: Text)

// Only a Refusal is kept in a Verdict. Any other failure would deny a repeat its first response.
pub type Decide = pure fn(State, Date) -> Update fails Refusal

type Outcome = passed(Update) | refused(Refusal)

// What came of auditing an update, against one revision of the data and on one day.
// `change` is the one that it would write, as it was then.
pub type Verdict { revision: Int, day: Date, change: Change?, outcome: Outcome }

spec fn Verdict.writes(self, id: Str) -> Bool {
  @outcome is :passed(:commit(written, _) | :reopen(written)) and written == id
}

// Tries an update on a copy of the data.
pub fn State.judge(self, decide: Decide, by: Str, now: Moment) -> Verdict {
  claim if succeeds and result.outcome is :passed(update) {
    decide(self, time.date(now)) returns decided and identical(update, decided)
  }

  // An update passes only if the data that it leaves keeps the rules.
  claim if succeeds and result.outcome is :passed(update) {
    draft = @after(update, by, now)
    audit.keeps_rules(draft.catalog(), draft.plan())
  }

  claim if succeeds and result.outcome is :passed(:reopen(id)) {
    not @is_relied_on(id, time.date(now))
  }

  claim if succeeds {
    result.revision == @revision and result.day == time.date(now)
  }

  claim every id: Text {
    if succeeds and result.writes(id) { result.change == @changes.row(id) }
  }

  day = time.date(now)
  outcome: Outcome = {
    update = decide(self, day)
    audit.check(@after(update, by, now))
    if update is :reopen(id) { @check_reopening(id, day) }  // The audit's refusals come first.
    :passed(update)
  } catch Refusal(refusal) {
    :refused(refusal)
  }

  Verdict { revision: @revision, day, change: @change_written_by(outcome), outcome }
}

fn State.after(self, update: Update, by: Str, now: Moment) -> State {
  var draft = copy self
  draft.write(update, by, now)
  draft
}

fn State.change_written_by(self, outcome: Outcome) -> Change? {
  if outcome is :passed(:commit(id, _) | :reopen(id)) { @changes.get(id) } else { none }
}

pub fn State.is_current(self, verdict: Verdict, now: Moment) -> Bool {
  verdict.revision == @revision
    and verdict.day == time.date(now)
    and verdict.change == @change_written_by(verdict.outcome)
}

// Whether each Verdict that was current still is, unless it would write this change.
spec fn State.keeps_verdicts_of(self, earlier: State, id: Str) -> Bool {
  every verdict: Verdict {
    every now: Moment {
      if earlier.is_current(verdict, now) and not verdict.writes(id) { @is_current(verdict, now) }
    }
  }
}

pub fn State.apply(edit self, verdict: Verdict, by: Str, now: Moment) {
  require @is_current(verdict, now)
  claim succeeds == (verdict.outcome is :passed(_))
  claim if fails { identical(self, old self) }
  claim if verdict.outcome is :passed(update) {
    verdict.revision == old @revision
      and verdict.day == time.date(now)
      and identical(self, (old self).after(update, by, now))
  }

  claim if verdict.outcome is :passed(:plan(plan)) { identical(@plan(), plan) }

  // An upload stores each of its lists, and touches no other.
  claim if verdict.outcome is :passed(:lists(lists)) {
    every assembly: PartNumber {
      if lists.any(list => list.0 == assembly) {
        lists.any(list => list.0 == assembly and identical(@lists.row(assembly), some(list.1)))
      } else {
        identical(@lists.row(assembly), (old @lists).row(assembly))
      }
    }
  }

  // A commit stores the days that were judged, for all of its change's groups and for no others.
  claim if verdict.outcome is :passed(:commit(id, days)) {
    (old @changes).row(id) is some(staged)
      and @changes.row(id) is some(stored)
      and stored.is_commit_of(staged, days)
      and @changes.differs_only_at(old @changes, id)
  }

  match verdict.outcome {
    :passed(update) => @write(update, by, now)
    :refused(refusal) => fail refusal
  }
}

fn State.write(edit self, update: Update, by: Str, now: Moment) {
  @revision += 1
  match update {
    :lists(lists) => for (assembly, versions) in lists { @lists.put(assembly, versions) }
    :plan(plan) => @plans.put(plan_key, plan)
    :commit(id, days) => {
      revision = @revision
      @update_change(id, change => change.commit(days, by, now, revision))
    }
    :reopen(id) => @update_change(id, change => change.reopen(time.date(now)))
  }
}

fn State.update_change(edit self, id: Str, update: fn(edit Change)) {
  if not @changes.update(id, update) { panic("whoever decides on an update has found its change") }
}
