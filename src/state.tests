// The first of these tests break each rule in `State.rules` on purpose. The routes never do, so
// nothing else would notice if a rule were weakened or removed. The rest are about verdicts,
// reopening and the quotas.
import random
import ./parts { Line }
import ./samples { march }

// A bike, and a change whose bolts were replaced on March 5 and whose nuts will be on March 15.
fn sample_state() -> State {
  var state = State {}
  state.lists.put("bike", Timeline.new(samples.list("bike: 1 bolt, 1 nut").1))
  state.stage("id", samples.change(samples.staged(["bolt>screw", "nut>clip"])))
  state.write(:commit("id", [march(5), march(15)]), "pam", Moment.epoch())
  state
}

// Whether the rules let someone with this role make an edit on March 10.
fn is_allowed(role: Role, make_edit: fn(edit State)) -> Bool {
  before = sample_state()
  var after = copy before
  var tx = saved_state.fake_tx("someone", march(10).start_of_day(), role: role.number)
  make_edit(edit after)
  saved_state.run_rules(before, after, edit tx)
  tx.broken_rule is none
}

fn revise_bike(edit state: State, day: Int) {
  var versions = state.lists.get("bike") else panic("there's a bike")
  versions.revise(march(day), samples.list("bike: 2 bolt").1)
  state.write(:lists([("bike", versions)]), "eve", Moment.epoch())
}

fn reopen_on(edit state: State, day: Int) {
  state.write(:reopen("id"), "pam", march(day).start_of_day())
}

test "each kind of write belongs to one role" {
  role = each(Role.all)
  expect is_allowed(role, state => revise_bike(edit state, 10)) == (role is :engineer)
  expect is_allowed(role, state => state.write(:plan(plans.empty()), "pam", Moment.epoch()))
    == (role is :purchasing_manager)
  expect is_allowed(role, state => reopen_on(edit state, 10)) == (role is :purchasing_manager)
}

test "nothing changes the lists of a past day" {
  expect not is_allowed(:engineer, state => revise_bike(edit state, 9))
  expect not is_allowed(:engineer, state => {
    state.revision += 1
    state.lists.remove("bike")
  })

  expect not is_allowed(:purchasing_manager, state => reopen_on(edit state, 5))
  expect not is_allowed(:purchasing_manager, state => {
    reopen_on(edit state, 10)
    state.write(:commit("id", [march(5), march(9)]), "pam", Moment.epoch())
  })
}

test "a part that names its day is committed for no other" {
  day = each(11, 12, 13)
  expect is_allowed(:purchasing_manager, state => {
    state.stage("pins", samples.change(samples.staged(["pin>peg, hub>axle@12"])))
    state.write(:commit("pins", [march(day)]), "pam", Moment.epoch())
  }) == (day == 12)
}

test "a write can't leave the revision as it was" {
  (role, update) = each(
    (Role.engineer, Update.lists([("hub", Timeline.new(samples.list("hub: 1 bolt").1))])),
    (Role.purchasing_manager, Update.plan(plans.empty())),
    (Role.purchasing_manager, Update.reopen("id")),
  )

  expect is_allowed(role, state => state.write(update, "someone", march(10).start_of_day()))
  expect not is_allowed(role, state => {
    state.write(update, "someone", march(10).start_of_day())
    state.revision -= 1
  })
}

test "a verdict is out of date after another write, or after midnight" {
  var state = sample_state()
  now = march(10).start_of_day()
  verdict = state.judge((_, _) => :reopen("id"), "pam", now)
  expect state.is_current(verdict, now + 23h) and not state.is_current(verdict, now + 24h)
  state.apply(verdict, "pam", now)
  expect not state.is_current(verdict, now)
}

test "a discard outdates its change's commit, even if some groups have switched and stay" {
  var state = sample_state()
  now = march(10).start_of_day()
  reopen_on(edit state, 10)
  verdict = state.judge((_, _) => :commit("id", [march(5), march(15)]), "pam", now)
  expect state.is_current(verdict, now)
  state.discard("id")
  expect state.changes.has("id") and not state.is_current(verdict, now)
}

// A committed substitution, in a plain model of reopening. Parts are numbers, and `day` is in
// March.
data Made { old_part: Int, new_part: Int, change: Int, group: Int, day: Int }

const change_count = 4

// Each part is replaced by a higher one, in any change and on any day. So some groups are split, as
// they may be in saved data.
fn any_substitutions(edit rng: random.Rng) -> List<Made> {
  days = List.filled_by(change_count + 2, _ => 9 + rng.below(4))
  List.filled_by(10, old_part => {
    group = rng.below(days.size)
    new_part = old_part + 1 + rng.below(4)
    Made { old_part, new_part, change: group % change_count, group, day: days[group] }
  })
}

fn stage_and_commit(edit state: State, id: Str, all: [Made], now: Moment) {
  by_group = all.group_by(made => made.group).values()
  groups = by_group.map(group => Group {
    together: samples.group(group.map(made => "{made.old_part}>{made.new_part}").join(", ")),
  })

  state.stage(id, samples.change(groups))
  state.write(:commit(id, by_group.map(group => march(group[0].day))), "pam", now)
}

fn becomes(history: [Made], part: Int, other: Int) -> Bool {
  part == other
    or history.any(made => made.old_part == part and becomes(history, made.new_part, other))
}

// `history` is in the order of the commits.
fn is_built_on(history: [Made], change: Int, today: Int) -> Bool {
  any at, taken in history {
    taken.change == change and taken.day >= today and history[at..].any(fed => {
      fed.change != change
        and fed.day >= today
        and history.count(made => made.group == fed.group) >= 2
        and becomes(history, taken.new_part, fed.old_part)
    })
  }
}

test "a reopening is refused just when it takes a feeder from a later group that has yet to switch" (
  seed: u64,
) {
  var rng = random.new(seed), state = State {}, history = List<Made>()
  all = any_substitutions(edit rng)
  for _ in 0..12 {
    // The clock may stand still, or be set back.
    now = march(10).start_of_day() + 1h * rng.below(3)
    change = rng.below(change_count)
    (id, own) = ("{change}", all.filter(made => made.change == change))
    if own.is_empty() { continue }
    if not state.changes.has(id) {
      stage_and_commit(edit state, id, own, now)
      history.extend(own)
      continue
    }

    verdict = state.judge((_, _) => :reopen(id), "pam", now)
    if is_built_on(history, change, 10) {
      expect state.apply(verdict, "pam", now) fails :feeds_later_group(_)
    } else {
      state.apply(verdict, "pam", now)
      history.retain(made => made.change != change or made.day < 10)
      if own.all(made => made.day >= 10) { state.discard(id) }
    }
  }
}

test "there's room for 100,000 substitutions, and no more" {
  set_time_limit(120s)
  together = samples.group(List.filled_by(1_000, at => "old{at}>new{at}").join(", "))
  change = samples.change([Group { together }])
  var state = State {}
  for id in 0..100 { state.stage("{id}", change) }

  one_more = samples.change(samples.staged(["a>b"]))
  expect state.stage("last", one_more) fails :over_quota(100_000, _)
}

// Audits this many assemblies, which have this many lines each.
fn check_lists(count: Int, line_count: Int) {
  lines = List.filled_by(line_count, at => Line { part: "p{at}", quantity: 1 })
  lists = List.filled_by(count, at => (PartNumber("a{at}"), Timeline<Lines>.new(lines)))
  var state = State {}
  now = Moment.epoch()
  state.apply(state.judge((_, _) => :lists(lists), "eve", now), "eve", now)
}

test "there's room for 50,000 assemblies and 250,000 lines, and no more" {
  set_time_limit(120s)
  expect check_lists(50_000, 5) succeeds
  expect check_lists(50_001, 1) fails :over_quota(50_000, _)
  expect check_lists(251, 1_000) fails :over_quota(250_000, _)
}
