// These tests break each rule in `State.rules` on purpose. The routes never do, so nothing else
// would notice if a rule were weakened or removed.
import ./samples { march }

// A bike, and a change whose bolts were replaced on March 5 and whose nuts will be on March 15.
fn sample_state() -> State {
  var state = State {}
  state.lists.put("bike", Timeline.new(samples.list("bike: 1 bolt, 1 nut").1))
  groups = ["bolt>screw", "nut>clip"].map(group => Group { together: samples.group(group) })
  state.stage("id", Change {
    title: "a change",
    staged_by: "eve",
    staged_at: Moment.epoch(),
    groups,
  })

  state.write(:commit("id", [march(5), march(15)]), "pam", Moment.epoch())
  state
}

// Whether the rules let someone with this role make an edit on March 10.
fn is_allowed(role: Role, make_edit: fn(edit State)) -> Bool {
  before = sample_state()
  var after = copy before
  var tx = saved_state.fake_tx("someone", march(10).start_of_day(), role: role.number)
  make_edit(edit after)
  saved_state.run_rules(before, after, edit tx)
  tx.broken_rule is none
}

fn revise_bike(edit state: State, day: Int) {
  _ = state.lists.update(
    "bike",
    versions => versions.revise(march(day), samples.list("bike: 2 bolt").1),
  )
}

fn reopen_on(edit state: State, day: Int) {
  state.write(:reopen("id"), "pam", march(day).start_of_day())
}

test "each kind of write belongs to one role" {
  role = each(Role.all)
  expect is_allowed(role, state => revise_bike(edit state, 10)) == (role is :engineer)
  expect is_allowed(role, state => state.plans.put(plan_key, plans.empty()))
    == (role is :purchasing_manager)
  expect is_allowed(role, state => reopen_on(edit state, 10)) == (role is :purchasing_manager)
}

test "nothing changes the lists of a past day" {
  expect not is_allowed(:engineer, state => revise_bike(edit state, 9))
  expect not is_allowed(:engineer, state => state.lists.remove("bike"))
  expect not is_allowed(:purchasing_manager, state => reopen_on(edit state, 5))
  expect not is_allowed(:purchasing_manager, state => {
    reopen_on(edit state, 10)
    state.write(:commit("id", [march(5), march(9)]), "pam", Moment.epoch())
  })
}

test "a verdict is out of date after another write, or after midnight" {
  var state = sample_state()
  now = march(10).start_of_day()
  verdict = state.judge((_, _) => :reopen("id"), "pam", now)
  expect state.is_current(verdict, now + 23h) and not state.is_current(verdict, now + 24h)
  state.apply(verdict, "pam", now)
  expect not state.is_current(verdict, now)
}
