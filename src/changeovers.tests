import ./feasibility
import ./samples { march }

// The day of March that's chosen for each group, if today is the 2nd.
fn days_for(lists: [Str], groups: [Str], stock: Str, builds: Str) -> List<Int> {
  var catalog = samples.catalog(lists)
  change = samples.change(samples.staged(groups))
  _ = feasibility.check(change, edit catalog, samples.plan(stock, builds), march(2))
  catalog.changeovers.map(day => Int((day else panic("every group has a day")).day))
}

const bike: List<Str> = ["bike: 2 wheel", "wheel: 2 bolt, 1 nut"]
const weekly = "1 bike@2, 1 bike@9, 1 bike@16, 1 bike@23"

test "a part switches on the first day that its stock can't cover" {
  expect days_for(bike, ["bolt>screw"], "", weekly) == [2]
  expect days_for(bike, ["bolt>screw"], "7 bolt", weekly) == [9]
  expect days_for(bike, ["bolt>screw"], "8 bolt", weekly) == [16]
}

test "all the builds of a day use the same list, even if the stock would cover some" {
  expect days_for(bike, ["bolt>screw"], "4 bolt", "1 bike@5, 1 bike@5") == [5]
}

test "a group switches when its first part runs short, and other groups don't" {
  expect days_for(bike, ["bolt>screw, nut>clip"], "12 bolt, 2 nut", weekly) == [9]
  expect days_for(bike, ["bolt>screw", "nut>clip"], "12 bolt, 2 nut", weekly) == [23, 9]
}

test "stock that outlasts the plan is used until the plan ends" {
  expect days_for(bike, ["bolt>screw"], "16 bolt", weekly) == [24]
  expect days_for(bike, ["bolt>screw"], "16 bolt", "") == [2]
}

test "a new assembly that holds another old part brings that part's day forward" {
  lists = ["bike: 1 hub, 1 bolt", "axle: 5 bolt"]
  expect days_for(lists, ["bolt>screw", "hub>axle"], "4 bolt, 1 hub", weekly) == [9, 9]
}

test "an old assembly is taken from stock, and its own parts aren't needed for it" {
  expect days_for(bike, ["wheel>disc", "bolt>screw"], "4 wheel", weekly) == [16, 24]
}

test "past builds use up stock, but a changeover can't be in the past" {
  expect days_for(bike, ["bolt>screw"], "4 bolt", "1 bike@1, 1 bike@3") == [3]
  expect days_for(bike, ["bolt>screw"], "3 bolt", "1 bike@1") fails :plan_out_of_date("bolt", _)
}

test "a loop is refused even if it would come after the last build" {
  expect days_for(
    ["bike: 1 hub", "kit: 1 hub"],
    ["hub>kit"],
    "9 hub",
    weekly,
  ) fails :contains_itself(_, _)
}

test "a loop is refused even if an earlier day for another group would avoid it" {
  lists = ["bike: 1 hub", "kit: 1 axle", "axle: 1 hub"]
  expect days_for(lists, ["hub>kit", "axle>rod"], "1 axle", weekly) fails :contains_itself(_, _)
  expect days_for(lists, ["hub>kit", "axle>rod"], "", weekly) == [2, 2]
  expect days_for(lists, ["hub>kit, axle>rod"], "", weekly) == [2]
}

test "a change can't take the old stock that a committed changeover relies on" {
  var catalog = samples.catalog(["bike: 1 bolt, 1 pin"], [("bolt>screw", 16)])
  (change, plan) = (samples.change(samples.staged(["pin>bolt"])), samples.plan("2 bolt", weekly))
  expect feasibility.check(change, edit catalog, plan, march(2)) fails :old_stock_short(
    "bolt",
    _,
    2,
  )
}
