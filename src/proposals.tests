import ./changes { Group }
import ./samples { march }

fn proposal_for(lists: [Str], groups: [Str], stock: Str, builds: Str) -> Proposal {
  change = samples.change(samples.staged(groups))
  propose("id", change, samples.catalog(lists), samples.plan(stock, builds), march(1))
}

fn Proposal.purchases_text(self) -> List<Text> {
  @purchases.map(purchase => "{purchase.to_buy} of {purchase.needed} {purchase.part}")
}

const bike: List<Str> = ["bike: 2 wheel, 1 bolt", "wheel: 2 bolt, 1 nut"]
const weekly = "1 bike@2, 1 bike@9, 1 bike@16, 1 bike@23"

test "each old part has its own leftover, and the day that it would have run short" {
  group = proposal_for(bike, ["bolt>screw 1:2, nut>clip"], "7 bolt, 6 nut", weekly).groups[0]
  [bolt, nut] = group.together else panic("there are two")
  expect group.changeover == march(9)
  expect (bolt.used, bolt.leftover, bolt.runs_short_on) == (5, 2, march(9))
  expect (nut.used, nut.leftover, nut.runs_short_on) == (2, 4, march(23))
  expect bolt.assemblies == ["bike", "wheel"] and nut.assemblies == ["wheel"]
}

test "new stock is used before any is bought" {
  proposal =
    proposal_for(bike, ["bolt>screw 1:2, nut>clip"], "7 bolt, 6 nut, 12 screw, 9 clip", weekly)
  expect proposal.purchases_text() == ["0 of 6 clip", "18 of 30 screw"]
  expect proposal.purchases.map(purchase => purchase.needed_by) == [none, march(16)]
}

test "a new part is bought once, however many parts it replaces or lists it's already in" {
  proposal = proposal_for(["bike: 1 a, 2 b, 4 c"], ["a>c", "b>c"], "", "1 bike@2")
  expect proposal.purchases_text() == ["7 of 7 c"]
}

test "for a new assembly, it's the parts inside that are bought" {
  proposal = proposal_for(bike + ["disc: 3 rivet"], ["wheel>disc"], "2 wheel, 1 disc", weekly)
  expect proposal.purchases_text() == ["15 of 15 rivet"]
}

test "a part that never runs short has a null for its day" {
  proposal = json.encode(proposal_for(bike, ["nut>clip"], "8 nut", weekly))
  expect proposal.contains(`"runs_short_on":null`) and proposal.contains(`"needed_by":null`)
}

test "the fingerprint changes with what's shown, and with nothing else" {
  first = proposal_for(bike, ["bolt>screw"], "7 bolt", weekly).fingerprint
  expect proposal_for(bike, ["bolt>screw"], "8 bolt", weekly).fingerprint != first
  expect proposal_for(bike, ["bolt>screw"], "7 bolt, 5 nut", weekly).fingerprint == first
}

test "a proposal whose only difference is its day has another fingerprint" {
  var early = proposal_for(bike, ["nut>clip"], "8 nut", "1 bike@2")
  late = proposal_for(bike, ["nut>clip"], "8 nut", "1 bike@3")
  expect early.fingerprint != late.fingerprint

  early.groups[0].changeover = march(4)
  expect early.hash() == late.fingerprint
}

test "a proposal whose only difference is that its day was named has another fingerprint" {
  var chosen = proposal_for(bike, ["nut>clip"], "8 nut", weekly)
  named = proposal_for(bike, ["nut>clip@24"], "8 nut", weekly)
  expect chosen.fingerprint != named.fingerprint

  chosen.groups[0].together[0].switch_on = march(24)
  expect chosen.hash() == named.fingerprint
}

test "a named day makes a loop only if the group that avoids it switches later" {
  lists = ["bike: 1 hub, 1 axle", "kit: 1 axle", "axle: 1 hub"]
  groups = ["hub>kit@25", "axle>rod"]
  for (stock, day) in [("9 hub, 1 axle", 9), ("9 hub, 9 axle", 24)] {
    expect proposal_for(lists, groups, stock, weekly).groups.map(group => group.changeover)
      == [march(25), march(day)]
  }

  for early in ["hub>kit@10", "hub>kit@23"] {
    expect proposal_for(lists, [early, "axle>rod"], "9 hub, 9 axle", weekly) fails :contains_itself(
      _, _,
    )
  }

  // This loop comes after the last build.
  expect proposal_for(
    lists,
    ["hub>kit@25", "axle>rod@26"],
    "9 hub, 9 axle",
    weekly,
  ) fails :contains_itself(_, _)
}

test "a loop that lasts until a build is refused for the day on which it begins" {
  expect proposal_for(["bike: 1 hub", "kit: 1 hub"], ["hub>kit@10"], "9 hub", weekly) fails refusal
    and refusal == :contains_itself(march(10), ["kit", "kit"])
}

test "a refusal doesn't name a loop that a switch on the same day breaks" {
  lists: List<Str> = ["bike: 1 hub, 1 axle, 1 pin", "kit: 1 axle", "axle: 1 hub", "box: 1 pin"]
  ordered = each(lists, lists.reversed())
  expect proposal_for(
    ordered,
    ["hub>kit@9", "axle>rod", "pin>box@9"],
    "9 hub, 1 axle, 9 pin",
    weekly,
  ) fails refusal and refusal == :contains_itself(march(9), ["box", "box"])
}

test "a loop comes before a later total that's too large, but only if it lasts until a build" {
  lists = ["bike: 1 hub, 1 axle", "kit: 1 axle", "axle: 1 hub", "crate: 1000000000 nail"]
  (stock, builds) = ("9 hub, 9 axle", "{weekly}, 1000000000 crate@20")
  for day in [10, 16, 17] {
    expect proposal_for(lists, ["hub>kit@{day}", "axle>rod"], stock, builds) fails refusal
      and refusal is :contains_itself(first, _)
      and first == march(day)
  }

  for groups in [["hub>kit@10", "axle>rod@11"], ["hub>kit@21", "axle>rod"]] {
    expect proposal_for(lists, groups, stock, builds) fails :too_many("nail")
  }
}

test "a loop comes before a total that's too large that day, unless the day's switches break it" {
  lists = ["bike: 1 hub, 1 axle", "kit: 1 axle", "axle: 1 hub", "crate: 1000000000 nail"]
  groups = ["hub>kit@9", "axle>rod"]
  (in_all, at_once) = ("{weekly}, 1000000 crate@2, 1 crate@9", "{weekly}, 1000001 crate@9")
  expect proposal_for(lists, groups, "9 hub, 9 axle", in_all) fails :contains_itself(
    Date { day: 9, .. },
    _,
  )
  for builds in [in_all, at_once] {
    expect proposal_for(lists, groups, "9 hub, 1 axle", builds) fails :too_many("nail")
  }
}

// Pins become bolts on March 8, in a catalog that has these other committed groups too.
fn proposal_after_pins(group: Group, others: [(Str, Int)], stock: Str) -> Proposal {
  all = samples.catalog(["frame: 2 pin, 1 nut"], others + [("pin>bolt", 8)])
  propose("id", samples.change([group]), all, samples.plan(stock, "1 frame@5"), march(1))
}

test "a proposal's other refusals come before that of a split group" {
  group = Group { together: samples.group("bolt>screw, nut>clip") }
  expect proposal_after_pins(group, [], "2 pin") fails :splits_group(_)
  expect proposal_after_pins(group, [], "1 pin") fails :old_stock_short("pin", _, _)

  huge = Group { together: samples.group("bolt>screw 1:1000000000, nut>clip") }
  expect proposal_after_pins(huge, [], "2 pin") fails :too_many("screw")
}

test "a group that was saved with a split still shows its proposal" {
  fasteners = "bolt>screw, nut>clip"
  group = Group { together: samples.group(fasteners), committed: samples.commitment(5) }
  expect proposal_after_pins(group, [(fasteners, 5)], "2 pin").groups[0].changeover == march(5)
}
