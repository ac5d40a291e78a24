import ./samples { march }

fn expand(catalog: Catalog, plan: Plan) -> Expansion {
  nesting = Nesting.of(catalog)
  var expansion = Expansion(catalog, plan)
  for day in days_of(plan, catalog) {
    expansion.receive(day.date)
    expansion.add(expansion.demand_of(day, catalog, nesting), catalog)
  }

  expansion
}

fn balance_of(part: Str, catalog: Catalog, stock: Str, builds: Str, orders: Str = "") -> Balance {
  expand(catalog, samples.plan(stock, builds, orders)).balances[catalog.id_of(part)]
}

test "quantities multiply down each path, and add up across paths and days" {
  catalog = samples.catalog(["bike: 2 wheel, 1 hub, 3 bolt", "wheel: 1 hub", "hub: 4 bolt"])
  bolts = balance_of("bolt", catalog, "45 bolt", "2 bike@9, 1 bike@3, 1 bike@3, 1 bike@4")
  expect bolts.needed == 5 * 15 and bolts.short_on == march(9) and bolts.shortfall == 30
}

test "a subassembly is taken from stock before more are built, but a planned one is always built" {
  catalog = samples.catalog(["bike: 2 wheel", "wheel: 10 spoke"])
  expect balance_of("spoke", catalog, "3 wheel", "1 bike@2").needed == 0
  expect balance_of("spoke", catalog, "3 wheel", "1 bike@2, 2 bike@3").needed == 30
  expect balance_of("spoke", catalog, "3 wheel", "1 wheel@1, 1 bike@2").needed == 10
}

test "each build uses the lists in force on its day" {
  catalog = samples.catalog(["bike: 1 bolt", "bike@3: 10 bolt"], [("bolt>screw 1:2", 4)])
  builds = "1 bike@2, 1 bike@3, 1 bike@4"
  bolts = balance_of("bolt", catalog, "11 bolt", builds)
  expect bolts.needed == 11 and bolts.spared == 10 and bolts.short_on == march(4)
  expect balance_of("screw", catalog, "", builds).needed == 20
}

test "the check allows the last of the old stock to be used, and no more" {
  catalog = samples.catalog(["bike: 2 bolt"], [("bolt>screw", 5)])
  expect expand(catalog, samples.plan("6 bolt", "3 bike@4, 9 bike@5")).first_shortage(catalog)
    is none
  expect expand(catalog, samples.plan("5 bolt", "3 bike@4")).first_shortage(catalog)
    == Shortage { part: "bolt", day: march(4), missing: 1 }
}

test "a later order doesn't make up for a build that was short" {
  catalog = samples.catalog(["bike: 2 bolt"], [("bolt>screw", 9)])
  plan = samples.plan("1 bolt", "1 bike@2, 1 bike@3, 1 bike@5", "90 bolt@4")
  expect expand(catalog, plan).first_shortage(catalog)
    == Shortage { part: "bolt", day: march(2), missing: 3 }
}

test "subassemblies that arrive after some were built are all there for later builds" {
  catalog = samples.catalog(["bike: 2 wheel", "wheel: 10 spoke"])
  expect balance_of("spoke", catalog, "", "1 bike@2, 1 bike@4", "2 wheel@3, 5 bell@1").needed == 20
}

test "a total that's too large is refused" {
  catalog = samples.catalog(["a: 1000000 b", "b: 1000000000 c"])
  expect balance_of("c", catalog, "", "1 a@1").needed == 1_000_000_000_000_000
  expect balance_of("c", catalog, "", "1000000000 a@1") fails :too_many("c")
  expect balance_of("c", catalog, "", "1 a@1, 1 a@2") fails :too_many("c")
}
