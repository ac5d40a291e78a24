import ./samples { march }

fn order_on(catalog: Catalog, day: Date) -> List<Text> {
  Nesting.of(catalog).top_down(catalog, day).map(part => catalog.parts[part].number)
}

test "an assembly comes before everything inside it" {
  catalog = samples.catalog(["hub: 2 bolt", "bike: 2 wheel, 1 hub", "wheel: 1 hub"])
  expect order_on(catalog, march(1)) == ["bike", "wheel", "hub"]
}

test "an assembly can't contain itself, directly or through others" {
  expect Nesting.of(samples.catalog(["a: 1 a"])) fails :contains_itself(_, ["a", "a"])
  expect Nesting.of(samples.catalog(["a: 1 b", "b: 1 c", "c: 1 x, 1 a"])) fails :contains_itself(
    _,
    [_, _, _, _],
  )
}

test "two assemblies can trade places, but not overlap by a day" {
  swapped = samples.catalog(["a: 1 b", "b: 1 x", "a@5: 1 x", "b@5: 1 a"])
  expect order_on(swapped, march(4)) == ["a", "b"] and order_on(swapped, march(5)) == ["b", "a"]

  overlapping = samples.catalog(["a: 1 b", "b: 1 x", "a@5: 1 x", "b@4: 1 a"])
  expect Nesting.of(overlapping) fails :contains_itself(Date { day: 4, .. }, _)
}

test "a changeover can't put an assembly inside itself" {
  // A kit that holds the old part would hold itself, once that's replaced by the kit.
  kit = samples.catalog(["bike: 1 hub", "kit: 1 hub, 1 spacer"], [("hub>kit", 5)])
  expect Nesting.of(kit) fails :contains_itself(Date { day: 5, .. }, ["kit", "kit"])

  in_time = samples.catalog(["bike: 1 hub", "kit: 1 hub", "kit@5: 1 axle"], [("hub>kit", 5)])
  expect order_on(in_time, march(5)) == ["bike", "kit"]
}
