import ./samples

test "a part is replaced only once, and never by itself" {
  expect samples.catalog([], [("a>b", 5), ("a>c", 6)]) fails :already_replaced("a", "b")
  expect samples.catalog([], [("a>b", 5), ("b>c", 6), ("c>a", 7)]) fails :replaces_itself("c")
}

test "an assembly is affected only if it would have the old part from the changeover on" {
  catalog = samples.catalog(
    [
      "gone: 1 a", "gone@5: 1 x", "late: 1 a", "late@6: 1 x", "later: 1 x", "later@9: 1 a",
      "top: 1 late",
    ],
    [("a>b", 5)],
  )
  assemblies = catalog.affected_assemblies().values().flat_map(set => set.keys())
  expect assemblies.map(part => catalog.parts[part].number) == ["late", "later"]
}

test "a ratio can't make a line too large" {
  catalog = samples.catalog(["bike: 600000000 a"], [("a>b 1:2", 5)])
  expect catalog.affected_assemblies() fails :too_many("b")
}
