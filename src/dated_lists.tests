import ./samples { march }

// The versions of bike's list, each written as in "5..9: 2 wheel", with days of March.
fn versions(lists: [Str], groups: [(Str, Int)]) -> List<Text> {
  catalog = samples.catalog(lists, groups)
  bike = catalog.find("bike") else panic("there's a bike")
  var texts = List<Text>(), next: Date? = march(1)
  while next is some(day) {
    list = in_force(catalog, bike, day) else panic("a bike has a list")
    lines = list.lines.map(line => "{line.quantity} {line.part}").join(", ")
    texts.push("{day_text(list.from)}..{day_text(list.until)}: {lines}")
    next = list.until
  }

  texts
}

fn day_text(day: Date?) -> Text { day.map(date => "{date.day}") else "" }

test "a group makes one new version, and one that doesn't affect a list makes none" {
  groups = [("bolt>screw 1:2, nut>clip", 5), ("hub>axle", 7)]
  expect versions(["bike: 4 bolt, 4 nut, 1 seat"], groups)
    == ["..5: 4 bolt, 4 nut, 1 seat", "5..: 8 screw, 4 clip, 1 seat"]
}

test "a changeover carries into later versions, and leaves earlier ones alone" {
  lists = ["bike: 1 bolt", "bike@3: 2 bolt", "bike@5: 3 bolt", "bike@8: 4 bolt"]
  expect versions(lists, [("bolt>screw", 5)])
    == ["..3: 1 bolt", "3..5: 2 bolt", "5..8: 3 screw", "8..: 4 screw"]
}

test "a new part that the list already has gets one line, rounded up" {
  expect versions(["bike: 3 bolt, 1 screw"], [("bolt>screw 2:1", 5)])[1] == "5..: 3 screw"
}

test "a new part can be replaced in its turn, before or after it comes in" {
  expect versions(["bike: 1 a"], [("a>b 1:2", 5), ("b>c 1:3", 8)])
    == ["..5: 1 a", "5..8: 2 b", "8..: 6 c"]
  expect versions(["bike: 1 a"], [("a>b 1:2", 8), ("b>c 1:3", 5)]) == ["..8: 1 a", "8..: 6 c"]
}

// No commit can make this split now, but data from before that rule may have one.
test "a split that's already saved is read with each change on its own day" {
  expect versions(["bike: 1 pin, 1 nut"], [("pin>bolt", 8), ("bolt>screw, nut>clip", 5)])
    == ["..5: 1 pin, 1 nut", "5..8: 1 pin, 1 clip", "8..: 1 screw, 1 clip"]
}

test "lines that join are rounded up once, at each replacement" {
  groups = [("a>c", 3), ("b>c 2:1", 3), ("c>d 3:1", 5), ("d>e 2:1", 8)]
  expect versions(["bike: 1 a, 1 b, 1 c, 1 d"], groups)[1..]
    == ["3..5: 3 c, 1 d", "5..8: 2 d", "8..: 1 e"]
}
