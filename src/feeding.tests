import ./samples { march }

// Each group comes with its day.
fn check_groups(committed: [(Str, Int)], proposed: [(Str, Int)]) {
  check_proposal(samples.catalog([], committed + proposed), committed.size)
}

const fasteners = "bolt>screw, nut>clip"

test "a group may switch with or after its feeder, whichever is committed first" {
  day = each(7, 8, 9)
  both: List<(Str, Int)> = [("pin>bolt", 8), (fasteners, day)]
  at = each(0, 1)
  (first, second) = (both[at], both[1 - at])
  if day == 7 {
    expect check_groups([first], [second]) fails :splits_group(Feed {
      part: "pin",
      fed: "bolt",
      ..,
    })
  } else {
    expect check_groups([first], [second]) succeeds
  }
}

test "a substitution can't join a late feeder to a group, even if it's in time itself" {
  expect check_groups([("pin>peg", 8), (fasteners, 5)], [("peg>bolt", 3)]) fails :splits_group(
    Feed { part: "pin", fed: "bolt", .. }
  )
}

test "a split that's already saved blocks only a change that makes another" {
  split: List<(Str, Int)> = [("pin>bolt", 8), (fasteners, 5)]
  expect check_groups(split, []) succeeds
  expect check_groups(split, [("seat>saddle, post>stem", 3)]) succeeds
  expect check_groups(split, [("screw>rivet", 3), ("tack>pin", 5)]) succeeds

  // Pins now feed both of the group's old parts, but it's the same split.
  expect check_groups(split, [("screw>nut", 5)]) succeeds

  expect check_groups(split, [("tack>pin", 6)]) fails :splits_group(Feed {
    part: "tack",
    fed: "bolt",
    ..,
  })

  expect check_groups(split, [("screw>rivet, seat>saddle", 6)]) fails :splits_group(Feed {
    part: "pin",
    fed: "screw",
    ..,
  })
}

// Reopens pin>bolt, on which the fasteners rely. Each commit has its revision and its hour.
fn reopen_pins(pins: (Int, Int), others: (Int, Int)) {
  groups = [("pin>bolt", pins), (fasteners, others)].map(((together, (revision, hour))) => Group {
    together: samples.group(together),
    committed: Commitment {
      changeover: march(8),
      by: "pam",
      at: Moment.epoch() + 1h * hour,
      revision,
    },
  })

  all = samples.catalog([], [("pin>bolt", 8), (fasteners, 8)])
  check_reopening(all, groups[..1], groups[1..], march(8))
}

test "commits that were saved with no revision go by their times, before all that have one" {
  expect reopen_pins((0, 1), (0, 2)) fails :feeds_later_group(_)
  expect reopen_pins((0, 2), (0, 1)) succeeds
  expect reopen_pins((0, 2), (7, 1)) fails :feeds_later_group(_)
  expect reopen_pins((7, 1), (0, 2)) succeeds
}
