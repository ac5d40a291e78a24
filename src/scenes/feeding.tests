// Keeping a group whole, when another substitution's new part is one of its old parts.
import server/scenarios { TestClient }
import ../samples { march }
import ./shops { fasteners, frames, open_shop }
import ./steps {
  add_change, commit, expect_no_proposal, expect_refusal, put_plan, reopen, restart, upload_lists,
  versions_of, with_server,
}

with scenarios

// Expects that a change has no proposal, since the bolts' group would switch before the pins.
fn expect_split(pam: TestClient, change: Str, group_day: Int) {
  message = "the replacement of pin on 2027-03-08 feeds bolt, "
    + "whose group would switch before it, on {march(group_day)}"
  expect_no_proposal(pam, change, "splits_group", message)
  expect pam.get(change).text_at("status") == "staged"
}

test "a group can't switch before a substitution that feeds it" {
  with_server(() => {
    (eve, pam) = open_shop(frames, "20 pin, 10 nut")
    expect commit(pam, add_change(eve, ["pin>bolt"])).status() == 204
    expect_split(pam, add_change(eve, [fasteners]), 5)
    expect versions_of(eve, "frame")
      == ["..2027-03-08: 1 pin, 1 nut", "2027-03-08..: 1 bolt, 1 nut"]
  })
}

test "a substitution feeds a group through further replacements, on any day" {
  with_server(() => {
    (eve, pam) = open_shop(frames, "20 pin, 10 nut")
    expect upload_lists(eve, ["rack: 1 peg"]).status() == 204
    expect put_plan(pam, "20 pin, 10 nut", "{frames.builds}, 1 rack@3").status() == 204
    expect commit(pam, add_change(eve, ["pin>peg"])).status() == 204
    expect commit(pam, add_change(eve, ["peg>bolt"])).status() == 204
    expect versions_of(eve, "rack").last() == "2027-03-03..: 1 bolt"
    expect_split(pam, add_change(eve, [fasteners]), 3)
  })
}

test "a substitution can't switch after a committed group that it feeds" {
  with_server(() => {
    (eve, pam) = open_shop(frames, "20 pin, 10 nut")
    expect upload_lists(eve, ["rack: 1 bolt"]).status() == 204
    expect commit(pam, add_change(eve, [fasteners])).status() == 204
    expect_split(pam, add_change(eve, ["pin>bolt"]), 5)
    expect pam.get("{add_change(eve, ["pin>screw"])}/proposal").text_at("groups.0.changeover")
      == "2027-03-08"
  })
}

test "a named day can't put a group before a substitution that feeds it" {
  with_server(() => {
    (eve, pam) = open_shop(frames, "20 pin, 40 nut, 40 bolt")
    expect commit(pam, add_change(eve, ["pin>bolt@8"])).status() == 204
    expect_split(pam, add_change(eve, ["{fasteners}@7"]), 7)
    expect commit(pam, add_change(eve, ["{fasteners}@8"])).status() == 204
  })
}

test "a group that was committed on top of a substitution is reopened first" {
  with_server(() => {
    (eve, pam) = open_shop(frames, "20 pin, 20 nut")
    feeder = add_change(eve, ["pin>bolt"])
    expect commit(pam, feeder).status() == 204
    group = add_change(eve, [fasteners])

    // The order of the commits is saved, and doesn't depend on the clock.
    scenarios.move_clock(-1h)
    expect commit(pam, group).status() == 204
    restart()

    expect_refusal(
      reopen(pam, feeder),
      "splits_group",
      "the replacement of pin on 2027-03-08 feeds bolt, "
        + "whose group switches on 2027-03-08, so reopen that group's change first",
    )
    expect versions_of(eve, "frame")
      == ["..2027-03-08: 1 pin, 1 nut", "2027-03-08..: 1 screw, 1 clip"]

    for change in [group, feeder] { expect reopen(pam, change).status() == 204 }

    expect versions_of(eve, "frame") == ["..: 1 pin, 1 nut"]
  })
}

test "a substitution that was committed after the group that it feeds can be reopened" {
  with_server(() => {
    (eve, pam) = open_shop(frames, "20 pin, 30 nut, 10 bolt")
    expect upload_lists(eve, ["rack: 1 bolt"]).status() == 204
    expect commit(pam, add_change(eve, [fasteners])).status() == 204
    feeder = add_change(eve, ["pin>bolt"])
    expect commit(pam, feeder).status() == 204
    expect versions_of(eve, "frame") == [
      "..2027-03-08: 1 pin, 1 nut",
      "2027-03-08..2027-03-12: 1 bolt, 1 nut",
      "2027-03-12..: 1 screw, 1 clip",
    ]

    expect reopen(pam, feeder).status() == 204
  })
}

test "a reopening's other refusals come before that of a split group" {
  with_server(() => {
    (eve, pam) = open_shop(frames, "20 nut")
    expect upload_lists(eve, ["pin: 1 wire"]).status() == 204
    changes = ["pin>bolt", "wire>rod", fasteners].map(group => {
      change = add_change(eve, [group])
      expect commit(pam, change).status() == 204
      change
    })

    // Pins would be built again, and there's no wire.
    expect reopen(pam, changes[0]).text_at("error") == "old_stock_short"
    expect put_plan(pam, "", "").status() == 204
    expect reopen(pam, changes[0]).text_at("error") == "splits_group"
  })
}
