// Substitutions that name their day with `switch_on`.
import time { Date }
import server/scenarios { Reply, TestClient, wait }
import ../samples { march }
import ./shops { bikes, fasteners, open_shop }
import ./steps {
  add_change, add_person, commit, expect_no_proposal, expect_refusal, first_rows, path_of,
  proposal_of, put_plan, reopen, restart, review, stage, upload_lists, versions_of,
  with_accept_late, with_server,
}

with scenarios

// Stages bolt>screw, with this JSON after its parts.
fn stage_bolts(eve: TestClient, more_fields: Str) -> Reply {
  start = `{"title":"Screws","groups":[{"together":[{"old_part":"bolt","new_part":"screw"`
  eve.post("/changes", start + more_fields + "}]}]}")
}

test "a substitution shows its named day, or null, in its change and its proposal" {
  (sent, shown) =
    each(("", "null"), (`,"switch_on":null`, "null"), (`,"switch_on":"2027-03-26"`, `"2027-03-26"`))

  with_server(() => {
    (eve, pam) = open_shop(bikes, "120 bolt")
    staged = stage_bolts(eve, sent)
    change = path_of(staged)
    for reply in [staged, pam.get(change), pam.get("{change}/proposal")] {
      expect reply.json_at("groups.0.together.0.switch_on") == shown
    }

    expect first_rows(pam, change).0 == march(26)
  })
}

test "a named day that isn't a date stages nothing" {
  with_server(() => {
    eve = add_person("eve", "engineer")
    expect upload_lists(eve, ["bike: 4 bolt"]).status() == 204
    for day in [`"2027-02-30"`, "5", `""`, "false", `"2027-3-10"`, `"2027-03-10T00:00:00Z"`] {
      expect stage_bolts(eve, `,"switch_on":` + day).status() == 400
    }

    expect eve.get("/changes").int_at("changes.size") == 0
  })
}

test "a part switches on its named day, however much of it is left" {
  (named, used, to_buy, needed_by) =
    each((1, 0, 160, 5), (10, 40, 120, 12), (12, 40, 120, 12), (13, 80, 80, 19))
  with_server(() => {
    (eve, pam) = open_shop(bikes, "120 bolt")
    change = add_change(eve, ["bolt>screw@{named}"])
    (day, bolt, screw) = first_rows(pam, change)
    expect (day, bolt.used, bolt.leftover) == (march(named), used, 120 - used)
    expect bolt.runs_short_on == march(26)
    expect (screw.to_buy, screw.needed_by) == (to_buy, march(needed_by))

    expect commit(pam, change).status() == 204
    expect versions_of(eve, "wheel") == ["..{day}: 2 bolt, 1 nut", "{day}..: 2 screw, 1 nut"]
  })
}

test "a named day may come after the last build" {
  named = each("2027-04-15", "9999-12-31")
  with_server(() => {
    (eve, pam) = open_shop(bikes, "500 bolt")
    unnamed = add_change(eve, ["bolt>screw"])
    expect first_rows(pam, unnamed).0 == march(27)

    change = path_of(stage_bolts(eve, ",\"switch_on\":\"{named}\""))
    (day, bolt, screw) = first_rows(pam, change)
    expect ("{day}", bolt.used, bolt.leftover) == (named, 160, 340)
    expect (bolt.runs_short_on, screw.to_buy) == (none, 0)

    expect commit(pam, change).status() == 204
    expect versions_of(eve, "wheel") == ["..{day}: 2 bolt, 1 nut", "{day}..: 2 screw, 1 nut"]
  })
}

test "what to cancel, when to order and what's late follow from the named day" {
  with_server(() => {
    (eve, pam) = open_shop(bikes, "40 bolt", "80 bolt@8", "14 screw")
    change = add_change(eve, ["bolt>screw@10"])
    (_, bolt, screw) = first_rows(pam, change)
    expect bolt.cancel.map(unused => (unused.quantity, unused.date)) == [(80, march(8))]
    expect (screw.to_buy, screw.order_by, screw.late) == (120, Date.of(2027, 2, 26), 40)

    reviewed = review(pam, change)
    refused = pam.post("{change}/commit", reviewed)
    expect refused.status() == 409 and refused.text_at("error") == "arrives_late"
    expect pam.post("{change}/commit", with_accept_late(reviewed, "true")).status() == 204
  })
}

test "a group that names no day is given one, beside a group that does" {
  with_server(() => {
    (eve, pam) = open_shop(bikes, "120 bolt, 40 nut")
    change = add_change(eve, ["bolt>screw@10", "nut>clip"])
    proposal = proposal_of(pam, change)
    expect proposal.groups.map(group => group.changeover) == [march(10), march(19)]
    expect proposal.purchases.map(purchase => "{purchase.to_buy} {purchase.part}")
      == ["40 clip", "120 screw"]
  })
}

test "a day that's named for one part is the day of its whole group" {
  group = each("bolt>screw@10, nut>clip", "bolt>screw, nut>clip@10", "bolt>screw@10, nut>clip@10")
  with_server(() => {
    (eve, pam) = open_shop(bikes, "120 bolt, 40 nut")
    change = add_change(eve, [group])
    proposal = proposal_of(pam, change)
    expect proposal.groups[0].together.map(row => row.switch_on)
      == samples.group(group).map(substitution => substitution.switch_on)

    expect commit(pam, change).status() == 204
    expect versions_of(eve, "wheel")
      == ["..2027-03-10: 2 bolt, 1 nut", "2027-03-10..: 2 screw, 1 clip"]
  })
}

test "a named day outlasts a commit, a restart and a reopening" {
  with_server(() => {
    (eve, pam) = open_shop(bikes, "120 bolt")
    change = add_change(eve, ["bolt>screw@10"])
    expect commit(pam, change).status() == 204
    restart()
    for path in [change, "{change}/proposal"] {
      expect pam.get(path).text_at("groups.0.together.0.switch_on") == "2027-03-10"
    }

    expect reopen(pam, change).status() == 204
    expect pam.get(change).text_at("groups.0.together.0.switch_on") == "2027-03-10"
    expect versions_of(eve, "wheel") == ["..: 2 bolt, 1 nut"]
    expect first_rows(pam, change).0 == march(10)
  })
}

test "a day that has passed isn't staged, and nor are two days for one group" {
  with_server(() => {
    eve = add_person("eve", "engineer")
    expect upload_lists(eve, ["bike: 4 bolt, 4 nut, 1 seat"]).status() == 204
    expect_refusal(
      stage_bolts(eve, `,"switch_on":"2027-02-28"`),
      "day_has_passed",
      "2027-02-28 has passed, so its lists can't change",
    )
    expect_refusal(
      stage(eve, ["seat>saddle, bolt>screw@10, nut>clip@12"]),
      "splits_group",
      "nut can't switch on 2027-03-12, since its group also names 2027-03-10",
    )

    wait(24h)
    expect stage(eve, ["bolt>screw@10, nut>clip@1"]).text_at("error") == "day_has_passed"
    expect eve.get("/changes").int_at("changes.size") == 0
  })
}

test "a change has no proposal once its named day has passed, unless it was committed" {
  with_server(() => {
    (eve, pam) = open_shop(bikes, "120 bolt, 40 nut")
    change = add_change(eve, ["bolt>screw@2"])
    other = add_change(eve, ["nut>clip@2", "wheel>disc@4"])
    expect commit(pam, other).status() == 204
    wait(24h)
    reviewed = review(pam, change)

    wait(24h)
    for reply in [pam.get("{change}/proposal"), pam.post("{change}/commit", reviewed)] {
      expect_refusal(reply, "day_has_passed", "2027-03-02 has passed, so its lists can't change")
    }

    // The nuts have switched, so just the wheels are taken back.
    expect reopen(pam, other).status() == 204
    expect commit(pam, other).status() == 204
    expect versions_of(eve, "wheel")
      == ["..2027-03-02: 2 bolt, 1 nut", "2027-03-02..: 2 bolt, 1 clip"]
    expect eve.delete(change).status() == 204
  })
}

test "a named day has no proposal until all of its group's old stock lasts until then" {
  (stock, short) = each(
    ("50 bolt, 60 nut", "bolt would run short on 2027-03-12, and by 70"),
    ("120 bolt, 59 nut", "nut would run short on 2027-03-19, and by 1"),
  )

  with_server(() => {
    (eve, pam) = open_shop(bikes, stock)
    change = add_change(eve, ["bolt>screw@20, nut>clip"])
    expect_no_proposal(pam, change, "old_stock_short", "{short} before its group's `switch_on`")

    expect versions_of(eve, "wheel") == ["..: 2 bolt, 1 nut"]
    expect put_plan(pam, stock, bikes.builds, "70 bolt@12, 1 nut@19").status() == 204
    expect commit(pam, change).status() == 204
    expect_refusal(
      put_plan(pam, stock, bikes.builds),
      "old_stock_short",
      "{short} before its committed changeover",
    )
  })
}

test "a refusal names the old part that's short earliest" {
  (stock, short) = each(
    ("120 bolt, 40 nut", "nut would run short on 2027-03-19, and by 40"),
    ("80 bolt, 40 nut", "bolt would run short on 2027-03-19, and by 80"),
  )

  with_server(() => {
    (eve, pam) = open_shop(bikes, stock)
    change = add_change(eve, ["{fasteners}@31"])
    expect_no_proposal(pam, change, "old_stock_short", "{short} before its group's `switch_on`")

    expect put_plan(pam, "160 bolt, 80 nut", bikes.builds).status() == 204
    expect commit(pam, change).status() == 204
    expect_refusal(
      put_plan(pam, stock, bikes.builds),
      "old_stock_short",
      "{short} before its committed changeover",
    )
  })
}
