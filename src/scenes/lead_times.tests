// When to order, and committing a change whose purchases are late.
import json
import time { Date }
import server/scenarios { wait }
import ../samples { march }
import ./shops { bikes, fasteners, open_shop }
import ./steps {
  add_change, commit, expect_refusal, first_rows, proposal_of, put_plan, reopen, review,
  upload_lists, versions_of, with_accept_late, with_server,
}

with scenarios

test "a lead time says when to order and how many are late, and moves no day" {
  (lead_time, order_by, late) = each(
    (11, "2027-03-01", 0),
    (12, "2027-02-28", 30),
    (18, "2027-02-22", 30),
    (19, "2027-02-21", 70),
  )

  with_server(() => {
    (eve, pam) = open_shop(bikes, "40 bolt, 10 screw", lead_times: "{lead_time} screw")
    change = add_change(eve, ["bolt>screw"])
    (day, _, screw) = first_rows(pam, change)
    expect (day, screw.to_buy) == (march(12), 110)
    expect (screw.order_by, screw.late) == (Date.parse(order_by), late)
  })
}

test "a committed change's proposal just shows that a purchase has become late" {
  with_server(() => {
    (eve, pam) = open_shop(bikes, "50 bolt", "30 bolt@12")
    change = add_change(eve, ["bolt>screw"])
    expect commit(pam, change).status() == 204
    expect put_plan(pam, "50 bolt", bikes.builds, "30 bolt@12", "60 screw").status() == 204
    (day, _, screw) = first_rows(pam, change)
    expect (day, screw.order_by, screw.late) == (march(19), Date.of(2027, 1, 18), 80)
  })
}

test "a day to order that would come before the calendar begins is null" {
  with_server(() => {
    (eve, pam) = open_shop(bikes, "")
    change = add_change(eve, ["bolt>nut"])
    var plan = samples.plan("4 bolt", "1 bike@1", lead_times: "2 nut")
    plan.builds[0].date = Date { year: 0, month: 1, day: 2 }
    expect pam.put("/plan", json.encode(plan)).status() == 204
    (_, _, nut) = first_rows(pam, change)
    expect (nut.needed_by, nut.order_by, nut.late) == (plan.builds[0].date, none, 2)
  })
}

test "a change with a late purchase is committed only if the manager accepts that" {
  with_server(() => {
    (eve, pam) = open_shop(bikes, "40 bolt, 10 screw", lead_times: "19 screw")
    change = add_change(eve, ["bolt>screw"])
    reviewed = review(pam, change)
    for body in [reviewed, with_accept_late(reviewed, "false")] {
      expect_refusal(
        pam.post("{change}/commit", body),
        "arrives_late",
        "screw is needed by 2027-03-12, and 70 would arrive late even if ordered today, "
          + "so send `accept_late` to commit anyway",
      )
    }

    expect pam.post("{change}/commit", with_accept_late(reviewed, "1")).status() == 400
    expect pam.get(change).text_at("status") == "staged"
    expect versions_of(eve, "wheel") == ["..: 2 bolt, 1 nut"]

    accepted = with_accept_late(reviewed, "true")
    expect eve.post("{change}/commit", accepted).status() == 403
    expect pam.post("{change}/commit", accepted).status() == 204
    for body in [reviewed, accepted] {
      expect pam.post("{change}/commit", body).text_at("error") == "is_committed"
    }

    // Lateness refuses nothing else, and has to be accepted again after a reopening.
    expect upload_lists(eve, ["stand: 1 bolt"]).status() == 204
    expect reopen(pam, change).status() == 204
    expect commit(pam, change).text_at("error") == "arrives_late"
  })
}

test "the first late purchase is named, and a part with no purchase is never late" {
  with_server(() => {
    (eve, pam) = open_shop(bikes, "")
    change = add_change(eve, [fasteners])
    for (lead_times, named) in [("5 screw, 5 clip", "clip"), ("5 screw, 4 clip", "screw")] {
      expect put_plan(pam, "", bikes.builds, lead_times: lead_times).status() == 204
      expect commit(pam, change).text_at("message").starts_with("{named} is needed by 2027-03-05")
    }

    expect put_plan(pam, "", bikes.builds, lead_times: "4 screw, 99 wheel, 99 bolt").status() == 204
    expect commit(pam, change).status() == 204
  })
}

test "a new part that has a list is built, so its own lead time makes nothing late" {
  with_server(() => {
    (eve, pam) = open_shop(bikes, "20 wheel", lead_times: "60 disc")
    expect upload_lists(eve, ["disc: 3 rivet"]).status() == 204
    change = add_change(eve, ["wheel>disc"])
    proposal = proposal_of(pam, change)
    expect proposal.groups[0].changeover == march(12)
    expect proposal.purchases.map(row => "{row.to_buy} {row.part}") == ["180 rivet"]
    expect proposal.purchases[0].order_by is none and proposal.purchases[0].late == 0
    expect commit(pam, change).status() == 204
  })
}

test "the purchases of the groups that a reopened change has kept can be late too" {
  with_server(() => {
    (eve, pam) = open_shop(bikes, "40 bolt, 60 nut", lead_times: "7 screw")
    change = add_change(eve, ["bolt>screw", "nut>clip"])
    expect commit(pam, change).status() == 204

    wait(12 * 24h)
    expect reopen(pam, change).status() == 204
    expect proposal_of(pam, change).groups.map(group => (group.changeover, group.is_committed))
      == [(march(12), true), (march(26), false)]
    expect_refusal(
      commit(pam, change),
      "arrives_late",
      "screw is needed by 2027-03-12, and 80 would arrive late even if ordered today, "
        + "so send `accept_late` to commit anyway",
    )
    accepted = with_accept_late(review(pam, change), "true")
    expect pam.post("{change}/commit", accepted).status() == 204
  })
}

test "a proposal that becomes late overnight has to be reviewed again" {
  with_server(() => {
    (eve, pam) = open_shop(bikes, "40 bolt, 10 screw", lead_times: "11 screw")
    change = add_change(eve, ["bolt>screw"])
    reviewed = review(pam, change)
    expect pam.post("{change}/commit", reviewed).status() == 204
    expect reopen(pam, change).status() == 204
    expect review(pam, change) == reviewed

    wait(24h)
    for body in [reviewed, with_accept_late(reviewed, "true")] {
      expect pam.post("{change}/commit", body).text_at("error") == "proposal_changed"
    }

    expect pam.get("{change}/proposal").int_at("purchases.0.late") == 30
  })
}
