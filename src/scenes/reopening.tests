// Taking back the changeovers that are still to come.
import server/scenarios { wait }
import ./shops {
  Product, committed_wheel, open_shop, seated_bikes, usual_groups, usual_stock, weekly,
}
import ./steps { add_change, commit, put_plan, reopen, versions_of, with_server }

with scenarios

test "a change is reopened to make way for a busier plan, and committed again" {
  with_server(() => {
    (eve, pam) = open_shop(seated_bikes, usual_stock)
    change = add_change(eve, usual_groups)
    expect reopen(pam, change).text_at("error") == "nothing_to_reopen"
    expect commit(pam, change).status() == 204
    expect "/changes/{pam.get("/changes?old_part=bolt").text_at("changes.0.id")}" == change
    expect pam.get("/changes?old_part=screw").int_at("changes.size") == 0

    expect reopen(eve, change).status() == 403
    expect reopen(pam, change).status() == 204
    expect versions_of(eve, "wheel") == ["..: 2 bolt, 1 nut"]
    expect put_plan(pam, usual_stock, "{weekly}, 1 bike@8").status() == 204
    expect commit(pam, change).status() == 204
    expect versions_of(eve, "wheel")
      == ["..2027-03-08: 2 bolt, 1 nut", "2027-03-08..: 4 screw, 1 clip"]
  })
}

test "two changes that rely on each other are reopened under a plan with no builds" {
  with_server(() => {
    product = Product {
      lists: ["bike: 1 hub, 1 seat", "hub: 1 bolt", "seat: 1 nut"],
      builds: weekly,
    }

    (eve, pam) = open_shop(product, "4 nut")

    // Nuts and bolts switch after the plan, so they'd be needed if seats or hubs were built again.
    both = [
      add_change(eve, ["hub>axle", "nut>clip"]),
      add_change(eve, ["seat>saddle", "bolt>screw"]),
    ]
    for change in both { expect commit(pam, change).status() == 204 }

    expect put_plan(pam, "", weekly).status() == 204
    for change in both {
      expect reopen(pam, change).text_at("error") == "old_stock_short"
    }

    expect put_plan(pam, "", "").status() == 204
    for change in both { expect reopen(pam, change).status() == 204 }
  })
}

test "a changeover whose day has passed outlasts reopening and discarding" {
  with_server(() => {
    (eve, pam) = open_shop(seated_bikes, usual_stock)
    change = add_change(eve, usual_groups)
    expect commit(pam, change).status() == 204
    wait(9 * 24h)

    expect reopen(pam, change).status() == 204
    proposal = pam.get("{change}/proposal")
    expect proposal.json_at("groups.0.is_committed") == "true"
    expect proposal.json_at("groups.1.is_committed") == "false"

    expect eve.delete(change).status() == 204
    expect pam.get(change).text_at("status") == "committed"
    expect versions_of(eve, "wheel") == committed_wheel
    expect versions_of(eve, "bike").last() == "2027-03-09..: 2 wheel, 2 screw, 1 seat"
    expect reopen(pam, change).text_at("error") == "nothing_to_reopen"
  })
}
