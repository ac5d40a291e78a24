// What a proposal shows, given the stock and the open orders.
import json
import server/scenarios { wait }
import ../samples { march }
import ./shops { bikes, fasteners, open_shop, seated_bikes, usual_groups, usual_stock }
import ./steps { add_change, commit, first_rows, log_in, restart, with_server }

with scenarios

test "a proposal shows the days, the leftover stock and what to buy" {
  with_server(() => {
    (eve, pam) = open_shop(seated_bikes, usual_stock)
    change = add_change(eve, usual_groups)
    proposal = pam.get("{change}/proposal")
    expect proposal.text_at("groups.0.changeover") == "2027-03-09"
    expect proposal.text_at("groups.1.changeover") == "2027-03-16"
    expect proposal.json_at("groups.0.together.1")
      == `{"old_part":"nut","new_part":"clip","ratio":{"old_units":1,"new_units":1},`
        + `"switch_on":null,"stock":6,"on_order":0,"used":2,"leftover":4,"cancel":[],`
        + `"runs_short_on":"2027-03-23","assemblies":["wheel"]}`
    expect proposal.json_at("purchases.2")
      == `{"part":"screw","needed":30,"stock":0,"on_order":0,"to_buy":30,"needed_by":"2027-03-09",`
        + `"order_by":null,"late":0}`
    expect pam.get("/changes/nothing/proposal").status() == 404

    wait(9 * 24h)
    expect log_in("pam").get("{change}/proposal").text_at("error") == "plan_out_of_date"
  })
}

test "stock whose number differs only in case is another part's" {
  with_server(() => {
    (eve, pam) = open_shop(bikes, "500 Bolt")
    (day, bolt, screw) = first_rows(pam, add_change(eve, ["bolt>screw"]))
    expect (day, bolt.stock, bolt.leftover, screw.to_buy) == (march(5), 0, 0, 160)
  })
}

test "an order supplies the builds of its own day, and no earlier one" {
  with_server(() => {
    (eve, pam) = open_shop(bikes, "50 bolt", "30 bolt@12")
    change = add_change(eve, ["bolt>screw"])
    (day, bolt, screw) = first_rows(pam, change)
    expect (day, screw.to_buy) == (march(19), 80)
    expect (bolt.stock, bolt.on_order, bolt.used, bolt.leftover) == (50, 30, 80, 0)
    expect bolt.cancel.is_empty()
  })
}

test "a group switches on the first day short, even if more arrives the next day" {
  with_server(() => {
    (eve, pam) = open_shop(bikes, "50 bolt", "30 bolt@13")
    change = add_change(eve, ["bolt>screw"])
    (day, bolt, screw) = first_rows(pam, change)
    expect (day, screw.to_buy) == (march(12), 120)
    expect (bolt.runs_short_on, bolt.used, bolt.leftover) == (march(12), 40, 40)
    expect bolt.cancel.map(unused => (unused.quantity, unused.date)) == [(30, march(13))]
  })
}

test "a proposal says which orders to cancel, and its commit leaves them in the plan" {
  with_server(() => {
    (stock, orders) = ("50 bolt, 40 nut", "200 bolt@20, 60 bolt@10, 40 bolt@10")
    (eve, pam) = open_shop(bikes, stock, orders)
    change = add_change(eve, [fasteners])
    (day, bolt, _) = first_rows(pam, change)
    expect (day, bolt.on_order, bolt.used, bolt.leftover) == (march(19), 300, 80, 270)
    expect bolt.runs_short_on is none
    expect pam.get("{change}/proposal").json_at("groups.0.together.0.cancel")
      == `[{"date":"2027-03-10","quantity":70},{"date":"2027-03-20","quantity":200}]`

    expect commit(pam, change).status() == 204
    restart()
    expect pam.get("/plan").body == json.encode(samples.plan(stock, bikes.builds, orders))
  })
}

test "ordered subassemblies are taken before any more are built" {
  (orders, changeover) = each(("20 wheel@12", 26), ("100 wheel@20", 19))
  with_server(() => {
    (eve, pam) = open_shop(bikes, "80 bolt", orders)
    change = add_change(eve, ["bolt>screw"])
    (day, _, screw) = first_rows(pam, change)
    expect (day, screw.to_buy) == (march(changeover), 40)
  })
}

test "an order that comes too late doesn't cover a purchase" {
  with_server(() => {
    (eve, pam) = open_shop(bikes, "40 bolt, 10 screw", "500 screw@20")
    change = add_change(eve, ["bolt>screw"])
    (day, _, screw) = first_rows(pam, change)
    expect (day, screw.needed, screw.stock, screw.on_order) == (march(12), 120, 10, 500)
    expect (screw.to_buy, screw.needed_by) == (70, march(12))
    expect (screw.order_by, screw.late) == (none, 0)
  })
}

test "an order that comes in time isn't bought again, whatever its lead time" {
  with_server(() => {
    (eve, pam) = open_shop(bikes, "40 bolt, 10 screw", "500 screw@12", "60 screw")
    change = add_change(eve, ["bolt>screw"])
    (day, _, screw) = first_rows(pam, change)
    expect (day, screw.to_buy, screw.needed_by) == (march(12), 0, none)
    expect (screw.order_by, screw.late) == (none, 0)
  })
}
