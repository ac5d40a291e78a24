// Committing a change, and what that then asks of later writes.
import server/scenarios
import ./shops {
  Product, bikes, committed_bike, committed_wheel, open_shop, seated_bikes, usual_groups,
  usual_stock, weekly,
}
import ./steps {
  add_change, commit, expect_refusal, log_in, put_plan, reopen, review, stage, upload_lists,
  versions_of, with_server,
}

with scenarios

test "a commit gives every affected list its dated versions, once" {
  with_server(() => {
    (eve, pam) = open_shop(seated_bikes, usual_stock)
    change = add_change(eve, usual_groups)
    expect commit(eve, change).status() == 403 and commit(log_in("root"), change).status() == 403
    expect commit(pam, change).status() == 204
    expect versions_of(eve, "bike") == committed_bike
      and versions_of(eve, "wheel") == committed_wheel
    expect pam.get(change).text_at("status") == "committed"
    expect pam.get("{change}/proposal").int_at("purchases.2.to_buy") == 30

    expect commit(pam, change).text_at("error") == "is_committed"
    expect eve.delete(change).text_at("error") == "is_committed"
    expect stage(eve, ["bolt>rivet"]).text_at("error") == "already_replaced"
    expect stage(eve, ["screw>bolt"]).text_at("error") == "replaces_itself"
  })
}

test "a proposal that has changed since its review isn't committed" {
  with_server(() => {
    (eve, pam) = open_shop(seated_bikes, usual_stock)
    change = add_change(eve, usual_groups)
    reviewed = review(pam, change)
    expect put_plan(pam, "8 bolt, 6 nut, 2 seat", weekly).status() == 204
    expect pam.post("{change}/commit", reviewed).text_at("error") == "proposal_changed"
    expect pam.get(change).text_at("status") == "staged"
  })
}

test "a repeated commit or reopening gets its first answer, even after a discard" {
  with_server(() => {
    (eve, pam) = open_shop(seated_bikes, usual_stock)
    change = add_change(eve, usual_groups)
    reviewed = review(pam, change)
    (first, second) =
      (pam.with_header("idempotency-key", "1"), pam.with_header("idempotency-key", "2"))
    expect first.post("{change}/commit", reviewed).status() == 204
    expect reopen(second, change).status() == 204
    expect eve.delete(change).status() == 204

    expect first.post("{change}/commit", reviewed).status() == 204
    expect reopen(second, change).status() == 204
    for fresh in [pam.post("{change}/commit", reviewed), reopen(pam, change)] {
      expect fresh.status() == 404 and fresh.body == pam.get(change).body
    }
  })
}

test "after a commit, no write may need more old stock than exists" {
  with_server(() => {
    (eve, pam) = open_shop(seated_bikes, usual_stock)
    change = add_change(eve, usual_groups)
    expect commit(pam, change).status() == 204

    expect put_plan(pam, usual_stock, "{weekly}, 1 bike@8").text_at("message")
      == "bolt would run short on 2027-03-08, and by 3 before its committed changeover"
    expect put_plan(pam, "4 bolt, 6 nut, 2 seat", weekly).text_at("error") == "old_stock_short"
    expect upload_lists(eve, ["wheel: 4 bolt, 1 nut"]).text_at("error") == "old_stock_short"

    expect put_plan(pam, usual_stock, "{weekly}, 9 wheel@9").status() == 204
    expect upload_lists(eve, ["wheel: 3 bolt, 1 nut"]).status() == 204
    expect versions_of(eve, "wheel").last() == "2027-03-09..: 6 screw, 1 clip"
  })
}

test "a plan can't delay or drop an order that a committed changeover needs" {
  with_server(() => {
    (eve, pam) = open_shop(bikes, "50 bolt", "30 bolt@12")
    change = add_change(eve, ["bolt>screw"])
    expect commit(pam, change).status() == 204
    for orders in ["30 bolt@13", ""] {
      expect_refusal(
        put_plan(pam, "50 bolt", bikes.builds, orders),
        "old_stock_short",
        "bolt would run short on 2027-03-12, and by 30 before its committed changeover",
      )
    }

    // A new list is checked against the orders too, each from its own day.
    expect put_plan(pam, "50 bolt", bikes.builds, "900 bolt@12").status() == 204
    expect upload_lists(eve, ["bike: 2 wheel, 1 bolt"]).status() == 204
    expect upload_lists(eve, ["bike: 2 wheel, 2 bolt"]).text_at("error") == "old_stock_short"
  })
}

test "a list that's written after a commit switches on the same day" {
  with_server(() => {
    (eve, pam) = open_shop(seated_bikes, usual_stock)
    change = add_change(eve, usual_groups)
    expect commit(pam, change).status() == 204
    expect upload_lists(eve, ["stand: 1 nut, 1 bolt"]).status() == 204
    expect versions_of(eve, "stand")
      == ["..2027-03-09: 1 nut, 1 bolt", "2027-03-09..: 1 clip, 2 screw"]

    expect upload_lists(eve, ["clip: 1 nut"]).text_at("error") == "contains_itself"
    expect upload_lists(eve, ["crate: 1000000000 bolt"]).text_at("error") == "too_many"
  })
}

test "a ratio applies to the whole of a line that an earlier change added to" {
  with_server(() => {
    product = Product { lists: ["bike: 1 pin, 1 bolt"], builds: weekly }
    (eve, pam) = open_shop(product, "1 pin, 3 bolt")
    expect commit(pam, add_change(eve, ["pin>bolt"])).status() == 204

    change = add_change(eve, ["bolt>clamp 2:1"])
    expect commit(pam, change).status() == 204
    expect versions_of(eve, "bike")[1..]
      == ["2027-03-09..2027-03-16: 2 bolt", "2027-03-16..: 1 clamp"]
    expect pam.get("{change}/proposal").int_at("purchases.0.to_buy") == 2
  })
}
