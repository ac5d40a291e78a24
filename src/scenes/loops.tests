// Uploads and proposals that would put an assembly inside itself.
import server/scenarios
import ../samples { march }
import ./shops { Product, open_shop }
import ./steps {
  add_change, add_person, commit, expect_no_proposal, expect_refusal, proposal_of, upload_lists,
  versions_of, with_server,
}

with scenarios

test "an upload that would put an assembly inside itself saves none of its lists" {
  with_server(() => {
    eve = add_person("eve", "engineer")
    expect upload_lists(eve, ["bike: 2 wheel", "wheel: 1 hub"]).status() == 204
    refused = upload_lists(eve, ["stand: 1 bolt", "wheel: 1 bike"], from: "2027-04-01")
    expect refused.status() == 409
    expect refused.text_at("message")
      == "an assembly would contain itself on 2027-04-01: wheel > bike > wheel"
    expect eve.get("/lists/stand").status() == 404 and versions_of(eve, "wheel") == ["..: 1 hub"]
  })
}

test "an upload that would make two loops names the one that begins first" {
  (early, late) = each(("a", "b"), ("b", "a"))
  with_server(() => {
    eve = add_person("eve", "engineer")
    expect upload_lists(eve, ["a: 1 bolt", "b: 1 bolt", "c: 1 bolt"]).status() == 204
    expect upload_lists(eve, ["c: 1 {late}"], from: "2027-03-20").status() == 204
    expect_refusal(
      upload_lists(eve, ["{early}: 1 {early}", "{late}: 1 c"], from: "2027-03-10"),
      "contains_itself",
      "an assembly would contain itself on 2027-03-10: {early} > {early}",
    )
    expect_refusal(
      upload_lists(eve, ["new: 1 new", "{late}: 1 c"], from: "2027-03-10"),
      "contains_itself",
      "an assembly would contain itself: new > new",
    )
  })
}

// Once hubs are kits, an axle is inside itself, until axles are rods.
const axle_bikes = Product {
  lists: ["bike: 1 hub, 1 axle", "kit: 1 axle", "axle: 1 hub"],
  builds: "1 bike@5, 1 bike@12",
}

test "there's no loop if the part that would close it runs short that very day" {
  (hub_group, stock, hubs_left, axles_left) = each(
    ("hub>kit@12", "9 hub, 1 axle", 8, 0),
    ("hub>kit@12", "9 hub, 2 axle", 8, 1),
    ("hub>kit", "1 hub, 2 axle", 0, 1),
  )

  with_server(() => {
    (eve, pam) = open_shop(axle_bikes, stock)
    change = add_change(eve, [hub_group, "axle>rod"])
    proposal = proposal_of(pam, change)
    expect proposal.groups.map(group => (group.changeover, group.together[0].leftover))
      == [(march(12), hubs_left), (march(12), axles_left)]
    expect proposal.purchases.map(purchase => "{purchase.to_buy} {purchase.part}") == ["2 rod"]

    expect commit(pam, change).status() == 204
    expect versions_of(eve, "kit") == ["..2027-03-12: 1 axle", "2027-03-12..: 1 rod"]
  })
}

test "a proposal names the day on which its loop begins" {
  (named, stock) = each((12, "9 hub, 3 axle"), (10, "9 hub, 1 axle"))
  with_server(() => {
    (eve, pam) = open_shop(axle_bikes, stock)
    change = add_change(eve, ["hub>kit@{named}", "axle>rod"])
    message = "an assembly would contain itself on {march(named)}: kit > axle > kit"
    expect_no_proposal(pam, change, "contains_itself", message)
  })
}
