// These tests run the real server on a simulated network, disk and clock. Each begins on
// 2027-03-01.
import json
import tasks
import server/access_test { Customer }
import server/request_search
import server/scenarios { TestClient, wait }
import ./model { Factory, Review }
import ./proposals { Proposal }
import ./samples { march }
import ./scenes/shops {
  Product, add_staff, bikes, committed_bike, committed_wheel, fasteners, frames, open_shop,
  seated_bikes, usual_groups, usual_stock, weekly,
}
import ./scenes/steps {
  SentGroup, add_change, add_person, commit, expect_no_proposal, expect_refusal, lines_on, log_in,
  path_of, proposal_of, put_plan, reopen, review, stage, upload_lists, versions_of,
  with_accept_late, with_server,
}

test "an upload that would put an assembly inside itself saves none of its lists" with scenarios {
  with_server(() => {
    eve = add_person("eve", "engineer")
    expect upload_lists(eve, ["bike: 2 wheel", "wheel: 1 hub"]).status() == 204
    refused = upload_lists(eve, ["stand: 1 bolt", "wheel: 1 bike"], from: "2027-04-01")
    expect refused.status() == 409
    expect refused.text_at("message")
      == "an assembly would contain itself on 2027-04-01: wheel > bike > wheel"
    expect eve.get("/lists/stand").status() == 404 and versions_of(eve, "wheel") == ["..: 1 hub"]
  })
}

test "an upload that would make two loops names the one that begins first" with scenarios {
  (early, late) = each(("a", "b"), ("b", "a"))
  with_server(() => {
    eve = add_person("eve", "engineer")
    expect upload_lists(eve, ["a: 1 bolt", "b: 1 bolt", "c: 1 bolt"]).status() == 204
    expect upload_lists(eve, ["c: 1 {late}"], from: "2027-03-20").status() == 204
    expect_refusal(
      upload_lists(eve, ["{early}: 1 {early}", "{late}: 1 c"], from: "2027-03-10"),
      "contains_itself",
      "an assembly would contain itself on 2027-03-10: {early} > {early}",
    )
    expect_refusal(
      upload_lists(eve, ["new: 1 new", "{late}: 1 c"], from: "2027-03-10"),
      "contains_itself",
      "an assembly would contain itself: new > new",
    )
  })
}

test "two engineers can't each add half of a loop at the same time" with scenarios {
  with_server(() => {
    eve = add_person("eve", "engineer")
    lists = ["a: 1 b", "b: 1 a"]
    statuses =
      simulate(only: [], () => tasks.map_index(2, i => upload_lists(eve, [lists[i]]).status()))
    expect statuses.sorted() == [204, 409]
  })
}

// Once hubs are kits, an axle is inside itself, until axles are rods.
const axle_bikes = Product {
  lists: ["bike: 1 hub, 1 axle", "kit: 1 axle", "axle: 1 hub"],
  builds: "1 bike@5, 1 bike@12",
}

test "there's no loop if the part that would close it runs short that very day" with scenarios {
  (hub_group, stock, hubs_left, axles_left) = each(
    ("hub>kit@12", "9 hub, 1 axle", 8, 0),
    ("hub>kit@12", "9 hub, 2 axle", 8, 1),
    ("hub>kit", "1 hub, 2 axle", 0, 1),
  )

  with_server(() => {
    (eve, pam) = open_shop(axle_bikes, stock)
    change = add_change(eve, [hub_group, "axle>rod"])
    proposal = proposal_of(pam, change)
    expect proposal.groups.map(group => (group.changeover, group.together[0].leftover))
      == [(march(12), hubs_left), (march(12), axles_left)]
    expect proposal.purchases.map(purchase => "{purchase.to_buy} {purchase.part}") == ["2 rod"]

    expect commit(pam, change).status() == 204
    expect versions_of(eve, "kit") == ["..2027-03-12: 1 axle", "2027-03-12..: 1 rod"]
  })
}

test "a proposal names the day on which its loop begins" with scenarios {
  (named, stock) = each((12, "9 hub, 3 axle"), (10, "9 hub, 1 axle"))
  with_server(() => {
    (eve, pam) = open_shop(axle_bikes, stock)
    change = add_change(eve, ["hub>kit@{named}", "axle>rod"])
    message = "an assembly would contain itself on {march(named)}: kit > axle > kit"
    expect_no_proposal(pam, change, "contains_itself", message)
  })
}

fn upload_factory(eve: TestClient, pam: TestClient, factory: Factory) {
  for version in factory.versions {
    lines = version.lines.map(((part, quantity)) => "{quantity} {part}").join(", ")
    from = march(max(version.from, 1))
    expect upload_lists(eve, ["{version.assembly}: {lines}"], from: "{from}").status() == 204
  }

  expect pam.put("/plan", json.encode(factory.plan())).status() == 204
}

// Stages and commits the factory's last group, which follows the committed ones. It returns the
// days of them all, or none if the model refuses that group too.
fn commit_last_group(
  eve: TestClient,
  pam: TestClient,
  factory: Factory,
  asked: Review,
) -> List<Int>? {
  together = factory.together(asked.first_group)
  groups = [SentGroup { together }]
  staged = eve.post("/changes", json.object().put("title", "A").put("groups", groups).finish())
  swaps = factory.swaps.filter(swap => swap.group == asked.first_group)
  if swaps.any(swap => swaps.any(other => other.new_part == swap.old_part)) {
    expect staged.status() == 400
    return none
  }

  named = factory.named_days(asked.first_group)
  is_past = named.any(day => day < asked.today)
  if is_past or named.size > 1 {
    expect staged.text_at("error") == if is_past { "day_has_passed" } else { "splits_group" }
    return none
  }

  at_once = asked.committed_days + [asked.today]
  if swaps.any(swap => factory.users_of(swap.old_part, asked.today, at_once).is_empty()) {
    expect staged.text_at("error") == "not_used"
    return none
  }

  change = path_of(staged)
  proposal = pam.get("{change}/proposal")
  days = factory.latest_days(asked) else {
    expect proposal.status() == 409
    return none
  }

  if factory.newly_splits(asked, days) {
    expect proposal.status() == 409 and proposal.text_at("error") == "splits_group"
    return none
  }

  shown = json.decode<Proposal>(proposal.body)
  factory.expect_proposal(shown, asked, days)
  var reviewed = review(pam, change)
  if shown.purchases.any(purchase => purchase.late > 0) {
    expect pam.post("{change}/commit", reviewed).text_at("error") == "arrives_late"
    reviewed = with_accept_late(reviewed, "true")
  }

  expect pam.post("{change}/commit", reviewed).status() == 204
  expect pam.get(change).text_at("groups.0.committed.changeover")
    == "{march(days[asked.first_group])}"
  days
}

// Every list is compared on every day, so a commit that changed a past one would be noticed too.
fn expect_lists(client: TestClient, factory: Factory, days: [Int]) {
  for assembly in factory.assemblies() {
    for day in 1..=model.last_delivery_day {
      lines = lines_on(client, "{assembly}", day)
      expect List.filled_by(model.part_count, part => {
        lines.filter(line => line.part == "{part}").sum(line => Int(line.quantity))
      }) == factory.contents(assembly, day, days)
    }
  }
}

test "the server agrees with the model, as changes are committed on one day after another" (
  seed: u64,
) with scenarios {
  set_time_limit(5m)
  whole = each(model.any_factory(seed), model.any_factory(seed).naming_days(seed, []))
  with_server(() => {
    (eve, pam) = add_staff()
    upload_factory(eve, pam, whole)
    var days = List<Int>()
    for group in 0..whole.group_count {
      factory = whole.first_groups(group + 1)
      asked = Review { today: 1 + group, committed_days: days, first_group: group }
      days = commit_last_group(eve, pam, factory, asked) else return
      expect_lists(eve, factory, days)
      wait(24h)
    }
  })
}

// `simulate` runs these many times. With `only: []` there are no faults, and just the order of the
// server's tasks changes.
test "of a commit and a plan that would break it, only one is saved" with scenarios {
  with_server(() => {
    (eve, pam) = open_shop(seated_bikes, usual_stock)
    change = add_change(eve, usual_groups)
    reviewed = review(pam, change)
    statuses = simulate(only: [], () => tasks.map_index(2, i => {
      if i == 0 { return pam.post("{change}/commit", reviewed).status() }
      put_plan(pam, usual_stock, "{weekly}, 1 bike@8").status()
    }))

    expect statuses.sorted() == [204, 409]
  })
}

test "of a commit and a plan that delays an order that it needs, only one is saved" with scenarios {
  with_server(() => {
    (eve, pam) = open_shop(bikes, "50 bolt", "30 bolt@12")
    change = add_change(eve, ["bolt>screw"])
    reviewed = with_accept_late(review(pam, change), "true")
    statuses = simulate(only: [], () => tasks.map_index(2, i => {
      if i == 0 { return pam.post("{change}/commit", reviewed).status() }
      put_plan(pam, "50 bolt", bikes.builds, "30 bolt@13").status()
    }))

    expect statuses.sorted() == [204, 409]
  })
}

test "of a commit and a discard, only one is saved" with scenarios {
  with_server(() => {
    (eve, pam) = open_shop(seated_bikes, usual_stock)
    change = add_change(eve, usual_groups)
    reviewed = review(pam, change)
    statuses = simulate(only: [], () => tasks.map_index(2, i => {
      if i == 0 {
        pam.post("{change}/commit", reviewed).status()
      } else {
        eve.delete(change).status()
      }
    }))

    expect statuses == [204, 409] or statuses == [404, 204]
  })
}

test "of two changes that replace the same part, only one is committed" with scenarios {
  with_server(() => {
    (eve, pam) = open_shop(seated_bikes, usual_stock)
    change = add_change(eve, usual_groups)
    both = [change, add_change(eve, ["bolt>rivet"])]
    reviews = both.map(path => review(pam, path))
    statuses = simulate(
      only: [],
      () => tasks.map_index(2, i => pam.post("{both[i]}/commit", reviews[i]).status()),
    )
    expect statuses.sorted() == [204, 409]
  })
}

test "of a group and a feeder that would be late for it, only one is committed" with scenarios {
  with_server(() => {
    (eve, pam) = open_shop(frames, "20 pin, 10 nut")
    expect upload_lists(eve, ["rack: 1 bolt"]).status() == 204
    both = [add_change(eve, ["pin>bolt"]), add_change(eve, [fasteners])]
    reviews = both.map(path => review(pam, path))
    replies =
      simulate(only: [], () => tasks.map_index(2, i => pam.post("{both[i]}/commit", reviews[i])))
    refused = replies.filter(reply => reply.status() != 204)
    expect refused.map(reply => reply.text_at("error")) == ["splits_group"]
  })
}

test "two versions of one list that are sent at the same time are both kept" with scenarios {
  with_server(() => {
    eve = add_person("eve", "engineer")
    expect upload_lists(eve, ["bike: 1 bolt"]).status() == 204
    statuses = simulate(only: [], () => tasks.map_index(2, i => {
      upload_lists(eve, ["bike: {i + 2} bolt"], from: "2027-03-0{i + 2}").status()
    }))

    expect statuses == [204, 204] and versions_of(eve, "bike").size == 3
  })
}

test "a commit is saved once, if another change is discarded meanwhile" with scenarios {
  with_server(() => {
    (eve, pam) = open_shop(seated_bikes, usual_stock)
    change = add_change(eve, usual_groups)
    other = add_change(eve, ["bolt>rivet"])
    (sender, reviewed) = (pam.with_header("idempotency-key", "commit"), review(pam, change))

    // The commit's snapshot is from before the discard, which is still being saved.
    scenarios.set_disk_fault(:slow(2s))
    statuses = tasks.map_index(2, i => {
      if i == 0 { return eve.delete(other).status() }
      wait(500ms)
      sender.post("{change}/commit", reviewed).status()
    })

    expect statuses == [204, 204] and versions_of(eve, "bike") == committed_bike
    expect sender.post("{change}/commit", reviewed).status() == 204
  })
}

test "a commit changes no list if its own change is discarded during its audit" with scenarios {
  with_server(() => {
    (eve, pam) = open_shop(bikes, "120 bolt")
    change = add_change(eve, ["bolt>screw"])
    reviewed = review(pam, change)
    scenarios.set_disk_fault(:slow(2s))
    statuses = tasks.map_index(2, i => {
      if i == 0 { return eve.delete(change).status() }
      wait(500ms)
      pam.post("{change}/commit", reviewed).status()
    })

    expect statuses == [204, 404] and versions_of(eve, "wheel") == ["..: 2 bolt, 1 nut"]
  })
}

test "no audited write waits for other changes' discards to stop" with scenarios {
  write = each("upload", "plan", "commit", "reopening")
  with_server(() => {
    (eve, pam) = open_shop(bikes, "120 bolt")
    change = add_change(eve, ["bolt>screw"])
    reviewed = review(pam, change)
    if write == "reopening" { expect commit(pam, change).status() == 204 }
    drafts = List.filled_by(20, _ => add_change(eve, ["nut>clip"]))

    // A discard begins each second and takes longer, so every snapshot lacks one.
    scenarios.set_disk_fault(:slow(2s))
    tasks.each_index(drafts.size + 1, i => {
      if drafts.get(i) is some(draft) {
        wait(1s * i)
        expect eve.delete(draft).status() == 204
        return
      }

      wait(500ms)
      started = Clock.monotonic()
      reply = match write {
        "upload" => upload_lists(eve, ["stand: 1 leg"])
        "plan" => put_plan(pam, "160 bolt", bikes.builds)
        "commit" => pam.post("{change}/commit", reviewed)
        else => reopen(pam, change)
      }

      expect reply.status() == 204
      expect Clock.monotonic() - started < 10s
    })
  })
}

// This runs many times, each with a different fault inside `simulate`: a crash, a power loss, a
// full disk or a failed sync.
test "whatever fails, a commit is saved whole or not at all, and can be sent again" with scenarios {
  with_server(() => {
    (eve, pam) = open_shop(seated_bikes, usual_stock)
    change = add_change(eve, usual_groups)
    (bike, wheel) = (versions_of(eve, "bike"), versions_of(eve, "wheel"))
    (sender, reviewed) = (pam.with_header("idempotency-key", "commit"), review(pam, change))
    reply = simulate(() => sender.post("{change}/commit", reviewed))

    now = (versions_of(eve, "bike"), versions_of(eve, "wheel"))
    expect now == (committed_bike, committed_wheel)
      or (now == (bike, wheel) and reply.end is not :status(204))

    expect sender.post("{change}/commit", reviewed).status() == 204
    expect versions_of(eve, "bike") == committed_bike
      and versions_of(eve, "wheel") == committed_wheel
  })
}

// Everyone works for one manufacturer, so a customer here is just a person in each role, with work
// that passes through every route.
fn set_up_customer(name: Str) -> Customer {
  (eve, pam) =
    (add_person("{name}-eve", "engineer"), add_person("{name}-pam", "purchasing_manager"))
  (root, viewer) = (log_in("root"), add_person("{name}-vic", "viewer"))
  _ = upload_lists(eve, [
    "{name}-bike: 2 {name}-wheel",
    "{name}-wheel: 1 {name}-bolt, 1 {name}-nut",
  ])
  _ = put_plan(
    pam,
    "2 {name}-bolt",
    "1 {name}-bike@2, 1 {name}-bike@4",
    orders: "1 {name}-bolt@3, 1 {name}-screw@4",
    lead_times: "1 {name}-screw, 1 {name}-clip",
  )
  _ = (viewer.get("/lists/{name}-bike"), viewer.get("/lists/{name}-wheel/versions"))
  change = add_change(eve, ["{name}-bolt>{name}-screw", "{name}-nut>{name}-clip"])
  _ = (commit(pam, change), reopen(pam, change), commit(pam, change))
  _ = stage(eve, ["{name}-wheel>{name}-disc"])
  expect stage(eve, ["{name}-wheel>{name}-rim@2"]).status() == 201
  passwords =
    json.object().put("old_password", "{name}-sam password").put("new_password", "another one")
  _ = add_person("{name}-sam", "viewer").post("/password", passwords.finish())
  Customer {
    people: [root, pam, eve, viewer],
    refused: [(viewer, "POST PUT DELETE /* except /login /logout /password")],
  }
}

test "a stranger can use no route, and a viewer can change nothing" with scenarios {
  set_time_limit(5m)
  access_test.run(with_server, set_up_customer, [:shared("/*")])
}

// This sends thousands of generated requests, and fails if one breaks a rule in state.stet, causes
// a panic or gets a 500.
test "no sequence of requests breaks a rule" (seed: request_search.Seed) with scenarios {
  set_time_limit(5m)
  request_search.run(with_server, seed, set_up_customer)
}
