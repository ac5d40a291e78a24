// Writes that overlap, or meet a fault. `simulate` runs a scene many times. With `only: []` there
// are no faults, and just the order of the server's tasks changes.
import tasks
import server/scenarios { wait }
import ./shops {
  bikes, committed_bike, committed_wheel, fasteners, frames, open_shop, seated_bikes, usual_groups,
  usual_stock, weekly,
}
import ./steps {
  add_change, add_person, commit, put_plan, reopen, review, upload_lists, versions_of,
  with_accept_late, with_server,
}

with scenarios

test "two engineers can't each add half of a loop at the same time" {
  with_server(() => {
    eve = add_person("eve", "engineer")
    lists = ["a: 1 b", "b: 1 a"]
    statuses =
      simulate(only: [], () => tasks.map_index(2, i => upload_lists(eve, [lists[i]]).status()))
    expect statuses.sorted() == [204, 409]
  })
}

test "two versions of one list that are sent at the same time are both kept" {
  with_server(() => {
    eve = add_person("eve", "engineer")
    expect upload_lists(eve, ["bike: 1 bolt"]).status() == 204
    statuses = simulate(only: [], () => tasks.map_index(2, i => {
      upload_lists(eve, ["bike: {i + 2} bolt"], from: "2027-03-0{i + 2}").status()
    }))

    expect statuses == [204, 204] and versions_of(eve, "bike").size == 3
  })
}

test "of a commit and a plan that would break it, only one is saved" {
  with_server(() => {
    (eve, pam) = open_shop(seated_bikes, usual_stock)
    change = add_change(eve, usual_groups)
    reviewed = review(pam, change)
    statuses = simulate(only: [], () => tasks.map_index(2, i => {
      if i == 0 { return pam.post("{change}/commit", reviewed).status() }
      put_plan(pam, usual_stock, "{weekly}, 1 bike@8").status()
    }))

    expect statuses.sorted() == [204, 409]
  })
}

test "of a commit and a plan that delays an order that it needs, only one is saved" {
  with_server(() => {
    (eve, pam) = open_shop(bikes, "50 bolt", "30 bolt@12")
    change = add_change(eve, ["bolt>screw"])
    reviewed = with_accept_late(review(pam, change), "true")
    statuses = simulate(only: [], () => tasks.map_index(2, i => {
      if i == 0 { return pam.post("{change}/commit", reviewed).status() }
      put_plan(pam, "50 bolt", bikes.builds, "30 bolt@13").status()
    }))

    expect statuses.sorted() == [204, 409]
  })
}

test "of a commit and a discard, only one is saved" {
  with_server(() => {
    (eve, pam) = open_shop(seated_bikes, usual_stock)
    change = add_change(eve, usual_groups)
    reviewed = review(pam, change)
    statuses = simulate(only: [], () => tasks.map_index(2, i => {
      if i == 0 {
        pam.post("{change}/commit", reviewed).status()
      } else {
        eve.delete(change).status()
      }
    }))

    expect statuses == [204, 409] or statuses == [404, 204]
  })
}

test "of two changes that replace the same part, only one is committed" {
  with_server(() => {
    (eve, pam) = open_shop(seated_bikes, usual_stock)
    change = add_change(eve, usual_groups)
    both = [change, add_change(eve, ["bolt>rivet"])]
    reviews = both.map(path => review(pam, path))
    statuses = simulate(
      only: [],
      () => tasks.map_index(2, i => pam.post("{both[i]}/commit", reviews[i]).status()),
    )
    expect statuses.sorted() == [204, 409]
  })
}

test "of a group and a feeder that would be late for it, only one is committed" {
  with_server(() => {
    (eve, pam) = open_shop(frames, "20 pin, 10 nut")
    expect upload_lists(eve, ["rack: 1 bolt"]).status() == 204
    both = [add_change(eve, ["pin>bolt"]), add_change(eve, [fasteners])]
    reviews = both.map(path => review(pam, path))
    replies =
      simulate(only: [], () => tasks.map_index(2, i => pam.post("{both[i]}/commit", reviews[i])))
    refused = replies.filter(reply => reply.status() != 204)
    expect refused.map(reply => reply.text_at("error")) == ["splits_group"]
  })
}

test "a commit is saved once, if another change is discarded meanwhile" {
  with_server(() => {
    (eve, pam) = open_shop(seated_bikes, usual_stock)
    change = add_change(eve, usual_groups)
    other = add_change(eve, ["bolt>rivet"])
    (sender, reviewed) = (pam.with_header("idempotency-key", "commit"), review(pam, change))

    // The commit's snapshot is from before the discard, which is still being saved.
    scenarios.set_disk_fault(:slow(2s))
    statuses = tasks.map_index(2, i => {
      if i == 0 { return eve.delete(other).status() }
      wait(500ms)
      sender.post("{change}/commit", reviewed).status()
    })

    expect statuses == [204, 204] and versions_of(eve, "bike") == committed_bike
    expect sender.post("{change}/commit", reviewed).status() == 204
  })
}

test "a commit changes no list if its own change is discarded during its audit" {
  with_server(() => {
    (eve, pam) = open_shop(bikes, "120 bolt")
    change = add_change(eve, ["bolt>screw"])
    reviewed = review(pam, change)
    scenarios.set_disk_fault(:slow(2s))
    statuses = tasks.map_index(2, i => {
      if i == 0 { return eve.delete(change).status() }
      wait(500ms)
      pam.post("{change}/commit", reviewed).status()
    })

    expect statuses == [204, 404] and versions_of(eve, "wheel") == ["..: 2 bolt, 1 nut"]
  })
}

test "no audited write waits for other changes' discards to stop" {
  write = each("upload", "plan", "commit", "reopening")
  with_server(() => {
    (eve, pam) = open_shop(bikes, "120 bolt")
    change = add_change(eve, ["bolt>screw"])
    reviewed = review(pam, change)
    if write == "reopening" { expect commit(pam, change).status() == 204 }
    drafts = List.filled_by(20, _ => add_change(eve, ["nut>clip"]))

    // A discard begins each second and takes longer, so every snapshot lacks one.
    scenarios.set_disk_fault(:slow(2s))
    tasks.each_index(drafts.size + 1, i => {
      if drafts.get(i) is some(draft) {
        wait(1s * i)
        expect eve.delete(draft).status() == 204
        return
      }

      wait(500ms)
      started = Clock.monotonic()
      reply = match write {
        "upload" => upload_lists(eve, ["stand: 1 leg"])
        "plan" => put_plan(pam, "160 bolt", bikes.builds)
        "commit" => pam.post("{change}/commit", reviewed)
        else => reopen(pam, change)
      }

      expect reply.status() == 204
      expect Clock.monotonic() - started < 10s
    })
  })
}

// This runs many times, each with a different fault inside `simulate`: a crash, a power loss, a
// full disk or a failed sync.
test "whatever fails, a commit is saved whole or not at all, and can be sent again" {
  with_server(() => {
    (eve, pam) = open_shop(seated_bikes, usual_stock)
    change = add_change(eve, usual_groups)
    (bike, wheel) = (versions_of(eve, "bike"), versions_of(eve, "wheel"))
    (sender, reviewed) = (pam.with_header("idempotency-key", "commit"), review(pam, change))
    reply = simulate(() => sender.post("{change}/commit", reviewed))

    now = (versions_of(eve, "bike"), versions_of(eve, "wheel"))
    expect now == (committed_bike, committed_wheel)
      or (now == (bike, wheel) and reply.end is not :status(204))

    expect sender.post("{change}/commit", reviewed).status() == 204
    expect versions_of(eve, "bike") == committed_bike
      and versions_of(eve, "wheel") == committed_wheel
  })
}
