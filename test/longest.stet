// Takes the data that needs the most memory through the built server: as many assemblies, lines,
// stock counts, builds, orders and lead times as there's room for, all with the longest part
// numbers.
import exec
import json
import time
import web
import ./service {
  Build, Group, Line, Order, PartsList, Plan, Proposal, Staged, Substitution, add_person,
  day_of_plan,
}

const assembly_count = 50_000
const lines_per_list = 5
const lists_per_upload = 5_000

fn number(kind: Str, at: Int) -> Text { "{kind}{at}".pad_end(64, 'x') }

fn list_of(assembly: Int) -> PartsList {
  lines = List.filled_by(lines_per_list, at => {
    Line { part: number("p", assembly * lines_per_list + at), quantity: 1_000 }
  })

  PartsList { assembly: number("a", assembly), lines }
}

fn longest_plan() -> Plan {
  var stock = Map<Text, Int>(), lead_times = Map<Text, Int>()
  for part in 0..assembly_count * lines_per_list {
    stock[number("p", part)] = 1_000_000_000_000_000
    lead_times[number("q", part)] = 3_650
  }

  date = day_of_plan(time.date(Clock.now()), 2)
  builds = List.filled_by(100_000, at => {
    Build { assembly: number("a", at % assembly_count), date, quantity: 1_000_000_000 }
  })

  orders =
    List.filled_by(100_000, at => Order { part: number("q", at), date, quantity: 1_000_000_000 })
  Plan { stock, builds, orders, lead_times }
}

// First lists for a later day are looked for in all the lists so far, and then count twice.
fn check_no_room_twice(engineer: web.Client, lists: List<PartsList>, from: time.Date) {
  upload = json.object().put("from", "{from}").put("lists", lists).finish()
  :response(response) = engineer.send("/lists", web.Request { method: "POST", body: :json(upload) })
    else panic("the upload got no answer")
  if response.status != 409 or not response.body.contains("over_quota") {
    panic("first lists for a later day didn't count as two versions")
  }
}

fn main() {
  server = service.start()
  (engineer, manager) = (add_person("engineer"), add_person("purchasing_manager"))

  from = day_of_plan(time.date(Clock.now()), 2)
  for first in 0..assembly_count by lists_per_upload {
    lists = List.filled_by(lists_per_upload, at => list_of(first + at))
    if first + lists_per_upload == assembly_count { check_no_room_twice(engineer, lists, from) }
    _ = engineer.post("/lists", :json(json.object().put("lists", lists).finish()))
  }

  plan = longest_plan()
  put_plan = web.Request { method: "PUT", body: :json(json.encode(plan)) }
  _ = manager.request("/plan", put_plan)

  // Half of the parts name a day after the builds, and the others are given one.
  groups = List.filled_by(1_000, part => Group {
    together: [
      Substitution {
        old_part: number("p", part),
        new_part: number("q", part),
        switch_on: if part % 2 == 0 { day_of_plan(from, 7 + part) } else { none },
      },
    ],
  })

  change = json.object().put("title", "Everything").put("groups", groups).finish()
  id = engineer.post_json<Staged>("/changes", change).id
  fingerprint = manager.get_json<Proposal>("/changes/{id}/proposal").fingerprint
  _ = manager.post(
    "/changes/{id}/commit",
    :json(json.object().put("fingerprint", fingerprint).finish()),
  )

  // This time there's a plan to replace, and a changeover to audit it against.
  _ = manager.request("/plan", put_plan)
  stored = manager.request("/plan", web.Request { max_body: 64 << 20 })
  if json.decode<Plan>(stored.body) != plan { panic("the plan isn't what was sent") }
  _ = manager.post("/changes/{id}/reopen", :json("\{}"))
  if exec.stop(server, :term, 10s) is not :exited(0) { panic("the server didn't stop cleanly") }
}
