// Takes the built server through a change at the limits of its quotas, and then kills it: 250,000
// lines, 100,000 builds on 1,100 days, 100,000 orders on as many days, and 1,000 substitutions that
// each switch on a different day.
import exec
import json
import tasks
import time { Date }
import web
import ./service {
  Build, Group, InForce, Line, Order, PartsList, Plan, Proposal, Staged, Substitution, add_person,
  day_of_plan, log_in, start,
}

const assembly_count = 5_000
const lines_per_list = 50
const old_part_count = 1_000
const day_count = 1_100
const build_count = 100_000
const orders_per_part = 100

// The assemblies are a tree under a0, with five inside each. So each old part is in five lists.
fn list_of(assembly: Int) -> PartsList {
  var parts: List<Text> = ["old{assembly % old_part_count}"]
  for inner in 5 * assembly + 1..min(5 * assembly + 6, assembly_count) { parts.push("a{inner}") }

  while parts.size < lines_per_list { parts.push("p{(assembly * 53 + parts.size) % 50_000}") }

  PartsList { assembly: "a{assembly}", lines: parts.map(part => Line { part, quantity: 1 }) }
}

// Each of the first 1,000 days has 91 builds, and old part n has enough for n of those days. Its
// orders come to less than another day's worth.
fn plan(first: Date) -> Plan {
  var stock = Map<Text, Int>(), lead_times = Map<Text, Int>()
  for part in 0..old_part_count {
    stock["old{part}"] = 91 * 5 * part
    lead_times["new{part}"] = 3_650
  }

  builds = List.filled_by(build_count, at => {
    Build { assembly: "a0", date: day_of_plan(first, at % day_count), quantity: 1 }
  })

  orders = List.filled_by(orders_per_part * old_part_count, at => {
    Order { part: "old{at % old_part_count}", date: day_of_plan(first, at), quantity: 1 }
  })

  Plan { stock, builds, orders, lead_times }
}

fn time_of<E>(work: fn() fails E) -> Duration {
  started = Clock.monotonic()
  work()
  Clock.monotonic() - started
}

// Once there's a changeover, even the smallest upload is audited against the whole plan.
fn upload_again(engineer: web.Client, at: Int) {
  lists = [list_of(at)]
  _ = engineer.post("/lists", :json(json.object().put("lists", lists).finish()))
}

// Logs in again and again while several uploads overlap.
fn check_that_logins_go_on(engineer: web.Client) {
  upload_count = 4
  audit_time = time_of(() => upload_again(engineer, upload_count))
  tasks.each_index(upload_count + 1, at => {
    if at < upload_count { return upload_again(engineer, at) }
    var waited = 0s
    for _ in 0..upload_count {
      _ = tasks.sleep(audit_time / 2)
      waited += time_of(() => { _ = log_in("root") })
    }

    if waited > audit_time {
      panic("the logins waited {waited}, for other people's audits")
    }
  })
}

// The same substitutions, each of which names the day before the one that would be chosen.
fn check_named_days(engineer: web.Client, first: Date) {
  days = List.filled_by(old_part_count, part => day_of_plan(first, part - 1))
  groups = List.filled_by(old_part_count, part => Group {
    together: [
      Substitution { old_part: "old{part}", new_part: "new{part}", switch_on: days[part] },
    ],
  })

  change = json.object().put("title", "By contract").put("groups", groups).finish()
  id = engineer.post_json<Staged>("/changes", change).id
  proposal = engineer.get_json<Proposal>("/changes/{id}/proposal")
  if proposal.groups.map(group => group.changeover) != days {
    panic("a changeover isn't on its named day")
  }
}

fn main() {
  var server = start()
  (engineer, manager) = (add_person("engineer"), add_person("purchasing_manager"))
  first = day_of_plan(time.date(Clock.now()), 2)

  lists = List.filled_by(assembly_count, assembly => list_of(assembly))
  _ = engineer.post("/lists", :json(json.object().put("lists", lists).finish()))
  _ = manager.request("/plan", web.Request { method: "PUT", body: :json(json.encode(plan(first))) })
  check_named_days(engineer, first)

  groups = List.filled_by(old_part_count, part => {
    Group { together: [Substitution { old_part: "old{part}", new_part: "new{part}" }] }
  })

  change = json.object().put("title", "Everything").put("groups", groups).finish()
  id = engineer.post_json<Staged>("/changes", change).id
  proposal = manager.get_json<Proposal>("/changes/{id}/proposal")
  if proposal.groups.map(group => group.changeover)
      != List.filled_by(old_part_count, part => day_of_plan(first, part)) {
    panic("a changeover isn't on the day that its stock runs short")
  }

  if proposal.groups.any(group => group.together[0].cancel.size != orders_per_part) {
    panic("an order that's never used isn't to be canceled")
  }

  if proposal.purchases.any(purchase => purchase.to_buy == 0 or purchase.late != purchase.to_buy) {
    panic("a purchase that takes ten years isn't late")
  }

  reviewed = json.object().put("fingerprint", proposal.fingerprint).put("accept_late", true)
  _ = manager.post("/changes/{id}/commit", :json(reviewed.finish()))

  // A year's plan is enough for an audit to take far longer than a login.
  whole = plan(first)
  year = Plan { ..whole, builds: whole.builds[..365] }
  _ = manager.request("/plan", web.Request { method: "PUT", body: :json(json.encode(year)) })
  check_that_logins_go_on(engineer)

  // The commit is really on the disk.
  _ = exec.stop(server, :kill, 0s)
  server = start()
  list = log_in("engineer").get_json<InForce>("/lists/a4999?on={day_of_plan(first, day_count)}")
  if list.from != day_of_plan(first, 999) or list.lines[0].part != "new999" {
    panic("the commit is lost")
  }

  if exec.stop(server, :term, 10s) is not :exited(0) { panic("the server didn't stop cleanly") }
}
