// What the scripts share: starting the built server, signing in, and the shapes of its JSON.
import exec
import json { Json }
import settings
import time { Date }
import web

const password = "a long password"

pub data Line is Json { part: Text, quantity: Int }
pub data PartsList is Json { assembly: Text, lines: List<Line> }
pub data Build is Json { assembly: Text, date: Date, quantity: Int }
pub data Order is Json { part: Text, date: Date, quantity: Int }

pub data Plan is Json {
  stock: Map<Text, Int>,
  builds: List<Build>,
  orders: List<Order> = [],
  lead_times: Map<Text, Int> = Map(),
}

pub data Substitution is Json { old_part: Text, new_part: Text, switch_on: Date? = none }
pub data Group is Json { together: List<Substitution> }

pub data Session is Json { token: Text }
pub data Staged is Json { id: Text }
pub data Cancellation is Json { quantity: Int }
pub data OldStock is Json { cancel: List<Cancellation> }
pub data ProposedGroup is Json { changeover: Date, together: List<OldStock> }
pub data Purchase is Json { to_buy: Int, late: Int }

pub data Proposal is Json {
  groups: List<ProposedGroup>,
  purchases: List<Purchase>,
  fingerprint: Text,
}

pub data InForce is Json { from: Date, lines: List<Line> }

pub fn day_of_plan(first: Date, day: Int) -> Date {
  first.plus_days(day) else panic("that's a date")
}

// Starts the server, and waits until it says that it's ready.
pub fn start() -> exec.Child {
  program = settings.program("PROGRAM") else panic("PROGRAM isn't set")
  options = exec.Start {
    output: :pipe,
    error: :inherit,
    overrides: exec.any_environment(),
    settings: [
      exec.EnvVar { name: "ADMIN_NAME", value: "root" },
      exec.EnvVar { name: "ADMIN_PASSWORD", value: password },
    ],
  }

  :started(server) = exec.start(program, options) else panic("the server didn't start")
  if Exec.stream(server, :output)?.next() is none { panic("the server didn't start") }
  server
}

pub fn log_in(name: Str) -> web.Client {
  url = settings.url("URL") else panic("URL isn't set")
  var api = web.Client { site: web.site(url), timeout: 200s }
  login = json.object().put("name", name).put("password", password).finish()
  api.auth = web.bearer_from_secret(api.post_json<Session>("/login", login).token, url)
  api
}

pub fn add_person(role: Str) -> web.Client {
  person = json.object().put("name", role).put("password", password).put("role", role)
  _ = log_in("root").post("/people", :json(person.finish()))
  log_in(role)
}
