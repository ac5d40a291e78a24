// The steps that scenes share. A scene runs the real server on a simulated network, disk and clock,
// and begins on 2027-03-01.
import json
import time { Date }
import server/scenarios { TestClient, anonymous, as_user, Reply }
import ../main
import ../parts { Line }
import ../proposals { OldStock, Proposal, Purchase }
import ../samples { march }
import ../substitutions { Substitution }

pub const admin_settings: List<Text> = ["ADMIN_NAME=root", "ADMIN_PASSWORD=root password"]

pub fn with_server(scene: fn()) { scenarios.run(main.main, settings: admin_settings, scene) }

pub fn restart() {
  scenarios.kill()
  scenarios.start([])
}

pub fn log_in(name: Str) -> TestClient {
  as_user(name)
    .with_login(anonymous().post("/login", "name={name}&password={name}+password", :form))
}

pub fn add_person(name: Str, role: Str) -> TestClient {
  person = json.object().put("name", name).put("password", "{name} password").put("role", role)
  expect log_in("root").post("/people", person.finish()).status() == 201
  log_in(name)
}

pub data SentList is json.Json { assembly: Text, lines: List<Line> }

// Uploads lists that are written as in "bike: 2 wheel, 4 bolt".
pub fn upload_lists(client: TestClient, lists: [Str], from: Str? = none) -> Reply {
  var body = json.object().put("lists", lists.map(list => {
    (assembly, lines) = samples.list(list)
    SentList { assembly, lines }
  }))

  if from is some(day) { body = body.put("from", day) }
  client.post("/lists", body.finish())
}

data ShownList is json.Json { from: Text?, until: Text?, lines: List<Line> }

// The lines of an assembly on a day of March.
pub fn lines_on(client: TestClient, assembly: Str, day: Int) -> List<Line> {
  json.decode<ShownList>(client.get("/lists/{assembly}?on={march(day)}").body).lines
}

// An assembly's versions, each written as in "2027-03-05..2027-03-09: 2 wheel, 4 bolt".
pub fn versions_of(client: TestClient, assembly: Str) -> List<Text> {
  versions = client.get("/lists/{assembly}/versions").json_at("versions")
  json.decode<List<ShownList>>(versions).map(list => {
    "{list.from else ""}..{list.until else ""}: {samples.text_of(list.lines)}"
  })
}

pub fn put_plan(
  client: TestClient,
  stock: Str,
  builds: Str,
  orders: Str = "",
  lead_times: Str = "",
) -> Reply {
  client.put("/plan", json.encode(samples.plan(stock, builds, orders, lead_times)))
}

pub data SentGroup is json.Json { together: List<Substitution> }

// Stages groups that are written as in "bolt>screw 1:2, nut>clip".
pub fn stage(client: TestClient, groups: [Str]) -> Reply {
  sent = groups.map(group => SentGroup { together: samples.group(group) })
  client.post("/changes", json.object().put("title", "New fasteners").put("groups", sent).finish())
}

// The path of the change that has just been staged.
pub fn path_of(staged: Reply) -> Text { "/changes/{staged.text_at("id")}" }

// Stages a change, and returns its path. The steps below take that as their `change`.
pub fn add_change(client: TestClient, groups: [Str]) -> Text { path_of(stage(client, groups)) }

pub fn proposal_of(client: TestClient, change: Str) -> Proposal {
  reply = client.get("{change}/proposal")
  expect reply.status() == 200
  json.decode<Proposal>(reply.body)
}

// The first day, old part and purchase of a change's proposal.
pub fn first_rows(client: TestClient, change: Str) -> (Date, OldStock, Purchase) {
  proposal = proposal_of(client, change)
  (proposal.groups[0].changeover, proposal.groups[0].together[0], proposal.purchases[0])
}

// The body of a commit of the proposal as it is now.
pub fn review(client: TestClient, change: Str) -> Text {
  json.object().put("fingerprint", client.get("{change}/proposal").text_at("fingerprint")).finish()
}

// The same body of a commit, with an answer about late purchases.
pub fn with_accept_late(reviewed: Str, answer: Str) -> Text {
  reviewed.trim_suffix("}") + `,"accept_late":` + answer + "}"
}

pub fn commit(client: TestClient, change: Str) -> Reply {
  client.post("{change}/commit", review(client, change))
}

pub fn reopen(client: TestClient, change: Str) -> Reply { client.post("{change}/reopen", "") }

pub fn expect_refusal(reply: Reply, code: Str, message: Str) {
  expect reply.status() == 409
  expect reply.text_at("error") == code
  expect reply.text_at("message") == message
}

// A commit is told why there's no proposal too, whatever fingerprint it quotes.
pub fn expect_no_proposal(client: TestClient, change: Str, code: Str, message: Str) {
  expect_refusal(client.get("{change}/proposal"), code, message)
  expect_refusal(client.post("{change}/commit", `{"fingerprint":""}`), code, message)
}
