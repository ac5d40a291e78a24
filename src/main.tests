// Scenes that try every route at once. Those about one subject each have a file in scenes/.
import json
import server/access_test { Customer }
import server/request_search
import server/scenarios
import ./scenes/steps {
  add_change, add_person, commit, log_in, put_plan, reopen, stage, upload_lists, with_server,
}

with scenarios

// Everyone works for one manufacturer, so a customer here is just a person in each role, with work
// that passes through every route.
fn set_up_customer(name: Str) -> Customer {
  (eve, pam) =
    (add_person("{name}-eve", "engineer"), add_person("{name}-pam", "purchasing_manager"))
  (root, viewer) = (log_in("root"), add_person("{name}-vic", "viewer"))
  _ = upload_lists(eve, [
    "{name}-bike: 2 {name}-wheel",
    "{name}-wheel: 1 {name}-bolt, 1 {name}-nut",
  ])
  _ = put_plan(
    pam,
    "2 {name}-bolt",
    "1 {name}-bike@2, 1 {name}-bike@4",
    orders: "1 {name}-bolt@3, 1 {name}-screw@4",
    lead_times: "1 {name}-screw, 1 {name}-clip",
  )
  _ = (viewer.get("/lists/{name}-bike"), viewer.get("/lists/{name}-wheel/versions"))
  change = add_change(eve, ["{name}-bolt>{name}-screw", "{name}-nut>{name}-clip"])
  _ = (commit(pam, change), reopen(pam, change), commit(pam, change))
  _ = stage(eve, ["{name}-wheel>{name}-disc"])
  expect stage(eve, ["{name}-wheel>{name}-rim@2"]).status() == 201
  passwords =
    json.object().put("old_password", "{name}-sam password").put("new_password", "another one")
  _ = add_person("{name}-sam", "viewer").post("/password", passwords.finish())
  Customer {
    people: [root, pam, eve, viewer],
    refused: [(viewer, "POST PUT DELETE /* except /login /logout /password")],
  }
}

test "a stranger can use no route, and a viewer can change nothing" {
  set_time_limit(5m)
  access_test.run(with_server, set_up_customer, [:shared("/*")])
}

// This sends thousands of generated requests, and fails if one breaks a rule in state.stet, causes
// a panic or gets a 500.
test "no sequence of requests breaks a rule" (seed: request_search.Seed) {
  set_time_limit(5m)
  request_search.run(with_server, seed, set_up_customer)
}
