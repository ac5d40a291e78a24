// These tests run the real server on a simulated network, disk and clock. Each begins on
// 2027-03-01.
import json
import server/scenarios { TestClient, anonymous, as_user }

fn with_server(scene: fn()) {
  scenarios.run(main, settings: ["ADMIN_NAME=root", "ADMIN_PASSWORD=root password"], scene)
}

fn log_in(name: Str) -> TestClient {
  as_user(name)
    .with_login(anonymous().post("/login", "name={name}&password={name}+password", :form))
}

fn add_person(name: Str, role: Str) -> TestClient {
  person = json.object().put("name", name).put("password", "{name} password").put("role", role)
  expect log_in("root").post("/people", person.finish()).status() == 201
  log_in(name)
}

test "only an admin adds and removes people" with scenarios {
  with_server(() => {
    (root, eve) = (log_in("root"), add_person("eve", "engineer"))
    expect eve.post("/people", `{"name":"x","password":"a long password","role":"admin"}`).status()
      == 403
    people = eve.get("/people")
    expect people.text_at("people.0.role") == "admin"
      and people.text_at("people.1.role") == "engineer"

    path = "/people/{people.text_at("people.1.id")}"
    expect eve.delete(path).status() == 403
    expect root.delete(path).status() == 204
    expect eve.get("/people").status() == 401
  })
}

test "a person replaces the password that the admin gave them" with scenarios {
  with_server(() => {
    eve = add_person("eve", "engineer")
    passwords = `{"old_password":"eve password","new_password":"only eve knows"}`
    expect eve.post("/password", passwords).status() == 200
    expect anonymous().post("/login", `{"name":"eve","password":"eve password"}`).status() == 401
    expect anonymous().post("/login", `{"name":"eve","password":"only eve knows"}`).status() == 200
  })
}

fn one_list(lines: Str) -> Text { `{"lists":[{"assembly":"bike","lines":[` + lines + "]}]}" }

test "a parts list is accepted only if it's well formed" with scenarios {
  with_server(() => {
    eve = add_person("eve", "engineer")
    bolts = `{"part":"bolt","quantity":4}`
    expect anonymous().post("/lists", one_list(bolts)).status() == 401
    expect log_in("root").post("/lists", one_list(bolts)).status() == 403
    expect eve.post("/lists", one_list(bolts)).status() == 204

    for lines in [
      "",
      "{bolts},{bolts}",
      `{"part":"bolt","quantity":0}`,
      `{"part":"bolt ","quantity":1}`,
      `{"part":"","quantity":1}`,
    ] {
      expect eve.post("/lists", one_list(lines)).status() == 400
    }
  })
}
