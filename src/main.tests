// These tests run the real server on a simulated network, disk and clock. Each begins on
// 2027-03-01.
import server/scenarios { TestClient, anonymous, as_user }

fn with_server(scene: fn()) {
  scenarios.run(main, settings: ["ADMIN_NAME=root", "ADMIN_PASSWORD=root password"], scene)
}

fn log_in(name: Str) -> TestClient {
  as_user(name)
    .with_login(anonymous().post("/login", "name={name}&password={name}+password", :form))
}

fn one_list(lines: Str) -> Text { `{"lists":[{"assembly":"bike","lines":[` + lines + "]}]}" }

test "a parts list is accepted only if it's well formed" with scenarios {
  with_server(() => {
    root = log_in("root")
    bolts = `{"part":"bolt","quantity":4}`
    expect anonymous().post("/lists", one_list(bolts)).status() == 401
    expect root.post("/lists", one_list(bolts)).status() == 204

    for lines in [
      "",
      "{bolts},{bolts}",
      `{"part":"bolt","quantity":0}`,
      `{"part":"bolt ","quantity":1}`,
      `{"part":"","quantity":1}`,
    ] {
      expect root.post("/lists", one_list(lines)).status() == 400
    }
  })
}
