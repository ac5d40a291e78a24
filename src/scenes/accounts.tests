// Accounts and sessions.
import tasks
import server/scenarios { anonymous }
import ./shops { add_staff }
import ./steps { add_person, log_in, with_server }

with scenarios

test "only an admin adds and removes people" {
  with_server(() => {
    (root, eve) = (log_in("root"), add_person("eve", "engineer"))
    expect eve.post("/people", `{"name":"x","password":"a long password","role":"admin"}`).status()
      == 403
    people = eve.get("/people")
    expect people.text_at("people.0.role") == "admin"
      and people.text_at("people.1.role") == "engineer"

    path = "/people/{people.text_at("people.1.id")}"
    expect eve.delete(path).status() == 403
    expect root.delete(path).status() == 204
    expect eve.get("/people").status() == 401
  })
}

test "admins can remove each other, but one is always left" {
  with_server(() => {
    admins = [log_in("root"), add_person("ada", "admin")]
    paths = List.filled_by(2, i => "/people/{admins[0].get("/people").text_at("people.{i}.id")}")
    expect admins[0].delete(paths[0]).text_at("error") == "own_account"
    statuses =
      simulate(only: [], () => tasks.map_index(2, i => admins[i].delete(paths[1 - i]).status()))
    expect statuses.count(status => status == 204) == 1
  })
}

test "a person replaces the password that the admin gave them" {
  with_server(() => {
    eve = add_person("eve", "engineer")
    passwords = `{"old_password":"eve password","new_password":"only eve knows"}`
    expect eve.post("/password", passwords).status() == 200
    expect anonymous().post("/login", `{"name":"eve","password":"eve password"}`).status() == 401
    expect anonymous().post("/login", `{"name":"eve","password":"only eve knows"}`).status() == 200
  })
}

test "logging out ends that session, and nobody else's" {
  with_server(() => {
    (eve, pam) = add_staff()
    expect eve.post("/logout", "").status() == 204
    expect eve.get("/plan").status() == 401 and pam.get("/plan").status() == 200
  })
}
