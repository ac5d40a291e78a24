// Staging, listing and discarding changes.
import server/scenarios
import ./shops { add_staff }
import ./steps { add_change, add_person, stage, upload_lists, versions_of, with_server }

with scenarios

test "an engineer stages a change, which affects no list, and can discard it" {
  with_server(() => {
    (eve, pam) = add_staff()
    expect upload_lists(eve, ["bike: 4 bolt, 4 nut"]).status() == 204
    expect stage(pam, ["bolt>screw"]).status() == 403
    first = add_change(eve, ["bolt>screw 1:2, nut>clip"])
    second = stage(eve, ["bolt>rivet"]).text_at("id")

    shown = pam.get(first)
    expect shown.text_at("status") == "staged" and shown.json_at("groups.0.committed") == "null"
    expect shown.int_at("groups.0.together.0.ratio.new_units") == 2
    expect pam.get("/changes").text_at("changes.0.id") == second
    expect versions_of(eve, "bike") == ["..: 4 bolt, 4 nut"]

    expect pam.delete(first).status() == 403
    expect eve.delete(first).status() == 204
    expect eve.delete(first).status() == 404
    expect pam.get("/changes").int_at("changes.size") == 1
  })
}

test "substitutions that are ambiguous or mistyped aren't staged" {
  with_server(() => {
    eve = add_person("eve", "engineer")
    expect upload_lists(eve, ["bike: 4 bolt, 4 nut"]).status() == 204
    expect stage(eve, []).status() == 400
    expect stage(eve, ["bolt>bolt"]).status() == 400
    expect stage(eve, ["bolt>screw", "bolt>rivet"]).status() == 400
    expect stage(eve, ["bolt>nut, nut>clip"]).status() == 400
    expect stage(eve, ["bolt>screw, nutt>clip"]).text_at("error") == "not_used"
    expect stage(eve, ["bolt>screw 1:1000000000"]).text_at("error") == "too_many"
    expect eve.get("/changes").int_at("changes.size") == 0
  })
}
