// Staging, listing and discarding changes.
import server/scenarios { Reply }
import ./shops { add_staff, bikes, open_shop }
import ./steps { add_change, add_person, stage, upload_lists, versions_of, with_server }

with scenarios

test "an engineer stages a change, which affects no list, and can discard it" {
  with_server(() => {
    (eve, pam) = add_staff()
    expect upload_lists(eve, ["bike: 4 bolt, 4 nut"]).status() == 204
    expect stage(pam, ["bolt>screw"]).status() == 403
    first = add_change(eve, ["bolt>screw 1:2, nut>clip"])
    second = stage(eve, ["bolt>rivet"]).text_at("id")

    shown = pam.get(first)
    expect shown.text_at("status") == "staged" and shown.json_at("groups.0.committed") == "null"
    expect shown.int_at("groups.0.together.0.ratio.new_units") == 2
    expect pam.get("/changes").text_at("changes.0.id") == second
    expect versions_of(eve, "bike") == ["..: 4 bolt, 4 nut"]

    expect pam.delete(first).status() == 403
    expect eve.delete(first).status() == 204
    expect eve.delete(first).status() == 404
    expect pam.get("/changes").int_at("changes.size") == 1
  })
}

test "substitutions that are ambiguous or mistyped aren't staged" {
  with_server(() => {
    eve = add_person("eve", "engineer")
    expect upload_lists(eve, ["bike: 4 bolt, 4 nut"]).status() == 204
    expect stage(eve, []).status() == 400
    expect stage(eve, ["bolt>bolt"]).status() == 400
    expect stage(eve, ["bolt>screw", "bolt>rivet"]).status() == 400
    expect stage(eve, ["bolt>nut, nut>clip"]).status() == 400
    expect stage(eve, ["bolt>screw, nutt>clip"]).text_at("error") == "not_used"
    expect stage(eve, ["bolt>screw 1:1000000000"]).text_at("error") == "too_many"
    expect eve.get("/changes").int_at("changes.size") == 0
  })
}

fn ids_in(page: Reply) -> List<Text> {
  List.filled_by(page.int_at("changes.size"), at => page.text_at("changes.{at}.id"))
}

test "changes are listed newest first, a hundred at a time, or by their old part" {
  with_server(() => {
    (eve, _) = open_shop(bikes, "")
    bolts = stage(eve, ["bolt>screw"]).text_at("id")
    nuts = List.filled_by(100, _ => stage(eve, ["nut>clip"]).text_at("id"))

    first = eve.get("/changes")
    second = eve.get("/changes?from={first.text_at("next")}")
    expect ids_in(first) == nuts.reversed()
    expect ids_in(second) == [bolts] and second.json_at("next") == "null"
    expect eve.get("/changes?old_part=bolt").body == second.body
  })
}
