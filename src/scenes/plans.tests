// Replacing the production plan, and reading it back.
import json
import server/scenarios
import ../plans { Build }
import ../samples { march }
import ./shops { add_staff, bikes, open_shop }
import ./steps { add_person, put_plan, upload_lists, with_server }

with scenarios

test "a purchasing manager replaces the plan, which may only build assemblies" {
  with_server(() => {
    (eve, pam) = add_staff()
    expect pam.get("/plan").int_at("builds.size") == 0
    expect upload_lists(eve, ["bike: 4 bolt"]).status() == 204
    expect put_plan(eve, "9 bolt", "3 bike@5").status() == 403
    expect put_plan(pam, "1 hub", "1 bike@2, 1 bike@3").status() == 204
    expect put_plan(pam, "9 bolt", "3 bike@5").status() == 204
    expect put_plan(pam, "", "3 bolt@5").text_at("error") == "no_list"

    for malformed in [
      `{"stock":{"bolt":-1},"builds":[]}`,
      `{"stock":{"bolt":1,"bolt":2},"builds":[]}`,
      `{"stock":{},"builds":[{"assembly":"bike","date":"2027-02-30","quantity":1}]}`,
      `{"builds":[]}`,
    ] {
      expect pam.put("/plan", malformed).status() == 400
    }

    expect eve.get("/plan").body
      == `{"stock":{"bolt":9},"builds":[{"assembly":"bike","date":"2027-03-05","quantity":3}],`
        + `"orders":[],"lead_times":{}}`
  })
}

test "orders and lead times are replaced with the rest of the plan" {
  with_server(() => {
    pam = add_person("pam", "purchasing_manager")
    empty = `{"stock":{},"builds":[],"orders":[],"lead_times":{}}`
    expect pam.get("/plan").body == empty

    plan = `{"stock":{"bolt":999999999999997},"builds":[],"orders":[`
      + `{"part":"bolt","date":"9999-12-31","quantity":2},`
      + `{"part":"bolt","date":"0000-01-01","quantity":1}],"lead_times":{"screw":3650,"clip":0}}`
    expect pam.put("/plan", plan).status() == 204
    expect pam.get("/plan").body == plan

    expect pam.put("/plan", `{"stock":{},"builds":[]}`).status() == 204
    expect pam.get("/plan").body == empty
  })
}

test "a malformed order or lead time leaves the plan as it was" {
  with_server(() => {
    pam = add_person("pam", "purchasing_manager")
    expect put_plan(pam, "9 bolt", "", "30 bolt@12", "14 screw").status() == 204
    before = pam.get("/plan").body

    start = `{"stock":{"bolt":1000000000000000,"nut":999999999999999},"builds":[],`
    one_nut = `{"part":"nut","date":"2027-03-12","quantity":1}`
    for malformed in [
      `"orders":[{"part":"pin","date":"2027-03-12","quantity":0}]`,
      `"orders":[{"part":"pin","date":"2027-03-12","quantity":1000000001}]`,
      `"orders":[{"part":"pin ","date":"2027-03-12","quantity":1}]`,
      `"orders":[{"part":"pin","quantity":1}]`,
      `"orders":[{"part":"bolt","date":"2027-03-12","quantity":1}]`,
      `"orders":[` + "{one_nut},{one_nut}]",
      `"orders":null`,
      `"lead_times":{"screw":-1}`,
      `"lead_times":{"screw":1.5}`,
      `"lead_times":{"screw":3651}`,
      `"lead_times":{"screw":1,"screw":2}`,
      `"lead_times":{"":1}`,
      `"lead_times":null`,
    ] {
      expect pam.put("/plan", start + malformed + "}").status() == 400
      expect pam.get("/plan").body == before
    }
  })
}

test "a plan may have builds on 1,100 different days, and no more" {
  (day_count, status) = each((1_100, 204), (1_101, 400))
  builds = List.filled_by(day_count, at => Build {
    assembly: "bike",
    date: march(1).plus_days(at) else panic("that's a date"),
    quantity: 1,
  })

  with_server(() => {
    (_, pam) = open_shop(bikes, "")
    expect pam.put("/plan", `{"stock":{},"builds":` + json.encode(builds) + "}").status() == status
  })
}
