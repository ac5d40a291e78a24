// Uploading parts lists, and reading their versions.
import json
import random
import server/scenarios { TestClient, anonymous }
import ../parts { Line }
import ../samples { march }
import ./shops { bikes, open_shop }
import ./steps { SentList, add_person, log_in, upload_lists, versions_of, with_server }

with scenarios

fn one_list(lines: Str) -> Text { `{"lists":[{"assembly":"bike","lines":[` + lines + "]}]}" }

test "a parts list is accepted only if it's well formed" {
  with_server(() => {
    eve = add_person("eve", "engineer")
    bolts = `{"part":"bolt","quantity":4}`
    expect anonymous().post("/lists", one_list(bolts)).status() == 401
    expect log_in("root").post("/lists", one_list(bolts)).status() == 403
    expect eve.post("/lists", one_list(bolts)).status() == 204

    for lines in [
      "",
      "{bolts},{bolts}",
      `{"part":"bolt","quantity":0}`,
      `{"part":"bolt ","quantity":1}`,
      `{"part":"","quantity":1}`,
    ] {
      expect eve.post("/lists", one_list(lines)).status() == 400
    }
  })
}

test "a list may have 1,000 lines, and a part number 64 characters, and no more" {
  (over, status) = each((0, 204), (1, 400))
  lines = List.filled_by(1_000 + over, at => json.encode(Line { part: "p{at}", quantity: 1 }))
  long_line = json.object().put("part", "x".repeat(64 + over)).put("quantity", 1).finish()
  with_server(() => {
    (eve, _) = open_shop(bikes, "")
    expect eve.post("/lists", one_list(lines.join(","))).status() == status
    expect eve.post("/lists", one_list(long_line)).status() == status
  })
}

test "each version of a list is in force until the next, and the past can't change" {
  with_server(() => {
    eve = add_person("eve", "engineer")
    expect upload_lists(eve, ["bike: 4 bolt"], from: "2027-03-03").status() == 204
    expect upload_lists(eve, ["bike: 9 bolt"], from: "2027-03-09").status() == 204
    expect upload_lists(eve, ["bike: 6 bolt"], from: "2027-03-05").status() == 204
    expect upload_lists(eve, ["bike: 5 bolt"], from: "2027-03-05").status() == 204
    expect upload_lists(eve, ["bike: 1 bolt"], from: "2027-02-28").text_at("error")
      == "day_has_passed"

    expect versions_of(eve, "bike") == [
      "..2027-03-03: 4 bolt",
      "2027-03-03..2027-03-05: 4 bolt",
      "2027-03-05..2027-03-09: 5 bolt",
      "2027-03-09..: 9 bolt",
    ]
    expect eve.get("/lists/bike").int_at("lines.0.quantity") == 4
    expect eve.get("/lists/bike?on=2027-03-08").int_at("lines.0.quantity") == 5
    expect eve.get("/lists/bike?on=2027-03-09").int_at("lines.0.quantity") == 9
    expect eve.get("/lists/bolt").status() == 404
    expect eve.get("/lists/bike%20").status() == 404  // This isn't a part number at all.
  })
}

test "an empty day, or an unknown name in the query, shows today's list" {
  with_server(() => {
    (eve, _) = open_shop(bikes, "")
    expect upload_lists(eve, ["wheel: 3 bolt"], from: "2027-03-10").status() == 204
    for query in ["on=", "date=2027-03-10"] {
      expect eve.get("/lists/wheel?{query}").json_at("lines")
        == `[{"part":"bolt","quantity":2},{"part":"nut","quantity":1}]`
    }
  })
}

test "a list for a later day stays that day's, until another is uploaded for it" (seed: u64) {
  set_time_limit(5m)
  with_server(() => {
    eve = add_person("eve", "engineer")
    var rng = random.new(seed), accepted = Map<(Int, Int), Int>()
    for bolts in 1..=8 {
      (sent, from) = (rng.below(2), 1 + rng.below(4))
      expect upload_lists(eve, ["{sent}: {bolts} bolt"], from: "{march(from)}").status() == 204
      accepted[(sent, from)] = bolts
      for (assembly, day), quantity in accepted {
        expect eve.get("/lists/{assembly}?on={march(day)}").int_at("lines.0.quantity") == quantity
      }
    }
  })
}

test "uploading the list that's already in force makes no version" {
  with_server(() => {
    eve = add_person("eve", "engineer")
    for _ in 0..2 { expect upload_lists(eve, ["bike: 4 bolt"]).status() == 204 }

    expect versions_of(eve, "bike") == ["..: 4 bolt"]
  })
}

test "the same lines in another order make no version for today" {
  with_server(() => {
    eve = add_person("eve", "engineer")
    for list in ["wheel: 2 bolt, 1 nut", "wheel: 1 nut, 2 bolt"] {
      expect upload_lists(eve, [list]).status() == 204
      expect versions_of(eve, "wheel") == ["..: 2 bolt, 1 nut"]
    }

    expect upload_lists(eve, ["wheel: 1 nut, 2 bolt"], from: "2027-03-10").status() == 204
    expect upload_lists(eve, ["wheel: 2 nut, 1 bolt"]).status() == 204
    expect versions_of(eve, "wheel") == [
      "..2027-03-01: 2 bolt, 1 nut",
      "2027-03-01..2027-03-10: 2 nut, 1 bolt",
      "2027-03-10..: 1 nut, 2 bolt",
    ]
  })
}

test "a long history is read in pages, even if the part number has a slash" {
  with_server(() => {
    eve = add_person("eve", "engineer")
    for year in 2030..2081 {
      expect upload_lists(eve, ["A/1: {year} bolt"], from: "{year}-01-01").status() == 204
    }

    first = eve.get("/lists/A%2F1/versions")
    second = eve.get("/lists/A%2F1/versions?from={first.text_at("next")}")
    expect first.int_at("versions.size") == 50 and second.int_at("versions.size") == 2
    expect second.int_at("versions.1.lines.0.quantity") == 2080 and second.json_at("next") == "null"
  })
}

test "an assembly's number can't look like a relative path" {
  with_server(() => {
    expect upload_lists(add_person("eve", "engineer"), ["M6/..: 1 bolt"]).text_at("error")
      == "unusable_number"
  })
}

const relative_paths: List<Text> = [".", "..", "/.", "../", `\.`, `..\`, ";.", "..;"]

fn expect_read_back(eve: TestClient, assembly: Str) {
  lists = [SentList { assembly, lines: [Line { part: "bolt of a test", quantity: 1 }] }]
  expect eve.post("/lists", json.object().put("lists", lists).finish()).status() == 204
  expect eve.get("/lists/{assembly.percent_encode()}").status() == 200
  expect versions_of(eve, assembly.percent_encode()) == ["..: 1 bolt of a test"]
}

test "any other list can be read, whatever its number has, alone or beside dots" {
  with_server(() => {
    eve = add_person("eve", "engineer")
    for byte in u8('!')..=u8('~') {
      sign = Char(byte)
      for assembly in ["{sign}", "{sign}.", "..{sign}", "a {sign}"] {
        if relative_paths.has(assembly) {
          expect upload_lists(eve, ["{assembly}: 1 bolt"]).text_at("error") == "unusable_number"
        } else {
          expect_read_back(eve, assembly)
        }
      }
    }
  })
}
