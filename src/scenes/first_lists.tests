// An assembly's first list, which also counts for the days before its `from`.
import json
import random
import time { Date }
import server/scenarios { TestClient, wait }
import ../parts { Line }
import ../samples { march }
import ./shops { add_staff }
import ./steps {
  add_change, add_person, commit, expect_refusal, first_rows, lines_on, path_of, proposal_of,
  put_plan, restart, stage, upload_lists, versions_of, with_server,
}

with scenarios

test "a first list for today is one version" {
  with_server(() => {
    eve = add_person("eve", "engineer")
    expect upload_lists(eve, ["bike: 4 bolt"]).status() == 204
    expect upload_lists(eve, ["cart: 4 bolt"], from: "2027-03-01").status() == 204
    for assembly in ["bike", "cart"] { expect versions_of(eve, assembly) == ["..: 4 bolt"] }
  })
}

test "a first list keeps its later day, when a list for an earlier one follows it" {
  with_server(() => {
    (eve, pam) = add_staff()
    expect upload_lists(eve, ["trike: 6 bolt"], from: "2027-06-01").status() == 204
    expect versions_of(eve, "trike") == ["..2027-06-01: 6 bolt", "2027-06-01..: 6 bolt"]

    restart()
    expect upload_lists(eve, ["trike: 4 bolt"], from: "2027-04-01").status() == 204
    expect versions_of(eve, "trike")
      == ["..2027-04-01: 6 bolt", "2027-04-01..2027-06-01: 4 bolt", "2027-06-01..: 6 bolt"]

    var plan = samples.plan("50 bolt", "10 trike@10")
    plan.builds[0].date = Date { year: 2027, month: 6, day: 10 }
    expect pam.put("/plan", json.encode(plan)).status() == 204
    (day, bolt, screw) = first_rows(pam, add_change(eve, ["bolt>screw"]))
    expect ("{day}", bolt.used, bolt.leftover, screw.to_buy) == ("2027-06-10", 0, 50, 60)
  })
}

test "only an upload for its own day replaces a first list for a later day" {
  with_server(() => {
    eve = add_person("eve", "engineer")
    expect upload_lists(eve, ["trike: 6 bolt"], from: "2027-06-01").status() == 204
    expect upload_lists(eve, ["trike: 4 bolt"]).status() == 204
    earlier: List<Text> = ["..2027-03-01: 6 bolt", "2027-03-01..2027-06-01: 4 bolt"]
    expect versions_of(eve, "trike") == earlier + ["2027-06-01..: 6 bolt"]
    expect upload_lists(eve, ["trike: 7 bolt"], from: "2027-06-01").status() == 204
    expect versions_of(eve, "trike") == earlier + ["2027-06-01..: 7 bolt"]
  })
}

test "a part that's already in use can't get its first list from a later day" {
  with_server(() => {
    (eve, pam) = add_staff()
    expect upload_lists(eve, ["bike: 2 wheel, 1 bolt"]).status() == 204
    var plan = samples.plan("30 bolt", "10 bike@5, 10 bike@12, 10 bike@19, 10 bike@9")
    plan.builds[3].date = Date { year: 2027, month: 4, day: 9 }
    expect pam.put("/plan", json.encode(plan)).status() == 204
    change = add_change(eve, ["bolt>screw"])
    before = proposal_of(pam, change)
    (day, bolt, screw) = first_rows(pam, change)
    expect ("{day}", bolt.leftover, screw.to_buy) == ("2027-04-09", 0, 10)

    expect_refusal(
      upload_lists(eve, ["stand: 1 leg", "wheel: 2 bolt"], from: "2027-03-30"),
      "used_before_from",
      "wheel would get its first list from 2027-03-30, but bike uses it before then, "
        + "so upload it on that day, or without `from` to have it count for every day",
    )
    expect eve.get("/lists/wheel").status() == 404 and eve.get("/lists/stand").status() == 404
    expect proposal_of(pam, change) == before

    expect upload_lists(eve, ["wheel: 2 bolt"]).status() == 204
    (day_after, bolt_after, screw_after) = first_rows(pam, change)
    expect (day_after, bolt_after.leftover, screw_after.to_buy) == (march(5), 30, 200)
  })
}

test "a part can get its first list from the day that it's first used" {
  with_server(() => {
    eve = add_person("eve", "engineer")
    expect upload_lists(eve, ["bike: 2 wheel, 1 bolt"]).status() == 204
    lists = ["bike: 2 wheel, 1 bolt, 1 bell", "bell: 1 dome"]
    expect upload_lists(eve, lists, from: "2027-03-30").status() == 204
    expect versions_of(eve, "bell") == ["..2027-03-30: 1 dome", "2027-03-30..: 1 dome"]
  })
}

test "an unusable number is refused before a part that's in use, and that before a loop" {
  with_server(() => {
    eve = add_person("eve", "engineer")
    expect upload_lists(eve, ["bike: 2 wheel"]).status() == 204
    expect_refusal(
      upload_lists(eve, ["wheel: 1 bike", "M6/..: 1 bolt"], from: "2027-03-10"),
      "unusable_number",
      "M6/.. looks like a relative path, so its list couldn't be read",
    )
    expect upload_lists(eve, ["wheel: 1 bike"], from: "2027-03-10").text_at("error")
      == "used_before_from"
    expect_refusal(
      upload_lists(eve, ["wheel: 1 bike"]),
      "contains_itself",
      "an assembly would contain itself: wheel > bike > wheel",
    )
    expect eve.get("/lists/wheel").status() == 404
  })
}

// The lines that are shown for each of these assemblies on a day.
fn lists_on(client: TestClient, assemblies: [Text], day: Int) -> Map<Text, List<Line>> {
  var lists = Map<Text, List<Line>>()
  for assembly in assemblies { lists[assembly] = lines_on(client, assembly, day) }

  lists
}

// All that goes into a part, written as in "2 wheel (1 hub ()), 1 bolt ()".
fn exploded(lists: Map<Text, List<Line>>, part: Str) -> Text {
  lines = lists.get(part) else return ""
  lines.map(line => "{line.quantity} {line.part} ({exploded(lists, line.part)})").join(", ")
}

// Gives a bike and a cart some versions and changeovers up to March 7, of parts numbered below 10.
fn make_any_history(eve: TestClient, pam: TestClient, edit rng: random.Rng) {
  expect upload_lists(eve, ["idle: 1 tag"]).status() == 204
  for assembly in ["bike", "cart"] {
    for from in [1, 2 + rng.below(6)] {
      expect upload_lists(eve, ["{assembly}: 1 {rng.below(6)}"], from: "{march(from)}").status()
        == 204
    }
  }

  for part in 0..8 {
    if rng.below(4) == 0 { continue }
    staged = stage(eve, ["{part}>{part + 1 + rng.below(2)}"])
    if staged.status() == 409 and staged.text_at("error") == "not_used" { continue }

    // No build needs the old part, so it switches on the day after this one.
    expect put_plan(pam, "", "1 idle@{1 + rng.below(6)}").status() == 204
    expect commit(pam, path_of(staged)).status() == 204
  }
}

test "an upload for a later day changes no assembly before then, at any depth" (seed: u64) {
  set_time_limit(5m)
  with_server(() => {
    (eve, pam) = add_staff()
    var rng = random.new(seed), assemblies: List<Text> = ["bike", "cart"]
    make_any_history(eve, pam, edit rng)
    today = 3
    wait(2 * 24h)

    for part in 0..9 {
      days = rng.below(6)
      before = List.filled_by(days, at => lists_on(eve, assemblies, today + at))
      lists: List<Text> = ["{part}: 1 {part + 1}", "cart: 2 {part}"]
      sent = lists.first_items(1 + rng.below(2)).map(list => list[..])
      reply = upload_lists(eve, sent, from: "{march(today + days)}")
      if reply.status() == 204 { assemblies.push("{part}") }
      for at, was in before {
        now = lists_on(eve, assemblies, today + at)
        for assembly, _ in was { expect exploded(now, assembly) == exploded(was, assembly) }
      }

      // It's refused only if it has to be.
      if before.any(was => was.any((_, lines) => lines.any(line => line.part == "{part}"))) {
        expect reply.text_at("error") == "used_before_from"
      } else {
        expect reply.status() == 204
      }
    }
  })
}
