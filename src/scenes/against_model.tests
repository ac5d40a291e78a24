// Compares the whole server with the slow model of a factory.
import json
import server/scenarios { TestClient, wait }
import ../model { Factory, Review }
import ../model/comparisons { expect_proposal }
import ../model/converting { plan_of, substitutions_of }
import ../model/drawing { any_factory, naming_days }
import ../proposals { Proposal }
import ../samples { march }
import ./shops { add_staff }
import ./steps { SentGroup, lines_on, path_of, review, upload_lists, with_accept_late, with_server }

with scenarios

fn upload_factory(eve: TestClient, pam: TestClient, factory: Factory) {
  for version in factory.versions {
    lines = version.lines.map(((part, quantity)) => "{quantity} {part}").join(", ")
    from = march(max(version.from, 1))
    expect upload_lists(eve, ["{version.assembly}: {lines}"], from: "{from}").status() == 204
  }

  expect pam.put("/plan", json.encode(plan_of(factory))).status() == 204
}

// Stages and commits the factory's last group, which follows the committed ones. It returns the
// days of them all, or none if the model refuses that group too.
fn commit_last_group(
  eve: TestClient,
  pam: TestClient,
  factory: Factory,
  asked: Review,
) -> List<Int>? {
  together = substitutions_of(factory, asked.first_group)
  groups = [SentGroup { together }]
  staged = eve.post("/changes", json.object().put("title", "A").put("groups", groups).finish())
  swaps = factory.swaps.filter(swap => swap.group == asked.first_group)
  if swaps.any(swap => swaps.any(other => other.new_part == swap.old_part)) {
    expect staged.status() == 400
    return none
  }

  named = factory.named_days(asked.first_group)
  is_past = named.any(day => day < asked.today)
  if is_past or named.size > 1 {
    expect staged.text_at("error") == if is_past { "day_has_passed" } else { "splits_group" }
    return none
  }

  at_once = asked.committed_days + [asked.today]
  if swaps.any(swap => factory.users_of(swap.old_part, asked.today, at_once).is_empty()) {
    expect staged.text_at("error") == "not_used"
    return none
  }

  change = path_of(staged)
  proposal = pam.get("{change}/proposal")
  days = factory.latest_days(asked) else {
    expect proposal.status() == 409
    return none
  }

  if factory.newly_splits(asked, days) {
    expect proposal.status() == 409 and proposal.text_at("error") == "splits_group"
    return none
  }

  shown = json.decode<Proposal>(proposal.body)
  expect_proposal(factory, shown, asked, days)
  var reviewed = review(pam, change)
  if shown.purchases.any(purchase => purchase.late > 0) {
    expect pam.post("{change}/commit", reviewed).text_at("error") == "arrives_late"
    reviewed = with_accept_late(reviewed, "true")
  }

  expect pam.post("{change}/commit", reviewed).status() == 204
  expect pam.get(change).text_at("groups.0.committed.changeover")
    == "{march(days[asked.first_group])}"
  days
}

// Every list is compared on every day, so a commit that changed a past one would be noticed too.
fn expect_lists(client: TestClient, factory: Factory, days: [Int]) {
  for assembly in factory.assemblies() {
    for day in 1..=model.last_delivery_day {
      lines = lines_on(client, "{assembly}", day)
      expect List.filled_by(model.part_count, part => {
        lines.filter(line => line.part == "{part}").sum(line => Int(line.quantity))
      }) == factory.contents(assembly, day, days)
    }
  }
}

test "the server agrees with the model, as changes are committed on one day after another" (
  seed: u64,
) {
  set_time_limit(5m)
  whole = each(any_factory(seed), naming_days(any_factory(seed), seed, []))
  with_server(() => {
    (eve, pam) = add_staff()
    upload_factory(eve, pam, whole)
    var days = List<Int>()
    for group in 0..whole.group_count {
      factory = whole.first_groups(group + 1)
      asked = Review { today: 1 + group, committed_days: days, first_group: group }
      days = commit_last_group(eve, pam, factory, asked) else return
      expect_lists(eve, factory, days)
      wait(24h)
    }
  })
}
