// Compares the program's lists, audits, chosen days, proposals and refusals with the model's.
// scenes/against_model.tests does so through the whole server.
import ../audit
import ../cancellations { Cancellation }
import ../changeovers
import ../dated_lists
import ../model { Delivery, Factory, Review, all_choices, last_day, last_delivery_day, part_count }
import ../nesting { Nesting }
import ../proposals { Proposal }
import ../refusals { Refusal }
import ../samples { march }
import ../timeline
import ./converting {
  committed_catalog, following, march_or_before, model_part, part_numbered, plan_of, propose,
  staged_catalog, substitutions_of,
}
import ./drawing {
  any_days, any_factory, any_review, naming_days, near_loop_seed, shuffled, tangled_factory,
}

// Each test that calls this runs twice: with no named days, and with some.
fn any_reviewed_factory(seed: u64) -> (Factory, Review) {
  factory = any_factory(seed)
  review = any_review(factory, seed)
  (each(factory, naming_days(factory, seed, review.committed_days)), review)
}

// Compares all that a proposal shows with what happens in the factory, if it switches on `days`.
pub fn expect_proposal(factory: Factory, proposal: Proposal, review: Review, days: [Int]) {
  expect factory.has_enough_old_stock(days)
  expect proposal.groups.map(group => group.changeover)
    == days[review.first_group..].map(day => march(day))

  shelf = factory.run(days)
  for at, shown in proposal.groups {
    group = review.first_group + at
    swaps = factory.swaps_in(group)
    expect shown.is_committed == (group < review.committed_days.size)
    expect shown.together.map(row => (row.old_part, row.new_part, row.ratio, row.switch_on))
      == substitutions_of(factory, group)
        .map(made => (made.old_part, made.new_part, made.ratio, made.switch_on))
    for row_at, row in shown.together {
      part = swaps[row_at].old_part
      expect (row.stock, row.on_order, row.used, row.leftover)
        == (factory.stock[part], factory.due_after(part, 0), shelf.taken[part], shelf.left[part])
      expect row.cancel == factory.never_used(part, shelf)
        .map(((day, quantity)) => Cancellation { date: march(day), quantity })
      expect row.runs_short_on == factory.short_if_kept(part, days).map(day => march(day))
      expect row.assemblies
        == factory.users_of(part, days[group], days).map(assembly => "{assembly}")
    }
  }

  bought = factory.swaps
    .filter(swap => swap.group >= review.first_group)
    .flat_map(swap => factory.bought_for(swap.new_part))
  expect proposal.purchases == Set.of(bought).keys().sorted().map(part => proposals.Purchase {
    part: "{part}",
    needed: shelf.taken[part] + shelf.missing[part],
    stock: factory.stock[part],
    on_order: factory.due_after(part, 0),
    to_buy: shelf.missing[part],
    needed_by: shelf.short_on.get(part).map(day => march(day)),
    order_by: factory.order_by(part, shelf).map(day => march_or_before(day)),
    late: factory.late(part, review.today, days),
  })
}

// The refusal says whether the part that runs short has a committed day, or just a named one.
fn expect_shortage(factory: Factory, review: Review) {
  days =
    factory.days_from_stock(review) else panic("only a committed or named day leaves a part short")
  (swap, day, missing) = factory.first_shortage(days)
  expected: Refusal = if swap.group < review.committed_days.size {
    :old_stock_short("{swap.old_part}", march(day), missing)
  } else {
    :short_before_named_day("{swap.old_part}", march(day), missing)
  }

  expect propose(factory, review) fails refusal and refusal == expected
}

// Whether a refusal names the first day with a loop, and a loop of that day.
fn is_first_loop(factory: Factory, refusal: Refusal, days: [Int]) -> Bool {
  :contains_itself(date, numbers) = refusal else return false
  day = factory.first_loop_day(days) else return false
  path = numbers.map(number => part_numbered(number))
  date == (if day == 0 { timeline.beginning } else { march(day) })
    and path.size >= 2
    and path.first() == path.last()
    and every at in 1..path.size { factory.contents(path[at - 1], day, days)[path[at]] > 0 }
}

test "a version has what goes into its assembly, on each of the days between its dates" (
  seed: u64,
) {
  factory = any_factory(seed)
  days = any_days(factory, seed)
  committed = committed_catalog(factory, days)
  for assembly in factory.versions.map(version => version.assembly) {
    versions = List.filled_by(last_day + 1, at => {
      dated_lists.in_force(committed, committed.id_of("{assembly}"), march(at + 1))
        else panic("it has a list")
    })

    for at, version in versions {
      quantities = List.filled_by(part_count, part => {
        version.lines.first_where(line => line.part == "{part}")?.quantity else 0
      })

      expect quantities == factory.contents(assembly, at + 1, days)
      if at == 0 { continue }
      today = march(at + 1)
      expect version == versions[at - 1]
        or (versions[at - 1].until == today and version.from == today)
    }
  }
}

test "lists are refused just when an assembly would hold itself on some day" (seed: u64) {
  factory = tangled_factory(seed)
  days = any_days(factory, seed)
  committed = committed_catalog(factory, days)
  if factory.first_loop_day(days) is not none {
    expect Nesting.of(committed) fails refusal and is_first_loop(factory, refusal, days)
    return
  }

  for day in 1..=last_day + 1 {
    order =
      Nesting.of(committed).top_down(committed, march(day)).map(id => model_part(committed, id))
    expect order.sorted() == factory.assemblies()
    for at, assembly in order {
      expect not order[..at].any(above => factory.holds(assembly, above, 1, day, days))
    }
  }
}

test "the audit passes committed days just when the old stock lasts until them" (seed: u64) {
  factory = any_factory(seed)
  days = any_days(factory, seed)
  committed = committed_catalog(factory, days)
  if factory.has_enough_old_stock(days) {
    audit.check_old_stock(committed, Nesting.of(committed), plan_of(factory))
  } else {
    (swap, day, missing) = factory.first_shortage(days)
    expect audit.check_old_stock(committed, Nesting.of(committed), plan_of(factory)) fails refusal
      and refusal == :old_stock_short("{swap.old_part}", march(day), missing)
  }
}

test "the chosen days never run out of old stock, and no group could safely be later" (seed: u64) {
  factory = any_factory(seed)
  var chosen = staged_catalog(factory), progress = changeovers.Progress {}
  nesting = Nesting.for_any_days(chosen)
  expansion = changeovers.choose(edit chosen, nesting, plan_of(factory), march(1), edit progress)
  expect nesting.first_loop(chosen) is none and expansion.first_shortage(chosen) is none
  days = chosen.changeovers.map(day => Int((day else panic("every group has a day")).day))

  expect factory.has_enough_old_stock(days)
  for other in all_choices(factory.group_count) {
    if any group in 0..days.size { other[group] > days[group] } {
      expect not factory.has_enough_old_stock(other)
    }
  }

  shelf = factory.run(days)
  for id in 0..chosen.parts.size {
    number = model_part(chosen, id)
    expect expansion.balances[id].on_hand + factory.due_after(number, last_day)
      == shelf.left[number]
    expect expansion.balances[id].shortfall == shelf.missing[number]
  }
}

test "a proposal is what the factory would do, after earlier changes and past builds" (seed: u64) {
  (factory, review) = any_reviewed_factory(seed)
  if factory.latest_days(review) is some(days) {
    if factory.newly_splits(review, days) {
      expect propose(factory, review) fails :splits_group(_)
      return
    }

    return expect_proposal(factory, propose(factory, review), review, days)
  }

  // Switching as soon as may be doesn't help a build that's past.
  staged_count = factory.group_count - review.committed_days.size
  shelf =
    factory.run(factory.as_named(review.committed_days + List.filled(staged_count, review.today)))
  staged = factory.swaps.filter(swap => swap.group >= review.committed_days.size)
  is_too_late = staged.any(swap => {
    factory.named_days(swap.group).is_empty() and shelf.short_on.has(swap.old_part)
  })

  if staged.any(swap => swap.switch_on is some(day) and day < review.today) {
    expect propose(factory, review) fails :day_has_passed(_)
  } else if staged.any(swap => factory.named_days(swap.group).size > 1) {
    expect propose(factory, review) fails :names_another_day(_, _, _)
  } else if is_too_late {
    expect propose(factory, review) fails :plan_out_of_date(_, _)
  } else {
    expect_shortage(factory, review)
  }
}

test "a proposal is refused for a loop just when the days from its stock make one" (seed: u64) {
  set_time_limit(5m)
  drawn = each(seed, near_loop_seed(seed))
  (plain, review) = any_reviewed_factory(drawn)
  factory = shuffled(plain, drawn)
  days = factory.days_from_stock(review) else return
  if factory.first_loop_day(days) is not none {
    expect propose(factory, review) fails refusal and is_first_loop(factory, refusal, days)
  } else if not factory.has_enough_old_stock(days) {
    expect_shortage(factory, review)
  } else if factory.newly_splits(review, days) {
    expect propose(factory, review) fails :splits_group(_)
  } else {
    expect_proposal(factory, propose(factory, review), review, days)
  }
}

// This says nothing of how a proposal's numbers are worked out.
test "doing as a proposal says leaves no build short, but buying one fewer does" (seed: u64) {
  (factory, review) = any_reviewed_factory(seed)
  days = factory.latest_days(review) else return
  if factory.newly_splits(review, days) { return }
  proposal = propose(factory, review)
  advised = following(factory, proposal)
  expect advised.has_enough_old_stock(days)
  for purchase in proposal.purchases {
    part = part_numbered(purchase.part)
    expect advised.run(days).missing[part] == 0
    expect (purchase.to_buy == 0) == (purchase.needed_by is none)
    date = purchase.needed_by else continue
    deliveries = advised.deliveries + [Delivery { part, day: date.day, quantity: -1 }]
    expect Factory { ..advised, deliveries }.run(days).missing[part] == 1
  }
}

// This says nothing of what feeds what, so it would notice a mistake in that rule itself.
test "whatever is committed, no line gets its half of a group late" (seed: u64) {
  whole = each(any_factory(seed), naming_days(any_factory(seed), seed, []))
  var days = List<Int>()
  for group in 0..whole.group_count {
    factory = whole.first_groups(group + 1)
    review = Review { today: 1, committed_days: days, first_group: group }
    proposal = propose(factory, review) catch _ { return }
    days.push(proposal.groups[0].changeover.day)
    for switched, day in days {
      if factory.swaps_in(switched).size == 1 { continue }  // It has no halves.
      for part in 1..part_count {
        expect factory.waits_for(switched, part, day, days)
          == factory.waits_for(switched, part, last_delivery_day, days)
      }
    }
  }
}
