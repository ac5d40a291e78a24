// Converts between the model's factories and the program's types.
import time { Date }
import ../catalog { Catalog }
import ../changes { Group }
import ../model { Delivery, Factory, Review }
import ../parts { Line }
import ../plans { Amount, Build, LeadTime, Order, Plan }
import ../proposals { Proposal }
import ../samples { march }
import ../substitutions { Ratio, Substitution }
import ../timeline { Timeline }

// A catalog with no groups yet.
fn lists_of(factory: Factory) -> Catalog {
  var timelines = Map<Int, Timeline<parts.Lines>>(), all = Catalog()
  for version in factory.versions {
    lines = version.lines.map(((part, quantity)) => Line { part: "{part}", quantity })
    if edit timelines.get(version.assembly) is some(versions) {
      versions.revise(march(version.from), lines)
    } else {
      timelines[version.assembly] = Timeline.new(lines)
    }
  }

  for assembly, versions in timelines { _ = all.add_list("{assembly}", versions) }

  all
}

pub fn substitutions_of(factory: Factory, group: Int) -> List<Substitution> {
  factory.swaps_in(group).map(swap => Substitution {
    old_part: "{swap.old_part}",
    new_part: "{swap.new_part}",
    ratio: Ratio { old_units: swap.old_units, new_units: swap.new_units },
    switch_on: swap.switch_on.map(day => march(day)),
  })
}

// A catalog in which no group has a day yet.
pub fn staged_catalog(factory: Factory) -> Catalog {
  var all = lists_of(factory)
  for group in 0..factory.group_count { all.add_group(substitutions_of(factory, group), none) }

  all
}

pub fn committed_catalog(factory: Factory, days: [Int]) -> Catalog {
  var all = staged_catalog(factory)
  for group, day in days { all.set_changeover(group, march(day)) }

  all
}

pub fn plan_of(factory: Factory) -> Plan {
  var stock = Map<parts.PartNumber, Amount>()
  for part, count in factory.stock { stock["{part}"] = count }

  builds = factory.builds.map(planned => {
    Build { assembly: "{planned.assembly}", date: march(planned.day), quantity: planned.quantity }
  })

  orders = factory.deliveries.map(delivery => {
    Order { part: "{delivery.part}", date: march(delivery.day), quantity: delivery.quantity }
  })

  var lead_times = Map<parts.PartNumber, LeadTime>()
  for part, days in factory.lead_times { lead_times["{part}"] = days }

  Plan { stock, builds, orders, lead_times }
}

// Asks the program for its proposal.
pub fn propose(factory: Factory, review: Review) -> Proposal {
  var all = lists_of(factory)
  for group, day in review.committed_days {
    all.add_group(substitutions_of(factory, group), march(day))
  }

  groups = List.filled_by(factory.group_count, group => Group {
    together: substitutions_of(factory, group),
    committed: review.committed_days.get(group).map(day => samples.commitment(day)),
  })

  change = samples.change(groups[review.first_group..])
  proposals.propose("id", change, all, plan_of(factory), march(review.today))
}

pub fn part_numbered(number: Str) -> Int {
  number.to_int() else panic("the model's parts are numbers")
}

pub fn model_part(all: Catalog, id: Int) -> Int { part_numbered(all.parts[id].number) }

pub fn march_or_before(day: Int) -> Date {
  if day >= 1 { march(day) } else { Date { year: 2027, month: 2, day: 28 + day } }
}

// The same factory, once a proposal's orders have been canceled and its purchases made.
pub fn following(factory: Factory, proposal: Proposal) -> Factory {
  var deliveries = copy factory.deliveries
  for row in proposal.groups.flat_map(group => group.together) {
    part = part_numbered(row.old_part)
    for canceled in row.cancel {
      deliveries.push(Delivery { part, day: canceled.date.day, quantity: -canceled.quantity })
    }
  }

  for purchase in proposal.purchases {
    date = purchase.needed_by else continue
    part = part_numbered(purchase.part)
    deliveries.push(Delivery { part, day: date.day, quantity: purchase.to_buy })
  }

  Factory { ..factory, deliveries }
}
