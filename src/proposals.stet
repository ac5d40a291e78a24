// What a purchasing manager reviews: a change's days, its leftover stock and what to buy.
import codec
import json { Json }
import sha256
import time { Date }
import ./cancellations { Cancellation }
import ./catalog { Catalog, PartId }
import ./changes { Change }
import ./expansion { Balance, Expansion }
import ./feasibility { Findings }
import ./nesting
import ./parts { PartNumber }
import ./plans { Amount, Order, Plan }
import ./schedules { Workday, is_covered, is_late_count }
import ./substitutions { Ratio, Substitution }

pub data OldStock {
  old_part: PartNumber,
  new_part: PartNumber,
  ratio: Ratio,
  switch_on: Date?,
  stock: Amount,
  on_order: Amount,
  used: Amount,
  leftover: Amount,
  // What's ordered but never used.
  cancel: List<Cancellation>,
  // When it would run short if this part alone were kept, or none if it would outlast the plan.
  runs_short_on: Date?,
  // The lists that get a new version.
  assemblies: List<PartNumber>,
}

pub OldStock is Json { writes_null = true }

pub data ProposedGroup { changeover: Date, is_committed: Bool, together: List<OldStock> }

// These are totals for the whole plan, including any use that the part had already.
pub data Purchase {
  part: PartNumber,
  needed: Amount,
  stock: Amount,
  on_order: Amount,
  // The fewest more that leave no build short.
  to_buy: Amount,
  needed_by: Date?,
  order_by: Date?,
  // How many of `to_buy` are needed before an order that's placed today would arrive.
  late: Amount,
}

pub Purchase is Json { writes_null = true }

// Whether receiving `to_buy` on `needed_by` leaves no day short, but one fewer would, and `late`
// are needed before a new order could arrive.
spec fn Purchase.is_just_enough(
  self,
  catalog: Catalog,
  plan: Plan,
  days: [Workday],
  today: Date,
) -> Bool {
  catalog.find(@part) is some(id)
    and is_covered(catalog, plan, days, id, @to_buy, @needed_by)
    and (@to_buy == 0 or not is_covered(catalog, plan, days, id, @to_buy - 1, @needed_by))
    and is_late_count(catalog, plan, days, id, today, @late)
}

// A commit has to quote `fingerprint`, which is a hash of everything else here.
pub data Proposal {
  change: Text,
  groups: List<ProposedGroup>,
  purchases: List<Purchase>,
  fingerprint: Text,
}

pub Proposal is Json { writes_null = true }

fn Proposal.hash(self) -> Text {
  codec.hex(sha256.sha256(json.encode(Proposal { ..self, fingerprint: "" })))
}

// Whether these rows are the substitutions of a group, in their order.
spec fn shows(rows: [OldStock], together: [Substitution]) -> Bool {
  rows.size == together.size and every at in 0..rows.size {
    rows[at].old_part == together[at].old_part
      and rows[at].new_part == together[at].new_part
      and rows[at].ratio == together[at].ratio
      and rows[at].switch_on == together[at].switch_on
  }
}

// `catalog` has every committed group. feasibility.stet says when this fails.
pub fn propose(
  id: Str,
  change: Change,
  take catalog: Catalog,
  plan: Plan,
  today: Date,
) -> Proposal {
  // A commit gives out the days by position, so the groups have to be in the change's order.
  claim if succeeds {
    result.groups.size == change.groups.size and every at in 0..change.groups.size {
      shows(result.groups[at].together, change.groups[at].together)
    }
  }

  // A staged part that names its day is proposed for just that day, which hasn't passed.
  claim if succeeds {
    every at, group in change.groups {
      every substitution in group.together {
        if group.committed is none and substitution.switch_on is some(day) {
          result.groups[at].changeover == day and day >= today
        }
      }
    }
  }

  claim if succeeds { result.change == id and result.fingerprint == result.hash() }

  Findings { totals, affected } = feasibility.check(change, edit catalog, plan, today)
  orders = plan.orders.group_by(order => order.part)
  groups = change.groups.map(group => ProposedGroup {
    changeover: catalog.changeover_of(catalog.id_of(group.together[0].old_part))
      else panic("every group has been given a day"),
    is_committed: group.committed is not none,
    together: group.together.map(
      substitution => old_stock(
        substitution,
        catalog,
        totals.balances,
        affected,
        supply_of(substitution.old_part, plan, orders),
      )
    ),
  })

  var proposal = Proposal {
    change: id,
    groups,
    purchases: purchases(change, catalog, totals, plan, orders, proof_only(today)),
    fingerprint: "",
  }

  proposal.fingerprint = proposal.hash()
  proposal
}

type OrdersByPart = Map<PartNumber, List<Order>>

// What the plan has of one part, before any is used.
data Supply { stock: Amount, orders: List<Order> }

fn supply_of(part: Str, plan: Plan, orders: OrdersByPart) -> Supply {
  Supply { stock: plan.stock.get(part) else 0, orders: orders.get(part) else [] }
}

fn Supply.on_order(self) -> Amount { @orders.sum(order => order.quantity) }

fn old_stock(
  substitution: Substitution,
  catalog: Catalog,
  balances: [Balance],
  affected: Map<PartId, Set<PartId>>,
  supply: Supply,
) -> OldStock {
  Substitution { old_part, new_part, ratio, switch_on } = substitution
  id = catalog.id_of(old_part)
  balance = balances[id]
  assemblies = affected.get(id)?.keys() else []
  OldStock {
    old_part,
    new_part,
    ratio,
    switch_on,
    stock: supply.stock,
    on_order: supply.on_order(),
    used: balance.needed,
    leftover: supply.stock + supply.on_order() - balance.needed,
    cancel: cancellations.unused(supply.orders, supply.stock, balance.needed),
    runs_short_on: balance.short_on,
    assemblies: assemblies.map(assembly => catalog.parts[assembly].number).sorted(),
  }
}

// A new part that's an assembly is built, so what's bought is the parts inside it. One that has
// been replaced in its turn is never bought, but its successor is.
fn purchases(
  change: Change,
  catalog: Catalog,
  totals: Expansion,
  plan: Plan,
  orders: OrdersByPart,
  today: ProofOnly<Date>,
) -> List<Purchase> {
  proved require totals.is_of(plan, catalog) and totals.dates_shortages(plan, catalog, today)
  claim every purchase in result {
    purchase.is_just_enough(catalog, plan, totals.schedule, today)
  }

  proof expansion.shortfalls_are_the_worst(catalog, plan, totals.schedule)
  new_parts = change.substitutions().map(substitution => Int(catalog.id_of(substitution.new_part)))

  // allow(slow-guard): it runs once for each proposal.
  is_new = nesting.uses_on_any_day(catalog).reached(new_parts)
  var found = List<Purchase>()
  for id, part in catalog.parts {
    invariant every purchase in found {
      purchase.is_just_enough(catalog, plan, totals.schedule, today)
    }

    if not is_new[id] or part.list is not none or part.successor is not none { continue }
    balance = totals.balances[id]
    supply = supply_of(part.number, plan, orders)
    found.push(Purchase {
      part: part.number,
      needed: balance.needed,
      stock: supply.stock,
      on_order: supply.on_order(),
      to_buy: balance.shortfall,
      needed_by: balance.short_on,
      order_by: if balance.short_on is some(day) { plan.order_day(part.number, day) } else { none },
      late: balance.late,
    })
  }

  found.sorted_by(purchase => purchase.part)
}
