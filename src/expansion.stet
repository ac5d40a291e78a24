// Expands planned builds through the nested lists, a day at a time, to find what they need.
import time { Date }
import ./catalog { Catalog, PartId, Use }
import ./nesting { Nesting }
import ./plans { Amount, Plan }
import ./refusals { Refusal }

// All of the builds of one day.
pub data Day { date: Date, builds: List<Use> }

// The days of a plan that have builds, in order.
pub fn days_of(plan: Plan, catalog: Catalog) -> List<Day> {
  var builds = Map<Date, List<Use>>()
  for build in plan.builds {
    used = Use { part: catalog.id_of(build.assembly), quantity: build.quantity }
    builds.get_or_insert(build.date, []).push(used)
  }

  builds.map((date, uses) => Day { date, builds: uses }).sorted_by(day => day.date)
}

// One part's totals, over the days so far.
pub data Balance {
  stock: Amount,
  // How many go into other assemblies.
  needed: Amount = 0,
  // How many more would have, if this part hadn't been replaced.
  spared: Amount = 0,
  // The first day on which those two come to more than the stock.
  short_on: Date? = none,
  // For an assembly, how many the plan itself asks for, and how many have been expanded.
  planned: Amount = 0,
  built: Int = 0,
}

pub fn Balance.shortfall(self) -> Amount { max(@needed - @stock, 0) }

pub fn Balance.leftover(self) -> Amount { max(@stock - @needed, 0) }

// `balances` is indexed by PartId.
pub type Expansion { pub readonly balances: List<Balance> }

pub fn Expansion.new(catalog: Catalog, plan: Plan) -> Expansion {
  // A part that the plan doesn't count has no stock.
  Expansion {
    balances: catalog.parts.map(part => Balance { stock: plan.stock.get(part.number) else 0 }),
  }
}

// Days have to be added in order.
pub fn Expansion.add_day(edit self, catalog: Catalog, nesting: Nesting, day: Day) {
  for build in day.builds { @balances[build.part].planned += build.quantity }

  // Going from the top down, all that's needed of an assembly is known by the time it's reached.
  for assembly in nesting.top_down(catalog, day.date) {
    count = @take_builds(catalog, assembly)
    if count == 0 { continue }
    list = catalog.parts[assembly].list else panic("an assembly has a list")
    for line in list.on(day.date) {
      used = catalog.follow(line, day.date, replaced => {
        edit old_part = @balances[replaced.part]
        old_part.spared = plus(old_part.spared, count, replaced, catalog)
        old_part.note_if_short(day.date)
      })

      edit balance = @balances[used.part]
      balance.needed = plus(balance.needed, count, used, catalog)
      balance.note_if_short(day.date)
    }
  }
}

// How many more of an assembly have to be built: those that are planned, and those that go into
// others once its own stock is gone. An old part is only ever taken from stock.
fn Expansion.take_builds(edit self, catalog: Catalog, assembly: PartId) -> Int {
  edit balance = @balances[assembly]
  is_old = catalog.parts[assembly].successor is not none
  total = balance.planned + if is_old { 0 } else { balance.shortfall() }
  total - replace(edit balance.built, total)
}

// Adds what `count` assemblies take of one line to a total.
fn plus(total: Amount, count: Int, used: Use, catalog: Catalog) -> Amount {
  Amount.of(i128(total) + i128(count) * i128(used.quantity))
    else fail Refusal.too_many(catalog.parts[used.part].number)
}

fn Balance.note_if_short(edit self, day: Date) {
  if @needed + @spared > @stock and @short_on is none { @short_on = day }
}

// Fails if the days so far need more of any old part than there is. Once a part has been replaced
// nothing needs it, so all that it's needed for comes before its changeover.
pub fn Expansion.check_old_stock(self, catalog: Catalog) {
  for id, part in catalog.parts {
    balance = @balances[id]
    if part.successor is not none and balance.needed > balance.stock {
      day = balance.short_on else panic("the day is noted as a part runs short")
      fail Refusal.old_stock_short(part.number, day, balance.shortfall())
    }
  }
}
