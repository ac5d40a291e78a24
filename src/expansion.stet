// Expands planned builds through the nested lists, a day at a time, to find what they need.
import time { Date }
import ./catalog { Catalog, PartId, Use }
import ./nesting { Nesting }
import ./plans { Amount, Plan }
import ./refusals { Refusal }

// All of the builds of one day.
pub data Day { date: Date, builds: List<Use> }

// The days of a plan that have builds, in order.
pub fn days_of(plan: Plan, catalog: Catalog) -> List<Day> {
  var builds = Map<Date, List<Use>>()
  for build in plan.builds {
    used = Use { part: catalog.id_of(build.assembly), quantity: build.quantity }
    builds.get_or_insert(build.date, []).push(used)
  }

  builds.map((date, uses) => Day { date, builds: uses }).sorted_by(day => day.date)
}

// One part's totals, over the days so far.
pub data Balance {
  stock: Amount,
  // How many go into other assemblies.
  needed: Amount = 0,
  // How many more would have, if this part hadn't been replaced.
  spared: Amount = 0,
  // The first day on which those two come to more than the stock.
  short_on: Date? = none,
}

pub fn Balance.shortfall(self) -> Amount { max(@needed - @stock, 0) }

pub fn Balance.leftover(self) -> Amount { max(@stock - @needed, 0) }

// What one day adds to each Balance. These are plain lists of numbers, by PartId, since the inner
// loop jumps about in them.
pub data Demand { date: Date, needed: List<Amount>, spared: List<Amount> }

// Both lists are by PartId.
pub type Expansion { pub readonly balances: List<Balance>, is_old: List<Bool> }

pub fn Expansion.new(catalog: Catalog, plan: Plan) -> Expansion {
  Expansion {
    // A part that the plan doesn't count has no stock.
    balances: catalog.parts.map(part => Balance { stock: plan.stock.get(part.number) else 0 }),
    is_old: catalog.parts.map(part => part.successor is not none),
  }
}

// What a day's builds would need, if they came after the days so far.
pub fn Expansion.demand_of(self, day: Day, catalog: Catalog, nesting: Nesting) -> Demand {
  proved require nesting.fits(catalog.parts)

  var planned = List<Amount>.filled(@balances.size, 0), needed = copy planned, spared = copy planned
  for build in day.builds { planned[build.part] += build.quantity }

  // Going from the top down, all that's needed of an assembly is known by the time it's reached.
  for assembly in nesting.top_down(catalog, day.date) {
    // One that goes into others is built once its own stock is gone, unless it's an old part.
    lacking = if @is_old[assembly] {
      0
    } else {
      max(needed[assembly] - @balances[assembly].leftover(), 0)
    }

    count = planned[assembly] + lacking
    if count == 0 { continue }
    list = catalog.parts[assembly].list else panic("an assembly has a list")
    for line in list.on(day.date) {
      used = if @is_old[line.part] {
        catalog.follow(line, day.date, replaced => add_use(edit spared, replaced, count, catalog))
      } else {
        line
      }

      add_use(edit needed, used, count, catalog)
    }
  }

  Demand { date: day.date, needed, spared }
}

// Adds what `count` assemblies take of one line.
fn add_use(edit totals: [Amount], used: Use, count: Int, catalog: Catalog) {
  totals[used.part] = Amount.of(i128(totals[used.part]) + i128(count) * i128(used.quantity))
    else fail too_many(used.part, catalog)
}

fn too_many(part: PartId, catalog: Catalog) -> Refusal { :too_many(catalog.parts[part].number) }

// Days have to be added in order.
pub fn Expansion.add(edit self, demand: Demand, catalog: Catalog) {
  for part, edit balance in @balances {
    balance.needed =
      Amount.of(balance.needed + demand.needed[part]) else fail too_many(part, catalog)
    balance.spared =
      Amount.of(balance.spared + demand.spared[part]) else fail too_many(part, catalog)
    if balance.needed + balance.spared > balance.stock and balance.short_on is none {
      balance.short_on = demand.date
    }
  }
}

// Fails if the days so far need more of any old part than there is. Once a part has been replaced
// nothing needs it, so all that it's needed for comes before its changeover.
pub fn Expansion.check_old_stock(self, catalog: Catalog) {
  require @balances.size == catalog.parts.size
  claim succeeds == every id in 0..catalog.parts.size {
    catalog.parts[id].successor is none or @balances[id].needed <= @balances[id].stock
  }

  for id, part in catalog.parts {
    balance = @balances[id]
    if part.successor is not none and balance.needed > balance.stock {
      day = balance.short_on else panic("the day is noted as a part runs short")
      fail Refusal.old_stock_short(part.number, day, balance.shortfall())
    }
  }
}
