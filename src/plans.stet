// The production plan, and the stock that it starts from.
import json { Json }
import time { Date }
import ./parts { PartNumber, Quantity }
import ./timeline

// A total of one part. Any JSON reader can hold one exactly.
pub type Amount = Int where 0 <= it <= 1_000_000_000_000_000

pub data Build is Json { assembly: PartNumber, date: Date, quantity: Quantity }
  where date < timeline.end, "must leave a day after it for a changeover"

// The builds may be in any order. Expanding them takes a pass over the lists for each day.
pub type Builds = List<Build>
  where it.size <= 100_000 and Set.of(it.map(build => build.date)).size <= 1_100,
    "must have at most 100,000 builds, on at most 1,100 different days"

pub type Stock = Map<PartNumber, Amount> where it.size <= 250_000, "must have at most 250,000 parts"

// An open order joins stock at the start of its day.
pub data Order is Json { part: PartNumber, date: Date, quantity: Quantity }

pub type Orders = List<Order> where it.size <= 100_000, "must have at most 100,000 orders"

// The calendar days that a new order takes to arrive.
pub type LeadTime = Int where 0 <= it <= 3_650

pub type LeadTimes = Map<PartNumber, LeadTime>
  where it.size <= 250_000, "must have at most 250,000 parts"

// `stock` is what's on hand before the first of the builds, without any of the orders, and a part
// that it leaves out has none. All of these are replaced together, since a new count with an old
// plan would take the parts of a finished build twice.
pub data Plan is Json {
  stock: Stock,
  builds: Builds,
  orders: Orders = [],
  lead_times: LeadTimes = Map(),
} where totals_fit(stock, orders), "must have at most 10^15 of a part, in stock and on order"

fn totals_fit(stock: Stock, orders: [Order]) -> Bool {
  var totals = Map<PartNumber, Amount>()
  for order in orders {
    edit total = totals.get_or_insert(order.part, stock.get(order.part) else 0)
    total = Amount.of(total + order.quantity) else return false
  }

  true
}

pub fn empty() -> Plan { Plan { stock: Map(), builds: [] } }

// When a part would arrive if it were ordered on a day, or none if it has no lead time.
pub fn Plan.arrival_day(self, part: Str, ordered_on: Date) -> Date? {
  lead_time = try @lead_times.get(part)
  ordered_on.plus_days(lead_time) else panic("nothing is ordered in the calendar's last ten years")
}

// The last day on which to order a part that's needed on a day. It's none if the part has no lead
// time, or if that would be before the calendar begins.
pub fn Plan.order_day(self, part: Str, needed_by: Date) -> Date? {
  lead_time = try @lead_times.get(part)
  needed_by.plus_days(-lead_time)
}
