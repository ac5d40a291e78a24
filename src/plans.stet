// The production plan, and the stock that it starts from.
import json { Json }
import time { Date }
import ./parts { PartNumber, Quantity }
import ./timeline

// A total of one part. Any JSON reader can hold one exactly.
pub type Amount = Int where 0 <= it <= 1_000_000_000_000_000

pub data Build is Json { assembly: PartNumber, date: Date, quantity: Quantity }
  where date < timeline.end, "must leave a day after it for a changeover"

// The builds may be in any order. Expanding them takes a pass over the lists for each day.
pub type Builds = List<Build>
  where it.size <= 100_000 and Set.of(it.map(build => build.date)).size <= 1_100,
    "must have at most 100,000 builds, on at most 1,100 different days"

pub type Stock = Map<PartNumber, Amount> where it.size <= 250_000, "must have at most 250,000 parts"

// `stock` is what's on hand before the first of the builds, and a part that it leaves out has none.
// The two are replaced together, since a new count with an old plan would take the parts of a
// finished build twice.
pub data Plan is Json { stock: Stock, builds: Builds }

pub fn empty() -> Plan { Plan { stock: Map(), builds: [] } }
