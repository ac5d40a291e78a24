// Which of an old part's orders are never used.
import json { Json }
import time { Date }
import ./plans { Amount, Order }

pub data Cancellation is Json { date: Date, quantity: Amount }

spec fn ordered_through(orders: [Order], last: Date) -> Int {
  orders.sum(order => if order.date <= last { order.quantity } else { 0 })
}

spec fn canceled_through(canceled: [Cancellation], last: Date) -> Int {
  canceled.sum(entry => if entry.date <= last { entry.quantity } else { 0 })
}

// What's left of one part's orders, a day at a time, if the `used` are taken from its stock first
// and then from the earliest orders.
pub fn unused(orders: [Order], stock: Amount, used: Amount) -> List<Cancellation> {
  claim every entry in result { entry.quantity > 0 }
  claim every at in 1..result.size { result[at - 1].date < result[at].date }

  // Up to any day, all that was ordered still comes, until there's just enough for all that's used.
  claim every date: Date {
    ordered_through(orders, date) - canceled_through(result, date)
      == min(ordered_through(orders, date), max(used - stock, 0))
  }

  sorted = orders.sorted_by(order => order.date)
  var to_keep = max(used - stock, 0), found = List<Cancellation>()
  for done, order in sorted {
    invariant to_keep == max(used - stock - sorted[..done].sum(earlier => earlier.quantity), 0)
    invariant every entry in found { entry.quantity > 0 }
    invariant every at in 1..found.size { found[at - 1].date < found[at].date }
    invariant if found.last() is some(last) { done > 0 and last.date <= sorted[done - 1].date }
    invariant every date: Date {
      if done == 0 or sorted[done - 1].date <= date {
        ordered_through(sorted[..done], date) == sorted[..done].sum(earlier => earlier.quantity)
      }
    }

    invariant every date: Date {
      canceled_through(found, date)
        == max(ordered_through(sorted[..done], date) - max(used - stock, 0), 0)
    }

    kept = min(order.quantity, to_keep)
    to_keep -= kept
    if kept == order.quantity { continue }
    if found.last()?.date != order.date {
      found.push(Cancellation { date: order.date, quantity: 0 })
    }

    found[found.size - 1].quantity += order.quantity - kept
  }

  found
}
