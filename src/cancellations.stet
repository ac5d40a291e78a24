// Which of an old part's orders are never used.
import json { Json }
import time { Date }
import ./plans { Amount, Order }

pub data Cancellation is Json { date: Date, quantity: Amount }

// What's left of one part's orders, a day at a time, if the `used` are taken from its stock first
// and then from the earliest orders.
pub fn unused(orders: [Order], stock: Amount, used: Amount) -> List<Cancellation> {
  var to_keep = max(used - stock, 0), found = List<Cancellation>()
  for order in orders.sorted_by(order => order.date) {
    kept = min(order.quantity, to_keep)
    to_keep -= kept
    if kept == order.quantity { continue }
    if found.last()?.date != order.date {
      found.push(Cancellation { date: order.date, quantity: 0 })
    }

    found[found.size - 1].quantity += order.quantity - kept
  }

  found
}
