import ./samples

fn unused_of(orders: Str, stock: Amount, used: Amount) -> List<Text> {
  unused(samples.plan("", "", orders).orders, stock, used)
    .map(left => "{left.quantity}@{left.date.day}")
}

test "stock is used first, and then the earliest orders" {
  orders = "5 bolt@9, 3 bolt@2"
  expect unused_of(orders, 10, 4) == ["3@2", "5@9"]
  expect unused_of(orders, 10, 11) == ["2@2", "5@9"]
  expect unused_of(orders, 10, 13) == ["5@9"]
  expect unused_of(orders, 10, 18).is_empty()
}

test "a day's orders are one entry, even if that's more than an order may be" {
  expect unused_of("1000000000 bolt@2, 1 bolt@3, 1000000000 bolt@2", 0, 1)
    == ["1999999999@2", "1@3"]
}
