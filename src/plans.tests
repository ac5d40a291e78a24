fn plan_with(order_count: Int, lead_time_count: Int) -> Plan? {
  orders = List.filled(order_count, `{"part":"bolt","date":"2027-03-12","quantity":1}`).join(",")
  lead_times = List.filled_by(lead_time_count, at => "\"p{at}\":1").join(",")
  json.try_decode<Plan>(
    `{"stock":{},"builds":[],"orders":[` + orders + `],"lead_times":{` + lead_times + "}}"
  )
}

test "there's room for 100,000 orders and 250,000 lead times, and no more" {
  set_time_limit(120s)
  expect plan_with(100_000, 250_000) is not none
  expect plan_with(100_001, 0) is none
  expect plan_with(0, 250_001) is none
}
