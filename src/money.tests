test "an order is rounded up to the fen" {
  expect order_cost(0.0021, 100) == 21
  expect order_cost(0.0021, 101) == 22
  expect order_cost(0.000001, 1) == 1
}

test "the largest order is exact" {
  expect amount_text(order_cost(1_000_000_000, 1_000_000_000_000))
    == "¥1,000,000,000,000,000,000,000.00"
}

test per_module {
  1_000, 10 => 100
  1_001, 10 => 101
  1, 5_000  => 1
}

test amount_text {
  5       => "¥0.05"
  123_450 => "¥1,234.50"
}

test price_text {
  0.000001 => "¥0.000001"
  0.0021   => "¥0.0021"
  1_200    => "¥1,200.00"
}
