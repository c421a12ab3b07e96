import ./samples { listed, loose, need }

test "one order covers several needs" {
  reels = listed("R", Offer { ..loose(0.01), multiple: 100 })
  purchase = Purchase.of(reels, [need(70, "R"), need(50, "S|R")]) else panic("there's enough")
  expect purchase.needed == 120 and purchase.order.quantity == 200 and purchase.cost() == 200
}

test "the stock has to cover the needs together" {
  scarce = listed("R", Offer { ..loose(1), stock: 100 })
  expect Purchase.of(scarce, [need(70, "R"), need(50, "S|R")]) is none
}

test "the part has to be approved for every need" {
  expect Purchase.of(listed("R", loose(1)), [need(1, "R"), need(1, "S|T")]) is none
}
