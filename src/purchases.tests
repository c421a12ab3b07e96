import ./samples { listed, loose, need }

fn whole(pieces: money.PositiveCount, names: Str) -> Share {
  Share { line: 0, need: need(pieces, names), pieces, total: pieces }
}

test "one order covers several needs" {
  reels = listed("R", Offer { ..loose(0.01), multiple: 100 })
  purchase = Purchase.of(reels, [whole(70, "R"), whole(50, "S|R")]) else panic("there's enough")
  expect purchase.needed == 120 and purchase.order.quantity == 200 and purchase.cost() == 200
}

test "the stock has to cover the needs together" {
  scarce = listed("R", Offer { ..loose(1), stock: 100 })
  expect Purchase.of(scarce, [whole(70, "R"), whole(50, "S|R")]) is none
}

test "the part has to be approved for every need" {
  expect Purchase.of(listed("R", loose(1)), [whole(1, "R"), whole(1, "S|T")]) is none
}

test "an order covers just its share of a split line" {
  scarce = listed("R", Offer { ..loose(1), stock: 100 })
  purchase = Purchase.of(scarce, [Share { ..whole(500, "R"), pieces: 70 }]) else panic("it fits")
  expect purchase.needed == 70 and purchase.cost() == 7_000
}
