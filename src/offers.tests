import ./samples { loose, now }

fn priced(prices: [(PositiveCount, Price)]) -> Offer {
  breaks = prices.map(((quantity, unit_price)) => PriceBreak { quantity, unit_price })
  Offer { ..loose(1), prices: breaks }
}

test "more is bought when a discount makes it cheaper overall" {
  offer = priced([(1, 0.10), (100, 0.08), (1_000, 0.02)])
  expect offer.cheapest_order(79) == Order { quantity: 79, unit_price: 0.10 }
  expect offer.cheapest_order(81) == Order { quantity: 100, unit_price: 0.08 }
  expect offer.cheapest_order(251) == Order { quantity: 1_000, unit_price: 0.02 }
}

test "no more is bought when it would cost the same" {
  expect priced([(1, 0.10), (100, 0.08)]).cheapest_order(80)?.quantity == 80
}

test "a discount that's beyond the stock isn't taken" {
  offer = Offer { ..priced([(1, 0.10), (100, 0.01)]), stock: 99 }
  expect offer.cheapest_order(90)?.quantity == 90
}

test "reels are whole, even if the minimum or the stock isn't" {
  reels = Offer { ..loose(0.01), minimum: 4_000, multiple: 3_000, stock: 8_999 }
  expect reels.cheapest_order(1)?.quantity == 6_000
  expect reels.cheapest_order(6_000)?.quantity == 6_000
  expect reels.cheapest_order(6_001) is none
}

test "nothing is sold below the first price break" {
  expect priced([(50, 1)]).cheapest_order(1)?.quantity == 50
}

test "a pack that crosses a break pays that break's price, even a higher one" {
  offer = Offer { ..priced([(1, 1), (10, 2)]), multiple: 10 }
  expect offer.cheapest_order(3) == Order { quantity: 10, unit_price: 2 }
}

test "an offer is expired from the moment that it names" {
  expect not loose(1).is_expired(now + 1h - 1us)
  expect loose(1).is_expired(now + 1h)
}

type Few = Int where 1 <= it <= 12
type Stock = Int where 0 <= it <= 60

test "matches trying every quantity" (
  need: Few,
  minimum: Few,
  multiple: Few,
  stock: Stock,
  first: (Few, Few),
  rest: List<(Few, Few)>,
) {
  var prices = List<(PositiveCount, Price)>(), start = 0
  for (step, yuan) in [first] + rest {
    start += step
    prices.push((start, Price.units(yuan * 1_000_000)))
  }

  var orders = List<Order>()
  for quantity in max(need, minimum)..=stock {
    (_, unit_price) = prices.last_where(price => price.0 <= quantity) else continue
    if quantity % multiple == 0 { orders.push(Order { quantity, unit_price }) }
  }

  offer = Offer { ..priced(prices), minimum, multiple, stock }
  expect offer.cheapest_order(need)
    == orders.min_by(order => order.unit_price.units * order.quantity)
  var in_ranges = List<Order>()
  for range in offer.ranges(need, 40) {
    for quantity in range.least..=range.most by multiple {
      in_ranges.push(Order { quantity, unit_price: range.unit_price })
    }
  }

  expect in_ranges == orders.filter(order => order.quantity <= 40)
  expect (offer.largest_order() >= need) == not orders.is_empty()
  if orders.last() is some(last) { expect offer.largest_order() == last.quantity }
}
