import ../money { Price }
import ../offers { PriceBreak }
import ../samples { loose }

test "a reel that's mostly spare counts in full against the pieces that are useful" {
  reels = Offer { ..loose(0.01), multiple: 5_000 }
  expect Span.of(reels, 0, reels.stock, 100)?.slope == 500_000
}

type Few = Int where 1 <= it <= 12
type Stock = Int where 0 <= it <= 60

// Returns the least that an order in the span with this many pieces costs.
fn true_cost(offer: Offer, span: Span, pieces: Int) -> i128? {
  if pieces == 0 and span.low == 0 { return 0 }
  var costs = List<i128>()
  for quantity in max(max(pieces, span.low), offer.minimum)..=min(span.high, offer.stock) {
    price = offer.prices.last_where(price => price.quantity <= quantity) else continue
    if quantity % offer.multiple == 0 { costs.push(exact_cost(price.unit_price, quantity)) }
  }

  costs.min()
}

// Divides the span until its bound is exact for these pieces, and returns the least of those
// bounds.
fn narrowed_cost(offer: Offer, span: Span, pieces: Count) -> i128? {
  for other in 0..=span.useful {
    cost = true_cost(offer, span, other)
    expect (cost is not none) == (other <= span.capacity)
    if cost is some(least) { expect span.bound(other) <= least }
  }

  if (try true_cost(offer, span, pieces)) == span.bound(pieces) { return span.bound(pieces) }
  span.divide(offer, pieces).filter_map(part => narrowed_cost(offer, part, pieces)).min()
}

test "a bound is never too high, and dividing its span ends at the true cost" (
  minimum: Few,
  multiple: Few,
  stock: Stock,
  breaks: [(Few, Few); 4],
  pieces: Stock,
  spare: Stock,
) {
  var prices = List<PriceBreak>(), quantity = 0
  for (step, yuan) in breaks {
    quantity += step
    prices.push(PriceBreak { quantity, unit_price: Price.units(yuan * 1_000_000) })
  }

  offer = Offer { ..loose(1), minimum, multiple, stock, prices }
  span = Span.of(offer, 0, stock, pieces + spare) else panic("nothing can always be ordered")
  expect narrowed_cost(offer, span, pieces) == true_cost(offer, span, pieces)
}
