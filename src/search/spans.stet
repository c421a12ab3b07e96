// A lower bound on what an offer's orders cost, which tightens as a search narrows their quantity.
import ../money { Count, exact_cost }
import ../offers { Offer }

// The orders from `low` pieces to `high`. If `low` is 0, ordering nothing is one of them. Costs are
// exact, in millionths of a yuan.
pub type Span {
  low: Count,
  high: Count,
  // The most pieces that could be wanted from the offer. Any beyond that are spare.
  useful: Count,
  // The cost of the cheapest of the orders, and the useful pieces that it brings.
  pub readonly least_cost: i128,
  pub readonly included: Count,
  // No order brings further pieces for less than this each.
  pub readonly slope: i128,
  // The most useful pieces that any of the orders brings.
  pub readonly capacity: Count,
}

// Returns none if the seller takes no order between these quantities.
pub fn Span.of(offer: Offer, low: Count, high: Count, useful: Count) -> Span? {
  ranges = offer.ranges(low, high)
  var least_cost: i128 = 0, included: Count = 0
  if low > 0 {
    cheapest = try ranges.min_by(range => exact_cost(range.unit_price, range.least))
    least_cost = exact_cost(cheapest.unit_price, cheapest.least)
    included = min(cheapest.least, useful)
  }

  // The cost is a straight line within a range, so a bound that's under both ends is under it all.
  var slope: i128? = none
  for range in ranges {
    for quantity in [range.least, max(range.least, min(range.most, useful))] {
      further = min(quantity, useful) - included
      if further <= 0 { continue }
      per_piece = (exact_cost(range.unit_price, quantity) - least_cost) / further
      slope = min(slope else per_piece, per_piece)
    }
  }

  capacity = min(ranges.last()?.most else 0, useful)
  Span { low, high, useful, least_cost, included, slope: slope else 0, capacity }
}

// Pieces that are paid for already.
pub fn Span.free(pieces: Count) -> Span {
  Span {
    low: pieces,
    high: pieces,
    useful: pieces,
    least_cost: 0,
    included: pieces,
    slope: 0,
    capacity: pieces,
  }
}

// No order in the span that has this many pieces costs less.
pub fn Span.bound(self, pieces: Int) -> i128 { @least_cost + @slope * max(pieces - @included, 0) }

// Returns true if its cheapest order brings every useful piece, so that its cost is settled.
pub fn Span.is_settled(self) -> Bool { @included == @capacity }

// Divides a span whose bound is too low for this many pieces: between prices if it has several, and
// otherwise between packs.
pub fn Span.divide(self, offer: Offer, pieces: Count) -> List<Span> {
  ranges = offer.ranges(@low, @high)
  range = ranges.first_where(range => range.most >= pieces) else panic("the pieces fit the span")
  limits: List<(Int, Int)> = if @low == 0 or ranges.size > 1 {
    [(@low, range.least - 1), (range.least, range.most), (range.most + 1, @high)]
  } else {
    [(@low, pieces - 1), (pieces, @high)]
  }

  limits.filter_map(((low, high)) => if low <= high {
    Span.of(offer, low, high, @useful)
  } else {
    none
  })
}
