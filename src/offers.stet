// One seller's terms for one packaging of a part, and the cheapest quantity to order on them.
import json { Json }
import ./money { Count, Fen, PositiveCount, Price }

// An order of at least `quantity` pieces pays `unit_price` for every piece.
pub data PriceBreak { quantity: PositiveCount, unit_price: Price }

// The limit is a hundred years, which keeps a delivery date inside the calendar.
pub type Days = Int where 0 <= it <= 36_500

pub data Offer {
  sku: Text,
  packaging: Text,
  minimum: PositiveCount,
  multiple: PositiveCount,
  stock: Count,
  prices: List<PriceBreak>,
  lead_days: Days,
  expires_at: Moment,
}
  where not sku.is_blank(), "has a blank SKU",
    not prices.is_empty(), "has no prices",
    every i in 1..prices.size { prices[i - 1].quantity < prices[i].quantity },
    "has price breaks that aren't in rising order of quantity"

pub Offer is Json

pub data Order { quantity: Count, unit_price: Price }

pub fn Order.cost(self) -> Fen { money.order_cost(@unit_price, @quantity) }

pub fn Order.exact_cost(self) -> i128 { money.exact_cost(@unit_price, @quantity) }

// The seller takes an order for this quantity, and charges the price at this break for it.
pub spec fn Offer.sells(self, quantity: Int, tier: Int) -> Bool {
  @minimum <= quantity <= @stock
    and quantity % @multiple == 0
    and 0 <= tier < @prices.size
    and @prices[tier].quantity <= quantity
    and (tier + 1 == @prices.size or quantity < @prices[tier + 1].quantity)
}

// Returns the smallest order that covers the need and is charged at this price break.
fn Offer.smallest_order(self, need: Count, tier: Size) -> Order? {
  require tier < @prices.size
  claim if result is some(order) {
    order.quantity >= need
      and @sells(order.quantity, tier)
      and order.unit_price == @prices[tier].unit_price
  }

  claim every quantity: Int {
    if quantity >= need and @sells(quantity, tier) {
      result is some(order) and order.quantity <= quantity
    }
  }

  quantity = max(max(need, @minimum), @prices[tier].quantity).round_up(@multiple)
  if quantity > @stock { return none }
  if @prices.get(tier + 1) is some(next) and quantity >= next.quantity { return none }

  Order { quantity, unit_price: @prices[tier].unit_price }
}

// Returns the cheapest order that covers the need, or none if the seller takes no order that does.
// Of two that cost the same, the smaller wins.
pub fn Offer.cheapest_order(self, need: Count) -> Order? {
  // **The order covers the need, and the seller takes it at that price.**
  claim if result is some(order) {
    order.quantity >= need and any tier in 0..@prices.size {
      @sells(order.quantity, tier) and order.unit_price == @prices[tier].unit_price
    }
  }

  // **If any order would do, one is found, and no other quantity costs less.**
  claim every tier in 0..@prices.size {
    every quantity: Int {
      if quantity >= need and @sells(quantity, tier) {
        result is some(order)
          and order.quantity * order.unit_price.units <= quantity * @prices[tier].unit_price.units
      }
    }
  }

  var best: Order? = none
  for tier in 0..@prices.size {
    order = @smallest_order(need, tier) else continue
    if best is some(rival) and rival.exact_cost() <= order.exact_cost() { continue }
    best = order
  }

  best
}

// The orders at one price: every whole number of packs from `least` pieces to `most`.
pub data OrderRange { least: Count, most: Count, unit_price: Price }

// Returns all the orders that the seller takes between these quantities, in rising order.
pub fn Offer.ranges(self, low: Count, high: Count) -> List<OrderRange> {
  var ranges = List<OrderRange>()
  for tier in 0..@prices.size {
    if @prices[tier].quantity > high { break }
    order = @smallest_order(low, tier) else continue
    var most = min(high, @stock)
    if @prices.get(tier + 1) is some(next) { most = min(most, next.quantity - 1) }
    most -= most % @multiple
    if order.quantity <= most {
      ranges.push(OrderRange { least: order.quantity, most, unit_price: order.unit_price })
    }
  }

  ranges
}

// Returns the most pieces that the seller takes an order for, or 0 if it takes none.
pub fn Offer.largest_order(self) -> Count {
  claim result == 0 or any tier in 0..@prices.size { @sells(result, tier) }
  claim every tier in 0..@prices.size {
    every quantity: Int {
      if @sells(quantity, tier) { quantity <= result }
    }
  }

  quantity = @stock - @stock % @multiple
  if quantity < max(@minimum, @prices[0].quantity) { 0 } else { quantity }
}

// An offer is already expired at the moment that it names.
pub fn Offer.is_expired(self, now: Moment) -> Bool { @expires_at <= now }
