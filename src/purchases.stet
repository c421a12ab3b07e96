// One line of a purchase list. Only this module can make one, so its claims hold for them all.
import ./money { Count, Fen }
import ./offers { Offer, Order }
import ./parts { Need }

// An offer, with who makes it and for which part.
pub data Listing { seller: Text, part: Text, offer: Offer }

// Each SKU at a seller has its own stock, so two listings that agree on both would count it twice.
pub spec fn Listing.shares_stock_with(self, other: Listing) -> Bool {
  @seller == other.seller and @offer.sku == other.offer.sku
}

pub spec fn have_separate_stock(listings: [Listing]) -> Bool {
  every i in 0..listings.size {
    every j in 0..i { not listings[i].shares_stock_with(listings[j]) }
  }
}

// Needs that are met from the same offer make one order, so they share its stock and its discounts.
pub type Purchase {
  pub readonly listing: Listing,
  pub readonly needs: List<Need>,
  pub readonly needed: Count,
  pub readonly order: Order,
}
  // **The part is approved for each need, and there's enough for them all.**
  claim every need in @needs {
    @listing.part == need.part or need.alternatives.has(@listing.part)
  }
  claim @needs.sum(need => need.pieces) == @needed <= @order.quantity

  // **The seller takes the order.**
  claim not @listing.offer.sku.is_blank()
  claim @listing.offer.minimum <= @order.quantity <= @listing.offer.stock
  claim @order.quantity % @listing.offer.multiple == 0

  // **It's the cheapest order that this offer allows.**
  claim @listing.offer.cheapest_order(@needed) == some(@order)

// Returns none unless the part is approved for all of these needs, and the offer can cover them.
pub fn Purchase.of(listing: Listing, needs: [Need]) -> Purchase? {
  claim if result is some(purchase) { purchase.listing == listing and purchase.needs == needs }

  if not needs.all(need => need.approves(listing.part)) { return none }
  needed = try Count.of(needs.sum(need => need.pieces))
  Purchase { listing, needs, needed, order: try listing.offer.cheapest_order(needed) }
}

pub fn Purchase.cost(self) -> Fen {
  // **Every piece that's ordered is paid for,** with less than a fen of rounding.
  claim (result - 1) * 10_000 < @order.unit_price.units * @order.quantity <= result * 10_000

  @order.cost()
}
