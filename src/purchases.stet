// One order on a purchase list. Only this module can make one, so its claims hold for them all.
import unicode
import ./money { Count, Fen, PositiveCount }
import ./offers { Offer, Order }
import ./parts { Need }

// An offer, with who makes it and for which part.
pub data Listing { seller: Text, part: Text, offer: Offer }

// Each SKU at a seller has its own stock, so two listings that agree on both would count it twice.
// The spaces around a SKU are no part of it.
pub spec fn Listing.shares_stock_with(self, other: Listing) -> Bool {
  @seller == other.seller and unicode.trim(@offer.sku) == unicode.trim(other.offer.sku)
}

pub spec fn have_separate_stock(listings: [Listing]) -> Bool {
  every i in 0..listings.size {
    every j in 0..i { not listings[i].shares_stock_with(listings[j]) }
  }
}

// What one offer supplies of a need. `line` is the need's position in the list, and `total` is what
// all of its shares come to.
pub data Share { line: Size, need: Need, pieces: PositiveCount, total: Int }

pub fn Share.is_split(self) -> Bool { @pieces < @total }

// Shares that are met from the same offer make one order, so they share its stock and its
// discounts.
pub type Purchase {
  pub readonly listing: Listing,
  pub readonly shares: List<Share>,
  pub readonly needed: Count,
  pub readonly order: Order,
}
  // **The part is approved for each share, and there's enough for them all.**
  claim every share in @shares {
    @listing.part == share.need.part or share.need.alternatives.has(@listing.part)
  }
  claim @shares.sum(share => share.pieces) == @needed <= @order.quantity

  // **The seller takes the order.**
  claim not @listing.offer.sku.is_blank()
  claim @listing.offer.minimum <= @order.quantity <= @listing.offer.stock
  claim @order.quantity % @listing.offer.multiple == 0

  // **It's the cheapest order that this offer allows.**
  claim @listing.offer.cheapest_order(@needed) == some(@order)

// Returns none unless the part is approved for all of these shares, and the offer can cover them.
pub fn Purchase.of(listing: Listing, shares: [Share]) -> Purchase? {
  claim if result is some(purchase) { purchase.listing == listing and purchase.shares == shares }

  if not shares.all(share => share.need.approves(listing.part)) { return none }
  needed = try Count.of(shares.sum(share => share.pieces))
  Purchase { listing, shares, needed, order: try listing.offer.cheapest_order(needed) }
}

pub fn Purchase.cost(self) -> Fen {
  // **Every piece that's ordered is paid for,** with less than a fen of rounding.
  claim (result - 1) * 10_000 < @order.unit_price.units * @order.quantity <= result * 10_000

  @order.cost()
}
