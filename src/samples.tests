// Sample values for the tests of several modules.
import ./money { PositiveCount, Price }
import ./offers { Offer, PriceBreak }
import ./parts { Need }
import ./purchases { Listing }

// The time at which the tests that have no clock take place.
pub const now = Moment.from_seconds(1_800_000_000)

// Loose parts at one price, which are plentiful, come in three days and are on offer for an hour.
pub fn loose(unit_price: Price) -> Offer {
  Offer {
    sku: "loose",
    packaging: "loose",
    minimum: 1,
    multiple: 1,
    stock: 1_000_000,
    prices: [PriceBreak { quantity: 1, unit_price }],
    lead_days: 3,
    expires_at: now + 1h,
  }
}

// The part goes into the SKU, since no two listings may share one.
pub fn listed(part: Str, offer: Offer, seller: Str = "A") -> Listing {
  Listing { seller, part, offer: Offer { ..offer, sku: "{part}-{offer.sku}" } }
}

// `names` is the part and then its alternatives, as in "R|S".
pub fn need(pieces: PositiveCount, names: Str) -> Need {
  approved: List<Text> = names.split('|').map(name => "{name}")
  Need { part: approved[0], alternatives: approved[1..], pieces }
}
