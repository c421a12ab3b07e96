// What a plan means for the customer: its cost, its delivery and whether it can be relied on.
import ./money { Fen, PositiveCount }
import ./plans { Plan }
import ./purchases { Purchase }
import ./shelves { Allocation }

// `plan` buys what's still needed after the picks from the shelf.
pub data Quote {
  modules: PositiveCount,
  allocation: Allocation = shelves.allocate(Map(), []),
  plan: Plan,
}

// `indicative` means that every part has a price, but some of those prices have expired. A firm
// quote has no end if there's nothing to buy.
pub type Standing = firm(until: Moment?) | indicative | incomplete

pub fn Quote.standing(self, now: Moment) -> Standing {
  // **A firm quote has no shortage, and none of its offers expires before the time that it gives.**
  claim if result is :firm(some(until)) {
    @plan.shortages.is_empty()
      and now < until
      and every purchase in @plan.purchases { until <= purchase.listing.offer.expires_at }
  }

  claim (result is :firm(none)) == (@plan.shortages.is_empty() and @plan.purchases.is_empty())

  // **No part is missing from a quote that has a price.** Each line's shares cover its need and its
  // repeated setup loss, in orders that are for approved parts and are large enough.
  claim if result is not :incomplete {
    (every line, need in @plan.needs {
      plans.offers_used(@plan.purchases, line) >= 1
        and plans.pieces_bought(@plan.purchases, line)
          == need.pieces + (plans.offers_used(@plan.purchases, line) - 1) * need.setup_loss
    })
      and every purchase in @plan.purchases {
        purchase.order.quantity >= purchase.shares.sum(share => share.pieces)
          and every share in purchase.shares {
            purchase.listing.part == @plan.needs[share.line].part
              or @plan.needs[share.line].alternatives.has(purchase.listing.part)
          }
      }
  }

  // A quote isn't denied that name without a reason.
  claim (result is :incomplete) == (@plan.shortages.size > 0)
  claim if result is :indicative {
    any purchase in @plan.purchases { purchase.listing.offer.expires_at <= now }
  }

  if not @plan.shortages.is_empty() { return :incomplete }
  first =
    @plan.purchases.min_by(purchase => purchase.listing.offer.expires_at) else return :firm(none)
  offer = first.listing.offer
  if offer.is_expired(now) { :indicative } else { :firm(offer.expires_at) }
}

pub fn Quote.total(self) -> Fen { @plan.purchases.sum(purchase => purchase.cost()) }

// Spare pieces are charged to the run, since they have to be paid for.
pub fn Quote.cost_per_module(self) -> Fen {
  // **This price for each module pays for every purchase, and a fen less wouldn't.**
  claim (result - 1) * @modules
    < @plan.purchases.sum(purchase => purchase.cost())
    <= result * @modules

  money.per_module(@total(), @modules)
}

// Returns the purchases that arrive last, which set the delivery date.
pub fn Quote.slowest(self) -> List<Purchase> {
  claim result.is_empty() == @plan.purchases.is_empty()
  claim every slow in result {
    @plan.purchases.has(slow) and every purchase in @plan.purchases {
      purchase.listing.offer.lead_days <= slow.listing.offer.lead_days
    }
  }

  last = @plan.purchases.max_by(purchase => purchase.listing.offer.lead_days) else return []
  @plan.purchases.filter(
    purchase => purchase.listing.offer.lead_days == last.listing.offer.lead_days
  )
}

// Returns when the last part arrives, if everything is ordered now.
pub fn Quote.delivery(self, now: Moment) -> Moment {
  // **No part comes later, and one comes just then,** unless there's nothing to wait for.
  claim every purchase in @plan.purchases { now + 24h * purchase.listing.offer.lead_days <= result }
  claim if @plan.purchases.is_empty() {
    result == now
  } else {
    any purchase in @plan.purchases { now + 24h * purchase.listing.offer.lead_days == result }
  }

  if @plan.purchases.is_empty() { return now }
  now + 24h * @slowest()[0].listing.offer.lead_days
}
