// A purchase list, and the rules that are proved of every one.
//
// The search in search.stet isn't proved, so it only proposes portions. `Plan.of` checks them, and
// is the only way to make a plan.
import ./money { PositiveCount }
import ./parts { Need }
import ./purchases { Listing, Purchase, Share, have_separate_stock }
import ./stocks { approved_listings, largest_need, positions_by_part }

// The pieces that a line takes from the listing at this position. A short line has no portions.
pub data Portion { listing: Size, pieces: PositiveCount }

// A line that nothing is bought for. `line` is its need's position in the list.
pub data Shortage {
  line: Size,
  need: Need,
  // The largest need that it could meet after the other lines' shares.
  available: i128,
  // True if it could be met were it the only line.
  is_crowded_out: Bool,
}

// How a search ended. One that ran out of steps may have missed a better plan.
pub type SearchEnd = finished | stopped_on_one_line | stopped_on_several_lines

// Returns the end to report for two searches. A later case outweighs an earlier one.
pub fn SearchEnd.combined(self, other: SearchEnd) -> SearchEnd {
  if Int(other) > Int(self) { other } else { self }
}

pub type Plan {
  // The needs that the plan was made for.
  pub readonly needs: ProofOnly<List<Need>>,
  pub readonly purchases: List<Purchase>,
  pub readonly shortages: List<Shortage>,
  pub readonly search_end: SearchEnd,
}
  // **A line is short, and nothing is bought for it, or its shares add up to its need and its
  // repeated setup loss. A line that mustn't be mixed has one share.**
  claim every line, need in @needs {
    if offers_used(@purchases, line) == 0 {
      @shortages.count(short => short.line == line) == 1
    } else {
      @shortages.count(short => short.line == line) == 0
        and is_met(need, offers_used(@purchases, line), pieces_bought(@purchases, line))
    }
  }

  // **Nothing else is bought or marked short.**
  claim every purchase in @purchases {
    every share in purchase.shares {
      share.line < @needs.size and share.need == @needs[share.line]
    }
  }
  claim every short in @shortages {
    short.line < @needs.size and short.need == @needs[short.line]
  }

  // **No stock is spent twice.** Each purchase is within its SKU's stock, and no SKU has two.
  claim have_separate_stock(@purchases.map(purchase => purchase.listing))

spec fn count_for(shares: [Share], line: Int) -> Int { shares.count(share => share.line == line) }

spec fn pieces_for(shares: [Share], line: Int) -> Int {
  shares.sum(share => if share.line == line { share.pieces } else { 0 })
}

pub spec fn offers_used(purchases: [Purchase], line: Int) -> Int {
  purchases.sum(purchase => count_for(purchase.shares, line))
}

pub spec fn pieces_bought(purchases: [Purchase], line: Int) -> Int {
  purchases.sum(purchase => pieces_for(purchase.shares, line))
}

spec fn is_met(need: Need, offers: Int, pieces: Int) -> Bool {
  offers >= 1
    and pieces == need.pieces + (offers - 1) * need.setup_loss
    and (offers == 1 or not need.one_offer)
}

// Works out what could be had for each line that has no portions.
fn shortages_of(needs: [Need], listings: [Listing], portions: [List<Portion>]) -> List<Shortage> {
  claim every short in result { short.line < needs.size and short.need == needs[short.line] }
  claim every line in 0..needs.size {
    result.count(short => short.line == line) == if portions[line].is_empty() { 1 } else { 0 }
  }

  var rooms = listings.map(listing => listing.offer.largest_order())
  for chosen in portions {
    for portion in chosen { rooms[portion.listing] -= portion.pieces }
  }

  by_part = positions_by_part(listings)
  var shortages = List<Shortage>()
  for line, need in needs {
    if not portions[line].is_empty() { continue }
    approved = approved_listings(need, by_part)
    available = largest_need(need, approved.map(listing => rooms[listing]))
    alone = largest_need(need, approved.map(listing => listings[listing].offer.largest_order()))
    shortages.push(Shortage { line, need, available, is_crowded_out: alone >= need.pieces })
  }

  shortages
}

spec fn count_filed(by_listing: Map<Size, List<Share>>, line: Int) -> Int {
  by_listing.values().sum(shares => count_for(shares, line))
}

spec fn pieces_filed(by_listing: Map<Size, List<Share>>, line: Int) -> Int {
  by_listing.values().sum(shares => pieces_for(shares, line))
}

spec fn are_of(shares: [Share], needs: [Need]) -> Bool {
  every share in shares { share.line < needs.size and share.need == needs[share.line] }
}

// Files a line's portions as shares, under their listings.
fn file_shares(
  edit by_listing: Map<Size, List<Share>>,
  needs: [Need],
  line: Size,
  portions: [Portion],
) {
  proved require line < needs.size, every _, shares in by_listing { are_of(shares, needs) }
  claim every _, shares in by_listing { are_of(shares, needs) }
  claim portions.is_empty()
    or is_met(needs[line], portions.size, portions.sum(portion => portion.pieces))
  claim every other: Int {
    count_filed(by_listing, other)
      == count_filed(old by_listing, other) + if other == line { portions.size } else { 0 }
  }

  claim every other: Int {
    pieces_filed(by_listing, other)
      == pieces_filed(old by_listing, other)
        + if other == line { portions.sum(portion => portion.pieces) } else { 0 }
  }

  if portions.is_empty() { return }
  need = needs[line]
  total = portions.sum(portion => portion.pieces)
  extra_offers = portions.size - 1
  if total != need.pieces + extra_offers * need.setup_loss
      or (need.one_offer and extra_offers > 0) {
    panic("the search only chooses portions that meet their line")
  }

  for done, portion in portions {
    invariant every _, shares in by_listing { are_of(shares, needs) }
    invariant every other: Int {
      count_filed(by_listing, other)
        == count_filed(old by_listing, other) + if other == line { done } else { 0 }
    }

    invariant every other: Int {
      pieces_filed(by_listing, other)
        == pieces_filed(old by_listing, other)
          + if other == line { portions[..done].sum(earlier => earlier.pieces) } else { 0 }
    }

    share = Share { line, need, pieces: portion.pieces, total }
    by_listing.get_or_insert(portion.listing, []).push(share)
  }
}

// Buys each need's portions. The plan's claims hold whatever the search chose.
pub fn Plan.of(
  needs: [Need],
  listings: [Listing],
  portions: [List<Portion>],
  search_end: SearchEnd,
) -> Plan {
  proved require have_separate_stock(listings)
  require portions.size == needs.size
  claim result.needs == needs
  claim every purchase in result.purchases { listings.has(purchase.listing) }

  var by_listing = Map<Size, List<Share>>()
  for line in 0..needs.size {
    invariant every _, shares in by_listing { are_of(shares, needs) }
    invariant every other in 0..needs.size {
      if other < line and not portions[other].is_empty() {
        is_met(needs[other], count_filed(by_listing, other), pieces_filed(by_listing, other))
      } else {
        count_filed(by_listing, other) == 0 and pieces_filed(by_listing, other) == 0
      }
    }

    file_shares(edit by_listing, needs, line, portions[line])
  }

  purchases = by_listing.map((listing, shares) => {
    Purchase.of(listings[listing], shares) else panic("the search only chooses offers that fit")
  })

  prove every line: Int {
    offers_used(purchases, line) == count_filed(by_listing, line)
  }

  prove every line: Int {
    pieces_bought(purchases, line) == pieces_filed(by_listing, line)
  }

  shortages = shortages_of(needs, listings, portions)
  Plan { needs: proof_only(needs), purchases, shortages, search_end }
}
