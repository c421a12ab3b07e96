// Drawn lists, and a plain model of the ranking, for the tests of the searches. The model calls
// none of the code that it checks, so that one slip can't change both.
import random
import ./money { Price }
import ./offers { Offer, PriceBreak }
import ./parts { Need }
import ./plans { Plan }
import ./purchases { Listing }
import ./samples { listed, loose, need, now }
import ./search { MinSaving }
import ./shelves { Allocation, Shelf }

// The lines that are short, those with an expired share, the fen, the extra offers, the days, and
// the lines with an alternative.
pub type Rank = (Int, Int, Int, Int, Int, Int)

pub data Case { needs: List<Need>, listings: List<Listing>, min_saving: MinSaving }

// The pieces that each line takes from each listing.
pub type Grid = List<List<Int>>

pub fn approves(wanted: Need, part: Str) -> Bool {
  wanted.part == part or wanted.alternatives.has(part)
}

// Returns the fen for the cheapest order that has this many pieces, by trying every quantity.
pub fn model_fen(offer: Offer, pieces: Int) -> Int? {
  if pieces == 0 { return 0 }
  var costs = List<Int>()
  for quantity in max(pieces, offer.minimum)..=offer.stock {
    price = offer.prices.last_where(price => price.quantity <= quantity) else continue
    if quantity % offer.multiple == 0 {
      costs.push((quantity * price.unit_price.units).ceil_div(10_000))
    }
  }

  costs.min()
}

// Returns none if the rules don't allow this list.
pub fn Case.rank(self, grid: Grid) -> Rank? {
  var short = 0, expired = 0, fen = 0, extra = 0, days = 0, replaced = 0
  for line, wanted in @needs {
    used = List.filled_by(@listings.size, at => at).filter(at => grid[line][at] > 0)
    if used.is_empty() {
      short += 1
      continue
    }

    if grid[line].sum() != wanted.pieces + (used.size - 1) * wanted.setup_loss { return none }
    if wanted.one_offer and used.size > 1 { return none }
    if not used.all(at => approves(wanted, @listings[at].part)) { return none }
    if used.any(at => @listings[at].offer.expires_at <= now) { expired += 1 }
    if used.any(at => @listings[at].part != wanted.part) { replaced += 1 }
    extra += used.size - 1
    for at in used { days = max(days, @listings[at].offer.lead_days) }
  }

  for at, listing in @listings {
    fen += try model_fen(listing.offer, grid.sum(row => row[at]))
  }

  (short, expired, fen + 100 * @min_saving * extra, extra, days, replaced)
}

// Returns each way to meet a line from offers that have the stock, and one way to leave it short.
fn Case.ways_to_meet(self, wanted: Need) -> Grid {
  var ways: Grid = [[]]
  for listing in @listings {
    most = if approves(wanted, listing.part) { min(wanted.pieces, listing.offer.stock) } else { 0 }
    ways = ways.flat_map(way => List.filled_by(most + 1, pieces => way + [Int(pieces)]))
  }

  ways.filter(way => {
    offers = way.count(pieces => pieces > 0)
    if wanted.one_offer and offers > 1 { return false }
    offers == 0 or way.sum() == wanted.pieces + (offers - 1) * wanted.setup_loss
  })
}

// Tries every way to meet every line.
pub fn Case.best_rank(self) -> Rank {
  var grids: List<Grid> = [[]]
  for wanted in @needs {
    ways = @ways_to_meet(wanted)
    grids = grids.flat_map(grid => ways.map(way => grid + [copy way]))
  }

  grids.filter_map(grid => @rank(grid)).min() else panic("every line can be left short")
}

// Returns every list that one of the two moves of whole lines leads to.
pub fn Case.moves(self, grid: Grid) -> List<Grid> {
  whole = @needs.map(wanted => List.filled_by(@listings.size, target => {
    List.filled_by(@listings.size, at => if at == target { Int(wanted.pieces) } else { 0 })
  }))

  var grids = List<Grid>()
  for target, listing in @listings {
    grids.push(List.filled_by(@needs.size, line => {
      if approves(@needs[line], listing.part) { whole[line][target] } else { grid[line] }
    }))

    for line, row in grid {
      var moved = copy grid
      moved[line] = whole[line][target]
      grids.push(moved)
      for short in 0..@needs.size {
        for freed in 0..@listings.size {
          if grid[short].sum() > 0 or row[freed] == 0 { continue }
          var both = copy moved
          both[short] = whole[short][freed]
          grids.push(both)
        }
      }
    }
  }

  grids
}

pub fn Case.grid(self, plan: Plan) -> Grid {
  var grid: Grid = List.filled(@needs.size, List.filled(@listings.size, 0))
  for purchase in plan.purchases {
    at = @listings.find(purchase.listing) else panic("a purchase is of a listing")
    for share in purchase.shares {
      expect grid[share.line][at] == 0
      grid[share.line][at] = share.pieces
    }
  }

  grid
}

// Returns the plan's rank, and checks that its own shortages and costs are the model's.
pub fn Case.rank_of(self, plan: Plan) -> Rank {
  rank = @rank(@grid(plan)) else panic("the rules allow it")
  expect plan.shortages.size == rank.0
  expect plan.purchases.sum(purchase => purchase.cost()) + 100 * @min_saving * rank.3 == rank.2
  rank
}

// `size` is about the most pieces that a line needs.
pub fn draw_case(seed: u32, lines: Size, offers: Size, size: Int) -> Case {
  var rng = random.new(seed)
  names = ["R", "S", "T"]
  needs = List.filled_by(lines, _ => {
    setup_loss = if rng.below(2) == 0 { 0 } else { rng.below(1 + size / 3) }
    pieces = setup_loss + 1 + rng.below(size - setup_loss)
    approved = "{names[rng.below(3)]}|{names[rng.below(3)]}"
    Need { ..need(pieces, approved), setup_loss, one_offer: rng.below(6) == 0 }
  })

  lead_times = 1 + rng.below(2)
  listings = List.filled_by(offers, at => {
    var prices = List<PriceBreak>(), quantity = 1
    for _ in 0..=rng.below(3) {
      prices.push(PriceBreak { quantity, unit_price: Price.units((1 + rng.below(6)) * 1_000_000) })
      quantity += 1 + rng.below(size / 2)
    }

    offer = Offer {
      ..loose(1),
      minimum: if rng.below(2) == 0 { 1 } else { 1 + rng.below(size / 2) },
      multiple: if rng.below(2) == 0 { 1 } else { 1 + rng.below(size / 2) },
      stock: 1 + rng.below(size + size / 2),
      prices,
      lead_days: 1 + rng.below(lead_times),
      expires_at: if rng.below(6) == 0 { now } else { now + 1h },
    }

    listed(names[rng.below(3)], offer, "{at}")
  })

  Case { needs, listings, min_saving: [0, 0, 1, 4][rng.below(4)] }
}

// Each group's arrival is judged by itself. So where there are several lines and lead times, an
// alternative that comes sooner may win though another line limits the delivery.
pub fn Case.judged(self, rank: Rank) -> Rank {
  lead_times = Set.of(@listings.map(listing => listing.offer.lead_days))
  if @needs.size == 1 or lead_times.size == 1 { return rank }
  (rank.0, rank.1, rank.2, rank.3, rank.4, 0)
}

// ## The shelf's rules

pub fn approved_parts(wanted: Need) -> List<Text> { [wanted.part] + wanted.alternatives }

pub fn may_use(wanted: Need, left: Int) -> Bool {
  left >= if wanted.one_offer { wanted.pieces } else { 1 }
}

// Checks that each line's picks are in its own order, and that it passes over no usable pieces.
pub fn expect_first_choices(shelf: Shelf, needs: [Need], allocation: Allocation) {
  var left = copy shelf
  for pick in allocation.picks { left[pick.part] -= pick.pieces }
  for line, wanted in needs {
    taken = allocation.picks.filter(pick => pick.line == line).map(pick => pick.part)
    expect taken == approved_parts(wanted).filter(part => taken.has(part))
    last = taken.last() else continue
    for part in approved_parts(wanted) {
      if part == last { break }
      expect not may_use(wanted, left[part])
    }
  }
}
