import random
import ../cases { Case, approves, model_fen }
import ../money { Price }
import ../offers { Offer, PriceBreak }
import ../plans { summary }
import ../samples { listed, loose, need, now }

fn planned(needs: [Need], listings: [Listing]) -> List<Text> { summary(best(needs, listings, now)) }

test "a whole reel wins once it's cheaper than the loose parts" {
  listings = [listed("R", loose(0.05)), listed("R", Offer { ..loose(0.01), multiple: 5_000 }, "B")]
  expect planned([need(999, "R")], listings) == ["999 R from A"]
  expect planned([need(1_001, "R")], listings) == ["5000 R from B"]
}

test "a cheaper part is bought only if it's approved" {
  listings = [listed("R", loose(3)), listed("S", loose(2)), listed("T", loose(1))]
  expect planned([need(5, "R|S")], listings) == ["5 S from A"]
}

test "a part that's approved twice for a need is bought once" {
  expect planned([need(5, "R|R")], [listed("R", loose(1))]) == ["5 R from A"]
}

test "a tie goes to the sooner offer, and then to the part on the list" {
  sooner = listed("S", Offer { ..loose(1), lead_days: 2 })
  expect planned([need(5, "R|S")], [listed("R", loose(1)), sooner]) == ["5 S from A"]
  expect planned([need(5, "R|S")], [listed("S", loose(1)), listed("R", loose(1))]) == ["5 R from A"]
}

test "a sooner alternative wins even if another part limits the delivery" {
  listings = [
    listed("R", loose(1)),
    listed("S", Offer { ..loose(1), lead_days: 2 }),
    listed("T", loose(1)),
  ]
  expect planned([need(5, "R|S"), need(5, "T")], listings) == ["5 S from A", "5 T from A"]
}

test "an alternative doesn't win a tie between whole lists" {
  prices: List<PriceBreak> = [
    PriceBreak { quantity: 1, unit_price: 2 },
    PriceBreak { quantity: 20, unit_price: 1 },
  ]
  listings = [listed("R", Offer { ..loose(1), prices }), listed("S", loose(1))]
  expect planned([need(10, "R|S"), need(10, "R|S|T")], listings) == ["20 R from A"]
}

test "an expired offer is used only where no live one will do" {
  expired = listed("R", Offer { ..loose(1), expires_at: now })
  live = listed("R", Offer { ..loose(9), stock: 10 }, "B")
  expect planned([need(10, "R")], [expired, live]) == ["10 R from B"]
  expect planned([need(11, "R")], [expired, live]) == ["11 R from A"]
}

test "two needs don't both count on the same stock" {
  scarce = listed("S", Offer { ..loose(1), stock: 100 })
  needs = [need(60, "R|S"), need(60, "S")]
  expect planned(needs, [scarce, listed("R", loose(2))]) == ["20 R from A", "100 S from A"]
  expect planned(needs, [scarce]) == ["60 S from A", "R is short"]
}

test "two needs share a reel that neither would buy alone" {
  reel = listed("T", Offer { ..loose(0.015), multiple: 1_000 })
  listings = [listed("R", loose(0.1)), listed("S", loose(0.1)), reel]
  expect planned([need(100, "R|T")], listings) == ["100 R from A"]
  expect planned([need(100, "R|T"), need(100, "S|T")], listings) == ["1000 T from A"]
}

test "a search that runs out of steps still covers the needs, and says so" {
  reel = listed("T", Offer { ..loose(0.015), multiple: 1_000 })
  listings = [listed("R", loose(0.1)), listed("S", loose(0.1)), reel]
  plan = best([need(100, "R|T"), need(100, "S|T")], listings, now, steps: 0)
  expect summary(plan) == ["1000 T from A"] and plan.search_end is :stopped_on_several_lines
}

test "many lines share a reel, though the search can't try every choice" {
  (lines, price, fen) = each<(Size, Price, Int)>((12, 0.09, 9_000), (40, 0.3, 30_000))
  needs = List.filled_by(lines, n => need(10, "P{n}|X"))
  reel = Offer { ..loose(price), minimum: 1_000, multiple: 1_000, stock: 1_000 }
  var listings: List<Listing> = [listed("X", reel)]
  for seller in ["A", "B"] {
    for line in needs {
      listings.push(listed(line.part, loose(1), seller))
      listings.push(listed(line.part, Offer { ..loose(1.1), sku: "dear" }, seller))
    }
  }

  plan = best(needs, listings, now)
  expect summary(plan) == ["1000 X from A"] and plan.purchases[0].cost() == fen
}

test "a line gives up scarce stock to one that would be short, however many others there are" {
  (others, fen) = each((15, 35_000), (40, 85_000))
  needs = [need(10, "W"), need(10, "Z|W|Y"), need(30, "Q|Y"), need(10, "L|X|Y")]
    + List.filled_by(others, n => need(20, "P{n}|X"))
  listings = ["Q", "L", "X"].map(part => listed(part, loose(1)))
    + [listed("W", Offer { ..loose(1), stock: 10 }), listed("Y", Offer { ..loose(0.5), stock: 30 })]
    + List.filled_by(others, n => listed("P{n}", loose(1)))
  plan = best(needs, listings, now)
  expect plan.shortages.is_empty() and summary(plan).has("20 Y from A")
  expect plan.purchases.sum(p => p.cost()) == fen
}

// ## Against a model that tries every assignment and every quantity

type Few = Int where 1 <= it <= 6
type Stock = Int where 0 <= it <= 15
type Part = r | s | t

data SmallNeed { part: Part, alternative: Part, pieces: Few }

// These lines stay whole. splits.tests has some that don't.
fn SmallNeed.need(self) -> Need {
  Need { ..need(@pieces, "{@part.name}|{@alternative.name}"), one_offer: true }
}

data SmallOffer {
  part: Part,
  minimum: Few,
  multiple: Few,
  stock: Stock,
  yuan: Few,
  bulk_yuan: Few,
  days: Few,
  is_expired: Bool,
}

const bulk = 5

fn SmallOffer.listing(self, seller: Str) -> Listing {
  offer = Offer {
    ..loose(1),
    minimum: @minimum,
    multiple: @multiple,
    stock: @stock,
    prices: [
      PriceBreak { quantity: 1, unit_price: Price.units(@yuan * 1_000_000) },
      PriceBreak { quantity: bulk, unit_price: Price.units(@bulk_yuan * 1_000_000) },
    ],
    lead_days: @days,
    expires_at: if @is_expired { now - 1s } else { now + 1s },
  }

  listed(@part.name, offer, seller)
}

// Each offer has a seller of its own.
fn case_of(needs: [SmallNeed], offers: [SmallOffer], arrive_together: Bool) -> Case {
  var listings = List.filled_by(offers.size, at => offers[at].listing("{at}"))
  if arrive_together {
    for edit listing in listings { listing.offer.lead_days = 1 }
  }

  Case { needs: needs.map(small => small.need()), listings, min_saving: default_min_saving }
}

// Checks what has to hold of a plan, whether or not it's the best.
fn expect_sound(case: Case, plan: Plan) {
  // Each need is settled once.
  settled = plan.purchases.flat_map(p => p.shares.map(share => (share.line, share.need)))
    + plan.shortages.map(short => (short.line, short.need))
  expect settled.size == case.needs.size
  for line, wanted in case.needs { expect settled.has((line, wanted)) }

  // No offer's stock is spent twice.
  for listing in case.listings {
    bought = plan.purchases.filter(p => p.listing.seller == listing.seller)
    expect bought.size <= 1 and bought.sum(p => p.order.quantity) <= listing.offer.stock

    // No need is left short that the rest of this offer's stock could meet.
    for short in plan.shortages {
      if approves(short.need, listing.part) {
        expect model_fen(listing.offer, bought.sum(p => p.needed) + short.need.pieces) is none
      }
    }
  }
}

test "matches trying every assignment" (
  needs: List<SmallNeed>,
  offers: List<SmallOffer>,
  arrive_together: Bool,
) {
  case = case_of(needs.first_items(4), offers.first_items(5), arrive_together)
  plan = case.plan()
  expect plan.search_end is :finished
  expect case.judged(case.rank_of(plan)) == case.judged(case.best_rank())
  expect_sound(case, plan)
}

// ## Searches that are cut short

type Seed = u32

// Returns more needs than the stock can meet, which all compete for a few offers.
fn scramble(seed: Seed, arrive_together: Bool = false) -> Case {
  var rng = random.new(seed)
  needs = List.filled_by(5 + rng.below(10), _ => SmallNeed {
    pieces: 1 + rng.below(6),
    part: Part.all[rng.below(3)],
    alternative: Part.all[rng.below(3)],
  })

  offers = List.filled_by(2 + rng.below(4), _ => SmallOffer {
    part: Part.all[rng.below(3)],
    minimum: 1 + rng.below(6),
    multiple: 1 + rng.below(3),
    stock: 4 + rng.below(12),
    yuan: 1 + rng.below(6),
    bulk_yuan: 1 + rng.below(6),
    days: 1 + rng.below(6),
    is_expired: rng.below(4) == 0,
  })

  case_of(needs, offers, arrive_together)
}

// Checks the plans for several limits on the steps, and returns those that were cut short.
fn check_scramble(seed: Seed) -> List<Plan> {
  case = scramble(seed)
  plans = [0, 1, 5, 30, 300].map(steps => case.plan(steps))
  ranks = plans.map(plan => case.judged(case.rank_of(plan)))
  for at, plan in plans {
    expect_sound(case, plan)
    for longer in ranks[at..] {
      expect longer <= ranks[at]
      if plan.search_end is :finished { expect longer == ranks[at] }
    }
  }

  plans.filter(plan => plan.search_end is not :finished)
}

test "wherever the search stops, its plan is sound, and more steps do no harm" (seed: Seed) {
  _ = check_scramble(seed)
}

test "those searches often stop with some needs met and others short" {
  var stopped = List<Plan>()
  for seed in 0..40 { stopped.append(check_scramble(u32(seed))) }
  expect stopped.count(plan => plan.purchases.size > 1 and plan.shortages.size > 1) >= 40
}

fn expect_no_better_move(case: Case) {
  for steps in [0, 5, 300] {
    plan = case.plan(steps)
    found = case.judged(case.rank_of(plan))
    for moved in case.moves(case.grid(plan)) { expect (case.rank(moved) else found) >= found }
  }
}

test "wherever the search stops, neither move gives a better list" (
  seed: Seed,
  lines: Few?,
  arrive_together: Bool,
) {
  var case = scramble(seed, arrive_together)
  if lines is some(count) { case.needs.truncate(count) }
  expect_no_better_move(case)
}

// Few drawn lists need that move, so the test above may not meet one.
test "a search that's cut short still moves a line to free its stock for a short one" {
  expect_no_better_move(scramble(2_053_590_608))
}
