import random
import ../money { Price }
import ../offers { Offer, PriceBreak }
import ../plans { summary }
import ../samples { listed, loose, need, now }

fn planned(needs: [Need], listings: [Listing]) -> List<Text> { summary(best(needs, listings, now)) }

test "a whole reel wins once it's cheaper than the loose parts" {
  listings = [listed("R", loose(0.05)), listed("R", Offer { ..loose(0.01), multiple: 5_000 }, "B")]
  expect planned([need(999, "R")], listings) == ["999 R from A"]
  expect planned([need(1_001, "R")], listings) == ["5000 R from B"]
}

test "a cheaper part is bought only if it's approved" {
  listings = [listed("R", loose(3)), listed("S", loose(2)), listed("T", loose(1))]
  expect planned([need(5, "R|S")], listings) == ["5 S from A"]
}

test "a part that's approved twice for a need is bought once" {
  expect planned([need(5, "R|R")], [listed("R", loose(1))]) == ["5 R from A"]
}

test "a tie goes to the sooner offer, and then to the part on the list" {
  sooner = listed("S", Offer { ..loose(1), lead_days: 2 })
  expect planned([need(5, "R|S")], [listed("R", loose(1)), sooner]) == ["5 S from A"]
  expect planned([need(5, "R|S")], [listed("S", loose(1)), listed("R", loose(1))]) == ["5 R from A"]
}

test "a sooner alternative wins even if another part limits the delivery" {
  listings = [
    listed("R", loose(1)),
    listed("S", Offer { ..loose(1), lead_days: 2 }),
    listed("T", loose(1)),
  ]
  expect planned([need(5, "R|S"), need(5, "T")], listings) == ["5 S from A", "5 T from A"]
}

test "an alternative doesn't win a tie between whole lists" {
  prices: List<PriceBreak> = [
    PriceBreak { quantity: 1, unit_price: 2 },
    PriceBreak { quantity: 20, unit_price: 1 },
  ]
  listings = [listed("R", Offer { ..loose(1), prices }), listed("S", loose(1))]
  expect planned([need(10, "R|S"), need(10, "R|S|T")], listings) == ["20 R from A"]
}

test "an expired offer is used only where no live one will do" {
  expired = listed("R", Offer { ..loose(1), expires_at: now })
  live = listed("R", Offer { ..loose(9), stock: 10 }, "B")
  expect planned([need(10, "R")], [expired, live]) == ["10 R from B"]
  expect planned([need(11, "R")], [expired, live]) == ["11 R from A"]
}

test "two needs don't both count on the same stock" {
  scarce = listed("S", Offer { ..loose(1), stock: 100 })
  needs = [need(60, "R|S"), need(60, "S")]
  expect planned(needs, [scarce, listed("R", loose(2))]) == ["20 R from A", "100 S from A"]
  expect planned(needs, [scarce]) == ["60 S from A", "R is short"]
}

test "two needs share a reel that neither would buy alone" {
  reel = listed("T", Offer { ..loose(0.015), multiple: 1_000 })
  listings = [listed("R", loose(0.1)), listed("S", loose(0.1)), reel]
  expect planned([need(100, "R|T")], listings) == ["100 R from A"]
  expect planned([need(100, "R|T"), need(100, "S|T")], listings) == ["1000 T from A"]
}

test "a search that runs out of steps still covers the needs, and says so" {
  reel = listed("T", Offer { ..loose(0.015), multiple: 1_000 })
  listings = [listed("R", loose(0.1)), listed("S", loose(0.1)), reel]
  plan = best([need(100, "R|T"), need(100, "S|T")], listings, now, steps: 0)
  expect summary(plan) == ["1000 T from A"] and plan.search_end is :stopped_on_several_lines
}

test "many lines share a reel, though the search can't try every choice" {
  (lines, price, fen) = each<(Size, Price, Int)>((12, 0.09, 9_000), (40, 0.3, 30_000))
  needs = List.filled_by(lines, n => need(10, "P{n}|X"))
  reel = Offer { ..loose(price), minimum: 1_000, multiple: 1_000, stock: 1_000 }
  var listings: List<Listing> = [listed("X", reel)]
  for seller in ["A", "B"] {
    for line in needs {
      listings.push(listed(line.part, loose(1), seller))
      listings.push(listed(line.part, Offer { ..loose(1.1), sku: "dear" }, seller))
    }
  }

  plan = best(needs, listings, now)
  expect summary(plan) == ["1000 X from A"] and plan.purchases[0].cost() == fen
}

test "a line gives up scarce stock to one that would be short, however many others there are" {
  (others, fen) = each((15, 35_000), (40, 85_000))
  needs = [need(10, "W"), need(10, "Z|W|Y"), need(30, "Q|Y"), need(10, "L|X|Y")]
    + List.filled_by(others, n => need(20, "P{n}|X"))
  listings = ["Q", "L", "X"].map(part => listed(part, loose(1)))
    + [listed("W", Offer { ..loose(1), stock: 10 }), listed("Y", Offer { ..loose(0.5), stock: 30 })]
    + List.filled_by(others, n => listed("P{n}", loose(1)))
  plan = best(needs, listings, now)
  expect plan.shortages.is_empty() and summary(plan).has("20 Y from A")
  expect plan.purchases.sum(p => p.cost()) == fen
}

// ## A model that tries every assignment and every quantity

type Few = Int where 1 <= it <= 6
type Stock = Int where 0 <= it <= 15
type Part = r | s | t

data SmallNeed { part: Part, alternative: Part, pieces: Few }

// This model keeps every line whole. splits.tests has one that doesn't.
fn SmallNeed.need(self) -> Need {
  Need { ..need(@pieces, "{@part.name}|{@alternative.name}"), one_offer: true }
}

data SmallOffer {
  part: Part,
  minimum: Few,
  multiple: Few,
  stock: Stock,
  yuan: Few,
  bulk_yuan: Few,
  days: Few,
  is_expired: Bool,
}

const bulk = 5

fn SmallOffer.listing(self, seller: Str) -> Listing {
  offer = Offer {
    ..loose(1),
    minimum: @minimum,
    multiple: @multiple,
    stock: @stock,
    prices: [
      PriceBreak { quantity: 1, unit_price: Price.units(@yuan * 1_000_000) },
      PriceBreak { quantity: bulk, unit_price: Price.units(@bulk_yuan * 1_000_000) },
    ],
    lead_days: @days,
    expires_at: if @is_expired { now - 1s } else { now + 1s },
  }

  listed(@part.name, offer, seller)
}

fn SmallOffer.least_yuan(self, pieces: Int) -> Int? {
  var costs = List<Int>()
  for n in max(pieces, @minimum)..=@stock {
    if n % @multiple == 0 {
      costs.push(n * if n >= bulk { @bulk_yuan } else { @yuan })
    }
  }

  costs.min()
}

// The needs that are short, those on expired offers, the fen and the days.
type ModelScore = (Int, Int, Int, Int)

// Returns the score, and how many needs are met by an alternative.
// Each digit of `assignment` is one need's offer, or one past the last for a shortage.
fn model_score(needs: [SmallNeed], offers: [SmallOffer], assignment: Int) -> (ModelScore, Int)? {
  var digits = assignment, pieces = List.filled(offers.size, 0)
  var short = 0, expired = 0, yuan = 0, days = 0, replaced = 0
  for wanted in needs {
    at = digits % (offers.size + 1)
    digits /= offers.size + 1
    if offers.get(at) is some(offer) {
      if offer.part != wanted.part and offer.part != wanted.alternative { return none }
      if offer.is_expired { expired += 1 }
      if offer.part != wanted.part { replaced += 1 }
      pieces[at] += wanted.pieces
    } else {
      short += 1
    }
  }

  for at, offer in offers {
    if pieces[at] == 0 { continue }
    yuan += try offer.least_yuan(pieces[at])
    days = max(days, offer.days)
  }

  ((short, expired, yuan * 100, days), replaced)
}

// Each offer has a seller of its own, who is named after its position.
fn listings_of(offers: [SmallOffer]) -> List<Listing> {
  List.filled_by(offers.size, at => offers[at].listing("{at}"))
}

fn score_of(plan: Plan) -> ModelScore {
  (
    plan.shortages.size,
    plan.purchases.sum(p => if p.listing.offer.expires_at < now { p.shares.size } else { 0 }),
    plan.purchases.sum(p => Int(p.cost())),
    plan.purchases.map(p => Int(p.listing.offer.lead_days)).max() else 0,
  )
}

// Checks what has to hold of a plan, whether or not it's the best.
fn expect_sound(plan: Plan, needs: [Need], offers: [SmallOffer]) {
  // Each need is settled once.
  settled = plan.purchases.flat_map(p => p.shares.map(share => share.need))
    + plan.shortages.map(short => short.need)
  expect settled.size == needs.size
  expect needs.all(n => settled.count(other => other == n) == needs.count(other => other == n))

  // No offer's stock is spent twice.
  expect Set.of(plan.purchases.map(p => p.listing.seller)).size == plan.purchases.size
  for at, offer in offers {
    bought = plan.purchases.filter(p => p.listing.seller == "{at}")
    expect bought.sum(p => p.order.quantity) <= offer.stock

    // No need is left short that the rest of this offer's stock could meet.
    for short in plan.shortages {
      if ([short.need.part] + short.need.alternatives).has(offer.part.name) {
        expect offer.least_yuan(bought.sum(p => p.needed) + short.need.pieces) is none
      }
    }
  }
}

test "matches trying every assignment" (
  all_needs: List<SmallNeed>,
  all_offers: List<SmallOffer>,
  arrive_together: Bool,
) {
  small_needs = all_needs.first_items(4)
  small_offers = all_offers.first_items(5)
    .map(offer => SmallOffer { ..offer, days: if arrive_together { 1 } else { offer.days } })
  var scores = List<(ModelScore, Int)>()
  for assignment in 0..(small_offers.size + 1).pow(small_needs.size) {
    if model_score(small_needs, small_offers, assignment) is some(score) { scores.push(score) }
  }

  needs = small_needs.map(n => n.need())
  plan = best(needs, listings_of(small_offers), now)
  (least, fewest_replaced) = scores.min() else panic("every need can be left short")
  expect plan.search_end is :finished and least == score_of(plan)

  // An alternative that comes sooner may win, even if another part limits the delivery.
  if arrive_together {
    expect plan.purchases.sum(p => p.shares.count(met => met.need.part != p.listing.part))
      == fewest_replaced
  }

  expect_sound(plan, needs, small_offers)
}

// ## Searches that are cut short

type Seed = u32

// Returns more needs than the stock can meet, which all compete for a few offers.
fn scramble(seed: Seed) -> (List<SmallNeed>, List<SmallOffer>) {
  var rng = random.new(seed)
  needs = List.filled_by(5 + rng.below(10), _ => SmallNeed {
    pieces: 1 + rng.below(6),
    part: Part.all[rng.below(3)],
    alternative: Part.all[rng.below(3)],
  })

  offers = List.filled_by(2 + rng.below(4), _ => SmallOffer {
    part: Part.all[rng.below(3)],
    minimum: 1 + rng.below(6),
    multiple: 1 + rng.below(3),
    stock: 4 + rng.below(12),
    yuan: 1 + rng.below(6),
    bulk_yuan: 1 + rng.below(6),
    days: 1 + rng.below(6),
    is_expired: rng.below(4) == 0,
  })

  (needs, offers)
}

// Checks the plans for several limits on the steps, and returns those that were cut short.
fn check_scramble(seed: Seed) -> List<Plan> {
  (small_needs, offers) = scramble(seed)
  needs = small_needs.map(n => n.need())
  plans = [0, 1, 5, 30, 300].map(steps => best(needs, listings_of(offers), now, steps))
  for at, plan in plans {
    expect_sound(plan, needs, offers)
    for longer in plans[at..] {
      expect score_of(longer) <= score_of(plan)
      if plan.search_end is :finished { expect score_of(longer) == score_of(plan) }
    }
  }

  plans.filter(plan => plan.search_end is not :finished)
}

test "wherever the search stops, its plan is sound, and more steps do no harm" (seed: Seed) {
  _ = check_scramble(seed)
}

test "those searches often stop with some needs met and others short" {
  var stopped = List<Plan>()
  for seed in 0..40 { stopped.append(check_scramble(u32(seed))) }
  expect stopped.count(plan => plan.purchases.size > 1 and plan.shortages.size > 1) >= 40
}

// ## The moves that a buyer can see

// Returns the position of each need's offer, or one past the last for a shortage.
fn offers_chosen(plan: Plan, needs: [SmallNeed], offers: [SmallOffer]) -> List<Int> {
  var unmatched = plan.shortages.map(short => (short.need, Int(offers.size)))
  for purchase in plan.purchases {
    at = purchase.listing.seller.to_int() else panic("a seller is named after its position")
    for met in purchase.shares { unmatched.push((met.need, at)) }
  }

  needs.map(wanted => {
    at = unmatched.find_where(pair => pair.0 == wanted.need()) else panic("each need is settled")
    unmatched.remove(at).1
  })
}

// Returns every list that one of the two moves leads to, even those that can't be bought.
fn after_one_move(chosen: [Int], needs: [SmallNeed], offers: [SmallOffer]) -> List<List<Int>> {
  var lists = List<List<Int>>()
  for target, offer in offers {
    lists.push(List.filled_by(needs.size, line => {
      if needs[line].need().approves(offer.part.name) { target } else { chosen[line] }
    }))

    for line, freed in chosen {
      for short in 0..needs.size {
        if chosen[short] != offers.size { continue }
        var list = copy chosen
        list[line] = target
        list[short] = freed
        lists.push(list)
      }
    }
  }

  lists
}

test "wherever the search stops, neither move gives a better list" (
  seed: Seed,
  lines: Few?,
  arrive_together: Bool,
) {
  (all_needs, all_offers) = scramble(seed)
  needs = all_needs.first_items(lines else all_needs.size)
  offers = all_offers.map(offer => SmallOffer {
    ..offer,
    days: if arrive_together { 1 } else { offer.days },
  })

  for steps in [0, 5, 300] {
    plan = best(needs.map(n => n.need()), listings_of(offers), now, steps)
    replaced = plan.purchases.sum(p => p.shares.count(met => met.need.part != p.listing.part))
    for list in after_one_move(offers_chosen(plan, needs, offers), needs, offers) {
      var assignment = 0
      for at in reverse list { assignment = assignment * (offers.size + 1) + at }
      moved = model_score(needs, offers, assignment) else continue
      expect moved.0 >= score_of(plan)
      if arrive_together { expect moved >= (score_of(plan), replaced) }
    }
  }
}
