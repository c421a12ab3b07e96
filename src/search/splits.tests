import ../cases { Case, Grid, draw_case, model_fen }
import ../samples { listed, loose, need, now }

// ## Against a model that tries every way to share out every line

// Returns true if the best list has a split.
fn check_against_model(case: Case) -> Bool {
  plan = case.plan()
  found = case.rank_of(plan)
  least = case.best_rank()
  expect plan.search_end is :finished
  expect case.judged(found) == case.judged(least)
  least.3 > 0
}

test "the best list is found, for one line or several" (seed: u32) {
  (lines, offers, size) = each<(Size, Size, Int)>((1, 6, 9), (2, 5, 7), (3, 4, 6), (4, 4, 4))
  _ = check_against_model(draw_case(seed, lines, offers, size))
}

// The shelf can leave a line needing fewer pieces than its setup loss.
test "the best list is found where a need is no more than its setup loss" (seed: u32) {
  (lines, offers, size) = each<(Size, Size, Int)>((1, 6, 6), (2, 5, 7), (3, 4, 6))
  var case = draw_case(seed, lines, offers, size)
  case.needs[0].setup_loss = case.needs[0].pieces + each(0, 3)
  _ = check_against_model(case)
  plan = case.plan()
  for shortage in plan.shortages {
    expect case.largest_met(case.grid(plan), shortage.line) == shortage.available
  }
}

test "a line that needs less than its setup loss keeps its stock from a split line" {
  needs = [Need { ..need(20, "R"), setup_loss: 50 }, need(100, "S|R")]
  listings = [listed("R", Offer { ..loose(1), stock: 40 }), listed("S", loose(9))]
  plan = best(needs, listings, now)
  expect plan.shortages.is_empty() and plan.purchases.map(purchase => purchase.needed) == [40, 80]
}

test "those lists often have a split" {
  cases = List.filled_by(100, seed => draw_case(u32(seed), 2, 5, 7))
  expect cases.count(check_against_model) >= 25
}

test "a line that shares no offer gets its best split, even with no steps to search" (seed: u32) {
  case = draw_case(seed, 1, 6, 9)
  plan = case.plan(steps: 0)
  expect plan.search_end is :finished and case.rank_of(plan) == case.best_rank()
}

test "the table and the search agree on larger lines" (seed: u32) {
  case = draw_case(seed, 1, 12, 600)
  expect case.rank_of(case.plan(steps: 0)) == case.rank_of(case.plan())
}

test "the largest line that's promised its best split gets it, though every price is the same" {
  // Only the last offer has odd packs, and an odd need can't be met exactly without one.
  multiples = [14, 22, 26, 34, 38, 46, 58, 9_973]
  listings = multiples.map(multiple => {
    listed(
      "R",
      Offer { ..loose(1), multiple, stock: if multiple == 9_973 { 9_973 } else { 16_000 } },
      "{multiple}",
    )
  })

  plan = best([need(99_999, "R")], listings, now, each(0, steps_per_group))
  expect plan.search_end is :finished and plan.purchases.size == 7
  expect plan.purchases.sum(purchase => purchase.cost()) == 9_999_900
}

// ## Searches that are cut short

test "a line that's too large for the table is still met, and the plan says that it's not sure" {
  listings = ["A", "B"].map(seller => listed("R", loose(1), seller))
  plan = best([need(1_500_000, "R")], listings, now, steps: 0)
  expect plan.shortages.is_empty() and plan.search_end is :stopped_on_one_line
}

test "a line splits to leave stock for a short one, in a group that's too large to search" {
  others = List.filled_by(600, n => need(1, "F{n}|X"))
  listings = others.map(other => listed(other.part, loose(0.5)))
    + [listed("X", Offer { ..loose(1), stock: 100 })]
    + ["P", "Q"].map(part => listed(part, Offer { ..loose(2), stock: 60 }))
  plan = best(others + [need(100, "P|X"), need(100, "Q|X")], listings, now, steps: 50_000)
  expect plan.shortages.is_empty() and plan.purchases.sum(purchase => purchase.cost()) == 60_000
}

test "wherever the search stops, no move or unsplit list is better, and its shortages are true" (
  seed: u32,
) {
  case = draw_case(seed, 3 + seed % 8, 5, 6)
  unmixed = Case { ..case, needs: case.needs.map(wanted => Need { ..wanted, one_offer: true }) }
  for steps in [0, 10, 1_000] {
    plan = case.plan(steps)
    grid = case.grid(plan)
    found = case.judged(case.rank_of(plan))
    expect found <= unmixed.rank_of(unmixed.plan(steps))
    for moved in case.moves(grid) { expect (case.rank(moved) else found) >= found }
    if plan.search_end is :finished { expect found == case.judged(case.rank_of(case.plan())) }
    for shortage in plan.shortages {
      expect case.largest_met(grid, shortage.line) == shortage.available < shortage.need.pieces
    }
  }
}

// Returns the largest need that a short line could meet beside the others.
fn Case.largest_met(self, grid: Grid, line: Size) -> i128 {
  wanted = @needs[line]
  var most = 0
  for chosen in 1..(1 << @listings.size) {
    var rooms = List<Int>()
    for at, listing in @listings {
      if ((chosen >> at) & 1) == 0 or not wanted.approves(listing.part) { continue }
      taken = grid.sum(row => row[at])
      var room = 0
      while model_fen(listing.offer, taken + room + 1) is not none { room += 1 }
      rooms.push(room)
    }

    if rooms.size == 1 or (rooms.size > 1 and not wanted.one_offer) {
      most = max(most, rooms.sum() - (rooms.size - 1) * wanted.setup_loss)
    }
  }

  most
}
