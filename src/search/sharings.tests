import random
import ../cases { Case, Rank, approved_parts, draw_case, expect_first_choices, may_use }
import ../money { Price }
import ../samples { listed, loose, need, now }

fn total(plan: Plan) -> Fen { plan.purchases.sum(purchase => purchase.cost()) }

test "a sharing wins even if it only saves a fen of rounding" {
  listings = ["P", "Q"].map(part => listed(part, loose(0.005)))
  needs = [need(1_001, "P|X"), need(1_001, "Q|X")]
  (_, plan) = best_with_shelf(Map.of_pairs([("X", 1_000)]), needs, listings, now)
  expect plan.search_end is :finished and total(plan) == 501
}

test "the pieces reach a dear or short line in a group that's too large to search, with a warning" {
  others = List.filled_by(300, n => need(10, "P{n}|X"))
  var listings = others.map(other => listed(other.part, loose(1)))
  if each(true, false) { listings.push(listed("Q", loose(20))) }
  needs = others + [need(10, "Q|X")]
  (_, plan) = best_with_shelf(Map.of_pairs([("X", 10)]), needs, listings, now, steps: 10_000)
  expect plan.shortages.is_empty() and total(plan) == 300_000
  expect plan.search_end is :stopped_on_several_lines
}

test "lines that are short whatever they get leave the shelf to others, and keep what's over" {
  needs = List.filled_by(40, n => need(100, "P{n}|X")) + [need(200, "Q|X|Y")]
  shelf: Shelf = Map.of_pairs([("X", 50), ("Y", 170)])
  (allocation, plan) = best_with_shelf(shelf, needs, [listed("Q", loose(1))], now)
  expect plan.search_end is :finished and plan.purchases.is_empty() and plan.shortages.size == 40
  expect allocation.picks.sum(pick => if pick.part == "X" { pick.pieces } else { 0 }) == 50
}

test "lines keep their usual sharing when others, which share nothing with them, get a better one" {
  needs = ["P|X", "Q|X", "R|Y", "S|Y"].map(names => need(10, names))
  listings = ["P", "Q", "R"].map(part => listed(part, loose(1)))
  (allocation, _) = best_with_shelf(Map.of_pairs([("X", 10), ("Y", 10)]), needs, listings, now)
  expect allocation.picks.map(pick => pick.own_part) == ["P", "S"]
}

// ## A model that tries every way to share out the shelf

// What the lines so far have left on the shelf, and what they still need.
data Remainder { shelf: Shelf, rest: List<Need> = [] }

fn Remainder.after(self, wanted: Need) -> List<Remainder> {
  var ways: List<(Shelf, Int)> = [(@shelf, wanted.pieces)]
  for part in approved_parts(wanted) {
    var next = List<(Shelf, Int)>()
    for (shelf, missing) in ways {
      for pieces in 0..=min(shelf[part], missing) {
        if wanted.one_offer and 0 < pieces < wanted.pieces { continue }
        var left = copy shelf
        left[part] -= pieces
        next.push((left, missing - pieces))
      }
    }

    ways = next
  }

  ways.map(((shelf, pieces)) => {
    var rest = copy @rest
    if pieces > 0 { rest.push(Need { ..wanted, pieces }) }
    Remainder { shelf, rest }
  })
}

// Returns each list of needs that some sharing leaves to buy. No line passes over usable pieces.
fn possible_rests(shelf: Shelf, needs: [Need]) -> List<List<Need>> {
  var ways: List<Remainder> = [Remainder { shelf }]
  for wanted in needs { ways = ways.flat_map(way => way.after(wanted)) }
  var rests = List<List<Need>>()
  for way in ways {
    if way.rest.all(
      wanted => approved_parts(wanted).all(part => not may_use(wanted, way.shelf[part]))
    ) {
      rests.push_unique(way.rest)
    }
  }

  rests
}

// In a third of these, the prices are fractions of a fen.
fn draw_with_shelf(seed: u32, lines: Size, offers: Size, size: Int) -> (Case, Shelf) {
  var case = draw_case(seed, lines, offers, size), rng = random.new(~seed)
  names: List<Text> = ["R", "S", "T"]
  for edit wanted in case.needs {
    wanted.alternatives = names.filter(name => name != wanted.part and rng.below(2) == 0)
  }

  if rng.below(3) == 0 {
    for edit listing in case.listings {
      for edit price in listing.offer.prices {
        price.unit_price = Price.units(price.unit_price.units * 3 / 1_000)
      }
    }
  }

  (case, Map.of(names, name => (name, Count(rng.below(size)))))
}

fn Case.shared(self, shelf: Shelf, steps: Size = steps_per_group) -> (Allocation, Plan) {
  best_with_shelf(shelf, @needs, @listings, now, steps, @min_saving)
}

fn Case.buying(self, rest: [Need]) -> Case { Case { ..self, needs: rest } }

fn Case.planned_rank(self, steps: Size = steps_per_group) -> Rank { @rank_of(@plan(steps)) }

test "unless there's a warning, no other sharing of the shelf gives a better list" (seed: u32) {
  (lines, offers, size) = each<(Size, Size, Int)>((2, 5, 7), (3, 4, 5), (4, 3, 4))
  (case, shelf) = draw_with_shelf(seed, lines, offers, size)
  (allocation, plan) = case.shared(shelf)
  found = case.judged(case.buying(allocation.rest).rank_of(plan))
  for rest in possible_rests(shelf, case.needs) {
    expect found <= case.judged(case.buying(rest).planned_rank())
      or plan.search_end is not :finished
  }
}

test "a list whose search finishes is no worse than with every line marked one_offer" (seed: u32) {
  (case, shelf) = draw_with_shelf(seed, 2 + seed % 4, 4, 7)
  unmixed = case.buying(case.needs.map(wanted => Need { ..wanted, one_offer: true }))
  (allocation, plan) = case.shared(shelf)
  (whole, whole_plan) = unmixed.shared(shelf)
  found = case.judged(case.buying(allocation.rest).rank_of(plan))
  expect found <= case.buying(whole.rest).rank_of(whole_plan) or plan.search_end is not :finished
}

test "those lists seldom have a warning, and often beat the usual sharing" {
  var warned = 0, improved = 0
  for seed in 0..300 {
    (case, shelf) = draw_with_shelf(u32(seed), 4, 4, 6)
    (allocation, plan) = case.shared(shelf)
    if plan.search_end is not :finished { warned += 1 }
    if allocation.picks != shelves.allocate(shelf, case.needs).picks { improved += 1 }
  }

  expect warned == 0 and improved >= 50
}

test "wherever the search stops, the usual sharing stands unless the list is better" (seed: u32) {
  (drawn, shelf) = draw_with_shelf(seed, 2 + seed % 6, 5, 9)

  // Each group's arrival is judged by itself, so the whole list's rank wouldn't show a sooner one.
  var case = drawn
  for edit listing in case.listings { listing.offer.lead_days = 1 }
  usual = shelves.allocate(shelf, case.needs)
  for steps in [0, 30, 3_000] {
    (allocation, plan) = case.shared(shelf, steps)
    found = case.buying(allocation.rest).rank_of(plan)
    before = case.buying(usual.rest).planned_rank(steps)
    expect if allocation.picks == usual.picks { found == before } else { found < before }
    if plan.search_end is :finished {
      expect found <= case.buying(case.shared(shelf).0.rest).planned_rank()
    }
  }
}

test "a line passes over its own part, or an earlier alternative, only for other lines" (
  seed: u32,
) {
  (case, shelf) = draw_with_shelf(seed, 2 + seed % 5, 4, each(9, 100_000_000_000))
  expect_first_choices(shelf, case.needs, case.shared(shelf, 3_000).0)
}
