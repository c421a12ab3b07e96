import random
import ./offers { Offer }
import ./plans
import ./samples { listed, loose, need, now }

// Returns each pick's line, pieces and part.
fn picked(shelf: [(Text, Count)], needs: [Need]) -> List<Text> {
  allocate(Map.of_pairs(shelf), needs).picks.map(pick => "{pick.line}: {pick.pieces} {pick.part}")
}

fn unmixed(wanted: Need) -> Need { Need { ..wanted, one_offer: true } }

test "a line takes its own part, and then its alternatives in order" {
  expect picked([("Y", 9), ("A", 4), ("R", 3)], [need(10, "R|A|Y")])
    == ["0: 3 R", "0: 4 A", "0: 3 Y"]
  expect picked([("A", 10), ("R", 3)], [need(10, "R|A")]) == ["0: 3 R", "0: 7 A"]
}

test "a one_offer line takes the first part that covers all of it, or nothing" {
  needs = [unmixed(need(10, "R|X|Y"))]
  expect picked([("R", 9), ("X", 9), ("Y", 9)], needs).is_empty()
  expect picked([("R", 9), ("Y", 20), ("X", 10)], needs) == ["0: 10 X"]
  expect picked([("X", 20), ("R", 10)], needs) == ["0: 10 R"]
}

test "a part's own line comes first, unless the part could only cover another" {
  needs = [need(10, "P|X"), need(20, "X")]
  expect picked([("X", 25)], needs) == ["0: 5 X", "1: 20 X"]
  expect picked([("X", 9)], needs) == ["1: 9 X"]
  expect picked([("X", 15)], needs) == ["0: 10 X", "1: 5 X"]
}

test "the smaller need comes first, and then the earlier line" {
  expect picked([("X", 15)], [need(12, "P|X"), need(10, "Q|X")]) == ["0: 5 X", "1: 10 X"]
  expect picked([("X", 15)], [need(10, "P|X"), need(10, "Q|X")]) == ["0: 10 X", "1: 5 X"]
}

// ## Drawn lists, whose lines compete for a few parts

const names: List<Text> = ["R", "S", "T", "U"]

fn draw_needs(edit rng: random.Rng) -> List<Need> {
  List.filled_by(1 + rng.below(5), _ => {
    part = names[rng.below(names.size)]
    Need {
      part,
      alternatives: names.filter(name => name != part and rng.below(2) == 0),
      pieces: 1 + rng.below(9),
      setup_loss: rng.below(3),
      one_offer: rng.below(4) == 0,
    }
  })
}

fn draw_shelf(edit rng: random.Rng) -> Shelf {
  Map.of(names.filter(_ => rng.below(4) > 0), name => (name, Count(rng.below(12))))
}

test "every piece is accounted for, and no line passes over pieces that it may use" (seed: u32) {
  var rng = random.new(seed)
  needs = draw_needs(edit rng)
  var shelf = draw_shelf(edit rng)
  allocation = allocate(shelf, needs)
  for pick in allocation.picks {
    expect needs[pick.line].approves(pick.part) and pick.pieces <= shelf[pick.part]
    shelf[pick.part] -= pick.pieces
  }

  var rest = List<Need>()
  for line, wanted in needs {
    picks = allocation.picks.filter(pick => pick.line == line)
    if wanted.one_offer { expect picks.all(pick => pick.pieces == wanted.pieces) }
    var pieces = Int(wanted.pieces)
    for part in [wanted.part] + wanted.alternatives {
      if picks.first_where(pick => pick.part == part) is some(pick) { pieces -= pick.pieces }
      least_usable = if wanted.one_offer { wanted.pieces } else { 1 }
      expect pieces == 0 or (shelf.get(part) else 0) < least_usable
    }

    if pieces != 0 { rest.push(Need { ..wanted, pieces }) }
  }

  expect allocation.rest == rest
}

test "a list is never worse than with every line marked one_offer" (seed: u32) {
  var rng = random.new(seed)
  needs = draw_needs(edit rng)
  shelf = draw_shelf(edit rng)
  allocation = allocate(shelf, needs)
  whole = allocate(shelf, needs.map(unmixed))
  for covered in whole.picks {
    picks = allocation.picks.filter(pick => pick.line == covered.line)
    expect picks.sum(pick => pick.pieces) == covered.pieces
  }

  listings = names.map(name => {
    price = money.Price.units((1 + rng.below(9)) * 1_000_000)
    listed(name, Offer { ..loose(price), multiple: 1 + rng.below(4), stock: rng.below(12) })
  })

  ranks = [allocation, whole].map(chosen => {
    plan = plans.best(chosen.rest, listings, now)
    (plan.shortages.size, plan.purchases.sum(purchase => purchase.cost()))
  })

  expect ranks[0] <= ranks[1]
}
