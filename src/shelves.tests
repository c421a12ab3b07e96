import random
import ./cases { expect_first_choices }
import ./offers { Offer }
import ./samples { listed, loose, need, now }
import ./search

// Returns each pick's line, pieces and part.
fn described(allocation: Allocation) -> List<Text> {
  allocation.picks.map(pick => "{pick.line}: {pick.pieces} {pick.part}")
}

fn picked(shelf: [(Text, Count)], needs: [Need]) -> List<Text> {
  described(allocate(Map.of_pairs(shelf), needs))
}

fn unmixed(wanted: Need) -> Need { Need { ..wanted, one_offer: true } }

test "a line takes its own part, and then its alternatives in order" {
  expect picked([("Y", 9), ("A", 4), ("R", 3)], [need(10, "R|A|Y")])
    == ["0: 3 R", "0: 4 A", "0: 3 Y"]
  expect picked([("A", 10), ("R", 3)], [need(10, "R|A")]) == ["0: 3 R", "0: 7 A"]
}

test "a one_offer line takes the first part that covers all of it, or nothing" {
  needs = [unmixed(need(10, "R|X|Y"))]
  expect picked([("R", 9), ("X", 9), ("Y", 9)], needs).is_empty()
  expect picked([("R", 9), ("Y", 20), ("X", 10)], needs) == ["0: 10 X"]
  expect picked([("X", 20), ("R", 10)], needs) == ["0: 10 R"]
}

test "a part's own line comes first, unless the part could only cover another" {
  needs = [need(10, "P|X"), need(20, "X")]
  expect picked([("X", 25)], needs) == ["0: 5 X", "1: 20 X"]
  expect picked([("X", 9)], needs) == ["1: 9 X"]
  expect picked([("X", 15)], needs) == ["0: 10 X", "1: 5 X"]
}

test "the smaller need comes first, and then the earlier line" {
  expect picked([("X", 15)], [need(12, "P|X"), need(10, "Q|X")]) == ["0: 5 X", "1: 10 X"]
  expect picked([("X", 15)], [need(10, "P|X"), need(10, "Q|X")]) == ["0: 10 X", "1: 5 X"]
}

fn traded(
  shelf: [(Text, Count)],
  needs: [Need],
  given: [(Size, PositiveCount, Text)],
) -> List<Text> {
  picks =
    given.map(((line, pieces, part)) => Pick { line, own_part: needs[line].part, part, pieces })
  described(allocate_at_least(Map.of_pairs(shelf), needs, picks))
}

test "two lines swap their alternatives for their own parts, however many pieces that is" {
  many = 500_000_000_000
  needs = [need(many, "R|X"), need(many, "X|R")]
  expect traded([("R", many + each(0, 1)), ("X", many)], needs, [(0, many, "X"), (1, many, "R")])
    == ["0: {many} R", "1: {many} X"]
}

test "the pieces that a trade frees go to a line that can use them" {
  needs = [unmixed(need(5, "P|X|Y")), need(5, "Q|X"), need(9, "Y")]
  shelf: List<(Text, Count)> = [("Q", 5), ("X", 5), ("Y", 7)]
  expect traded(shelf, needs, [(0, 5, "Y"), (1, 5, "X"), (2, 1, "Y")])
    == ["0: 5 X", "1: 5 Q", "2: 7 Y"]
}

// ## Drawn lists, whose lines compete for a few parts

const names: List<Text> = ["R", "S", "T", "U"]

fn draw_needs(edit rng: random.Rng) -> List<Need> {
  List.filled_by(1 + rng.below(5), _ => {
    part = names[rng.below(names.size)]
    Need {
      part,
      alternatives: names.filter(name => name != part and rng.below(2) == 0),
      pieces: 1 + rng.below(9),
      setup_loss: rng.below(3),
      one_offer: rng.below(4) == 0,
    }
  })
}

fn draw_shelf(edit rng: random.Rng) -> Shelf {
  Map.of(names.filter(_ => rng.below(4) > 0), name => (name, Count(rng.below(12))))
}

test "every piece is accounted for, and no line passes over pieces that it may use" (seed: u32) {
  var rng = random.new(seed)
  needs = draw_needs(edit rng)
  var shelf = draw_shelf(edit rng)
  allocation = allocate(shelf, needs)
  for pick in allocation.picks {
    expect needs[pick.line].approves(pick.part) and pick.pieces <= shelf[pick.part]
    shelf[pick.part] -= pick.pieces
  }

  var rest = List<Need>()
  for line, wanted in needs {
    picks = allocation.picks.filter(pick => pick.line == line)
    if wanted.one_offer { expect picks.all(pick => pick.pieces == wanted.pieces) }
    var pieces = Int(wanted.pieces)
    for part in [wanted.part] + wanted.alternatives {
      if picks.first_where(pick => pick.part == part) is some(pick) { pieces -= pick.pieces }
      least_usable = if wanted.one_offer { wanted.pieces } else { 1 }
      expect pieces == 0 or (shelf.get(part) else 0) < least_usable
    }

    if pieces != 0 { rest.push(Need { ..wanted, pieces }) }
  }

  expect allocation.rest == rest
}

test "whatever the lines are given, each keeps as many pieces, and takes its parts in order" (
  seed: u32,
) {
  var rng = random.new(seed)
  needs = draw_needs(edit rng)
  shelf: Shelf = Map.of(names, name => (name, Count(rng.below(12))))
  var left = copy shelf, given = List<Pick>()
  for line, wanted in needs {
    var missing = Int(wanted.pieces)
    for part in reverse wanted.approved_parts() {
      pieces = if wanted.one_offer { missing } else { rng.below(missing + 1) }
      if not 0 < pieces <= left[part] { continue }
      given.push(Pick { line, own_part: wanted.part, part, pieces })
      left[part] -= pieces
      missing -= pieces
    }
  }

  allocation = allocate_at_least(shelf, needs, given)
  expect_first_choices(shelf, needs, allocation)
  var gains = List.filled(needs.size, 0)
  for pick in given { gains[pick.line] -= pick.pieces }
  for pick in allocation.picks { gains[pick.line] += pick.pieces }
  expect gains.all(gain => gain >= 0)
}

test "a list is never worse than with every line marked one_offer" (seed: u32) {
  var rng = random.new(seed)
  needs = draw_needs(edit rng)
  shelf = draw_shelf(edit rng)
  allocation = allocate(shelf, needs)
  whole = allocate(shelf, needs.map(unmixed))
  for covered in whole.picks {
    picks = allocation.picks.filter(pick => pick.line == covered.line)
    expect picks.sum(pick => pick.pieces) == covered.pieces
  }

  listings = names.map(name => {
    price = money.Price.units((1 + rng.below(9)) * 1_000_000)
    listed(name, Offer { ..loose(price), multiple: 1 + rng.below(4), stock: rng.below(12) })
  })

  ranks = [allocation, whole].map(chosen => {
    plan = search.best(chosen.rest, listings, now)
    (plan.shortages.size, plan.purchases.sum(purchase => purchase.cost()))
  })

  expect ranks[0] <= ranks[1]
}
