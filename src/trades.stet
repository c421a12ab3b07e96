// Lets lines trade their pieces from the shelf for parts that they'd take sooner. Each keeps the
// same number of pieces, so what's left to buy doesn't change.
//
// The method is known as top trading cycles. Its work doesn't depend on the number of pieces.
import ./money { Count }
import ./parts { Need }
import ./shelves { Pick, Shelf }

// Pieces that a line has, and may still trade.
data Holding { line: Size, pieces: Count }

type Exchange {
  needs: [Need],
  // The pieces that are spare or in a holding.
  unsettled: Shelf,
  holdings: Map<Text, List<Holding>> = Map(),
  // What each line ends up with of each part.
  settled: Map<(Size, Text), Count> = Map(),
}

fn Exchange.first_choice(self, line: Size) -> Text {
  need = @needs[line]
  need.approved_parts().first_where(part => (@unsettled.get(part) else 0) >= need.least_share())
    else panic("a line can keep what it has")
}

fn Exchange.settle(edit self, line: Size, part: Text, pieces: Count) {
  @unsettled[part] -= pieces
  @settled.get_or_insert((line, part), 0) += pieces
}

fn Exchange.next_holding(self, part: Str) -> Holding {
  @holdings[part].last() else panic("a part is removed with its last holding")
}

// The next holder of each of these parts trades it for the one after, and the last for `wanted`.
fn Exchange.pass_along(edit self, parts: [Text], wanted: Text) {
  var pieces = @unsettled[wanted]
  for part in parts { pieces = min(pieces, @next_holding(part).pieces) }
  for at, part in parts {
    holding = @next_holding(part)
    @settle(holding.line, parts.get(at + 1) else wanted, pieces)
    _ = @holdings[part].pop()
    if holding.pieces > pieces {
      @holdings[part].push(Holding { ..holding, pieces: holding.pieces - pieces })
    }

    if @holdings[part].is_empty() { _ = @holdings.swap_remove(part) }
  }
}

// A part's holders trade before its spare pieces go to anyone else. Otherwise two lines could swap
// a billion pieces by way of a single spare one.
fn Exchange.settle_holders(edit self, start: Text) {
  // The next holder of each of these parts wants the one after it.
  var path = Set<Text>()
  while @holdings.has(start) {
    path.add(start)
    wanted = @first_choice(@next_holding(path.key_at(path.size - 1)).line)
    if @holdings.has(wanted) and path.add(wanted) { continue }

    // The path has closed a ring, or its last holder wants spare pieces.
    first = path.position(wanted) else path.size - 1
    ring: List<Text> = List.filled_by(path.size - first, at => path.key_at(first + at))
    for part in reverse ring { path.swap_remove(part) }
    @pass_along(ring, wanted)
  }
}

// Returns the picks after the trades, with each line's in the order that it takes its parts.
pub fn trade(shelf: Shelf, needs: [Need], picks: [Pick]) -> List<Pick> {
  var exchange = Exchange { needs, unsettled: shelf }
  for pick in picks { exchange.unsettled[pick.part] -= pick.pieces }

  // A `one_offer` line can't trade just some of its pieces, so it only takes spare ones.
  for pick in picks {
    if not needs[pick.line].one_offer { continue }
    exchange.unsettled[pick.part] += pick.pieces
    exchange.settle(pick.line, exchange.first_choice(pick.line), pick.pieces)
  }

  for pick in picks {
    if needs[pick.line].one_offer { continue }
    exchange.unsettled[pick.part] += pick.pieces
    holding = Holding { line: pick.line, pieces: pick.pieces }
    exchange.holdings.get_or_insert(pick.part, []).push(holding)
  }

  for part, _ in shelf { exchange.settle_holders(part) }
  exchange.settled
    .map(((line, part), pieces) => Pick { line, own_part: needs[line].part, part, pieces })
    .sorted_by(pick => (pick.line, pick.part != pick.own_part, pick.part[..]))
}
