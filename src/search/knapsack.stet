// Finds one line's best split by filling in a table with a cell for each number of pieces. That's
// slower than the search in mixes.stet usually is, but takes no longer when the prices are close.
import ../money { Count, exact_cost }
import ../offers { Days, Offer, OrderRange }

// What some orders come to. A lower one is better. The cost is in millionths of a yuan.
data Tally { cost: i128 = 0, orders: Size = 0, days: Days = 0 }

Tally is Ordered

// The best orders so far that supply just the cell's number of pieces, after their setup losses.
type Cells = List<Tally?>

// `penalty` is what each order counts as, on top of its price.
data Terms { offer: read Offer, setup_loss: Count, penalty: i128 }

fn Terms.added_to(self, tally: Tally, cost: i128) -> Tally {
  Tally {
    cost: tally.cost + cost + @penalty,
    orders: tally.orders + 1,
    days: max(tally.days, @offer.lead_days),
  }
}

// Improves the cells of `next` that an order in this range reaches from `cells`, and records each
// order's quantity.
fn Terms.add_range(
  self,
  range: OrderRange,
  cells: Cells,
  edit next: Cells,
  edit quantities: List<Count>,
) {
  least = range.least - @setup_loss
  most = range.most - @setup_loss

  // The cells that are within reach, best first. Their costs leave out what their pieces would cost
  // in this range, so that they can be compared.
  var window = Deque<(Tally, Size)>()
  for first in 0..min(@offer.multiple, cells.size - least) {
    window.clear()
    for from in first..cells.size - least by @offer.multiple {
      if cells[from] is some(tally) {
        key = Tally { ..tally, cost: tally.cost - exact_cost(range.unit_price, from) }
        while window.last() is some(last) and last.0 >= key { _ = window.pop_back() }
        window.push_back((key, from))
      }

      to = from + least
      while window.first() is some(oldest) and to - oldest.1 > most { _ = window.pop_front() }
      (key, start) = window.first() else continue
      tally = @added_to(key, exact_cost(range.unit_price, to + @setup_loss))
      if next[to] is some(rival) and rival <= tally { continue }
      next[to] = tally
      quantities[to] = to - start + @setup_loss
    }
  }
}

// Returns each offer's share of the line, or none if they can't meet it. The best split costs the
// least with `penalty` for each order, then has the fewest orders, then arrives the soonest, and
// then doesn't need the later offers.
pub fn best_shares(
  offers: [Offer],
  pieces: Count,
  setup_loss: Count,
  penalty: i128,
) -> List<Count>? {
  require setup_loss < pieces

  var cells = Cells.filled(pieces - setup_loss, none)
  cells[0] = Tally {}

  // For each offer, what's ordered from it to reach each cell.
  var history = List<List<Count>>()

  // Only the last order has spare pieces. This has its offer, and the cell that it starts from.
  var best: (Tally, Size, Size)? = none
  for at, offer in offers {
    terms = Terms { offer, setup_loss, penalty }
    for from, cell in cells {
      tally = cell else continue
      order = offer.cheapest_order(pieces - from) else continue
      finish = (terms.added_to(tally, order.exact_cost()), at, from)
      best = min(best else finish, finish)
    }

    var next = copy cells, quantities = List<Count>.filled(cells.size, 0)
    for range in offer.ranges(setup_loss + 1, pieces - 1) {
      terms.add_range(range, cells, edit next, edit quantities)
    }

    cells = next
    history.push(quantities)
  }

  (_, last, start) = try best
  var shares = List<Count>.filled(offers.size, 0), cell = start
  shares[last] = pieces - start
  for at in reverse 0..last {
    shares[at] = history[at][cell]
    if shares[at] > 0 { cell -= shares[at] - setup_loss }
  }

  shares
}
