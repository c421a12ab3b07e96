// Improves a group's list by splitting its lines between offers. Only a better list is ever kept,
// so the result is never worse than the one with every line whole.
part of search

// Each share loses the setup loss, so this is what the shares have to supply beyond that.
fn Open.net_pieces(self) -> Int { @pieces - @setup_loss }

fn Open.can_split(self) -> Bool { not @one_offer and @listings.size > 1 and @net_pieces() > 1 }

// Meets a short line from the remaining stock, if that's enough. Live offers go first.
fn Draft.cover(edit self, line: Size) {
  open = @group[line]
  by_price = open.listings.sorted_by(listing => {
    offer = @listings[listing].offer
    (offer.is_expired(@now), offer.prices.map(price => price.unit_price.units).min() else 0)
  })

  var portions = List<Portion>(), wanted = open.net_pieces()
  for listing in by_price {
    net = min(wanted, @room(listing) - open.setup_loss)
    if net <= 0 { continue }
    portions.push(Portion { listing, pieces: net + open.setup_loss })
    wanted -= net
  }

  if wanted == 0 { _ = @try_move([(line, Sourcing { bought: portions })]) }
}

// The smallest go first, which leaves the most stock for the others.
fn Draft.cover_short_lines(edit self) {
  waiting = List
    .filled_by(@group.size, line => line)
    .filter(line => @is_short(line) and @group[line].can_split())
    .sorted_by(line => @group[line].pieces)
  for line in waiting { @cover(line) }
}

// Ends when no move of whole lines helps, and the remaining stock can't cover any short line.
fn Draft.settle(edit self) {
  loop {
    @improve()
    before = @score
    @cover_short_lines()
    if @score == before { return }
  }
}

// This is enough for 100,000 pieces and eight offers.
const max_table_cells = 800_000

// Gives a line that shares no offer its best split, however close the prices are.
fn Draft.split_by_table(edit self, line: Size) {
  open = @group[line]
  penalty = @split_penalty(1) * money.millionths_per_fen
  live = open.listings.filter(listing => not @listings[listing].offer.is_expired(@now))
  for listings in [live, copy open.listings] {
    offers = listings.map(listing => @listings[listing].offer)
    shares = knapsack.best_shares(offers, open.pieces, open.setup_loss, penalty) else continue
    var portions = List<Portion>()
    for at, pieces in shares {
      if pieces > 0 { portions.push(Portion { listing: listings[at], pieces }) }
    }

    _ = @try_move([(line, Sourcing { bought: portions })])
    return
  }
}

// Returns false if a search ran out of steps, so that there may be a better list.
fn Draft.split_lines(edit self, steps: Size) -> Bool {
  unsplit = @score
  mix_steps = mix_steps_per_step * steps
  lines: List<Size> = List.filled_by(@group.size, line => line)
  @cover_short_lines()
  if lines.size > 1 {
    @warm_up(:split, lines, mix_steps, (draft, line) => draft.group[line].can_split())
  }

  // The search usually ends in a few steps, so it goes first even where the table is sure to.
  has_table = @group is [open] and i128(open.net_pieces()) * open.listings.size <= max_table_cells
  is_complete = @remix(:split, lines, if has_table { steps } else { mix_steps })
  if has_table and not is_complete { @split_by_table(0) }
  if @score < unsplit { @settle() }
  is_complete or has_table
}
