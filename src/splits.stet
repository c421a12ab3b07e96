// Improves a group's list by splitting its lines between offers. Only a better list is ever kept,
// so the result is never worse than the one with every line whole.
part of plans

// Each share loses the setup loss, so this is what the shares have to supply beyond that.
fn Open.net_pieces(self) -> Int { @pieces - @setup_loss }

fn Open.can_split(self) -> Bool { not @one_offer and @sources.size > 1 and @net_pieces() > 1 }

// Meets a short line from the remaining stock, if that's enough. Live offers go first.
fn Draft.cover(edit self, line: Size) {
  open = @group[line]
  by_price = open.sources.sorted_by(listing => {
    offer = @listings[listing].offer
    (offer.is_expired(@now), offer.prices.map(price => price.unit_price.units).min() else 0)
  })

  var portions = List<Portion>(), wanted = open.net_pieces()
  for listing in by_price {
    net = min(wanted, @room(listing) - open.setup_loss)
    if net <= 0 { continue }
    portions.push(Portion { listing, pieces: net + open.setup_loss })
    wanted -= net
  }

  if wanted == 0 { _ = @try_move([(line, portions)]) }
}

// The smallest go first, which leaves the most stock for the others.
fn Draft.cover_short_lines(edit self) {
  waiting = List
    .filled_by(@group.size, line => line)
    .filter(line => @is_short(line) and @group[line].can_split())
    .sorted_by(line => @group[line].pieces)
  for line in waiting { @cover(line) }
}

// Ends when no move of whole lines helps, and the remaining stock can't cover any short line.
fn Draft.settle(edit self) {
  loop {
    @improve()
    before = @score
    @cover_short_lines()
    if @score == before { return }
  }
}

fn Draft.split_lines(edit self) {
  unsplit = @score
  @cover_short_lines()
  if @score < unsplit { @settle() }
}
