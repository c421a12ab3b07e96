// Improves a group's choices by the moves that a buyer would see. The search can miss these, since
// in a large group it runs out of steps before it gets back to its early choices.
part of search

// The portions of each of a group's lines, with totals that make a move quick to score.
type Draft {
  listings: [Listing],
  group: [Open],
  now: Moment,
  min_saving: MinSaving,
  // If it's sharing out the shelf, the count of each part there. Their positions follow the
  // listings'.
  shelf: List<Count>,
  portions: List<List<Portion>>,
  score: Score,
  loads: Map<Size, Load> = Map(),
  portions_by_days: SortedMap<Days, Size> = SortedMap(),
}

fn Draft.new(
  listings: [Listing],
  group: [Open],
  now: Moment,
  portions: [List<Portion>],
  min_saving: MinSaving = default_min_saving,
  shelf: [Count] = [],
) -> Draft {
  from listings, group

  all_short = List<List<Portion>>.filled(group.size, [])
  score = Score { short: group.size }
  var draft = Draft { listings, group, now, min_saving, shelf, portions: all_short, score }
  for line, chosen in portions {
    if not draft.place(line, chosen) { panic("the search only chooses offers that fit") }
  }

  draft
}

fn Draft.load(self, listing: Size) -> Load { @loads.get(listing) else Load {} }

fn Draft.is_shelf(self, listing: Size) -> Bool { listing >= @listings.size }

// Returns how many more pieces the shelf has, or the listing's seller would take an order for.
fn Draft.room(self, listing: Size) -> Int {
  if @is_shelf(listing) {
    return @shelf[listing - @listings.size] - @load(listing).pieces
  }

  @listings[listing].offer.largest_order() - @load(listing).pieces
}

// What this many extra offers count as when lists are compared.
fn Draft.handling_cost(self, extra_offers: Size) -> Fen { i128(extra_offers) * @min_saving * 100 }

// Adds a line's portions to the totals, or takes them off if `sign` is -1.
fn Draft.tally(edit self, line: Size, portions: [Portion], sign: Int) {
  if portions.is_empty() { return }
  var is_expired = false, is_replaced = false, offers = 0
  for portion in portions {
    if @is_shelf(portion.listing) {
      @loads.get_or_insert(portion.listing, Load {}).pieces += sign * portion.pieces
      continue
    }

    offers += 1
    offer = @listings[portion.listing].offer
    before = @load(portion.listing)
    after = Load.of(offer, before.pieces + sign * portion.pieces) else panic("the portion fits")
    @loads[portion.listing] = after
    @score.cost += after.cost - before.cost

    edit arriving = @portions_by_days.get_or_insert(offer.lead_days, 0)
    arriving += sign
    if arriving == 0 { _ = @portions_by_days.remove(offer.lead_days) }

    if offer.is_expired(@now) { is_expired = true }
    if @listings[portion.listing].part != @group[line].part { is_replaced = true }
  }

  extra_offers = max(offers - 1, 0)
  @score.short -= sign
  if is_expired { @score.on_expired_offers += sign }
  @score.cost += sign * @handling_cost(extra_offers)
  @score.extra_offers += sign * extra_offers
  @score.days = @portions_by_days.last()?.key else 0
  if is_replaced { @score.replaced += sign }
}

// Settles a line that's short. Returns false, and changes nothing, if it doesn't fit.
fn Draft.place(edit self, line: Size, portions: [Portion]) -> Bool {
  if portions.any(portion => portion.pieces > @room(portion.listing)) { return false }
  @tally(line, portions, 1)
  @portions[line] = portions
  true
}

// Returns the portions that the line had.
fn Draft.make_short(edit self, line: Size) -> List<Portion> {
  portions = replace(edit @portions[line], [])
  @tally(line, portions, -1)
  portions
}

// A line, and the portions to give it.
type Change = (Size, List<Portion>)

// Makes these lines short, and returns the changes that would undo that.
fn Draft.lift(edit self, changes: [Change]) -> List<Change> {
  changes.map(((line, _)) => (line, @make_short(line)))
}

// Settles lines that are short, and returns false if one of them doesn't fit.
fn Draft.place_all(edit self, changes: [Change]) -> Bool {
  for (line, portions) in changes {
    if not @place(line, portions) { return false }
  }

  true
}

// Keeps the changes, and returns true, only if together they give a better list.
fn Draft.try_move(edit self, changes: [Change]) -> Bool {
  before = @score
  undo = @lift(changes)
  if @place_all(changes) and @score < before { return true }
  for (line, _) in changes { _ = @make_short(line) }
  if not @place_all(undo) { panic("the lines fit where they were") }
  false
}

fn Draft.onto(self, line: Size, listing: Size) -> Change { (line, @group[line].whole(listing)) }

fn Draft.is_short(self, line: Size) -> Bool { @portions[line].is_empty() }

fn Draft.draws_on(self, line: Size, listing: Size) -> Bool {
  @portions[line].any(portion => portion.listing == listing)
}

// Moves lines from this listing to other offers, wherever that frees its stock for a short line.
fn Draft.make_room(edit self, listing: Size, users: [Size], holders: [Size]) {
  // If the smallest short line doesn't fit, none does.
  var waiting = users.filter(line => @is_short(line)).sorted_by(line => -@group[line].pieces)
  for line in holders {
    if not @draws_on(line, listing) { continue }
    short = waiting.last() else return
    for other in @group[line].options {
      if other != listing and @try_move([@onto(line, other), @onto(short, listing)]) {
        _ = waiting.pop()
        break
      }
    }
  }
}

// Makes moves until none helps. Each one lowers the score, so that has to end.
fn Draft.improve(edit self) {
  var users_of = Map<Size, List<Size>>()
  for line, open in @group {
    for listing in open.options { users_of.get_or_insert(listing, []).push(line) }
  }

  // A split line may also hold stock at a listing that couldn't meet it whole.
  var holders_of = copy users_of
  for line, portions in @portions {
    if portions.size < 2 { continue }
    for portion in portions {
      if not @group[line].options.has(portion.listing) {
        holders_of.get_or_insert(portion.listing, []).push(line)
      }
    }
  }

  loop {
    before = @score
    for listing, users in users_of {
      _ = @try_move(users.map(line => @onto(line, listing)))
      @make_room(listing, users, holders_of[listing])

      // Those two moves can leave stock that a single line is better off with.
      for line in users {
        if @portions[line].size > 1 or not @draws_on(line, listing) {
          _ = @try_move([@onto(line, listing)])
        }
      }
    }

    if @score == before { return }
  }
}
