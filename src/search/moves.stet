// Improves a group's choices by the moves that a buyer would see. The search can miss these, since
// in a large group it runs out of steps before it gets back to its early choices.
part of search

// The sourcing of each of a group's lines, with totals that make a move quick to score.
type Draft {
  listings: [Listing],
  group: [Open],
  now: Moment,
  min_saving: MinSaving,
  sourcings: List<Sourcing>,
  score: Score,
  // What the lines have left of each part on the shelf.
  shelf_left: List<Count>,
  loads: Map<Size, Load> = Map(),
  portions_by_days: SortedMap<Days, Size> = SortedMap(),
}

fn Draft.new(
  listings: [Listing],
  group: [Open],
  now: Moment,
  sourcings: [Sourcing],
  min_saving: MinSaving = default_min_saving,
  shelf: [Count] = [],
) -> Draft {
  from listings, group

  var draft = Draft {
    listings,
    group,
    now,
    min_saving,
    sourcings: List.filled(group.size, Sourcing {}),
    score: Score { short: group.size },
    shelf_left: shelf,
  }

  for line, sourcing in sourcings {
    if not draft.place(line, sourcing) { panic("the search only chooses offers that fit") }
  }

  draft
}

fn Draft.load(self, listing: Size) -> Load { @loads.get(listing) else Load {} }

// Returns how many more pieces the listing's seller would take an order for.
fn Draft.room(self, listing: Size) -> Int {
  @listings[listing].offer.largest_order() - @load(listing).pieces
}

fn Draft.has_room_for(self, sourcing: Sourcing) -> Bool {
  sourcing.bought.all(portion => portion.pieces <= @room(portion.listing))
    and sourcing.from_shelf.all(portion => portion.pieces <= @shelf_left[portion.part])
}

// What this many extra offers count as when lists are compared, which is --min-saving each.
fn Draft.split_penalty(self, extra_offers: Size) -> Fen { i128(extra_offers) * @min_saving * 100 }

// Adds a line's sourcing to the totals, or takes it off if `sign` is -1.
fn Draft.tally(edit self, line: Size, sourcing: Sourcing, sign: Int) {
  if sourcing.is_empty() { return }
  for portion in sourcing.from_shelf { @shelf_left[portion.part] -= sign * portion.pieces }

  var is_expired = false, is_replaced = false
  for portion in sourcing.bought {
    offer = @listings[portion.listing].offer
    edit load = @loads.get_or_insert(portion.listing, Load {})
    after = Load.of(offer, load.pieces + sign * portion.pieces) else panic("the portion fits")
    @score.cost += after.cost - load.cost
    load = after

    edit arriving = @portions_by_days.get_or_insert(offer.lead_days, 0)
    arriving += sign
    if arriving == 0 { _ = @portions_by_days.remove(offer.lead_days) }

    if offer.is_expired(@now) { is_expired = true }
    if @listings[portion.listing].part != @group[line].part { is_replaced = true }
  }

  extra_offers = max(sourcing.bought.size - 1, 0)
  @score.short -= sign
  if is_expired { @score.on_expired_offers += sign }
  @score.cost += sign * @split_penalty(extra_offers)
  @score.extra_offers += sign * extra_offers
  @score.days = @portions_by_days.last()?.key else 0
  if is_replaced { @score.replaced += sign }
}

// Settles a line that's short. Returns false, and changes nothing, if it doesn't fit.
fn Draft.place(edit self, line: Size, sourcing: Sourcing) -> Bool {
  if not @has_room_for(sourcing) { return false }
  @tally(line, sourcing, 1)
  @sourcings[line] = sourcing
  true
}

// Returns the sourcing that the line had.
fn Draft.make_short(edit self, line: Size) -> Sourcing {
  sourcing = replace(edit @sourcings[line], Sourcing {})
  @tally(line, sourcing, -1)
  sourcing
}

// A line, and the sourcing to give it.
type Change = (Size, Sourcing)

// Makes these lines short, and returns the changes that would undo that.
fn Draft.lift(edit self, changes: [Change]) -> List<Change> {
  changes.map(((line, _)) => (line, @make_short(line)))
}

// Settles lines that are short, and returns false if one of them doesn't fit.
fn Draft.place_all(edit self, changes: [Change]) -> Bool {
  for (line, sourcing) in changes {
    if not @place(line, sourcing) { return false }
  }

  true
}

// Keeps the changes, and returns true, only if together they give a better list.
fn Draft.try_move(edit self, changes: [Change]) -> Bool {
  before = @score
  undo = @lift(changes)
  if @place_all(changes) and @score < before { return true }
  for (line, _) in changes { _ = @make_short(line) }
  if not @place_all(undo) { panic("the lines fit where they were") }
  false
}

fn Draft.onto(self, line: Size, listing: Size) -> Change { (line, @group[line].whole(listing)) }

fn Draft.is_short(self, line: Size) -> Bool { @sourcings[line].is_empty() }

fn Draft.draws_on(self, line: Size, listing: Size) -> Bool {
  @sourcings[line].bought.any(portion => portion.listing == listing)
}

// Moves lines from this listing to other offers, wherever that frees its stock for a short line.
fn Draft.make_room(edit self, listing: Size, users: [Size], holders: [Size]) {
  // If the smallest short line doesn't fit, none does.
  var waiting = users.filter(line => @is_short(line)).sorted_by(line => -@group[line].pieces)
  for line in holders {
    if not @draws_on(line, listing) { continue }
    short = waiting.last() else return
    for other in @group[line].options {
      if other != listing and @try_move([@onto(line, other), @onto(short, listing)]) {
        _ = waiting.pop()
        break
      }
    }
  }
}

// Makes moves until none helps. Each one lowers the score, so that has to end.
fn Draft.improve(edit self) {
  var users_of = Map<Size, List<Size>>()
  for line, open in @group {
    for listing in open.options { users_of.get_or_insert(listing, []).push(line) }
  }

  // A split line may also hold stock at a listing that couldn't meet it whole.
  var holders_of = copy users_of
  for line, sourcing in @sourcings {
    if sourcing.bought.size < 2 { continue }
    for portion in sourcing.bought {
      if not @group[line].options.has(portion.listing) {
        holders_of.get_or_insert(portion.listing, []).push(line)
      }
    }
  }

  loop {
    before = @score
    for listing, users in users_of {
      _ = @try_move(users.map(line => @onto(line, listing)))
      @make_room(listing, users, holders_of[listing])

      // Those two moves can leave stock that a single line is better off with.
      for line in users {
        if @sourcings[line].bought.size > 1 or not @draws_on(line, listing) {
          _ = @try_move([@onto(line, listing)])
        }
      }
    }

    if @score == before { return }
  }
}
