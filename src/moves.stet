// Improves a group's choices by the moves that a buyer would see. The search can miss these, since
// in a large group it runs out of steps before it gets back to its early choices.
part of plans

// A choice for each of a group's lines, with totals that make a move quick to score.
type Draft {
  listings: [Listing],
  group: [Open],
  now: Moment,
  choices: List<Choice>,
  score: Score,
  loads: Map<Size, Load> = Map(),
  lines_by_days: SortedMap<Days, Size> = SortedMap(),
}

fn Draft.new(listings: [Listing], group: [Open], now: Moment, choices: [Choice]) -> Draft {
  all_short = List<Choice>.filled(group.size, none)
  var draft = Draft { listings, group, now, choices: all_short, score: Score { short: group.size } }
  for line, choice in choices {
    if not draft.place(line, choice) { panic("the search only chooses offers that fit") }
  }

  draft
}

// Adds a line to a listing's totals, or takes it off if `sign` is -1. Returns false, and changes
// nothing, if the offer can't cover the result.
fn Draft.tally(edit self, line: Size, listing: Size, sign: Int) -> Bool {
  open = @group[line]
  offer = @listings[listing].offer
  before = @loads.get(listing) else Load {}
  after = Load.of(offer, before.pieces + sign * open.pieces) else return false
  @loads[listing] = after

  edit arriving = @lines_by_days.get_or_insert(offer.lead_days, 0)
  arriving += sign
  if arriving == 0 { _ = @lines_by_days.remove(offer.lead_days) }

  @score.short -= sign
  if offer.is_expired(@now) { @score.on_expired_offers += sign }
  @score.cost += after.cost - before.cost
  @score.days = @lines_by_days.last()?.key else 0
  if @listings[listing].part != open.part { @score.replaced += sign }
  true
}

// Settles a line that's short, and returns false if it doesn't fit.
fn Draft.place(edit self, line: Size, choice: Choice) -> Bool {
  if choice is some(listing) and not @tally(line, listing, 1) { return false }
  @choices[line] = choice
  true
}

fn Draft.make_short(edit self, line: Size) {
  listing = @choices[line].take() else return
  if not @tally(line, listing, -1) { panic("an offer that covers a need covers a smaller one") }
}

// Gives each of these lines its new choice, and returns false if one of them doesn't fit.
fn Draft.apply(edit self, changes: [(Size, Choice)]) -> Bool {
  for (line, _) in changes { @make_short(line) }
  for (line, choice) in changes {
    if not @place(line, choice) { return false }
  }

  true
}

// Keeps the changes, and returns true, only if together they give a better list.
fn Draft.try_move(edit self, changes: [(Size, Choice)]) -> Bool {
  before = @score
  undo = changes.map(((line, _)) => (line, @choices[line]))
  if @apply(changes) and @score < before { return true }
  if not @apply(undo) { panic("the lines fit where they were") }
  false
}

// Moves lines from this listing to other offers, wherever that frees its stock for a short line.
fn Draft.make_room(edit self, listing: Size, users: [Size]) {
  // If the smallest short line doesn't fit, none does.
  var waiting = users.filter(line => @choices[line] is none).sorted_by(line => -@group[line].pieces)
  for line in users {
    if @choices[line] != listing { continue }
    short = waiting.last() else return
    for other in @group[line].options {
      if other != listing and @try_move([(line, other), (short, listing)]) {
        _ = waiting.pop()
        break
      }
    }
  }
}

// Makes moves until none helps. Each one lowers the score, so that has to end.
fn Draft.improve(edit self) {
  var users_of = Map<Size, List<Size>>()
  for line, open in @group {
    for listing in open.options { users_of.get_or_insert(listing, []).push(line) }
  }

  loop {
    before = @score
    for listing, users in users_of {
      _ = @try_move(users.map(line => (line, some(listing))))
      @make_room(listing, users)

      // Those two moves can leave stock that a single line is better off with.
      for line in users {
        if @choices[line] != listing { _ = @try_move([(line, listing)]) }
      }
    }

    if @score == before { return }
  }
}
