// A branch-and-bound search for a group's best list, with each line whole on one offer.
part of search

data Branch { choice: Choice, score: Score }

type WholeSearch {
  listings: [Listing],
  group: [Open],
  now: Moment,
  steps_left: Int,
  loads: Map<Size, Load> = Map(),
  choices: List<Choice> = [],
  // What each chosen listing's load was before that choice.
  earlier_loads: List<Load> = [],
  best_sourcings: List<Sourcing> = [],
  best_score: Score? = none,
  // True if it took moves to reach the best plan.
  is_best_from_moves: Bool = false,
  is_cut_short: Bool = false,
}

fn WholeSearch.load(self, listing: Size) -> Load { @loads.get(listing) else Load {} }

// Returns a listing's load with these pieces added, or none if its offer can't cover that.
fn WholeSearch.load_with(self, listing: Size, pieces: Count) -> Load? {
  Load.of(@listings[listing].offer, @load(listing).pieces + pieces)
}

// Returns the ways to settle one more need, best last.
fn WholeSearch.branches(self, open: Open, score: Score) -> List<Branch> {
  var branches = List<Branch>()
  for listing in open.options {
    load = @load_with(listing, open.pieces) else continue
    offer = @listings[listing].offer
    next = Score {
      ..score,
      on_expired_offers: score.on_expired_offers + if offer.is_expired(@now) { 1 } else { 0 },
      cost: score.cost - @load(listing).cost + load.cost,
      days: max(score.days, offer.lead_days),
      replaced: score.replaced + if @listings[listing].part == open.part { 0 } else { 1 },
    }

    branches.push(Branch { choice: listing, score: next })
  }

  branches.push(Branch { choice: none, score: Score { ..score, short: score.short + 1 } })
  branches.sort_by(branch => branch.score)
  branches.reverse()
  branches
}

// Each plan is improved as it's found, so no move improves the best one, wherever the search stops.
fn WholeSearch.keep_plan(edit self, score: Score) {
  sourcings = List.filled_by(@group.size, line => @group[line].whole(@choices[line]))
  var draft = Draft(@listings, @group, @now, sourcings)
  draft.improve()
  @best_sourcings = draft.sourcings
  @best_score = draft.score
  @is_best_from_moves = draft.score < score
}

// A plan from moves loses a tie, so that the search's own order settles those.
fn WholeSearch.may_win(self, score: Score) -> Bool {
  best = @best_score else return true
  score < best or (score == best and @is_best_from_moves)
}

// Settles the next need.
fn WholeSearch.choose(edit self, choice: Choice) {
  if choice is some(listing) {
    pieces = @group[@choices.size].pieces
    @earlier_loads.push(@load(listing))
    @loads[listing] = @load_with(listing, pieces) else panic("a branch fits its listing")
  }

  @choices.push(choice)
}

// Takes back the latest choice, if there is one.
fn WholeSearch.back_up(edit self) {
  some(some(listing)) = @choices.pop() else return
  @loads[listing] = @earlier_loads.pop() else panic("each choice of a listing saves its load")
}

// This doesn't recurse, since a group can have more needs than the stack has room for.
fn WholeSearch.run(edit self) {
  // The branches that are left for each need so far.
  var untried: List<List<Branch>> = [@branches(@group[0], Score {})]
  while not untried.is_empty() {
    if untried[untried.size - 1].pop() is some(branch) and @may_win(branch.score) {
      // No step is counted until there's a whole plan.
      if @best_score is not none {
        @is_cut_short = @steps_left == 0
        if @is_cut_short { return }
        @steps_left -= 1
      }

      @choose(branch.choice)
      if @group.get(@choices.size) is some(next) {
        untried.push(@branches(next, branch.score))
        continue
      }

      @keep_plan(branch.score)
    } else {
      _ = untried.pop()
    }

    @back_up()
  }
}
