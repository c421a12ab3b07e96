// Chooses the offers for each need.
//
// Most needs can be settled alone. But where two approve the same part, one may take the stock that
// the other needs, or both may fit on one reel. Such needs form a group, and a branch-and-bound
// search settles them together. That search keeps each line whole, and a line is then split only
// where that gives a better list.
part mixes, moves, sharings, splits

import graph
import sorted { SortedMap }
import ./flows { Flow, Link }
import ./knapsack
import ./money { Count, Fen, PositiveCount }
import ./offers { Days, Offer }
import ./parts { Need }
import ./purchases { Listing, Purchase, Share, have_separate_stock }
import ./shelves { Allocation, Pick, Shelf }
import ./spans { Span }

// A line that nothing is bought for. `line` is its need's position in the list.
pub data Shortage {
  line: Size,
  need: Need,
  // The largest need that it could meet after the other lines' shares.
  available: i128,
  // True if it could be met were it the only line.
  is_crowded_out: Bool,
}

// How a search ended. One that ran out of steps may have missed a better plan.
pub type SearchEnd = finished | stopped_on_one_line | stopped_on_several_lines

// Returns the end to report for two searches. A later case outweighs an earlier one.
pub fn SearchEnd.combined(self, other: SearchEnd) -> SearchEnd {
  if Int(other) > Int(self) { other } else { self }
}

pub type Plan {
  // The needs that the plan was made for.
  pub readonly needs: ProofOnly<List<Need>>,
  pub readonly purchases: List<Purchase>,
  pub readonly shortages: List<Shortage>,
  pub readonly search_end: SearchEnd,
}
  // **A line is short, and nothing is bought for it, or its shares add up to its need and its
  // repeated setup loss. A line that mustn't be mixed has one share.**
  claim every line, need in @needs {
    if offers_used(@purchases, line) == 0 {
      @shortages.count(short => short.line == line) == 1
    } else {
      @shortages.count(short => short.line == line) == 0
        and is_met(need, offers_used(@purchases, line), pieces_bought(@purchases, line))
    }
  }

  // **Nothing else is bought or marked short.**
  claim every purchase in @purchases {
    every share in purchase.shares {
      share.line < @needs.size and share.need == @needs[share.line]
    }
  }
  claim every short in @shortages {
    short.line < @needs.size and short.need == @needs[short.line]
  }

  // **No stock is spent twice.** Each purchase is within its SKU's stock, and no SKU has two.
  claim have_separate_stock(@purchases.map(purchase => purchase.listing))

spec fn count_for(shares: [Share], line: Int) -> Int { shares.count(share => share.line == line) }

spec fn pieces_for(shares: [Share], line: Int) -> Int {
  shares.sum(share => if share.line == line { share.pieces } else { 0 })
}

pub spec fn offers_used(purchases: [Purchase], line: Int) -> Int {
  purchases.sum(purchase => count_for(purchase.shares, line))
}

pub spec fn pieces_bought(purchases: [Purchase], line: Int) -> Int {
  purchases.sum(purchase => pieces_for(purchase.shares, line))
}

spec fn is_met(need: Need, offers: Int, pieces: Int) -> Bool {
  offers >= 1
    and pieces == need.pieces + (offers - 1) * need.setup_loss
    and (offers == 1 or not need.one_offer)
}

// The search is exponential, so a large group gets the best plan that this many steps find.
const steps_per_group = 200_000

// What a split has to save for each offer after a line's first, in yuan.
pub type MinSaving = Int where 0 <= it <= max_min_saving
pub const max_min_saving = 1_000_000
pub const default_min_saving = 10

// A lower score is better, and an earlier field outweighs all the later ones. No field falls when
// another need is settled, which is what lets the search give up on a branch.
data Score {
  short: Size = 0,
  on_expired_offers: Size = 0,
  // This includes the saving that each extra offer has to make.
  cost: Fen = 0,
  extra_offers: Size = 0,
  days: Days = 0,
  replaced: Size = 0,
}

Score is Ordered

// A need, with its position in the parts list. `options` has the positions of the listings that
// could meet it whole, and `sources` of those that could supply any of it.
data Open {
  position: Size,
  part: Text,
  pieces: PositiveCount,
  setup_loss: Count,
  one_offer: Bool,
  options: List<Size>,
  sources: List<Size>,
}

// The position of the listing that meets a need, or none if it's left short.
type Choice = Size?

// The pieces that a line takes from the listing at this position. A short line has no portions.
pub data Portion { listing: Size, pieces: PositiveCount }

fn Open.whole(self, choice: Choice) -> List<Portion> {
  if choice is some(listing) { [Portion { listing, pieces: @pieces }] } else { [] }
}

data Branch { choice: Choice, score: Score }

// What a search has put on one listing so far.
data Load { pieces: Count = 0, cost: Fen = 0 }

// Returns none if the offer can't cover this many pieces.
fn Load.of(offer: Offer, pieces: Int) -> Load? {
  if pieces == 0 { return Load {} }
  total = try Count.of(pieces)
  order = try offer.cheapest_order(total)
  Load { pieces: total, cost: order.cost() }
}

type Search {
  listings: [Listing],
  group: [Open],
  now: Moment,
  steps_left: Int,
  loads: Map<Size, Load> = Map(),
  choices: List<Choice> = [],
  // What each chosen listing's load was before that choice.
  earlier_loads: List<Load> = [],
  best_portions: List<List<Portion>> = [],
  best_score: Score? = none,
  // True if it took moves to reach the best plan.
  is_best_from_moves: Bool = false,
  is_cut_short: Bool = false,
}

fn Search.load(self, listing: Size) -> Load { @loads.get(listing) else Load {} }

// Returns a listing's load with these pieces added, or none if its offer can't cover that.
fn Search.load_with(self, listing: Size, pieces: Count) -> Load? {
  Load.of(@listings[listing].offer, @load(listing).pieces + pieces)
}

// Returns the ways to settle one more need, best last.
fn Search.branches(self, open: Open, score: Score) -> List<Branch> {
  var branches = List<Branch>()
  for listing in open.options {
    load = @load_with(listing, open.pieces) else continue
    offer = @listings[listing].offer
    next = Score {
      ..score,
      on_expired_offers: score.on_expired_offers + if offer.is_expired(@now) { 1 } else { 0 },
      cost: score.cost - @load(listing).cost + load.cost,
      days: max(score.days, offer.lead_days),
      replaced: score.replaced + if @listings[listing].part == open.part { 0 } else { 1 },
    }

    branches.push(Branch { choice: listing, score: next })
  }

  branches.push(Branch { choice: none, score: Score { ..score, short: score.short + 1 } })
  branches.sort_by(branch => branch.score)
  branches.reverse()
  branches
}

// Each plan is improved as it's found, so no move improves the best one, wherever the search stops.
fn Search.keep_plan(edit self, score: Score) {
  portions = List.filled_by(@group.size, line => @group[line].whole(@choices[line]))
  var draft = Draft(@listings, @group, @now, portions)
  draft.improve()
  @best_portions = draft.portions
  @best_score = draft.score
  @is_best_from_moves = draft.score < score
}

// A plan from moves loses a tie, so that the search's own order settles those.
fn Search.may_win(self, score: Score) -> Bool {
  best = @best_score else return true
  score < best or (score == best and @is_best_from_moves)
}

// Settles the next need.
fn Search.choose(edit self, choice: Choice) {
  if choice is some(listing) {
    pieces = @group[@choices.size].pieces
    @earlier_loads.push(@load(listing))
    @loads[listing] = @load_with(listing, pieces) else panic("a branch fits its listing")
  }

  @choices.push(choice)
}

// Takes back the latest choice, if there is one.
fn Search.back_up(edit self) {
  some(some(listing)) = @choices.pop() else return
  @loads[listing] = @earlier_loads.pop() else panic("each choice of a listing saves its load")
}

// This doesn't recurse, since a group can have more needs than the stack has room for.
fn Search.run(edit self) {
  // The branches that are left for each need so far.
  var untried: List<List<Branch>> = [@branches(@group[0], Score {})]
  while not untried.is_empty() {
    if untried[untried.size - 1].pop() is some(branch) and @may_win(branch.score) {
      // No step is counted until there's a whole plan.
      if @best_score is not none {
        @is_cut_short = @steps_left == 0
        if @is_cut_short { return }
        @steps_left -= 1
      }

      @choose(branch.choice)
      if @group.get(@choices.size) is some(next) {
        untried.push(@branches(next, branch.score))
        continue
      }

      @keep_plan(branch.score)
    } else {
      _ = untried.pop()
    }

    @back_up()
  }
}

// Returns the most that a line could need and still be met, if its offers had this much room.
fn largest_need(need: Need, rooms: [Count]) -> i128 {
  most = rooms.max() else 0
  if need.one_offer or most <= need.setup_loss { return most }
  need.setup_loss + rooms.sum(room => i128(max(room - need.setup_loss, 0)))
}

fn positions_by_part(listings: [Listing]) -> Map<Text, List<Size>> {
  var by_part = Map<Text, List<Size>>()
  for position, listing in listings { by_part.get_or_insert(listing.part, []).push(position) }
  by_part
}

// The need's own part comes first, so that an alternative doesn't win a tie.
fn approved_listings(need: Need, by_part: Map<Text, List<Size>>) -> List<Size> {
  var approved = List<Size>()
  for part in Set.of(need.approved_parts()) {
    if by_part.get(part) is some(found) { approved.extend(found) }
  }

  approved
}

fn open_needs(needs: [Need], listings: [Listing], by_part: Map<Text, List<Size>>) -> List<Open> {
  var opens = List<Open>()
  for position, need in needs {
    // The shelf may leave no more than the setup loss, and then some share of any split could meet
    // the line alone. The search keeps a line whole if it has just one piece beyond its loss.
    setup_loss: Count = min(need.setup_loss, need.pieces - 1)
    approved = approved_listings(need, by_part)
    rooms = approved.map(listing => listings[listing].offer.largest_order())
    options = approved.filter(listing => listings[listing].offer.largest_order() >= need.pieces)
    sources = if need.one_offer or largest_need(need, rooms) < need.pieces {
      copy options
    } else {
      approved.filter(listing => listings[listing].offer.largest_order() > setup_loss)
    }

    Need { part, pieces, one_offer, .. } = need
    opens.push(Open { position, part, pieces, setup_loss, one_offer, options, sources })
  }

  opens
}

// Splits the needs so that no two groups have a listing in common. Those with the fewest options
// come first in a group, which makes the search's first plan a good one.
fn independent_groups(opens: [Open], listings_of: fn(Open) -> List<Size>) -> List<List<Open>> {
  var linked = graph.UnionFind.new(), first_user = Map<Size, Size>()
  for open in opens {
    for listing in listings_of(open) {
      _ = linked.union(first_user.get_or_insert(listing, open.position), open.position)
    }
  }

  labels = linked.labels(opens.size)
  opens
    .sorted_by(open => (open.options.size, -open.pieces))
    .group_by(open => labels[open.position])
    .values()
}

// Works out what could be had for each line that has no portions.
fn shortages_of(needs: [Need], listings: [Listing], portions: [List<Portion>]) -> List<Shortage> {
  claim every short in result { short.line < needs.size and short.need == needs[short.line] }
  claim every line in 0..needs.size {
    result.count(short => short.line == line) == if portions[line].is_empty() { 1 } else { 0 }
  }

  var rooms = listings.map(listing => listing.offer.largest_order())
  for chosen in portions {
    for portion in chosen { rooms[portion.listing] -= portion.pieces }
  }

  by_part = positions_by_part(listings)
  var shortages = List<Shortage>()
  for line, need in needs {
    if not portions[line].is_empty() { continue }
    approved = approved_listings(need, by_part)
    available = largest_need(need, approved.map(listing => rooms[listing]))
    alone = largest_need(need, approved.map(listing => listings[listing].offer.largest_order()))
    shortages.push(Shortage { line, need, available, is_crowded_out: alone >= need.pieces })
  }

  shortages
}

spec fn count_filed(by_listing: Map<Size, List<Share>>, line: Int) -> Int {
  by_listing.values().sum(shares => count_for(shares, line))
}

spec fn pieces_filed(by_listing: Map<Size, List<Share>>, line: Int) -> Int {
  by_listing.values().sum(shares => pieces_for(shares, line))
}

spec fn are_of(shares: [Share], needs: [Need]) -> Bool {
  every share in shares { share.line < needs.size and share.need == needs[share.line] }
}

// Files a line's portions as shares, under their listings.
fn file_shares(
  edit by_listing: Map<Size, List<Share>>,
  needs: [Need],
  line: Size,
  portions: [Portion],
) {
  proved require line < needs.size, every _, shares in by_listing { are_of(shares, needs) }
  claim every _, shares in by_listing { are_of(shares, needs) }
  claim portions.is_empty()
    or is_met(needs[line], portions.size, portions.sum(portion => portion.pieces))
  claim every other: Int {
    count_filed(by_listing, other)
      == count_filed(old by_listing, other) + if other == line { portions.size } else { 0 }
  }

  claim every other: Int {
    pieces_filed(by_listing, other)
      == pieces_filed(old by_listing, other)
        + if other == line { portions.sum(portion => portion.pieces) } else { 0 }
  }

  if portions.is_empty() { return }
  need = needs[line]
  total = portions.sum(portion => portion.pieces)
  extra_offers = portions.size - 1
  if total != need.pieces + extra_offers * need.setup_loss
      or (need.one_offer and extra_offers > 0) {
    panic("the search only chooses portions that meet their line")
  }

  for done, portion in portions {
    invariant every _, shares in by_listing { are_of(shares, needs) }
    invariant every other: Int {
      count_filed(by_listing, other)
        == count_filed(old by_listing, other) + if other == line { done } else { 0 }
    }

    invariant every other: Int {
      pieces_filed(by_listing, other)
        == pieces_filed(old by_listing, other)
          + if other == line { portions[..done].sum(earlier => earlier.pieces) } else { 0 }
    }

    share = Share { line, need, pieces: portion.pieces, total }
    by_listing.get_or_insert(portion.listing, []).push(share)
  }
}

// Buys each need's portions. The plan's claims hold whatever the search chose.
pub fn Plan.of(
  needs: [Need],
  listings: [Listing],
  portions: [List<Portion>],
  search_end: SearchEnd,
) -> Plan {
  proved require have_separate_stock(listings)
  require portions.size == needs.size
  claim result.needs == needs
  claim every purchase in result.purchases { listings.has(purchase.listing) }

  var by_listing = Map<Size, List<Share>>()
  for line in 0..needs.size {
    invariant every _, shares in by_listing { are_of(shares, needs) }
    invariant every other in 0..needs.size {
      if other < line and not portions[other].is_empty() {
        is_met(needs[other], count_filed(by_listing, other), pieces_filed(by_listing, other))
      } else {
        count_filed(by_listing, other) == 0 and pieces_filed(by_listing, other) == 0
      }
    }

    file_shares(edit by_listing, needs, line, portions[line])
  }

  purchases = by_listing.map((listing, shares) => {
    Purchase.of(listings[listing], shares) else panic("the search only chooses offers that fit")
  })

  prove every line: Int {
    offers_used(purchases, line) == count_filed(by_listing, line)
  }

  prove every line: Int {
    pieces_bought(purchases, line) == pieces_filed(by_listing, line)
  }

  shortages = shortages_of(needs, listings, portions)
  Plan { needs: proof_only(needs), purchases, shortages, search_end }
}

fn stopped_on(group: [Open]) -> SearchEnd {
  if group.size == 1 { :stopped_on_one_line } else { :stopped_on_several_lines }
}

// Returns each line's portions.
fn best_portions(
  opens: [Open],
  listings: [Listing],
  now: Moment,
  steps: Size,
  min_saving: MinSaving,
) -> (List<List<Portion>>, SearchEnd) {
  var portions = List<List<Portion>>.filled(opens.size, [])
  var end = SearchEnd.finished
  for group in independent_groups(opens, open => open.options) {
    var search = Search { listings, group, now, steps_left: steps }
    search.run()
    for at, open in group { portions[open.position] = search.best_portions[at] }
    if search.is_cut_short { end = end.combined(stopped_on(group)) }
  }

  for group in independent_groups(opens, open => open.sources) {
    if not group.any(open => open.can_split()) { continue }
    var draft = Draft(listings, group, now, group.map(open => portions[open.position]), min_saving)
    if not draft.split_lines(steps) { end = end.combined(stopped_on(group)) }
    for at, open in group { portions[open.position] = draft.portions[at] }
  }

  (portions, end)
}

// Returns the plan that leaves the fewest lines short, then has the fewest with a share on an
// expired offer, then costs the least with `min_saving` for each extra offer, then has the fewest
// extra offers, then arrives the soonest, and then meets the fewest lines with alternatives. Each
// group's arrival is judged by itself.
//
// `sharing_end` is how the search of the shelf ended, if one led to these needs.
pub fn best(
  needs: [Need],
  listings: [Listing],
  now: Moment,
  steps: Size = steps_per_group,
  min_saving: MinSaving = default_min_saving,
  sharing_end: SearchEnd = :finished,
) -> Plan {
  proved require have_separate_stock(listings)
  claim result.needs == needs
  claim every purchase in result.purchases { listings.has(purchase.listing) }

  opens = open_needs(needs, listings, positions_by_part(listings))
  (portions, search_end) = best_portions(opens, listings, now, steps, min_saving)
  Plan.of(needs, listings, portions, sharing_end.combined(search_end))
}
