// Chooses the offers for each need. Nothing here is proved to choose well, and plans.stet checks
// whatever it proposes.
//
// Most needs can be settled alone. But where two approve the same part, one may take the stock that
// the other needs, or both may fit on one reel. Such needs form a group, and are settled together.
// search/wholes.stet keeps each line whole, and search/splits.stet then splits a line only where
// that gives a better list. Before either, search/sharings.stet decides who gets the shelf.
part search/mixes, search/moves, search/sharings, search/splits, search/wholes

import graph
import sorted { SortedMap }
import ./money { Count, Fen, PositiveCount }
import ./offers { Days, Offer }
import ./parts { Need }
import ./plans { Plan, Portion, SearchEnd }
import ./purchases { Listing, have_separate_stock }
import ./search/flows { Flow, Link }
import ./search/knapsack
import ./search/spans { Span }
import ./shelves { Allocation, Pick, Shelf }
import ./stocks { approved_listings, largest_need, positions_by_part }

// The search is exponential, so a large group gets the best plan that this many steps find.
const steps_per_group = 200_000

// What a split has to save for each offer after a line's first, in yuan.
pub type MinSaving = Int where 0 <= it <= max_min_saving
pub const max_min_saving = 1_000_000
pub const default_min_saving = 10

// A lower score is better, and an earlier field outweighs all the later ones. No field falls when
// another need is settled, which is what lets the search give up on a branch.
data Score {
  short: Size = 0,
  on_expired_offers: Size = 0,
  // This includes the saving that each extra offer has to make.
  cost: Fen = 0,
  extra_offers: Size = 0,
  days: Days = 0,
  replaced: Size = 0,
}

Score is Ordered

// Where pieces come from: the listing, or the part on the shelf, at this position.
type Source = listing(Size) | shelf(Size)

// A need, with its position in the parts list.
data Open {
  position: Size,
  part: Text,
  pieces: PositiveCount,
  setup_loss: Count,
  one_offer: Bool,
  // The positions of the listings that could meet it whole.
  options: List<Size>,
  // The positions of the listings, and of the parts on the shelf, that could supply any of it.
  listings: List<Size>,
  shelf_parts: List<Size> = [],
}

fn Open.sources(self) -> List<Source> {
  var sources = @listings.map(listing => Source.listing(listing))
  for part in @shelf_parts { sources.push(:shelf(part)) }
  sources
}

// The position of the listing that meets a need, or none if it's left short.
type Choice = Size?

// The pieces that a line takes of the part at this position on the shelf.
data ShelfPortion { part: Size, pieces: PositiveCount }

// Where a line gets its pieces. A short line gets none.
data Sourcing { bought: List<Portion> = [], from_shelf: List<ShelfPortion> = [] }

fn Sourcing.is_empty(self) -> Bool { @bought.is_empty() and @from_shelf.is_empty() }

fn Open.whole(self, choice: Choice) -> Sourcing {
  listing = choice else return Sourcing {}
  Sourcing { bought: [Portion { listing, pieces: @pieces }] }
}

// What a search has put on one listing so far.
data Load { pieces: Count = 0, cost: Fen = 0 }

// Returns none if the offer can't cover this many pieces.
fn Load.of(offer: Offer, pieces: Int) -> Load? {
  if pieces == 0 { return Load {} }
  total = try Count.of(pieces)
  order = try offer.cheapest_order(total)
  Load { pieces: total, cost: order.cost() }
}

fn open_needs(needs: [Need], listings: [Listing], by_part: Map<Text, List<Size>>) -> List<Open> {
  var opens = List<Open>()
  for position, need in needs {
    // The shelf may leave no more than the setup loss, and then some share of any split could meet
    // the line alone. The search keeps a line whole if it has just one piece beyond its loss.
    setup_loss: Count = min(need.setup_loss, need.pieces - 1)
    approved = approved_listings(need, by_part)
    rooms = approved.map(listing => listings[listing].offer.largest_order())
    options = approved.filter(listing => listings[listing].offer.largest_order() >= need.pieces)
    usable = if need.one_offer or largest_need(need, rooms) < need.pieces {
      copy options
    } else {
      approved.filter(listing => listings[listing].offer.largest_order() > setup_loss)
    }

    Need { part, pieces, one_offer, .. } = need
    opens.push(Open { position, part, pieces, setup_loss, one_offer, options, listings: usable })
  }

  opens
}

// Splits the needs so that no two groups have a source in common. Those with the fewest options
// come first in a group, which makes the search's first plan a good one.
fn independent_groups<S: Key + Plain>(
  opens: [Open],
  sources_of: fn(Open) -> List<S>,
) -> List<List<Open>> {
  var linked = graph.UnionFind.new(), first_user = Map<S, Size>()
  for open in opens {
    for source in sources_of(open) {
      _ = linked.union(first_user.get_or_insert(source, open.position), open.position)
    }
  }

  labels = linked.labels(opens.size)
  positions = List
    .filled_by(opens.size, at => at)
    .sorted_by(at => (opens[at].options.size, -opens[at].pieces))
  positions.group_by(at => labels[at]).map((_, group) => group.map(at => opens[at]))
}

fn stopped_on(group: [Open]) -> SearchEnd {
  if group.size == 1 { :stopped_on_one_line } else { :stopped_on_several_lines }
}

// Returns each line's portions.
fn best_portions(
  opens: [Open],
  listings: [Listing],
  now: Moment,
  steps: Size,
  min_saving: MinSaving,
) -> (List<List<Portion>>, SearchEnd) {
  var portions = List<List<Portion>>.filled(opens.size, [])
  var end = SearchEnd.finished
  for group in independent_groups(opens, open => open.options) {
    var search = WholeSearch { listings, group, now, steps_left: steps }
    search.run()
    for at, open in group { portions[open.position] = search.best_sourcings[at].bought }
    if search.is_cut_short { end = end.combined(stopped_on(group)) }
  }

  for group in independent_groups(opens, open => open.listings) {
    if not group.any(open => open.can_split()) { continue }
    sourcings = group.map(open => Sourcing { bought: portions[open.position] })
    var draft = Draft(listings, group, now, sourcings, min_saving)
    if not draft.split_lines(steps) { end = end.combined(stopped_on(group)) }
    for at, open in group { portions[open.position] = draft.sourcings[at].bought }
  }

  (portions, end)
}

// Returns the plan that leaves the fewest lines short, then has the fewest with a share on an
// expired offer, then costs the least with `min_saving` for each extra offer, then has the fewest
// extra offers, then arrives the soonest, and then meets the fewest lines with alternatives. Each
// group's arrival is judged by itself.
//
// `sharing_end` is how the search of the shelf ended, if one led to these needs.
pub fn best(
  needs: [Need],
  listings: [Listing],
  now: Moment,
  steps: Size = steps_per_group,
  min_saving: MinSaving = default_min_saving,
  sharing_end: SearchEnd = :finished,
) -> Plan {
  proved require have_separate_stock(listings)
  claim result.needs == needs
  claim every purchase in result.purchases { listings.has(purchase.listing) }

  opens = open_needs(needs, listings, positions_by_part(listings))
  (portions, search_end) = best_portions(opens, listings, now, steps, min_saving)
  Plan.of(needs, listings, portions, sharing_end.combined(search_end))
}
