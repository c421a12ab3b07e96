// A branch-and-bound search for the best mix of offers for some of a draft's lines, while the
// others stay as they are.
//
// A branch says which offers a line has to use or mustn't, and limits each order to a span. Its
// bound is the cheapest flow of pieces at the spans' bounds. Wherever that flow is too hopeful, the
// branch is divided. So the work depends on how close the prices are, and not on the number of
// pieces.
//
// A part on the shelf is a supply too. It's free, and doesn't count as an offer.
part of search

// What the search is for.
//
// - `fewest_extra_offers`: lists of whole lines are tried before any is split, so a better list
//   has an extra offer. A better sharing needn't have one.
// - `defers_loss`: the shelf may leave less to buy than the setup loss, so none is set aside until
//   a line has a second offer.
// - `counts_rounding`: it looks for lists that are only better by how their orders are rounded.
table Goal           | fewest_extra_offers: Size | defers_loss: Bool | counts_rounding: Bool {
  split              | 1                         | false             | false
  sharing            | 0                         | true              | false
  sharing_to_the_fen | 0                         | true              | true
}

// Whether a line has a share of an offer.
type Use = undecided | used | barred

// How to divide a branch: on the use of a link, or on the order that a supply's pieces need.
type Question = link(Size) | order(supply: Size, pieces: Count)

// `question` is none if the branch's flow is as good as its bound.
data Mix { uses: List<Use>, spans: List<Span>, bound: Score, question: Question? }

// A source, and the pieces that the other lines order from it.
data Supply { source: Source, ordered: Count = 0 }

// Returns none for a part on the shelf.
fn Supply.listing(self, draft: Draft) -> read Listing? {
  :listing(at) = @source else return none
  draft.listings[at]
}

// What one line has of the links that are used, or that carry pieces.
data Usage { offers: Size = 0, is_expired: Bool = false, is_replaced: Bool = false }

type Mixer {
  goal: Goal,
  // The positions of its lines in the draft. Links number them from 0.
  lines: List<Size>,
  supplies: List<Supply>,
  links: List<Link>,
  flow: Flow,
  // The score of the other lines, less what they pay for these supplies.
  others: Score,
  // The lines that are left short in the branches that it's trying now.
  short: List<Size> = [],
  // The steps that it has taken, apart from its flow's.
  steps: Int = 0,
}

// Returns the mixer, and the whole span of each of its supplies.
fn Draft.mixer(edit self, goal: Goal, lines: [Size], steps: Int) -> (Mixer, List<Span>) {
  undo = lines.map(line => (line, @make_short(line)))
  var others = Score { ..@score, short: @score.short - lines.size }
  var wanted = Map<Source, Count>(), links = List<Link>()
  for at, line in lines {
    for source in @group[line].sources() {
      // No source has more pieces than this limit.
      edit pieces = wanted.get_or_insert(source, 0)
      pieces = min(pieces + @group[line].pieces, money.max_count)
      links.push(Link { line: at, supply: wanted.position(source) else panic("it was just added") })
    }
  }

  var supplies = List<Supply>(), spans = List<Span>()
  for source, pieces in wanted {
    match source {
      :listing(listing) => {
        offer = @listings[listing].offer
        load = @load(listing)
        useful = min(load.pieces + pieces, offer.stock)
        others.cost -= load.cost
        supplies.push(Supply { source, ordered: load.pieces })
        spans.push(
          Span.of(offer, load.pieces, offer.stock, useful) else panic("the other lines fit")
        )
      }
      :shelf(part) => {
        supplies.push(Supply { source })
        spans.push(Span.free(min(pieces, @shelf_left[part])))
      }
    }
  }

  if not @place_all(undo) { panic("the lines fit where they were") }
  flow = Flow(links, lines.size, supplies.size, steps)
  (Mixer { goal, lines, supplies, links, flow, others }, spans)
}

fn Mixer.open_at(self, draft: Draft, link: Size) -> read Open {
  draft.group[@lines[@links[link].line]]
}

fn Mixer.supply_at(self, link: Size) -> Supply { @supplies[@links[link].supply] }

// Returns the setup loss that's set aside on each used link of each line.
fn Mixer.losses(self, draft: Draft, uses: [Use]) -> List<Count> {
  var losses = @lines.map(line => draft.group[line].setup_loss)
  if not @goal.defers_loss { return losses }
  var offers = List.filled(@lines.size, 0)
  for at, link in @links {
    if uses[at] is :used { offers[link.line] += 1 }
  }

  for line, count in offers {
    if count < 2 { losses[line] = 0 }
  }

  losses
}

// Finds the cheapest flow, and returns each supply's load, or none if the lines can't all be met.
// A link that's used takes the setup loss and one piece, on top of what it carries.
fn Mixer.send(edit self, draft: Draft, uses: [Use], spans: [Span]) -> List<Int>? {
  var loads = @supplies.map(supply => Int(supply.ordered))
  losses = @losses(draft, uses)
  var wanted = List.filled_by(@lines.size, at => draft.group[@lines[at]].pieces - losses[at])
  for line in @short { wanted[line] = 0 }
  for at, link in @links {
    if uses[at] is not :used { continue }
    loads[link.supply] += losses[link.line] + 1
    wanted[link.line] -= 1
    if wanted[link.line] < 0 or loads[link.supply] > spans[link.supply].capacity { return none }
  }

  @flow.restart(wanted, uses.map(use => use is not :barred))
  for at, span in spans { loads[at] += @flow.fill(at, span.included - loads[at]) }
  for at in List.filled_by(spans.size, at => at).sorted_by(at => spans[at].slope) {
    loads[at] += @flow.fill(at, spans[at].capacity - loads[at])
  }

  if @flow.unmet > 0 { none } else { loads }
}

// Returns the score of a list that has just the used links, and whose orders have this exact cost.
fn Mixer.score(self, draft: Draft, uses: [Use], exact_cost: i128) -> Score {
  var score = Score { ..@others, short: @others.short + @short.size }
  var usages = List.filled(@lines.size, Usage {})
  for at, link in @links {
    if uses[at] is not :used { continue }
    listing = @supply_at(at).listing(draft) else continue
    edit usage = usages[link.line]
    usage.offers += 1
    if listing.offer.is_expired(draft.now) { usage.is_expired = true }
    if listing.part != @open_at(draft, at).part { usage.is_replaced = true }
    score.days = max(score.days, listing.offer.lead_days)
  }

  extra_offers = max(@goal.fewest_extra_offers, usages.sum(usage => max(usage.offers - 1, 0)))
  score.on_expired_offers += usages.count(usage => usage.is_expired)
  score.cost += money.to_fen(exact_cost) + draft.split_penalty(extra_offers)
  score.extra_offers += extra_offers
  score.replaced += usages.count(usage => usage.is_replaced)
  score
}

// Offers the draft the list that the latest flow describes. Its setup losses may not fit.
fn Mixer.propose(self, edit draft: Draft, uses: [Use]) {
  var changes = @lines.map(line => (line, Sourcing {}))
  var losses = @losses(draft, uses)
  for at, link in @links {
    net = @flow.carried[at] + if uses[at] is :used { 1 } else { 0 }
    if net == 0 { continue }
    open = @open_at(draft, at)
    edit sourcing = changes[link.line].1
    if open.one_offer and not sourcing.is_empty() { return }
    match @supply_at(at).source {
      :listing(listing) => {
        // Each offer after a line's first takes the whole setup loss.
        loss = replace(edit losses[link.line], open.setup_loss)
        sourcing.bought.push(Portion { listing, pieces: net + loss })
      }
      :shelf(part) => sourcing.from_shelf.push(ShelfPortion { part, pieces: net })
    }
  }

  _ = draft.try_move(changes)
}

// Using the shelf commits a line to nothing, unless it's a `one_offer` line.
fn Mixer.is_choice(self, draft: Draft, link: Size) -> Bool {
  @supply_at(link).source is :listing(_) or @open_at(draft, link).one_offer
}

// Returns the undecided link whose pieces the bound makes too little of, and what deciding it may
// add to the cost.
fn Mixer.doubtful_link(self, draft: Draft, uses: [Use], spans: [Span]) -> (Size, i128)? {
  var offers = List.filled(@lines.size, 0)
  for at, link in @links {
    if (uses[at] is :used or @flow.carried[at] > 0) and @is_choice(draft, at) {
      offers[link.line] += 1
    }
  }

  var most: (i128, Int, Size)? = none
  for at, link in @links {
    if uses[at] is not :undecided or @flow.carried[at] == 0 or not @is_choice(draft, at) {
      continue
    }

    open = @open_at(draft, at)
    is_split = offers[link.line] > 1
    is_expired =
      @supply_at(at).listing(draft) is some(listing) and listing.offer.is_expired(draft.now)
    gap = if is_expired or (is_split and open.one_offer) {
      i128.max_value()
    } else {
      penalty = draft.split_penalty(if is_split { 1 } else { 0 })
      penalty * money.millionths_per_fen + spans[link.supply].slope * open.setup_loss
    }

    doubt = (gap, @flow.carried[at], at)
    most = max(most else doubt, doubt)
  }

  most.map(((gap, _, at)) => (at, gap))
}

// Asks about an order whose rounding isn't in the bound yet, starting with the least settled.
fn rounding_question(spans: [Span], loads: [Int]) -> Question? {
  supply = try List
    .filled_by(spans.size, at => at)
    .filter(at => not spans[at].is_settled() and money.rounding(spans[at].bound(loads[at])) > 0)
    .max_by(at => loads[at] - spans[at].included)
  :order(supply, max(loads[supply], spans[supply].included + 1))
}

// Works out a branch's bound and how to divide it, and offers its flow to the draft. Returns none
// if the branch has no list that's better than the draft.
fn Mixer.explore(
  edit self,
  edit draft: Draft,
  take uses: List<Use>,
  take spans: List<Span>,
) -> Mix? {
  @steps += @links.size
  loads = try @send(draft, uses, spans)
  var exact_cost: i128 = 0, rounding: i128 = 0
  for at, span in spans {
    exact_cost += span.bound(loads[at])
    if @goal.counts_rounding and span.is_settled() { rounding += money.rounding(span.least_cost) }
  }

  bound = @score(draft, uses, exact_cost + rounding)
  if bound >= draft.score { return none }

  var question: Question? = none, widest: i128 = 0, all_gaps: i128 = 0
  for at, supply in @supplies {
    if loads[at] == 0 { continue }
    offer = supply.listing(draft)?.offer else continue
    @steps += offer.prices.size
    order = offer.cheapest_order(loads[at]) else panic("a load is within its span")
    gap = order.exact_cost() - spans[at].bound(loads[at])
    all_gaps += gap
    if gap > widest { (question, widest) = (some(:order(at, loads[at])), gap) }
  }

  if @score(draft, uses, exact_cost + all_gaps) < draft.score { @propose(edit draft, uses) }

  // While a branch may meet more lines, or more on live offers, its cost can't rule it out.
  may_meet_more =
    (bound.short, bound.on_expired_offers) < (draft.score.short, draft.score.on_expired_offers)
  if @doubtful_link(draft, uses, spans) is some((link, gap)) and (may_meet_more or gap >= widest) {
    question = :link(link)
  }

  if question is none and @goal.counts_rounding { question = rounding_question(spans, loads) }
  Mix { uses, spans, bound, question }
}

// Returns the branches that this one divides into, best last.
fn Mixer.divide(edit self, edit draft: Draft, mix: Mix) -> List<Mix> {
  var mixes = List<Mix>()
  match mix.question else return [] {
    :link(link) => for use in [Use.barred, Use.used] {
      var uses = copy mix.uses
      if use is :used and @open_at(draft, link).one_offer {
        for at, other in @links {
          if other.line == @links[link].line { uses[at] = :barred }
        }
      }

      uses[link] = use
      if @explore(edit draft, uses, mix.spans) is some(part) { mixes.push(part) }
    }
    :order(supply, pieces) => {
      offer = @supplies[supply].listing(draft)?.offer else panic("the shelf takes no orders")
      for span in mix.spans[supply].divide(offer, pieces) {
        var spans = copy mix.spans
        spans[supply] = span
        if @explore(edit draft, mix.uses, spans) is some(part) { mixes.push(part) }
      }
    }
  }

  mixes.sort_by(part => part.bound)
  mixes.reverse()
  mixes
}

fn Mixer.is_out_of_steps(self) -> Bool { @steps + @flow.steps > @flow.max_steps }

// Gives these lines their best mix of offers, and returns false if the steps ran out first.
fn Draft.remix(edit self, goal: Goal, lines: [Size], steps: Int) -> Bool {
  (fresh, spans) = @mixer(goal, lines, steps)
  var mixer = fresh

  // Each set of lines to leave short is tried, with the smaller sets first.
  var sets = Deque<List<Size>>()
  sets.push_back([])
  while sets.pop_front() is some(short) and mixer.others.short + short.size <= @score.short {
    mixer.short = short
    var untried = List<Mix>()
    undecided = List.filled(mixer.links.size, Use.undecided)
    if mixer.explore(edit self, undecided, spans) is some(mix) { untried.push(mix) }
    while untried.pop() is some(mix) {
      if mix.bound >= @score { continue }
      if mixer.is_out_of_steps() { return false }
      untried.append(mixer.divide(edit self, mix))
    }

    // A flow that ran out of steps may have ruled out a good branch.
    if mixer.is_out_of_steps() { return false }
    if mixer.others.short + short.size == @score.short { continue }
    for line in (short.last() else -1) + 1..lines.size {
      mixer.steps += lines.size
      if mixer.is_out_of_steps() { return false }
      sets.push_back(short + [line])
    }
  }

  true
}

// A step of the search for a mix looks at one link, which is far less work than settling a line.
const mix_steps_per_step = 10

// A search of one or two of a group's lines gets the group's steps divided by this.
const small_searches_per_group = 500

// Remixes each of these lines with one line after another that holds stock it could use, until it
// no longer needs that, or the group's small searches are used up.
fn Draft.remix_pairs(
  edit self,
  goal: Goal,
  lines: [Size],
  steps: Int,
  needs_help: fn(Draft, Size) -> Bool,
) {
  var holders_of = Map<Source, List<Size>>(), pairs_left = small_searches_per_group
  for line, sourcing in @sourcings {
    for portion in sourcing.bought {
      holders_of.get_or_insert(:listing(portion.listing), []).push(line)
    }

    for portion in sourcing.from_shelf {
      holders_of.get_or_insert(:shelf(portion.part), []).push(line)
    }
  }

  for line in lines {
    for source in @group[line].sources() {
      holders = holders_of.get(source) else continue
      for holder in holders {
        if pairs_left == 0 { return }
        if not needs_help(self, line) or holder == line { break }
        pairs_left -= 1
        _ = @remix(goal, [holder, line], steps / small_searches_per_group)
      }
    }
  }
}

// Gives the search of a whole group a good list to beat, or to fall back on. Each line that may
// gain is remixed alone, and then each that's still short is remixed with others.
fn Draft.warm_up(
  edit self,
  goal: Goal,
  lines: [Size],
  steps: Int,
  may_gain: fn(Draft, Size) -> Bool,
) {
  for line in lines {
    if may_gain(self, line) { _ = @remix(goal, [line], steps / small_searches_per_group) }
  }

  @remix_pairs(goal, lines, steps, (draft, line) => draft.is_short(line))
}
