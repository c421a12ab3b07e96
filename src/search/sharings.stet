// Shares out the shelf, and plans what's left to buy.
//
// Where lines compete for the shelf, the search for a mix looks for a better sharing than the usual
// one. It only proposes who gets what. shelves.stet makes the picks, and the rest is planned as any
// list is.
part of search

// What the searches of all the groups have in common.
type ShelfSearch {
  shelf: read Shelf,
  listings: [Listing],
  by_part: Map<Text, List<Size>>,
  now: Moment,
  steps: Size,
  min_saving: MinSaving,
}

// Returns the positions of the parts on this shelf that a line could use, were it the only one.
fn usable_parts(need: Need, shelf: Shelf) -> List<Size> {
  var usable = List<Size>()
  for part in need.approved_parts() {
    at = shelf.position(part) else continue
    if shelf.value_at(at) >= need.least_share() { usable.push(at) }
  }

  usable
}

// Returns the lines with their whole needs, and with every source that some sharing could use.
fn ShelfSearch.open_needs(self, needs: [Need], shelf: Shelf) -> List<Open> {
  var opens = open_needs(needs, @listings, @by_part)
  for edit open in opens {
    need = needs[open.position]
    open.shelf_parts = usable_parts(need, shelf)
    if open.shelf_parts.is_empty() { continue }
    open.listings = approved_listings(need, @by_part)
      .filter(listing => @listings[listing].offer.largest_order() >= need.least_share())
  }

  opens
}

// Returns the list that this allocation leads to. A short line's picks are left free for others.
fn ShelfSearch.draft(self, opens: [Open], shelf: Shelf, allocation: Allocation) -> Draft {
  var sourcings = List.filled(opens.size, Sourcing {})
  for pick in allocation.picks {
    part = shelf.position(pick.part) else panic("a pick is from the shelf")
    sourcings[pick.line].from_shelf.push(ShelfPortion { part, pieces: pick.pieces })
  }

  buyers = opens.filter(
    open => sourcings[open.position].from_shelf.sum(taken => taken.pieces) < open.pieces
  )
  rest = open_needs(allocation.rest, @listings, @by_part)
  for at, bought in best_portions(rest, @listings, @now, @steps, @min_saving).0 {
    edit sourcing = sourcings[buyers[at].position]
    if bought.is_empty() { sourcing.from_shelf.clear() } else { sourcing.bought = bought }
  }

  Draft(@listings, opens, @now, sourcings, @min_saving, shelf.values())
}

// Returns true if a line is left wanting a part that another takes from the shelf.
fn is_contested(needs: [Need], picks: [Pick]) -> Bool {
  var takers_of = Map<Text, List<Size>>(), taken = List.filled(needs.size, 0)
  for pick in picks {
    takers_of.get_or_insert(pick.part, []).push(pick.line)
    taken[pick.line] += pick.pieces
  }

  for line, need in needs {
    if taken[line] == need.pieces { continue }
    for part in need.approved_parts() {
      if takers_of.get(part) is some(takers) and takers.any(taker => taker != line) { return true }
    }
  }

  false
}

// Returns true if the line would be short even with all of its sources to itself.
fn Open.is_hopeless(self, listings: [Listing], shelf: Shelf) -> Bool {
  for_sale = @listings.sum(listing => i128(listings[listing].offer.largest_order()))
  for_sale + @shelf_parts.sum(part => i128(shelf.value_at(part))) < @pieces
}

fn Draft.buys_for(self, line: Size) -> Bool { not @sourcings[line].bought.is_empty() }

// Returns false if the search ran out of steps, so that there may be a better sharing.
fn Draft.reshare(edit self, shelf: Shelf, steps: Size) -> Bool {
  mix_steps = mix_steps_per_step * steps
  lines: List<Size> = List
    .filled_by(@group.size, line => Size(line))
    .filter(line => not @group[line].is_hopeless(@listings, shelf))
  @warm_up(
    :sharing,
    lines,
    mix_steps,
    (draft, line) => draft.is_short(line) or draft.buys_for(line),
  )
  @remix_pairs(:sharing, lines, mix_steps, (draft, line) => draft.buys_for(line))

  // The last few fen can take many steps, so they wait until nothing more is at stake.
  @remix(:sharing, lines, mix_steps) and @remix(:sharing_to_the_fen, lines, mix_steps)
}

// Returns the picks for one group's needs, and false if there may be better ones.
fn ShelfSearch.group_picks(self, needs: [Need]) -> (List<Pick>, Bool) {
  usable = needs.flat_map(need => usable_parts(need, @shelf))
  shelf: Shelf = Map.of(usable, at => (@shelf.key_at(at), @shelf.value_at(at)))
  usual = shelves.allocate(shelf, needs)
  if not is_contested(needs, usual.picks) { return (usual.picks, true) }

  opens = @open_needs(needs, shelf)
  var draft = @draft(opens, shelf, usual)
  usual_score = draft.score
  is_complete = draft.reshare(shelf, @steps)
  if draft.score == usual_score { return (usual.picks, is_complete) }

  // Planning the rest afresh may not find the draft's list, so it's that plan which has to be
  // better.
  proposed = shelves.allocate_at_least(shelf, needs, draft.picks(shelf))
  score = @draft(opens, shelf, proposed).score

  // The plan may have more alternatives, since it prefers one that's sooner for its own lines.
  is_reached = Score { ..min(score, usual_score), replaced: 0 } <= draft.score
  (if score < usual_score { proposed.picks } else { usual.picks }, is_complete and is_reached)
}

fn Draft.picks(self, shelf: Shelf) -> List<Pick> {
  var picks = List<Pick>()
  for line, sourcing in @sourcings {
    for portion in sourcing.from_shelf {
      part = shelf.key_at(portion.part)
      picks.push(Pick { line, own_part: @group[line].part, part, pieces: portion.pieces })
    }
  }

  picks
}

// Returns the picks for all of the needs, and false if there may be better ones.
fn ShelfSearch.best_picks(self, needs: [Need]) -> (List<Pick>, Bool) {
  var picks = List<Pick>(), is_best = true
  for group in independent_groups(@open_needs(needs, @shelf), open => open.sources()) {
    // The usual sharing settles its ties by the order of the lines.
    lines = group.map(open => open.position).sorted()
    (chosen, is_complete) = @group_picks(lines.map(line => needs[line]))
    for pick in chosen { picks.push(Pick { ..pick, line: lines[pick.line] }) }
    if not is_complete { is_best = false }
  }

  (picks, is_best)
}

// Returns the sharing of the shelf that gives the best plan, and that plan. The usual sharing wins
// a tie.
pub fn best_with_shelf(
  shelf: Shelf,
  needs: [Need],
  listings: [Listing],
  now: Moment,
  steps: Size = steps_per_group,
  min_saving: MinSaving = default_min_saving,
) -> (Allocation, Plan) {
  proved require have_separate_stock(listings)
  claim result.0.needs == needs and identical(result.0.shelf, shelf)
  claim result.1.needs == result.0.rest
  claim every purchase in result.1.purchases { listings.has(purchase.listing) }

  // **With no shelf, the needs are bought just as they are.**
  claim if shelf.is_empty() { result.0.picks.is_empty() and result.1.needs == needs }

  var allocation = shelves.allocate(shelf, needs), sharing_end = SearchEnd.finished
  if is_contested(needs, allocation.picks) {
    by_part = positions_by_part(listings)
    (picks, is_complete) =
      ShelfSearch { shelf, listings, by_part, now, steps, min_saving }.best_picks(needs)
    allocation = shelves.allocate(shelf, needs, picks)
    if not is_complete { sharing_end = :stopped_on_several_lines }
  }

  plan = best(allocation.rest, listings, now, steps, min_saving, sharing_end)
  (allocation, plan)
}
