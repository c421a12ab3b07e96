// Collects what the distributors offer for a list of parts, and keeps it fresh.
import tasks
import unicode
import ./distributors { Distributor, max_call_time }
import ./offers { Days, Offer }
import ./paces { max_burst_time }
import ./purchases { Listing, have_separate_stock }
import ./replies { Answer }

// After this many batches fail in a row, a distributor is taken to be down for the rest of the run.
const max_failures_in_a_row = 3

// Catching up has to be brief, or the other distributor's offers would expire in their turn.
const catch_up_time = 30s

type Source {
  distributor: Distributor,
  answers: Map<Text, Answer> = Map(),
  answered_at: Map<Text, Moment> = Map(),
  failures_in_a_row: Size = 0,
  last_failure: Text = "",
  // How long it took over the latest refresh.
  round_time: Duration = 0s,
  // How many busy spells it had come out of before that refresh.
  earlier_recoveries: Size = 0,
}

pub type Market { parts: List<Text>, max_days: Days?, sources: List<Source> }
  claim @sources.all_distinct(source => source.distributor.name)

pub fn Market.new(distributors: [Distributor], parts: [Text], max_days: Days?) -> Market {
  proved require distributors.all_distinct(distributor => distributor.name)

  Market { parts, max_days, sources: distributors.map(distributor => Source { distributor }) }
}

fn Source.is_down(self) -> Bool {
  if @distributor.pace.is_owed_a_try() { return false }
  @failures_in_a_row >= max_failures_in_a_row or @distributor.pace.has_been_busy_too_long()
}

fn Source.ask_in_batches(edit self, parts: [Text]) {
  for batch in parts.chunks(@distributor.batch_size) {
    if @is_down() { return }
    answers = @distributor.ask(batch) catch e {
      // If it got no turn just after a failure, that failure is the better explanation.
      if e is not :no_turn or @failures_in_a_row == 0 { @last_failure = "{e}" }
      @failures_in_a_row += 1
      continue
    }

    @failures_in_a_row = 0
    now = Clock.now()
    for at, part in batch {
      @answers[part] = answers[at]
      @answered_at[part] = now
    }
  }
}

fn has_expired_offer(answer: Answer, now: Moment) -> Bool {
  answer.offers.any(offer => offer.is_expired(now))
}

// Returns the parts that have no answer yet, or an offer that has expired.
fn Source.due(self, parts: [Text], now: Moment) -> List<Text> {
  parts.filter(part => {
    answer = @answers.get(part) else return true
    has_expired_offer(answer, now)
  })
}

// Returns the parts whose offers are all live now, but won't be after this long.
fn Source.expiring(self, parts: [Text], now: Moment, wait: Duration) -> List<Text> {
  parts.filter(part => {
    answer = @answers.get(part) else return false
    not has_expired_offer(answer, now) and has_expired_offer(answer, now + wait)
  })
}

// Returns the parts that are due. A call may wait for its turn, so any room in the last batch goes
// to parts that could expire meanwhile.
fn Source.next_round(self, parts: [Text], now: Moment) -> List<Text> {
  due = @due(parts, now)
  room = (-due.size).floor_mod(@distributor.batch_size)
  due + @expiring(parts, now, max_call_time).first_items(room)
}

// Returns true if asking again might bring better answers.
pub fn Market.is_stale(self, now: Moment) -> Bool {
  @sources.any(source => not source.is_down() and not source.due(@parts, now).is_empty())
}

// Returns true if the latest refresh, or the catching up, met a distributor that was busy and has
// recovered, or still may.
pub fn Market.was_held_up(self) -> Bool {
  @sources.any(source => {
    source.distributor.pace.recoveries > source.earlier_recoveries
      or source.distributor.pace.is_owed_a_try()
  })
}

// Asks about the parts that are due. A new answer replaces all of a part's offers, so one that has
// been withdrawn is forgotten. Each distributor has its own rate limit, so neither waits for the
// other.
pub fn Market.refresh(edit self, now: Moment) {
  start = Clock.monotonic()

  // If the wait for a busy distributor was cut off, this round just finishes it. A slow round of
  // the other's is only worth its time if that one recovers.
  is_resuming = @sources.any(source => source.distributor.pace.is_owed_a_try())
  tasks.each(edit @sources, (_, source) => {
    source.earlier_recoveries = source.distributor.pace.recoveries
    if source.distributor.pace.is_owed_a_try() or not is_resuming {
      source.ask_in_batches(source.next_round(@parts, now))
    }

    source.round_time = Clock.monotonic() - start
  })
}

// Returns true if one of the part's offers came with more than `life` left, and has expired by
// `time`.
fn Source.has_lapsed(self, part: Str, time: Moment, life: Duration = 0s) -> Bool {
  answer = @answers.get(part) else return false
  answer.offers.any(
    offer => offer.is_expired(time) and not offer.is_expired(@answered_at[part] + life)
  )
}

fn Source.has_fallen_behind(self, now: Moment, life: Duration = 0s) -> Bool {
  @answers.any((part, _) => @has_lapsed(part, now, life))
}

// A refresh ends with the slower distributor's last answer. This renews the other's offers if any
// have expired by then, along with those that could expire while it does. If the two finished
// within a second of each other, neither counts as slower.
pub fn Market.catch_up(edit self, now: Moment) {
  quickest = @sources.map(source => source.round_time).min() else return
  tasks.each(edit @sources, (_, source) => {
    if source.round_time > quickest + 1s or not source.has_fallen_behind(now) { return }
    parts = source.due(@parts, now) + source.expiring(@parts, now, catch_up_time)
    failures = source.failures_in_a_row
    tasks.limit_waits(catch_up_time, () => source.ask_in_batches(parts))

    // Running out of time fails every batch that's left, which doesn't mean that it's down.
    source.failures_in_a_row = min(source.failures_in_a_row, failures + 1)
  })
}

fn Source.calls_for(self, parts: [Text]) -> Size { parts.size.ceil_div(@distributor.batch_size) }

// Returns true if it can answer for all of these parts in one burst of calls.
fn Source.is_prompt(self, parts: [Text]) -> Bool {
  not @is_down() and @distributor.pace.is_prompt_for(@calls_for(parts))
}

// Returns the parts whose offers have lapsed, or could while a call waits. An offer that was dead
// when it came isn't worth another turn.
fn Source.perishable(self, parts: [Text], now: Moment) -> List<Text> {
  parts.filter(part => @has_lapsed(part, now + max_call_time))
}

// Returns true if a prompt distributor has lost offers that would outlast a burst of calls.
pub fn Market.needs_renewal(self, now: Moment) -> Bool {
  @sources.any(source => source.is_prompt(@parts) and source.has_fallen_behind(now, max_burst_time))
}

// A refresh takes each turn as it comes, so one batch's offers may expire while the next waits.
// This saves up the prompt distributors' turns, and renews all of their offers in one burst.
pub fn Market.renew(edit self, now: Moment) {
  is_prompt = @sources.map(source => source.is_prompt(@parts))
  var wait = 0s
  for at, source in @sources {
    if is_prompt[at] and not source.perishable(@parts, now).is_empty() {
      wait = max(wait, source.distributor.pace.wait_for_turns(source.calls_for(@parts)))
    }
  }

  if tasks.sleep(wait) is not :woke { return }

  // That wait mustn't cost a slow distributor's offers, and its calls mustn't outlast the burst's.
  for at, edit source in @sources {
    if not is_prompt[at] and not source.expiring(@parts, now, wait + max_burst_time).is_empty() {
      source.ask_in_batches(source.perishable(@parts, Clock.now()))
    }
  }

  tasks.each(edit @sources, (at, source) => {
    if is_prompt[at] {
      source.ask_in_batches(source.perishable(@parts, Clock.now()))
    }
  })
}

pub fn Market.has_answers(self) -> Bool { @sources.any(source => not source.answers.is_empty()) }

// The distributor's latest answer for the listing's part has just this offer.
spec fn Source.has_offered(self, listing: Listing) -> Bool {
  listing.seller == @distributor.name
    and @answers.get(listing.part) is some(answer)
    and answer.offers.has(listing.offer)
}

pub spec fn Market.has_offered(self, listing: Listing) -> Bool {
  any source in @sources { source.has_offered(listing) }
}

fn is_too_slow(offer: Offer, max_days: Days?) -> Bool {
  max_days is some(limit) and offer.lead_days > limit
}

// Of a SKU's listings, the first with the lowest rank is used.
fn rank(offer: Offer, max_days: Days?, now: Moment) -> (Bool, Bool) {
  (is_too_slow(offer, max_days), offer.is_expired(now))
}

// Returns one listing for each SKU, and a warning for each offer that's left out.
fn Source.listings(self, max_days: Days?, now: Moment) -> (List<Listing>, List<Text>) {
  claim have_separate_stock(result.0)
  claim every listing in result.0 { @has_offered(listing) }

  seller = @distributor.name
  var by_sku = Map<Text, Listing>(), warnings = List<Text>()
  for part, answer in @answers {
    invariant every sku, listing in by_sku {
      unicode.trim(listing.offer.sku) == sku and @has_offered(listing)
    }

    for flaw in answer.flaws {
      warnings.push("{seller}'s offer for {part} was left out: {flaw}")
    }

    for offer in answer.offers {
      // If a SKU were listed twice, its stock could be spent twice.
      sku: Text = unicode.trim(offer.sku)
      if by_sku.get(sku) is some(earlier) {
        is_better = rank(offer, max_days, now) < rank(earlier.offer, max_days, now)
        loser = if is_better { earlier.part } else { part }
        warnings.push("{seller}'s offer for {loser} was left out: it repeats the SKU {sku}")
        if not is_better { continue }
      }

      by_sku[sku] = Listing { seller, part, offer }
    }
  }

  (by_sku.values(), warnings)
}

fn Market.all_listings(self, max_days: Days?, now: Moment) -> List<Listing> {
  claim have_separate_stock(result)
  claim every listing in result { @has_offered(listing) }

  var listings = List<Listing>()
  for at, source in @sources {
    // The listings so far are from other sellers, so none of them shares this one's stock.
    invariant every listing in listings {
      any earlier in @sources[..at] { listing.seller == earlier.distributor.name }
    }

    listings.append(source.listings(max_days, now).0)
  }

  listings
}

pub fn Market.listings(self, now: Moment) -> List<Listing> {
  claim have_separate_stock(result)
  claim every listing in result { @has_offered(listing) }
  claim if @max_days is some(limit) {
    every listing in result { listing.offer.lead_days <= limit }
  }

  @all_listings(@max_days, now).filter(listing => not is_too_slow(listing.offer, @max_days))
}

// Returns the reasons that there may be better offers than those in `listings`.
pub fn Market.warnings(self, now: Moment) -> List<Text> {
  all_parts = @parts.size.with_noun("part", "parts")
  var warnings = List<Text>()
  for source in @sources {
    seller = source.distributor.name
    unanswered = @parts.size - source.answers.size
    if unanswered > 0 {
      warnings.push(
        "{seller} gave no answer for {unanswered} of {all_parts}: {source.last_failure}"
      )
    }

    expired = source.answers.count((_, answer) => has_expired_offer(answer, now))
    if expired > 0 {
      reason = if source.failures_in_a_row > 0 { ": {source.last_failure}" } else { "" }
      warnings.push(
        "{seller} has expired offers for {expired} of {all_parts}, and refreshing didn't help{reason}"
      )
    }

    warnings.append(source.listings(@max_days, now).1)
  }

  // This counts the listings that would be in use if there were no limit.
  slow = @all_listings(none, now).count(listing => is_too_slow(listing.offer, @max_days))
  if slow > 0 {
    warnings.push("--max-days ruled out {slow.with_noun("offer", "offers")}")
  }

  warnings
}
