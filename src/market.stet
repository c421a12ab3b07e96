// Collects what the distributors offer for a list of parts. rounds.stet keeps it fresh.
part rounds

import tasks
import unicode
import ./distributors { Distributor, max_call_time }
import ./offers { Days, Offer }
import ./paces { max_burst_time }
import ./purchases { Listing, have_separate_stock }
import ./replies { Answer }

// After this many batches fail in a row, a distributor is taken to be down for the rest of the run.
const max_failures_in_a_row = 3

data DatedAnswer { answer: Answer, received_at: Moment }

// An answer is stale once any of its offers has expired.
fn DatedAnswer.is_stale(self, time: Moment) -> Bool {
  @answer.offers.any(offer => offer.is_expired(time))
}

// An offer is lost if it came with more than `life` left, and has expired by `time`. So one that
// was dead when it came makes its answer stale, but isn't lost.
fn DatedAnswer.has_lost_offer(self, time: Moment, life: Duration = 0s) -> Bool {
  @answer.offers.any(offer => offer.is_expired(time) and not offer.is_expired(@received_at + life))
}

// A distributor, and its latest answer for each part.
type Feed {
  distributor: Distributor,
  answers: Map<Text, DatedAnswer> = Map(),
  failures_in_a_row: Size = 0,
  last_failure: Text = "",
  // How long it took over the latest refresh.
  round_time: Duration = 0s,
  // How many busy spells it had come out of before that refresh.
  earlier_recoveries: Size = 0,
}

pub type Market { parts: List<Text>, max_days: Days?, feeds: List<Feed> }
  claim @feeds.all_distinct(feed => feed.distributor.name)

pub fn Market.new(distributors: [Distributor], parts: [Text], max_days: Days?) -> Market {
  proved require distributors.all_distinct(distributor => distributor.name)

  Market { parts, max_days, feeds: distributors.map(distributor => Feed { distributor }) }
}

fn Feed.is_owed_a_try(self) -> Bool { @distributor.pace.is_owed_a_try() }

fn Feed.is_down(self) -> Bool {
  if @is_owed_a_try() { return false }
  @failures_in_a_row >= max_failures_in_a_row or @distributor.pace.has_been_busy_too_long()
}

// A new answer replaces all of a part's offers, so one that has been withdrawn is forgotten.
fn Feed.ask_in_batches(edit self, parts: [Text]) {
  for batch in parts.chunks(@distributor.batch_size) {
    if @is_down() { return }
    answers = @distributor.ask(batch) catch e {
      // If it got no turn just after a failure, that failure is the better explanation.
      if e is not :no_turn or @failures_in_a_row == 0 { @last_failure = "{e}" }
      @failures_in_a_row += 1
      continue
    }

    @failures_in_a_row = 0
    received_at = Clock.now()
    for at, part in batch {
      @answers[part] = DatedAnswer { answer: answers[at], received_at }
    }
  }
}

// Returns the parts whose answers are stale, or haven't come yet.
fn Feed.stale_parts(self, parts: [Text], now: Moment) -> List<Text> {
  parts.filter(part => @answers.get(part)?.is_stale(now) else true)
}

// Returns the parts whose answers aren't stale now, but will be after this long.
fn Feed.parts_going_stale(self, parts: [Text], now: Moment, wait: Duration) -> List<Text> {
  parts.filter(part => {
    dated = @answers.get(part) else return false
    not dated.is_stale(now) and dated.is_stale(now + wait)
  })
}

fn Feed.has_lost_offer(self, time: Moment, life: Duration = 0s) -> Bool {
  @answers.any((_, dated) => dated.has_lost_offer(time, life))
}

pub fn Market.has_answers(self) -> Bool { @feeds.any(feed => not feed.answers.is_empty()) }

// The distributor's latest answer for the listing's part has just this offer.
spec fn Feed.has_offered(self, listing: Listing) -> Bool {
  listing.seller == @distributor.name
    and @answers.get(listing.part) is some(dated)
    and dated.answer.offers.has(listing.offer)
}

pub spec fn Market.has_offered(self, listing: Listing) -> Bool {
  any feed in @feeds { feed.has_offered(listing) }
}

fn is_too_slow(offer: Offer, max_days: Days?) -> Bool {
  max_days is some(limit) and offer.lead_days > limit
}

// Of a SKU's listings, the first with the lowest rank is used.
fn rank(offer: Offer, max_days: Days?, now: Moment) -> (Bool, Bool) {
  (is_too_slow(offer, max_days), offer.is_expired(now))
}

// Returns one listing for each SKU, and a warning for each offer that's left out.
fn Feed.listings(self, max_days: Days?, now: Moment) -> (List<Listing>, List<Text>) {
  claim have_separate_stock(result.0)
  claim every listing in result.0 { @has_offered(listing) }

  seller = @distributor.name
  var by_sku = Map<Text, Listing>(), warnings = List<Text>()
  for part, dated in @answers {
    invariant every sku, listing in by_sku {
      unicode.trim(listing.offer.sku) == sku and @has_offered(listing)
    }

    for flaw in dated.answer.flaws {
      warnings.push("{seller}'s offer for {part} was left out: {flaw}")
    }

    for offer in dated.answer.offers {
      // If a SKU were listed twice, its stock could be spent twice.
      sku: Text = unicode.trim(offer.sku)
      if by_sku.get(sku) is some(earlier) {
        is_better = rank(offer, max_days, now) < rank(earlier.offer, max_days, now)
        loser = if is_better { earlier.part } else { part }
        warnings.push("{seller}'s offer for {loser} was left out: it repeats the SKU {sku}")
        if not is_better { continue }
      }

      by_sku[sku] = Listing { seller, part, offer }
    }
  }

  (by_sku.values(), warnings)
}

fn Market.all_listings(self, max_days: Days?, now: Moment) -> List<Listing> {
  claim have_separate_stock(result)
  claim every listing in result { @has_offered(listing) }

  var listings = List<Listing>()
  for at, feed in @feeds {
    // The listings so far are from other sellers, so none of them shares this one's stock.
    invariant every listing in listings {
      any earlier in @feeds[..at] { listing.seller == earlier.distributor.name }
    }

    listings.append(feed.listings(max_days, now).0)
  }

  listings
}

pub fn Market.listings(self, now: Moment) -> List<Listing> {
  claim have_separate_stock(result)
  claim every listing in result { @has_offered(listing) }
  claim if @max_days is some(limit) {
    every listing in result { listing.offer.lead_days <= limit }
  }

  @all_listings(@max_days, now).filter(listing => not is_too_slow(listing.offer, @max_days))
}

// Returns the reasons that there may be better offers than those in `listings`.
pub fn Market.warnings(self, now: Moment) -> List<Text> {
  all_parts = @parts.size.with_noun("part", "parts")
  var warnings = List<Text>()
  for feed in @feeds {
    seller = feed.distributor.name
    unanswered = @parts.size - feed.answers.size
    if unanswered > 0 {
      warnings.push("{seller} gave no answer for {unanswered} of {all_parts}: {feed.last_failure}")
    }

    expired = feed.answers.count((_, dated) => dated.is_stale(now))
    if expired > 0 {
      reason = if feed.failures_in_a_row > 0 { ": {feed.last_failure}" } else { "" }
      warnings.push(
        "{seller} has expired offers for {expired} of {all_parts}, and refreshing didn't help{reason}"
      )
    }

    warnings.append(feed.listings(@max_days, now).1)
  }

  // This counts the listings that would be in use if there were no limit.
  slow = @all_listings(none, now).count(listing => is_too_slow(listing.offer, @max_days))
  if slow > 0 {
    warnings.push("--max-days ruled out {slow.with_noun("offer", "offers")}")
  }

  warnings
}
