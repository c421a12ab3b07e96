// Decides what to ask the distributors, and when to stop. A run has up to three kinds of round.
//
// 1. The first asks about every part.
// 2. A refresh asks again about the stale ones, taking each turn under the rate limit as it comes.
//    After the last, the quicker distributor catches up on what it lost while the other was
//    awaited.
// 3. A renewal follows if a prompt distributor has lost offers even so, as when one batch's expire
//    while the next waits. It saves up its turns, and asks for them all in one burst.
part of market

// Refreshes and renewals are each numbered from 1.
pub type Round = first | refresh(number: Size) | renewal(number: Size)

// Offers may expire faster than the rate limit lets them be replaced, so the rounds have to end.
const max_refreshes = 3
const max_renewals = 5

// Offers expire while a busy distributor is awaited, so a last refresh that's held up is done
// again.
const max_extra_refreshes = 4

// Catching up has to be brief, or the other distributor's offers would expire in their turn.
const catch_up_time = 30s

pub fn Market.run_round(edit self, round: Round) {
  match round {
    :first => @refresh(Clock.now())
    :refresh(number) => {
      @refresh(Clock.now())
      if number >= max_refreshes { @catch_up(Clock.now()) }
    }
    :renewal(_) => @renew(Clock.now())
  }
}

// Returns none if the asking is over.
pub fn Market.round_after(self, round: Round, now: Moment) -> Round? {
  candidates: List<Round> = match round {
    :first => [:refresh(1), :renewal(1)]
    :refresh(number) => [:refresh(number + 1), :renewal(1)]
    :renewal(number) => [:renewal(number + 1)]
  }

  candidates.first_where(next => @should_run(next, now))
}

fn Market.should_run(self, round: Round, now: Moment) -> Bool {
  match round {
    :first => true
    :refresh(number) =>
      number <= @refresh_limit() and @feeds.any(feed => feed.needs_refresh(@parts, now))
    :renewal(number) =>
      number <= max_renewals and @feeds.any(feed => feed.needs_renewal(@parts, now))
  }
}

// ## A refresh

fn Feed.needs_refresh(self, parts: [Text], now: Moment) -> Bool {
  not @is_down() and not @stale_parts(parts, now).is_empty()
}

// Returns true if it was busy in the latest round and has recovered, or still may.
fn Feed.was_held_up(self) -> Bool {
  @distributor.pace.recoveries > @earlier_recoveries or @is_owed_a_try()
}

fn Market.refresh_limit(self) -> Int {
  max_refreshes + if @feeds.any(feed => feed.was_held_up()) { max_extra_refreshes } else { 0 }
}

// A call may wait for its turn, so any room in the last batch goes to parts that could go stale
// meanwhile.
fn Feed.parts_to_refresh(self, parts: [Text], now: Moment) -> List<Text> {
  stale = @stale_parts(parts, now)
  room = (-stale.size).floor_mod(@distributor.batch_size)
  stale + @parts_going_stale(parts, now, max_call_time).first_items(room)
}

// Each distributor has its own rate limit, so neither waits for the other.
fn Market.refresh(edit self, now: Moment) {
  start = Clock.monotonic()

  // If the wait for a busy distributor was cut off, this round just finishes it. A slow round of
  // the other's is only worth its time if that one recovers.
  is_resuming = @feeds.any(feed => feed.is_owed_a_try())
  tasks.each(edit @feeds, (_, feed) => {
    feed.earlier_recoveries = feed.distributor.pace.recoveries
    if feed.is_owed_a_try() or not is_resuming {
      feed.ask_in_batches(feed.parts_to_refresh(@parts, now))
    }

    feed.round_time = Clock.monotonic() - start
  })
}

// A refresh ends with the slower distributor's last answer. If the other has lost an offer by then,
// it's asked about its stale parts, and those that could go stale meanwhile. If the two finished
// within a second of each other, neither counts as slower.
fn Market.catch_up(edit self, now: Moment) {
  quickest = @feeds.map(feed => feed.round_time).min() else return
  tasks.each(edit @feeds, (_, feed) => {
    if feed.round_time > quickest + 1s or not feed.has_lost_offer(now) { return }
    parts = feed.stale_parts(@parts, now) + feed.parts_going_stale(@parts, now, catch_up_time)
    failures = feed.failures_in_a_row
    tasks.limit_waits(catch_up_time, () => feed.ask_in_batches(parts))

    // Running out of time fails every batch that's left, which doesn't mean that it's down.
    feed.failures_in_a_row = min(feed.failures_in_a_row, failures + 1)
  })
}

// ## A renewal

fn Feed.calls_for(self, parts: [Text]) -> Size { parts.size.ceil_div(@distributor.batch_size) }

// Returns true if it can answer for all of these parts in one burst of calls.
fn Feed.is_prompt(self, parts: [Text]) -> Bool {
  not @is_down() and @distributor.pace.is_prompt_for(@calls_for(parts))
}

// A renewal only helps with offers that would outlast its burst.
fn Feed.needs_renewal(self, parts: [Text], now: Moment) -> Bool {
  @is_prompt(parts) and @has_lost_offer(now, life: max_burst_time)
}

// Returns the parts that have lost an offer, or could while a call waits.
fn Feed.parts_to_renew(self, parts: [Text], now: Moment) -> List<Text> {
  parts.filter(part => @answers.get(part)?.has_lost_offer(now + max_call_time) else false)
}

fn Market.renew(edit self, now: Moment) {
  is_prompt = @feeds.map(feed => feed.is_prompt(@parts))
  var wait = 0s
  for at, feed in @feeds {
    if is_prompt[at] and not feed.parts_to_renew(@parts, now).is_empty() {
      wait = max(wait, feed.distributor.pace.wait_for_turns(feed.calls_for(@parts)))
    }
  }

  if tasks.sleep(wait) is not :woke { return }

  // That wait mustn't cost a slow distributor's offers, and its calls mustn't outlast the burst's.
  for at, edit feed in @feeds {
    if not is_prompt[at]
        and not feed.parts_going_stale(@parts, now, wait + max_burst_time).is_empty() {
      feed.ask_in_batches(feed.parts_to_renew(@parts, Clock.now()))
    }
  }

  tasks.each(edit @feeds, (at, feed) => {
    if is_prompt[at] {
      feed.ask_in_batches(feed.parts_to_renew(@parts, Clock.now()))
    }
  })
}
