// Asks a distributor for stock and prices. README.md describes the API.
import json { Json }
import rate_limit
import tasks
import url
import web
import ./replies { Answer }
import ./spells { Spell, grace_for }
import ./troubles { Trouble }

pub type BatchSize = Int where it >= 1
type CallsPerMinute = Int where 1 <= it <= 0x7fff_ffff  // The most that the limiter can count.

// A try that was sent. `delay` leaves out the wait for its turn.
data Try { ended_at: MonotonicTime, delay: Duration }

pub type Distributor {
  pub readonly name: Text,
  pub readonly batch_size: BatchSize,
  calls_per_minute: CallsPerMinute,
  api: web.Client,
  tries: List<Try> = [],
  // When the wait that it last asked for ends.
  wait_end: MonotonicTime? = none,
  spell: Spell? = none,
  // How many of its busy spells have ended.
  pub readonly recoveries: Size = 0,
}

// The quote is due today, so a distributor that asks for a long wait counts as not answering.
pub const max_call_time = 5m

// The tries of one call, apart from those that are owed in a busy spell.
const max_tries = 3

// The HTTP client counts a try for a second longer than the minute.
const turn_time = 61s

// A distributor answers at once if its calls take no longer than this each, and in all.
const max_prompt_delay = 500ms
pub const max_burst_time = 15s

pub fn Distributor.new(
  name: Str,
  api: web.Client,
  batch_size: BatchSize,
  calls_per_minute: CallsPerMinute,
) -> Distributor {
  // The client retries a call that gets no whole response, and `call` deals with the statuses.
  retry = web.Retry { max_attempts: max_tries, statuses: [] }
  max_rate = rate_limit.WindowLimit { n: calls_per_minute, per: 1m }
  Distributor { name, batch_size, calls_per_minute, api: web.Client { ..api, retry, max_rate } }
}

// Returns where its calls go, in one spelling.
pub fn Distributor.endpoint(self) -> Text {
  address = @api.site.address_of("/offers") else panic("that's a valid path")
  query = @api.site.own_query()

  // The client takes some addresses that aren't strictly URLs, and those are compared as written.
  parts = url.parse(address) else return "{address}?{query}"
  port = parts.port else if parts.normalized_scheme() == "https" { 443 } else { 80 }
  host = parts.normalized_host() else panic("a site has a host")
  "{host}:{port}{parts.path}?{query}"
}

data Question is Json { parts: List<Text> }

// Returns true if it's busy, and hasn't yet had its time to recover.
pub fn Distributor.is_owed_a_try(self) -> Bool { @spell is some(spell) and spell.is_owed_a_try() }

// However slowly a busy distributor responds, this ends the wait within two minutes. Only a low
// rate limit or its own waits extend it, to the time that the tries of three calls take.
pub fn Distributor.has_been_busy_too_long(self) -> Bool {
  spell = @spell else return false
  tries = 3 * max_tries
  spell.has_outlasted(max(1m, max(1m * tries / @calls_per_minute, spell.wait * (tries - 1))))
}

// Returns how long it is until the rate limit allows this many calls with no wait between them. The
// HTTP client keeps to that limit, but can't be asked about it.
pub fn Distributor.wait_for_turns(self, calls: Int) -> Duration {
  require calls <= @calls_per_minute

  in_the_way = @tries.get(@tries.size + calls - @calls_per_minute - 1) else return 0s
  max(in_the_way.ended_at + turn_time - Clock.monotonic(), 0s)
}

// Returns true if this many calls fit in a minute, and its latest ones were answered at once.
pub fn Distributor.is_prompt_for(self, calls: Size) -> Bool {
  if calls > @calls_per_minute or (@spell is not none and not @is_owed_a_try()) { return false }
  var delay = 0s
  for tried in @tries.last_items(calls) { delay += tried.delay }
  delay <= min(max_prompt_delay * calls, max_burst_time)
}

// A slow try in a busy spell doesn't show how quickly the distributor will answer once it recovers.
fn Distributor.record_try(edit self, sent: web.SendResult, turn_at: MonotonicTime) {
  now = Clock.monotonic()
  delay = match sent {
    :not_sent(:no_turn(_)) => return
    _ if @spell is not none => 0s
    :response(response) => response.timing.first_byte
    else => max(now - turn_at, 0s)
  }

  @tries.push(Try { ended_at: now, delay })
}

// Returns the Retry-After of a status that's worth another try, and otherwise 0s.
fn asked_wait(sent: web.SendResult) -> Duration {
  :response(response) = sent else return 0s
  if response.status is 429 | 500 | 502..=504 | 507 { 1s * response.retry_after_s() } else { 0s }
}

fn Distributor.update_spell(edit self, sent: web.SendResult, tried_at: MonotonicTime) {
  status = sent.status() else {
    // A try that our own time limit cut off says nothing about the distributor.
    if sent is :not_sent(:no_turn(_)) or tasks.is_canceled() { return }
    if edit @spell is some(spell) { spell.add_failure(tried_at, none) }
    return
  }

  if grace_for(status) is some(grace) and asked_wait(sent) < grace {
    var spell = @spell.take() else Spell(Clock.monotonic())
    spell.add_failure(tried_at, grace)
    spell.wait = asked_wait(sent)
    @spell = spell
  } else if @spell.take() is not none {
    @recoveries += 1
  }
}

fn Distributor.send(edit self, question: Question) -> web.SendResult {
  body = json.encode(question)
  request = web.Request {
    method: "POST",
    headers: [("accept", "application/json")],
    body: :json(body),
    effect: :reads,
    decompress: true,
    allow_close_delimited: true,
    truncate_body: true,  // This keeps the Retry-After of an error whose body breaks off.
  }

  // In a busy spell, `call` times every try.
  api = if @spell is none { @api } else { web.Client { ..@api, retry: none } }
  tried_at = Clock.monotonic()
  turn_at = tried_at + @wait_for_turns(1)
  sent = api.send("/offers", request)
  if asked_wait(sent) > 0s { @wait_end = Clock.monotonic() + asked_wait(sent) }
  @update_spell(sent, tried_at)
  @record_try(sent, turn_at)
  sent
}

// The call before this one may have ended with a Retry-After.
fn Distributor.finish_wait(self) {
  end = @wait_end else return
  wait = end - Clock.monotonic()
  if wait <= 0s { return }
  if wait > tasks.deadline_left() or tasks.sleep(wait) is not :woke { fail Trouble.no_turn }
}

fn Distributor.call(edit self, question: Question) -> web.Response {
  @finish_wait()
  var tries = 0
  loop {
    sent = @send(question)
    if sent is :response(response) and response.ok() and not response.truncated { return response }
    trouble = Trouble.of(sent)
    wait = asked_wait(sent)
    pause = if @spell is some(spell) {
      if trouble is :no_turn or @has_been_busy_too_long() { fail trouble }
      max(wait, spell.pause(Clock.monotonic()))
    } else if wait > 0s and trouble is :status(status) {
      if wait > tasks.deadline_left() { fail Trouble.long_wait(status) }
      wait
    } else {
      fail trouble
    }

    if not @is_owed_a_try() { tries += 1 }
    if tries == max_tries or tasks.sleep(pause) is not :woke { fail trouble }
  }
}

// Makes one call, and returns an answer for each of these parts, in order.
pub fn Distributor.ask(edit self, parts: [Text]) -> List<Answer> fails Trouble {
  proved require parts.size <= @batch_size
  claim if succeeds { result.size == parts.size }

  response = tasks.limit_waits(max_call_time, () => @call(Question { parts }))
  replies.read(response, parts)
}
