// When a distributor may be called: its turns under the rate limit, the waits that it asks for, and
// its time to recover when it's busy.
import tasks
import web
import ./spells { Spell }
import ./troubles { Trouble }

// The statuses that are waited for. Each one's Retry-After is obeyed, and its grace is the time
// that the distributor gets to recover even if it asks for less.
//
// A 429 usually comes from a limit for the minute. A 507 means that the server is out of storage,
// which is taken to be a passing fault only if it has a Retry-After. So it has no grace.
table grace_for(status: u16) -> Duration? {
  429                      => 65s
  500 or 502 or 503 or 504 => 15s
  507                      => 0s
  else                     => none
}

// The tries of one call, apart from those that are owed in a busy spell.
pub const max_tries = 3

// The HTTP client counts a try for a second longer than the minute.
const turn_time = 61s

// A distributor answers at once if its calls take no longer than this each, and in all.
const max_prompt_delay = 500ms
pub const max_burst_time = 15s

pub type CallsPerMinute = Int where 1 <= it <= 0x7fff_ffff  // The most that the limiter can count.

// A try that was sent. `delay` leaves out the wait for its turn.
data Try { ended_at: MonotonicTime, delay: Duration }

pub type Pace {
  calls_per_minute: CallsPerMinute,
  tries: List<Try> = [],
  // When the wait that it last asked for ends.
  wait_end: MonotonicTime? = none,
  spell: Spell? = none,
  // How many of its busy spells have ended.
  pub readonly recoveries: Size = 0,
}

pub fn Pace.new(calls_per_minute: CallsPerMinute) -> Pace { Pace { calls_per_minute } }

pub fn Pace.is_busy(self) -> Bool { @spell is not none }

// Returns true if it's busy, and hasn't yet had its time to recover.
pub fn Pace.is_owed_a_try(self) -> Bool { @spell is some(spell) and spell.is_owed_a_try() }

// However slowly a busy distributor responds, this ends the wait within two minutes. Only a low
// rate limit or its own waits extend it, to the time that the tries of three calls take.
pub fn Pace.has_been_busy_too_long(self) -> Bool {
  spell = @spell else return false
  tries = 3 * max_tries
  spell.has_outlasted(max(1m, max(1m * tries / @calls_per_minute, spell.wait * (tries - 1))))
}

// Returns how long it is until the rate limit allows this many calls with no wait between them. The
// HTTP client keeps to that limit, but can't be asked about it.
pub fn Pace.wait_for_turns(self, calls: Int) -> Duration {
  require calls <= @calls_per_minute

  in_the_way = @tries.get(@tries.size + calls - @calls_per_minute - 1) else return 0s
  max(in_the_way.ended_at + turn_time - Clock.monotonic(), 0s)
}

// Returns true if this many calls fit in a minute, and its latest ones were answered at once.
pub fn Pace.is_prompt_for(self, calls: Size) -> Bool {
  if calls > @calls_per_minute or (@spell is not none and not @is_owed_a_try()) { return false }
  var delay = 0s
  for tried in @tries.last_items(calls) { delay += tried.delay }
  delay <= min(max_prompt_delay * calls, max_burst_time)
}

// A slow try in a busy spell doesn't show how quickly the distributor will answer once it recovers.
fn Pace.add_try(edit self, sent: web.SendResult, turn_at: MonotonicTime) {
  now = Clock.monotonic()
  delay = match sent {
    :not_sent(:no_turn(_)) => return
    _ if @spell is not none => 0s
    :response(response) => response.timing.first_byte
    else => max(now - turn_at, 0s)
  }

  @tries.push(Try { ended_at: now, delay })
}

// Returns the Retry-After of a status that's worth another try, and otherwise 0s.
fn asked_wait(sent: web.SendResult) -> Duration {
  :response(response) = sent else return 0s
  if grace_for(response.status) is not none { 1s * response.retry_after_s() } else { 0s }
}

fn Pace.update_spell(edit self, sent: web.SendResult, tried_at: MonotonicTime) {
  status = sent.status() else {
    // A try that our own time limit cut off says nothing about the distributor.
    if sent is :not_sent(:no_turn(_)) or tasks.is_canceled() { return }
    if edit @spell is some(spell) { spell.add_failure(tried_at, none) }
    return
  }

  if grace_for(status) is some(grace) and asked_wait(sent) < grace {
    var spell = @spell.take() else Spell(Clock.monotonic())
    spell.add_failure(tried_at, grace)
    spell.wait = asked_wait(sent)
    @spell = spell
  } else if @spell.take() is not none {
    @recoveries += 1
  }
}

// Takes in how a try ended. It was begun at `tried_at`, and its turn came at `turn_at`.
pub fn Pace.record(
  edit self,
  sent: web.SendResult,
  tried_at: MonotonicTime,
  turn_at: MonotonicTime,
) {
  if asked_wait(sent) > 0s { @wait_end = Clock.monotonic() + asked_wait(sent) }
  @update_spell(sent, tried_at)
  @add_try(sent, turn_at)
}

// The call before this one may have ended with a Retry-After.
pub fn Pace.finish_wait(self) {
  end = @wait_end else return
  wait = end - Clock.monotonic()
  if wait <= 0s { return }
  if wait > tasks.deadline_left() or tasks.sleep(wait) is not :woke { fail Trouble.no_turn }
}

// Returns the pause between a try that failed and the next. Fails if it isn't worth another.
pub fn Pace.pause_after(self, failed: web.SendResult) -> Duration {
  trouble = Trouble.of(failed)
  wait = asked_wait(failed)
  if @spell is some(spell) {
    if trouble is :no_turn or @has_been_busy_too_long() { fail trouble }
    max(wait, spell.pause(Clock.monotonic()))
  } else if wait > 0s and trouble is :status(status) {
    if wait > tasks.deadline_left() { fail Trouble.long_wait(status) }
    wait
  } else {
    fail trouble
  }
}
