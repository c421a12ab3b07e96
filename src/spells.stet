// How long to keep trying a distributor that's busy, and asks for a short wait or none.

const shortest_pause = 100ms
const longest_pause = 10s

// A busy spell, which lasts from the first busy response until any other. It spans batches.
pub type Spell {
  start: MonotonicTime,
  // When the latest try that failed was begun.
  last_try: MonotonicTime,
  // One kind of fault may follow the other, so their graces add up.
  graces: List<Duration> = [],
  // The wait that the latest response asked for.
  pub wait: Duration = 0s,
}

pub fn Spell.new(now: MonotonicTime) -> Spell { Spell { start: now, last_try: now } }

// `grace` is none if the try got no response.
pub fn Spell.add_failure(edit self, tried_at: MonotonicTime, grace: Duration?) {
  @last_try = tried_at
  if grace is some(time) { @graces.push_unique(time) }
}

fn Spell.grace_end(self) -> MonotonicTime {
  var end = @start
  for grace in @graces { end += grace }
  end
}

// Only a try that begins after the grace can show that the distributor didn't recover in time.
pub fn Spell.is_owed_a_try(self) -> Bool { @last_try < @grace_end() }

// The pauses double, so that the tries use little of the rate limit.
pub fn Spell.pause(self, now: MonotonicTime) -> Duration {
  max(shortest_pause, min(min(now - @start, longest_pause), @grace_end() - now))
}

// Returns true if there's no time left for the tries that any failing distributor gets.
pub fn Spell.has_outlasted(self, limit: Duration) -> Bool {
  not @is_owed_a_try() and @last_try >= @start + limit
}
