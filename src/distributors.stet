// Asks a distributor for stock and prices. README.md describes the API.
import json { Json }
import rate_limit
import tasks
import url
import web
import ./paces { CallsPerMinute, Pace, max_tries }
import ./replies { Answer }
import ./troubles { Trouble }

pub type BatchSize = Int where it >= 1

pub type Distributor {
  pub readonly name: Text,
  pub readonly batch_size: BatchSize,
  api: web.Client,
  pub readonly pace: Pace,
}

// The quote is due today, so a distributor that asks for a long wait counts as not answering.
pub const max_call_time = 5m

pub fn Distributor.new(
  name: Str,
  api: web.Client,
  batch_size: BatchSize,
  calls_per_minute: CallsPerMinute,
) -> Distributor {
  // The client retries a call that gets no whole response, and `call` deals with the statuses.
  retry = web.Retry { max_attempts: max_tries, statuses: [] }
  max_rate = rate_limit.WindowLimit { n: calls_per_minute, per: 1m }
  Distributor {
    name,
    batch_size,
    api: web.Client { ..api, retry, max_rate },
    pace: Pace(calls_per_minute),
  }
}

// Returns where its calls go, in one spelling.
pub fn Distributor.endpoint(self) -> Text {
  address = @api.site.address_of("/offers") else panic("that's a valid path")
  query = @api.site.own_query()

  // The client takes some addresses that aren't strictly URLs, and those are compared as written.
  parts = url.parse(address) else return "{address}?{query}"
  port = parts.port else if parts.normalized_scheme() == "https" { 443 } else { 80 }
  host = parts.normalized_host() else panic("a site has a host")
  "{host}:{port}{parts.path}?{query}"
}

data Question is Json { parts: List<Text> }

fn Distributor.send(edit self, question: Question) -> web.SendResult {
  body = json.encode(question)
  request = web.Request {
    method: "POST",
    headers: [("accept", "application/json")],
    body: :json(body),
    effect: :reads,
    decompress: true,
    allow_close_delimited: true,
    truncate_body: true,  // This keeps the Retry-After of an error whose body breaks off.
  }

  // In a busy spell, `call` times every try.
  api = if @pace.is_busy() { web.Client { ..@api, retry: none } } else { @api }
  tried_at = Clock.monotonic()
  turn_at = tried_at + @pace.wait_for_turns(1)
  sent = api.send("/offers", request)
  @pace.record(sent, tried_at, turn_at)
  sent
}

fn Distributor.call(edit self, question: Question) -> web.Response {
  @pace.finish_wait()
  var tries = 0
  loop {
    sent = @send(question)
    if sent is :response(response) and response.ok() and not response.truncated { return response }
    pause = @pace.pause_after(sent)
    if not @pace.is_owed_a_try() { tries += 1 }
    if tries == max_tries or tasks.sleep(pause) is not :woke { fail Trouble.of(sent) }
  }
}

// Makes one call, and returns an answer for each of these parts, in order.
pub fn Distributor.ask(edit self, parts: [Text]) -> List<Answer> fails Trouble {
  proved require parts.size <= @batch_size
  claim if succeeds { result.size == parts.size }

  response = tasks.limit_waits(max_call_time, () => @call(Question { parts }))
  replies.read(response, parts)
}
