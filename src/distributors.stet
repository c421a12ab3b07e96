// Asks a distributor for stock and prices. README.md describes the API.
import error
import json { Json }
import rate_limit
import settings
import tasks
import url
import web
import ./offers { Offer }
import ./troubles { Trouble }

pub type BatchSize = Int where it >= 1
type CallsPerMinute = Int where 1 <= it <= 0x7fff_ffff  // The most that the limiter can count.

pub type Distributor {
  pub readonly name: Text,
  pub readonly batch_size: BatchSize,
  api: web.Client,
}

const default_batch_size = 20
const default_calls_per_minute = 30

// The quote is due today, so a distributor that asks for a long wait counts as not answering.
pub const max_call_time = 5m

pub fn Distributor.new(
  name: Str,
  api: web.Client,
  batch_size: BatchSize,
  calls_per_minute: CallsPerMinute,
) -> Distributor {
  retry = web.Retry { max_attempts: 3, statuses: [429, 500, 502, 503, 504] }
  max_rate = rate_limit.WindowLimit { n: calls_per_minute, per: 1m }
  Distributor { name, batch_size, api: web.Client { ..api, retry, max_rate } }
}

// Returns where its calls go, in one spelling.
fn Distributor.endpoint(self) -> Text {
  address = @api.site.address_of("/offers") else panic("that's a valid path")
  query = @api.site.own_query()

  // The client takes some addresses that aren't strictly URLs, and those are compared as written.
  parts = url.parse(address) else return "{address}?{query}"
  port = parts.port else if parts.normalized_scheme() == "https" { 443 } else { 80 }
  host = parts.normalized_host() else panic("a site has a host")
  "{host}:{port}{parts.path}?{query}"
}

pub fn configured() -> List<Distributor> {
  // One service under two names would have its stock spent twice.
  claim if succeeds {
    result.size == 2 and result[0].endpoint() != result[1].endpoint()
  }

  a = Distributor(
    "A",
    web.from_env(url: "DISTRIBUTOR_A_URL", bearer: "DISTRIBUTOR_A_TOKEN"),
    settings.int("DISTRIBUTOR_A_BATCH_SIZE", 1) else default_batch_size,
    settings.int("DISTRIBUTOR_A_CALLS_PER_MINUTE", 1, 0x7fff_ffff) else default_calls_per_minute,
  )
  b = Distributor(
    "B",
    web.from_env(url: "DISTRIBUTOR_B_URL", bearer: "DISTRIBUTOR_B_TOKEN"),
    settings.int("DISTRIBUTOR_B_BATCH_SIZE", 1) else default_batch_size,
    settings.int("DISTRIBUTOR_B_CALLS_PER_MINUTE", 1, 0x7fff_ffff) else default_calls_per_minute,
  )
  if a.endpoint() == b.endpoint() {
    fail error.other("DISTRIBUTOR_A_URL and DISTRIBUTOR_B_URL are the same service")
  }

  [a, b]
}

data Question is Json { parts: List<Text> }

// Each entry and each offer is read separately, so that a bad one doesn't spoil its batch.
data Reply is Json { currency: Text, offers: json.RawJson }

// What a distributor said about one part. `flaws` says why each of its other offers was left out.
pub data Answer { offers: List<Offer> = [], flaws: List<Text> = [] }

fn Answer.add_entry(edit self, entry: json.RawJson) {
  if entry.text() == "null" { return }
  listed = entry.decode<List<json.RawJson>>() catch _ {
    return @flaws.push("it isn't a list of offers")
  }

  for raw in listed {
    offer = raw.decode<Offer>() catch e {
      @flaws.push("{e}")
      continue
    }

    @offers.push(offer)
  }
}

fn Reply.answers_for(self, parts: [Text]) -> List<Answer> {
  // Decoding a Map would refuse the whole reply if it named a part twice.
  top_level = json.Options { max_depth: 1, keep_deeper_raw: true, allow_duplicates: true }
  entries = json.parse_with(@offers.text(), top_level)
  var answers = Map<Text, Answer>()
  for entry in entries.root().entries() {
    answers.get_or_insert(entry.name, Answer {}).add_entry(entry.value.raw())
  }

  parts.map(part => answers.get(part) else Answer {})
}

fn Distributor.call(self, question: Question) -> web.Response {
  body = json.encode(question)
  request = web.Request {
    method: "POST",
    headers: [("accept", "application/json")],
    body: :json(body),
    effect: :reads,
    decompress: true,
    allow_close_delimited: true,
  }

  match @api.send("/offers", request) {
    :response(response) if response.ok() => response
    :response(response) if 1s * response.retry_after_s() > tasks.deadline_left() =>
      fail Trouble.long_wait(response.status)
    failed => fail Trouble.of(failed)
  }
}

// Makes one call, and returns an answer for each of these parts, in order. Offers for other parts
// are ignored, since nobody has approved them.
pub fn Distributor.ask(self, parts: [Text]) -> List<Answer> fails Trouble {
  proved require parts.size <= @batch_size
  claim if succeeds { result.size == parts.size }

  response = tasks.limit_waits(max_call_time, () => @call(Question { parts }))
  reply = response.parse_json<Reply>() catch _ { fail Trouble.unreadable }
  if reply.currency != "CNY" { fail Trouble.other_currency }
  reply.answers_for(parts) catch _ { fail Trouble.unreadable }
}
