// Two fake distributors, A and B, for the tests that run the whole program.
import json { Json }
import server/scenarios { Behavior, Checkpoint, FakeResponse, OutgoingCall, PeerRequest, Peers }
import ../money

pub data Limits { batch_size: Int, calls_per_minute: Int }

// What README.md says the program assumes.
pub const default_limits = Limits { batch_size: 20, calls_per_minute: 30 }

// The two differ, so that neither can be held to the other's limits unnoticed.
fn usual_limits() -> Map<Text, Limits> {
  Map.of_pairs([
    ("A", Limits { batch_size: 2, calls_per_minute: 2 }),
    ("B", Limits { batch_size: 3, calls_per_minute: 4 }),
  ])
}

// An offer of loose parts, which lasts for `life` from when it's asked for.
pub data Item {
  seller: Text,
  part: Text,
  sku: Text,
  price: money.Price,
  multiple: Int = 1,
  stock: Int = 10_000,
  // A second price, and the quantity from which it applies.
  discount: (Int, money.Price)? = none,
  lead_days: Int = 3,
  life: Duration = 1h,
}

pub fn sold(seller: Str, part: Str, price: money.Price) -> Item {
  Item { seller, part, sku: "{seller}-{part}", price }
}

pub fn stocked(seller: Str, part: Str, price: money.Price, stock: Int) -> Item {
  Item { ..sold(seller, part, price), stock }
}

fn Item.offer_json(self, now: Moment) -> Text {
  var prices: List<(Int, money.Price)> = [(1, @price)]
  if @discount is some(discount) { prices.push(discount) }
  breaks =
    prices.map(((quantity, price)) => "\{\"quantity\": {quantity}, \"unit_price\": {price}\}")
  """
    \{"sku": "{@sku}", "packaging": "bag", "minimum": 1, "multiple": {@multiple}, "stock": {@stock},
     "prices": [{breaks.join(",")}],
     "lead_days": {@lead_days}, "expires_at": "{now + @life}"\}
    """
}

data Asked is Json { parts: List<Text> }

fn Asked.of(body: Str) -> Asked {
  json.try_decode<Asked>(body) else panic("a request lists its parts")
}

// A call that a seller answered.
pub data Call { seller: Text, parts: List<Text>, at: Moment }

// Once a seller has answered `after` calls, it responds with each of these statuses for so long,
// and with `retry_after` if it has one. A status of 0 hangs up, and `stall` never responds.
pub data Fault {
  phases: List<(Int, Duration)>,
  after: Int = 0,
  delay: Duration = 0s,
  retry_after: Int? = none,
  start: Moment? = none,
  wait_end: Moment? = none,
}

pub const stall = -1

pub table ServerFault | status: Int {
  broken              | 500
  bad_gateway         | 502
  unavailable         | 503
  gateway_timeout     | 504
}

fn Fault.response(edit self, now: Moment) -> FakeResponse? {
  // No call comes sooner than the seller asked, in any test.
  expect now >= (@wait_end else now)

  var end = @start else now
  @start = end
  for (status, length) in @phases {
    end += length
    if now >= end { continue }
    if status == stall { return FakeResponse { status: 0, delay_ms: 60_000 } }
    var headers = List<(Text, Text)>()
    if @retry_after is some(seconds) {
      headers.push(("retry-after", "{seconds}"))
      if status != 0 { @wait_end = now + @delay + 1s * seconds }
    }

    return FakeResponse { status, headers, delay_ms: @delay.ms() }
  }

  none
}

// `odd_entries` has the JSON that a seller sends for a part, in place of a list of its offers.
// `expiries` has the end of the latest offer that was made for each SKU.
pub shared type Sellers {
  pub items: List<Item> = usual_items(),
  pub faults: Map<Text, Fault> = Map(),
  pub odd_entries: Map<(Text, Text), Text> = Map(),
  pub limits: Map<Text, Limits> = usual_limits(),
  pub calls: List<Call> = [],
  pub expiries: Map<Text, Moment> = Map(),
}

pub Sellers is Peers {
  fn respond(edit self, request: PeerRequest) -> FakeResponse {
    seller = request.peer
    expect request.route == ["POST", "offers"]
    expect request.header("authorization") == "Bearer token-of-{seller}"

    answered = @calls.count(call => call.seller == seller)
    if edit @faults.get(seller) is some(fault) and answered >= fault.after {
      if fault.response(request.at) is some(response) { return response }
    }

    asked = Asked.of(request.body)
    @calls.push(Call { seller, parts: asked.parts, at: request.at })
    expect 1 <= asked.parts.size <= @limits[seller].batch_size

    for item in @items {
      if item.seller == seller and asked.parts.has(item.part) {
        @expiries[item.sku] = request.at + item.life
      }
    }

    members = asked.parts.map(part => {
      if @odd_entries.get((seller, part)) is some(entry) { return "\"{part}\": {entry}" }
      items = @items.filter(item => item.seller == seller and item.part == part)
      "\"{part}\": [{items.map(item => item.offer_json(request.at)).join(",")}]"
    })

    FakeResponse { body: "\{\"currency\": \"CNY\", \"offers\": \{{members.join(",")}\}\}" }
  }
}

pub fn Sellers.asked_of(self, seller: Str) -> List<Text> {
  @calls.filter(call => call.seller == seller).map(call => call.parts.join(" "))
}

pub fn Sellers.use_default_limits(edit self) {
  for _, edit limits in @limits { limits = default_limits }
}

pub fn Sellers.change(edit self, sku: Str, how: nonblocking fn(edit Item)) {
  for edit item in @items {
    if item.sku == sku { how(edit item) }
  }
}

// A sells R by the thousand, and B is dearer apart from V, which is approved in place of U.
fn usual_items() -> List<Item> {
  [
    Item { seller: "A", part: "R", sku: "a-r", price: 0.01, multiple: 1_000 },
    Item { seller: "A", part: "C", sku: "a-c", price: 0.1 },
    Item { seller: "A", part: "U", sku: "a-u", price: 9 },
    Item { seller: "A", part: "J", sku: "a-j", price: 1 },
    Item { seller: "B", part: "R", sku: "b-r", price: 0.05 },
    Item { seller: "B", part: "C", sku: "b-c", price: 0.2 },
    Item { seller: "B", part: "V", sku: "b-v", price: 8, lead_days: 14 },
    Item { seller: "B", part: "J", sku: "b-j", price: 2 },
  ]
}

with scenarios
with Peers = Sellers {}

// Returns every call that reached a seller, including those that failed and those that were
// retries.
pub fn calls_to(seller: Str, since: Checkpoint) -> List<OutgoingCall> {
  since.outgoing_calls("").filter(call => call.peer == seller)
}

// Returns the largest batch that a seller got, and the most calls that it got in any minute.
pub fn peak(seller: Str, since: Checkpoint) -> Limits {
  calls = calls_to(seller, since)
  counts = calls.map(first => calls.count(call => first.at <= call.at < first.at + 60_000))
  Limits {
    batch_size: calls.map(call => Asked.of(call.body).parts.size).max() else 0,
    calls_per_minute: counts.max() else 0,
  }
}

pub fn expect_limits_kept(since: Checkpoint) {
  for seller, limits in Peers.limits {
    used = peak(seller, since)
    expect used.batch_size <= limits.batch_size and used.calls_per_minute <= limits.calls_per_minute
  }
}

pub fn asking_to_wait(status: Int, seconds: Int) -> Behavior {
  Behavior { response: :status(status), headers: [("retry-after", "{seconds}")] }
}

// ## Catalogs that several subjects use

pub fn sell_600_each(b_days: Int) {
  Peers.items = [
    stocked("A", "R", 1, 600),
    Item { ..stocked("B", "R", 1.2, 600), lead_days: b_days },
  ]
}

pub type Few = Int where 1 <= it <= 4
pub type Lifetime = Int where 0 <= it <= 10  // in units of 20 s

// Has the seller offer every part that the list needs, each for `shortest` plus its own lifetime.
pub fn sell_everything(seller: Str, price: money.Price, lives: [Lifetime; 4], shortest: Duration) {
  for at, part in ["R", "C", "U", "J"] {
    life = shortest + 20s * lives[at]
    Peers.items.push(Item { seller, part, sku: "{seller}-{part}", price, life })
  }
}

// B's dead offer keeps the refreshing going to its end, so a fault can come in any round, or in
// catching up.
pub fn sell_brief_offers(lives: [Lifetime; 4]) {
  Peers.limits["A"] = Limits { batch_size: 3, calls_per_minute: 30 }
  Peers.items = [Item { ..sold("B", "V", 9), life: 0s }]
  sell_everything("A", 1, lives, shortest: 5s)
}
