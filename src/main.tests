// Runs the real main against two fake distributors, on a simulated network and clock. Each test
// begins on 2027-03-01 at 17:00, China time.
//
// This file has the helpers and the tests of the main job. Each other subject is in scenes/.
import random
import time
import server/scenarios {
  Behavior, CommandResult, Peers, checkpoint, peer_address, set_peer, set_peer_behavior,
  start_command, wait, write_file,
}
import ./scenes/sellers {
  Fault, Few, Item, Lifetime, Limits, Sellers, ServerFault, asking_to_wait, calls_to,
  default_limits, expect_limits_kept, peak, sell_brief_offers, sell_everything, sold, stall,
  stocked,
}

with scenarios
with Peers = Sellers {}

// ## Running the tool

pub const header = "assembly,part,quantity,waste_percent,setup_loss,alternatives\n"
pub const full_header = "assembly,part,quantity,waste_percent,setup_loss,alternatives,one_offer\n"
const usual_rows = ",R,4,2,10,\n,C,1,,,\n,probe,2,,,\nprobe,U,1,,,V\nprobe,J,1,,,\n"

// The program is only told the limits that aren't its defaults.
fn limit_settings(seller: Str) -> List<Text> {
  limits = Peers.limits[seller]
  if limits == default_limits { return [] }
  [
    "DISTRIBUTOR_{seller}_BATCH_SIZE={limits.batch_size}",
    "DISTRIBUTOR_{seller}_CALLS_PER_MINUTE={limits.calls_per_minute}",
  ]
}

pub fn with_sellers(scene: fn()) {
  variables = ["A", "B"].flat_map(
    seller => limit_settings(seller) + [
      "DISTRIBUTOR_{seller}_URL={peer_address(seller)}",
      "DISTRIBUTOR_{seller}_TOKEN=token-of-{seller}",
    ]
  )
  settings: List<Str> = variables.map(variable => variable[..])
  list = header + usual_rows
  scenarios.run(main, autostart: false, settings: settings, files: [("parts.csv", list)], scene)
}

// No distributor is set, so input that's accepted is refused for want of DISTRIBUTOR_A_URL.
pub fn without_sellers(scene: fn()) { scenarios.run(main, autostart: false, scene) }

// Runs the program once, and checks that it kept to both sellers' limits.
pub fn run_within_limits(arguments: Str) -> CommandResult {
  start = checkpoint()
  process = start_command(arguments)
  exit_code = process.wait_for_exit(2h) else panic("the run ends")
  expect_limits_kept(start)
  CommandResult { exit_code, stdout: process.stdout(), stderr: process.stderr() }
}

// Adds a header to these rows. It has a one_offer column if the first row does.
fn list_of(rows: Str) -> Text {
  (if rows.lines()[0].count(",") == 6 { full_header } else { header }) + rows
}

// `arguments` begins with the number of modules.
pub fn quote_rows(rows: Str, arguments: Str, a: Behavior = Behavior {}) -> CommandResult {
  var run = CommandResult {}
  with_sellers(() => {
    set_peer_behavior("A", a)
    write_file("rows.csv", list_of(rows))
    run = run_within_limits("rows.csv {arguments}")
  })

  run
}

// Runs the program on this list, in a scene, and checks that it refuses with all of these phrases.
pub fn expect_refused(list: Str, arguments: Str, phrases: [Str]) {
  write_file("list.csv", list)
  run = run_within_limits("list.csv {arguments}")
  expect run.exit_code == 2 and run.stdout == ""
  for phrase in phrases { expect run.stderr.contains(phrase) }
}

pub fn expect_firm(run: CommandResult, total: Str) {
  expect run.exit_code == 0
  summary = run.stdout.lines()[3].words().list()
  expect summary[2] == total and summary.has("firm")
}

pub fn warnings_of(run: CommandResult) -> List<Text> {
  run.stdout.lines().filter_map(line => line.strip_prefix("Warning: ").map(rest => "{rest}"))
}

// Has A sell R at ¥1 and B at ¥2, and checks that A's behavior loses its offer with this reason.
pub fn expect_reason(behavior: Behavior, reason: Str) {
  Peers.items = [sold("A", "R", 1), sold("B", "R", 2)]
  Peers.use_default_limits()
  run = quote_rows(",R,1,,,", "10", a: behavior)
  expect_firm(run, "¥20.00")
  expect warnings_of(run) == ["A gave no answer for 1 of 1 part: {reason}"] and run.stderr == ""
}

// Returns the summary's first row, and then the lines under the purchase list's header, unpadded.
pub fn results(run: CommandResult) -> List<Text> {
  lines = run.stdout.lines().map(line => line.words().list().join(" "))
  start = lines.find_where(line => line.starts_with("Purchases for")) else panic("there's a list")
  [lines[3]] + lines[start + 1..].filter(line => not line.starts_with("Part Seller"))
}

const usual_report = """
  Quoted at 2027-03-01 17:01:01, China time

  Modules  Per module      Total  Parts by    Limited by  Status
       10      ¥18.36    ¥183.55  2027-03-15  V           firm until 2027-03-01 18:00:00
      500      ¥18.16  ¥9,080.00  2027-03-15  V           firm until 2027-03-01 18:00:00

  Purchases for 10 modules
  Part  Seller  SKU  Packaging  Need  Buy   Each     Cost  Days  Note
  R     B       b-r  bag          51   51  ¥0.05    ¥2.55     3
  C     A       a-c  bag          10   10  ¥0.10    ¥1.00     3
  V     B       b-v  bag          20   20  ¥8.00  ¥160.00    14  replaces 20 of U
  J     A       a-j  bag          20   20  ¥1.00   ¥20.00     3

  Purchases for 500 modules
  Part  Seller  SKU  Packaging   Need    Buy   Each       Cost  Days  Note
  R     A       a-r  bag        2,050  3,000  ¥0.01     ¥30.00     3
  C     A       a-c  bag          500    500  ¥0.10     ¥50.00     3
  V     B       b-v  bag        1,000  1,000  ¥8.00  ¥8,000.00    14  replaces 1,000 of U
  J     A       a-j  bag        1,000  1,000  ¥1.00  ¥1,000.00     3

  """

// ## Tests

test "it quotes several quantities from one round of calls" {
  with_sellers(() => {
    expect run_within_limits("parts.csv 10 500") == CommandResult { stdout: usual_report }
    expect Peers.asked_of("A") == ["R C", "U V", "J"] and Peers.asked_of("B") == ["R C U", "V J"]
  })
}

test "a quantity that's beyond the stock has no price, and the others keep theirs" {
  with_sellers(() => {
    run = run_within_limits("parts.csv 10 5000")
    expect run.exit_code == 1 and run.stdout.count("firm until") == 1
    expect run.stdout.contains("Short: need 20,410 of R, and 19,990 can be had\n")
  })
}

test "--max-days gives up a cheaper offer for a sooner one" {
  with_sellers(() => {
    expect run_within_limits("parts.csv 10 500 --max-days 14").stdout == usual_report

    run = run_within_limits("parts.csv 10 --max-days 13")
    expect run.exit_code == 0 and run.stdout.contains("¥203.55  2027-03-04  R and 3 more")
    expect run.stdout.contains("Warning: --max-days ruled out 1 offer\n")
    expect run_within_limits("parts.csv 10 --max-days 2").exit_code == 1
  })
}

test "if one distributor fails, the other's offers are quoted with a warning" {
  with_sellers(() => {
    set_peer("A", each(:down, :stall, :drop, :status(401), :status(429), :status(503)))
    run = run_within_limits("parts.csv 10")
    expect run.exit_code == 0 and run.stdout.contains("¥204.55")
    expect run.stdout.contains("Warning: A gave no answer for 5 of 5 parts: ")
    expect not (run.stdout + run.stderr).contains("token-of")
  })
}

test "if both fail, there's no quote" {
  with_sellers(() => {
    set_peer("A", :down)
    set_peer_behavior("B", Behavior { body: "<html>" })
    run = run_within_limits("parts.csv 10")
    expect run.exit_code == 3 and run.stdout == ""
    expect run.stderr.contains("A gave no answer") and run.stderr.contains("B gave no answer")
  })
}

test "an offer that's flawed or repeated is left out with a warning" {
  Peers.items.push(Item { seller: "A", part: "C", sku: "a-r", price: 0.01 })
  Peers.items.push(Item { seller: "B", part: "C", sku: "b-0", price: 0.01, multiple: 0 })
  with_sellers(() => {
    run = run_within_limits("parts.csv 10")
    expect run.exit_code == 0 and run.stdout.contains("¥183.55")
    expect run.stdout.contains("A's offer for C was left out: it repeats the SKU a-r")
    expect run.stdout.contains("B's offer for C was left out: \"multiple\"")
  })
}

test "a SKU's stock is spent once, but the same SKU at the other seller has its own" {
  Peers.items = [
    Item { seller: "A", part: "X", sku: "same", price: 1 },
    Item { seller: "A", part: "Y", sku: "same", price: 1 },
    Item { seller: "B", part: "X", sku: "same", price: 2 },
  ]
  with_sellers(() => {
    write_file("two.csv", header + ",X,1,,,\n,Y,1,,,X\n")
    expect run_within_limits("two.csv 5000").stdout.contains("¥10,000.00")
    expect run_within_limits("two.csv 5001").stdout.contains("¥10,004.00")
  })
}

test "output that's lost is reported" {
  with_sellers(() => {
    process = start_command("parts.csv 10")
    process.close_output()
    expect process.wait_for_exit(10m) == 4
  })
}

// ## Batch sizes and rate limits

// Makes a list of parts that nobody sells, and returns their names.
fn write_long_list(size: Size) -> List<Text> {
  names = List.filled_by(size, n => "P{n}")
  write_file("long.csv", header + names.map(name => ",{name},1,,,\n").join(""))
  names
}

test "each distributor is asked up to its own limits, and no further" {
  (small, large) = each(("A", "B"), ("B", "A"))
  (low, high) = each((1, 5), (5, 1))
  Peers.limits[small] = Limits { batch_size: 2, calls_per_minute: low }
  Peers.limits[large] = Limits { batch_size: 3, calls_per_minute: high }
  with_sellers(() => {
    names = write_long_list(19)
    start = checkpoint()
    expect run_within_limits("long.csv 1").exit_code == 1
    for seller in ["A", "B"] {
      expect peak(seller, start) == Peers.limits[seller]
      expect Peers.asked_of(seller).join(" ") == names.join(" ")
    }
  })
}

test "a distributor whose limits aren't set gets the defaults, and not the other's" {
  (configured, other) = each(("A", "B"), ("B", "A"))
  Peers.limits[configured] = Limits { batch_size: 50, calls_per_minute: 5 }
  Peers.limits[other] = default_limits
  with_sellers(() => {
    _ = write_long_list(20 * 31)
    start = checkpoint()
    expect run_within_limits("long.csv 1").exit_code == 1
    for seller in ["A", "B"] { expect peak(seller, start) == Peers.limits[seller] }
  })
}

test "a distributor doesn't wait for the other's rate limit" {
  (slow, quick) = each(("A", "B"), ("B", "A"))
  Peers.limits[slow] = Limits { batch_size: 1, calls_per_minute: 1 }
  Peers.limits[quick] = Limits { batch_size: 1, calls_per_minute: 5 }
  with_sellers(() => {
    process = start_command("parts.csv 10")
    wait(10s)
    expect Peers.asked_of(slow).size == 1 and Peers.asked_of(quick).size == 5
    expect process.wait_for_exit(10m) == 0
  })
}

test "calls that fail, and their retries, count against the rate limit" {
  (failing, other) = each(("A", "B"), ("B", "A"))

  // A busy seller is also owed the tries that are begun while it has time to recover.
  (calls_per_minute, owed) = each((1, 2), (2, 3))
  (response, calls) = each<(scenarios.PeerResponse, Int)>(
    (:status(400), 3),
    (:status(429), 9 + owed),
    (:status(500), 9 + owed),
    (:status(502), 9 + owed),
    (:status(503), 9 + owed),
    (:status(504), 9 + owed),
    (:drop, 9),
    (:stall, 9),
  )
  Peers.limits[failing] = Limits { batch_size: 2, calls_per_minute }
  with_sellers(() => {
    _ = write_long_list(9)
    set_peer(failing, response)
    start = checkpoint()
    expect run_within_limits("long.csv 1").exit_code == 1

    // The seller is dropped after three batches, and the other one is still asked for everything.
    expect calls_to(failing, start).size == calls
    expect peak(failing, start) == Peers.limits[failing]
    expect Peers.asked_of(other).join(" ").words().count() == 9
  })
}

test "a distributor is only dropped for failures that come in a row" {
  Peers.limits["A"] = Limits { batch_size: 1, calls_per_minute: 1 }
  with_sellers(() => {
    start = checkpoint()
    process = start_command("parts.csv 10")
    for status in [400, 400, 200, 400, 400] {
      set_peer("A", if status == 200 { :ok } else { :status(status) })
      wait(if calls_to("A", start).is_empty() { 30s } else { 1m })
    }

    set_peer("A", :ok)
    expect process.wait_for_exit(1h) == 0 and not process.stdout().contains("Warning")
    expect Peers.asked_of("A") == ["U", "R", "C", "V", "J"]
    expect_limits_kept(start)
  })
}

test "whatever fails, first calls, retries and refreshes keep to the limits together" {
  Peers.limits["B"] = Limits { batch_size: 1, calls_per_minute: 3 }
  for edit item in Peers.items { item.life = 20s }
  with_sellers(() => {
    set_peer("A", :flaky(50))
    set_peer("B", :flaky(50))
    start = checkpoint()
    _ = simulate(only: [], () => run_within_limits("parts.csv 10"))

    // Each seller got more calls than one minute allows, so its limit was put to the test.
    expect Peers.limits.all((seller, limits) => {
      calls_to(seller, start).size > limits.calls_per_minute
    })
  })
}

// ## Offers that expire
// The rate limit makes the first round last a minute, so an offer that lasts 30 s expires in it.

test "an offer that expires during the run is refreshed, and its new price is used" {
  Peers.change("a-c", item => item.life = 30s)
  with_sellers(() => {
    process = start_command("parts.csv 10")
    wait(10s)
    Peers.change("a-c", item => item.price = 0.15)
    expect process.wait_for_exit(10m) == 0
    expect process.stdout().contains("¥184.05") and not process.stdout().contains("Warning")
    expect process.stdout().contains("firm until 2027-03-01 17:01:31")
    expect Peers.asked_of("A") == ["R C", "U V", "J", "C"] and Peers.asked_of("B").size == 2
  })
}

test "a part is refreshed even if only one of its offers has expired" {
  Peers.items.push(Item { seller: "A", part: "C", sku: "a-c-brief", price: 0.05, life: 30s })
  with_sellers(() => {
    run = run_within_limits("parts.csv 10")
    expect run.exit_code == 0 and run.stdout.contains("a-c-brief")
    expect Peers.asked_of("A") == ["R C", "U V", "J", "C"]
  })
}

test "an offer that would expire while a refresh waits its turn goes in the same call" {
  Peers.limits["A"] = Limits { batch_size: 20, calls_per_minute: 1 }
  Peers.items.retain(item => item.seller == "A")
  Peers.items.push(Item { seller: "A", part: "V", sku: "a-v", price: 99, life: 0s })
  Peers.change("a-c", item => item.life = 45s)
  with_sellers(() => {
    run = run_within_limits("parts.csv 10")
    expect run.exit_code == 0 and run.stdout.contains("a-c")
  })
}

test "an offer that's withdrawn when it's refreshed isn't used" {
  Peers.change("b-v", item => item.life = 30s)
  with_sellers(() => {
    process = start_command("parts.csv 10")
    wait(10s)
    Peers.items.retain(item => item.sku != "b-v")
    expect process.wait_for_exit(10m) == 0
    expect process.stdout().contains("a-u") and not process.stdout().contains("b-v")
  })
}

test "an offer that stays expired gives way to a dearer one" {
  Peers.change("a-c", item => item.life = 0s)
  with_sellers(() => {
    run = run_within_limits("parts.csv 10")
    expect run.exit_code == 0 and run.stdout.contains("b-c") and not run.stdout.contains("a-c")
    expect run.stdout.contains("Warning: A has expired offers for 1 of 5 parts")
    expect Peers.asked_of("A") == ["R C", "U V", "J", "C", "C", "C"]
  })
}

test "if the only offer can't be refreshed, the quote isn't firm" {
  Peers.items.retain(item => item.sku != "b-c")
  Peers.change("a-c", item => item.life = 30s)
  with_sellers(() => {
    process = start_command("parts.csv 10")
    wait(10s)
    set_peer("A", :down)
    expect process.wait_for_exit(1h) == 1
    expect process.stdout().contains("indicative") and process.stdout().contains("EXPIRED")
    expect not process.stdout().contains("firm")
  })
}

test "an offer that expires while the other distributor is awaited isn't firm" {
  Peers.items.retain(item => item.sku != "b-c")
  Peers.change("a-c", item => item.life = 2s)
  Peers.change("b-r", item => item.life = 0s)
  with_sellers(() => {
    set_peer("B", :slow(8s))
    start = checkpoint()
    process = start_command("parts.csv 10")

    // A's offer is live when B's third and last refresh begins, and A is gone before it ends.
    while calls_to("B", start).size < 2 + 3 { wait(100ms) }
    expect Peers.expiries["a-c"] > Clock.now()
    set_peer("A", :down)
    expect process.wait_for_exit(1h) == 1 and process.stdout().contains("indicative")
    expect_limits_kept(start)
  })
}

test "offers that expire while the other distributor is awaited are renewed" {
  Peers.limits["A"] = default_limits
  Peers.limits["B"] = Limits { batch_size: 2, calls_per_minute: 1 }
  Peers.items.retain(item => item.sku != "b-v")
  for edit item in Peers.items { item.life = 45s }
  with_sellers(() => {
    run = run_within_limits("parts.csv 500")
    expect run.exit_code == 0 and run.stdout.contains("¥10,080.00")
  })
}

test "an offer that expires during the quicker distributor's last call is renewed too" {
  for seller in ["A", "B"] {
    Peers.limits[seller] = Limits { batch_size: 1, calls_per_minute: 30 }
  }

  // B's rounds end at 45, 54, 63 and 72 s. A is asked for R from 63 to 65 s, and C lasts until 64
  // s.
  Peers.change("a-r", item => item.life = 0s)
  Peers.change("a-c", item => item.life = 60s)
  Peers.change("b-j", item => item.life = 0s)
  with_sellers(() => {
    set_peer("A", :slow(2s))
    set_peer("B", :slow(9s))
    run = run_within_limits("parts.csv 10")
    expect run.exit_code == 0 and run.stdout.contains("a-c")
  })
}

test "catching up doesn't wait so long that the other distributor's offers expire" {
  Peers.limits["A"] = Limits { batch_size: 5, calls_per_minute: 1 }
  Peers.limits["B"] = Limits { batch_size: 5, calls_per_minute: 30 }

  // B's four rounds take 32 s, and A's offer expires in the last. A's next turn is at 61 s.
  Peers.change("a-c", item => item.life = 28s)
  Peers.change("b-r", item => item.life = 0s)
  Peers.change("b-c", item => item.life = 70s)
  with_sellers(() => {
    set_peer("B", :slow(8s))
    process = start_command("parts.csv 10")
    wait(1s)

    // A 503 may pass, so A then gets four more turns, and B catches up after those.
    (response, limit) =
      each<(scenarios.PeerResponse, Duration)>((:stall, 63s), (:status(503), 315s))
    set_peer("A", response)
    expect process.wait_for_exit(limit) == 0 and process.stdout().contains("b-c")
    expect process.stdout().contains("Warning: A has expired offers for 1 of 5 parts")
  })
}

test "a seller that has every part and answers at once gives a firm quote, however slow the other is" (
  is_a_quick: Bool,
  quick_lives: [Lifetime; 4],
  slow_lives: [Lifetime; 4],
  batch_size: Few,
  calls_per_minute: Few,
  delay: Few,
) {
  (quick, slow) = if is_a_quick { ("A", "B") } else { ("B", "A") }
  Peers.limits[quick] = Limits { batch_size: 2, calls_per_minute: 30 }
  Peers.limits[slow] = Limits { batch_size, calls_per_minute }
  Peers.items = []
  sell_everything(quick, 1, quick_lives, shortest: 5s)
  sell_everything(slow, 2, slow_lives, shortest: 0s)
  with_sellers(() => {
    set_peer(slow, :slow(2s * delay))
    run = run_within_limits("parts.csv 10")

    // All 101 pieces are at the quick seller's price.
    expect run.exit_code == 0 and run.stdout.contains("¥101.00")
  })
}

test "a list whose offers fit in one call gets a firm quote, whenever they expire" (
  lives: [Lifetime; 4],
  calls_per_minute: Few,
  has_dead_offer: Bool,
) {
  // V makes the run wait, by needing a second call or by having an offer that's always expired.
  Peers.limits["A"] = Limits { batch_size: if has_dead_offer { 5 } else { 4 }, calls_per_minute }
  Peers.items = []
  sell_everything("A", 1, lives, shortest: 5s)
  if has_dead_offer {
    Peers.items.push(Item { seller: "A", part: "V", sku: "v", price: 2, life: 0s })
  }

  with_sellers(() => {
    run = run_within_limits("parts.csv 10")
    expect run.exit_code == 0 and run.stdout.contains("¥101.00")
  })
}

test "a batch that failed is asked again" {
  with_sellers(() => {
    set_peer("A", :status(400))
    process = start_command("parts.csv 10")
    wait(1s)
    set_peer("A", :ok)
    expect process.wait_for_exit(1h) == 0
    expect process.stdout().contains("¥183.55") and not process.stdout().contains("Warning")
  })
}

test "whatever fails, a firm quote has every part, on offers that are still open" {
  life = each(45s, 3m)
  for edit item in Peers.items { item.life = life }
  with_sellers(() => {
    set_peer("A", :flaky(30))
    set_peer("B", :flaky(30))
    run = simulate(only: [], () => run_within_limits("parts.csv 10"))
    expect run.exit_code is 0 | 1 | 3
    expect (run.exit_code == 0) == run.stdout.contains("firm until")
    if run.stdout.cut_text("firm until ") is (_, some(rest)) {
      until = time.parse("{rest.first_bytes(19)}+08:00") else panic("a firm quote has a time")
      used = Peers.expiries.filter((sku, _) => run.stdout.contains(sku))
      expect used.size == 4 and until + 1s > Clock.now()
      expect used.all((_, expiry) => until <= expiry)
    }
  })
}

// ## Busy distributors

test "a distributor that's busy for a while is waited for" {
  phase = each((429, 60s), (503, 5s))
  Peers.items = [sold("A", "R", 1), sold("B", "R", 2)]
  Peers.faults["A"] = Fault { phases: [phase] }
  if each(false, true) { Peers.faults["B"] = Fault { phases: [phase] } }
  Peers.use_default_limits()
  run = quote_rows(",R,1,,,", "10")
  expect_firm(run, "¥10.00")
  expect warnings_of(run).is_empty() and run.stderr == ""
}

type Tenths = Int where 1 <= it <= 10
type Calls = Int where 0 <= it <= 9

type Pattern = limited | failing | limited_then_failing | failing_then_limited | restarting

// A fault that lasts for some tenths of the time that has to be allowed for it.
data PassingFault {
  pattern: Pattern,
  server: ServerFault,
  tenths: Tenths,
  after: Calls,
  retry_after: Tenths?,
}

fn PassingFault.fault(self) -> Fault {
  limited = (429, 6.5s * @tenths)
  failing = (@server.status, 1.5s * @tenths)
  phases: List<(Int, Duration)> = match @pattern {
    :limited => [limited]
    :failing => [failing]
    :limited_then_failing => [limited, failing]
    :failing_then_limited => [failing, limited]
    :restarting => [(@server.status, 0.5s * @tenths), (0, 1s * @tenths)]
  }

  Fault { phases, after: @after, retry_after: @retry_after }
}

test "a passing fault costs nothing, at any call and any rate" (
  faults: [PassingFault; 2],
  calls_per_minute: Few?,
  delay: Tenths,
) {
  for at, seller in ["A", "B"] {
    Peers.limits[seller] = Limits { batch_size: 1, calls_per_minute: calls_per_minute else 30 }
    Peers.faults[seller] = Fault {
      ..faults[at].fault(),
      after: faults[at].after % 5,
      delay: 1s * (delay - 1),
    }
  }

  with_sellers(() => {
    run = run_within_limits("parts.csv 10")
    expect_firm(run, "¥183.55")
    expect warnings_of(run).is_empty() and Peers.faults.all((_, fault) => fault.start is not none)
  })
}

test "a passing fault costs nothing while offers are being refreshed either" (
  passing: PassingFault,
  lives: [Lifetime; 4],
  b_lives: [Lifetime; 4],
  batch_size: Few,
  calls_per_minute: Few,
) {
  sell_brief_offers(lives)
  sell_everything("B", 2, b_lives, shortest: 0s)
  Peers.limits["B"] = Limits { batch_size, calls_per_minute }
  Peers.faults["A"] = passing.fault()
  with_sellers(() => {
    set_peer("B", :slow(8s))
    expect_firm(run_within_limits("parts.csv 10"), "¥101.00")
  })
}

test "whenever a fault begins, the quote is firm, at A's prices if it passes and B's if not" {
  (phase, total) = each(
    ((429, 65s), "¥101.00"),
    ((503, 15s), "¥101.00"),
    ((429, 24h), "¥202.00"),
    ((503, 24h), "¥202.00"),
  )

  // A gets two calls in each of four rounds, and two in catching up.
  Peers.faults["A"] = Fault { phases: [phase], after: each(0..10), retry_after: each(none, 1) }
  sell_brief_offers([0; 4])
  sell_everything("B", 2, [0; 4], shortest: 45s)
  Peers.limits["B"] = Limits { batch_size: 5, calls_per_minute: 30 }
  with_sellers(() => {
    set_peer("B", :slow(8s))
    expect_firm(run_within_limits("parts.csv 10"), total)
    expect Peers.faults["A"].start is not none
  })
}

table Misstep | status: Int {
  limited     | 429
  broken      | 500
  unavailable | 503
  hanging_up  | 0
  stalling    | stall
}

test "at the default rate, a distributor that never recovers costs two minutes at most" (
  first: ServerFault?,
  later: [Misstep; 2],
  lengths: [Tenths; 2],
  is_steady: Bool,
  delay: Tenths,
  batches: Tenths,
  retry_after: Tenths?,
) {
  status = first?.status else 429
  phases: List<(Int, Duration)> = [
    (status, if is_steady { 24h } else { 7s * lengths[0] }),
    (later[0].status, 7s * lengths[1]),
    (later[1].status, 24h),
  ]
  Peers.faults["A"] = Fault { phases, delay: 1s * (delay - 1), retry_after }
  Peers.items = [sold("A", "R", 1), sold("B", "R", 2)]
  unsold = List.filled_by(20 * batches - 1, n => "P{n}")
  Peers.use_default_limits()
  run = quote_rows(",R,1,,,{unsold.join("|")}", "10")
  expect_firm(run, "¥20.00")
  expect warnings_of(run).size == 1 and Clock.now() <= Peers.calls[0].at + 2m
}

// ## Long lists whose offers don't last

// Returns the rows for P1 and on. A sells each at ¥1 for this long, and B at ¥2.
fn sell_long_list(size: Size, life: Duration, b_life: Duration = 1h) -> Text {
  names = List.filled_by(size, n => "P{n + 1}")
  Peers.items = names.map(part => Item { ..sold("A", part, 1), life })
    + names.map(part => Item { ..sold("B", part, 2), life: b_life })
  names.map(name => ",{name},1,,,\n").join("")
}

fn add_dead_offers(seller: Str, count: Size) {
  for n in 1..=count {
    Peers.items.push(Item { ..sold(seller, "P{n}", 3), sku: "dead-{n}", life: -24h })
  }
}

test "dead offers don't cost the live ones on a long list" {
  (size, dead, total) = each<(Size, Size, Str)>((560, 1, "¥5,600.00"), (160, 160, "¥1,600.00"))
  rows = sell_long_list(size, 30s)
  add_dead_offers("A", dead)
  Peers.use_default_limits()
  expect_firm(quote_rows(rows, "10"), total)
}

test "half a minute of 429s doesn't cost any offers on a long list" {
  (size, life, after, total) =
    each<(Size, Duration, Int, Str)>((600, 30s, 0, "¥6,000.00"), (400, 20s, 11, "¥4,000.00"))
  Peers.faults["A"] = Fault { phases: [(429, 30s)], after }
  Peers.use_default_limits()
  run = quote_rows(sell_long_list(size, life), "10")
  expect_firm(run, total)
  expect warnings_of(run).is_empty()
}

test "the wait for a prompt seller's turns doesn't cost a slow one's offers" {
  rows = sell_long_list(6, 20s, b_life: 30s)
  add_dead_offers("A", 1)
  Peers.items.retain(item => item.sku != "A-P6")
  Peers.limits["A"] = Limits { batch_size: 2, calls_per_minute: each(3..8) }
  Peers.limits["B"] = Limits { batch_size: 6, calls_per_minute: 30 }
  if each(false, true) { Peers.faults["A"] = Fault { phases: [(429, 30s)] } }
  with_sellers(() => {
    set_peer("B", :slow(2s))
    write_file("long.csv", header + rows)
    expect_firm(run_within_limits("long.csv 1"), "¥7.00")
  })
}

fn draw_passing_fault(edit rng: random.Rng, calls: Int) -> Fault {
  passing = PassingFault {
    pattern: Pattern.all[rng.below(Pattern.all.size)],
    server: ServerFault.all[rng.below(ServerFault.all.size)],
    tenths: 1 + rng.below(10),
    after: 0,
    retry_after: none,
  }

  waits: List<Int?> = [none, none, 1, 10, 20, 70]
  Fault { ..passing.fault(), after: rng.below(calls), retry_after: waits[rng.below(waits.size)] }
}

// A's calls for the list fit in a minute. Half the time B's do too, and then only B sells the last
// part. Otherwise B is slow. Either may have dead offers, and a fault at any call.
fn expect_no_offer_lost(seed: u32) {
  var rng = random.new(seed)
  batches = 1 + rng.below(6)
  size: Size = 2 * batches
  rows = sell_long_list(size, 20s, b_life: 20s + 10s * rng.below(9))
  spread = [1, 30, 400][rng.below(3)]
  for edit item in Peers.items { item.life += 1s * rng.below(spread) }
  for seller in ["A", "B"] {
    spare = if rng.below(2) == 0 { 0 } else { rng.below(4 * batches) }
    Peers.limits[seller] = Limits { batch_size: 2, calls_per_minute: batches + spare }
    if rng.below(2) == 0 { add_dead_offers(seller, 1 + rng.below(size)) }
    if rng.below(2) == 0 {
      Peers.faults[seller] = draw_passing_fault(edit rng, 6 * batches)
    }
  }

  is_b_prompt = rng.below(2) == 0
  if is_b_prompt {
    Peers.items.retain(item => item.sku != "A-P{size}")
  } else {
    Peers.limits["B"] = Limits { batch_size: 1, calls_per_minute: 1 + rng.below(9) }
  }

  with_sellers(() => {
    if not is_b_prompt { set_peer("B", :slow(1s * rng.below(9))) }
    write_file("long.csv", header + rows)
    expect_firm(run_within_limits("long.csv 1"), "¥{size + if is_b_prompt { 1 } else { 0 }}.00")
  })
}

test "if a minute's calls cover the list, no dead offer or passing fault costs a prompt seller's offers" (
  seed: u32,
) {
  expect_no_offer_lost(seed)
}

// ## Untidy replies

test "an odd entry for one part doesn't lose the others in its batch" {
  (entry, warnings) =
    each(("null", ""), (`"none"`, "A's offer for R was left out: it isn't a list of offers"))
  Peers.items = [sold("A", "S", 1), sold("B", "R", 2), sold("B", "S", 2)]
  Peers.odd_entries[("A", "R")] = entry
  Peers.use_default_limits()
  run = quote_rows(",R,1,,,\n,S,1,,,", "10")
  expect_firm(run, "¥30.00")
  expect warnings_of(run).join("\n") == warnings
}

test "an offer with a blank SKU is left out" {
  sku = each(" ", "", "\u{3000} ", `\t`)
  Peers.items = [Item { ..sold("A", "R", 1), sku }, sold("B", "R", 2)]
  Peers.use_default_limits()
  run = quote_rows(",R,1,,,", "10")
  expect_firm(run, "¥20.00")
  expect warnings_of(run) == ["A's offer for R was left out: has a blank SKU"]
}

test "a listing that has expired or is too slow doesn't hide a good one with its SKU" {
  first = sold("A", "R", 1)
  (dead, options) =
    each((Item { ..first, life: 0s }, ""), (Item { ..first, lead_days: 30 }, "--max-days 7"))
  Peers.items = [dead, sold("A", "R", 1.2)]
  Peers.use_default_limits()
  run = quote_rows(",R,1,,,", "10 {options}")
  expect_firm(run, "¥12.00")
  expect warnings_of(run).has("A's offer for R was left out: it repeats the SKU A-R")
  expect warnings_of(run).has("--max-days ruled out 1 offer") == (options != "")
}

test "a SKU that's listed again with a trailing space has just one stock" {
  first = stocked("A", "R", 1, 6)
  Peers.items = [first, Item { ..first, sku: "A-R " }]
  Peers.use_default_limits()
  run = quote_rows(",R,1,,,", "10")
  expect results(run)[1..] == ["Short: need 10 of R, and 6 can be had"] and run.exit_code == 1
  expect warnings_of(run) == ["A's offer for R was left out: it repeats the SKU A-R"]
}

data Repeat { is_live: Bool, is_in_time: Bool }

test "of a SKU's listings that are in time, the first live one is used, or else the first" (
  repeats: [Repeat; 4],
  under_r: Few,
) {
  // The price tells them apart. Some are listed under R, and the rest under its alternative.
  Peers.items = List.filled_by(4, at => Item {
    seller: "A",
    part: if at < under_r { "R" } else { "S" },
    sku: "same",
    price: money.Price.units((4 - at) * 1_000_000),
    lead_days: if repeats[at].is_in_time { 7 } else { 8 },
    life: if repeats[at].is_live { 1h } else { 0s },
  })

  Peers.use_default_limits()
  run = quote_rows(",R,1,,,S", "10 --max-days 7")
  expect warnings_of(run).count(warning => warning.ends_with("it repeats the SKU same")) == 3
  if repeats.find_where(repeat => repeat.is_in_time and repeat.is_live) is some(at) {
    expect_firm(run, "¥{4 - at}0.00")
  } else if repeats.find_where(repeat => repeat.is_in_time) is some(at) {
    expect run.stdout.contains("¥{4 - at}0.00") and run.stdout.contains("indicative")
  } else {
    expect run.stdout.contains("Short: need 10 of R or S, and 0 can be had")
  }
}

// ## What the warnings say

test "a redirect is explained in a buyer's words" {
  expect_reason(
    Behavior { response: :status(302), headers: [("location", "/elsewhere")] },
    "it redirected the call (302), so check its address",
  )
}

test "whatever status a distributor fails with, its warning gives that and what it means" {
  meanings: List<(List<Int>, Text)> = [
    ([301, 302, 303, 307, 308], "it redirected the call (#), so check its address"),
    ([401, 403], "it refused access (#), so check its token"),
    ([404, 405, 410], "it doesn't take such calls (#), so check its address"),
    ([400, 408, 409, 413, 422], "it refused the call (#)"),
    ([429, 503], "it was busy (#)"),
    ([500, 501, 502, 504, 507, 599], "it had a fault (#)"),
  ]
  (statuses, reason) = each(meanings)
  status = each(statuses)
  expect_reason(Behavior { response: :status(status) }, reason.replace("#", "{status}"))
}

test "however else a distributor fails, its warning says what it did" {
  (behavior, reason) = each(
    (Behavior { response: :down }, "it couldn't be reached, so check its address"),
    (Behavior { response: :stall }, "it didn't reply in time"),
    (Behavior { response: :drop }, "it broke off the call"),
    (Behavior { send_duration: 1m }, "it didn't finish its reply"),
    (Behavior { body: "<html>" }, "its reply couldn't be read as offers"),
    (Behavior { body: `{"currency": "CNY", "offers": 1}` }, "its reply couldn't be read as offers"),
    (Behavior { body: `{"currency": "USD", "offers": {}}` }, "its prices aren't in CNY"),
    (asking_to_wait(429, 1), "it was busy (429)"),
    (asking_to_wait(429, 200), "it was busy (429) and asked for too long a wait"),
    (asking_to_wait(503, 600), "it was busy (503) and asked for too long a wait"),
    (asking_to_wait(500, 600), "it had a fault (500) and asked for too long a wait"),
  )
  expect_reason(behavior, reason)
}
