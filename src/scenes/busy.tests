// Distributors that are busy for a while, or for good.
import random
import server/scenarios { Peers, set_peer, write_file }
import ../main { expect_firm, header, quote_rows, run_within_limits, warnings_of, with_sellers }
import ./sellers {
  Fault, Few, Item, Lifetime, Limits, Sellers, ServerFault, sell_brief_offers, sell_everything,
  sold, stall,
}

with scenarios
with Peers = Sellers {}

test "a distributor that's busy for a while is waited for" {
  phase = each((429, 60s), (503, 5s))
  Peers.items = [sold("A", "R", 1), sold("B", "R", 2)]
  Peers.faults["A"] = Fault { phases: [phase] }
  if each(false, true) { Peers.faults["B"] = Fault { phases: [phase] } }
  Peers.use_default_limits()
  run = quote_rows(",R,1,,,", "10")
  expect_firm(run, "¥10.00")
  expect warnings_of(run).is_empty() and run.stderr == ""
}

type Tenths = Int where 1 <= it <= 10
type Calls = Int where 0 <= it <= 9

type Pattern = limited | failing | limited_then_failing | failing_then_limited | restarting

// A fault that lasts for some tenths of the time that has to be allowed for it.
data PassingFault {
  pattern: Pattern,
  server: ServerFault,
  tenths: Tenths,
  after: Calls,
  retry_after: Tenths?,
}

fn PassingFault.fault(self) -> Fault {
  limited = (429, 6.5s * @tenths)
  failing = (@server.status, 1.5s * @tenths)
  phases: List<(Int, Duration)> = match @pattern {
    :limited => [limited]
    :failing => [failing]
    :limited_then_failing => [limited, failing]
    :failing_then_limited => [failing, limited]
    :restarting => [(@server.status, 0.5s * @tenths), (0, 1s * @tenths)]
  }

  Fault { phases, after: @after, retry_after: @retry_after }
}

test "a passing fault costs nothing, at any call and any rate" (
  faults: [PassingFault; 2],
  calls_per_minute: Few?,
  delay: Tenths,
) {
  for at, seller in ["A", "B"] {
    Peers.limits[seller] = Limits { batch_size: 1, calls_per_minute: calls_per_minute else 30 }
    Peers.faults[seller] = Fault {
      ..faults[at].fault(),
      after: faults[at].after % 5,
      delay: 1s * (delay - 1),
    }
  }

  with_sellers(() => {
    run = run_within_limits("parts.csv 10")
    expect_firm(run, "¥183.55")
    expect warnings_of(run).is_empty() and Peers.faults.all((_, fault) => fault.start is not none)
  })
}

test "a passing fault costs nothing while offers are being refreshed either" (
  passing: PassingFault,
  lives: [Lifetime; 4],
  b_lives: [Lifetime; 4],
  batch_size: Few,
  calls_per_minute: Few,
) {
  sell_brief_offers(lives)
  sell_everything("B", 2, b_lives, shortest: 0s)
  Peers.limits["B"] = Limits { batch_size, calls_per_minute }
  Peers.faults["A"] = passing.fault()
  with_sellers(() => {
    set_peer("B", :slow(8s))
    expect_firm(run_within_limits("parts.csv 10"), "¥101.00")
  })
}

test "whenever a fault begins, the quote is firm, at A's prices if it passes and B's if not" {
  (phase, total) = each(
    ((429, 65s), "¥101.00"),
    ((503, 15s), "¥101.00"),
    ((429, 24h), "¥202.00"),
    ((503, 24h), "¥202.00"),
  )

  // A gets two calls in each of four rounds, and two in catching up.
  Peers.faults["A"] = Fault { phases: [phase], after: each(0..10), retry_after: each(none, 1) }
  sell_brief_offers([0; 4])
  sell_everything("B", 2, [0; 4], shortest: 45s)
  Peers.limits["B"] = Limits { batch_size: 5, calls_per_minute: 30 }
  with_sellers(() => {
    set_peer("B", :slow(8s))
    expect_firm(run_within_limits("parts.csv 10"), total)
    expect Peers.faults["A"].start is not none
  })
}

table Misstep | status: Int {
  limited     | 429
  broken      | 500
  unavailable | 503
  hanging_up  | 0
  stalling    | stall
}

test "at the default rate, a distributor that never recovers costs two minutes at most" (
  first: ServerFault?,
  later: [Misstep; 2],
  lengths: [Tenths; 2],
  is_steady: Bool,
  delay: Tenths,
  batches: Tenths,
  retry_after: Tenths?,
) {
  status = first?.status else 429
  phases: List<(Int, Duration)> = [
    (status, if is_steady { 24h } else { 7s * lengths[0] }),
    (later[0].status, 7s * lengths[1]),
    (later[1].status, 24h),
  ]
  Peers.faults["A"] = Fault { phases, delay: 1s * (delay - 1), retry_after }
  Peers.items = [sold("A", "R", 1), sold("B", "R", 2)]
  unsold = List.filled_by(20 * batches - 1, n => "P{n}")
  Peers.use_default_limits()
  run = quote_rows(",R,1,,,{unsold.join("|")}", "10")
  expect_firm(run, "¥20.00")
  expect warnings_of(run).size == 1 and Clock.now() <= Peers.calls[0].at + 2m
}

// ## Long lists whose offers don't last

// Returns the rows for P1 and on. A sells each at ¥1 for this long, and B at ¥2.
fn sell_long_list(size: Size, life: Duration, b_life: Duration = 1h) -> Text {
  names = List.filled_by(size, n => "P{n + 1}")
  Peers.items = names.map(part => Item { ..sold("A", part, 1), life })
    + names.map(part => Item { ..sold("B", part, 2), life: b_life })
  names.map(name => ",{name},1,,,\n").join("")
}

fn add_dead_offers(seller: Str, count: Size) {
  for n in 1..=count {
    Peers.items.push(Item { ..sold(seller, "P{n}", 3), sku: "dead-{n}", life: -24h })
  }
}

test "dead offers don't cost the live ones on a long list" {
  (size, dead, total) = each<(Size, Size, Str)>((560, 1, "¥5,600.00"), (160, 160, "¥1,600.00"))
  rows = sell_long_list(size, 30s)
  add_dead_offers("A", dead)
  Peers.use_default_limits()
  expect_firm(quote_rows(rows, "10"), total)
}

test "half a minute of 429s doesn't cost any offers on a long list" {
  (size, life, after, total) =
    each<(Size, Duration, Int, Str)>((600, 30s, 0, "¥6,000.00"), (400, 20s, 11, "¥4,000.00"))
  Peers.faults["A"] = Fault { phases: [(429, 30s)], after }
  Peers.use_default_limits()
  run = quote_rows(sell_long_list(size, life), "10")
  expect_firm(run, total)
  expect warnings_of(run).is_empty()
}

test "the wait for a prompt seller's turns doesn't cost a slow one's offers" {
  rows = sell_long_list(6, 20s, b_life: 30s)
  add_dead_offers("A", 1)
  Peers.items.retain(item => item.sku != "A-P6")
  Peers.limits["A"] = Limits { batch_size: 2, calls_per_minute: each(3..8) }
  Peers.limits["B"] = Limits { batch_size: 6, calls_per_minute: 30 }
  if each(false, true) { Peers.faults["A"] = Fault { phases: [(429, 30s)] } }
  with_sellers(() => {
    set_peer("B", :slow(2s))
    write_file("long.csv", header + rows)
    expect_firm(run_within_limits("long.csv 1"), "¥7.00")
  })
}

fn draw_passing_fault(edit rng: random.Rng, calls: Int) -> Fault {
  passing = PassingFault {
    pattern: Pattern.all[rng.below(Pattern.all.size)],
    server: ServerFault.all[rng.below(ServerFault.all.size)],
    tenths: 1 + rng.below(10),
    after: 0,
    retry_after: none,
  }

  waits: List<Int?> = [none, none, 1, 10, 20, 70]
  Fault { ..passing.fault(), after: rng.below(calls), retry_after: waits[rng.below(waits.size)] }
}

// A's calls for the list fit in a minute. Half the time B's do too, and then only B sells the last
// part. Otherwise B is slow. Either may have dead offers, and a fault at any call.
fn expect_no_offer_lost(seed: u32) {
  var rng = random.new(seed)
  batches = 1 + rng.below(6)
  size: Size = 2 * batches
  rows = sell_long_list(size, 20s, b_life: 20s + 10s * rng.below(9))
  spread = [1, 30, 400][rng.below(3)]
  for edit item in Peers.items { item.life += 1s * rng.below(spread) }
  for seller in ["A", "B"] {
    spare = if rng.below(2) == 0 { 0 } else { rng.below(4 * batches) }
    Peers.limits[seller] = Limits { batch_size: 2, calls_per_minute: batches + spare }
    if rng.below(2) == 0 { add_dead_offers(seller, 1 + rng.below(size)) }
    if rng.below(2) == 0 {
      Peers.faults[seller] = draw_passing_fault(edit rng, 6 * batches)
    }
  }

  is_b_prompt = rng.below(2) == 0
  if is_b_prompt {
    Peers.items.retain(item => item.sku != "A-P{size}")
  } else {
    Peers.limits["B"] = Limits { batch_size: 1, calls_per_minute: 1 + rng.below(9) }
  }

  with_sellers(() => {
    if not is_b_prompt { set_peer("B", :slow(1s * rng.below(9))) }
    write_file("long.csv", header + rows)
    expect_firm(run_within_limits("long.csv 1"), "¥{size + if is_b_prompt { 1 } else { 0 }}.00")
  })
}

test "if a minute's calls cover the list, no dead offer or passing fault costs a prompt seller's offers" (
  seed: u32,
) {
  expect_no_offer_lost(seed)
}
