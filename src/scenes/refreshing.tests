// Offers that expire during the run.
//
// The usual limits make the first round last a minute, so an offer that lasts 30 s expires in it.
import time
import server/scenarios { Peers, checkpoint, set_peer, start_command, wait }
import ../main { run_within_limits, with_sellers }
import ./sellers {
  Few, Item, Lifetime, Limits, Sellers, calls_to, default_limits, expect_limits_kept,
  sell_everything,
}

with scenarios
with Peers = Sellers {}

test "an offer that expires during the run is refreshed, and its new price is used" {
  Peers.change("a-c", item => item.life = 30s)
  with_sellers(() => {
    process = start_command("parts.csv 10")
    wait(10s)
    Peers.change("a-c", item => item.price = 0.15)
    expect process.wait_for_exit(10m) == 0
    expect process.stdout().contains("¥184.05") and not process.stdout().contains("Warning")
    expect process.stdout().contains("firm until 2027-03-01 17:01:31")
    expect Peers.asked_of("A") == ["R C", "U V", "J", "C"] and Peers.asked_of("B").size == 2
  })
}

test "a part is refreshed even if only one of its offers has expired" {
  Peers.items.push(Item { seller: "A", part: "C", sku: "a-c-brief", price: 0.05, life: 30s })
  with_sellers(() => {
    run = run_within_limits("parts.csv 10")
    expect run.exit_code == 0 and run.stdout.contains("a-c-brief")
    expect Peers.asked_of("A") == ["R C", "U V", "J", "C"]
  })
}

test "an offer that would expire while a refresh waits its turn goes in the same call" {
  Peers.limits["A"] = Limits { batch_size: 20, calls_per_minute: 1 }
  Peers.items.retain(item => item.seller == "A")
  Peers.items.push(Item { seller: "A", part: "V", sku: "a-v", price: 99, life: 0s })
  Peers.change("a-c", item => item.life = 45s)
  with_sellers(() => {
    run = run_within_limits("parts.csv 10")
    expect run.exit_code == 0 and run.stdout.contains("a-c")
  })
}

test "an offer that's withdrawn when it's refreshed isn't used" {
  Peers.change("b-v", item => item.life = 30s)
  with_sellers(() => {
    process = start_command("parts.csv 10")
    wait(10s)
    Peers.items.retain(item => item.sku != "b-v")
    expect process.wait_for_exit(10m) == 0
    expect process.stdout().contains("a-u") and not process.stdout().contains("b-v")
  })
}

test "an offer that stays expired gives way to a dearer one" {
  Peers.change("a-c", item => item.life = 0s)
  with_sellers(() => {
    run = run_within_limits("parts.csv 10")
    expect run.exit_code == 0 and run.stdout.contains("b-c") and not run.stdout.contains("a-c")
    expect run.stdout.contains("Warning: A has expired offers for 1 of 5 parts")
    expect Peers.asked_of("A") == ["R C", "U V", "J", "C", "C", "C"]
  })
}

test "if the only offer can't be refreshed, the quote isn't firm" {
  Peers.items.retain(item => item.sku != "b-c")
  Peers.change("a-c", item => item.life = 30s)
  with_sellers(() => {
    process = start_command("parts.csv 10")
    wait(10s)
    set_peer("A", :down)
    expect process.wait_for_exit(1h) == 1
    expect process.stdout().contains("indicative") and process.stdout().contains("EXPIRED")
    expect not process.stdout().contains("firm")
  })
}

test "an offer that expires while the other distributor is awaited isn't firm" {
  Peers.items.retain(item => item.sku != "b-c")
  Peers.change("a-c", item => item.life = 2s)
  Peers.change("b-r", item => item.life = 0s)
  with_sellers(() => {
    set_peer("B", :slow(8s))
    start = checkpoint()
    process = start_command("parts.csv 10")

    // A's offer is live when B's third and last refresh begins, and A is gone before it ends.
    while calls_to("B", start).size < 2 + 3 { wait(100ms) }
    expect Peers.expiries["a-c"] > Clock.now()
    set_peer("A", :down)
    expect process.wait_for_exit(1h) == 1 and process.stdout().contains("indicative")
    expect_limits_kept(start)
  })
}

test "offers that expire while the other distributor is awaited are renewed" {
  Peers.limits["A"] = default_limits
  Peers.limits["B"] = Limits { batch_size: 2, calls_per_minute: 1 }
  Peers.items.retain(item => item.sku != "b-v")
  for edit item in Peers.items { item.life = 45s }
  with_sellers(() => {
    run = run_within_limits("parts.csv 500")
    expect run.exit_code == 0 and run.stdout.contains("¥10,080.00")
  })
}

test "an offer that expires during the quicker distributor's last call is renewed too" {
  for seller in ["A", "B"] {
    Peers.limits[seller] = Limits { batch_size: 1, calls_per_minute: 30 }
  }

  // B's rounds end at 45, 54, 63 and 72 s. A is asked for R from 63 to 65 s, and C lasts until 64
  // s.
  Peers.change("a-r", item => item.life = 0s)
  Peers.change("a-c", item => item.life = 60s)
  Peers.change("b-j", item => item.life = 0s)
  with_sellers(() => {
    set_peer("A", :slow(2s))
    set_peer("B", :slow(9s))
    run = run_within_limits("parts.csv 10")
    expect run.exit_code == 0 and run.stdout.contains("a-c")
  })
}

test "catching up doesn't wait so long that the other distributor's offers expire" {
  Peers.limits["A"] = Limits { batch_size: 5, calls_per_minute: 1 }
  Peers.limits["B"] = Limits { batch_size: 5, calls_per_minute: 30 }

  // B's four rounds take 32 s, and A's offer expires in the last. A's next turn is at 61 s.
  Peers.change("a-c", item => item.life = 28s)
  Peers.change("b-r", item => item.life = 0s)
  Peers.change("b-c", item => item.life = 70s)
  with_sellers(() => {
    set_peer("B", :slow(8s))
    process = start_command("parts.csv 10")
    wait(1s)

    // A 503 may pass, so A then gets four more turns, and B catches up after those.
    (response, limit) =
      each<(scenarios.PeerResponse, Duration)>((:stall, 63s), (:status(503), 315s))
    set_peer("A", response)
    expect process.wait_for_exit(limit) == 0 and process.stdout().contains("b-c")
    expect process.stdout().contains("Warning: A has expired offers for 1 of 5 parts")
  })
}

test "a seller that has every part and answers at once gives a firm quote, however slow the other is" (
  is_a_quick: Bool,
  quick_lives: [Lifetime; 4],
  slow_lives: [Lifetime; 4],
  batch_size: Few,
  calls_per_minute: Few,
  delay: Few,
) {
  (quick, slow) = if is_a_quick { ("A", "B") } else { ("B", "A") }
  Peers.limits[quick] = Limits { batch_size: 2, calls_per_minute: 30 }
  Peers.limits[slow] = Limits { batch_size, calls_per_minute }
  Peers.items = []
  sell_everything(quick, 1, quick_lives, shortest: 5s)
  sell_everything(slow, 2, slow_lives, shortest: 0s)
  with_sellers(() => {
    set_peer(slow, :slow(2s * delay))
    run = run_within_limits("parts.csv 10")

    // All 101 pieces are at the quick seller's price.
    expect run.exit_code == 0 and run.stdout.contains("¥101.00")
  })
}

test "a list whose offers fit in one call gets a firm quote, whenever they expire" (
  lives: [Lifetime; 4],
  calls_per_minute: Few,
  has_dead_offer: Bool,
) {
  // V makes the run wait, by needing a second call or by having an offer that's always expired.
  Peers.limits["A"] = Limits { batch_size: if has_dead_offer { 5 } else { 4 }, calls_per_minute }
  Peers.items = []
  sell_everything("A", 1, lives, shortest: 5s)
  if has_dead_offer {
    Peers.items.push(Item { seller: "A", part: "V", sku: "v", price: 2, life: 0s })
  }

  with_sellers(() => {
    run = run_within_limits("parts.csv 10")
    expect run.exit_code == 0 and run.stdout.contains("¥101.00")
  })
}

test "a batch that failed is asked again" {
  with_sellers(() => {
    set_peer("A", :status(400))
    process = start_command("parts.csv 10")
    wait(1s)
    set_peer("A", :ok)
    expect process.wait_for_exit(1h) == 0
    expect process.stdout().contains("¥183.55") and not process.stdout().contains("Warning")
  })
}

test "whatever fails, a firm quote has every part, on offers that are still open" {
  life = each(45s, 3m)
  for edit item in Peers.items { item.life = life }
  with_sellers(() => {
    set_peer("A", :flaky(30))
    set_peer("B", :flaky(30))
    run = simulate(only: [], () => run_within_limits("parts.csv 10"))
    expect run.exit_code is 0 | 1 | 3
    expect (run.exit_code == 0) == run.stdout.contains("firm until")
    if run.stdout.cut_text("firm until ") is (_, some(rest)) {
      until = time.parse("{rest.first_bytes(19)}+08:00") else panic("a firm quote has a time")
      used = Peers.expiries.filter((sku, _) => run.stdout.contains(sku))
      expect used.size == 4 and until + 1s > Clock.now()
      expect used.all((_, expiry) => until <= expiry)
    }
  })
}
