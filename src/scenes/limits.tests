// Batch sizes and rate limits.
import server/scenarios { Peers, checkpoint, set_peer, start_command, wait, write_file }
import ../main { header, run_within_limits, with_sellers }
import ./sellers { Limits, Sellers, calls_to, default_limits, expect_limits_kept, peak }

with scenarios
with Peers = Sellers {}

// Makes a list of parts that nobody sells, and returns their names.
fn write_long_list(size: Size) -> List<Text> {
  names = List.filled_by(size, n => "P{n}")
  write_file("long.csv", header + names.map(name => ",{name},1,,,\n").join(""))
  names
}

test "each distributor is asked up to its own limits, and no further" {
  (small, large) = each(("A", "B"), ("B", "A"))
  (low, high) = each((1, 5), (5, 1))
  Peers.limits[small] = Limits { batch_size: 2, calls_per_minute: low }
  Peers.limits[large] = Limits { batch_size: 3, calls_per_minute: high }
  with_sellers(() => {
    names = write_long_list(19)
    start = checkpoint()
    expect run_within_limits("long.csv 1").exit_code == 1
    for seller in ["A", "B"] {
      expect peak(seller, start) == Peers.limits[seller]
      expect Peers.asked_of(seller).join(" ") == names.join(" ")
    }
  })
}

test "a distributor whose limits aren't set gets the defaults, and not the other's" {
  (configured, other) = each(("A", "B"), ("B", "A"))
  Peers.limits[configured] = Limits { batch_size: 50, calls_per_minute: 5 }
  Peers.limits[other] = default_limits
  with_sellers(() => {
    _ = write_long_list(20 * 31)
    start = checkpoint()
    expect run_within_limits("long.csv 1").exit_code == 1
    for seller in ["A", "B"] { expect peak(seller, start) == Peers.limits[seller] }
  })
}

test "a distributor doesn't wait for the other's rate limit" {
  (slow, quick) = each(("A", "B"), ("B", "A"))
  Peers.limits[slow] = Limits { batch_size: 1, calls_per_minute: 1 }
  Peers.limits[quick] = Limits { batch_size: 1, calls_per_minute: 5 }
  with_sellers(() => {
    process = start_command("parts.csv 10")
    wait(10s)
    expect Peers.asked_of(slow).size == 1 and Peers.asked_of(quick).size == 5
    expect process.wait_for_exit(10m) == 0
  })
}

test "calls that fail, and their retries, count against the rate limit" {
  (failing, other) = each(("A", "B"), ("B", "A"))

  // A busy seller is also owed the tries that are begun while it has time to recover.
  (calls_per_minute, owed) = each((1, 2), (2, 3))
  (response, calls) = each<(scenarios.PeerResponse, Int)>(
    (:status(400), 3),
    (:status(429), 9 + owed),
    (:status(500), 9 + owed),
    (:status(502), 9 + owed),
    (:status(503), 9 + owed),
    (:status(504), 9 + owed),
    (:drop, 9),
    (:stall, 9),
  )
  Peers.limits[failing] = Limits { batch_size: 2, calls_per_minute }
  with_sellers(() => {
    _ = write_long_list(9)
    set_peer(failing, response)
    start = checkpoint()
    expect run_within_limits("long.csv 1").exit_code == 1

    // The seller is dropped after three batches, and the other one is still asked for everything.
    expect calls_to(failing, start).size == calls
    expect peak(failing, start) == Peers.limits[failing]
    expect Peers.asked_of(other).join(" ").words().count() == 9
  })
}

test "a distributor is only dropped for failures that come in a row" {
  Peers.limits["A"] = Limits { batch_size: 1, calls_per_minute: 1 }
  with_sellers(() => {
    start = checkpoint()
    process = start_command("parts.csv 10")
    for status in [400, 400, 200, 400, 400] {
      set_peer("A", if status == 200 { :ok } else { :status(status) })
      wait(if calls_to("A", start).is_empty() { 30s } else { 1m })
    }

    set_peer("A", :ok)
    expect process.wait_for_exit(1h) == 0 and not process.stdout().contains("Warning")
    expect Peers.asked_of("A") == ["U", "R", "C", "V", "J"]
    expect_limits_kept(start)
  })
}

test "whatever fails, first calls, retries and refreshes keep to the limits together" {
  Peers.limits["B"] = Limits { batch_size: 1, calls_per_minute: 3 }
  for edit item in Peers.items { item.life = 20s }
  with_sellers(() => {
    set_peer("A", :flaky(50))
    set_peer("B", :flaky(50))
    start = checkpoint()
    _ = simulate(only: [], () => run_within_limits("parts.csv 10"))

    // Each seller got more calls than one minute allows, so its limit was put to the test.
    expect Peers.limits.all((seller, limits) => {
      calls_to(seller, start).size > limits.calls_per_minute
    })
  })
}
