// Distributors that ask for a wait, with a Retry-After.
import server/scenarios {
  Behavior, Peers, checkpoint, set_peer, set_peer_behavior, start_command, wait, write_file,
}
import ../main {
  expect_firm, expect_reason, header, quote_rows, run_within_limits, warnings_of, with_sellers,
}
import ./sellers {
  Fault, Limits, Sellers, ServerFault, asking_to_wait, calls_to, default_limits, sell_brief_offers,
  sold,
}

with scenarios
with Peers = Sellers {}

test "a distributor that asks for a wait gets it, and is then asked again" {
  with_sellers(() => {
    set_peer_behavior("A", asking_to_wait(429, 100))
    start = Clock.now()
    process = start_command("parts.csv 10")
    wait(1s)
    set_peer("A", :ok)
    expect process.wait_for_exit(1h) == 0
    expect process.stdout().contains("¥183.55") and not process.stdout().contains("Warning")
    expect Peers.calls.all(call => call.seller == "B" or call.at >= start + 100s)
  })
}

test "a Retry-After is obeyed on just six statuses" {
  status = each(400, 401, 403, 408, 413, 429, 500, 501, 502, 503, 504, 505, 506, 507, 508, 522)
  Peers.use_default_limits()
  with_sellers(() => {
    set_peer_behavior("A", asking_to_wait(status, 100))
    start = checkpoint()
    expect run_within_limits("parts.csv 10").exit_code == 0
    calls = calls_to("A", start)
    expect (calls[1].at >= calls[0].at + 100_000) == (status is 429 | 500 | 502 | 503 | 504 | 507)
  })
}

test "a call waits for up to five minutes, and no longer" {
  (seconds, calls) = each((290, 2), (310, 1))
  Peers.limits["A"] = Limits { batch_size: 5, calls_per_minute: 2 }
  with_sellers(() => {
    set_peer_behavior("A", asking_to_wait(429, seconds))
    start = checkpoint()
    process = start_command("parts.csv 10")
    wait(1s)
    set_peer("A", :ok)
    expect process.wait_for_exit(1h) == 0
    expect calls_to("A", start).size == calls
    expect process.stdout().contains("A gave no answer") == (calls == 1)
  })
}

test "a wait that's longer than a call may take is obeyed by the later batches too" {
  with_sellers(() => {
    set_peer_behavior("A", asking_to_wait(429, 3600))
    start = checkpoint()
    run = run_within_limits("parts.csv 10")
    expect run.exit_code == 0 and run.stdout.contains("Warning: A gave no answer for 5 of 5 parts")
    expect calls_to("A", start).size == 1
  })
}

test "other failures, and those with a long Retry-After, get no extra tries or time" {
  (behavior, calls, limit) = each(
    (Behavior { response: :status(401) }, 3, 100ms),
    (Behavior { response: :status(501) }, 3, 100ms),
    (Behavior { response: :drop }, 9, 1s),
    (Behavior { response: :stall }, 9, 91s),
    (asking_to_wait(401, 2), 3, 100ms),
    (asking_to_wait(507, 2), 9, 17s),
    (asking_to_wait(429, 65), 9, 521s),
    (asking_to_wait(500, 15), 9, 121s),
  )
  Peers.use_default_limits()
  with_sellers(() => {
    set_peer_behavior("A", behavior)
    start = checkpoint()
    expect start_command("parts.csv 10").wait_for_exit(limit) == 0
    expect calls_to("A", start).size == calls
  })
}

test "a distributor that asks for short waits has the same time to recover" {
  (length, total, warnings) = each((20s, "¥10.00", 0), (65s, "¥10.00", 0), (24h, "¥20.00", 1))
  Peers.items = [sold("A", "R", 1), sold("B", "R", 2)]
  Peers.faults["A"] = Fault { phases: [(429, length)], retry_after: 1 }
  Peers.use_default_limits()
  run = quote_rows(",R,1,,,", "10")
  expect_firm(run, total)
  expect warnings_of(run).size == warnings and Clock.now() <= Peers.calls[0].at + 2m
}

test "every short wait is obeyed, for the time to recover and for at least eight waits" {
  (status, grace) = each((429, 65), (500, 15), (503, 15))
  seconds = each(1, 2, 8, 14, grace - 1)
  for _, edit limits in Peers.limits { limits = Limits { batch_size: 2, calls_per_minute: 30 } }
  with_sellers(() => {
    set_peer_behavior("A", asking_to_wait(status, seconds))
    start = checkpoint()
    expect run_within_limits("parts.csv 10").exit_code == 0
    times = calls_to("A", start).map(call => call.at)
    for at in 1..times.size { expect times[at] >= times[at - 1] + 1_000 * seconds }
    expect times[times.size - 1] >= times[0] + 1_000 * max(grace, 8 * seconds)
  })
}

test "a Retry-After is obeyed in the middle of a busy spell" {
  Peers.limits["A"] = default_limits
  with_sellers(() => {
    set_peer("A", :status(429))
    process = start_command("parts.csv 10")
    wait(20s)
    set_peer_behavior("A", asking_to_wait(each(429, 500, 503), 100))
    start = checkpoint()
    wait(20s)
    set_peer("A", :ok)
    expect process.wait_for_exit(100s) == 0 and not process.stdout().contains("Warning")
    calls = calls_to("A", start)
    expect calls.size == 2 and calls[1].at >= calls[0].at + 100_000
  })
}

test "a long Retry-After on a 502 is obeyed between batches too" {
  Peers.items = [sold("A", "R", 1), sold("B", "R", 2)]
  Peers.limits["A"] = default_limits
  Peers.faults["A"] = Fault { phases: [(502, 150s)], retry_after: 20 }
  with_sellers(() => {
    write_file("one.csv", header + ",R,1,,,")
    start = checkpoint()
    expect_firm(run_within_limits("one.csv 10"), "¥10.00")
    times = calls_to("A", start).map(call => call.at)
    for at in 1..times.size { expect times[at] >= times[at - 1] + 20_000 }
  })
}

test "a 500 that asks for too long a wait gets one call" {
  Peers.items = [sold("A", "R", 1), sold("B", "R", 2)]
  Peers.limits["A"] = default_limits
  Peers.faults["A"] = Fault { phases: [(500, 24h)], retry_after: 600 }
  with_sellers(() => {
    write_file("one.csv", header + ",R,1,,,")
    start = checkpoint()
    run = run_within_limits("one.csv 10")
    expect_firm(run, "¥20.00")
    expect calls_to("A", start).size == 1 and warnings_of(run).size == 1
  })
}

test "a Retry-After on a 500, 502 or 504 leads to the same calls and quote as on a 503" {
  retry_after = each(1, 14, 15, 40, 120, 299, 301, 600)
  length = each(10s, 150s, 24h)

  // A gets two calls in each of four rounds, and two in catching up.
  after = each(0, 1, 7, 8)
  sell_brief_offers([0, 1, 2, 9])
  Peers.limits["B"] = Limits { batch_size: 5, calls_per_minute: 30 }
  with_sellers(() => {
    set_peer("B", :slow(8s))
    outcomes = ServerFault.all.map(server => {
      Peers.calls = []
      Peers.faults["A"] = Fault { phases: [(server.status, length)], after, retry_after }
      start = checkpoint()
      run = run_within_limits("parts.csv 10")
      calls = calls_to("A", start)
      seconds = calls.map(call => (call.at - calls[0].at) / 1_000)
      warnings = warnings_of(run).join("\n").replace("was busy", "had a fault")
      (seconds, run.exit_code, warnings.replace("{server.status}", "#"))
    })

    for outcome in outcomes { expect outcome == outcomes[Int(ServerFault.unavailable)] }
  })
}

test "a wait that's too long is refused at once, and explained in a buyer's words" {
  expect_reason(asking_to_wait(429, 600), "it was busy (429) and asked for too long a wait")
  expect Clock.now() < Peers.calls[0].at + 1s
}

test "a Retry-After counts even if the rest of its response never comes" {
  expect_reason(
    Behavior { ..asking_to_wait(429, 600), body: "busy ".repeat(1_000), send_duration: 1m },
    "it was busy (429) and asked for too long a wait",
  )
}
