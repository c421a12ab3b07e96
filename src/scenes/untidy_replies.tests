// Replies with odd entries, or blank or repeated SKUs.
import server/scenarios { Peers, write_file }
import ../main {
  expect_firm, header, quote_rows, results, run_within_limits, warnings_of, with_sellers,
}
import ../money
import ./sellers { Few, Item, Sellers, sold, stocked }

with scenarios
with Peers = Sellers {}

test "an offer that's flawed or repeated is left out with a warning" {
  Peers.items.push(Item { seller: "A", part: "C", sku: "a-r", price: 0.01 })
  Peers.items.push(Item { seller: "B", part: "C", sku: "b-0", price: 0.01, multiple: 0 })
  with_sellers(() => {
    run = run_within_limits("parts.csv 10")
    expect run.exit_code == 0 and run.stdout.contains("¥183.55")
    expect run.stdout.contains("A's offer for C was left out: it repeats the SKU a-r")
    expect run.stdout.contains("B's offer for C was left out: \"multiple\"")
  })
}

test "a SKU's stock is spent once, but the same SKU at the other seller has its own" {
  Peers.items = [
    Item { seller: "A", part: "X", sku: "same", price: 1 },
    Item { seller: "A", part: "Y", sku: "same", price: 1 },
    Item { seller: "B", part: "X", sku: "same", price: 2 },
  ]
  with_sellers(() => {
    write_file("two.csv", header + ",X,1,,,\n,Y,1,,,X\n")
    expect run_within_limits("two.csv 5000").stdout.contains("¥10,000.00")
    expect run_within_limits("two.csv 5001").stdout.contains("¥10,004.00")
  })
}

test "an odd entry for one part doesn't lose the others in its batch" {
  (entry, warnings) =
    each(("null", ""), (`"none"`, "A's offer for R was left out: it isn't a list of offers"))
  Peers.items = [sold("A", "S", 1), sold("B", "R", 2), sold("B", "S", 2)]
  Peers.odd_entries[("A", "R")] = entry
  Peers.use_default_limits()
  run = quote_rows(",R,1,,,\n,S,1,,,", "10")
  expect_firm(run, "¥30.00")
  expect warnings_of(run).join("\n") == warnings
}

test "an offer with a blank SKU is left out" {
  sku = each(" ", "", "\u{3000} ", `\t`)
  Peers.items = [Item { ..sold("A", "R", 1), sku }, sold("B", "R", 2)]
  Peers.use_default_limits()
  run = quote_rows(",R,1,,,", "10")
  expect_firm(run, "¥20.00")
  expect warnings_of(run) == ["A's offer for R was left out: has a blank SKU"]
}

test "a listing that has expired or is too slow doesn't hide a good one with its SKU" {
  first = sold("A", "R", 1)
  (dead, options) =
    each((Item { ..first, life: 0s }, ""), (Item { ..first, lead_days: 30 }, "--max-days 7"))
  Peers.items = [dead, sold("A", "R", 1.2)]
  Peers.use_default_limits()
  run = quote_rows(",R,1,,,", "10 {options}")
  expect_firm(run, "¥12.00")
  expect warnings_of(run).has("A's offer for R was left out: it repeats the SKU A-R")
  expect warnings_of(run).has("--max-days ruled out 1 offer") == (options != "")
}

test "a SKU that's listed again with a trailing space has just one stock" {
  first = stocked("A", "R", 1, 6)
  Peers.items = [first, Item { ..first, sku: "A-R " }]
  Peers.use_default_limits()
  run = quote_rows(",R,1,,,", "10")
  expect results(run)[1..] == ["Short: need 10 of R, and 6 can be had"] and run.exit_code == 1
  expect warnings_of(run) == ["A's offer for R was left out: it repeats the SKU A-R"]
}

data Repeat { is_live: Bool, is_in_time: Bool }

test "of a SKU's listings that are in time, the first live one is used, or else the first" (
  repeats: [Repeat; 4],
  under_r: Few,
) {
  // The price tells them apart. Some are listed under R, and the rest under its alternative.
  Peers.items = List.filled_by(4, at => Item {
    seller: "A",
    part: if at < under_r { "R" } else { "S" },
    sku: "same",
    price: money.Price.units((4 - at) * 1_000_000),
    lead_days: if repeats[at].is_in_time { 7 } else { 8 },
    life: if repeats[at].is_live { 1h } else { 0s },
  })

  Peers.use_default_limits()
  run = quote_rows(",R,1,,,S", "10 --max-days 7")
  expect warnings_of(run).count(warning => warning.ends_with("it repeats the SKU same")) == 3
  if repeats.find_where(repeat => repeat.is_in_time and repeat.is_live) is some(at) {
    expect_firm(run, "¥{4 - at}0.00")
  } else if repeats.find_where(repeat => repeat.is_in_time) is some(at) {
    expect run.stdout.contains("¥{4 - at}0.00") and run.stdout.contains("indicative")
  } else {
    expect run.stdout.contains("Short: need 10 of R or S, and 0 can be had")
  }
}
