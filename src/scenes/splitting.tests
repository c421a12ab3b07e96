// Splitting a line between offers.
import server/scenarios { CommandResult, Peers }
import ../main { expect_firm, quote_rows, results }
import ../money
import ./sellers { Item, Sellers, sell_600_each, sold, stocked }

with scenarios
with Peers = Sellers {}

test "two offers cover a line that neither could" {
  (days, date) = each((9, "2027-03-10"), (3, "2027-03-04"))
  sell_600_each(days)
  run = quote_rows(",R,1,,,,", "1000")
  expect run.exit_code == 0
    and results(run) == [
      "1,000 ¥1.08 ¥1,080.00 {date} R firm until 2027-03-01 18:00:00",
      "R A A-R bag 600 600 ¥1.00 ¥600.00 3 split: 600 of 1,000 R",
      "R B B-R bag 400 400 ¥1.20 ¥480.00 {days} split: 400 of 1,000 R",
    ]
}

test "a short line says how many can be had" {
  sell_600_each(9)
  (row, arguments, line) = each(
    (",R,1,,,,", "1000 --max-days 7", "Short: need 1,000 of R, and 600 can be had"),
    (",R,1,,,,yes", "1000", "Short: need 1,000 of R, and 600 can be had"),
    (",R,1,,,,", "1300", "Short: need 1,300 of R, and 1,200 can be had"),
  )
  run = quote_rows(row, arguments)
  expect run.exit_code == 1 and results(run)[1..] == [line]
}

test "a line is bought as whole reels, and the rest loose" {
  Peers.items = [
    Item { ..stocked("A", "U", 2.75, 10_000_000_000), multiple: 2_500 },
    stocked("B", "U", 4.6, 10_000_000_000),
  ]
  (loss, modules, total, bought) = each(
    ("", "2513", "¥6,934.80", "2,500 13"),
    ("20", "2513", "¥7,118.80", "2,500 53"),
    ("", "1000000013", "¥2,750,000,059.80", "1,000,000,000 13"),
  )
  run = quote_rows(",U,1,,{loss},,", modules)
  expect_firm(run, total)
  expect results(run)[1..].map(row => "{row.words().list()[5]}").join(" ") == bought
}

test "a split has to save more than --min-saving" {
  Peers.items = [Item { ..sold("A", "R", 0.01), multiple: 1_000 }, sold("B", "R", 0.1)]
  (option, total) = each(("", "¥20.00"), ("--min-saving 9", "¥20.00"), ("--min-saving 8", "¥11.00"))
  expect_firm(quote_rows(",R,1,,,,", "1010 {option}"), total)
}

test "by default, a split has to save more than ¥10" {
  (price, total) = each<(money.Price, Str)>((1, "¥40.00"), (0.999, "¥29.99"))
  Peers.items = [Item { ..sold("A", "R", 0.02), multiple: 1_000 }, sold("B", "R", price)]
  expect_firm(quote_rows(",R,1,,,,", "1010"), total)
}

fn sell_r_and_x(x_stock: Int) {
  Peers.items = [
    stocked("A", "R", 1, 400),
    stocked("B", "R", 1.1, 400),
    stocked("B", "X", 2, x_stock),
  ]
}

test "each extra offer adds the setup loss again" {
  sell_r_and_x(each(220, 10_000))
  run = quote_rows(",R,1,,10,X,", "990")
  expect_firm(run, "¥1,280.00")
  expect results(run)[1..] == [
    "R A A-R bag 400 400 ¥1.00 ¥400.00 3 split: 400 of 1,020 R",
    "R B B-R bag 400 400 ¥1.10 ¥440.00 3 split: 400 of 1,020 R",
    "X B B-X bag 220 220 ¥2.00 ¥440.00 3 split: 220 of 1,020 R; replaces 220 of R",
  ]
}

test "what can be had is less the repeated setup loss" {
  sell_r_and_x(219)
  expect results(quote_rows(",R,1,,10,X,", "990"))[1..]
    == ["Short: need 1,000 of R or X, and 999 can be had"]
}

test "the cheaper offer gives up pieces, so that the other reaches its discount" {
  Peers.items = [stocked("A", "R", 1, 600), Item { ..sold("B", "R", 2), discount: (500, 1.1) }]
  run = quote_rows(",R,1,,,,", "1000")
  expect_firm(run, "¥1,050.00")
  expect results(run)[1..].all(row => row.ends_with("split: 500 of 1,000 R"))
}

fn quote_p_and_q(x_stock: Int) -> CommandResult {
  Peers.items = [stocked("A", "P", 1, 60), stocked("A", "Q", 1, 60), stocked("A", "X", 2, x_stock)]
  quote_rows(",P,1,,,X,\n,Q,1,,,X,", "100")
}

test "two split lines make one purchase of their alternative" {
  run = quote_p_and_q(80)
  expect_firm(run, "¥280.00")
  expect results(run)[1..] == [
    "P A A-P bag 60 60 ¥1.00 ¥60.00 3 split: 60 of 100 P",
    "X A A-X bag 80 80 ¥2.00 ¥160.00 3 split: 40 of 100 P; replaces 40 of P; "
      + "split: 40 of 100 Q; replaces 40 of Q",
    "Q A A-Q bag 60 60 ¥1.00 ¥60.00 3 split: 60 of 100 Q",
  ]
}

test "a line is short because the other takes the stock" {
  run = quote_p_and_q(79)
  expect run.exit_code == 1
    and results(run)[1..] == [
      "P A A-P bag 60 60 ¥1.00 ¥60.00 3 split: 60 of 100 P",
      "X A A-X bag 40 40 ¥2.00 ¥80.00 3 split: 40 of 100 P; replaces 40 of P",
      "Short: need 100 of Q or X, and 99 can be had, as other lines take the stock",
    ]
}

test "one share on an expired offer is enough to stop a quote being firm" {
  sell_600_each(9)
  Peers.change("B-R", item => item.life = 0s)
  run = quote_rows(",R,1,,,,", "1000")
  expect run.exit_code == 1 and results(run)[0].contains("¥1,080.00 2027-03-10 R indicative")
  expect results(run)[2].ends_with("split: 400 of 1,000 R; EXPIRED")
}

test "a dearer share that's live beats one that has expired" {
  sell_600_each(9)
  Peers.change("B-R", item => item.life = 0s)
  Peers.items.push(Item { ..stocked("B", "R", 3, 400), sku: "live" })
  expect_firm(quote_rows(",R,1,,,,", "1000"), "¥1,800.00")
}
