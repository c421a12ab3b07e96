// Parts on the shelf.
import server/scenarios { CommandResult, Peers, set_peer, write_file }
import ../main { expect_firm, header, quote_rows, results, run_within_limits, with_sellers }
import ./sellers { Item, Sellers, sell_600_each, sold, stocked }

with scenarios
with Peers = Sellers {}

test "the shelf comes off the need with its waste" {
  Peers.items = [sold("A", "R", 1)]
  expect results(quote_rows(",R,1,2,50,,", "1000 --have R=300")) == [
    "1,000 ¥0.77 ¥770.00 2027-03-04 R firm until 2027-03-01 18:00:00",
    "R A A-R bag 770 770 ¥1.00 ¥770.00 3",
    "From shelf: 300 of R",
  ]
}

test "a count of 0 on the shelf changes nothing" {
  Peers.items = [sold("A", "R", 1)]
  run = quote_rows(",R,1,2,50,,", "1000 --have R=0")
  expect_firm(run, "¥1,070.00")
  expect not run.stdout.contains("shelf")
}

test "each quantity starts with the whole shelf" {
  Peers.items = [sold("A", "R", 1)]
  stdout = """
    Quoted at 2027-03-01 17:00:00, China time

    Modules  Per module    Total  Parts by    Limited by  Status
        100       ¥0.00    ¥0.00  2027-03-01  -           firm
      1,000       ¥0.85  ¥850.00  2027-03-04  R           firm until 2027-03-01 18:00:00

    Purchases for 100 modules
    From shelf: 100 of R

    Purchases for 1,000 modules
    Part  Seller  SKU  Packaging  Need  Buy   Each     Cost  Days  Note
    R     A       A-R  bag         850  850  ¥1.00  ¥850.00     3
    From shelf: 150 of R

    """
  expect quote_rows(",R,1,,,,", "100 1000 --have R=150") == CommandResult { stdout }
}

test "the line's own part goes first, and the distributors are still asked" {
  Peers.items = [sold("A", "R", 1)]
  (count, total, taken) = each((900, "¥0.00", 700), (200, "¥500.00", 200))
  run = quote_rows(",R,1,,,X,", "1000 --have X={count} --have R=300")
  expect_firm(run, total)
  expect run.stdout.ends_with("From shelf: 300 of R\nFrom shelf: {taken} of X for R\n")
  expect Peers.asked_of("A") == ["R X"] and Peers.asked_of("B") == ["R X"]
}

test "alternatives go in order of part number, however the list and the options have them" {
  expect results(quote_rows(",R,1,,,Y|A,", "2000 --have Y=900 --have A=1300"))[1..]
    == ["From shelf: 1,300 of A for R", "From shelf: 700 of Y for R"]
}

test "more than the rest is bought where that's cheaper" {
  Peers.items = [Item { ..sold("A", "R", 2), discount: (500, 1.1) }]
  run = quote_rows(",R,1,,,,", "1000 --have R=600")
  expect_firm(run, "¥550.00")
  expect results(run)[1] == "R A A-R bag 400 500 ¥1.10 ¥550.00 3"
}

test "a split counts only the rest" {
  sell_600_each(3)
  run = quote_rows(",R,1,,,,", "1300 --have R=300")
  expect_firm(run, "¥1,080.00")
  expect results(run)[1] == "R A A-R bag 600 600 ¥1.00 ¥600.00 3 split: 600 of 1,000 R"
}

test "a short line keeps what it takes" {
  sell_600_each(3)
  run = quote_rows(",R,1,,,,", "1300 --have R=99")
  expect run.exit_code == 1
    and results(run) == [
      "1,300 - - - - incomplete: a part is short",
      "From shelf: 99 of R",
      "Short: need 1,201 of R, and 1,200 can be had",
    ]
}

test "a one_offer line takes all of its pieces or none" {
  Peers.items = [sold("A", "R", 1)]
  (count, total, line) = each(
    (999, "¥1,000.00", "R A A-R bag 1,000 1,000 ¥1.00 ¥1,000.00 3"),
    (1_000, "¥0.00", "From shelf: 1,000 of R"),
  )
  run = quote_rows(",R,1,,,,yes", "1000 --have R={count}")
  expect_firm(run, total)
  expect results(run)[1..] == [line]
}

test "the shelf adds no setup loss, but a second offer for the rest adds all of it" {
  Peers.items = [stocked("A", "R", 1, 60), stocked("B", "R", 2, 60)]
  (count, total) = each((149, "¥1.00"), (100, "¥50.00"), (90, "¥60.00"), (89, "¥162.00"))
  expect_firm(quote_rows(",R,1,,50,,", "100 --have R={count} --min-saving 1000000"), total)
}

test "a line that the shelf covers needs no offer, and doesn't limit the delivery" {
  Peers.items = [sold("A", "R", 1), Item { ..sold("A", "S", 1), lead_days: 30, life: 0s }]
  run = quote_rows(",R,1,,,,\n,S,1,,,,\n,T,1,,,,", "10 --have S=10 --have T=10")
  expect_firm(run, "¥10.00")
  expect results(run)[0].contains("2027-03-04 R firm until")
}

test "if both distributors fail there's no quote, even with nothing to buy" {
  with_sellers(() => {
    for seller in ["A", "B"] { set_peer(seller, :down) }
    write_file("one.csv", header + ",R,1,,,")
    run = run_within_limits("one.csv 10 --have R=10")
    expect run.exit_code == 3 and run.stdout == ""
  })
}

// ## Pieces on the shelf that several lines may use

fn taken_from_shelf(run: CommandResult) -> List<Text> {
  run.stdout.lines().filter_map(line => line.strip_prefix("From shelf: ").map(rest => "{rest}"))
}

// Quotes 100 modules, and checks that the search finished with this total and these picks.
fn expect_sharing(rows: Str, shelf: Str, total: Str, picks: Str) {
  run = quote_rows(rows, "100 {shelf}")
  expect_firm(run, total)
  expect taken_from_shelf(run).join(", ") == picks and not run.stdout.contains("better list")
}

const p_and_q = ",P,1,,,X,\n,Q,1,,,X,"

test "one more piece on the shelf doesn't leave a line short" {
  Peers.items = [sold("A", "P", 1), stocked("A", "X", 1, 120)]
  (count, total) = each((99, "¥201.00"), (100, "¥200.00"))
  expect_firm(quote_rows(",P,1,,,X,\n,X,2,,,,", "100 --have X={count}"), total)
}

test "the pieces go to the line that's dearer or can't be bought" {
  Peers.items = [sold("A", "P", 1)]
  if each(true, false) { Peers.items.push(sold("A", "Q", 20)) }
  rows = each(p_and_q, ",Q,1,,,X,\n,P,1,,,X,")
  expect_sharing(rows, "--have X=100", "¥100.00", "100 of X for Q")
}

test "the usual sharing wins a tie" {
  Peers.items = [sold("A", "P", 1), sold("A", "Q", 1)]
  expect_sharing(p_and_q, "--have X=100", "¥100.00", "100 of X for P")
}

test "the pieces are divided between two lines" {
  Peers.items = [stocked("A", "P", 1, 60), stocked("A", "Q", 1, 60)]
  expect_sharing(p_and_q, "--have X=80", "¥120.00", "40 of X for P, 40 of X for Q")
}

test "a line leaves its first choice to another" {
  Peers.items = ["R", "P", "Q"].map(part => sold("A", part, 1))
  (rows, shelf, picks) = each(
    (",R,1,,,X,\n,R,1,,,,", "--have R=100 --have X=100", "100 of X for R, 100 of R"),
    (",P,1,,,X|Y,\n,Q,1,,,X,", "--have X=100 --have Y=100", "100 of Y for P, 100 of X for Q"),
  )
  expect_sharing(rows, shelf, "¥0.00", picks)
}

test "a sharing whose own lines arrive sooner wins, though another part limits the delivery" {
  Peers.items = [("P", 3), ("Q", 9), ("S", 30)].map(((part, lead_days)) => Item {
    ..sold("A", part, 1),
    lead_days,
  })

  run = quote_rows(p_and_q + "\n,S,1,,,,", "100 --have X=100")
  expect_firm(run, "¥200.00")
  expect results(run)[0].contains("2027-03-31 S firm")
  expect taken_from_shelf(run) == ["100 of X for Q"]
}

test "the module's own rows win a tie for the shelf, though an assembly's come first in the file" {
  Peers.items = [sold("A", "P", 1), sold("A", "Q", 1)]
  rows = ",probe,1,,,,\nprobe,P,1,,,X,\n,Q,1,,,X,"
  expect_sharing(rows, "--have X=100", "¥100.00", "100 of X for Q")
}
