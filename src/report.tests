import ./offers { Offer }
import ./parts
import ./plans { Plan, Portion }
import ./samples { listed, loose, need, now }
import ./search

fn quote_for(modules: money.PositiveCount, offer: Offer) -> Quote {
  listings = [listed("R", Offer { ..loose(0.0021), multiple: 1_000 }), listed("V", offer, "B")]
  Quote { modules, plan: search.best([need(modules, "R"), need(modules, "U|V")], listings, now) }
}

test "a firm quote and an incomplete one" {
  offer = Offer { ..loose(12.5), stock: 500, lead_days: 20 }
  expect write([quote_for(100, offer), quote_for(1_000, offer)], ["B was slow"], now) == """
    Quoted at 2027-01-15 16:00:00, China time

    Modules  Per module      Total  Parts by    Limited by  Status
        100      ¥12.53  ¥1,252.10  2027-02-04  V           firm until 2027-01-15 17:00:00
      1,000           -          -  -           -           incomplete: a part is short

    Warning: B was slow

    Purchases for 100 modules
    Part  Seller  SKU      Packaging  Need    Buy     Each       Cost  Days  Note
    R     A       R-loose  loose       100  1,000  ¥0.0021      ¥2.10     3
    V     B       V-loose  loose       100    100   ¥12.50  ¥1,250.00    20  replaces 100 of U

    Purchases for 1,000 modules
    Part  Seller  SKU      Packaging   Need    Buy     Each   Cost  Days  Note
    R     A       R-loose  loose      1,000  1,000  ¥0.0021  ¥2.10     3
    Short: need 1,000 of U or V, and 500 can be had

    """
}

test "an expired offer is marked, and the word firm doesn't appear" {
  text = write([quote_for(1, Offer { ..loose(1), expires_at: now })], [], now)
  expect text.contains("R and 1 more  indicative") and text.contains("replaces 1 of U; EXPIRED")
  expect not text.contains("firm")
}

test "a quote with nothing to buy is free, ready today and firm with no end" {
  quote = Quote { modules: 5, plan: search.best([], [listed("R", loose(1))], now) }
  expect summary_row(quote, now + 2h) == ["5", "¥0.00", "¥0.00", "2027-01-15", "-", "firm"]
}

test "a date is the one in Shenzhen" {
  expect china_time(now + 8h - 1us) == "2027-01-15 23:59:59"
  expect china_time(now + 8h) == "2027-01-16 00:00:00"
}

test "the delivery date turns at midnight in Shenzhen" {
  quote = quote_for(1, loose(1))
  expect summary_row(quote, now + 8h - 1us)[3] == "2027-01-18"
  expect summary_row(quote, now + 8h)[3] == "2027-01-19"
}

test "every replacement and every shortage is listed" {
  needs = [need(1, "T|V"), need(2, "X"), need(3, "V"), need(4, "U|V"), need(5, "Y|Z")]
  quote = Quote { modules: 1, plan: search.best(needs, [listed("V", loose(1))], now) }
  expect purchase_list(quote, now) == """
    Purchases for 1 module
    Part  Seller  SKU      Packaging  Need  Buy   Each   Cost  Days  Note
    V     A       V-loose  loose         8    8  ¥1.00  ¥8.00     3  replaces 1 of T; replaces 4 of U
    Short: need 2 of X, and 0 can be had
    Short: need 5 of Y or Z, and 0 can be had

    """
}

test "a shortage that other lines cause isn't blamed on the offers" {
  listings = [listed("R", Offer { ..loose(1), stock: 100 })]
  quote = Quote { modules: 1, plan: search.best([need(60, "R"), need(60, "S|R")], listings, now) }
  expect purchase_list(quote, now)
    .ends_with("Short: need 60 of S or R, and 40 can be had, as other lines take the stock\n")
}

test "what can be had counts only orders that a seller would take, less the repeated setup loss" {
  listings = [
    listed("R", Offer { ..loose(1), multiple: 100, stock: 299 }),
    listed("R", Offer { ..loose(1), minimum: 60, stock: 59 }, "B"),
    listed("S", Offer { ..loose(1), stock: 50 }),
    listed("S", Offer { ..loose(1), stock: 8 }, "B"),
  ]
  (setup_loss, one_offer, available) =
    each((0, false, 258), (10, false, 240), (60, false, 200), (300, false, 200), (0, true, 200))
  plan = search.best([parts.Need { ..need(900, "R|S"), setup_loss, one_offer }], listings, now)
  expect plan.purchases.is_empty()
  expect shortage_line(plan.shortages[0])
    == "Short: need 900 of R or S, and {available} can be had\n"
}

type Few = Int where 1 <= it <= 9

test "each shortage is given its true cause" (pieces: [Few; 5], stocks: [Few; 2], steps: Few) {
  names = ["R", "S", "R|S", "X|R", "X|S"]
  needs = List.filled_by(5, at => need(pieces[at], names[at]))
  listings = List.filled_by(2, at => listed(names[at], Offer { ..loose(1), stock: stocks[at] }))
  plan = search.best(needs, listings, now, steps)
  text = purchase_list(Quote { modules: 1, plan }, now)
  lines = text.lines().filter(line => line.starts_with("Short: "))
  expect lines.size == plan.shortages.size
  for at, shortage in plan.shortages {
    short = shortage.need
    approved = listings.filter(listing => short.approves(listing.part))
    stock = approved.sum(listing => listing.offer.stock)
    left =
      stock - plan.purchases.sum(p => if short.approves(p.listing.part) { p.needed } else { 0 })
    cause = if stock >= short.pieces { ", as other lines take the stock" } else { "" }
    expect left < short.pieces and lines[at].ends_with(", and {left} can be had{cause}")
  }
}

test "an offer that never expires has a date that can be shown" {
  never_expires = time.parse("9999-12-31T23:59:59Z") else panic("that's a time")
  expect china_time(never_expires) == "9999-12-31 23:59:59"
}

test "a distributor's text can't add lines or control the terminal" {
  forged = "x\n100 firm\u{1b}[2J"
  text = write([quote_for(1, Offer { ..loose(1), sku: forged })], [forged], now)
  expect not text.contains("\n100 firm") and not text.contains("\u{1b}")
}

test "the name of a part on the shelf can't add lines or control the terminal" {
  pick = Pick { line: 0, own_part: "R\n100 firm", part: "X\u{1b}[2J", pieces: 1 }
  expect shelf_line(pick).count("\n") == 1 and not shelf_line(pick).contains("\u{1b}")
}

test "a search that was cut short is mentioned" {
  (search_end, cause) = each<(SearchEnd, Str)>(
    (:stopped_on_several_lines, "Too many lines share alternatives"),
    (:stopped_on_one_line, "A line can be split in too many ways"),
  )
  portions: List<List<Portion>> = [[Portion { listing: 0, pieces: 1 }]]
  plan = Plan.of([need(1, "R")], [listed("R", loose(1))], portions, search_end)
  cut_short = Quote { modules: 1, plan }
  expect write([cut_short], [], now)
    .ends_with("{cause} to try every choice, so there may be a better list.\n")
}
