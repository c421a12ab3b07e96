import ./offers { Offer }
import ./samples { listed, loose, need, now }
import ./search

fn quote_for(names: [Str]) -> Quote {
  listings = [
    listed("R", Offer { ..loose(0.01), multiple: 100, lead_days: 9 }),
    listed("C", Offer { ..loose(2), expires_at: now + 10m }),
    listed("U", Offer { ..loose(5), lead_days: 9 }),
  ]
  Quote { modules: 3, plan: search.best(names.map(name => need(3, name)), listings, now) }
}

test "a quote is firm until the first of its offers expires, and not at that moment" {
  quote = quote_for(["R", "C"])
  expect quote.standing(now + 10m - 1us) == :firm(now + 10m)
  expect quote.standing(now + 10m) == :indicative
}

test "an offer that isn't used doesn't shorten the quote" {
  expect quote_for(["R"]).standing(now + 10m) == :firm(now + 1h)
}

test "a quote that lacks a part is incomplete" {
  expect quote_for(["R", "X"]).standing(now) == :incomplete
}

test "the cost per module includes the spares, and is rounded up" {
  quote = quote_for(["R", "C"])
  expect quote.total() == 700 and quote.cost_per_module() == 234
}

test "every part that arrives on the last day limits the delivery" {
  expect quote_for(["C", "R", "U"]).slowest().map(slow => slow.listing.part) == ["R", "U"]
}

test "the delivery waits for the slowest part, wherever it is in the list" {
  expect quote_for(["C"]).delivery(now) == now + 72h
  expect quote_for(each(["C", "R"], ["R", "C"])).delivery(now) == now + 216h
}
