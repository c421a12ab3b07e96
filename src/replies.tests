import ./distributors { Distributor }

const reel = """
  \{"sku": "R-reel", "packaging": "reel", "minimum": 5000, "multiple": 5000, "stock": 20000,
   "prices": [\{"quantity": 5000, "unit_price": 0.0021\}, \{"quantity": 10000, "unit_price": 0.002\}],
   "lead_days": 3, "expires_at": "2027-03-01T18:00:00+08:00", "datasheet": "ignored"\}
  """

fn reply_with(offers: Str, currency: Str = "CNY") -> Text {
  "\{\"currency\": \"{currency}\", \"offers\": \{{offers}\}\}"
}

fn ask_for(parts: [Text], reply: Str) -> List<Answer> {
  api = web.Client { site: web.site("https://parts.example") }
  with Http = web.FakeHttp { replies: [web.reply(200, reply)] } {
    var distributor = Distributor("A", api, 20, 30)
    distributor.ask(parts)
  }
}

test "an offer is read exactly, and a part that isn't mentioned has none" {
  answers = ask_for(["C", "R"], reply_with("\"R\": [{reel}], \"unasked\": [{reel}]"))
  expect answers.map(answer => answer.offers.size) == [0, 1]

  offer = answers[1].offers[0]
  expect offer.cheapest_order(1) == offers.Order { quantity: 5_000, unit_price: 0.0021 }
  expect "{offer.expires_at}" == "2027-03-01T10:00:00.000Z"
}

test "an offer that makes no sense is left out, and the others are kept" {
  (good, bad) = each(
    (`"multiple": 5000`, `"multiple": 0`),
    (`"stock": 20000`, `"stock": -1`),
    (`"stock": 20000`, `"stock": 1e30`),
    ("0.0021", "0"),
    ("0.0021", "-0.0021"),
    ("0.0021", "0.00210001"),
    (`"quantity": 10000`, `"quantity": 5000`),
    (`"prices": [`, `"prices": [], "other": [`),
    (`"lead_days": 3`, `"lead_days": -3`),
    ("expires_at", "expiry"),
    ("+08:00", ""),
  )
  answer = ask_for(["R"], reply_with("\"R\": [{reel.replace(good, bad)}, {reel}]"))[0]
  expect answer.offers.size == 1 and answer.flaws.size == 1
}

test "prices in another currency are refused" {
  expect ask_for(["R"], reply_with("\"R\": [{reel}]", "USD")) fails Trouble.other_currency
}

test "a reply that isn't a list of offers doesn't mean that there are none" {
  reply = each("<html>", `{"currency": "CNY"}`, `{"currency": "CNY", "offers": null}`, "")
  expect ask_for(["R"], reply) fails Trouble.unreadable
}

// What a reply might have under a part's name, and how many offers and flaws that holds.
table Entry | text: Str          | offers: Int | flaws: Int {
  one_offer | `[REEL]`           | 1           | 0
  no_offers | `[]`               | 0           | 0
  null      | ` null `           | 0           | 0
  mixed     | `[null, REEL, []]` | 1           | 2
  word      | `"null"`           | 0           | 1
  number    | `1e999`            | 0           | 1
  flag      | `false`            | 0           | 1
  object    | `{"a": 1, "a": 2}` | 0           | 1
  bare      | `REEL`             | 0           | 1
  broken    | `"\ud800"`         | 0           | 1
  deep      | `[DEEP, REEL]`     | 1           | 1
}

type Name = r | s | unasked

test "whatever a reply's entries are, each part's answer comes from its own" (
  entries: List<(Name, Entry)>,
) {
  members = entries.map(((name, entry)) => "\"{name.name}\": {entry.text}").join(",")
  deep = "[".repeat(200) + "]".repeat(200)
  answers = ask_for(["r", "s"], reply_with(members.replace("REEL", reel).replace("DEEP", deep)))
  for at, answer in answers {
    own = entries.filter(((name, _)) => name == Name.all[at])
    expect answer.offers.size == own.sum(((_, entry)) => entry.offers)
    expect answer.flaws.size == own.sum(((_, entry)) => entry.flaws)
  }
}
