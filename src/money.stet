// Exact amounts of Chinese yuan. Every rounding is upward, so that a quote is never too low.

pub type Yuan = Decimal(6)

// The price of one piece. Sellers use 0 to mean "ask us", so that isn't a price. The upper limit
// keeps every total inside an i128.
pub type Price = Yuan where 0 < it <= 1_000_000_000

// A number of pieces, whose limit has the same purpose.
pub const max_count = 1_000_000_000_000
pub type Count = Int where 0 <= it <= max_count

// This has both of its limits, so that a refusal names both.
pub type PositiveCount = Int where 1 <= it <= max_count

// Unlike `to_int`, this takes any number of digits.
pub fn is_whole_number(text: Str) -> Bool {
  digits = text.strip_prefix("-") else text.trim_prefix("+")
  not digits.is_empty() and digits.bytes.all(byte => byte.is_digit())
}

// An amount to pay, in hundredths of a yuan.
pub type Fen = i128 where it >= 0

pub const millionths_per_fen = 10_000

// Returns what these pieces cost, in millionths of a yuan.
pub fn exact_cost(price: Price, pieces: Count) -> i128 { i128(price.units) * pieces }

// Rounds up an exact cost.
pub fn to_fen(millionths: i128) -> Fen {
  (millionths + millionths_per_fen - 1) / millionths_per_fen
}

// Returns the millionths that rounding up adds to an exact cost.
pub fn rounding(millionths: i128) -> i128 { to_fen(millionths) * millionths_per_fen - millionths }

// Returns what an order costs.
pub fn order_cost(price: Price, pieces: Count) -> Fen {
  claim (result - 1) * 10_000 < price.units * pieces <= result * 10_000

  to_fen(exact_cost(price, pieces))
}

// Divides a total between the modules.
pub fn per_module(total: Fen, modules: PositiveCount) -> Fen {
  claim (result - 1) * modules < total <= result * modules

  if total % modules == 0 { total / modules } else { total / modules + 1 }
}

pub fn amount_text(amount: Fen) -> Text {
  "¥{(amount / 100).text().with_commas()}.{Int(amount % 100).zero_pad(2)}"
}

// Shows at least two places, and more only if the price has them.
pub fn price_text(price: Price) -> Text {
  var digits = price.text().with_commas()
  for _ in 0..4 {
    if digits.ends_with("0") { _ = digits.pop() }
  }

  "¥{digits}"
}
