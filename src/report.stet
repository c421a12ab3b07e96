// Writes quotes as text for a person: a summary, any warnings, and then each purchase list.
import printf
import time
import unicode
import ./money { amount_text, price_text }
import ./plans { SearchEnd, Shortage }
import ./purchases { Purchase }
import ./quotes { Quote, Standing }
import ./shelves { Pick }

// The vendor is in Shenzhen, where the clocks don't change.
const china_offset = 8h

fn china_date(moment: Moment) -> time.Date { time.date(moment + china_offset) }

// This drops any fraction of a second, so a deadline is never shown as later than it is.
fn china_time(moment: Moment) -> Text {
  clock = time.time_of_day(moment + china_offset)
  "{china_date(moment)} {clock.hour.zero_pad(2)}:{clock.minute.zero_pad(2)}:{clock.second.zero_pad(2)}"
}

fn standing_text(standing: Standing) -> Text {
  match standing {
    :firm(none) => "firm"
    :firm(some(until)) => "firm until {china_time(until)}"
    :indicative => "indicative: an offer has expired"
    :incomplete => "incomplete: a part is short"
  }
}

fn limiting_parts(quote: Quote) -> Text {
  slowest = Set.of(quote.slowest().map(purchase => purchase.listing.part)).keys()
  match slowest {
    [] => "-"
    [part] => part
    [part, ..] => "{part} and {slowest.size - 1} more"
  }
}

fn summary_row(quote: Quote, now: Moment) -> List<Text> {
  // **The status says "firm" just when the quote is.**
  claim result.size == 6 and result[5].starts_with("firm") == (quote.standing(now) is :firm(_))

  modules = quote.modules.with_commas()
  standing = quote.standing(now)

  // A price or a date that left out a part could be passed on to the customer, so there is none.
  if standing is :incomplete {
    return [modules, "-", "-", "-", "-", standing_text(standing)]
  }

  [
    modules,
    amount_text(quote.cost_per_module()),
    amount_text(quote.total()),
    "{china_date(quote.delivery(now))}",
    limiting_parts(quote),
    standing_text(standing),
  ]
}

fn summary(quotes: [Quote], now: Moment) -> Text {
  var rows: List<List<Text>> = [
    ["Modules", "Per module", "Total", "Parts by", "Limited by", "Status"],
  ]
  for quote in quotes { rows.push(summary_row(quote, now)) }
  unicode.format_table(rows, [:right, :right, :right])
}

fn remarks(purchase: Purchase, now: Moment) -> Text {
  var notes = List<Text>()
  for share in purchase.shares {
    pieces = share.pieces.with_commas()
    part = share.need.part
    if share.is_split() {
      notes.push("split: {pieces} of {share.total.with_commas()} {part}")
    }

    if part != purchase.listing.part { notes.push("replaces {pieces} of {part}") }
  }

  if purchase.listing.offer.is_expired(now) { notes.push("EXPIRED") }
  notes.join("; ")
}

fn purchase_table(purchases: [Purchase], now: Moment) -> Text {
  var rows: List<List<Text>> = [
    ["Part", "Seller", "SKU", "Packaging", "Need", "Buy", "Each", "Cost", "Days", "Note"],
  ]
  for purchase in purchases {
    listing = purchase.listing
    rows.push([
      listing.part,
      listing.seller,
      listing.offer.sku,
      listing.offer.packaging,
      purchase.needed.with_commas(),
      purchase.order.quantity.with_commas(),
      price_text(purchase.order.unit_price),
      amount_text(purchase.cost()),
      "{listing.offer.lead_days}",
      remarks(purchase, now),
    ])
  }

  unicode.format_table(rows, [:left, :left, :left, :left, :right, :right, :right, :right, :right])
}

// Names come from a file or a distributor, so they mustn't be able to start a line of their own.
fn safe_line(text: Str) -> Text { "{printf.replace_control_chars(text)}\n" }

fn shelf_line(pick: Pick) -> Text {
  purpose = if pick.part == pick.own_part { "" } else { " for {pick.own_part}" }
  safe_line("From shelf: {pick.pieces.with_commas()} of {pick.part}{purpose}")
}

fn shortage_line(short: Shortage) -> Text {
  names = short.need.approved_parts().join(" or ")
  available = short.available.text().with_commas()
  cause = if short.is_crowded_out { ", as other lines take the stock" } else { "" }
  safe_line(
    "Short: need {short.need.pieces.with_commas()} of {names}, and {available} can be had{cause}"
  )
}

table early_stop_cause(search_end: SearchEnd) -> Str? {
  :finished                 => none
  :stopped_on_one_line      => "A line can be split in too many ways"
  :stopped_on_several_lines => "Too many lines share alternatives"
}

fn purchase_list(quote: Quote, now: Moment) -> Text {
  var text = "Purchases for {quote.modules.with_commas()} {if quote.modules == 1 { "module" } else { "modules" }}\n"
  if not quote.plan.purchases.is_empty() { text.add(purchase_table(quote.plan.purchases, now)) }
  for pick in quote.allocation.picks { text.add(shelf_line(pick)) }
  for short in quote.plan.shortages { text.add(shortage_line(short)) }
  if early_stop_cause(quote.plan.search_end) is some(cause) {
    text.add("{cause} to try every choice, so there may be a better list.\n")
  }

  text
}

pub fn write(quotes: [Quote], warnings: [Text], now: Moment) -> Text {
  var text = "Quoted at {china_time(now)}, China time\n\n{summary(quotes, now)}"
  if not warnings.is_empty() { text.add("\n") }
  for warning in warnings { text.add(safe_line("Warning: {warning}")) }
  for quote in quotes { text.add("\n{purchase_list(quote, now)}") }
  text
}
