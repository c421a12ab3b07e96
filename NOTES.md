# Notes

## Open questions about the spec
- **Should a short Retry-After get the 65 s too?** The ticket keeps Retry-After as it was, so a
  distributor that says "wait 1 s" nine times running is dropped after 8 s, even if it would recover.

## Rules that must always hold
1. I never run out on the line: what I buy covers every use of a part, and its waste.
2. The seller will take every order: it meets the minimum, is a whole number of packs, and is in
   stock, even when several lines of my list want the same stock.
3. I never pay more at an offer than I would by buying a larger quantity of it.
4. I'm only told to buy a part that's on my list, or approved for the line that it's bought for.
5. No quote is called firm if it rests on an expired offer, or if a part is missing from it.
6. The cost per module never understates what I'll pay, and no part comes after the delivery date.
7. Neither distributor is asked faster, or for more parts at once, than it allows.
8. A passing fault at a distributor, or one bad entry in its reply, never costs me its good offers.
9. My list can't be improved by putting all the lines that approve one offer's part onto that offer,
   or by moving one line to another offer and giving the stock that it frees to a short line.

## Other rules
- Amounts are in yuan, without tax or shipping. Each purchase and the cost per module are rounded up
  to the fen, and spare pieces are charged to the run.
- Times and dates are China's. The delivery date is today plus the longest lead time, in calendar
  days, and leaves out assembly. Expiry goes by this computer's clock.
- The quantities are alternatives, so each is priced as if it had all the stock.
- A need is never split between offers. A reel plus a few loose parts isn't proposed, and a part is
  short if no single offer has enough, even when two together would.
- Part numbers are compared exactly, apart from the spaces around them.
- An assembly's waste uses up its parts too. An assembly that contains itself, that nothing uses, or
  that has or is an alternative is refused.
- Rows with the same part and alternatives are one need. Needs that are met from the same offer make
  one purchase, and share its reels and discounts.
- The list that's chosen leaves the fewest needs short, then rests the fewest on expired offers, then
  costs the least, then arrives the soonest, and then meets the fewest with alternatives. So a live
  offer beats a cheaper one that has expired. Arrival is judged among the lines that share offers, so
  a sooner alternative at the same price wins even if another part limits the delivery.
- A larger quantity doesn't win a tie, which is judged before rounding to the fen.
- Where many needs compete for the same offers, the search stops after 200,000 steps. The report then
  says that there may be a better list, which may have fewer shortages too. Moving a single line
  won't give one, and nor will the moves in rule 9.
- Nothing is sold below an offer's first price break.
- After the first round of calls, expired offers and failed batches are asked for again up to three
  times, whether or not they'd be chosen. A new answer replaces all of that distributor's offers for
  the part.
- Spare room in a refresh's last batch goes to offers that expire within five minutes.
- A distributor whose offers expire during the last refresh gets 30 s more to renew them, within its
  rate limit, unless it was the slower one by over a second.
- A call is tried up to three times within five minutes, and obeys Retry-After. A distributor is
  dropped once three batches fail in a row. The rate limit counts every try, in this run alone.
- With no Retry-After, or one of 0, a distributor gets extra tries until 65 s after its first 429, or
  15 s after its first 500, 502, 503 or 504. If it sends both kinds, that's 80 s. Calls that get no
  response in that time are tried again too.
- At the default rate, one that stays busy is dropped within two minutes. Below nine calls a minute it
  takes longer, since each try waits its turn.
- If a busy distributor holds up the last refresh or the catching up, it's still waited for. If it
  recovers, both are done again, up to four more times.
- A and B can't have the same host, port, path and query, even with different tokens.
- A shortage says whether other lines took the stock, or no offer can supply it. That counts only the
  offers in use, and the warnings say what was left out.
- If a distributor doesn't answer, the quote uses the other's offers, can still be firm, and has a
  warning. Nothing is logged about single calls.
- An offer is left out, with a warning, if it's malformed, repeats a SKU or has a price of 0. A reply
  in another currency counts as no answer. If a reply names a part twice, both entries are read.
- Of a SKU's listings within `--max-days`, the first that's live is used, or the first if none is.
  That holds across part numbers too, so the other part may be short.
- So that sums stay exact, a count is at most a trillion, a unit price at most ¥1 billion with six
  places, and a lead time at most 36,500 days.
