# Notes

## Open questions about the spec
- **Is a sharing of the shelf better if its lines arrive sooner, but another part limits the delivery?**
  I say yes, as for a sooner alternative. So it replaces the usual sharing, though the date is the same.
  For the same reason, a list with a sooner alternative may stand where another sharing needs none.
- **Does a comma inside a quoted heading count as one of the header's?** I count only those between its
  columns. Otherwise a heading such as `"value, size"` would let two ditto marks hide a row.
- **Should a Retry-After be obeyed on any status?** It is on 429, 500, 502, 503, 504 and 507. It's still
  ignored on the others, such as 401, since an earlier ticket said not to wait for those.

## Rules that must always hold
1. I never run out on the line: what I buy and what I take from the shelf cover every use of a part,
   and its waste. No piece on the shelf is counted twice in a quote.
2. The seller will take every order: it meets the minimum, is a whole number of packs, and is in
   stock, even when several lines of my list want the same stock.
3. I never pay more at an offer than I would by buying a larger quantity of it.
4. I'm only told to buy or take a part that's on my list, or approved for the line that it's for.
5. No quote is called firm if any share rests on an expired offer, or if a part or a row of my list is
   missing from it.
6. The cost per module never understates what I'll pay, and no part comes after the delivery date.
7. However much is retried or refreshed, neither distributor is asked faster, or for more parts at once,
   than it allows, or sooner than it asked.
8. A passing fault at a distributor, or one bad entry in its reply, never costs me its good offers.
   If one minute's calls cover my list, and it answers at once, that includes those that last only 20 s,
   and a dead offer doesn't cost me any either.
9. My list can't be improved by putting all the lines that approve one offer's part onto that offer,
   or by moving one line to another offer and giving the stock that it frees to a short line.
10. A line is short, or its shares and its shelf pieces add up to its need and its repeated setup
    loss. A line that's marked `one_offer` is never split.
11. No line is short that the remaining stock could cover.
12. My list is never worse, by the ranking below, than with every row marked `one_offer`. If the search
    stops early, that covers how the rest is bought, and not how the shelf is shared.
13. A line of up to 100,000 pieces, with up to eight offers that no other line can use, gets its best
    split, give or take rounding to the fen.
14. I'm never told to buy for a line while pieces that it may use stay on the shelf. A `one_offer` line
    may use them only where one part number covers all of it.
15. Unless the report says that there may be a better list, no other sharing of my shelf within its
    rules does better.

## Other rules
- Amounts are in yuan, without tax or shipping. Each purchase and the cost per module are rounded up
  to the fen, and spare pieces are charged to the run.
- Times and dates are China's. The delivery date is today plus the longest lead time, in calendar
  days, and leaves out assembly. Expiry goes by this computer's clock.
- The quantities are alternatives, so each is priced as if it had all the stock and the whole shelf.
- A line takes its own part from the shelf first, and then its alternatives in order of part number,
  character by character. It passes over only pieces that other lines take. The rules for buying, the
  ranking and the shortages see only the rest of its need. A short line keeps what it takes.
- In the usual sharing, the lines go to the shelf in four rounds: those that their own part covers, those
  that any one part number covers, the others for their own part, and then for their alternatives. In
  each round the smallest need goes first. Equal ones go with the module's own rows first, and then each
  assembly's, after those of all that it goes into.
- The usual sharing stands unless another gives a better list. That's judged among the lines that are
  linked by the shelf or by offers, so other lines keep their usual pieces.
- A `--have` count is digits alone, with no sign, spaces or commas.
- A line may be met by shares from any number of offers. Each offer after its first adds the setup
  loss of the line's own rows again, and not that of its assemblies.
- A line is never split if any of its rows has `yes` under `one_offer`. Any value but `yes`, `no` or
  nothing is refused, and so is `yes` for an assembly.
- Part numbers and SKUs are compared exactly, apart from the spaces around them.
- An assembly's waste uses up its parts too. An assembly that contains itself, that nothing uses, or
  that has or is an alternative is refused.
- Rows with the same part and alternatives are one line. Lines that use the same offer make
  one purchase, and share its reels and discounts.
- The list that's chosen leaves the fewest lines short, then has the fewest with any share on an
  expired offer, then costs the least, then has the fewest extra offers, then arrives the soonest, and
  then meets the fewest lines with alternatives. So a live offer beats a cheaper one that has expired.
  A line with any share on an alternative counts once.
  Arrival is judged among the lines that share offers, so a sooner alternative at the same price wins
  even if another part limits the delivery.
- In that ranking, each offer after a line's first costs `--min-saving` more. No printed amount has it.
- A larger quantity doesn't win a tie, which is judged before rounding to the fen.
- Where many lines compete for the same offers, or a line is beyond rule 13, the search may stop
  early. The report then says that there may be a better list, which may have fewer shortages too.
  Moving a single line whole won't give one, and nor will the moves in rule 9.
- Nothing is sold below an offer's first price break.
- After the first round of calls, expired offers and failed batches are asked for again up to three
  times, whether or not they'd be chosen. A new answer replaces all of that distributor's offers for
  the part.
- Spare room in a refresh's last batch goes to offers that expire within five minutes.
- A distributor whose offers expire during the last refresh gets 30 s more to renew them, within its
  rate limit, unless it was the slower one by over a second.
- A distributor is *prompt* if one minute's calls cover the list, and its latest ones took no more than
  half a second on average, and 15 s in all. If the refreshing ends with one of its offers expired that
  came with over 15 s to live, the run waits until it has the turns for the whole list. It then renews
  all that would expire within five minutes, apart from offers that came dead. That's done up to five times.
- If that wait would cost any offers of a distributor that isn't prompt, its offers are renewed first.
- A call is tried up to three times within five minutes, and obeys Retry-After. A distributor is
  dropped once three batches fail in a row. The rate limit counts every try, in this run alone.
- With no Retry-After, or a short one, a distributor gets extra tries until 65 s after its first 429,
  or 15 s after its first 500, 502, 503 or 504. If it sends both kinds, that's 80 s. Calls that get no
  response in that time are tried again too. A Retry-After is short if it's under those 65 s or 15 s.
- At the default rate, one that stays busy is dropped within two minutes. Below nine calls a minute it
  takes longer, since each try waits its turn. So it may if it asks for waits of over 10 s,
  since it gets at least eight short ones.
- If a busy distributor holds up the last refresh or the catching up, it's still waited for. If it
  recovers, both are done again, up to four more times.
- A and B can't have the same host, port, path and query, even with different tokens.
- Nothing is bought for a short line. It gives the largest need that could be met after the other
  lines' shares, and blames them if it could be met alone. That counts only the offers in use, expired
  ones too, and the warnings say what was left out.
- A split line's note gives its share and its total, with the repeated setup loss. Spare pieces may
  fall on any share. "Limited by" counts each part number once.
- If a distributor doesn't answer, the quote uses the other's offers, can still be firm, and has a
  warning. Nothing is logged about single calls.
- An offer is left out, with a warning, if it's malformed, repeats a SKU or has a price of 0. A reply
  in another currency counts as no answer. If a reply names a part twice, both entries are read.
- Of a SKU's listings within `--max-days`, the first that's live is used, or the first if none is.
  That holds across part numbers too, so the other part may be short.
- So that sums stay exact, a count is at most a trillion, a unit price at most ¥1 billion with six
  places, and a lead time at most 36,500 days.
