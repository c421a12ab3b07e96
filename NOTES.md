# Notes

## Rules that must always hold
1. I never run out of a part. Unless a line is short, its shares and its shelf pieces add up to every
   use of the part, with its waste and its repeated setup loss. No piece on the shelf is counted twice
   in a quote.
2. The seller will take every order: it meets the minimum, is a whole number of packs, and is in
   stock, even when several lines of my list want the same stock.
3. I never pay more at an offer than I would by buying a larger quantity of it.
4. I'm only told to buy or take a part that's on my list, or approved for the line that it's for.
5. No quote is called firm if any share rests on an expired offer, or if a part or a row of my list is
   missing from it.
6. The cost per module never understates what I'll pay, and no part comes after the delivery date.
7. However much is retried or refreshed, neither distributor is asked faster, or for more parts at once,
   than it allows. Nor is it asked before its Retry-After ends, which counts on just 429, 500, 502, 503,
   504 and 507.
8. A passing fault at a distributor, or one bad entry in its reply, never costs me its good offers.
   If one minute's calls cover my list, and it answers at once, that includes those that last only 20 s,
   and a dead offer doesn't cost me any either.
9. Wherever the search stops, no line is short that the remaining stock could cover. Nor can my list be
   improved by putting all the lines that approve one offer's part onto that offer, or by moving one line
   whole to another offer, whether or not the stock that it frees goes to a short line.
10. A line that's marked `one_offer` is never split. Any other of up to 100,000 pieces, with up to eight
    offers that no other line can use, gets its best split, give or take rounding to the fen. My list is
    never worse, by the ranking below, than with every row marked `one_offer`. If the search stops early,
    that covers how the rest is bought, and not how the shelf is shared.
11. I'm never told to buy for a line while pieces that it may use stay on the shelf. A `one_offer` line
    may use them only where one part number covers all of it. Unless the report says that there may be a
    better list, no other sharing of my shelf within its rules does better.

## Other rules

### What's read
- Part numbers and SKUs are compared exactly, apart from the spaces around them.
- An assembly's waste uses up its parts too. An assembly that contains itself, that nothing uses, or
  that has or is an alternative is refused.
- When a row is checked for stray quotes, only the commas between the header's columns count. So a
  heading such as `"value, size"` doesn't let two ditto marks hide a row.
- A `--have` count is digits alone, with no sign, spaces or commas.
- A and B can't have the same host, port, path and query, even with different tokens.
- An offer is left out, with a warning, if it's malformed or has a price of 0. Nothing is sold below an
  offer's first price break.
- A reply in another currency counts as no answer. If a reply names a part twice, both entries are read.
- Of a SKU's listings within `--max-days`, the first that's live is used, or the first if none is. The
  others are left out with a warning. That holds across part numbers too, so the other part may be short.
- So that sums stay exact, a count is at most a trillion, a unit price at most ¥1 billion with six
  places, and a lead time at most 36,500 days.

### Choosing the list
- The quantities are alternatives, so each is priced as if it had all the stock.
- Lines that use the same offer make one purchase, and share its reels and discounts. A larger order
  doesn't win a tie, which is judged before rounding to the fen.
- The list that's chosen leaves the fewest lines short, then has the fewest with any share on an
  expired offer, then costs the least with `--min-saving` for each extra offer, then has the fewest extra
  offers, then arrives the soonest, and then has the fewest lines with any share on an alternative. So a
  live offer beats a cheaper one that has expired.
- Arrival is judged among the lines that share offers, and a sharing's arrival among its own lines. So a
  sooner alternative or sharing at the same price wins even if another part limits the delivery, and a
  list with a sooner alternative may stand where another sharing needs none.
- The setup loss that a split repeats is that of the line's own rows, and not that of its assemblies.

### The shelf
- A line passes over its own part, or an earlier alternative, only for pieces that other lines take.
  Part numbers are put in order character by character.
- The rules for buying, the ranking and the shortages see only the rest of a line's need. A short line
  keeps what it takes.
- In the usual sharing, the lines go to the shelf in four rounds: those that their own part covers, those
  that any one part number covers, the others for their own part, and then for their alternatives. In
  each round the smallest need goes first. Equal ones go with the module's own rows first, and then each
  assembly's, after those of all that it goes into.
- A sharing's own lines are those that are linked by the shelf or by offers. When they get a better
  sharing than the usual one, other lines keep their usual pieces.

### Refreshing
- After the first round of calls, expired offers and failed batches are asked for again up to three
  times, whether or not they'd be chosen. Spare room in the last batch goes to offers that expire within
  five minutes. A new answer replaces all of that distributor's offers for the part.
- A distributor whose offers expire during the last refresh gets 30 s more to catch up, within its rate
  limit, unless it was the slower one by over a second. If a busy distributor holds up either step and
  recovers, both are done again, up to four more times.
- A distributor is *prompt* if one minute's calls cover the list, and its latest ones took no more than
  half a second on average, and 15 s in all. If the refreshing ends with one of its offers expired that
  came with over 15 s to live, the run waits until it has the turns for the whole list. It then renews
  all that would expire within five minutes, apart from offers that came dead. If the wait would cost any
  offers of a distributor that isn't prompt, those are renewed first. That's done up to five times.

### Waiting for a distributor
- A call is tried up to three times. The rate limit counts every try, in this run alone.
- A busy distributor gets extra tries in its time to recover, which runs from its first such status, and
  is 80 s if it sends both kinds. Calls that get no response in that time are tried again too.
- A Retry-After is short if it's under its status's 65 s or 15 s, and a distributor gets at least eight
  short waits. Each try waits its turn too, so below nine calls a minute, one that stays busy takes
  longer to drop.

### The report
- Amounts are in yuan, without tax or shipping. Each purchase and the cost per module are rounded up
  to the fen, and spare pieces are charged to the run.
- Times and dates are China's. The delivery date is today plus the longest lead time, in calendar
  days, and leaves out assembly. Expiry goes by this computer's clock.
- A split line's note gives its share and its total, with the repeated setup loss. Spare pieces may
  fall on any share. "Limited by" counts each part number once.
- A short line gives the largest need that could be met after the other lines' shares, and blames them
  if it could be met alone. That counts only the offers in use, expired ones too, and the warnings say
  what was left out.
- Where the report says that there may be a better list, that list may have fewer shortages too.
- A quote can be firm though one distributor didn't answer. Nothing is logged about single calls.
