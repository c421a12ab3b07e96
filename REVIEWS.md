# Reviews
The four bugs below have been fixed, and so have the points on ditto marks, spaces in a SKU and sharing
the shelf. The owner has said that the other points stand as limits.

## 2027-01-08, at 167a2e7 (after `--have`)
Two bugs, both small. Unless a case says otherwise, the list is R, for 10 modules, A sells it at ¥1
and B at ¥2, and an offer has minimum 1, multiple 1, ample stock, 3 lead days and an hour to live.

### Bugs
**1. With `--have`, a list can cost more than with every row marked `one_offer`,** and more than with
no shelf at all. Run this list with `100 --have P4=1`. It has no waste or setup loss, and B sells
nothing. A has 700 of X at ¥0.30, 1,900 of Y at ¥0.90, 1,700 of Z at ¥0.30 and 1,300 of W at ¥0.40.
For each row's own part, it has one offer at each price in the last column.

| part | quantity | alternatives | A's prices |
|-|-|-|-|
| P0 | 7 | X, Z | 1 |
| P1 | 2 | X, Z | 1, 1 |
| P2 | 2 | X, Y | 1, 1 |
| P3 | 1 | W, X | 1, 1 |
| P4 | 6 | W, Z | 1.10, 1.30 |
| P5 | 4 | W, Z | 1, 1 |
| P6 | 2 | W, Z | 1, 1 |
| P7 | 2 | Y, Z | 1 |
| P8 | 3 | Y, Z | 1 |
| P9 | 6 | W, Z | 1, 1 |
| P10 | 2 | W, Y | 1.40 |
| P11 | 7 | W, Z | 1 |
| P12 | 2 | W, Z | 1, 1 |
| P13 | 3 | W, Z | 1, 1 |
| P14 | 4 | W, X | 1.10, 1.10 |
| P15 | 9 | X, Y | 1 |
| P16 | 5 | Y, Z | |
| P17 | 1 | W, Y | 1, 1 |
| P18 | 1 | W, Y | 1, 1 |

- Right: at most ¥4,250.00, which is what the same command gives with every row marked `one_offer`,
  and what the list costs without `--have`. "Never worse than with every row marked `one_offer`" is the
  owner's own rule (12 in NOTES.md), even when the search stops early, and the shelf's ticket doesn't
  lift it. NOTES.md asks whether it covers the shelf. If the owner says no, this isn't a bug.
- Got: ¥4,259.60, firm, with the line that there may be a better list. Of 5,328 drawn lists of 12 to 24
  such lines, 8 did worse, by up to 3% in the ranking's cost. Seven of them had `--min-saving 1000`.

**2. A Retry-After on a 500, 502 or 504 isn't always obeyed.** A always answers 502 with
`Retry-After: 20`.
- Right: at least 20 s between calls, as there is for a 503. README.md says that "a distributor's
  Retry-After is obeyed", and rule 7 that neither is asked faster than it allows.
- Got: calls at 0, 20, 40, **40**, 60, 80, **80**, 100 and 120 s. A 504 with `Retry-After: 60` got calls
  at 0, 60, 120 and **120** s. With `Retry-After: 600`, a 500, 502 or 504 got three calls within 0.1 s,
  where a 429 or 503 got one.
- It can change the price. If A recovers after 150 s, the quote is ¥20.00 with a warning. With 503 in
  place of 502, it's ¥10.00.

### For the owner to decide
Each of these was seen. They follow the written rules or look deliberate, but could hurt.
1. **A larger shelf can lose the quote.** The list is P, with the alternative X, and X, with quantity 2,
   for 100 modules. A sells P at ¥1, and has 150 of X at ¥1. `--have X=99` gives ¥201.00, firm.
   `--have X=100` gives all 100 to P, and is incomplete: `Short: need 200 of X, and 150 can be had`.
   Giving them to X would make it ¥200.00. Should the shelf go first to a line that would be short?
2. **The order of the rows can change the price.** The list is R with the alternative X, and then R with
   none. `100 --have R=100 --have X=100` buys 100 of R for ¥100.00 and leaves X on the shelf, or is
   incomplete if nobody sells R. With the rows swapped, it's ¥0.00.
3. **A distributor that breaks off its calls for 2 s is dropped.** It gets nine tries in 0.7 s, and the
   quote is ¥20.00, firm, with a warning. So it is after 1 s of 408s, 522s or a maintenance page sent as
   200. An earlier ticket said not to wait longer for "other failures", but rule 8 says that a passing
   fault never costs good offers.
4. **A distributor that takes 11 s to answer is never used,** while 9 s works. After 91 s the quote is
   ¥20.00, with a warning. No page gives that limit, and no setting changes it.
5. **One bad batch can stop the other batches being refreshed.** The list has 100 parts. A refuses any
   call that names the last, with a 400 after 2 s, and its offers last 6 s. That batch's three failures
   drop A, so its 80 good parts are never asked for again. It's ¥2,000.00 in place of ¥1,200.00, and the
   warning says that "refreshing didn't help".
6. **A column headed `One_Offer` is ignored with no warning,** so a row that says `yes` there is split.
7. **With nothing to buy, there's still no quote if neither distributor answers.** NOTES.md asks this too.
8. **Two gaps that are already written down still stand.** A SKU that's listed under R and S serves only
   R, so S is short, with a warning. One service under two host names sells 10 from a stock of 6, with
   no warning, which the owner has said needs no fix.

### Tried, with no bug found
All of it ran the built program against local distributors.
- 72,000 drawn lists of up to three lines, with a shelf, setup losses, `one_offer`, packs, price breaks and
  expired offers, against a separate search of every way to buy the rest. 27,000 more, of up to nine lines
  and 70 billion pieces, for their sums, orders, shelf pieces, "can be had", exit codes and rule 12.
- Odd forms and places for `--have`. CSV with a byte-order mark, CR LF, stray quotes, ragged rows, a
  repeated column, the file twice and the file cut short. Replies with odd numbers, dates, blank SKUs and
  control characters.
- Busy, silent and slow distributors, Retry-After as a date, and offers that expire during the run.
- 200,000 lines with 20,000 `--have`s, 100,000 nested assemblies, 10,000 lines that share alternatives,
  many tied offers, and a trillion modules. None took over 4 s, with the rate limits raised.

## 2027-01-08, at a763288 (a second look at the same code)
Two bugs, both where refreshing meets the rate limit. They were seen only with long lists, and offers
that last a minute or less. Unless a case says otherwise, the list is P1, P2 and so on, one of each,
for 10 modules, with the default settings. A sells every part at ¥1 and B at ¥2, on the terms above,
and both answer at once. Each bug's case gave the same wrong total in three runs out of three.

### Bugs
**1. A passing 429 can cost most of a distributor's good offers.** The list has 600 parts, and A's offers
last 30 s from each reply. A answers 429, with no Retry-After, for 30 s from its first call.
- Right: ¥6,000.00, firm, with no warning, as it is without the fault. Rule 8 says that a passing fault
  never costs good offers, and an earlier ticket that one which recovers within 65 s "is used in full,
  with no warning". The list fits in one minute's 30 calls.
- Got: **¥10,600.00**, firm, after 148 s, with the warning that A has expired offers for 460 parts "and
  refreshing didn't help". If B sells nothing, it's indicative, and exits with 1.
- With 429s for 55 s from the fifth call, it's ¥11,400.00. With 400 parts, offers that last 20 s, and 429s
  for 30 s from the twelfth call, it's ¥6,600.00 in place of ¥4,000.00.

**2. One dead offer, which would never be chosen, can cost nearly all the live ones.** The list has 560
parts, and A's offers last 30 s from each reply. A also always lists P1 at ¥3, under another SKU, in an
offer that expired yesterday.
- Right: ¥5,600.00, firm, as it is at once without that offer. A answers every call with live ¥1 offers,
  and the list fits its rate. Rule 8 says that one bad entry never costs a distributor's good offers, and
  README.md that refreshing ends in a firm quote "where a distributor has every part and answers at once".
- Got: **¥11,000.00**, firm, after 61 s, with the warning that A has expired offers for 541 parts. A got
  just one call in the second minute. If B sells nothing, it's indicative, and exits with 1.
- With such an offer for every part, 160 parts cost ¥2,800.00 in place of ¥1,600.00, while 200 parts
  cost the right ¥2,000.00.

### For the owner to decide
Each of these was seen. They follow the written rules, or the input is at fault, but they could hurt.
1. **Two ditto marks drop a part from a firm quote, with no warning.** In a list typed by hand with a
   `description` column, the rows `,S,1,,,,"` and `,T,1,,,,"` are read as one, and T is never bought.
   That's valid CSV, for a cell with two lines. Should a cell that holds what looks like a row get a warning?
2. **One part past a minute's calls can double the price.** If A's offers last 30 s, 600 parts cost
   ¥6,000.00 at once. 601 take four minutes and cost ¥11,820.00, with a warning, as only 20 come from A.
   One minute's calls would get 600 from A, for ¥6,020.00. If B sells nothing, it's indicative, and
   README.md's sentence on firm quotes gives no such limit.
3. **One entry that isn't valid JSON loses its whole batch.** The list is R and S, and A's price for S is
   a bare `NaN`, as Python writes it. It's ¥40.00, with a warning, where `null` there gives ¥30.00. So it
   is with a raw tab or GBK text in a field that the program doesn't use. Does rule 8 cover these?
4. **`"offers": null` or `[]` counts as a failure.** If A answers so for the first 60 of 100 parts, since it
   sells none of them, it's never asked for the other 40. That's ¥2,000.00, with a warning, and `{}` gives
   ¥1,600.00.
5. **A bad entry is never asked for again.** If A answers `"P1": "try again"` just once, the quote is
   ¥20.00 in place of ¥10.00, with a warning. In a refresh, that entry also wipes out P1's live offer.
6. **SKUs that differ by a trailing space count as two stocks.** If A lists 6 of R as `A-R` and as `A-R `,
   the quote is firm, with no warning, and has orders of 6 and 4 for what prints as one SKU.

### Tried, with no bug found
All of it ran the built program against local distributors.
- Rule 13, on 38,600 lone lines of up to 100,000 pieces and eight offers, with close prices, packs, price
  breaks and setup losses, against a separate exact solver.
- 5,279 lists of up to seven lines that share alternatives, half of them full of ties. Each was run again
  shuffled with A and B swapped, less one offer, with `--max-days`, and with a `one_offer` row. None of
  those beat a list whose search had finished. In one whose search hadn't, shuffling saved 4%.
- Lists of 120 lines with reels, cut tape and five price breaks, for five quantities. None took over 2 s.
- The default rate limit, in real time, on up to 1,900 parts. No minute had over 30 calls. Also a stricter
  quota at the distributor, random 503s and hang-ups, a reply that never ends, and a Retry-After of 64,
  65, 299 and 300 s.
- Replies that are gzipped, chunked, deeply nested or 30 MB long, and expiry dates from year 1 to 9999.
  Odd addresses, tokens and batch sizes. No message showed a token.
- Lists through a link or a pipe, in UTF-16 or GBK, or with bare CRs. Chinese and other odd part numbers,
  odd forms of numbers, an assembly used by two others, and the largest price with the largest quantity.
