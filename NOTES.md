# Notes

## Open questions about the spec
- **Which distributors?** The spec names none, and gives no API. Both are taken to speak the small
  JSON API in README.md. A real one needs its own version of src/distributor.stet.
- **May a need be split between offers?** The spec says that each purchase covers the need, so it
  isn't. A reel plus a few loose parts is never proposed, and a part is short if no single offer
  has enough, even when two together would.
- **Cheapest or soonest?** The cheapest offer wins, however slow. `--max-days` rules out slow ones.
- **How long must a firm quote last?** The spec doesn't say, so it's firm if its offers are alive
  when it's written, and it says when the first of them expires. That may be soon.

## Rules that must always hold
1. I never run out on the line: what I buy covers every use of a part, and its waste.
2. The seller will take every order: it meets the minimum, is a whole number of packs, and is in
   stock, even when several lines of my list want the same stock.
3. I never pay more at an offer than I would by buying a larger quantity of it.
4. I'm only told to buy a part that's on my list, or approved for the line that it's bought for.
5. No quote is called firm if it rests on an expired offer, or if a part is missing from it.
6. The cost per module never understates what I'll pay, and no part comes after the delivery date.
7. Neither distributor is asked faster, or for more parts at once, than it allows.
