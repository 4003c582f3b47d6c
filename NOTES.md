# Notes

## Open questions about the spec
- **Does "needs no change" cover a pattern that lists every field of a record?** Here it doesn't. A refusal has to know which message to give, and a reading has to hold its highest levels, so `Unserved`, `Reading`, `Booster` and `Node` have new fields. Code that builds the first three, or reads any of their fields, is as it was. A pattern such as `Unserved { branch, reach }` now has to end in `..`, and a `Node` that's built by hand needs `highest_loss`. The compiler points to each. A second type of refusal would have broken every `match` on the failures instead.

## Rules that must always hold
1. Whatever values things take within their ranges, every endpoint gets a level within its range.
2. Whatever values they take, every booster receives a level within its working range. It stands at a permitted site.
3. The reported lowest and highest levels are exact: no values take a level outside them, and some values reach each. The reported cost is what the boosters add up to.
4. No cheaper placement from the catalog holds at all times.
5. If I'm told that a branch can't be served, then no placement serves it at all times.
6. The branch at any node added after the named one can be served at all times by some placement, so I'm never sent to a branch that has a smaller unservable one inside.
7. If a placement holds at all times and my numbers are within the limits in README.md, I get a plan. Whatever my numbers are, I get a plan or a refusal, and never a panic.

## Other rules
- Names are compared exactly, byte for byte.
- Among placements that cost the same, a site is left empty if it can be, given the choices above it. Otherwise it gets the first booster in the catalog that does as well.
- The source's level, each loss and each fitted copy of a model may take any value in its range, whatever the others do. There's one placement for all of them, and boosters are never switched off.
- A refusal names the last node added whose branch no placement serves at all times, going by the levels that can really arrive. Its `reach` is that node's bounds, which take in the whole of every range.
- If the source's level, any loss or any model's amount has more than one value, a refusal's message says "at all times", and gives both ends of `reach` even if they're equal. That goes for a model that can't be used, and for a loss in another branch. Otherwise, if `reach` holds more than one level, the message warns that there may be gaps.
- A program that gives single numbers gets the same answers, in about the same time and memory, as if there were no ranges.
- Finding the node to name adds no time or memory to a plan. With eight models over 50 dB, in whole decibels, a line, a hub or a bushy tree of a million nodes is refused in seconds. If every loss and amount varies by up to 2, and there are endpoints all along, one of ten thousand nodes is planned or refused in seconds.
- A long line that runs downhill and up, without endpoints along it, may be slow. So may very fine units.
- A model that isn't for sale is left out of the catalog. A huge price doesn't stand for that, and can get `CostTooLarge`.
