# Notes

## Open questions about the spec
None.

## Rules that must always hold
1. Whatever values things take within their ranges, every endpoint gets a level within its range.
2. Whatever values they take, every booster, new or fitted, receives a level within its working range. A new one stands at a permitted site that isn't taken.
3. The reported lowest and highest levels are exact: no values take a level outside them, and some values reach each. The reported cost is what the new boosters add up to.
4. No cheaper placement from the catalog holds at all times.
5. If I'm told that a branch can't be served, then no placement serves it at all times.
6. The branch at any node added after the named one can be served at all times by some placement, or is behind a stranded booster.
7. If a placement holds at all times and my numbers are within the limits in README.md, I get a plan. Whatever my numbers are, I get a plan or a refusal, and never a panic.
8. Every fitted booster stays where it is, and I'm never charged for it.
9. A network with nothing fitted gets the same answers, in about the same time and memory, as if boosters couldn't be fitted.
10. I'm told that a fitted booster is the cause just when the named node's booster is stranded, and I'm never sent to a node behind a stranded one.

## Other rules
- Names are compared exactly, byte for byte.
- Among placements that cost the same, a site is left empty if it can be, given the choices above it. Otherwise it gets the first booster in the catalog that does as well.
- The source's level, each loss and each booster, new or fitted, may take any value in its range, whatever the others do. There's one placement for all of them, and boosters are never switched off.
- A refusal names the last node added whose branch no placement serves at all times, going by the levels that can really arrive with every fitted booster kept, and leaving out the nodes behind a stranded booster. Its `reach` is that node's bounds, which take in the whole of every range. For those, a taken site counts as one with just its fitted model to choose from, or none.
- A fitted booster has to work even if it feeds nothing, so a plan may buy a booster just for it.
- If the named node's booster isn't stranded, and the source's level, any loss or any model's amount has more than one value, a refusal's message says "at all times", and gives both ends of `reach` even if they're equal. That goes for a model that can't be used, and for a loss or a fitted booster in another branch. Otherwise, if `reach` holds more than one level, the message warns that there may be gaps.
- A program that gives single numbers gets the same answers, in about the same time and memory, as if there were no ranges.
- Finding the node to name adds no time or memory to a plan. With eight models that work over 50 dB, in whole decibels, a line, a hub or a bushy tree of a million nodes is refused in seconds. If every loss and amount varies by up to 2, one of ten thousand nodes is planned or refused in seconds.
- That goes for valleys and hills, and for needs with only one end. It also goes for a catalog whose attenuator has no lowest input, if there are endpoints all along whose needs have both ends. Twice the size takes about twice the time and memory, and no length of a main stands out from its neighbors.
- Those promises leave out the cases that README.md lists as still slow: other working ranges that have only one end or lie far apart, fitted boosters that work at any level, very fine units and hundreds of models.
- A fitted booster's price is ignored everywhere, and a taken site doesn't count toward the limit on costs.
- A record may gain a field, and a pattern that lists every one of its fields then has to change.
- A model that isn't for sale is left out of the catalog. A huge price doesn't stand for that, and can get `CostTooLarge`.
