# Notes

## Open questions about the spec
- **Does "a million nodes in seconds" cover a line that runs both downhill and up, with no endpoints along it?** Here it doesn't. The search for a plan takes quadratic time on such a line, and it has to come first, or plans would get slower. Naming the branch can then take quadratic memory too (README.md has figures).

## Rules that must always hold
1. Every endpoint gets a level within its range.
2. Every booster receives a level within its working range, and stands at a permitted site.
3. If I work the levels out from the source, I get exactly the ones reported, and the reported cost is what the boosters add up to.
4. No cheaper placement from the catalog meets the same needs.
5. If I'm told that a branch can't be served, then no placement serves it.
6. The branch at any node added after the named one can be served by some placement, so I'm never sent to a branch that has a smaller unservable one inside.
7. If a placement works and my numbers are within the limits in README.md, I get a plan. Whatever my numbers are, I get a plan or a refusal, and never a panic.

## Other rules
- Names are compared exactly, byte for byte.
- Among placements that cost the same, a site is left empty if it can be, given the choices above it. Otherwise it gets the first booster in the catalog that does as well.
- A refusal names the last node added whose branch no placement serves, going by the levels that can really arrive. Its `reach` is that node's bounds, and if they hold more than one level, the message warns that there may be gaps.
- Finding that node adds no time or memory to a plan. With eight models over 50 dB, in whole decibels, a line, a hub or a bushy tree of a million nodes is refused in seconds, apart from the line in the question above.
- A model that isn't for sale is left out of the catalog. A huge price doesn't stand for that, and can get `CostTooLarge`.
