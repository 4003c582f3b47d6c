# Notes

## Open questions about the spec
None.

## Rules that must always hold
1. Whatever values things take within their ranges, every endpoint gets a level within its range.
2. Whatever values they take, every booster, new or fitted, receives a level within its working range. A new one stands at a permitted site that isn't taken.
3. The reported lowest and highest levels are exact: no values take a level outside them, and some values reach each. The reported cost is what the new boosters add up to.
4. No cheaper placement from the catalog holds at all times.
5. Every fitted booster stays where it is, and I'm never charged for it.
6. A refusal names the last node added whose branch no placement serves at all times, of those that aren't behind a stranded booster. I'm told that a fitted booster is the cause just when the named node's own is stranded.
7. If a placement holds at all times and my numbers are within the limits in README.md, I get a plan. Whatever my numbers are, I get a plan or a refusal, and never a panic.

## Other rules
- Names are compared exactly, byte for byte.
- A fitted booster has to work even if it feeds nothing, so a plan may buy a booster just for it.
- Anything that has more than one value makes a refusal's message say "at all times", even a model that can't be used, or a loss or a fitted booster in another branch. That message and the one for a stranded booster give both ends of `reach` even if they're equal. If nothing varies, the message warns of gaps just when `reach` holds more than one level.
- A model that isn't for sale is left out of the catalog. A huge price doesn't stand for that, and can get `CostTooLarge`.
- Finding the node to name adds no time or memory to a plan.
- Apart from the cases that README.md lists as slow, twice the size takes about twice the time and memory, and no length of a main stands out from its neighbors. With eight models that work over 50 dB, in whole decibels, a million nodes take seconds, and so do ten thousand whose losses and amounts vary by up to 2. That goes for a line, a hub, a bushy tree, a valley or a hill, and for needs with only one end. It also goes for a catalog whose attenuator has no lowest input, if there are endpoints all along whose needs have both ends.
