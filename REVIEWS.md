# Reviews

## 2027-01-09, at e322c99
I found no wrong answer and no panic. I found one bug, which is about time and memory.

### What I tried
- From a program that imports the package, 100,000 small networks, against a brute force of my own in another language. They had ranges, fitted boosters, free models, ties, open ranges and numbers near both limits. Every plan, reading and message was the same.
- About 300 timed lines of 10,000 to 200,000 nodes: uphill, downhill, valleys, hills and rolling ground, with needs open at either end, with and without fitted boosters, planned and refused. Also catalogs of up to 400 models, and finer units.
- Empty and odd names, a node that feeds itself, an empty catalog, one network in several tasks at once, and the demo.

### Bug 1: a valley whose endpoints only have a minimum takes quadratic time and memory
Both inputs are a line of nodes 0 to n. Node 0 is the source, and a site. Each node i from 1 to n − 1 is fed from i − 1, is a site, and **needs `Range.at_least(10)`**. Its loss is −d(i) if i < n / 2, and otherwise d(i). Node n is fed from n − 1 with a loss of 0, and isn't a site. Nothing is fitted. There are eight models, which all work from 10 to 60, and model m, from 0, costs 100 + 37m. The first six add their amount, and the last two set it.

**A refusal.** The source supplies 50, d(i) = 2 × (i mod 6), and node n needs exactly 41. The amounts are −16, 14, 16, 22, 24, 30, 50 and 56.

| n | What it did |
|-|-|
| 5,000 | Refused in 1.8 seconds and 250 MB |
| 10,000 | Refused in 6.6 seconds and 970 MB |
| 15,000 | Refused in 17 seconds and 2.2 GB |
| 25,000 | I stopped it at 5 GB |
| 100,000 | I stopped it after 280 seconds |

The right answer is to name node n in seconds. NOTES.md says that with eight models over 50 dB, in whole decibels, a line of a million nodes is refused in seconds. It and README.md only excuse a valley that has no endpoints along it, and here every node but the source is one. With needs of 10 to 70, the line of 100,000 is refused in 2.5 seconds and 90 MB.

**A plan.** The source supplies 49 to 51, d(i) = i mod 10, n is 10,000, and node n needs 30 to 60. The amounts are −16 to −15, 11 to 13, 15, 19 to 20, 23 to 25, 27, 49 to 50 and 55 to 57. It takes 31 seconds to find that nothing need be bought, and 0.7 seconds to plan the same line with needs of 10 to 70. Over a hill, with the losses negated and needs of `Range.at_most(70)`, it takes 30 seconds. README.md gives under a second both for a valley of this size and for a slope whose needs have no upper end, and doesn't warn about the two together.

A minimum pressure is an ordinary need, and README.md's first example has one.

### For the owner to decide
README.md or NOTES.md names each of these gaps.
1. **A fitted booster that can't work gets a sound endpoint blamed.** "head" supplies 70. "loft" is behind a loss of 10, and has a fitted booster that works from 0 to 50 and adds 5. "tap" is behind a further loss of 5, and needs 50 to 70. The message is `the branch at tap can't be served with the level that can reach it (55)`. But 55 meets the tap's need, and nothing points to the loft, so someone would be sent to the wrong place.
2. **A fitted booster that feeds nothing can cost money, or the whole plan.** "head" is a site, and supplies 70. "tap" is behind a loss of 5, and needs 50 to 90. "spur" is behind a loss of 40 from head, has no need, and has a fitted booster that works from 40 to 100. The plan buys a pump that adds 20, just for the spur. With an empty catalog the network is refused, although its only endpoint is served.
3. **One regulator with no upper end to its input makes a varying slope costly.** Take the plan above, but downhill all the way, with each loss running from −d(i) to −d(i) + (i mod 3). If the last model works at `Range.at_least(55)`, it takes 10 seconds and 1.2 GB, and half the line takes a quarter of that memory. If it works from 55 to 60, it takes 0.6 seconds and 65 MB. README.md's advice to start a regulator's `input` at its output invites this.
4. **Fine units with ranges can use up the memory on a tiny network.** I used millionths of a decibel, eight amplifiers that vary by up to 2 dB, and losses that vary by up to 1 dB. A line of 20 sites took 14 seconds and 1 GB, and I stopped one of 40 at 5 GB. README.md warns of the time, but not of the memory.
5. **Fitted boosters that work at any level slow a refusal.** With one at every tenth node, a line of 200,000 took 44 seconds. NOTES.md's promise of a million nodes in seconds makes no exception for them.
6. **A valley with no endpoints along it is slow too.** Without the needs along the way, the plan in bug 1 took 35 seconds.
7. **A model that no plan would use can get a network refused.** A price of `Int.max_value()` with two sites gives `CostTooLarge`, and a model that sets 2 × 10^18 gives `LevelTooLarge`, although neither network needed a booster. Ordinary numbers can't cause this.
