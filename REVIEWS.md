# Reviews

## 2027-01-09, at e322c99
I found no wrong answer and no panic. I found one bug, which is about time and memory.

### What I tried
- From a program that imports the package, 100,000 small networks, against a brute force of my own in another language. They had ranges, fitted boosters, free models, ties, open ranges and numbers near both limits. Every plan, reading and message was the same.
- About 300 timed lines of 10,000 to 200,000 nodes: uphill, downhill, valleys, hills and rolling ground, with needs open at either end, with and without fitted boosters, planned and refused. Also catalogs of up to 400 models, and finer units.
- Empty and odd names, a node that feeds itself, an empty catalog, one network in several tasks at once, and the demo.

### Bug 1: a valley whose endpoints only have a minimum takes quadratic time and memory
Both inputs are a line of nodes 0 to n. Node 0 is the source, and a site. Each node i from 1 to n − 1 is fed from i − 1, is a site, and **needs `Range.at_least(10)`**. Its loss is −d(i) if i < n / 2, and otherwise d(i). Node n is fed from n − 1 with a loss of 0, and isn't a site. Nothing is fitted. There are eight models, which all work from 10 to 60, and model m, from 0, costs 100 + 37m. The first six add their amount, and the last two set it.

**A refusal.** The source supplies 50, d(i) = 2 × (i mod 6), and node n needs exactly 41. The amounts are −16, 14, 16, 22, 24, 30, 50 and 56.

| n | What it did |
|-|-|
| 5,000 | Refused in 1.8 seconds and 250 MB |
| 10,000 | Refused in 6.6 seconds and 970 MB |
| 15,000 | Refused in 17 seconds and 2.2 GB |
| 25,000 | I stopped it at 5 GB |
| 100,000 | I stopped it after 280 seconds |

The right answer is to name node n in seconds. NOTES.md says that with eight models over 50 dB, in whole decibels, a line of a million nodes is refused in seconds. It and README.md only excuse a valley that has no endpoints along it, and here every node but the source is one. With needs of 10 to 70, the line of 100,000 is refused in 2.5 seconds and 90 MB.

**A plan.** The source supplies 49 to 51, d(i) = i mod 10, n is 10,000, and node n needs 30 to 60. The amounts are −16 to −15, 11 to 13, 15, 19 to 20, 23 to 25, 27, 49 to 50 and 55 to 57. It takes 31 seconds to find that nothing need be bought, and 0.7 seconds to plan the same line with needs of 10 to 70. Over a hill, with the losses negated and needs of `Range.at_most(70)`, it takes 30 seconds. README.md gives under a second both for a valley of this size and for a slope whose needs have no upper end, and doesn't warn about the two together.

A minimum pressure is an ordinary need, and README.md's first example has one.

### For the owner to decide
README.md or NOTES.md names each of these gaps.
1. **A fitted booster that can't work gets a sound endpoint blamed.** "head" supplies 70. "loft" is behind a loss of 10, and has a fitted booster that works from 0 to 50 and adds 5. "tap" is behind a further loss of 5, and needs 50 to 70. The message is `the branch at tap can't be served with the level that can reach it (55)`. But 55 meets the tap's need, and nothing points to the loft, so someone would be sent to the wrong place.
2. **A fitted booster that feeds nothing can cost money, or the whole plan.** "head" is a site, and supplies 70. "tap" is behind a loss of 5, and needs 50 to 90. "spur" is behind a loss of 40 from head, has no need, and has a fitted booster that works from 40 to 100. The plan buys a pump that adds 20, just for the spur. With an empty catalog the network is refused, although its only endpoint is served.
3. **One regulator with no upper end to its input makes a varying slope costly.** Take the plan above, but downhill all the way, with each loss running from −d(i) to −d(i) + (i mod 3). If the last model works at `Range.at_least(55)`, it takes 10 seconds and 1.2 GB, and half the line takes a quarter of that memory. If it works from 55 to 60, it takes 0.6 seconds and 65 MB. README.md's advice to start a regulator's `input` at its output invites this.
4. **Fine units with ranges can use up the memory on a tiny network.** I used millionths of a decibel, eight amplifiers that vary by up to 2 dB, and losses that vary by up to 1 dB. A line of 20 sites took 14 seconds and 1 GB, and I stopped one of 40 at 5 GB. README.md warns of the time, but not of the memory.
5. **Fitted boosters that work at any level slow a refusal.** With one at every tenth node, a line of 200,000 took 44 seconds. NOTES.md's promise of a million nodes in seconds makes no exception for them.
6. **A valley with no endpoints along it is slow too.** Without the needs along the way, the plan in bug 1 took 35 seconds.
7. **A model that no plan would use can get a network refused.** A price of `Int.max_value()` with two sites gives `CostTooLarge`, and a model that sets 2 × 10^18 gives `LevelTooLarge`, although neither network needed a booster. Ordinary numbers can't cause this.

## 2027-01-09, a second review, at 94e0746
I found no wrong answer and no panic. I found two more bugs, both about time and memory. The code is as it was in the first review, so bug 1 and the seven gaps above still stand.

### What I tried
The first review timed lines, so I mostly timed trees. Everything went through a program that imports the package, which also passes `stet release`.
- Over 9,000 timed trees, of 10,000 nodes that vary or 200,000 that don't: mains with houses along them, combs, hubs, hubs at the end of a main, and deep and bushy trees. Nodes were added in three orders, with none, one or many unservable endpoints, with and without fitted boosters, and with five patterns of prices. None took more than 2 seconds or 280 MB.
- One tree with its main at each of 2,500 lengths, which found bug 3, and models with no lowest input, which found bug 2.
- 2,000 networks of 30 to 400 nodes, built from a known placement. No plan was dearer than that one. Adding the nodes in another order and reversing the catalog kept the cost, and negating every level kept the placement. Fitting about half of a plan's boosters took just their price off, and kept every level.
- 162 trees of 200,000 nodes with single numbers, against the package as it was before each of the last three tickets. Every plan was the same, and so was every refusal since the ticket that changed them. Against the last version without ranges, the median took 7% more time and 6% more memory, and the worst took 54% and 29% more.
- Estates of up to 10,000 nodes in kPa, with the demo's catalog, and with an adjustable regulator.

Both bugs use these eight models, unless it says otherwise. They work from 10 to 60, and model m, from 0, costs 100 + 37m. The amounts are −16, 14, 16, 22, 24, 30, 50 and 56. The first six add their amount, and the last two set it. Node 0 is the source, supplies 50 and is a site. Nothing is fitted. In the *varying* inputs, the source supplies 49 to 51, and model m's `up_to` is its amount plus ((m + 1) mod 3).

### Bug 2: one model with no lowest input makes a refusal take minutes
Model 0, the attenuator, **works at `Range.at_most(60)`**. Each node i from 1 to n − 1 is fed from i − 1 with a loss of 2 × (i mod 6), is a site, and needs 10 to 70. Node n is fed from n − 1 with a loss of 0, isn't a site, and needs exactly 41.

| n | Model 0 works at | Refused in |
|-|-|-|
| 8,000 | `Range.at_most(60)` | 18 seconds |
| 16,000 | `Range.at_most(60)` | 89 seconds |
| 32,000 | `Range.at_most(60)` | 6 minutes |
| 32,000 | 10 to 60 | 0.3 seconds |

The right answer is to name node n in about a second. Every level is even, so it can't get 41. The program does name it in the end. If node n needs exactly 40, the slowest line above is planned in under 0.1 seconds.

- **Varying.** Take n = 10,000, with losses from (i mod 10) to (i mod 10) + (i mod 3). Node n has a loss of 0 to 2, and needs 40 to 42. It's refused in 64 seconds, against 0.1 if model 0 works from 10 to 60.
- **A plan can be hit too.** Go back to single numbers, and give `Range.at_most(60)` to the five amplifiers instead. Drop the needs along the line, and let node n need 30 to 60. For n = 16,000, the plan takes 15 seconds and 3.9 GB, against 0.03 seconds and 5 MB with 10 to 60. Both cost 638,080.

NOTES.md's promise is for models that work over 50 dB, so this is outside it. But a passive attenuator really has only a highest input, and nothing warns of this. README.md's lists of slow cases name only ranges with no *upper* end, and its advice is to "give each model the highest input that it really takes", which these inputs do.

### Bug 3: at some lengths of a main, refusing a hub at its end takes minutes, or all the memory
Each node i from 1 to k is fed from i − 1 with a loss of 10, is a site, and needs 10 to 70. Node k feeds a number of arms. Each arm is a site with no need, behind a loss of 10, which feeds a tap. The tap is behind a loss of 0, isn't a site, and needs exactly 41. They're added either as arm, tap, arm, tap (*in pairs*), or with all the arms before all the taps (*arms first*).

| k | Arms | Order | What it did |
|-|-|-|-|
| 5,426 | 10,000 | Arms first | Refused in 0.2 seconds and 51 MB |
| **5,427** | 10,000 | Arms first | I stopped it at 5 GB, after 6 seconds |
| 5,428 | 10,000 | Arms first | Refused in 0.1 seconds and 26 MB |
| 60,166 | 60,000 | In pairs | Refused in 0.9 seconds |
| **60,167** | 60,000 | In pairs | Refused in 162 seconds |
| 97,350 | 100,000 | In pairs | Refused in 1.5 seconds |
| **97,351** | 100,000 | In pairs | I stopped it after 280 seconds |

The right answer is to name the last tap in seconds, as it does when the main is one node shorter. This is just the kind of catalog for which NOTES.md promises a line, a hub or a bushy tree of a million nodes in seconds, and none of README.md's slow cases applies. Few lengths are hit, but a user can't tell which. The others that I saw for this input are 492, 793, 1,283, 2,074 and 22,983.

- **Varying.** Each loss of 10 becomes 10 to 12, and each tap has a loss of 0 to 2 and needs 40 to 42. With 3,442 arms, added arms first, k = 3,116 makes 10,001 nodes. They're refused in 1.6 seconds and 1.9 GB, against 29 MB for k = 3,115.

### For the owner to decide
8. **An adjustable regulator can use up the memory.** README.md says to list each setting as a model, and that memory grows with the models. Take the demo's two pumps, and a regulator for each s from 200 to 500 kPa, which costs 250, works from s + 50 to 900, and sets s − 5 to s + 5. The source supplies 320 to 340, and is a site. Each node i on a line is a site, needs 200 to 500, and has a loss from d to d + (i mod 10), where d = (7i mod 60) − 20. Planning 5,000 nodes takes 5 seconds and 700 MB, against 0.2 seconds and 53 MB with just s = 300. With that catalog, I stopped two random estates of 10,000 nodes at 4 GB.
