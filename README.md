# boosters
A Stet package that chooses where to put repeaters, pumps or regulators in a branching network, so that every endpoint gets an acceptable level at the lowest cost. Levels, losses and gains may vary, and one plan then holds at all times. Boosters that are already fitted stay where they are.

Add it to your program with `stet add PATH/TO/THIS/FOLDER local/boosters`.

```stet
import local/boosters { Booster, Network, Range }

fn main() {
  var network = Network("antenna", level: 70)
  network.add("loft", from: "antenna", loss: 8, is_site: true)
  network.add("kitchen", from: "loft", loss: 6, needs: Range.between(60, 80))
  network.add("garage", from: "loft", loss: 15, needs: Range.at_least(60))

  catalog = [
    Booster { name: "small", cost: 12, input: Range.between(50, 75), effect: :adds(10) },
    Booster { name: "large", cost: 30, input: Range.between(50, 75), effect: :adds(20) },
  ]

  plan = boosters.place(network, catalog)
  for reading in plan.readings {
    Console.print("{reading.name} gets {reading.arriving}")
    if reading.booster is some(choice) { Console.print("  fit the {catalog[choice].name} one here") }
  }

  Console.print("cost: {plan.cost}")
}
```
```text
antenna gets 70
loft gets 62
  fit the large one here
kitchen gets 76
garage gets 67
cost: 30
```
demo/main.stet is a longer example, which plans a village's pumps and a regulator for peak and night together, and has a branch that can't be served. Build it with `stet build demo/main.stet -o tmp/demo`, and run tmp/demo.

## Describing a network
Levels, losses and costs are whole numbers, in any units that you like.

| Write | For |
|-|-|
| `Network(name, level, is_site)` | The source, and the level that it supplies. |
| `network.add(name, from, loss, needs, is_site)` | A node, and the link to it from an earlier one. It fails with `BadNode` if the name is taken or `from` is unknown. A negative loss is a gain, as in a pipe that runs downhill. |
| `needs: Range.between(a, b)`, `Range.at_least(a)` or `Range.at_most(b)` | An endpoint. A range includes its ends. An endpoint may feed other nodes too. |
| `is_site: true` | A node where one booster may go. It acts after the node's own need is met, and feeds every link that leaves the node. To boost just one link, add a site there with a loss of 0. |
| `fitted: booster` | A node, or the source, that already has a booster. See [below](#boosters-that-are-already-fitted). |
| `Booster { name, cost, input, effect }` | A model, which can be used any number of times. It only works if it receives a level in `input`. |
| `effect: :adds(gain)` | An amplifier or a pump, or with a negative gain, an attenuator. |
| `effect: :sets(level)` | A repeater or a regulator. If it can't raise a level, start its `input` at or above its output, and end it at the most that it can take. If it's adjustable, list a few of its settings as models, since hundreds are [slow](#whats-still-slow). |

A negative cost, or a range whose ends are the wrong way round, is the caller's mistake and panics where it's made.

## Values that vary
| Write | For |
|-|-|
| `Network.varying(name, level, is_site)` | A source whose `level` is a `Range`. |
| `network.add_varying(name, from, loss, needs, is_site)` | A link whose `loss` is a `Range`. |
| `effect: :adds(18), up_to: 22` | A model that adds anything from 18 to 22. It goes with `:sets` too, and panics if it's below the effect's number. |

A single number is a range of one, and the two forms mix freely. Each value may be anything in its range, whatever the others are, and so may each copy of a model. So spreads add up along a path, until a model that sets a level passes on just its own.

There's one placement, and boosters are never switched off. A booster *works* only if every level that can arrive is in its `input`, and an endpoint gets its need only if every level that can arrive meets it.

```stet
import local/boosters { Booster, Network, Range }

fn main() {
  var network = Network.varying("head", level: Range.between(69, 71))
  network.add_varying("loft", from: "head", loss: Range.between(10, 25), is_site: true)
  network.add("tap", from: "loft", loss: 10, needs: Range.between(50, 80))

  catalog = [
    Booster { name: "plain", cost: 10, input: Range.between(50, 75), effect: :adds(20) },
    Booster { name: "wide", cost: 30, input: Range.between(40, 75), effect: :adds(18), up_to: 22 },
  ]

  plan = boosters.place(network, catalog)
  for reading in plan.readings {
    levels = reading.arriving_range()
    Console.print("{reading.name} gets {levels.low} to {levels.high}")
    if reading.booster is some(choice) { Console.print("  fit the {catalog[choice].name} one here") }
  }
}
```
```text
head gets 69 to 71
loft gets 44 to 61
  fit the wide one here
tap gets 52 to 73
```
The plain model is cheaper, and would do for a loss of 10, but the loft sometimes gets too little for it.

A node's `loss` and a network's `source_level` are the low ends, and `highest_loss` and `highest_source_level` are the high ones. `booster.amounts()` is a model's range. Records gain fields as the package grows, so end a pattern in `..`, as in `Unserved { branch, reach, .. }`.

## Boosters that are already fitted
`Network`, `Network.varying`, `add` and `add_varying` all take `fitted`, which is a `Booster` that needn't be in the catalog. That makes the node a site that's taken, so nothing new goes there, even if you pass `is_site: true`.

The fitted booster always stays, even if nothing needs it, and its `cost` is ignored. Like any other, it acts after the node's own need is met, and has to receive a level in its `input` at all times. The plan is the cheapest set of new boosters that works along with the fitted ones.

```stet
import local/boosters { Booster, Network, Range }

fn main() {
  old_pump = Booster { name: "old pump", cost: 99, input: Range.between(0, 100), effect: :adds(10) }

  var network = Network("head", level: 70, is_site: true)
  network.add("loft", from: "head", loss: 20, fitted: old_pump)
  network.add("tap", from: "loft", loss: 15, needs: Range.between(60, 80))

  catalog = [Booster { name: "pump", cost: 10, input: Range.between(0, 100), effect: :adds(20) }]

  plan = boosters.place(network, catalog)
  for at, reading in plan.readings {
    Console.print("{reading.name} gets {reading.arriving} and passes on {reading.leaving}")
    if reading.booster is some(choice) { Console.print("  buy a {catalog[choice].name}") }
    if network.nodes[at].fitted is some(kept) { Console.print("  keep the {kept.name}") }
  }

  Console.print("cost: {plan.cost}")
}
```
```text
head gets 70 and passes on 90
  buy a pump
loft gets 70 and passes on 80
  keep the old pump
tap gets 65 and passes on 65
cost: 10
```
The loft's reading has no booster to buy, and its leaving level is after the old pump. A node's `fitted` says whether it has one, and `kept.value` is the whole `Booster`. A node's `is_site` says that a new booster may go there, so it's false where one is fitted.

## The answer
`boosters.place(network, catalog)` returns a `Plan`, which has the total `cost` and a reading for each node. A reading has the node's `name`, the `arriving` level, the `booster` to buy as a position in the catalog or none, and the `leaving` level. If values vary, those two are the lowest levels, and `arriving_range()` and `leaving_range()` run from the lowest to the highest. Readings are in the order of `network.nodes`, and `network.find(name)` gives a node's position.

| It fails with | When |
|-|-|
| `Unserved { branch, reach, is_varying, is_stranded }` | No placement serves the branch at the node called `branch` at all times. It's the last node added for which that's so, of those that aren't behind a stranded booster, and `reach` is its bounds. `is_stranded` says that the cause is the booster fitted at that node. `is_varying` says that the source's level, a loss or a model's amount has more than one value, and a fitted booster counts as a model. |
| `LevelTooLarge { node }` | A node's bounds go beyond ±10^18, or a booster there could take a level within them beyond that. `node` is the first such node that was added. |
| `CostTooLarge {}` | The dearest booster at every site that isn't taken would cost more than an Int holds. |

Costs are checked first, then levels, and then the branches. The two limits apply even if the cheapest plan would stay well inside them.

A node's *bounds* are worked out from the source down. They run from the lowest to the highest level that could arrive, if the parent might receive any level within its own bounds and have any booster that works at that level, or none. A taken site counts as one with just its fitted model to choose from, or none, although that booster always stays. Bounds take in the whole of every range, so a loss with no upper end is too large, but a model counts at each single level that it works at. They take no notice of what endpoints need, and not every level within them need be possible.

A placement *serves* a branch if all of its new boosters work where they stand, every endpoint at or below that node gets its need, and every fitted booster in the branch or on the way to it works. Endpoints outside the branch don't count, and nor do fitted boosters off to the side. So unless the named node's booster is stranded, each smaller branch inside it can be served, taken alone. If two of them want different things from a site above, the node where they meet is named, and that may be the source.

This goes by the levels that can really arrive, so `reach` can include levels that would have done. Say that a source at 70 is a site, the only model adds 20, and "tap" is behind a loss of 15 and needs 60 to 65. It gets 55 or 75, and the message is:

> the branch at tap can't be served with any level that can reach it (55 to 75, perhaps with gaps)

If anything has more than one value, the message is different. With a loss of 5 to 25 and a need of 60 to 70, it's:

> the branch at tap can't be served at all times by any one placement (its level is within 45 to 85)

A fitted booster is *stranded* if no placement keeps it, and every booster on the way to it, within its working range at all times. Endpoints' needs don't count for that. A node behind a stranded booster is never named. If the named node's own booster is stranded, `is_stranded` is set, even if the node's own need fails too. Whether or not values vary, the message is then:

> no placement keeps the booster fitted at loft in its working range (its level is within 60 to 60)

## How it works, and how fast
It bounds the levels that can reach each node (reach.stet). Then it carries each branch's undominated combinations of cost and input up from the leaves (frontier.stet, tally.stet, upward.stet). It keeps just each site's best choice for each level (choices.stet), and follows those back down (downward.stet).

Time grows with the nodes, the models and the combinations that a node has. Memory grows with the nodes and the models, since a site keeps the ranges of levels at which each model beats those before it. A node has at most one combination for each level within its bounds. With eight models that work over 50 dB, and levels in whole decibels, a million nodes took up to 6 seconds and under 450 MB.

In a valley or over a hill, most of those levels may be far from every working range. They're carried along without being read (frontier_stack.stet), so it doesn't matter if needs have only one end, or if there are no endpoints along the way.

None of the times here hold for the cases in [What's still slow](#whats-still-slow).

### When values vary
A node then receives a *span* of levels, and has combinations for each spread that the span could have (spreads.stet, layers.stet). A spread that's wider than every working range in the catalog needs none, so their number doesn't grow along a line.

These are for ten thousand nodes that are all sites and endpoints, with eight models that work over 50 dB, in whole decibels. Every loss and amount varies by up to 2. For a refusal, one more node needs a narrower range than can be had. None took more than 120 MB.

| Shape | Planned in | Refused in |
|-|-|-|
| A line | 1.2 seconds | 0.2 seconds |
| A line that runs downhill and then up again | 0.9 seconds | 0.2 seconds |
| A line that runs downhill, with needs that have no upper end | 0.3 seconds | 0.2 seconds |
| A hub | 0.04 seconds | 0.04 seconds |
| A bushy tree | 0.3 seconds | 0.04 seconds |

A line of 300,000 nodes took 37 seconds and 3.4 GB. In tenths of a decibel, a line took ten times as long for each node. A valley of ten thousand whose endpoints only have a minimum, and whose amounts vary, was planned in 2.5 seconds and 80 MB.

### With fitted boosters
With a booster fitted at one node in ten, a line, a hub or a bushy tree of a million nodes was planned in up to 2 seconds, and refused in up to 3. Ten thousand nodes whose values vary took under a second. None took more than 400 MB.

### Refusals
Only when there's no plan, a second search finds the branch to name (fault.stet). It works out the windows of levels that would serve each branch (serving.stet), and then follows the spans that can really arrive (supply.stet) down through the branches that can't be served, as far as any stranded booster.

These are for a million nodes and single numbers, with eight models that work over 50 dB, in whole decibels. Every loss and gain is even, which makes as many gaps as there can be, and the last node needs a level in one of them.

| Shape | Refused in | Memory |
|-|-|-|
| A line, or one that runs downhill and then up again | 13 seconds | 950 MB |
| A line that runs downhill and up, whose endpoints only have a minimum | 19 seconds | 1.8 GB |
| A line whose needs have both ends, if an attenuator has no lowest input | 15 seconds | 1.3 GB |
| A hub | 1 second | Under 950 MB |
| A bushy tree | 3 seconds | Under 950 MB |

A hub of 100,000 arms at the end of a main as long takes 2 seconds and 190 MB.

### What's still slow
On a long line, these take time that grows with the square of its length, and in most of them memory does too. So twice the length may take four times as much. A working range with a made-up end that's very far away is as slow as one without.

| What | It took | What you can do |
|-|-|-|
| **Amplifiers with no lowest input,** on a long line without endpoints | 17 seconds and 3.9 GB for 16,000 nodes | Give each the lowest input that it really takes. With 0 to 60, that line took 0.04 seconds and 15 MB. |
| **Amplifiers with no highest input,** on a long line whose needs have no upper end, or that has no endpoints along it | 5 seconds and 15 MB to plan 16,000 nodes, and 10 seconds and 1 GB to refuse 8,000. If values vary, 5 seconds and 90 MB to plan 500 | Give each the highest input that it really takes. |
| **A regulator with no highest input,** on a long slope that varies, whose needs have no upper end | 10 seconds and 1.2 GB for 10,000 nodes | Give it the highest input that it really takes. With 55 to 100, that slope took 0.2 seconds and 50 MB. |
| **An attenuator with no lowest input,** on a long line whose losses vary, and whose needs have only one end | 19 seconds and 2.4 GB for 10,000 nodes that only have a maximum, and 7 seconds and 520 MB for a valley of those that only have a minimum | Give it a lowest input that no real level is under, or give the needs both ends. |
| **Either of those with single numbers,** if the level can stray far to the model's open side and still come back. For the regulator, that's a valley whose endpoints have no maximum. For the attenuator, it's a long way downhill with no minimum along it | Up to 3 seconds and 15 MB to plan 10,000 nodes, and 14 seconds and 1.4 GB to refuse them | Give the model or the needs their other end. |
| **A model whose working range is thousands away from the others',** in such a valley | 9 seconds and 1 GB to refuse 10,000 nodes | Leave out a model that doesn't suit the network. |
| **An attenuator with no lowest input and a regulator with no highest,** together in a valley that varies, whatever the needs | 6 seconds and 20 MB to refuse 4,000 nodes | Give either of them its other end. |
| **Fitted boosters that work at any level,** or have only one end to their range, all along a line | 26 seconds and 130 MB to refuse 100,000 nodes, with one at every tenth. If the catalog has an attenuator with no lowest input too, 72 seconds and 75 MB for 32,000 | Give each the working range that it really has. |

These can be slow on a far smaller network:

| What | It took | What you can do |
|-|-|-|
| **Very fine units,** and most of all with ranges | In millionths of a decibel, with ranges, 22 seconds and 1.7 GB for 20 sites, and over 4 GB for 40 | Use the coarsest unit that will do. In hundredths, those 40 took 0.4 seconds and 30 MB. |
| **Hundreds of models,** such as a regulator listed at 301 settings, if values vary | 11 seconds and 700 MB for 5,000 nodes | List fewer. Every tenth setting took 2 seconds and 160 MB, and the plan cost 1.4% more. |

Fine units are slow because the general problem includes subset sum, and the levels that can arrive may multiply at every site. With single numbers they're often quick to plan, but a long main with a tap at each node can take quadratic time. A refusal may have to follow every level, and that includes deciding whether a fitted booster is stranded, if its working range is narrow and within its bounds.

## What's proved
These hold for every network and catalog. They're the claims on `place` in boosters.stet, and rules.stet, times.stet, bounds.stet and plan.stet define their terms.

In a plan:
- Every endpoint and every booster, new or fitted, receives a level within its range at all times. New boosters are only at permitted sites.
- Every fitted booster stays and acts at its node, and nothing is bought there.
- The reported lowest and highest levels are exact: no level can go outside them, and each can really happen.
- The cost is the total of the new boosters alone, and no cheaper placement from the catalog holds at all times.
- If placements cost the same, then from the source down, an empty site wins, and after that the model that's first in the catalog. No new booster could simply be left out, even a free one.

In a refusal:
- No placement serves the named branch at all times, even one that ignores every endpoint outside it.
- The branch at each node that was added later can be served at all times, taken alone, unless that node is behind a stranded booster.
- The named node isn't behind a stranded booster, and `is_stranded` is set just when its own booster is stranded.
- `reach` is exactly the named node's bounds. No level outside it can arrive there, as long as the boosters work.
- `is_varying` is set just when the source's level, a loss or a model's amount has more than one value.

On the limits:
- `CostTooLarge` and `LevelTooLarge` come exactly when the table in [The answer](#the-answer) says, and costs are checked first. `LevelTooLarge` names the first node that's past the limit.
- Within those limits, you get a plan whenever there's a placement that holds at all times.
- You're always within them if you have up to 100 million nodes, no model costs over 10 billion, and the source's level, every loss and every amount are within ±1 billion.
- `place` always ends and never panics, so no sum overflows and no index is out of range.

It's also proved, in network.stet, that:
- A network is always a tree with distinct names.
- `add` and `add_varying` add just the node that you gave, except that one with a fitted booster is never a site for a new one. They only refuse a name that's taken or a parent that's unknown. Then nothing changes, and the `BadNode` carries that name.
- `Range.between`, `Range.at_least` and `Range.at_most` hold just the levels that they say.

### Where the proofs stop
- The proofs suppose that memory doesn't run out, and say nothing of how long `place` takes.
- `LevelTooLarge` goes by the bounds, which can be wider than the levels that are really possible. So it may come although no placement could bring about such a level.
- Only `place` is proved not to panic. If you call `Booster.output` yourself, it panics when the result wouldn't fit in an Int. So do the ranges of a `Reading` that you made up.

## What's checked at run time
A negative cost, a range whose ends are the wrong way round, or an `up_to` below its effect's number, panics where it's made, so `place` never sees one.

## What's only tested
- The wording of the messages.
- That a network with nothing fitted takes no extra time or memory to speak of. That was measured by hand, as were the cases that are still slow.
- That the examples above prove, build and print what they show in a program of their own, by test/importer.sh.
- That networks of a million nodes get solved or refused, by test/large.stet and test/refusals.stet, and varying ones of ten thousand, by test/varying.stet. test/fitted.stet does both with fitted boosters. They print their times and set no limit on them, and their memory was measured by hand.
- That a hub at the end of a long main, valleys and hills whose needs have one end, and long lines with an attenuator that has no lowest input each take under 10 seconds and 500 MB, by test/long.stet.
- That long lines and mains take under a kilobyte for each node, and that hubs take a few microseconds for each, by tests/growth.tests. It draws networks of those shapes, and neither limit holds for every network. It also limits the work and memory for refusing some long lines, for some lines whose losses vary, and for many networks like those in test/long.stet.

The tests also check the proved rules a second way, in case a definition is wrong. tests/exhaustive.tests compares the plans, the ties, the branch that's named and whether its booster is stranded with trying every placement, on over 10,000 small networks with single numbers, and as many with ranges, both with and without fitted boosters. It also tries plans on every combination of values. tests/limits.tests tries both sides of each limit.
