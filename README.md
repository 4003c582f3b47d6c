# boosters
This Stet package chooses where to put repeaters, pumps or regulators in a branching network, so that every endpoint gets an acceptable level at the lowest cost. The source's level, the losses and the gains may vary, and one plan then holds at all times. Boosters that are already fitted stay where they are.

## Planning a network
Add the package to your program with `stet add PATH/TO/THIS/FOLDER local/boosters`. Describe the network from its source down, list the models that you can buy, and call `place`. It returns the cheapest plan, or fails and names a branch that can't be served.

```stet
import local/boosters { Booster, Network, Range }

fn main() {
  var network = Network("antenna", level: 70)
  network.add("loft", from: "antenna", loss: 8, is_site: true)
  network.add("kitchen", from: "loft", loss: 6, needs: Range.between(60, 80))
  network.add("garage", from: "loft", loss: 15, needs: Range.at_least(60))

  catalog = [
    Booster { name: "small", cost: 12, input: Range.between(50, 75), effect: :adds(10) },
    Booster { name: "large", cost: 30, input: Range.between(50, 75), effect: :adds(20) },
  ]

  plan = boosters.place(network, catalog)
  for reading in plan.readings {
    Console.print("{reading.name} gets {reading.arriving}")
    if reading.booster is some(choice) { Console.print("  fit the {catalog[choice].name} one here") }
  }

  Console.print("cost: {plan.cost}")
}
```
```text
antenna gets 70
loft gets 62
  fit the large one here
kitchen gets 76
garage gets 67
cost: 30
```
demo/main.stet is a longer example, which plans a village's water main. Build it with `stet build demo/main.stet -o tmp/demo`, and run tmp/demo.

## What's proved
These are the claims on `place` in boosters.stet, and they hold for every network and catalog. [Refusals](#refusals) explains *serves*, *stranded* and *bounds*.

- In a plan, every endpoint and every booster, new or fitted, receives a level within its range at all times. New boosters are only at permitted sites.
- Every fitted booster stays and acts at its node, and nothing is bought there.
- The reported lowest and highest levels are exact: no level can go outside them, and each can really happen.
- The cost is the total of the new boosters, and no cheaper placement holds at all times.
- If placements cost the same, then from the source down, an empty site wins, and after that the model that's first in the catalog. No new booster could simply be left out, even a free one.
- A refusal names the last node added whose branch no placement serves, of those that aren't behind a stranded booster. Its fields mean just what [Refusals](#refusals) says, and no level outside its `reach` can arrive while the boosters work.
- Numbers are refused as too large exactly when they're past the [limits](#limits). Within those, you get a plan whenever a placement holds at all times.
- `place` always ends and never panics.

It's also proved that a network is always a tree with distinct names. `add` and `add_varying` add just the node that you gave, and only refuse a name that's taken or a parent that's unknown, which changes nothing. The three ways to make a `Range` hold just the levels that they say.

The proofs suppose that memory doesn't run out, and say nothing about time. A negative cost, a range whose ends are the wrong way round, or an `up_to` below its effect's number is checked at run time, and panics where it's made. If you call `Booster.output` yourself, or ask for the ranges of a `Reading` that you made up, it panics when the result won't fit in an Int.

## What's only tested
- The wording of the messages is only tested, and so is the output of the examples on this page.
- Time and memory are only tested. tests/growth.tests and test/long.stet put limits on them for many long or wide networks. The other scripts in test/ check the answers for up to a million nodes, and set no limit. The figures under [Speed](#speed) were measured by hand.

The tests also check the proved rules a second way, in case a definition is wrong. tests/exhaustive.tests compares the answers with trying every placement, on tens of thousands of small networks, and tests/limits.tests tries both sides of each limit.

## Describing a network
Levels, losses and costs are whole numbers, in any units that you like.

| Write | What it means |
|-|-|
| `Network(name, level, is_site)` | This is the source, and the level that it supplies. |
| `network.add(name, from, loss, needs, is_site)` | This adds a node, and the link to it from an earlier one. It fails with `BadNode` if the name is taken or `from` is unknown. A negative loss is a gain, as in a pipe that runs downhill. |
| `needs: Range.between(a, b)`, `Range.at_least(a)` or `Range.at_most(b)` | The node is an endpoint, though it may feed other nodes too. A range includes its ends. |
| `is_site: true` | One new booster may go at the node. It acts after the node's own need is met, and feeds every link that leaves the node. To boost just one link, add a site there with a loss of 0. |
| `Booster { name, cost, input, effect }` | This is a model, which can be used any number of times. It only works if it receives a level in `input`. |
| `effect: :adds(gain)` | The model is an amplifier or a pump, or with a negative gain, an attenuator. |
| `effect: :sets(level)` | The model is a repeater or a regulator. If it can't raise a level, start its `input` at or above its output, and end it at the most that it can take. If it's adjustable, list a few of its settings as models. |

### Values that vary
`Network.varying` takes a `Range` for the source's level, and `network.add_varying` takes one for a loss. A model with `effect: :adds(18), up_to: 22` adds anything from 18 to 22, and `up_to` goes with `:sets` too. A single number is a range of one, and the two forms mix freely.

Each value may be anything in its range, whatever the others are, and so may each copy of a model. So the spread of a level grows along a path, until a model sets the level. There's one placement for all times, and boosters are never switched off. Every level that can arrive has to meet the node's need, and be in its booster's `input`.

```stet
import local/boosters { Booster, Network, Range }

fn main() {
  var network = Network.varying("head", level: Range.between(69, 71))
  network.add_varying("loft", from: "head", loss: Range.between(10, 25), is_site: true)
  network.add("tap", from: "loft", loss: 10, needs: Range.between(50, 80))

  catalog = [
    Booster { name: "plain", cost: 10, input: Range.between(50, 75), effect: :adds(20) },
    Booster { name: "wide", cost: 30, input: Range.between(40, 75), effect: :adds(18), up_to: 22 },
  ]

  plan = boosters.place(network, catalog)
  for reading in plan.readings {
    levels = reading.arriving_range()
    Console.print("{reading.name} gets {levels.low} to {levels.high}")
    if reading.booster is some(choice) { Console.print("  fit the {catalog[choice].name} one here") }
  }
}
```
```text
head gets 69 to 71
loft gets 44 to 61
  fit the wide one here
tap gets 52 to 73
```
The plain model is cheaper, but the loft sometimes gets too little for it.

A node's `loss` and a network's `source_level` are the low ends, and `highest_loss` and `highest_source_level` are the high ones. `booster.amounts()` is a model's range.

### Boosters that are already fitted
`Network`, `Network.varying`, `add` and `add_varying` all take `fitted`, which is a `Booster` that needn't be in the catalog. The node's site is then *taken*, so nothing new goes there, and its `is_site` is false whatever you passed.

A fitted booster always stays, even if nothing needs it, and its `cost` is ignored. Like any other, it acts after the node's own need is met, and has to receive a level in its `input` at all times.

```stet
import local/boosters { Booster, Network, Range }

fn main() {
  old_pump = Booster { name: "old pump", cost: 99, input: Range.between(0, 100), effect: :adds(10) }

  var network = Network("head", level: 70, is_site: true)
  network.add("loft", from: "head", loss: 20, fitted: old_pump)
  network.add("tap", from: "loft", loss: 15, needs: Range.between(60, 80))

  catalog = [Booster { name: "pump", cost: 10, input: Range.between(0, 100), effect: :adds(20) }]

  plan = boosters.place(network, catalog)
  for at, reading in plan.readings {
    Console.print("{reading.name} gets {reading.arriving} and passes on {reading.leaving}")
    if reading.booster is some(choice) { Console.print("  buy a {catalog[choice].name}") }
    if network.nodes[at].fitted is some(kept) { Console.print("  keep the {kept.name}") }
  }

  Console.print("cost: {plan.cost}")
}
```
```text
head gets 70 and passes on 90
  buy a pump
loft gets 70 and passes on 80
  keep the old pump
tap gets 65 and passes on 65
cost: 10
```
Here `kept.value` is the whole `Booster`.

## The answer
A `Plan` has the total `cost`, and a reading for each node in the order of `network.nodes`. `network.find(name)` gives a node's position.

A reading has the node's `name`, the `arriving` level, the `booster` to buy as a position in the catalog or none, and the `leaving` level, which is after any new or fitted booster. If values vary, those are the lowest levels, and `arriving_range()` and `leaving_range()` run from the lowest to the highest.

Records gain fields as the package grows, so end a pattern in `..`, as in `Unserved { branch, reach, .. }`.

### Refusals
A node's *branch* is that node and all that it feeds. A placement *serves* a branch if, at all times, its new boosters work, every endpoint in the branch gets its need, and every fitted booster in the branch or on the way to it works. Other endpoints and fitted boosters don't count.

A fitted booster is *stranded* if no placement keeps it, and every booster on the way to it, within its working range at all times. Endpoints' needs don't count for that.

If there's no plan, `place` fails with `Unserved`, which has these fields:
- `branch` names the last node added whose branch no placement serves, of those that aren't behind a stranded booster. Unless its own booster is stranded, each smaller branch inside it can be served, taken alone. So if two of them want different things from a site above, the node where they meet is named, and that may be the source.
- `reach` is that node's bounds.
- `is_stranded` is set just when the node's own booster is stranded, even if its need fails too.
- `is_varying` is set just when the source's level, a loss or the amount of a model, new or fitted, has more than one value.

A node's *bounds* run from the lowest to the highest level that could arrive, if its parent might receive any level within its own bounds, and have any booster that works at that level, or none. For this, a taken site may have its fitted model or none. Bounds take in the whole of every range, and take no notice of needs.

Not every level within the bounds need be possible, so `reach` can include levels that would have done. Say that a source at 70 is a site, the only model adds 20, and "tap" is behind a loss of 15 and needs 60 to 65. It gets 55 or 75, and the message is the first of these. The second is for a network where anything varies, and the third is for a stranded booster, whether or not values vary.

> the branch at tap can't be served with any level that can reach it (55 to 75, perhaps with gaps)
>
> the branch at tap can't be served at all times by any one placement (its level is within 45 to 85)
>
> no placement keeps the booster fitted at loft in its working range (its level is within 60 to 60)

### Limits
`place` checks costs first, then levels, and then the branches.
- It fails with `CostTooLarge` if the dearest model at every site that isn't taken would cost more than an Int holds.
- It fails with `LevelTooLarge` if a node's bounds go beyond ±10^18, or a booster there could take a level within them beyond that. `node` names the first such node that was added. A loss with no upper end is always too large.

Both apply even if the cheapest plan would stay well inside them, or no placement could bring about such a level. It's proved that you're within them if you have up to 100 million nodes, no model costs over 10 billion, and the source's level, every loss and every amount are within ±1 billion.

## Speed
Time and memory usually grow in proportion to the nodes. This is the most that lines, valleys, hubs and bushy trees took, with eight models that work over 50 dB, in whole decibels.

| The network | It was planned in | It was refused in |
|-|-|-|
| A million nodes with single numbers | 6 seconds and 450 MB | 19 seconds and 1.8 GB |
| Ten thousand nodes whose losses and amounts vary by up to 2 | 2.5 seconds and 120 MB | Under a second |

### What's slow
On a long line, these take time that grows with the square of its length, and in most of them memory does too. A working range with a made-up end that's very far away is as slow as one with no end.

| What | It took | What you can do |
|-|-|-|
| **Amplifiers with no lowest input,** on a long line without endpoints | 17 seconds and 3.9 GB for 16,000 nodes | Give each the lowest input that it really takes. With 0 to 60, that line took 0.04 seconds and 15 MB. |
| **Amplifiers with no highest input,** on a long line whose needs have no upper end, or that has no endpoints along it | 5 seconds and 15 MB to plan 16,000 nodes, and 10 seconds and 1 GB to refuse 8,000. If values vary, 5 seconds and 90 MB to plan 500 | Give each the highest input that it really takes. |
| **A regulator with no highest input,** on a long slope that varies, whose needs have no upper end | 10 seconds and 1.2 GB for 10,000 nodes | Give it the highest input that it really takes. With 55 to 100, that slope took 0.2 seconds and 50 MB. |
| **An attenuator with no lowest input,** on a long line whose losses vary, and whose needs have only one end | 19 seconds and 2.4 GB for 10,000 nodes that only have a maximum, and 7 seconds and 520 MB for a valley of those that only have a minimum | Give it a lowest input that no real level is under, or give the needs both ends. |
| **Such a regulator or attenuator with single numbers,** if the level can stray far to the model's open side and still come back. For the regulator, that's a valley whose endpoints have no maximum. For the attenuator, it's a long way downhill with no minimum along it | Up to 3 seconds and 15 MB to plan 10,000 nodes, and 14 seconds and 1.4 GB to refuse them | Give the model or the needs their other end. |
| **A model whose working range is thousands away from the others',** in a valley whose endpoints have no maximum | 9 seconds and 1 GB to refuse 10,000 nodes | Leave out a model that doesn't suit the network. |
| **An attenuator with no lowest input and a regulator with no highest,** together in a valley that varies, whatever the needs | 6 seconds and 20 MB to refuse 4,000 nodes | Give either of them its other end. |
| **Fitted boosters that work at any level,** or have only one end to their range, all along a line | 26 seconds and 130 MB to refuse 100,000 nodes, with one at every tenth. If the catalog has an attenuator with no lowest input too, 72 seconds and 75 MB for 32,000 | Give each the working range that it really has. |

These can be slow on a far smaller network:

| What | It took | What you can do |
|-|-|-|
| **Very fine units,** and most of all with ranges | In millionths of a decibel, with ranges, 22 seconds and 1.7 GB for 20 sites, and over 4 GB for 40 | Use the coarsest unit that will do. In hundredths, those 40 took 0.4 seconds and 30 MB. |
| **Hundreds of models,** such as a regulator listed at 301 settings, if values vary | 11 seconds and 700 MB for 5,000 nodes | List fewer. Every tenth setting took 2 seconds and 160 MB, and the plan cost 1.4% more. |

Fine units are slow because the levels that can arrive may multiply at every site. With single numbers they're often quick to plan, but a long main with a tap at each node can take quadratic time. A refusal may have to follow every level, even just to decide whether a fitted booster is stranded, if its working range is narrow and within its bounds.

## A guide to the files
The code works with *spans*. A span is all the levels that can be at one point under one placement, and its *spread* is how far its ends are apart.

These files run. Their claims and proof steps don't, and `stet doc FILE --code` prints a file without them.

| Files | What they do |
|-|-|
| boosters.stet, network.stet, plan.stet | These have `place`, what a caller gives it and what it returns. |
| reach.stet, spreads.stet | These work down from the source, to find each node's bounds and spreads. |
| upward.stet, passage.stet | These carry each branch's undominated combinations of cost and input up from the leaves. |
| frontier.stet, frontier_stack.stet, layers.stet, tally.stet | These hold those combinations, and add them up. |
| choices.stet, downward.stet | These keep each site's best choices, and follow them down to make the plan. |
| fault.stet, stranded.stet | If there's no plan, these search for the node to name. |
| serving.stet, windows.stet, window_stack.stet | These find the levels that would serve each branch, for that search. |
| relay.stet, following.stet, supply.stet, spans.stet, cap.stet | These follow the spans that can really arrive, for that search. |
| shelving.stet | This decides when either kind of stack sets aside the levels that no model works at. |

These files are only for the proofs, and never run.

| Files | What they do |
|-|-|
| rules.stet, times.stet, bounds.stet | Along with plan.stet, these define the terms of the claims. Never merge them with the code that they check. |
| optimum.stet, ties.stet, budget.stet, upward_proofs.stet | These prove that a plan is the cheapest, that ties go the right way, and that costs can't overflow. |
| servable.stet, arrivals.stet | These prove when a branch can be served, and when a booster is stranded. |

A module's own tests are in the .tests file beside it, and tests/ has those of the whole package. test/ has scripts, which share the helpers in test/support/. proofs/ holds proofs that Stet has saved. To check everything, run `stet prove --thorough` and then `stet test --thorough --scripts`.
