# boosters
A Stet package that chooses where to put repeaters, pumps or regulators in a branching network, so that every endpoint gets an acceptable level at the lowest cost.

Add it to your program with `stet add PATH/TO/THIS/FOLDER local/boosters`.

```stet
import local/boosters { Booster, Network, Range }

fn main() {
  var network = Network("antenna", level: 70)
  network.add("loft", from: "antenna", loss: 8, is_site: true)
  network.add("kitchen", from: "loft", loss: 6, needs: Range.between(60, 80))
  network.add("garage", from: "loft", loss: 15, needs: Range.at_least(60))

  catalog = [
    Booster { name: "small", cost: 12, input: Range.between(50, 75), effect: :adds(10) },
    Booster { name: "large", cost: 30, input: Range.between(50, 75), effect: :adds(20) },
  ]

  plan = boosters.place(network, catalog)
  for reading in plan.readings {
    Console.print("{reading.name} gets {reading.arriving}")
    if reading.booster is some(choice) { Console.print("  fit the {catalog[choice].name} one here") }
  }

  Console.print("cost: {plan.cost}")
}
```
```text
antenna gets 70
loft gets 62
  fit the large one here
kitchen gets 76
garage gets 67
cost: 30
```
demo/main.stet is a longer example, with pumps, a regulator and a branch that can't be served. Build it with `stet build demo/main.stet -o tmp/demo`, and run tmp/demo.

## Describing a network
Levels, losses and costs are whole numbers, in any units that you like.

| Write | For |
|-|-|
| `Network(name, level, is_site)` | The source, and the level that it supplies. |
| `network.add(name, from, loss, needs, is_site)` | A node, and the link to it from an earlier one. It fails with `BadNode` if the name is taken or `from` is unknown. A negative loss is a gain, as in a pipe that runs downhill. |
| `needs: Range.between(a, b)`, `Range.at_least(a)` or `Range.at_most(b)` | An endpoint. A range includes its ends. An endpoint may feed other nodes too. |
| `is_site: true` | A node where one booster may go. It acts after the node's own need is met, and feeds every link that leaves the node. To boost just one link, add a site there with a loss of 0. |
| `Booster { name, cost, input, effect }` | A model, which can be used any number of times. It only works if it receives a level in `input`. |
| `effect: :adds(gain)` | An amplifier or a pump, or with a negative gain, an attenuator. |
| `effect: :sets(level)` | A repeater or a regulator. If it can't raise a level, start its `input` at or above its output. If it's adjustable, list each setting as a model. |

A negative cost, or a range whose ends are the wrong way round, is the caller's mistake and panics where it's made.

## The answer
`boosters.place(network, catalog)` returns a `Plan`, which has the total `cost` and a reading for each node. A reading has the node's `name`, the `arriving` level, the `booster` as a position in the catalog or none, and the `leaving` level. Readings are in the order of `network.nodes`, and `network.find(name)` gives a node's position.

| It fails with | When |
|-|-|
| `Unserved { branch, reach }` | No placement serves every endpoint at or below the node called `branch`. It's the last node added for which that's so, and `reach` is its bounds. |
| `LevelTooLarge { node }` | A node's bounds go beyond ±10^18, or a booster there could take a level within them beyond that. `node` is the first such node that was added. |
| `CostTooLarge {}` | The dearest booster at every site would cost more than an Int holds. |

Costs are checked first, then levels, and then the branches. The two limits apply even if the cheapest plan would stay well inside them.

A node's *bounds* are worked out from the source down. They run from the lowest to the highest level that could arrive, if the parent might receive any level within its own bounds and have any booster that works at that level, or none. They take no notice of what endpoints need, and not every level within them need be possible.

A placement *serves* a branch if all of its boosters work where they stand, and every endpoint at or below that node gets its need. Endpoints outside the branch don't count. So each smaller branch inside the named one can be served, taken alone. If two of them want different things from a site above, the node where they meet is named, and that may be the source.

This goes by the levels that can really arrive, so `reach` can include levels that would have done. Say that a source at 70 is a site, the only model adds 20, and "tap" is behind a loss of 15 and needs 60 to 65. It gets 55 or 75, and the message is:

> the branch at tap can't be served with any level that can reach it (55 to 75, perhaps with gaps)

## How it works, and how fast
It bounds the levels that can reach each node (reach.stet). Then it carries each branch's undominated combinations of cost and input up from the leaves (frontier.stet, tally.stet, upward.stet). It keeps just each site's best choice for each level (choices.stet), and follows those back down (downward.stet).

Time grows with the nodes, the models and the combinations that a node has. Memory grows with the nodes and the models, since a site keeps the ranges of levels at which each model beats those before it. A node has at most one combination for each level within its bounds. With eight models that work over 50 dB, and levels in whole decibels, a million nodes took up to 6 seconds and under 400 MB.

Two things put more levels within the bounds, and can make it far slower:
- **Working ranges with no upper end.** If amplifiers accept any high level, each site along a line adds to the bounds, and time grows with the square of the line's length. A line of 16,000 sites took 38 seconds with `Range.at_least`, and under 0.1 with `Range.between`. Give each model the highest input that it really takes.
- **Very fine units.** The general problem includes subset sum, so a few dozen sites can be slow if their ranges hold many millions of levels. A long main with a tap at each node can take quadratic time too. Use the coarsest unit that will do.

### Refusals
Only when there's no plan, a second search finds the branch to name (fault.stet). It works out the levels that would serve each branch (serving.stet), and then follows the levels that can really arrive (supply.stet) down through the branches that can't be served.

These are for a million nodes, with eight models that work over 50 dB, in whole decibels. Every loss and gain is even, which makes as many gaps as there can be, and the last node needs a level in one of them. None took more than 850 MB.

| Shape | Refused in |
|-|-|
| A line | 9 seconds |
| A line that runs downhill and then up again | 10 seconds |
| A hub | 0.5 seconds |
| A bushy tree | 2 seconds |

A refusal can be far slower in these cases:
- **Very fine units,** since the levels that can arrive may multiply at every site.
- **Working ranges with no upper end,** on a long line whose levels have gaps. One of 8,000 sites took 17 seconds and 20 MB. With just one endpoint, at its end, it took 21 seconds and 570 MB.
- **A long line that runs both downhill and up, with no endpoints along it** to narrow the levels. One of 10,000 sites took 3 seconds and 490 MB. A plan for such a line is slow too.

In the last two, time grows with the square of the line's length, and so can memory.

## What's proved
These hold for every network and catalog. They're the claims on `place` in boosters.stet, and rules.stet, bounds.stet and plan.stet define their terms.
- In a plan, every endpoint and every booster receives a level within its range, and boosters are only at permitted sites.
- Working down from the source gives exactly the reported levels, and the cost is the total of the boosters placed.
- No cheaper placement from the catalog meets the same needs.
- Ties are settled by the rule in NOTES.md, and a plan has no booster that could simply be left out, even a free one.
- If a branch is reported, no placement serves it, even one that ignores every endpoint outside it. No placement whose boosters all work brings it a level outside `reach`.
- For each node added after the named one, some placement serves that node's branch. `reach` is exactly the named node's bounds.
- `CostTooLarge` and `LevelTooLarge` come exactly when the table above says, in that order, and the node that's named is the first past the limit.
- Within those limits, you get a plan whenever there's a placement that works. Up to 100 million nodes, costs up to 10 billion, and a source level, losses and effects within ±1 billion are always within them.
- `place` always ends and never panics, so no sum overflows and no index is out of range.

It's also proved that:
- A network is always a tree with distinct names. `add` adds just the node that you gave, or else changes nothing, and it only refuses a name that's taken or a parent that's unknown. The `BadNode` carries that name.
- `Range.between`, `Range.at_least` and `Range.at_most` hold just the levels that they say.
- A frontier keeps no step that leaves its cost the same.

### Where the proofs stop
- They suppose that memory doesn't run out, and say nothing of how long `place` takes.
- `LevelTooLarge` goes by the bounds, which can be wider than the levels that are really possible. So it may come although no placement could bring about such a level.
- Only `place` is proved not to panic. If you call `Booster.output` yourself, it panics when the result wouldn't fit in an Int.

## What's checked at run time
A negative cost, or a range whose ends are the wrong way round, panics where it's made, so `place` never sees one.

## What's only tested
- The wording of the messages.
- That the example above proves, builds and prints what it shows in a program of its own, by test/importer.sh.
- That networks of a million nodes get solved or refused, by test/large.stet and test/refusals.stet. They print their times and set no limit on them, and their memory was measured by hand.
- That long lines and mains take under a kilobyte for each node, and that hubs take a few microseconds for each, by tests/growth.tests. It draws networks of those shapes, and neither limit holds for every network. It limits the work and memory for refusing some long lines too.

The tests also check the proved rules a second way, in case a definition is wrong. tests/exhaustive.tests compares the plans, the ties and the branch that's named with trying every placement, on over 10,000 small networks. tests/limits.tests tries both sides of each limit.
