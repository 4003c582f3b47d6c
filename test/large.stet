// Solves large networks of several shapes, checks each plan from the source, and prints the times.

import boosters { Booster, Network, Plan, Range }
import random

// Six amplifiers and two repeaters, for levels that are counted in `unit`s to the decibel. The
// gains share no large factor, so a finer unit really does make more levels possible.
fn catalog_of(unit: Int) -> List<Booster> {
  var rng = random.new(2), catalog = List<Booster>()
  for model in 0..8 {
    gain = (8 + model * 4) * unit + rng.below(unit)
    catalog.push(Booster {
      name: "model {model}",
      cost: 100 + model * 37,
      input: Range.between(10 * unit, 60 * unit),
      effect: if model < 6 { :adds(gain) } else { :sets(model * 7 * unit) },
    })
  }

  catalog
}

// Every node is a site, and hangs from one of the `spread` nodes before it. One in every
// `spacing` is an endpoint.
fn tree(size: Size, spread: Size, spacing: Size, unit: Int) -> Network {
  var rng = random.new(1), network = Network("0", level: 50 * unit, is_site: true)
  for at in 1..size {
    parent = at - 1 - rng.below(min(at, spread))
    needs: Range? = if (at + 1) % spacing == 0 { Range.between(10 * unit, 70 * unit) } else { none }
    network.add("{at}", "{parent}", rng.below(12 * unit), needs, is_site: true)
  }

  network
}

// Each arm has a site and then an endpoint, and they all leave the source.
fn star(arms: Size, unit: Int) -> Network {
  var rng = random.new(1), network = Network("hub", level: 50 * unit, is_site: true)
  needs = Range.between(10 * unit, 70 * unit)
  for arm in 0..arms {
    network.add("site {arm}", from: "hub", loss: rng.below(12 * unit), is_site: true)
    network.add("end {arm}", from: "site {arm}", loss: rng.below(40 * unit), needs: needs)
  }

  network
}

fn is_sound(network: Network, catalog: [Booster], plan: Plan) -> Bool {
  var leaving = List<Int>(), cost = 0
  for at, node in network.nodes {
    var level = if at == 0 { network.source_level } else { leaving[node.parent] - node.loss }
    if plan.readings[at].arriving != level { return false }
    if node.needs is some(needs) and not needs.has(level) { return false }
    if plan.readings[at].booster is some(choice) {
      if not (node.is_site and catalog[choice].input.has(level)) { return false }
      level = catalog[choice].output(level)
      cost += catalog[choice].cost
    }

    leaving.push(level)
  }

  cost == plan.cost
}

fn solve(shape: Str, network: Network, unit: Int) {
  catalog = catalog_of(unit)
  start = Clock.monotonic()
  plan = boosters.place(network, catalog)
  Console.print("{shape}, {network.nodes.size} nodes: {Clock.monotonic() - start}")
  if not is_sound(network, catalog, plan) { panic("the plan is wrong") }
}

fn main() {
  solve("bushy tree", tree(1_000_000, 1_000_000, 1, 1), 1)
  solve("line", tree(1_000_000, 1, 1, 1), 1)
  solve("star", star(500_000, 1), 1)
  solve("line with one endpoint", tree(100_000, 1, 100_000, 1), 1)

  solve("fine, deep tree", tree(100_000, 20, 3, 10_000), 10_000)
  solve("fine line with one endpoint", tree(10_000, 1, 10_000, 10_000), 10_000)
  solve("fine star", star(500_000, 10_000), 10_000)
}
