// Plans and refuses large networks that have a booster fitted at about one node in ten: a million
// nodes with single numbers, and ten thousand that vary. It checks each answer, and prints the
// times.

import boosters { Booster, Network, Plan, Range, Unserved }
import random

const usual = Range.between(10, 70)

// An attenuator, five amplifiers and two repeaters, which work over 50 dB. Every amount is even, as
// every loss is, so single levels have gaps between them.
fn catalog_of(tolerance: Size) -> List<Booster> {
  List.filled_by(8, model => {
    amount = if model == 0 { -16 } else if model < 6 { 6 + model * 4 } else { 14 + model * 6 }
    Booster {
      name: "model {model}",
      cost: 100 + model * 37,
      input: Range.between(10, 60),
      effect: if model < 6 { :adds(amount) } else { :sets(amount) },
      up_to: amount + tolerance,
    }
  })
}

// These work over a wider range than any in the catalog.
fn old_model(edit rng: random.Rng, tolerance: Size) -> Booster {
  is_repeater = rng.below(4) == 0
  amount = if is_repeater { 50 } else { 4 }
  Booster {
    name: "old model",
    cost: 99,
    input: Range.between(0, 100),
    effect: if is_repeater { :sets(amount) } else { :adds(amount) },
    up_to: amount + tolerance,
  }
}

type Shape = line | hub | bushy

// Every node is an endpoint, and a site that may be taken.
fn network_of(shape: Shape, size: Size, tolerance: Size) -> Network {
  var rng = random.new(1), network = Network("0", level: 50, is_site: true)
  for at in 1..size {
    parent = match shape {
      :line => at - 1
      :hub => if at % 2 == 1 { 0 } else { at - 1 }
      :bushy => rng.below(at)
    }

    least = 2 * rng.below(4)
    loss = Range.between(least, least + rng.below(tolerance + 1))
    fitted: Booster? = if rng.below(10) == 0 { old_model(edit rng, tolerance) } else { none }
    network.add_varying("{at}", "{parent}", loss, usual, is_site: true, fitted: fitted)
  }

  network
}

fn is_inside(levels: Range, range: Range) -> Bool {
  range.has(levels.low) and range.has(levels.high)
}

fn is_sound(network: Network, catalog: [Booster], plan: Plan) -> Bool {
  var cost = 0
  for at, node in network.nodes {
    reading = plan.readings[at]
    sent = plan.readings[node.parent].leaving_range()
    var levels = if at == 0 {
      Range.between(network.source_level, network.highest_source_level)
    } else {
      Range.between(sent.low - node.highest_loss, sent.high - node.loss)
    }

    if reading.arriving_range() != levels or not is_inside(levels, usual) { return false }
    if reading.booster is some(choice) {
      if node.fitted is not none { return false }
      cost += catalog[choice].cost
    }

    if (node.fitted?.value else reading.booster.map(choice => catalog[choice])) is some(booster) {
      if not is_inside(levels, booster.input) { return false }
      amounts = booster.amounts()
      levels = match booster.effect {
        :adds(_) => Range.between(levels.low + amounts.low, levels.high + amounts.high)
        :sets(_) => amounts
      }
    }

    if reading.leaving_range() != levels { return false }
  }

  cost == plan.cost
}

fn solve(shape: Shape, network: Network, catalog: [Booster]) {
  start = Clock.monotonic()
  plan = boosters.place(network, catalog)
  Console.print("{shape}, {network.nodes.size} nodes, planned: {Clock.monotonic() - start}")
  if not is_sound(network, catalog, plan) { panic("the plan is wrong") }
}

// The tap's need is within its bounds, but is in a gap, or narrower than any span that gets there.
fn refuse(shape: Shape, take network: Network, catalog: [Booster], tolerance: Size) {
  last = "{network.nodes.size - 1}"
  network.add_varying("tap", last, Range.between(0, tolerance), needs: Range.between(47, 47))
  start = Clock.monotonic()
  _ = boosters.place(network, catalog) catch Unserved(problem) {
    Console.print("{shape}, {network.nodes.size} nodes, refused: {Clock.monotonic() - start}")
    if problem.branch != "tap" { panic("the wrong branch is named") }
    if not problem.reach.has(47) { panic("the bounds alone would have found it") }
    return
  }

  panic("it isn't refused")
}

fn main() {
  for tolerance in [0, 2] {
    catalog = catalog_of(tolerance)
    for shape in Shape.all {
      network = network_of(shape, if tolerance == 0 { 1_000_000 } else { 10_000 }, tolerance)
      solve(shape, network, catalog)
      refuse(shape, network, catalog, tolerance)
    }
  }
}
