// Plans and refuses networks of ten thousand nodes in which every loss and amount varies by up
// to 2. It checks each answer, and prints the times.

import boosters { Booster, Network, Plan, Range, Unserved }
import random

const size = 10_000

// An attenuator, five amplifiers and two repeaters, which work over 50 dB.
const catalog: List<Booster> = List.filled_by(8, model => {
  amount = if model == 0 { -16 } else if model < 6 { 7 + model * 4 } else { 13 + model * 6 }
  Booster {
    name: "model {model}",
    cost: 100 + model * 37,
    input: Range.between(10, 60),
    effect: if model < 6 { :adds(amount) } else { :sets(amount) },
    up_to: amount + (model + 1) % 3,
  }
})

// A slope runs downhill, and its endpoints take any high level, so its spreads have no limit.
type Shape = line | valley | slope | hub | bushy

// Every node is a site and an endpoint.
fn network_of(shape: Shape) -> Network {
  var rng = random.new(1), network = Network.varying("0", Range.between(49, 51), is_site: true)
  needs = if shape == :slope { Range.at_least(10) } else { Range.between(10, 70) }
  for at in 1..size {
    parent = match shape {
      :line | :valley | :slope => at - 1
      :hub => if at % 2 == 1 { 0 } else { at - 1 }
      :bushy => rng.below(at)
    }

    is_downhill = shape == :slope or (shape == :valley and at < size / 2)
    least = rng.below(10) * if is_downhill { -1 } else { 1 }
    loss = Range.between(least, least + rng.below(3))
    network.add_varying("{at}", "{parent}", loss, needs, is_site: true)
  }

  network
}

fn is_inside(levels: Range, range: Range) -> Bool {
  range.has(levels.low) and range.has(levels.high)
}

fn is_sound(network: Network, plan: Plan) -> Bool {
  var cost = 0
  for at, node in network.nodes {
    reading = plan.readings[at]
    sent = plan.readings[node.parent].leaving_range()
    var levels = if at == 0 {
      Range.between(network.source_level, network.highest_source_level)
    } else {
      Range.between(sent.low - node.highest_loss, sent.high - node.loss)
    }

    if reading.arriving_range() != levels or not is_inside(levels, node.needs else levels) {
      return false
    }

    if reading.booster is some(choice) {
      booster = catalog[choice]
      if not (node.is_site and is_inside(levels, booster.input)) { return false }
      cost += booster.cost
      amounts = booster.amounts()
      levels = match booster.effect {
        :adds(_) => Range.between(levels.low + amounts.low, levels.high + amounts.high)
        :sets(_) => amounts
      }
    }

    if reading.leaving_range() != levels { return false }
  }

  cost == plan.cost
}

fn solve(shape: Shape, network: Network) {
  start = Clock.monotonic()
  plan = boosters.place(network, catalog)
  Console.print("{shape}, planned: {Clock.monotonic() - start}")
  if not is_sound(network, plan) { panic("the plan is wrong") }
}

// The tap's need is within its bounds, but is narrower than any span that can get there.
fn refuse(shape: Shape, take network: Network) {
  network.add_varying("tap", "{size - 1}", Range.between(0, 2), needs: Range.between(40, 42))
  start = Clock.monotonic()
  _ = boosters.place(network, catalog) catch Unserved(problem) {
    Console.print("{shape}, refused: {Clock.monotonic() - start}")
    if problem.branch != "tap" { panic("the wrong branch is named") }
    return
  }

  panic("it isn't refused")
}

fn main() {
  for shape in Shape.all {
    network = network_of(shape)
    solve(shape, network)
    refuse(shape, network)
  }
}
