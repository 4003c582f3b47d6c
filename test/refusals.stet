// Refuses large networks of several shapes, checks the branch that's named, and prints the times.
//
// Every loss and every level that a model adds or sets is even, so there's a gap between any two
// levels that can arrive. That's the most work that whole decibels can make.

import boosters { Booster, Network, Range, Unserved }
import random

const size = 1_000_000
const usual = Range.between(10, 70)
const in_gap = Range.between(41, 41)

// An attenuator, five amplifiers and two repeaters.
const catalog: List<Booster> = List.filled_by(8, model => Booster {
  name: "model {model}",
  cost: 100 + model * 37,
  input: Range.between(10, 60),
  effect: if model == 0 {
    :adds(-16)
  } else if model < 6 {
    :adds(8 + model * 4 + model % 2 * 2)
  } else {
    :sets(14 + model * 6)
  },
})

type Shape = line | valley | hub | bushy

// Every node is a site and an endpoint. The last one, which is called "tap", can't be served.
fn network_of(shape: Shape) -> Network {
  var rng = random.new(1), network = Network("0", level: 50, is_site: true)
  for at in 1..size - 1 {
    parent = match shape {
      :line | :valley => at - 1
      :hub => if at % 2 == 1 { 0 } else { at - 1 }
      :bushy => rng.below(at)
    }

    slope = if shape == :valley and at < size / 2 { -1 } else { 1 }
    network.add("{at}", "{parent}", slope * 2 * rng.below(6), usual, is_site: true)
  }

  network.add("tap", from: "{size - 2}", loss: 0, needs: in_gap)
  network
}

fn refuse(shape: Shape) {
  network = network_of(shape)
  start = Clock.monotonic()
  _ = boosters.place(network, catalog) catch Unserved(problem) {
    Console.print("{shape}, {network.nodes.size} nodes: {Clock.monotonic() - start}")
    if problem.branch != "tap" { panic("the wrong branch is named") }
    if problem.reach.overlap(in_gap) is none { panic("the bounds alone would have found it") }
    return
  }

  panic("it isn't refused")
}

fn main() {
  for shape in Shape.all { refuse(shape) }
}
