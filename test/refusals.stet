// Refuses large networks of several shapes, checks the branch that's named, and prints the times.
//
// Every loss and every level that a model adds or sets is even, so there's a gap between any two
// levels that can arrive. That's the most work that whole decibels can make.

import boosters { Network }
import random
import ./support/checks { check_refusal }
import ./support/models { eight_models, even_amounts }
import ./support/shapes { Shape, in_gap, usual }

const size = 1_000_000

// Every node is a site and an endpoint. The last one, which is called "tap", can't be served.
fn network_of(shape: Shape) -> Network {
  var rng = random.new(1), network = Network("0", level: 50, is_site: true)
  for at in 1..size - 1 {
    parent = shape.parent_of(at, edit rng)
    loss = shape.sign_of_loss(at, size) * 2 * rng.below(6)
    network.add("{at}", "{parent}", loss, usual, is_site: true)
  }

  network.add("tap", from: "{size - 2}", loss: 0, needs: in_gap)
  network
}

fn main() {
  for shape in [Shape.line, :valley, :hub, :bushy] {
    check_refusal("{shape}", network_of(shape), eight_models(even_amounts))
  }
}
