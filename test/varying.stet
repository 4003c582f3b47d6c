// Plans and refuses networks of ten thousand nodes in which every loss and amount varies by up
// to 2. It checks each answer, and prints the times.

import boosters { Network, Range }
import random
import ./support/checks { check_plan, check_refusal }
import ./support/models { varying_models }
import ./support/shapes { Shape, usual }

const size = 10_000

// Every node is a site and an endpoint. A slope's take any high level, so its spreads have no
// limit.
fn network_of(shape: Shape) -> Network {
  var rng = random.new(1), network = Network.varying("0", Range.between(49, 51), is_site: true)
  needs = if shape == :slope { Range.at_least(10) } else { usual }
  for at in 1..size {
    parent = shape.parent_of(at, edit rng)
    least = rng.below(10) * shape.sign_of_loss(at, size)
    loss = Range.between(least, least + rng.below(3))
    network.add_varying("{at}", "{parent}", loss, needs, is_site: true)
  }

  network
}

fn main() {
  for shape in Shape.all {
    var network = network_of(shape)
    check_plan("{shape}", network, varying_models)

    // This need is narrower than any span that can get there.
    network.add_varying("tap", "{size - 1}", Range.between(0, 2), needs: Range.between(40, 42))
    check_refusal("{shape}", network, varying_models)
  }
}
