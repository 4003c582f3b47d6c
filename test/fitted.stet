// Plans and refuses large networks that have a booster fitted at about one node in ten: a million
// nodes with single numbers, and ten thousand that vary. It checks each answer, and prints the
// times.

import boosters { Booster, Network, Range }
import random
import ./support/checks { check_plan, check_refusal }
import ./support/models { eight_models }
import ./support/shapes { Shape, usual }

// An attenuator, five amplifiers and two repeaters. Every amount is even, as every loss is, so
// single levels have gaps between them.
const amounts = [-16, 10, 14, 18, 22, 26, 50, 56]

// These work over a wider range than any in the catalog.
fn old_model(edit rng: random.Rng, tolerance: Size) -> Booster {
  is_repeater = rng.below(4) == 0
  amount = if is_repeater { 50 } else { 4 }
  Booster {
    name: "old model",
    cost: 99,
    input: Range.between(0, 100),
    effect: if is_repeater { :sets(amount) } else { :adds(amount) },
    up_to: amount + tolerance,
  }
}

// Every node is an endpoint, and a site that may be taken.
fn network_of(shape: Shape, size: Size, tolerance: Size) -> Network {
  var rng = random.new(1), network = Network("0", level: 50, is_site: true)
  for at in 1..size {
    parent = shape.parent_of(at, edit rng)
    least = 2 * rng.below(4)
    loss = Range.between(least, least + rng.below(tolerance + 1))
    fitted: Booster? = if rng.below(10) == 0 { old_model(edit rng, tolerance) } else { none }
    network.add_varying("{at}", "{parent}", loss, usual, is_site: true, fitted: fitted)
  }

  network
}

fn main() {
  for (size, tolerance) in [(1_000_000, 0), (10_000, 2)] {
    catalog = eight_models(amounts, [tolerance; 8])
    for shape in [Shape.line, :hub, :bushy] {
      var network = network_of(shape, size, tolerance)
      check_plan("{shape}", network, catalog)

      // This need is in a gap, or is narrower than any span that gets there.
      network.add_varying("tap", "{size - 1}", Range.between(0, tolerance), Range.between(47, 47))
      check_refusal("{shape}", network, catalog)
    }
  }
}
