// Solves large networks of several shapes, checks each plan from the source, and prints the times.

import boosters { Booster, Network, Range }
import random
import ./support/checks { check_plan }
import ./support/models { eight_models }

// Six amplifiers and two repeaters, for levels that are counted in `unit`s to the decibel. The
// gains share no large factor, so a finer unit really does make more levels possible.
fn catalog_of(unit: Int) -> List<Booster> {
  var rng = random.new(2), amounts = [0, 0, 0, 0, 0, 0, 42 * unit, 49 * unit]
  for model in 0..6 { amounts[model] = (8 + model * 4) * unit + rng.below(unit) }
  eight_models(amounts, unit: unit)
}

// Every node is a site, and hangs from one of the `spread` nodes before it. One in every
// `spacing` is an endpoint.
fn tree(size: Size, spread: Size, spacing: Size, unit: Int) -> Network {
  var rng = random.new(1), network = Network("0", level: 50 * unit, is_site: true)
  for at in 1..size {
    parent = at - 1 - rng.below(min(at, spread))
    needs: Range? = if (at + 1) % spacing == 0 { Range.between(10 * unit, 70 * unit) } else { none }
    network.add("{at}", "{parent}", rng.below(12 * unit), needs, is_site: true)
  }

  network
}

// Each arm has a site and then an endpoint, and they all leave the source.
fn star(arms: Size, unit: Int) -> Network {
  var rng = random.new(1), network = Network("hub", level: 50 * unit, is_site: true)
  needs = Range.between(10 * unit, 70 * unit)
  for arm in 0..arms {
    network.add("site {arm}", from: "hub", loss: rng.below(12 * unit), is_site: true)
    network.add("end {arm}", from: "site {arm}", loss: rng.below(40 * unit), needs: needs)
  }

  network
}

fn main() {
  whole = catalog_of(1)
  check_plan("bushy tree", tree(1_000_000, 1_000_000, 1, 1), whole)
  check_plan("line", tree(1_000_000, 1, 1, 1), whole)
  check_plan("star", star(500_000, 1), whole)
  check_plan("line with one endpoint", tree(100_000, 1, 100_000, 1), whole)

  fine = catalog_of(10_000)
  check_plan("fine, deep tree", tree(100_000, 20, 3, 10_000), fine)
  check_plan("fine line with one endpoint", tree(10_000, 1, 10_000, 10_000), fine)
  check_plan("fine star", star(500_000, 10_000), fine)
}
