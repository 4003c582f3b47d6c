// What a placement means, in the words of SPEC.md. The claims are stated in these terms, and none
// of this is ever run.
//
// A placement has an item for each node: a position in the catalog, or none for no booster.

import ./network { Booster, Network, Node, Range }

pub spec fn is_within(level: Int, range: Range) -> Bool { range.low <= level <= range.high }

pub spec fn boosted(booster: Booster, level: Int) -> Int {
  match booster.effect {
    :adds(gain) => level + gain
    :sets(output) => output
  }
}

// The level that leaves a node, given the one that arrives.
pub spec fn passed_on(catalog: [Booster], choice: Size?, level: Int) -> Int {
  if choice is some(at) and at < catalog.size { boosted(catalog[at], level) } else { level }
}

pub spec fn price_of(catalog: [Booster], choice: Size?) -> Int {
  if choice is some(at) and at < catalog.size { catalog[at].cost } else { 0 }
}

// A booster is from the catalog, stands at a permitted site and receives a level that it works at.
pub spec fn is_allowed(node: Node, catalog: [Booster], choice: Size?, level: Int) -> Bool {
  at = choice else return true
  node.is_site and at < catalog.size and is_within(level, catalog[at].input)
}

pub spec fn is_satisfied(node: Node, level: Int) -> Bool {
  needs = node.needs else return true
  is_within(level, needs)
}

// Far larger than any real network, and still small enough that no level is too large.
pub spec fn has_modest_levels(network: Network, catalog: [Booster]) -> Bool {
  network.nodes.size <= 100_000_000
    and is_modest(network.source_level)
    and (every node in network.nodes { is_modest(node.loss) })
    and (every booster in catalog { is_modest(boosted(booster, 0)) })
}

pub spec fn is_modest(number: Int) -> Bool { -1_000_000_000 <= number <= 1_000_000_000 }
