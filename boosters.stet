// Chooses where to place repeaters, pumps or regulators in a branching network, so that every
// endpoint gets an acceptable level at the lowest cost.

pub module

import ./network
import ./reach
import ./solver

pub type Network = network.Network
pub type Node = network.Node
pub type BadNode = network.BadNode
pub type Range = network.Range
pub type Booster = network.Booster
pub type Effect = network.Effect
pub type Cost = network.Cost
pub type Plan = solver.Plan
pub type Reading = solver.Reading
pub type Unserved = solver.Unserved
pub type LevelTooLarge = reach.LevelTooLarge

// Putting the dearest booster at every site would cost more than an Int can hold.
pub data CostTooLarge {}

CostTooLarge is Shown {
  fn text(self) -> Text {
    "the dearest booster at every site would cost more than {Int.max_value()}"
  }
}

// Returns a cheapest placement that gives every endpoint a level within its range.
pub fn place(network: Network, catalog: [Booster]) -> Plan
    fails Unserved | LevelTooLarge | CostTooLarge {
  // No total is higher than this, so none of the sums that follow can overflow.
  sites = network.nodes.count(node => node.is_site)
  if catalog.any(booster => booster.cost.checked_mul(sites) is none) { fail CostTooLarge {} }

  reaches = reach.reaches_of(network, catalog)
  solver.trace_down(network, catalog, solver.carry_up(network, catalog, reaches))
}
