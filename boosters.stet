// Chooses where to place repeaters, pumps or regulators in a branching network, so that every
// endpoint gets an acceptable level at the lowest cost.

pub module

import ./network

pub type Network = network.Network
pub type Node = network.Node
pub type BadNode = network.BadNode
pub type Range = network.Range
pub type Booster = network.Booster
pub type Effect = network.Effect
pub type Cost = network.Cost
