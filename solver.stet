// Finds a cheapest placement in two passes. The first carries frontiers up from the leaves, and the
// second goes down from the source and makes the choices that their costs came from.

import ./frontier { Frontier, total }
import ./network { Booster, Network, Node, Range }
import ./optimum {
  booster_cost, branch_cost, child_has_a_cost, children_cost, choice_cost, follows_optimum,
  optimum_is_lowest, served_branch_has_a_cost, site_cost,
}
import ./reach { Reach, covers, covers_booster, is_reach, is_reach_at, level_is_in_reach }
import ./rules {
  cost_of, is_allowed, is_legal, is_satisfied, is_valid, is_within, level_at, passed_on, price_of,
  serves_branch,
}

// What happens at one node. `booster` is a position in the catalog, and `leaving` is the level
// after it, which is the same as `arriving` if there's none.
pub data Reading { name: Text, arriving: Int, booster: Size?, leaving: Int }

// Has a reading for each of the network's nodes, in the same order.
pub data Plan { cost: Int, readings: List<Reading> }

// No placement serves every endpoint at or below the node called `branch`. Whatever is placed above
// that node, the level that arrives there is within `reach`.
pub data Unserved { branch: Text, reach: Range }

Unserved is Shown {
  fn text(self) -> Text {
    levels = if @reach.low == @reach.high {
      "{@reach.low}"
    } else {
      "{@reach.low} to {@reach.high}"
    }

    "the branch at {@branch} can't be served with the level that can reach it ({levels})"
  }
}

pub spec fn placement_of(readings: [Reading]) -> [Size?] {
  readings.map(reading => reading.booster)
}

// Each reading has its node's name, and the levels that come from working down from the source.
pub spec fn is_exact(network: Network, catalog: [Booster], readings: [Reading]) -> Bool {
  readings.size == network.nodes.size and every at, reading in readings {
    reading.name == network.nodes[at].name
      and reading.arriving == level_at(network, catalog, placement_of(readings), at)
      and reading.leaving == passed_on(catalog, reading.booster, reading.arriving)
  }
}

// What an Unserved says is true of this placement.
pub spec fn bears_out(
  network: Network,
  catalog: [Booster],
  placement: [Size?],
  unserved: Unserved,
) -> Bool {
  top = network.find(unserved.branch) else return false
  not serves_branch(network, catalog, placement, top)
    and (not is_legal(network, catalog, placement)
      or is_within(level_at(network, catalog, placement, top), unserved.reach))
}

// At these levels, the frontier has the cost of the node's children from position `first` on.
spec fn has_children(
  network: Network,
  catalog: [Booster],
  at: Int,
  first: Int,
  levels: Range,
  frontier: Frontier,
) -> Bool {
  every level: Int {
    if is_within(level, levels) {
      frontier.cost(level) == children_cost(network, catalog, at, level, first)
    }
  }
}

// The frontiers are complete, and the whole network can be served.
pub spec fn is_solved(
  network: Network,
  catalog: [Booster],
  reaches: [Reach],
  below: [Frontier],
) -> Bool {
  is_reach(network, catalog, reaches)
    and below.size == reaches.size
    and branch_cost(network, catalog, 0, network.source_level) is not none
    and every at in 0..below.size {
      has_children(network, catalog, at, at + 1, reaches[at].leaving, below[at])
    }
}

// Returns a frontier for each node: the cost of everything below it, by the level that leaves it.
pub fn carry_up(network: Network, catalog: [Booster], reaches: [Reach]) -> List<Frontier>
    fails Unserved {
  proved require is_reach(network, catalog, reaches)
  claim if succeeds { is_solved(network, catalog, reaches, result) }
  claim if fails unserved {
    every placement: List<Size?> { bears_out(network, catalog, placement, unserved) }
  }

  var below = reaches.map(reach => Frontier.flat(reach.leaving, 0))

  // A node comes after its parent, so this meets all of its children before it.
  for at, node in reverse network.nodes {
    invariant every other in 0..below.size {
      has_children(
        network,
        catalog,
        other,
        max(at, other + 1),
        reaches[other].leaving,
        below[other],
      )
    }

    invariant at > 0 or branch_cost(network, catalog, 0, network.source_level) is not none

    branch = branch_frontier(network, catalog, at, reaches[at], below[at])
    if branch.serves_nothing() {
      prove every placement: List<Size?> {
        if is_legal(network, catalog, placement) {
          is_within(level_at(network, catalog, placement, at), reaches[at].arriving)
            and not serves_branch(network, catalog, placement, at)
        }
      } by {
        level_is_in_reach(network, catalog, reaches, placement, at)
        if serves_branch(network, catalog, placement, at) {
          served_branch_has_a_cost(network, catalog, placement, at, at)
        }
      }

      fail Unserved { branch: node.name, reach: reaches[at].arriving }
    }

    if at > 0 {
      linked = branch.through(reaches[node.parent].leaving, -node.loss, 0)
      below[node.parent] = below[node.parent].with_branch(linked)
    }
  }

  below
}

// The cost of a node and everything below it, by the level that arrives there.
fn branch_frontier(
  network: Network,
  catalog: [Booster],
  at: Size,
  reach: Reach,
  below: Frontier,
) -> Frontier {
  proved require at < network.nodes.size and covers(reach, network.nodes[at].is_site, catalog)
  proved require has_children(network, catalog, at, at + 1, reach.leaving, below)
  claim every level: Int {
    result.cost(level)
      == if is_within(level, reach.arriving) {
        branch_cost(network, catalog, at, level)
      } else {
        none
      }
  }

  node = network.nodes[at]
  accepted = reach.arriving.overlap(node.needs else reach.arriving) else return Frontier.empty()
  var best = below.through(accepted, 0, 0)
  if not node.is_site { return best }
  for count, booster in catalog {
    invariant every level: Int {
      best.cost(level)
        == if is_within(level, accepted) {
          site_cost(network, catalog, at, level, count)
        } else {
          none
        }
    }

    input = accepted.overlap(booster.input) else continue
    boosted = match booster.effect {
      :adds(gain) => below.through(input, gain, booster.cost)
      :sets(level) => Frontier.flat(input, total(below.cost_at(level), booster.cost))
    }

    prove every level: Int {
      boosted.cost(level)
        == if is_within(level, accepted) {
          booster_cost(network, catalog, at, level, booster)
        } else {
          none
        }
    }

    best = best.or_cheaper(boosted)
  }

  best
}

// The reading at this position follows from its parent's, and makes a best choice for its level.
spec fn is_traced(network: Network, catalog: [Booster], readings: [Reading], at: Int) -> Bool {
  reading = readings.get(at) else return false
  node = network.nodes.get(at) else return false
  arriving = if at == 0 { network.source_level } else { readings[node.parent].leaving - node.loss }
  reading.name == node.name
    and reading.arriving == arriving
    and reading.leaving == passed_on(catalog, reading.booster, reading.arriving)
    and is_best_choice(network, catalog, at, reading.arriving, reading.booster)
}

spec fn is_best_choice(
  network: Network,
  catalog: [Booster],
  at: Int,
  level: Int,
  choice: Size?,
) -> Bool {
  node = network.nodes.get(at) else return false
  is_allowed(node, catalog, choice, level)
    and branch_cost(network, catalog, at, level) is not none
    and choice_cost(network, catalog, at, level, choice) == branch_cost(network, catalog, at, level)
}

pub fn trace_down(
  network: Network,
  catalog: [Booster],
  reaches: [Reach],
  below: [Frontier],
) -> Plan {
  proved require is_solved(network, catalog, reaches, below)
  claim is_valid(network, catalog, placement_of(result.readings))
  claim follows_optimum(network, catalog, placement_of(result.readings))
  claim is_exact(network, catalog, result.readings)
  claim result.cost == cost_of(catalog, placement_of(result.readings))

  var readings = List<Reading>(), cost = 0
  for at, node in network.nodes {
    invariant readings.size == at and cost == cost_of(catalog, placement_of(readings))
    invariant every done in 0..at { is_traced(network, catalog, readings, done) }
    invariant every done in 0..at { is_within(readings[done].leaving, reaches[done].leaving) }

    arriving = if at == 0 {
      network.source_level
    } else {
      prove is_traced(network, catalog, readings, node.parent)
      proof child_has_a_cost(network, catalog, at, readings[node.parent].leaving, node.parent + 1)
      readings[node.parent].leaving - node.loss
    }

    booster = choose(network, catalog, at, arriving, reaches[at], below[at])
    var leaving = arriving
    if booster is some(chosen) {
      leaving = catalog[chosen].output(arriving)
      cost += catalog[chosen].cost
    }

    readings.push(Reading { name: node.name, arriving, booster, leaving })
  }

  prove every at in 0..readings.size {
    readings[at].arriving == level_at(network, catalog, placement_of(readings), at)
  } by {
    traced_level(network, catalog, readings, at)
  }

  Plan { cost, readings }
}

proof fn traced_level(network: Network, catalog: [Booster], readings: [Reading], at: Int) {
  require every done in 0..readings.size { is_traced(network, catalog, readings, done) }
  require 0 <= at < readings.size
  decreases at
  claim readings[at].arriving == level_at(network, catalog, placement_of(readings), at)

  if at > 0 {
    traced_level(network, catalog, readings, network.nodes[at].parent)
  }
}

// Returns the best booster for a node that receives this level, or none if it's best left empty. On
// a tie it stays empty, or else gets the first booster in the catalog.
fn choose(
  network: Network,
  catalog: [Booster],
  at: Size,
  level: Int,
  reach: Reach,
  below: Frontier,
) -> Size? {
  proved require at < network.nodes.size and covers(reach, network.nodes[at].is_site, catalog)
  proved require has_children(network, catalog, at, at + 1, reach.leaving, below)
  proved require is_within(level, reach.arriving)
    and branch_cost(network, catalog, at, level) is not none
  claim is_best_choice(network, catalog, at, level, result)
  claim is_within(passed_on(catalog, result, level), reach.leaving)

  if not network.nodes[at].is_site { return none }
  var choice: Size? = none, best = below.cost_at(level)
  for count, booster in catalog {
    invariant best == site_cost(network, catalog, at, level, count)
    invariant best == choice_cost(network, catalog, at, level, choice)

    prove covers_booster(reach, booster)
    if not booster.input.has(level) { continue }
    cost = total(below.cost_at(booster.output(level)), booster.cost) else continue
    if best is some(lowest) and lowest <= cost { continue }
    (choice, best) = (count, cost)
  }

  choice
}
