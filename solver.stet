// Finds a cheapest placement in two passes. The first carries frontiers up from the leaves, and the
// second goes down from the source and makes the choices that their costs came from.

import ./frontier { Frontier, total }
import ./network { Booster, Network, Node, Range }
import ./reach { Reach }

// What happens at one node. `booster` is a position in the catalog, and `leaving` is the level
// after it, which is the same as `arriving` if there's none.
pub data Reading { name: Text, arriving: Int, booster: Size?, leaving: Int }

// Has a reading for each of the network's nodes, in the same order.
pub data Plan { cost: Int, readings: List<Reading> }

// No placement serves every endpoint at or below the node called `branch`. Whatever is placed above
// that node, the level that arrives there is within `reach`.
pub data Unserved { branch: Text, reach: Range }

Unserved is Shown {
  fn text(self) -> Text {
    levels = if @reach.low == @reach.high {
      "{@reach.low}"
    } else {
      "{@reach.low} to {@reach.high}"
    }

    "the branch at {@branch} can't be served with the level that can reach it ({levels})"
  }
}

// Returns a frontier for each node: the cost of everything below it, by the level that leaves it.
pub fn carry_up(network: Network, catalog: [Booster], reaches: [Reach]) -> List<Frontier>
    fails Unserved {
  var below = reaches.map(reach => Frontier.flat(reach.leaving, 0))

  // A node comes after its parent, so this meets all of its children before it.
  for at, node in reverse network.nodes {
    branch = branch_frontier(node, catalog, reaches[at], below[at])
    if branch.serves_nothing() {
      fail Unserved { branch: node.name, reach: reaches[at].arriving }
    }

    if at > 0 {
      linked = branch.through(reaches[node.parent].leaving, -node.loss, 0)
      below[node.parent] = below[node.parent].with_branch(linked)
    }
  }

  below
}

// The cost of a node and everything below it, by the level that arrives there.
fn branch_frontier(node: Node, catalog: [Booster], reach: Reach, below: Frontier) -> Frontier {
  accepted = reach.arriving.overlap(node.needs else reach.arriving) else return Frontier.empty()
  var best = below.through(accepted, 0, 0)
  if not node.is_site { return best }
  for booster in catalog {
    input = accepted.overlap(booster.input) else continue
    best = best.or_cheaper(match booster.effect {
      :adds(gain) => below.through(input, gain, booster.cost)
      :sets(level) => Frontier.flat(input, total(below.cost_at(level), booster.cost))
    })
  }

  best
}

pub fn trace_down(network: Network, catalog: [Booster], below: [Frontier]) -> Plan {
  var readings = List<Reading>(), cost = 0
  for at, node in network.nodes {
    arriving = if at == 0 {
      network.source_level
    } else {
      readings[node.parent].leaving - node.loss
    }

    booster = if node.is_site { choose(catalog, arriving, below[at]) } else { none }
    var leaving = arriving
    if booster is some(chosen) {
      leaving = catalog[chosen].output(arriving)
      cost += catalog[chosen].cost
    }

    readings.push(Reading { name: node.name, arriving, booster, leaving })
  }

  Plan { cost, readings }
}

// Returns the best booster for a site that receives this level, or none if it's best left empty. On
// a tie the site stays empty, or else gets the first booster in the catalog.
fn choose(catalog: [Booster], level: Int, below: Frontier) -> Size? {
  var choice: Size? = none, best = below.cost_at(level)
  for at, booster in catalog {
    if not booster.input.has(level) { continue }
    cost = total(below.cost_at(booster.output(level)), booster.cost) else continue
    if best is some(lowest) and lowest <= cost { continue }
    (choice, best) = (at, cost)
  }

  choice
}
