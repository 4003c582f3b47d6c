// Carries the frontiers up from the leaves to the source.

import ./arrivals { source_feeds_all }
import ./bounds { costs_fit }
import ./budget { budget_below, child_is_in_budget, children_cost_fits }
import ./choices { Choices }
import ./frontier { Frontier, fits, total, total_of }
import ./network { Booster, Network, Range }
import ./optimum {
  booster_cost, branch_cost, children_cost, served_branch_has_a_cost, site_choice, site_cost,
}
import ./plan { is_servable }
import ./reach { Reach, covers, is_reach, is_reach_at, level_is_in_reach }
import ./rules { is_satisfied, is_within, serves_branch, single }
import ./tally { Tally, weight_of }

// At these levels, the tally has the cost of the node's children from position `first` on.
spec fn has_children(
  network: Network,
  catalog: [Booster],
  at: Int,
  first: Int,
  levels: Range,
  tally: Tally,
) -> Bool {
  every level: Int {
    tally.weight(level) <= budget_below(network, catalog, at, first)
      and (not is_within(level, levels)
        or tally.cost(level) == children_cost(network, catalog, at, single(level), first))
  }
}

// At these levels, the choices are the ones that the node's costs come from.
pub spec fn has_choices(
  network: Network,
  catalog: [Booster],
  at: Int,
  levels: Range,
  choices: Choices,
) -> Bool {
  node = network.nodes.get(at) else return false
  every level: Int {
    if is_within(level, levels) and is_satisfied(node, single(level)) {
      choices.choice(level) == site_choice(
        network,
        catalog,
        at,
        single(level),
        if node.is_site { catalog.size } else { 0 },
      )
    }
  }
}

// Every node has its choices, and the whole network can be served.
pub spec fn is_solved(
  network: Network,
  catalog: [Booster],
  reaches: [Reach],
  choices: [Choices],
) -> Bool {
  is_reach(network, catalog, reaches)
    and choices.size == reaches.size
    and branch_cost(network, catalog, 0, single(network.source_level)) is not none
    and every at in 0..choices.size {
      has_choices(network, catalog, at, reaches[at].arriving, choices[at])
    }
}

// Returns each node's best choice of booster, by the level that arrives there, or none if no
// placement serves the whole network.
pub fn carry_up(network: Network, catalog: [Booster], reaches: [Reach]) -> List<Choices>? {
  proved require is_reach(network, catalog, reaches)
  proved require costs_fit(network, catalog)
  claim never panics
  claim if result is some(choices) {
    is_solved(network, catalog, reaches, choices)
  } else {
    not is_servable(network, catalog, 0)
  }

  // For each node still to come, the cost of its children so far, by the level that leaves it.
  var below = reaches.map(_ => Tally.empty())
  var choices = reaches.map(_ => Choices.empty())

  // A node comes after its parent, so this meets all of its children before it.
  for at, node in reverse network.nodes {
    invariant below.size == at and choices.size == reaches.size
    invariant every other in 0..at {
      has_children(network, catalog, other, at, reaches[other].leaving, below[other])
    }

    invariant every later in at..reaches.size {
      has_choices(network, catalog, later, reaches[later].arriving, choices[later])
    }

    invariant at > 0 or branch_cost(network, catalog, 0, single(network.source_level)) is not none

    children = below.pop() else panic("there's a tally for each node still to come")
    (branch, chosen) =
      solve_node(network, catalog, at, reaches[at], children.total(reaches[at].leaving))
    choices[at] = chosen
    if branch.serves_nothing() {
      prove every placement: List<Size?> { not serves_branch(network, catalog, placement, 0) } by {
        if serves_branch(network, catalog, placement, 0) {
          source_feeds_all(network, at)
          level_is_in_reach(network, catalog, reaches, placement, at)
          served_branch_has_a_cost(network, catalog, placement, 0, at)
        }
      }

      return none
    }

    if at > 0 {
      // A link takes the parent's bounds to this node's, which are well within an Int.
      prove is_reach_at(network, catalog, reaches, at)
      prove is_reach_at(network, catalog, reaches, node.parent)
      linked = branch.through(reaches[node.parent].leaving, -node.loss, 0)
      prove every level: Int {
        below[node.parent].weight(level) + weight_of(linked.cost(level))
          <= budget_below(network, catalog, node.parent, at)
          <= Int.max_value()
      } by {
        child_is_in_budget(network, catalog, at, single(level - node.loss))
      }

      below[node.parent].add(linked)
    }
  }

  choices
}

// Returns the cost of a node and everything below it, and the booster that it takes to get that
// cost, by the level that arrives there.
fn solve_node(
  network: Network,
  catalog: [Booster],
  at: Size,
  reach: Reach,
  below: Frontier,
) -> (Frontier, Choices) {
  proved require at < network.nodes.size and covers(reach, network.nodes[at].is_site, catalog)
  proved require every level: Int {
    if is_within(level, reach.leaving) {
      below.cost(level) == children_cost(network, catalog, at, single(level), at + 1)
    }
  }

  proved require costs_fit(network, catalog)
  claim never panics
  claim every level: Int {
    result.0.cost(level)
      == if is_within(level, reach.arriving) {
        branch_cost(network, catalog, at, single(level))
      } else {
        none
      }
  }

  claim has_choices(network, catalog, at, reach.arriving, result.1)

  node = network.nodes[at]
  var choices = Choices.empty()
  accepted =
    reach.arriving.overlap(node.needs else reach.arriving) else return (Frontier.empty(), choices)

  var best = below.through(accepted, 0, 0)
  if not node.is_site { return (best, choices) }
  for count, booster in catalog {
    invariant every level: Int {
      best.cost(level)
        == if is_within(level, accepted) {
          site_cost(network, catalog, at, single(level), count)
        } else {
          none
        }
    }

    // The choices keep in step with the costs.
    invariant every level: Int {
      if is_within(level, accepted) {
        choices.choice(level) == site_choice(network, catalog, at, single(level), count)
      }
    }

    input = accepted.overlap(booster.input) else continue
    prove every level: Int {
      if is_within(level, reach.leaving) { fits(total_of(below.cost(level), booster.cost)) }
    } by {
      children_cost_fits(network, catalog, at, single(level), at + 1)
    }

    boosted = match booster.effect {
      :adds(gain) => below.through(input, gain, booster.cost)
      :sets(level) => Frontier.flat(input, total(below.cost_at(level), booster.cost))
    }

    prove every level: Int {
      boosted.cost(level)
        == if is_within(level, accepted) {
          booster_cost(network, catalog, at, single(level), booster)
        } else {
          none
        }
    }

    // Only a cheaper booster replaces the choice, so a tie stays with the earlier one.
    wins = boosted.undercuts(best)
    if wins.is_empty() { continue }
    choices.prefer(count, wins)
    best = best.or_cheaper(boosted)
  }

  (best, choices)
}
