// Goes down from the source, and makes the choices that the frontiers' costs came from.

import ./bounds { costs_fit }
import ./budget { budget_fits, budget_of }
import ./choices { Choices }
import ./network { Booster, Network }
import ./optimum {
  branch_cost, child_has_a_cost, choice_cost, follows_optimum, is_first_choice, makes_first_choices,
  site_choice_is_first,
}
import ./plan { Plan, Reading, is_exact, placement_of }
import ./reach { Reach, is_reach_at }
import ./rules { cost_of, is_allowed, is_valid, is_within, passed_on, single, span_at }
import ./upward { is_solved }

pub fn trace_down(
  network: Network,
  catalog: [Booster],
  reaches: ProofOnly<List<Reach>>,
  choices: [Choices],
) -> Plan {
  proved require is_solved(network, catalog, reaches, choices) and costs_fit(network, catalog)
  claim never panics
  claim is_valid(network, catalog, placement_of(result.readings))
  claim follows_optimum(network, catalog, placement_of(result.readings), 0)
  claim makes_first_choices(network, catalog, placement_of(result.readings))
  claim is_exact(network, catalog, result.readings)
  claim result.cost == cost_of(catalog, placement_of(result.readings))

  var readings = List<Reading>(), cost = 0
  for at, node in network.nodes {
    invariant readings.size == at and cost == cost_of(catalog, placement_of(readings))
    invariant 0 <= cost <= budget_of(catalog, network.nodes[..at])
    invariant every done in 0..at { is_traced(network, catalog, readings, done) }
    invariant every done in 0..at { is_within(readings[done].leaving, reaches[done].leaving) }

    arriving = if at == 0 {
      network.source_level
    } else {
      proof child_has_a_cost(
        network,
        catalog,
        at,
        single(readings[node.parent].leaving),
        node.parent + 1,
      )
      readings[node.parent].leaving - node.loss
    }

    booster = choices[at].choice_at(arriving)

    // The level is one that the choices cover, and so is the one that it passes on.
    prove is_reach_at(network, catalog, reaches, at)
    prove is_within(arriving, reaches[at].arriving)
    prove is_best_choice(network, catalog, at, arriving, booster) by {
      site_choice_is_first(
        network,
        catalog,
        at,
        single(arriving),
        if node.is_site { catalog.size } else { 0 },
      )
    }

    prove is_within(passed_on(catalog, booster, single(arriving)).low, reaches[at].leaving)

    var leaving = arriving
    if booster is some(chosen) {
      leaving = catalog[chosen].output(arriving)
      proof budget_fits(network, catalog, at + 1)
      cost += catalog[chosen].cost
    }

    readings.push(Reading { name: node.name, arriving, booster, leaving })
  }

  prove every at in 0..readings.size {
    readings[at].arriving == span_at(network, catalog, placement_of(readings), at).low
  } by {
    traced_level(network, catalog, readings, at)
  }

  Plan { cost, readings }
}

// The reading at this position follows from its parent's, and makes a best choice for its level.
spec fn is_traced(network: Network, catalog: [Booster], readings: [Reading], at: Int) -> Bool {
  reading = readings.get(at) else return false
  node = network.nodes.get(at) else return false
  arriving = if at == 0 { network.source_level } else { readings[node.parent].leaving - node.loss }
  reading.name == node.name
    and reading.arriving == arriving
    and reading.leaving == passed_on(catalog, reading.booster, single(reading.arriving)).low
    and is_best_choice(network, catalog, at, reading.arriving, reading.booster)
}

spec fn is_best_choice(
  network: Network,
  catalog: [Booster],
  at: Int,
  level: Int,
  choice: Size?,
) -> Bool {
  node = network.nodes.get(at) else return false
  is_allowed(node, catalog, choice, single(level))
    and branch_cost(network, catalog, at, single(level)) is not none
    and choice_cost(network, catalog, at, single(level), choice)
      == branch_cost(network, catalog, at, single(level))
    and is_first_choice(network, catalog, at, single(level), choice)
}

proof fn traced_level(network: Network, catalog: [Booster], readings: [Reading], at: Int) {
  require every done in 0..readings.size { is_traced(network, catalog, readings, done) }
  require 0 <= at < readings.size
  decreases at
  claim readings[at].arriving == span_at(network, catalog, placement_of(readings), at).low

  if at > 0 {
    traced_level(network, catalog, readings, network.nodes[at].parent)
  }
}
