// Goes down from the source, and makes the choices that the frontiers' costs came from.

import ./bounds { costs_fit }
import ./budget { budget_fits, budget_of }
import ./choices { Choices }
import ./network { Booster, Network }
import ./optimum {
  branch_cost, child_has_a_cost, choice_cost, follows_optimum, is_first_choice, makes_first_choices,
  site_choice_is_first,
}
import ./plan { Plan, Reading, is_exact, placement_of, span_in, span_out }
import ./reach { Reach, Spread, is_reach_at }
import ./rules {
  Span, after_link, cost_of, is_allowed, is_valid, lies_in, passed_on, source_span, span_at,
}
import ./spreads { Spreads, is_covered, is_expected }
import ./upward { is_solved }

pub fn trace_down(
  network: Network,
  catalog: [Booster],
  reaches: ProofOnly<List<Reach>>,
  spreads: ProofOnly<List<Spreads>>,
  choices: [Choices],
) -> Plan {
  proved require is_solved(network, catalog, reaches, spreads, choices)
    and costs_fit(network, catalog)
  claim never panics
  claim is_valid(network, catalog, placement_of(result.readings))
  claim follows_optimum(network, catalog, placement_of(result.readings), 0)
  claim makes_first_choices(network, catalog, placement_of(result.readings))
  claim is_exact(network, catalog, result.readings)
  claim result.cost == cost_of(catalog, placement_of(result.readings))

  var readings = List<Reading>(), cost = 0
  for at, node in network.nodes {
    invariant readings.size == at and cost == cost_of(catalog, placement_of(readings))
    invariant 0 <= cost <= budget_of(catalog, network.nodes[..at])
    invariant every done in 0..at { is_traced(network, catalog, readings, done) }
    invariant every done in 0..at {
      lies_in(span_out(readings[done]), reaches[done].leaving)
        and is_covered(catalog, spreads[done], readings[done].leaving_spread)
    }

    (arriving, spread) = if at == 0 {
      (network.source_level, Spread(network.highest_source_level - network.source_level))
    } else {
      sent = readings[node.parent]
      proof child_has_a_cost(network, catalog, at, span_out(sent), node.parent + 1)
      (
        sent.leaving - node.highest_loss,
        Spread(sent.leaving_spread + (node.highest_loss - node.loss)),
      )
    }

    booster = choices[at].choice_at(arriving, spread)

    // The span is one that the choices cover, and so is the one that it passes on.
    spec span = Span { low: arriving, spread }
    prove is_reach_at(network, catalog, reaches, at)
    prove is_expected(network, catalog, reaches, spreads, at, span)
    prove is_best_choice(network, catalog, at, span, booster) by {
      site_choice_is_first(network, catalog, at, span, if node.is_site { catalog.size } else { 0 })
    }

    prove lies_in(passed_on(node, catalog, booster, span), reaches[at].leaving)

    var leaving = arriving, leaving_spread = spread
    if booster is some(chosen) {
      leaving = catalog[chosen].output(arriving)
      leaving_spread = catalog[chosen].output_spread(spread)
      proof budget_fits(network, catalog, at + 1)
      cost += catalog[chosen].cost
    } else if node.fitted is some(fitted) {
      leaving = fitted.output(arriving)
      leaving_spread = fitted.output_spread(spread)
    }

    readings.push(Reading {
      name: node.name,
      arriving,
      booster,
      leaving,
      arriving_spread: spread,
      leaving_spread,
    })
  }

  prove every at in 0..readings.size {
    span_in(readings[at]) == span_at(network, catalog, placement_of(readings), at)
  } by {
    traced_span(network, catalog, readings, at)
  }

  Plan { cost, readings }
}

// The reading at this position follows from its parent's, and makes a best choice for its span.
spec fn is_traced(network: Network, catalog: [Booster], readings: [Reading], at: Int) -> Bool {
  reading = readings.get(at) else return false
  node = network.nodes.get(at) else return false
  arriving = if at == 0 {
    source_span(network)
  } else {
    after_link(node, span_out(readings[node.parent]))
  }

  reading.name == node.name
    and span_in(reading) == arriving
    and span_out(reading) == passed_on(node, catalog, reading.booster, arriving)
    and is_best_choice(network, catalog, at, arriving, reading.booster)
}

spec fn is_best_choice(
  network: Network,
  catalog: [Booster],
  at: Int,
  span: Span,
  choice: Size?,
) -> Bool {
  node = network.nodes.get(at) else return false
  is_allowed(node, catalog, choice, span)
    and branch_cost(network, catalog, at, span) is not none
    and choice_cost(network, catalog, at, span, choice) == branch_cost(network, catalog, at, span)
    and is_first_choice(network, catalog, at, span, choice)
}

proof fn traced_span(network: Network, catalog: [Booster], readings: [Reading], at: Int) {
  require every done in 0..readings.size { is_traced(network, catalog, readings, done) }
  require 0 <= at < readings.size
  decreases at
  claim span_in(readings[at]) == span_at(network, catalog, placement_of(readings), at)

  if at > 0 {
    traced_span(network, catalog, readings, network.nodes[at].parent)
  }
}
