// What each step in upward.stet has to keep true, in terms of the recurrence in optimum.stet, and
// the lemmas that those steps use. None of this is ever run.

part of upward

// For this span, the choice is the one that the node's cost comes from.
spec fn has_choice(
  network: Network,
  catalog: [Booster],
  at: Int,
  span: Span,
  choices: Choices,
) -> Bool {
  node = network.nodes.get(at) else return false
  not is_satisfied(node, span)
    or choices.choice(span.low, span.spread)
      == site_choice(network, catalog, at, span, if node.is_site { catalog.size } else { 0 })
}

// That's so for every span that could arrive.
spec fn has_choices(
  network: Network,
  catalog: [Booster],
  reaches: [Reach],
  spreads: [Spreads],
  at: Int,
  choices: Choices,
) -> Bool {
  every span: Span {
    if is_expected(network, catalog, reaches, spreads, at, span) {
      has_choice(network, catalog, at, span, choices)
    }
  }
}

// Every node has its choices, and the whole network can be served.
pub spec fn is_solved(
  network: Network,
  catalog: [Booster],
  reaches: [Reach],
  spreads: [Spreads],
  choices: [Choices],
) -> Bool {
  is_reach(network, catalog, reaches)
    and are_spreads(network, catalog, reaches, spreads)
    and choices.size == reaches.size
    and branch_cost(network, catalog, 0, source_span(network)) is not none
    and every at in 0..choices.size {
      has_choices(network, catalog, reaches, spreads, at, choices[at])
    }
}

// The nodes from position `first` on have their choices.
spec fn Problem.have_choices(self, first: Int, choices: [Choices]) -> Bool {
  every at in max(first, 0)..choices.size {
    has_choices(@network, @catalog, @reaches, @spreads, at, choices[at])
  }
}

// The span is within the bounds on what leaves the node, and its spread is one of these or is too
// wide for every model.
spec fn Problem.may_leave(self, at: Int, listed: [Spread], span: Span) -> Bool {
  reach = @reaches.get(at) else return false
  lies_in(span, reach.leaving) and is_covered(@catalog, listed, span.spread)
}

// For each span that could leave the node, the tally has the cost of its children from position
// `first` on. It has no layer that's too wide for every model.
spec fn Problem.is_tally(self, at: Int, first: Int, tally: Tally) -> Bool {
  listed = @spreads.get(at) else return false
  (every spread: Spread {
    if tally.has_layer(spread) { is_boostable(@catalog, spread) }
  })
    and every level: Int, spread: Spread {
      span = Span { low: level, spread }
      tally.weight(level, spread) <= budget_below(@network, @catalog, at, first)
        and (not @may_leave(at, listed, span)
          or tally.cost(level, spread) == children_cost(@network, @catalog, at, span, first))
    }
}

// The same for the total of all its children.
spec fn Problem.is_below(self, at: Int, below: Layers) -> Bool {
  listed = @spreads.get(at) else return false
  (every spread: Spread {
    if below.has_layer(spread) { is_boostable(@catalog, spread) }
  })
    and every span: Span {
      if @may_leave(at, listed, span) {
        below.cost(span.low, span.spread) == children_cost(@network, @catalog, at, span, at + 1)
      }
    }
}

// The passage accepts just what satisfies the node, and has the cost of buying nothing there. At a
// site, it still has the children's cost for whatever a new booster puts out.
spec fn Problem.is_passage(self, at: Int, passage: Passage) -> Bool {
  node = @network.nodes.get(at) else return false
  reach = @reaches.get(at) else return false
  passage.accepted == node.accepted(reach.arriving)
    and (not node.is_site or @is_below(at, passage.below))
    and (every spread: Spread {
      if passage.has_layer(spread) { is_boostable(@catalog, spread) }
    })
    and every span: Span {
      if is_expected(@network, @catalog, @reaches, @spreads, at, span) and passage.accepts(span) {
        passage.cost(span) == site_cost(@network, @catalog, at, span, 0)
      }
    }
}

// Each span that has this spread and is within the node's bounds could arrive there.
spec fn Problem.expects(self, at: Int, spread: Int) -> Bool {
  reach = @reaches.get(at) else return false
  every level: Int {
    span = Span { low: level, spread }
    if lies_in(span, reach.arriving) {
      is_expected(@network, @catalog, @reaches, @spreads, at, span)
    }
  }
}

// How many models the node has to choose from.
spec fn Problem.models_at(self, at: Int) -> Int {
  if @network.nodes.get(at) is some(node) and node.is_site { @catalog.size } else { 0 }
}

// For one spread, these are the node's costs and choices if it can have any of the catalog's first
// `count` models.
spec fn Problem.is_best_of(
  self,
  count: Int,
  at: Int,
  spread: Int,
  passage: Passage,
  costs: FrontierStack,
  choices: Choices,
) -> Bool {
  every level: Int {
    span = Span { low: level, spread }
    if passage.accepts(span) {
      costs.cost(level) == site_cost(@network, @catalog, at, span, count)
        and choices.choice(level, spread) == site_choice(@network, @catalog, at, span, count)
    } else {
      costs.cost(level) is none
    }
  }
}

// For each span that may leave the node's parent, these have the cost of the node's branch. For any
// other, they may have 0 or none instead. They have no layer that's too wide for every model.
spec fn Problem.is_linked(self, at: Int, listed: [Spread], costs: Layers) -> Bool {
  node = @network.nodes.get(at) else return false
  (every spread: Spread {
    if costs.has_layer(spread) { is_boostable(@catalog, spread) }
  })
    and every level: Int, spread: Spread {
      span = Span { low: level, spread }
      costs.cost(level, spread) == branch_cost(@network, @catalog, at, after_link(node, span))
        or (not @may_leave(node.parent, listed, span) and weight_of(costs.cost(level, spread)) == 0)
    }
}

// The node has its choices for the spans that leave its parent with these spreads, and no others.
spec fn Problem.has_chosen(self, at: Int, listed: [Spread], choices: Choices) -> Bool {
  node = @network.nodes.get(at) else return false
  reach = @reaches.get(at) else return false
  every level: Int, spread: Spread {
    span = Span { low: level, spread }
    if has_spread(listed, before_link(node, span).spread) {
      not lies_in(span, reach.arriving) or has_choice(@network, @catalog, at, span, choices)
    } else {
      choices.choice(level, spread) is none
    }
  }
}

// What's known of the two ends of the link to a node.
proof fn link_is_in_reach(problem: Problem, at: Int) {
  require 0 < at < problem.reaches.size

  spec parent = problem.network.nodes[at].parent
  claim is_reach_at(problem.network, problem.catalog, problem.reaches, at)
  claim is_reach_at(problem.network, problem.catalog, problem.reaches, parent)
  claim is_listing(problem.catalog, problem.spreads[parent])
}

// No model in the catalog works with a span that's too wide, so nothing is bought for it.
proof fn wide_spans_buy_nothing(problem: Problem, at: Int) {
  require 0 <= at < problem.reaches.size

  spec network = problem.network
  spec catalog = problem.catalog
  spec count = problem.models_at(at)
  claim every span: Span {
    if not is_boostable(catalog, span.spread) {
      site_choice(network, catalog, at, span, count) is none
        and site_cost(network, catalog, at, span, count) == site_cost(network, catalog, at, span, 0)
    }
  } by {
    site_choice_is_first(network, catalog, at, span, count)
  }
}

// The children have a cost for whatever the booster makes of the spans that start at these levels,
// and an Int holds that along with its price.
proof fn outputs_are_priced(
  problem: Problem,
  at: Int,
  booster: Booster,
  lows: Range,
  spread: Spread,
  passage: Passage,
) {
  require 0 <= at < problem.reaches.size,
    problem.is_passage(at, passage),
    problem.expects(at, spread)
  require problem.network.nodes[at].is_site, problem.catalog.has(booster)

  spec all = Span { low: lows.low, spread: lows.high - lows.low + spread }

  require passage.accepts(all), lies_in(all, booster.input)

  spec first = after_booster(booster, Span { low: lows.low, spread })
  claim lies_in(after_booster(booster, all), problem.reaches[at].leaving)
  claim is_bounded(problem.reaches[at].leaving)
  claim fits(total_of(passage.below.cost(first.low, first.spread), booster.cost))
  claim every level in lows.low..=lows.high {
    output = after_booster(booster, Span { low: level, spread })
    cost = passage.below.cost(output.low, first.spread)
    cost == children_cost(problem.network, problem.catalog, at, output, at + 1)
      and fits(total_of(cost, booster.cost))
  } by {
    prove covers_booster(problem.reaches[at], booster)
    spec span = Span { low: level, spread }
    prove covers_choices(problem.network.nodes[at], problem.catalog, problem.spreads[at], span)
    children_cost_fits(problem.network, problem.catalog, at, after_booster(booster, span), at + 1)
  }
}

// A placement that serves the whole network sends each branch a span that it has a cost for.
proof fn served_has_a_cost(problem: Problem, at: Int, costs: Layers) {
  spec network = problem.network
  spec catalog = problem.catalog

  require 0 < at < problem.reaches.size
  require problem.is_linked(at, problem.spreads[network.nodes[at].parent], costs)

  spec parent = network.nodes[at].parent
  claim every placement: List<Size?> {
    if serves_branch(network, catalog, placement, 0) {
      any level: Int, spread: Spread { costs.cost(level, spread) is not none }
    }
  } by {
    served_is_fed(network, catalog, placement, at)
    span_is_in_reach(network, catalog, problem.reaches, placement, parent)
    spread_is_covered(network, catalog, problem.reaches, problem.spreads, placement, parent)
    served_branch_has_a_cost(network, catalog, placement, 0, at)
  }
}

// The same goes for the span that the source supplies.
proof fn served_source_has_a_cost(network: Network, catalog: [Booster]) {
  claim every placement: List<Size?> {
    if serves_branch(network, catalog, placement, 0) {
      branch_cost(network, catalog, 0, source_span(network)) is not none
    }
  } by {
    served_branch_has_a_cost(network, catalog, placement, 0, 0)
  }
}

// Adding a branch to its parent's tally keeps that within its budget, which an Int holds.
proof fn branch_fits_in_tally(problem: Problem, at: Int, costs: Layers, tally: Tally) {
  require 0 < at < problem.reaches.size

  spec node = problem.network.nodes[at]

  require problem.is_linked(at, problem.spreads[node.parent], costs)
  require problem.is_tally(node.parent, at + 1, tally)

  claim every level: Int, spread: Spread {
    tally.weight(level, spread) + weight_of(costs.cost(level, spread))
      <= budget_below(problem.network, problem.catalog, node.parent, at)
      <= Int.max_value()
  } by {
    child_is_in_budget(problem.network, problem.catalog, at, after_link(node, Span {
      low: level,
      spread,
    }))
  }
}
