// Carries the frontiers up from the leaves to the source.
//
// What lies behind a fitted booster that sets the level costs the same whatever is placed above it.
// It can't sway those choices, so its cost is carried no further, and it counts as free from there.

import ./arrivals { served_is_fed }
import ./bounds { costs_fit }
import ./budget { budget_below, child_is_in_budget, children_cost_fits }
import ./choices { Choices }
import ./frontier { Frontier, total, total_of }
import ./frontier_stack { FrontierStack }
import ./layers { Layers, bare_cost }
import ./network { Booster, Network, Node, Range }
import ./optimum {
  booster_cost, branch_cost, carried, children_cost, served_branch_has_a_cost, site_choice,
  site_choice_is_first, site_cost,
}
import ./plan { is_servable }
import ./reach {
  Reach, Spread, covers_booster, covers_node, fits, is_bounded, is_reach, is_reach_at,
  is_within_limits, max_level, span_is_in_reach,
}
import ./rules {
  Span, after_booster, after_fitted, after_link, before_link, is_satisfied, is_setting, is_within,
  lies_in, serves_branch, source_span, span_after,
}
import ./spreads {
  Spreads, are_spreads, covers_choices, has_spread, is_boostable, is_covered, is_expected,
  is_listing, spread_is_covered,
}
import ./tally { Tally, weight_of }

// For each span that could leave the node, the tally has the cost of its children from position
// `first` on. It has no layer that's too wide for every model.
spec fn has_children(
  network: Network,
  catalog: [Booster],
  at: Int,
  first: Int,
  levels: Range,
  listed: [Spread],
  tally: Tally,
) -> Bool {
  (every spread: Spread {
    if tally.has_layer(spread) { is_boostable(catalog, spread) }
  })
    and every level: Int, spread: Spread {
      span = Span { low: level, spread }
      tally.weight(level, spread) <= budget_below(network, catalog, at, first)
        and (not (lies_in(span, levels) and is_covered(catalog, listed, spread))
          or tally.cost(level, spread) == children_cost(network, catalog, at, span, first))
    }
}

// The same for the total of all its children.
spec fn is_below(
  network: Network,
  catalog: [Booster],
  at: Int,
  levels: Range,
  listed: [Spread],
  below: Layers,
) -> Bool {
  (every spread: Spread {
    if below.has_layer(spread) { is_boostable(catalog, spread) }
  })
    and every span: Span {
      if lies_in(span, levels) and is_covered(catalog, listed, span.spread) {
        below.cost(span.low, span.spread) == children_cost(network, catalog, at, span, at + 1)
      }
    }
}

// For this span, the choice is the one that the node's cost comes from.
pub spec fn has_choice(
  network: Network,
  catalog: [Booster],
  at: Int,
  span: Span,
  choices: Choices,
) -> Bool {
  node = network.nodes.get(at) else return false
  not is_satisfied(node, span)
    or choices.choice(span.low, span.spread)
      == site_choice(network, catalog, at, span, if node.is_site { catalog.size } else { 0 })
}

// That's so for every span that could arrive.
spec fn has_choices(
  network: Network,
  catalog: [Booster],
  reaches: [Reach],
  spreads: [Spreads],
  at: Int,
  choices: Choices,
) -> Bool {
  every span: Span {
    if is_expected(network, catalog, reaches, spreads, at, span) {
      has_choice(network, catalog, at, span, choices)
    }
  }
}

// Every node has its choices, and the whole network can be served.
pub spec fn is_solved(
  network: Network,
  catalog: [Booster],
  reaches: [Reach],
  spreads: [Spreads],
  choices: [Choices],
) -> Bool {
  is_reach(network, catalog, reaches)
    and are_spreads(network, catalog, reaches, spreads)
    and choices.size == reaches.size
    and branch_cost(network, catalog, 0, source_span(network)) is not none
    and every at in 0..choices.size {
      has_choices(network, catalog, reaches, spreads, at, choices[at])
    }
}

// Returns each node's best choice of booster, by the span that arrives there, or none if no
// placement serves the whole network.
pub fn carry_up(
  network: Network,
  catalog: [Booster],
  reaches: [Reach],
  spreads: [Spreads],
) -> List<Choices>? {
  proved require is_reach(network, catalog, reaches)
    and are_spreads(network, catalog, reaches, spreads)
  proved require costs_fit(network, catalog)
  claim never panics
  claim if result is some(choices) {
    is_solved(network, catalog, reaches, spreads, choices)
  } else {
    not is_servable(network, catalog, 0)
  }

  // For each node still to come, the cost of its children so far, by the span that leaves it.
  var below = reaches.map(_ => Tally.empty())
  var choices = reaches.map(_ => Choices.empty())

  // A node comes after its parent, so this meets all of its children before it.
  for at, node in reverse network.nodes {
    invariant below.size == at and choices.size == reaches.size
    invariant every other in 0..at {
      has_children(
        network,
        catalog,
        other,
        at,
        reaches[other].leaving,
        spreads[other],
        below[other],
      )
    }

    invariant every later in at..reaches.size {
      has_choices(network, catalog, reaches, spreads, later, choices[later])
    }

    invariant at > 0 or branch_cost(network, catalog, 0, source_span(network)) is not none

    prove is_reach_at(network, catalog, reaches, at)
    tally = below.pop() else panic("there's a tally for each node still to come")
    children = tally.total(reaches[at].leaving)
    prove is_below(network, catalog, at, reaches[at].leaving, spreads[at], children)

    var chosen = Choices.empty()
    if at == 0 {
      spread = Spread(network.highest_source_level - network.source_level)
      prove is_expected(network, catalog, reaches, spreads, at, source_span(network))
      branch = solve_node(
        network,
        catalog,
        at,
        reaches[at],
        proof_only(spreads[at]),
        spread,
        children,
        edit chosen,
      )
      if branch.cost_at(network.source_level) is none {
        prove every placement: List<Size?> {
          not serves_branch(network, catalog, placement, 0)
        } by {
          if serves_branch(network, catalog, placement, 0) {
            served_branch_has_a_cost(network, catalog, placement, 0, 0)
          }
        }

        return none
      }
    } else {
      linked = solve_link(network, catalog, reaches, spreads, at, children, edit chosen)
      if linked.serves_nothing() {
        prove every placement: List<Size?> {
          not serves_branch(network, catalog, placement, 0)
        } by {
          if serves_branch(network, catalog, placement, 0) {
            served_is_fed(network, catalog, placement, at)
            served_is_fed(network, catalog, placement, node.parent)
            span_is_in_reach(network, catalog, reaches, placement, node.parent)
            spread_is_covered(network, catalog, reaches, spreads, placement, node.parent)
            served_branch_has_a_cost(network, catalog, placement, 0, at)
            spec sent = span_after(network, catalog, placement, node.parent)
            prove linked.cost(sent.low, sent.spread) is not none
          }
        }

        return none
      }

      prove every level: Int, spread: Spread {
        below[node.parent].weight(level, spread) + weight_of(linked.cost(level, spread))
          <= budget_below(network, catalog, node.parent, at)
          <= Int.max_value()
      } by {
        child_is_in_budget(network, catalog, at, after_link(node, Span { low: level, spread }))
      }

      below[node.parent].add(linked)
    }

    choices[at] = chosen
  }

  choices
}

// For a span that leaves the node's parent, this is the cost of its branch. If that span can't
// occur, it may be 0 or none instead.
spec fn is_linked(
  network: Network,
  catalog: [Booster],
  at: Int,
  span: Span,
  can_occur: Bool,
  cost: Int?,
) -> Bool {
  node = network.nodes.get(at) else return false
  cost == branch_cost(network, catalog, at, after_link(node, span))
    or (not can_occur and weight_of(cost) == 0)
}

// Returns the cost of a node and everything below it, by the span that leaves its parent.
fn solve_link(
  network: Network,
  catalog: [Booster],
  reaches: [Reach],
  spreads: [Spreads],
  at: Size,
  below: Layers,
  edit choices: Choices,
) -> Layers {
  proved require is_reach(network, catalog, reaches)
    and are_spreads(network, catalog, reaches, spreads)
  proved require 0 < at < reaches.size and costs_fit(network, catalog)
  proved require is_below(network, catalog, at, reaches[at].leaving, spreads[at], below)
  proved require every level: Int, spread: Spread { choices.choice(level, spread) is none }
  claim never panics
  claim has_choices(network, catalog, reaches, spreads, at, choices)
  claim every spread: Spread {
    if result.has_layer(spread) { is_boostable(catalog, spread) }
  }

  spec parent = network.nodes[at].parent
  claim every level: Int, spread: Spread {
    span = Span { low: level, spread }
    can_occur =
      lies_in(span, reaches[parent].leaving) and is_covered(catalog, spreads[parent], spread)
    is_linked(network, catalog, at, span, can_occur, result.cost(level, spread))
  }

  node = network.nodes[at]
  levels = reaches[node.parent].leaving
  listed = spreads[node.parent].value
  prove is_reach_at(network, catalog, reaches, at)
    and is_reach_at(network, catalog, reaches, parent)
  prove is_listing(catalog, listed)
  prove every span: Span {
    if lies_in(span, reaches[at].arriving)
        and is_covered(catalog, listed, before_link(node, span).spread) {
      covers_choices(node, catalog, spreads[at], span)
    }
  }

  bare = bare_before(node, bare_at(node, reaches[at], below))

  // No model in the catalog works with a span that's too wide, so nothing is bought for it here.
  spec count = if node.is_site { catalog.size } else { 0 }
  prove every span: Span {
    if not is_boostable(catalog, span.spread) {
      site_choice(network, catalog, at, span, count) is none
        and site_cost(network, catalog, at, span, count) == site_cost(network, catalog, at, span, 0)
    }
  } by {
    site_choice_is_first(network, catalog, at, span, count)
  }

  // A branch needs no layers if it has no sites, or they're all behind a level that's set.
  if node.sets_level() or (below.is_bare() and not node.is_site) { return Layers.free(bare) }

  prove every level: Int, spread: Spread {
    span = Span { low: level, spread }
    can_occur = lies_in(span, levels) and not is_boostable(catalog, spread)
    is_linked(network, catalog, at, span, can_occur, bare_cost(bare, level, spread))
  }

  var linked = Layers.free(bare, listed.size)
  for done, sent in listed {
    invariant linked.bare == bare and (done == listed.size or linked.is_below(listed[done]))
    invariant every spread: Spread {
      if linked.has_layer(spread) { is_boostable(catalog, spread) }
    }

    invariant every level: Int, spread: Spread {
      span = Span { low: level, spread }
      can_occur = lies_in(span, levels) and is_covered(catalog, listed[..done], spread)
      is_linked(network, catalog, at, span, can_occur, linked.cost(level, spread))
    }

    invariant every level: Int, spread: Spread {
      span = Span { low: level, spread }
      if has_spread(listed[..done], before_link(node, span).spread) {
        not lies_in(span, reaches[at].arriving) or has_choice(network, catalog, at, span, choices)
      } else {
        choices.choice(level, spread) is none
      }
    }

    spread = Spread.of(sent + (node.highest_loss - node.loss)) else continue
    branch = solve_node(
      network,
      catalog,
      at,
      reaches[at],
      proof_only(spreads[at]),
      spread,
      below,
      edit choices,
    )
    linked.add(sent, branch.moved(levels, -node.highest_loss))
  }

  linked
}

// The levels that may arrive at a node if nothing is bought for its branch, except behind a level
// that a fitted booster sets.
fn bare_at(node: Node, reach: Reach, below: Layers) -> Range? {
  proved require is_within_limits(reach)
  proved require if node.fitted is some(fitted) { covers_booster(reach, fitted.value) }
  claim never panics
  claim if result is some(levels) {
    reach.arriving.low <= levels.low and levels.high <= reach.arriving.high
  }

  claim every span: Span {
    leaving = after_fitted(node, span)
    cost = if is_setting(node) {
      carried(node, below.cost(leaving.low, leaving.spread))
    } else {
      bare_cost(below.bare, leaving.low, leaving.spread)
    }

    if span.spread >= 0 {
      bare_cost(result, span.low, span.spread)
        == if lies_in(span, reach.arriving) and is_satisfied(node, span) { cost } else { none }
    }
  }

  accepted = try node.accepted(reach.arriving)
  fitted = node.fitted else return accepted.overlap(try below.bare)
  tolerance = Spread(fitted.tolerance())
  match fitted.effect {
    :adds(gain) => {
      outputs = Range { low: accepted.low + gain, high: accepted.high + gain + tolerance }
      lows = try outputs.overlap(try below.bare)?.lows_for(tolerance)
      Range { low: lows.low - gain, high: lows.high - gain }
    }
    :sets(level) => if below.cost_at(level, tolerance) is none { none } else { accepted }
  }
}

// The levels that may leave a node's parent, given those that may arrive at the node itself.
fn bare_before(node: Node, arriving: Range?) -> Range? {
  proved require fits(node.highest_loss - node.loss)
  proved require if arriving is some(levels) {
    is_bounded(levels)
      and -max_level <= levels.low + node.highest_loss
      and levels.high + node.loss <= max_level
  }

  claim never panics
  claim is_bounded(result)
  claim every level: Int, spread: Spread {
    span = after_link(node, Span { low: level, spread })
    bare_cost(result, level, spread) == bare_cost(arriving, span.low, span.spread)
  }

  lows = try arriving?.lows_for(node.highest_loss - node.loss)
  Range { low: lows.low + node.highest_loss, high: lows.high + node.highest_loss }
}

// Returns the cost of a node and everything below it, by the lowest level that arrives there with
// this spread, and adds the boosters that it takes to get that cost to its choices.
fn solve_node(
  network: Network,
  catalog: [Booster],
  at: Size,
  reach: Reach,
  listed: ProofOnly<Spreads>,
  spread: Spread,
  below: Layers,
  edit choices: Choices,
) -> FrontierStack {
  proved require at < network.nodes.size and covers_node(reach, network.nodes[at], catalog)
  proved require is_below(network, catalog, at, reach.leaving, listed, below)
  proved require every level: Int {
    span = Span { low: level, spread }
    if lies_in(span, reach.arriving) { covers_choices(network.nodes[at], catalog, listed, span) }
  }

  proved require every level: Int { choices.choice(level, spread) is none }
  proved require costs_fit(network, catalog)
  claim never panics
  claim every level: Int {
    span = Span { low: level, spread }
    if lies_in(span, reach.arriving) {
      result.cost(level) == branch_cost(network, catalog, at, span)
        and has_choice(network, catalog, at, span, choices)
    } else {
      result.cost(level) is none
    }
  }

  claim every level: Int, other: Spread {
    other == spread or choices.choice(level, other) == (old choices).choice(level, other)
  }

  node = network.nodes[at]
  accepted = node.accepted(reach.arriving) else return FrontierStack.empty()
  lows = accepted.lows_for(spread) else return FrontierStack.empty()
  if node.fitted is some(fitted) {
    leaving = Spread(fitted.output_spread(spread))
    return match fitted.effect {
      :adds(gain) => below.moved(leaving, lows, gain)
      :sets(level) => FrontierStack.of(
        Frontier.flat(lows, if below.cost_at(level, leaving) is none { none } else { 0 })
      )
    }
  }

  var best = below.moved(spread, lows, 0)
  best.focus(catalog)
  if not node.is_site { return best }
  for count, booster in catalog {
    invariant every level: Int {
      best.cost(level)
        == if is_within(level, lows) {
          site_cost(network, catalog, at, Span { low: level, spread }, count)
        } else {
          none
        }
    }

    invariant every model in catalog {
      every level in model.input.low..=model.input.high { best.is_on_top(level) }
    }

    // The choices keep in step with the costs.
    invariant every level: Int {
      if is_within(level, lows) {
        choices.choice(level, spread)
          == site_choice(network, catalog, at, Span { low: level, spread }, count)
      }
    }

    input = accepted.overlap(booster.input)?.lows_for(spread) else continue
    prove covers_booster(reach, booster)
    prove lies_in(after_booster(booster, Span { low: input.low, spread }), reach.leaving)
    leaving = Spread(booster.output_spread(spread))
    prove every level in input.low..=input.high {
      output = after_booster(booster, Span { low: level, spread })
      below.cost(output.low, leaving) == children_cost(network, catalog, at, output, at + 1)
        and fits(total_of(below.cost(output.low, leaving), booster.cost))
    } by {
      prove covers_choices(node, catalog, listed, Span { low: level, spread })
      children_cost_fits(
        network,
        catalog,
        at,
        after_booster(booster, Span { low: level, spread }),
        at + 1,
      )
    }

    // That includes the level that it sets, if it sets one.
    prove fits(
      total_of(
        below.cost(after_booster(booster, Span { low: input.low, spread }).low, leaving),
        booster.cost,
      )
    )
    boosted = match booster.effect {
      :adds(gain) => below.through(leaving, input, gain, booster.cost)
      :sets(level) => Frontier.flat(input, total(below.cost_at(level, leaving), booster.cost))
    }

    prove every level: Int {
      boosted.cost(level)
        == if is_within(level, lows) {
          booster_cost(network, catalog, at, Span { low: level, spread }, booster)
        } else {
          none
        }
    }

    // Only a cheaper booster replaces the choice, so a tie stays with the earlier one.
    choices.prefer(count, best.take_cheaper(boosted), spread)
  }

  best
}
