// Carries the frontiers up from the leaves to the source. The terms that its claims use, and the
// lemmas, are in upward_proofs.stet.

part upward_proofs

import ./arrivals { served_is_fed }
import ./bounds { costs_fit }
import ./budget { budget_below, child_is_in_budget, children_cost_fits }
import ./choices { Choices }
import ./frontier { Frontier, total, total_of }
import ./frontier_stack { FrontierStack }
import ./layers { Layers, bare_cost }
import ./network { Booster, Network, Node, Range }
import ./optimum {
  booster_cost, branch_cost, children_cost, served_branch_has_a_cost, site_choice,
  site_choice_is_first, site_cost,
}
import ./passage { Passage }
import ./plan { is_servable }
import ./reach {
  Reach, Spread, covers_booster, fits, is_bounded, is_reach, is_reach_at, max_level,
  span_is_in_reach,
}
import ./rules {
  Span, after_booster, after_link, before_link, is_satisfied, lies_in, serves_branch, source_span,
}
import ./spreads {
  Spreads, are_spreads, covers_choices, has_spread, is_boostable, is_covered, is_expected,
  is_listing, spread_is_covered,
}
import ./tally { Tally, weight_of }

// What every step of the way up works from.
type Problem { network: read Network, catalog: [Booster], reaches: [Reach], spreads: [Spreads] }
  claim is_reach(@network, @catalog, @reaches) and costs_fit(@network, @catalog)
  claim are_spreads(@network, @catalog, @reaches, @spreads)

// The cost of a node and everything below it, by the span that leaves its parent, and the choices
// at that node which give those costs.
data Branch { costs: Layers, choices: Choices }

// Returns each node's best choice of booster, by the span that arrives there, or none if no
// placement serves the whole network.
pub fn carry_up(
  network: Network,
  catalog: [Booster],
  reaches: [Reach],
  spreads: [Spreads],
) -> List<Choices>? {
  proved require is_reach(network, catalog, reaches) and costs_fit(network, catalog)
  proved require are_spreads(network, catalog, reaches, spreads)
  claim never panics
  claim if result is some(choices) {
    is_solved(network, catalog, reaches, spreads, choices)
  } else {
    not is_servable(network, catalog, 0)
  }

  problem = Problem { network, catalog, reaches, spreads }

  // For each node still to come, the cost of its children so far, by the span that leaves it.
  var below = reaches.map(_ => Tally.empty())
  var choices = reaches.map(_ => Choices.empty())

  // A node comes after its parent, so this meets all of its children before it.
  for at in reverse 1..reaches.size {
    invariant below.size == at
      and every other in 0..at { problem.is_tally(other, at, below[other]) }
    invariant choices.size == reaches.size and problem.have_choices(at, choices)

    tally = below.pop() else panic("there's a tally for each node still to come")
    Branch { costs, choices: chosen } = take problem.solve_link(at, problem.passage_at(at, tally))
    proof served_has_a_cost(problem, at, costs)
    if costs.serves_nothing() { return none }

    parent = network.nodes[at].parent
    proof branch_fits_in_tally(problem, at, costs, below[parent])
    below[parent].add(costs)
    choices[at] = chosen
  }

  choices[0] = try problem.solve_source(problem.passage_at(0, below[0]))
  choices
}

// Adds up the node's children, and takes their cost back through any booster that's fitted there.
fn Problem.passage_at(self, at: Size, tally: Tally) -> Passage {
  proved require at < @reaches.size and @is_tally(at, at + 1, tally)
  claim never panics
  claim @is_passage(at, result)

  below = tally.total(@reaches[at].leaving)
  prove @is_below(at, below)
  Passage.of(@network.nodes[at], @reaches[at], below)
}

// Returns the source's choices, or none if the network can't be served with what it supplies.
fn Problem.solve_source(self, passage: Passage) -> Choices? {
  proved require @is_passage(0, passage)
  claim never panics
  claim if result is some(choices) {
    has_choices(@network, @catalog, @reaches, @spreads, 0, choices)
      and branch_cost(@network, @catalog, 0, source_span(@network)) is not none
  } else {
    not is_servable(@network, @catalog, 0)
  }

  proof served_source_has_a_cost(@network, @catalog)
  var choices = Choices.empty()
  costs = @solve_node(0, Spread(@reaches[0].arriving.width()), passage, edit choices)
  if costs.cost_at(@network.source_level) is none { none } else { choices }
}

// Solves a node for each spread that its parent could send, and takes the costs back along the
// link.
fn Problem.solve_link(self, at: Size, passage: Passage) -> Branch {
  proved require 0 < at < @reaches.size and @is_passage(at, passage)
  claim never panics
  claim @is_linked(at, @spreads[@network.nodes[at].parent], result.costs)
  claim has_choices(@network, @catalog, @reaches, @spreads, at, result.choices)

  node = @network.nodes[at]
  listed = @spreads[node.parent].value
  proof link_is_in_reach(self, at)
  bare = bare_before(node, passage.bare())
  var choices = Choices.empty()

  // A branch needs no layers if it has no sites, or they're all behind a level that's set.
  if passage.below.is_bare() and not node.is_site {
    return Branch { costs: Layers.free(bare), choices }
  }

  // No model in the catalog works with a spread that isn't listed, so those are left to `bare`.
  var costs = Layers.free(bare, listed.size)
  proof wide_spans_buy_nothing(self, at)
  for done, sent in listed {
    invariant done == listed.size or costs.is_below(listed[done])
    invariant @is_linked(at, listed[..done], costs) and @has_chosen(at, listed[..done], choices)

    spread = Spread.of(sent + (node.highest_loss - node.loss)) else continue
    arriving = @solve_node(at, spread, passage, edit choices)
    costs.add(sent, arriving.moved(@reaches[node.parent].leaving, -node.highest_loss))
  }

  Branch { costs, choices }
}

// The levels that may leave a node's parent, given those that may arrive at the node itself.
fn bare_before(node: Node, arriving: Range?) -> Range? {
  proved require fits(node.highest_loss - node.loss)
  proved require if arriving is some(levels) {
    is_bounded(levels)
      and -max_level <= levels.low + node.highest_loss
      and levels.high + node.loss <= max_level
  }

  claim never panics
  claim is_bounded(result)
  claim every level: Int, spread: Spread {
    span = after_link(node, Span { low: level, spread })
    bare_cost(result, level, spread) == bare_cost(arriving, span.low, span.spread)
  }

  lows = try arriving?.lows_for(node.highest_loss - node.loss)
  Range { low: lows.low + node.highest_loss, high: lows.high + node.highest_loss }
}

// Returns the cost of a node and everything below it, by the lowest level that arrives there with
// this spread, and adds the boosters that it takes to get that cost to its choices.
fn Problem.solve_node(
  self,
  at: Size,
  spread: Spread,
  passage: Passage,
  edit choices: Choices,
) -> FrontierStack {
  proved require at < @reaches.size and @is_passage(at, passage) and @expects(at, spread)
  proved require every level: Int { choices.choice(level, spread) is none }
  claim never panics
  claim @is_best_of(@models_at(at), at, spread, passage, result, choices)
  claim every level: Int, other: Spread {
    other == spread or choices.choice(level, other) == (old choices).choice(level, other)
  }

  var best = passage.frontier(spread)
  best.tidy(@catalog)
  if not @network.nodes[at].is_site or passage.lows_for(spread) is none { return best }
  best.focus(@catalog)
  for model, booster in @catalog {
    invariant @is_best_of(model, at, spread, passage, best, choices)
    invariant every other in @catalog {
      every level in other.input.low..=other.input.high { best.is_on_top(level) }
    }

    // Only a cheaper booster replaces the choice, so a tie stays with the earlier one.
    boosted = @costs_with(booster, at, spread, passage) else continue
    choices.prefer(model, best.take_cheaper(boosted), spread)
  }

  best
}

// The cost of a site and everything below it if it has this booster, by the lowest level that
// arrives there with this spread. Returns none if the booster works at none of those.
fn Problem.costs_with(
  self,
  booster: Booster,
  at: Size,
  spread: Spread,
  passage: Passage,
) -> Frontier? {
  proved require at < @reaches.size and @is_passage(at, passage) and @expects(at, spread)
  proved require @network.nodes[at].is_site and @catalog.has(booster)
  claim never panics
  claim every level: Int {
    span = Span { low: level, spread }
    cost = if result is some(frontier) { frontier.cost(level) } else { none }
    cost
      == if passage.accepts(span) {
        booster_cost(@network, @catalog, at, span, booster)
      } else {
        none
      }
  }

  lows = try passage.accepted?.overlap(booster.input)?.lows_for(spread)
  proof outputs_are_priced(self, at, booster, lows, spread, passage)
  leaving = Spread(booster.output_spread(spread))
  match booster.effect {
    :adds(gain) => passage.below.through(leaving, lows, gain, booster.cost)
    :sets(level) => Frontier.flat(lows, total(passage.below.cost_at(level, leaving), booster.cost))
  }
}
