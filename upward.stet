// Carries the frontiers up from the leaves to the source.

import ./bounds { costs_fit }
import ./budget { budget_below }
import ./choices { Choices }
import ./frontier { Frontier, total }
import ./layers { Layers }
import ./network { Booster, Network, Node, Range }
import ./optimum { branch_cost, children_cost, site_choice }
import ./plan { is_servable }
import ./reach { Reach, Spread, is_reach }
import ./rules { Span, is_satisfied, lies_in, source_span }
import ./spreads { Spreads, are_spreads, is_covered, is_expected }
import ./tally { Tally }

// The layers have the cost of the node's children from position `first` on, for each span that
// could leave it.
spec fn has_children(
  network: Network,
  catalog: [Booster],
  at: Int,
  first: Int,
  levels: Range,
  listed: [Spread],
  tally: Tally,
) -> Bool {
  every level: Int, spread: Spread {
    span = Span { low: level, spread }
    tally.weight(level, spread) <= budget_below(network, catalog, at, first)
      and (not (lies_in(span, levels) and is_covered(catalog, listed, spread))
        or tally.cost(level, spread) == children_cost(network, catalog, at, span, first))
  }
}

// For this span, the choice is the one that the node's cost comes from.
pub spec fn has_choice(
  network: Network,
  catalog: [Booster],
  at: Int,
  span: Span,
  choices: Choices,
) -> Bool {
  node = network.nodes.get(at) else return false
  not is_satisfied(node, span)
    or choices.choice(span.low, span.spread)
      == site_choice(network, catalog, at, span, if node.is_site { catalog.size } else { 0 })
}

// Every node has its choices, and the whole network can be served.
pub spec fn is_solved(
  network: Network,
  catalog: [Booster],
  reaches: [Reach],
  spreads: [Spreads],
  choices: [Choices],
) -> Bool {
  is_reach(network, catalog, reaches)
    and are_spreads(network, catalog, reaches, spreads)
    and choices.size == reaches.size
    and branch_cost(network, catalog, 0, source_span(network)) is not none
    and every at in 0..choices.size {
      every span: Span {
        if is_expected(network, catalog, reaches, spreads, at, span) {
          has_choice(network, catalog, at, span, choices[at])
        }
      }
    }
}

// Returns each node's best choice of booster, by the span that arrives there, or none if no
// placement serves the whole network.
pub fn carry_up(
  network: Network,
  catalog: [Booster],
  reaches: [Reach],
  spreads: [Spreads],
) -> List<Choices>? {
  proved require is_reach(network, catalog, reaches)
    and are_spreads(network, catalog, reaches, spreads)
  proved require costs_fit(network, catalog)
  claim never panics
  claim if result is some(choices) {
    is_solved(network, catalog, reaches, spreads, choices)
  } else {
    not is_servable(network, catalog, 0)
  }

  // For each node still to come, the cost of its children so far, by the span that leaves it.
  var below = reaches.map(_ => Tally.empty())
  var choices = reaches.map(_ => Choices.empty())

  // A node comes after its parent, so this meets all of its children before it.
  for at, node in reverse network.nodes {
    tally = below.pop() else panic("there's a tally for each node still to come")
    children = tally.total(reaches[at].leaving)
    if at == 0 {
      spread = Spread(network.highest_source_level - network.source_level)
      branch = solve_node(network, catalog, at, reaches[at], spread, children, edit choices[at])
      if branch.serves_nothing() { return none }
    } else {
      linked =
        solve_link(network, catalog, reaches, spreads[node.parent], at, children, edit choices[at])
      if linked.serves_nothing() { return none }
      below[node.parent].add(linked)
    }
  }

  choices
}

// Returns the cost of a node and everything below it, by the span that leaves its parent.
fn solve_link(
  network: Network,
  catalog: [Booster],
  reaches: [Reach],
  listed: [Spread],
  at: Size,
  below: Layers,
  edit choices: Choices,
) -> Layers {
  node = network.nodes[at]
  levels = reaches[node.parent].leaving
  bare = bare_before(node, reaches[at], below.bare)

  // A branch with no sites needs no layers.
  if below.is_bare() and not node.is_site { return Layers.free(bare) }

  var linked = Layers.free(bare, listed.size)
  for sent in listed {
    spread = Spread.of(sent + (node.highest_loss - node.loss)) else break
    branch = solve_node(network, catalog, at, reaches[at], spread, below, edit choices)
    linked.add(sent, branch.through(levels, -node.highest_loss, 0))
  }

  linked
}

// The levels that may leave a node's parent if its branch has no boosters, given those that may
// leave the node itself.
fn bare_before(node: Node, reach: Reach, leaving: Range?) -> Range? {
  accepted = try reach.arriving.overlap(node.needs else reach.arriving)
  arriving = try accepted.overlap(try leaving)
  lows = try arriving.lows_for(node.highest_loss - node.loss)
  Range { low: lows.low + node.highest_loss, high: lows.high + node.highest_loss }
}

// Returns the cost of a node and everything below it, by the lowest level that arrives there with
// this spread, and adds the boosters that it takes to get that cost to its choices.
fn solve_node(
  network: Network,
  catalog: [Booster],
  at: Size,
  reach: Reach,
  spread: Spread,
  below: Layers,
  edit choices: Choices,
) -> Frontier {
  node = network.nodes[at]
  accepted = reach.arriving.overlap(node.needs else reach.arriving) else return Frontier.empty()
  lows = accepted.lows_for(spread) else return Frontier.empty()

  var best = below.through(spread, lows, 0, 0)
  if not node.is_site { return best }
  for count, booster in catalog {
    input = accepted.overlap(booster.input)?.lows_for(spread) else continue
    leaving = Spread(booster.output_spread(spread))
    boosted = match booster.effect {
      :adds(gain) => below.through(leaving, input, gain, booster.cost)
      :sets(level) => Frontier.flat(input, total(below.cost_at(level, leaving), booster.cost))
    }

    // Only a cheaper booster replaces the choice, so a tie stays with the earlier one.
    wins = boosted.undercuts(best)
    if wins.is_empty() { continue }
    choices.prefer(count, wins, spread)
    best = best.or_cheaper(boosted)
  }

  best
}
