// The recurrence that upward.stet works out, for one span at a time, and the proof that it gives
// the lowest cost of any placement. A cost is none where nothing works. None of this is ever run.

import ./frontier { is_cheaper, least_of, total_of }
import ./network { Booster, Network, Node }
import ./rules {
  Span, after_booster, after_fitted, after_link, choice_at, cost_of, is_allowed, is_in_branch,
  is_satisfied, is_setting, is_valid, lies_in, passed_on, price_of, rank_of, serves_branch, single,
  source_span, span_after, span_at,
}

// What lies behind a fitted booster that sets the level costs the same under any choices above it.
// So from there up, it counts as free if it can be served.
pub spec fn carried(node: Node, cost: Int?) -> Int? {
  if is_setting(node) and cost is not none { 0 } else { cost }
}

// The total of what's left out in that way, at the nodes from position `first` on.
pub spec fn set_aside(network: Network, catalog: [Booster], first: Int) -> Int {
  decreases max(network.nodes.size - first, 0)

  node = network.nodes.get(first) else return 0
  behind = children_cost(network, catalog, first, after_fitted(node, single(0)), first + 1) else 0
  set_aside(network, catalog, first + 1) + if is_setting(node) { behind } else { 0 }
}

// The cost of a node and everything below it, when this span arrives there.
pub spec fn branch_cost(network: Network, catalog: [Booster], at: Int, span: Span) -> Int? {
  decreases (max(network.nodes.size - at, 0), 2, 0)

  node = network.nodes.get(at) else return none
  if not is_satisfied(node, span) { return none }
  site_cost(network, catalog, at, span, if node.is_site { catalog.size } else { 0 })
}

// The same, whatever the node needs, if it can have any of the catalog's first `count` boosters.
pub spec fn site_cost(
  network: Network,
  catalog: [Booster],
  at: Int,
  span: Span,
  count: Int,
) -> Int? {
  decreases (max(network.nodes.size - at, 0), 1, max(count, 0))

  node = network.nodes.get(at) else return none
  if not 0 < count <= catalog.size {
    return carried(node, children_cost(network, catalog, at, after_fitted(node, span), at + 1))
  }

  least_of(
    site_cost(network, catalog, at, span, count - 1),
    booster_cost(network, catalog, at, span, catalog[count - 1]),
  )
}

// The same, with this booster at the node.
pub spec fn booster_cost(
  network: Network,
  catalog: [Booster],
  at: Int,
  span: Span,
  booster: Booster,
) -> Int? {
  decreases (max(network.nodes.size - at, 0), 0, 0)

  if not (0 <= at < network.nodes.size and lies_in(span, booster.input)) { return none }
  total_of(children_cost(network, catalog, at, after_booster(booster, span), at + 1), booster.cost)
}

// The cost of the node's children from position `first` on, when this span leaves it.
pub spec fn children_cost(
  network: Network,
  catalog: [Booster],
  at: Int,
  span: Span,
  first: Int,
) -> Int? {
  decreases (max(network.nodes.size - first, 0), 3, 0)

  node = network.nodes.get(first) else return 0
  later = children_cost(network, catalog, at, span, first + 1)
  if node.parent != at { return later }
  total_of(later, branch_cost(network, catalog, first, after_link(node, span)))
}

// The cost of a node and everything below it, once this choice is made there.
pub spec fn choice_cost(
  network: Network,
  catalog: [Booster],
  at: Int,
  span: Span,
  choice: Size?,
) -> Int? {
  node = network.nodes.get(at) else return none
  below = children_cost(network, catalog, at, passed_on(node, catalog, choice, span), at + 1)
  total_of(carried(node, below), price_of(catalog, choice))
}

// The choice that site_cost comes from. Only a cheaper booster replaces an earlier choice.
pub spec fn site_choice(
  network: Network,
  catalog: [Booster],
  at: Int,
  span: Span,
  count: Int,
) -> Size? {
  decreases max(count, 0)

  if not 0 < count <= catalog.size { return none }
  cost = booster_cost(network, catalog, at, span, catalog[count - 1])
  if is_cheaper(cost, site_cost(network, catalog, at, span, count - 1)) {
    Size.of(count - 1)
  } else {
    site_choice(network, catalog, at, span, count - 1)
  }
}

// At every node from `first` on, the placement makes a choice that the recurrence's cost came from.
pub spec fn follows_optimum(
  network: Network,
  catalog: [Booster],
  placement: [Size?],
  first: Int,
) -> Bool {
  every at in first..network.nodes.size {
    span = span_at(network, catalog, placement, at)
    choice_cost(network, catalog, at, span, choice_at(placement, at))
      == branch_cost(network, catalog, at, span)
  }
}

// No other choice that costs as little comes before this one.
pub spec fn is_first_choice(
  network: Network,
  catalog: [Booster],
  at: Int,
  span: Span,
  choice: Size?,
) -> Bool {
  node = network.nodes.get(at) else return false
  every other: Size? {
    if is_allowed(node, catalog, other, span) and rank_of(other) < rank_of(choice) {
      choice_cost(network, catalog, at, span, other)
        != choice_cost(network, catalog, at, span, choice)
    }
  }
}

pub spec fn makes_first_choices(network: Network, catalog: [Booster], placement: [Size?]) -> Bool {
  every at in 0..network.nodes.size {
    span = span_at(network, catalog, placement, at)
    is_first_choice(network, catalog, at, span, choice_at(placement, at))
  }
}

// Of the choices that cost what the recurrence says, site_choice is the first.
pub proof fn site_choice_is_first(
  network: Network,
  catalog: [Booster],
  at: Int,
  span: Span,
  count: Size,
) {
  require 0 <= at < network.nodes.size, count <= catalog.size
  require count == 0 or network.nodes[at].is_site
  decreases count

  spec choice = site_choice(network, catalog, at, span, count)
  claim is_allowed(network.nodes[at], catalog, choice, span)
  claim choice_cost(network, catalog, at, span, choice)
    == site_cost(network, catalog, at, span, count)
  claim is_first_choice(network, catalog, at, span, choice)

  if count > 0 {
    site_choice_is_first(network, catalog, at, span, count - 1)
    prove every other: Size? {
      if rank_of(other) < count
          and is_allowed(network.nodes[at], catalog, other, span)
          and choice_cost(network, catalog, at, span, other) is some(cost) {
        site_cost(network, catalog, at, span, count - 1) is some(lowest) and lowest <= cost
      }
    } by {
      site_cost_is_lowest(network, catalog, at, span, other, count - 1)
    }
  }
}

// No valid placement costs less than the recurrence says, and just those that follow it cost that.
pub proof fn optimum_is_lowest(network: Network, catalog: [Booster], placement: [Size?]) {
  require is_valid(network, catalog, placement)

  spec spent = cost_of(catalog, placement) - set_aside(network, catalog, 0)
  claim branch_cost(network, catalog, 0, source_span(network)) is some(lowest)
    and lowest <= spent
    and follows_optimum(network, catalog, placement, 0) == (lowest == spent)

  cut_is_lowest(network, catalog, placement, 1)
  no_choice_is_cheaper(network, catalog, 0, source_span(network), placement[0])
}

// The cost of the branches that start at position `first` or later, and hang from one of the first
// `count` nodes, at the levels that the placement gives them.
spec fn cut_cost(
  network: Network,
  catalog: [Booster],
  placement: [Size?],
  count: Int,
  first: Int,
) -> Int? {
  decreases max(count, 0)

  if count <= 0 { return 0 }
  at = count - 1
  leaving = span_after(network, catalog, placement, at)
  total_of(
    cut_cost(network, catalog, placement, at, first),
    children_cost(network, catalog, at, leaving, first),
  )
}

// Cut the list of nodes before `at`. The nodes after the cut make up whole branches, and the
// placement spends at least their cost on them. This moves the cut back one node at a time.
proof fn cut_is_lowest(network: Network, catalog: [Booster], placement: [Size?], at: Int) {
  require is_valid(network, catalog, placement), 0 < at <= network.nodes.size
  decreases network.nodes.size - at

  spec spent = cost_of(catalog, placement[at..]) - set_aside(network, catalog, at)
  claim cut_cost(network, catalog, placement, at, at) is some(lowest)
    and lowest <= spent
    and follows_optimum(network, catalog, placement, at) == (lowest == spent)

  if at == network.nodes.size {
    last_cut_is_free(network, catalog, placement, at)
  } else {
    cut_is_lowest(network, catalog, placement, at + 1)
    cut_gains_a_branch(network, catalog, placement, at, at)
    no_choice_is_cheaper(
      network,
      catalog,
      at,
      span_at(network, catalog, placement, at),
      placement[at],
    )
  }
}

proof fn last_cut_is_free(network: Network, catalog: [Booster], placement: [Size?], count: Int) {
  claim cut_cost(network, catalog, placement, count, network.nodes.size) == 0
}

proof fn cut_gains_a_branch(
  network: Network,
  catalog: [Booster],
  placement: [Size?],
  count: Int,
  first: Int,
) {
  require 0 < first < network.nodes.size, 0 <= count
  decreases count

  spec later = cut_cost(network, catalog, placement, count, first + 1)
  spec branch = branch_cost(network, catalog, first, span_at(network, catalog, placement, first))
  claim cut_cost(network, catalog, placement, count, first)
    == if network.nodes[first].parent < count { total_of(later, branch) } else { later }

  if count > 0 {
    cut_gains_a_branch(network, catalog, placement, count - 1, first)
  }
}

proof fn no_choice_is_cheaper(
  network: Network,
  catalog: [Booster],
  at: Int,
  span: Span,
  choice: Size?,
) {
  require 0 <= at < network.nodes.size
  require is_satisfied(network.nodes[at], span),
    is_allowed(network.nodes[at], catalog, choice, span)
  claim if choice_cost(network, catalog, at, span, choice) is some(cost) {
    branch_cost(network, catalog, at, span) is some(lowest) and lowest <= cost
  }

  site_cost_is_lowest(
    network,
    catalog,
    at,
    span,
    choice,
    if network.nodes[at].is_site { catalog.size } else { 0 },
  )
}

proof fn site_cost_is_lowest(
  network: Network,
  catalog: [Booster],
  at: Int,
  span: Span,
  choice: Size?,
  count: Int,
) {
  require 0 <= at < network.nodes.size, 0 <= count <= catalog.size
  require count == 0 or network.nodes[at].is_site
  require if choice is some(chosen) { chosen < count and lies_in(span, catalog[chosen].input) }
  decreases count
  claim if choice_cost(network, catalog, at, span, choice) is some(cost) {
    site_cost(network, catalog, at, span, count) is some(lowest) and lowest <= cost
  }

  if count > 0 and not (choice is some(chosen) and chosen == count - 1) {
    site_cost_is_lowest(network, catalog, at, span, choice, count - 1)
  }
}

// If a placement serves a branch, the recurrence has a cost for each node in it.
pub proof fn served_branch_has_a_cost(
  network: Network,
  catalog: [Booster],
  placement: [Size?],
  top: Int,
  at: Int,
) {
  require 0 <= at < network.nodes.size
  require serves_branch(network, catalog, placement, top), is_in_branch(network, at, top)
  decreases (network.nodes.size - at, 0)

  spec span = span_at(network, catalog, placement, at)
  claim branch_cost(network, catalog, at, span) is not none

  served_children_have_a_cost(network, catalog, placement, top, at, at + 1)
  no_choice_is_cheaper(network, catalog, at, span, placement[at])
}

proof fn served_children_have_a_cost(
  network: Network,
  catalog: [Booster],
  placement: [Size?],
  top: Int,
  at: Int,
  first: Int,
) {
  require 0 <= at < first <= network.nodes.size
  require serves_branch(network, catalog, placement, top), is_in_branch(network, at, top)
  decreases (network.nodes.size - first, 1)

  spec leaving = span_after(network, catalog, placement, at)
  claim children_cost(network, catalog, at, leaving, first) is not none

  if first < network.nodes.size {
    served_children_have_a_cost(network, catalog, placement, top, at, first + 1)
    if network.nodes[first].parent == at {
      served_branch_has_a_cost(network, catalog, placement, top, first)
    }
  }
}

// If a node's children can be served together, then each of them can.
pub proof fn child_has_a_cost(
  network: Network,
  catalog: [Booster],
  child: Int,
  span: Span,
  first: Int,
) {
  require 0 <= first <= child < network.nodes.size
  require children_cost(network, catalog, network.nodes[child].parent, span, first) is not none
  decreases child - first
  claim branch_cost(network, catalog, child, after_link(network.nodes[child], span)) is not none

  if first < child { child_has_a_cost(network, catalog, child, span, first + 1) }
}
