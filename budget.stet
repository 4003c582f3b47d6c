// The proof that costs can't overflow. Each site has a budget that would buy the dearest model. No
// branch costs more than its sites' budgets, and `place` has checked that an Int holds them all.
// None of this is ever run.

import ./bounds { costs_fit }
import ./network { Booster, Network, Node }
import ./optimum { branch_cost, children_cost, site_cost }
import ./rules { Span, after_booster, after_fitted, after_link }

pub spec fn dearest(catalog: [Booster]) -> Int {
  claim every booster in catalog { booster.cost <= result }
  claim result == 0 or any booster in catalog { booster.cost == result }

  last = catalog.last() else return 0
  max(dearest(catalog[..catalog.size - 1]), last.cost)
}

pub spec fn budget_of(catalog: [Booster], nodes: [Node]) -> Int {
  nodes.sum(node => budget_at(catalog, node))
}

pub spec fn budget_at(catalog: [Booster], node: Node) -> Int {
  claim result >= 0

  if node.is_site { dearest(catalog) } else { 0 }
}

// The budget for the branches of the node's children, from position `first` on.
pub spec fn budget_below(network: Network, catalog: [Booster], at: Int, first: Int) -> Int {
  decreases max(network.nodes.size - first, 0)
  claim result >= 0

  node = network.nodes.get(first) else return 0
  later = budget_below(network, catalog, at, first + 1)
  if node.parent != at { return later }
  later + budget_at(catalog, node) + budget_below(network, catalog, first, first + 1)
}

pub proof fn budget_fits(network: Network, catalog: [Booster], count: Int) {
  require costs_fit(network, catalog), 0 <= count <= network.nodes.size
  claim budget_of(catalog, network.nodes[..count]) <= Int.max_value()
  claim budget_of(catalog, network.nodes[count..]) <= Int.max_value()

  budget_is_per_site(catalog, network.nodes)
}

proof fn budget_is_per_site(catalog: [Booster], nodes: [Node]) {
  claim budget_of(catalog, nodes) == dearest(catalog) * nodes.count(node => node.is_site)
}

// An Int holds the cost of any of a node's children, along with a booster at the node.
pub proof fn children_cost_fits(
  network: Network,
  catalog: [Booster],
  at: Int,
  span: Span,
  first: Int,
) {
  require costs_fit(network, catalog), 0 <= at < first <= network.nodes.size
  claim if children_cost(network, catalog, at, span, first) is some(cost) {
    0 <= cost and cost + budget_at(catalog, network.nodes[at]) <= Int.max_value()
  }

  children_are_in_budget(network, catalog, at, span, first)
  cut_has_budget(network, catalog, first)
  cut_includes(network, catalog, first, first, at)
  budget_fits(network, catalog, at)
}

// A child's branch costs no more than it adds to its parent's budget, and an Int holds that budget.
pub proof fn child_is_in_budget(network: Network, catalog: [Booster], at: Int, span: Span) {
  require costs_fit(network, catalog), 0 < at < network.nodes.size

  spec parent = network.nodes[at].parent
  spec cost = branch_cost(network, catalog, at, span) else 0
  claim cost >= 0
  claim budget_below(network, catalog, parent, at + 1) + cost
    <= budget_below(network, catalog, parent, at)
    <= Int.max_value()

  site_is_in_budget(
    network,
    catalog,
    at,
    span,
    if network.nodes[at].is_site { catalog.size } else { 0 },
  )
  cut_has_budget(network, catalog, at)
  cut_includes(network, catalog, at, at, parent)
  budget_fits(network, catalog, at)
}

proof fn children_are_in_budget(
  network: Network,
  catalog: [Booster],
  at: Int,
  span: Span,
  first: Int,
) {
  require 0 <= first <= network.nodes.size
  decreases (network.nodes.size - first, 1, 0)
  claim if children_cost(network, catalog, at, span, first) is some(cost) {
    0 <= cost <= budget_below(network, catalog, at, first)
  }

  if network.nodes.get(first) is some(node) {
    children_are_in_budget(network, catalog, at, span, first + 1)
    site_is_in_budget(
      network,
      catalog,
      first,
      after_link(node, span),
      if node.is_site { catalog.size } else { 0 },
    )
  }
}

proof fn site_is_in_budget(network: Network, catalog: [Booster], at: Int, span: Span, count: Int) {
  require 0 <= at < network.nodes.size, 0 <= count <= catalog.size
  require count == 0 or network.nodes[at].is_site
  decreases (network.nodes.size - at, 0, count)
  claim if site_cost(network, catalog, at, span, count) is some(cost) {
    0 <= cost <= budget_at(catalog, network.nodes[at]) + budget_below(network, catalog, at, at + 1)
  }

  if count == 0 {
    children_are_in_budget(network, catalog, at, after_fitted(network.nodes[at], span), at + 1)
  } else {
    site_is_in_budget(network, catalog, at, span, count - 1)

    // The last of these models costs no more than the site's budget, and leaves the children
    // theirs.
    children_are_in_budget(network, catalog, at, after_booster(catalog[count - 1], span), at + 1)
  }
}

// The budget for the branches that start at position `first` or later, and hang from one of the
// first `count` nodes.
spec fn cut_budget(network: Network, catalog: [Booster], count: Int, first: Int) -> Int {
  decreases max(count, 0)
  claim result >= 0

  if count <= 0 { return 0 }
  cut_budget(network, catalog, count - 1, first) + budget_below(network, catalog, count - 1, first)
}

// Cut the list of nodes before `at`. Each node after the cut is in just one of those branches.
proof fn cut_has_budget(network: Network, catalog: [Booster], at: Int) {
  require 0 < at <= network.nodes.size
  decreases network.nodes.size - at
  claim cut_budget(network, catalog, at, at) == budget_of(catalog, network.nodes[at..])

  if at < network.nodes.size {
    cut_has_budget(network, catalog, at + 1)
    cut_gains_a_budget(network, catalog, at, at)
  }
}

proof fn cut_gains_a_budget(network: Network, catalog: [Booster], count: Int, first: Int) {
  require 0 < first < network.nodes.size, 0 <= count
  decreases count

  spec node = network.nodes[first]
  spec branch = budget_at(catalog, node) + budget_below(network, catalog, first, first + 1)
  claim cut_budget(network, catalog, count, first)
    == cut_budget(network, catalog, count, first + 1) + if node.parent < count { branch } else { 0 }

  if count > 0 { cut_gains_a_budget(network, catalog, count - 1, first) }
}

proof fn cut_includes(network: Network, catalog: [Booster], count: Int, first: Int, at: Int) {
  require 0 <= at < count
  claim budget_below(network, catalog, at, first) <= cut_budget(network, catalog, count, first)
}
