// The proof that the recurrence in optimum.stet has a cost just where a branch can be served. None
// of this is ever run.

import ./network { Booster, Network }
import ./optimum { booster_cost, branch_cost, children_cost, site_cost }
import ./rules { Span, after_booster, after_fitted, after_link, can_feed, can_serve }

pub proof fn servable_has_a_cost(network: Network, catalog: [Booster], at: Int, span: Span) {
  require 0 <= at < network.nodes.size
  decreases (network.nodes.size - at, 1)
  claim can_serve(network, catalog, at, span)
    == (branch_cost(network, catalog, at, span) is not none)

  site_has_a_cost(
    network,
    catalog,
    at,
    span,
    if network.nodes[at].is_site { catalog.size } else { 0 },
  )
  feedable_has_a_cost(network, catalog, at, after_fitted(network.nodes[at], span))

  // The same goes for the span that each booster would put out.
  prove every booster in catalog {
    can_feed(network, catalog, at, after_booster(booster, span))
      == (children_cost(network, catalog, at, after_booster(booster, span), at + 1) is not none)
  } by {
    // This is the step down to the children, for one booster.
    feedable_has_a_cost(network, catalog, at, after_booster(booster, span))
  }
}

proof fn feedable_has_a_cost(network: Network, catalog: [Booster], at: Int, span: Span) {
  require 0 <= at < network.nodes.size
  decreases (network.nodes.size - at, 0)
  claim can_feed(network, catalog, at, span)
    == (children_cost(network, catalog, at, span, at + 1) is not none)

  children_have_a_cost(network, catalog, at, span, at + 1)
  prove every child in at + 1..network.nodes.size {
    arriving = after_link(network.nodes[child], span)
    can_serve(network, catalog, child, arriving)
      == (branch_cost(network, catalog, child, arriving) is not none)
  } by {
    servable_has_a_cost(network, catalog, child, after_link(network.nodes[child], span))
  }
}

proof fn site_has_a_cost(network: Network, catalog: [Booster], at: Int, span: Span, count: Int) {
  require 0 <= at < network.nodes.size, 0 <= count <= catalog.size
  decreases count

  spec leaving = after_fitted(network.nodes[at], span)
  claim (site_cost(network, catalog, at, span, count) is not none)
    == (children_cost(network, catalog, at, leaving, at + 1) is not none or any model in 0..count {
      booster_cost(network, catalog, at, span, catalog[model]) is not none
    })

  if count > 0 { site_has_a_cost(network, catalog, at, span, count - 1) }
}

proof fn children_have_a_cost(
  network: Network,
  catalog: [Booster],
  at: Int,
  span: Span,
  first: Int,
) {
  require 0 <= first <= network.nodes.size
  decreases network.nodes.size - first
  claim (children_cost(network, catalog, at, span, first) is not none)
    == every child in first..network.nodes.size {
      node = network.nodes[child]
      node.parent != at or branch_cost(network, catalog, child, after_link(node, span)) is not none
    }

  if first < network.nodes.size { children_have_a_cost(network, catalog, at, span, first + 1) }
}
