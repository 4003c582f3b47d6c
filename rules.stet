// What a placement means, in the words of SPEC.md. The claims are stated in these terms, and none
// of this is ever run.
//
// A placement has an item for each node: a position in the catalog, or none for no new booster.
// The fitted boosters belong to the network, so every placement keeps them.

import ./network { Booster, Network, Node, Range }

// All the levels that can be at one point under one placement: from `low` up to `low + spread`.
pub spec data Span { low: Int, spread: Int }

pub spec fn is_within(level: Int, range: Range) -> Bool { range.low <= level <= range.high }

pub spec fn lies_in(span: Span, range: Range) -> Bool {
  range.low <= span.low and span.low + span.spread <= range.high
}

pub spec fn single(level: Int) -> Span { Span { low: level, spread: 0 } }

// How much more than its effect's number a model may add or set.
pub spec fn tolerance_of(booster: Booster) -> Int {
  claim result >= 0

  highest = booster.up_to else return 0
  highest - boosted(booster, 0)
}

// The lowest level that a model can make of this one.
pub spec fn boosted(booster: Booster, level: Int) -> Int {
  match booster.effect {
    :adds(gain) => level + gain
    :sets(output) => output
  }
}

// A model that sets a level forgets the spread that it receives.
pub spec fn after_booster(booster: Booster, span: Span) -> Span {
  kept = if booster.effect is :adds(_) { span.spread } else { 0 }
  Span { low: boosted(booster, span.low), spread: kept + tolerance_of(booster) }
}

pub spec fn after_link(node: Node, span: Span) -> Span {
  Span { low: span.low - node.highest_loss, spread: span.spread + node.highest_loss - node.loss }
}

pub spec fn before_link(node: Node, span: Span) -> Span {
  Span { low: span.low + node.highest_loss, spread: span.spread - (node.highest_loss - node.loss) }
}

pub spec fn source_span(network: Network) -> Span {
  Span { low: network.source_level, spread: network.highest_source_level - network.source_level }
}

// The levels that leave a node that has no new booster, given those that arrive.
pub spec fn after_fitted(node: Node, span: Span) -> Span {
  if node.fitted is some(fitted) { after_booster(fitted.value, span) } else { span }
}

// The same for any choice.
pub spec fn passed_on(node: Node, catalog: [Booster], choice: Size?, span: Span) -> Span {
  if choice is some(at) and at < catalog.size {
    after_booster(catalog[at], span)
  } else {
    after_fitted(node, span)
  }
}

// The node's fitted booster sets the level.
pub spec fn is_setting(node: Node) -> Bool {
  node.fitted is some(fitted) and fitted.effect is :sets(_)
}

pub spec fn price_of(catalog: [Booster], choice: Size?) -> Int {
  if choice is some(at) and at < catalog.size { catalog[at].cost } else { 0 }
}

// A new booster is from the catalog, stands at a permitted site and only receives levels that it
// works at. A node that has a fitted one is never such a site.
pub spec fn is_allowed(node: Node, catalog: [Booster], choice: Size?, span: Span) -> Bool {
  at = choice else return true
  node.is_site and at < catalog.size and lies_in(span, catalog[at].input)
}

// Any booster that's fitted at the node only receives levels that it works at.
pub spec fn fitted_works(node: Node, span: Span) -> Bool {
  fitted = node.fitted else return true
  lies_in(span, fitted.input)
}

// The node gets what it needs, and so does any booster that's fitted there.
pub spec fn is_satisfied(node: Node, span: Span) -> Bool {
  fitted_works(node, span) and if node.needs is some(needs) { lies_in(span, needs) } else { true }
}

// Neither the source's level, nor any loss, nor any model's amount has more than one value.
pub spec fn is_steady(network: Network, catalog: [Booster]) -> Bool {
  network.source_level == network.highest_source_level
    and (every node in network.nodes { node.loss == node.highest_loss })
    and (every node in network.nodes {
      if node.fitted is some(fitted) { tolerance_of(fitted.value) == 0 }
    })
    and (every booster in catalog { tolerance_of(booster) == 0 })
}

// Far larger than any real network, and still small enough that no level is too large.
pub spec fn has_modest_levels(network: Network, catalog: [Booster]) -> Bool {
  network.nodes.size <= 100_000_000
    and is_modest(network.source_level)
    and is_modest(network.highest_source_level)
    and (every node in network.nodes { is_modest(node.loss) and is_modest(node.highest_loss) })
    and (every node in network.nodes {
      if node.fitted is some(fitted) { has_modest_amounts(fitted.value) }
    })
    and (every booster in catalog { has_modest_amounts(booster) })
}

pub spec fn has_modest_amounts(booster: Booster) -> Bool {
  is_modest(boosted(booster, 0)) and is_modest(boosted(booster, 0) + tolerance_of(booster))
}

pub spec fn has_modest_costs(catalog: [Booster]) -> Bool {
  every booster in catalog { booster.cost <= 10_000_000_000 }
}

pub spec fn is_modest(number: Int) -> Bool { -1_000_000_000 <= number <= 1_000_000_000 }

pub spec fn choice_at(placement: [Size?], at: Int) -> Size? {
  if 0 <= at < placement.size { placement[at] } else { none }
}

// The levels that arrive at a node, worked out from the source.
pub spec fn span_at(network: Network, catalog: [Booster], placement: [Size?], at: Int) -> Span {
  decreases max(at, 0)
  claim result.spread >= 0

  if not 0 < at < network.nodes.size { return source_span(network) }
  node = network.nodes[at]
  upstream = span_at(network, catalog, placement, node.parent)
  parent = network.nodes[node.parent]
  after_link(node, passed_on(parent, catalog, choice_at(placement, node.parent), upstream))
}

// The levels that leave it.
pub spec fn span_after(network: Network, catalog: [Booster], placement: [Size?], at: Int) -> Span {
  span = span_at(network, catalog, placement, at)
  node = network.nodes.get(at) else return span
  passed_on(node, catalog, choice_at(placement, at), span)
}

pub spec fn cost_of(catalog: [Booster], placement: [Size?]) -> Int {
  placement.sum(choice => price_of(catalog, choice))
}

// Every new booster is allowed where it stands, whatever the endpoints get.
pub spec fn is_legal(network: Network, catalog: [Booster], placement: [Size?]) -> Bool {
  placement.size == network.nodes.size and every at, node in network.nodes {
    is_allowed(node, catalog, placement[at], span_at(network, catalog, placement, at))
  }
}

// The placement is legal, and every endpoint and every fitted booster gets what it needs.
pub spec fn is_valid(network: Network, catalog: [Booster], placement: [Size?]) -> Bool {
  is_legal(network, catalog, placement) and every at, node in network.nodes {
    is_satisfied(node, span_at(network, catalog, placement, at))
  }
}

// An empty site comes before any booster, and the boosters are in the catalog's order.
pub spec fn rank_of(choice: Size?) -> Int {
  if choice is some(at) { at + 1 } else { 0 }
}

// Wherever the two placements bring a node the same span, the rival's choice doesn't come first.
pub spec fn wins_ties(
  network: Network,
  catalog: [Booster],
  placement: [Size?],
  rival: [Size?],
) -> Bool {
  every at in 0..network.nodes.size {
    if span_at(network, catalog, placement, at) == span_at(network, catalog, rival, at) {
      rank_of(choice_at(placement, at)) <= rank_of(choice_at(rival, at))
    }
  }
}

// The node is `top`, or is fed through it.
pub spec fn is_in_branch(network: Network, at: Int, top: Int) -> Bool {
  decreases max(at, 0)
  claim if result { top <= at }

  at == top
    or (0 < at < network.nodes.size and is_in_branch(network, network.nodes[at].parent, top))
}

// Every fitted booster on the way from the source to this node works.
pub spec fn is_fed(network: Network, catalog: [Booster], placement: [Size?], at: Int) -> Bool {
  every above in 0..min(at, network.nodes.size) {
    if is_in_branch(network, at, above) {
      fitted_works(network.nodes[above], span_at(network, catalog, placement, above))
    }
  }
}

// Those work, and so does any that's fitted at the node, and every new one. Needs don't count.
pub spec fn keeps_working(
  network: Network,
  catalog: [Booster],
  placement: [Size?],
  at: Int,
) -> Bool {
  node = network.nodes.get(at) else return false
  is_legal(network, catalog, placement)
    and is_fed(network, catalog, placement, at)
    and fitted_works(node, span_at(network, catalog, placement, at))
}

// Like is_valid, but only the endpoints in one branch count, and only the fitted boosters in it or
// on the way to it.
pub spec fn serves_branch(
  network: Network,
  catalog: [Booster],
  placement: [Size?],
  top: Int,
) -> Bool {
  is_legal(network, catalog, placement)
    and is_fed(network, catalog, placement, top)
    and every at, node in network.nodes {
      if is_in_branch(network, at, top) {
        is_satisfied(node, span_at(network, catalog, placement, at))
      }
    }
}

// Cut off from the rest and fed this span, the branch has a placement that serves its endpoints.
pub spec fn can_serve(network: Network, catalog: [Booster], top: Int, span: Span) -> Bool {
  decreases (max(network.nodes.size - top, 0), 1)

  node = network.nodes.get(top) else return false
  can_boost = node.is_site and any booster in catalog {
    lies_in(span, booster.input) and can_feed(network, catalog, top, after_booster(booster, span))
  }

  is_satisfied(node, span)
    and (can_feed(network, catalog, top, after_fitted(node, span)) or can_boost)
}

// If this span leaves the node, each of its children's branches can be served.
pub spec fn can_feed(network: Network, catalog: [Booster], at: Int, span: Span) -> Bool {
  decreases (max(network.nodes.size - at, 0), 0)

  every child in max(at + 1, 0)..network.nodes.size {
    node = network.nodes[child]
    node.parent != at or can_serve(network, catalog, child, after_link(node, span))
  }
}
