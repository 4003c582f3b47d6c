// Works down from the source, to list the spreads that each node needs a layer for (layers.stet).
//
// Those are the spreads that could leave it, apart from any that are too wide for every model in
// the catalog. They're listed, and not counted up from 0, so that fine units alone don't make more
// of them. But each site may multiply them, so in very fine units even a small network can be slow.

import ./arrivals { served_is_fed }
import ./network { Booster, Network, Node, varies }
import ./reach { Reach, Spread, covers_node, is_reach, is_reach_at, span_is_in_reach }
import ./rules {
  Span, after_booster, after_fitted, before_link, is_satisfied, is_setting, lies_in, serves_branch,
  source_span, span_after,
}

// Some model in the catalog has a working range that's wide enough for this spread.
pub spec fn is_boostable(catalog: [Booster], spread: Int) -> Bool {
  any booster in catalog { booster.input.low + spread <= booster.input.high }
}

// The spread is listed, or doesn't need to be.
pub spec fn is_covered(catalog: [Booster], listed: [Spread], spread: Int) -> Bool {
  spread >= 0 and (has_spread(listed, spread) or not is_boostable(catalog, spread))
}

pub spec fn has_spread(listed: [Spread], spread: Int) -> Bool {
  any each in listed { each == spread }
}

// The span is within the node's bounds, and comes from one that's covered at its parent.
pub spec fn is_expected(
  network: Network,
  catalog: [Booster],
  reaches: [Reach],
  spreads: [Spreads],
  at: Int,
  span: Span,
) -> Bool {
  node = network.nodes.get(at) else return false
  reach = reaches.get(at) else return false
  if at == 0 { return span == source_span(network) }
  sent = spreads.get(node.parent) else return false
  lies_in(span, reach.arriving) and is_covered(catalog, sent, before_link(node, span).spread)
}

// Whatever the node may do with this span, what leaves it is covered.
pub spec fn covers_choices(node: Node, catalog: [Booster], listed: [Spread], span: Span) -> Bool {
  not is_satisfied(node, span)
    or (is_covered(catalog, listed, after_fitted(node, span).spread) and every booster in catalog {
      if node.is_site and lies_in(span, booster.input) {
        is_covered(catalog, listed, after_booster(booster, span).spread)
      }
    })
}

// The spreads are in order, and none is too wide for every model.
pub spec fn is_listing(catalog: [Booster], listed: [Spread]) -> Bool {
  every j in 0..listed.size {
    is_boostable(catalog, listed[j]) and every i in 0..j { listed[i] < listed[j] }
  }
}

pub type Spreads = Frozen<List<Spread>>

pub spec fn are_spreads(
  network: Network,
  catalog: [Booster],
  reaches: [Reach],
  spreads: [Spreads],
) -> Bool {
  spreads.size == network.nodes.size
    and every at in 0..spreads.size { has_spreads(network, catalog, reaches, spreads, at) }
}

spec fn has_spreads(
  network: Network,
  catalog: [Booster],
  reaches: [Reach],
  spreads: [Spreads],
  at: Int,
) -> Bool {
  node = network.nodes.get(at) else return false
  listed = spreads.get(at) else return false
  is_listing(catalog, listed) and every span: Span {
    if is_expected(network, catalog, reaches, spreads, at, span) {
      covers_choices(node, catalog, listed, span)
    }
  }
}

pub fn spreads_of(network: Network, catalog: [Booster], reaches: [Reach]) -> List<Spreads> {
  proved require is_reach(network, catalog, reaches)
  claim never panics
  claim are_spreads(network, catalog, reaches, result)

  if not varies(network, catalog) { return List.filled(reaches.size, listing_of(catalog, [0])) }

  var spreads = List<Spreads>()
  for at, node in network.nodes {
    invariant spreads.size == at
    invariant every done in 0..at { has_spreads(network, catalog, reaches, spreads, done) }

    prove is_reach_at(network, catalog, reaches, at)
    var listed = List<Spread>()
    if at == 0 {
      spread = network.highest_source_level - network.source_level
      list_leaving(edit listed, node, catalog, reaches[at], spread)
    } else if node.sets_level() {
      // The same spread leaves whichever arrives, even one that's too wide to be listed above.
      list_leaving(edit listed, node, catalog, reaches[at], 0)
    } else {
      prove is_reach_at(network, catalog, reaches, node.parent)
      for count, sent in spreads[node.parent] {
        invariant every span: Span {
          if lies_in(span, reaches[at].arriving)
              and has_spread(spreads[node.parent][..count], before_link(node, span).spread) {
            covers_choices(node, catalog, listed, span)
          }
        }

        spread = Spread.of(sent + (node.highest_loss - node.loss)) else continue
        list_leaving(edit listed, node, catalog, reaches[at], spread)
      }
    }

    spreads.push(listing_of(catalog, listed))
  }

  spreads
}

// Adds the spreads that could leave a node when this one arrives there.
fn list_leaving(
  edit listed: List<Spread>,
  node: Node,
  catalog: [Booster],
  reach: Reach,
  spread: Spread,
) {
  proved require covers_node(reach, node, catalog)
  claim never panics
  claim every other: Spread {
    if has_spread(old listed, other) { has_spread(listed, other) }
  }

  claim every span: Span {
    if (span.spread == spread or (is_setting(node) and span.spread > spread))
        and lies_in(span, reach.arriving) {
      covers_choices(node, catalog, listed, span)
    }
  }

  accepted = node.accepted(reach.arriving) else return
  if accepted.lows_for(spread) is none { return }
  listed.push(if node.fitted is some(fitted) { fitted.output_spread(spread) } else { spread })
  if not node.is_site { return }
  for count, booster in catalog {
    invariant every span: Span {
      every model in catalog[..count] {
        if span.spread == spread and lies_in(span, accepted) and lies_in(span, model.input) {
          has_spread(listed, after_booster(model, span).spread)
        }
      }
    }

    if accepted.overlap(booster.input)?.lows_for(spread) is not none {
      listed.push(booster.output_spread(spread))
    }
  }
}

// Puts the spreads in order, and drops repeats and those that are too wide for every model.
fn listing_of(catalog: [Booster], take spreads: List<Spread>) -> Spreads {
  claim never panics
  claim is_listing(catalog, result)
  claim every spread: Spread {
    has_spread(result, spread)
      == (has_spread(old spreads, spread) and is_boostable(catalog, spread))
  }

  spreads.retain(spread => catalog.any(booster => booster.input.lows_for(spread) is not none))
  spreads.sort()
  spreads.dedup()
  Frozen.of(spreads)
}

// A placement that serves the whole network only brings about spreads that are covered.
pub proof fn spread_is_covered(
  network: Network,
  catalog: [Booster],
  reaches: [Reach],
  spreads: [Spreads],
  placement: [Size?],
  at: Int,
) {
  require is_reach(network, catalog, reaches), are_spreads(network, catalog, reaches, spreads)
  require serves_branch(network, catalog, placement, 0), 0 <= at < network.nodes.size
  decreases at
  claim is_covered(catalog, spreads[at], span_after(network, catalog, placement, at).spread)

  if at > 0 {
    spread_is_covered(network, catalog, reaches, spreads, placement, network.nodes[at].parent)
  }

  served_is_fed(network, catalog, placement, at)
  span_is_in_reach(network, catalog, reaches, placement, at)
}
