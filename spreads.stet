// Works down from the source, to list the spreads that each node needs a layer for (layers.stet).
//
// Those are the spreads that could leave it, apart from any that are too wide for every model.
// Listing them, and not counting up from 0, keeps a small network quick in any units.

import ./network { Booster, Network, Node, varies }
import ./reach { Reach, Spread, covers, is_reach }
import ./rules { Span, after_booster, before_link, is_satisfied, lies_in, source_span }

// Some model's working range is wide enough for this spread.
pub spec fn is_boostable(catalog: [Booster], spread: Int) -> Bool {
  any booster in catalog { booster.input.low + spread <= booster.input.high }
}

// The spread is listed, or doesn't need to be.
pub spec fn is_covered(catalog: [Booster], listed: [Spread], spread: Int) -> Bool {
  spread >= 0 and ((any each in listed { each == spread }) or not is_boostable(catalog, spread))
}

// The span is within the node's bounds, and comes from one that's covered at its parent.
pub spec fn is_expected(
  network: Network,
  catalog: [Booster],
  reaches: [Reach],
  spreads: [Spreads],
  at: Int,
  span: Span,
) -> Bool {
  node = network.nodes.get(at) else return false
  reach = reaches.get(at) else return false
  if at == 0 { return span == source_span(network) }
  sent = spreads.get(node.parent) else return false
  lies_in(span, reach.arriving) and is_covered(catalog, sent, before_link(node, span).spread)
}

// Whatever the node may do with this span, what leaves it is covered.
pub spec fn covers_choices(node: Node, catalog: [Booster], listed: [Spread], span: Span) -> Bool {
  not is_satisfied(node, span)
    or (is_covered(catalog, listed, span.spread) and every booster in catalog {
      if node.is_site and lies_in(span, booster.input) {
        is_covered(catalog, listed, after_booster(booster, span).spread)
      }
    })
}

pub spec fn is_rising(listed: [Spread]) -> Bool {
  every j in 0..listed.size {
    every i in 0..j { listed[i] < listed[j] }
  }
}

pub type Spreads = Frozen<List<Spread>>

pub spec fn are_spreads(
  network: Network,
  catalog: [Booster],
  reaches: [Reach],
  spreads: [Spreads],
) -> Bool {
  spreads.size == network.nodes.size and every at, listed in spreads {
    is_rising(listed) and every span: Span {
      if is_expected(network, catalog, reaches, spreads, at, span) {
        covers_choices(network.nodes[at], catalog, listed, span)
      }
    }
  }
}

pub fn spreads_of(network: Network, catalog: [Booster], reaches: [Reach]) -> List<Spreads> {
  proved require is_reach(network, catalog, reaches)
  claim never panics
  claim are_spreads(network, catalog, reaches, result)

  if not varies(network, catalog) { return List.filled(reaches.size, Spreads.of([0])) }

  var spreads = List<Spreads>()
  for at, node in network.nodes {
    var listed = List<Spread>()
    if at == 0 {
      spread = network.highest_source_level - network.source_level
      list_leaving(edit listed, node, catalog, reaches[at], spread)
    } else {
      for sent in spreads[node.parent] {
        spread = Spread.of(sent + (node.highest_loss - node.loss)) else continue
        list_leaving(edit listed, node, catalog, reaches[at], spread)
      }
    }

    listed.sort()
    listed.dedup()
    spreads.push(Frozen.of(listed.filter(spread => can_boost(catalog, spread))))
  }

  spreads
}

// Adds the spreads that could leave a node when this one arrives there.
fn list_leaving(
  edit listed: List<Spread>,
  node: Node,
  catalog: [Booster],
  reach: Reach,
  spread: Spread,
) {
  proved require covers(reach, node.is_site, catalog)
  claim never panics

  accepted = reach.arriving.overlap(node.needs else reach.arriving) else return
  if accepted.lows_for(spread) is none { return }
  listed.push(spread)
  if not node.is_site { return }
  for booster in catalog {
    if accepted.overlap(booster.input)?.lows_for(spread) is not none {
      listed.push(booster.output_spread(spread))
    }
  }
}

fn can_boost(catalog: [Booster], spread: Spread) -> Bool {
  claim result == is_boostable(catalog, spread)

  catalog.any(booster => booster.input.lows_for(spread) is not none)
}
