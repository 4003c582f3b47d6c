// Works up from the leaves, to find the windows in which each branch could be served. It's like
// upward.stet without the costs, but it keeps each branch's answer.

import ./network { Booster, Network, Range, varies }
import ./reach { Reach, covers_node, is_reach }
import ./rules { Span, after_booster, after_link, can_feed, can_serve, is_steady, lies_in }
import ./windows { Windows, is_possible }

// `hopeless` is the last node whose branch no span within its bounds could serve, or else the
// source. From there on, each node has all the windows within its bounds that serve its branch. No
// earlier node can be the last at fault, so those may have only some of theirs.
pub data Serving { windows: List<Windows>, hopeless: Size }

// An earlier node's windows only save work on the way down, which isn't worth more ranges than
// this.
const max_optional_size = 100

// The spans in these windows are within the node's bounds and serve its branch. If `is_whole`, no
// others do.
pub spec fn is_serving(
  network: Network,
  catalog: [Booster],
  at: Int,
  reach: Reach,
  windows: Windows,
  is_whole: Bool,
) -> Bool {
  every span: Span {
    serves = lies_in(span, reach.arriving) and can_serve(network, catalog, at, span)
    if is_possible(span, not is_steady(network, catalog)) {
      if windows.has(span) { serves } else { not (is_whole and serves) }
    }
  }
}

// The same for the spans that leave the node, and its children from position `first` on.
spec fn is_feeding(
  network: Network,
  catalog: [Booster],
  at: Int,
  first: Int,
  reach: Reach,
  windows: Windows,
  is_whole: Bool,
) -> Bool {
  every span: Span {
    feeds = lies_in(span, reach.leaving) and can_feed_from(network, catalog, at, first, span)
    if is_possible(span, not is_steady(network, catalog)) {
      if windows.has(span) { feeds } else { not (is_whole and feeds) }
    }
  }
}

spec fn can_feed_from(
  network: Network,
  catalog: [Booster],
  at: Int,
  first: Int,
  span: Span,
) -> Bool {
  every child in max(first, 0)..network.nodes.size {
    node = network.nodes[child]
    node.parent != at or can_serve(network, catalog, child, after_link(node, span))
  }
}

pub fn serving_of(network: Network, catalog: [Booster], reaches: [Reach]) -> Serving {
  proved require is_reach(network, catalog, reaches)
  claim never panics
  claim result.windows.size == reaches.size and result.hopeless < reaches.size
  claim result.hopeless == 0 or result.windows[result.hopeless].size() == 0
  claim every at, windows in result.windows {
    is_serving(network, catalog, at, reaches[at], windows, at >= result.hopeless)
  }

  can_vary = varies(network, catalog)

  // Until a node's turn comes, it has the windows for what leaves it that serve its children so
  // far.
  var windows = reaches.map(reach => Windows.of(reach.leaving))
  var hopeless: Size = 0
  for at, node in reverse network.nodes {
    invariant hopeless == 0 or (at <= hopeless < windows.size and windows[hopeless].size() == 0)
    invariant every other in 0..at {
      is_feeding(network, catalog, other, at, reaches[other], windows[other], hopeless == 0)
    }

    invariant every later in at..windows.size {
      is_serving(network, catalog, later, reaches[later], windows[later], later >= hopeless)
    }

    var served = serve_node(
      network,
      catalog,
      at,
      reaches[at],
      windows[at],
      can_vary,
      proof_only(hopeless == 0),
    )
    if hopeless == 0 and served.size() == 0 { hopeless = at }
    if at < hopeless and served.size() > max_optional_size { served = Windows.empty() }
    prove is_serving(network, catalog, at, reaches[at], served, at >= hopeless)
    if at > 0 {
      linked =
        served.through(reaches[node.parent].leaving, Range.between(-node.highest_loss, -node.loss))
      windows[node.parent] = windows[node.parent].intersection(linked)
    }

    windows[at] = served
  }

  Serving { windows, hopeless }
}

// Given the windows for what leaves a node, returns those for what arrives there.
fn serve_node(
  network: Network,
  catalog: [Booster],
  at: Size,
  reach: Reach,
  feeding: Windows,
  can_vary: Bool,
  is_whole: ProofOnly<Bool>,
) -> Windows {
  proved require at < network.nodes.size and covers_node(reach, network.nodes[at], catalog)
  proved require can_vary == not is_steady(network, catalog)
  proved require is_feeding(network, catalog, at, at + 1, reach, feeding, is_whole)
  claim never panics
  claim is_serving(network, catalog, at, reach, result, is_whole)

  node = network.nodes[at]
  accepted = node.accepted(reach.arriving) else return Windows.empty()
  prove every span: Span {
    can_feed_from(network, catalog, at, at + 1, span) == can_feed(network, catalog, at, span)
  }

  if node.fitted is some(fitted) {
    return match fitted.effect {
      :adds(_) => feeding.through(accepted, fitted.amounts())
      :sets(_) => if feeding.holds(fitted.amounts()) {
        Windows.of(accepted)
      } else {
        Windows.empty()
      }
    }
  }

  var windows = feeding.through(accepted, Range.between(0, 0))
  if not node.is_site { return windows }
  for count, booster in catalog {
    invariant every span: Span {
      if is_possible(span, can_vary) {
        windows.has(span)
          == (lies_in(span, accepted)
            and (feeding.has(span) or any model in catalog[..count] {
              lies_in(span, model.input) and feeding.has(after_booster(model, span))
            }))
      }
    }

    input = accepted.overlap(booster.input) else continue
    amounts = booster.amounts()
    match booster.effect {
      :adds(_) => windows = windows.union(feeding.through(input, amounts), can_vary)
      :sets(_) => if feeding.holds(amounts) { windows = windows.union(Windows.of(input), can_vary) }
    }
  }

  windows
}
