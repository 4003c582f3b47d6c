// Works up from the leaves, to find the windows in which each branch could be served. It's like
// upward.stet without the costs, but it keeps each branch's answer.

import ./arrivals { arrival_is_possible, can_arrive, is_listable, served_span_arrives }
import ./network { Booster, Network, Range, varies }
import ./plan { is_servable }
import ./reach { Reach, covers_node, is_reach }
import ./rules { Span, after_link, can_serve, is_steady, lies_in }
import ./stranded { Fault, can_be_named, evident_fault, fault_at_source }
import ./window_stack { WindowStack }
import ./windows { Windows, is_possible, max_optional_size }

// `known_fault` is the last fault that the windows alone give away. From there on, each node has
// all the windows within its bounds that serve its branch. No earlier node can be the last at
// fault, so those may have only some of theirs, which just save work on the way down.
pub data Serving { windows: List<WindowStack>, known_fault: Fault }

// The spans in these windows are within the node's bounds and serve its branch. If `is_whole`, no
// others do.
pub spec fn is_serving(
  network: Network,
  catalog: [Booster],
  at: Int,
  reach: Reach,
  windows: WindowStack,
  is_whole: Bool,
) -> Bool {
  every span: Span {
    serves = lies_in(span, reach.arriving) and can_serve(network, catalog, at, span)
    if is_possible(span, not is_steady(network, catalog)) {
      if windows.has(span) { serves } else { not (is_whole and serves) }
    }
  }
}

pub spec fn are_serving(
  network: Network,
  catalog: [Booster],
  reaches: [Reach],
  serving: Serving,
) -> Bool {
  serving.windows.size == reaches.size and every at, windows in serving.windows {
    is_serving(network, catalog, at, reaches[at], windows, at >= serving.known_fault.at)
  }
}

// Like is_serving, for the spans that leave the node, and its children from position `first` on.
spec fn is_feeding(
  network: Network,
  catalog: [Booster],
  at: Int,
  first: Int,
  reach: Reach,
  windows: WindowStack,
  is_whole: Bool,
) -> Bool {
  every span: Span {
    feeds = lies_in(span, reach.leaving) and can_feed_from(network, catalog, at, first, span)
    if is_possible(span, not is_steady(network, catalog)) {
      if windows.has(span) { feeds } else { not (is_whole and feeds) }
    }
  }
}

spec fn can_feed_from(
  network: Network,
  catalog: [Booster],
  at: Int,
  first: Int,
  span: Span,
) -> Bool {
  every child in max(first, 0)..network.nodes.size {
    node = network.nodes[child]
    node.parent != at or can_serve(network, catalog, child, after_link(node, span))
  }
}

// This is for a network that has no plan, so the source is at fault until a later node is found.
// `cut_off` marks the nodes that are known to be behind a stranded booster.
pub fn serving_of(
  network: Network,
  catalog: [Booster],
  reaches: [Reach],
  cut_off: [Bool],
) -> Serving {
  proved require is_reach(network, catalog, reaches) and cut_off.size == reaches.size
  claim never panics
  claim are_serving(network, catalog, reaches, result)
  claim can_be_named(network, catalog, result.known_fault)
  claim if not is_servable(network, catalog, 0) {
    not is_servable(network, catalog, result.known_fault.at)
  }

  can_vary = varies(network, catalog)

  // Until a node's turn comes, it has the windows for what leaves it that serve its children so
  // far.
  var windows = reaches.map(reach => WindowStack.of(Windows.of(reach.leaving)))
  var fault = fault_at_source(network, proof_only(catalog), reaches), is_looking = true
  for at, node in reverse network.nodes {
    invariant if not is_servable(network, catalog, 0) {
      not is_servable(network, catalog, fault.at)
    }

    invariant if is_looking { fault.at == 0 }
    invariant every other in 0..at {
      is_feeding(network, catalog, other, at, reaches[other], windows[other], other >= fault.at)
    }

    invariant every later in at..windows.size {
      is_serving(network, catalog, later, reaches[later], windows[later], later >= fault.at)
    }

    var served = serve_node(
      network,
      catalog,
      at,
      reaches[at],
      windows[at],
      can_vary,
      proof_only(at >= fault.at),
    )

    // Each look may go all the way to the source, so there's only one.
    if is_looking and served.is_empty() and not cut_off[at] {
      is_looking = false
      proof no_windows_no_service(network, catalog, reaches, at, served)
      fault = (evident_fault(network, catalog, reaches, at) else fault)
    }

    if at < fault.at and served.size() > max_optional_size { served = WindowStack.empty() }
    prove is_serving(network, catalog, at, reaches[at], served, at >= fault.at)
    if at > 0 {
      linked =
        served.moved(reaches[node.parent].leaving, Range.between(-node.highest_loss, -node.loss))
      windows[node.parent] = windows[node.parent].intersection(linked, reaches[node.parent].leaving)
    }

    windows[at] = served
  }

  Serving { windows, known_fault: fault }
}

// Given the windows for what leaves a node, returns those for what arrives there.
fn serve_node(
  network: Network,
  catalog: [Booster],
  at: Size,
  reach: Reach,
  feeding: WindowStack,
  can_vary: Bool,
  is_whole: ProofOnly<Bool>,
) -> WindowStack {
  proved require at < network.nodes.size and covers_node(reach, network.nodes[at], catalog)
  proved require can_vary == not is_steady(network, catalog)
  proved require is_feeding(network, catalog, at, at + 1, reach, feeding, is_whole)
  claim never panics
  claim is_serving(network, catalog, at, reach, result, is_whole)

  node = network.nodes[at]
  accepted = node.accepted(reach.arriving) else return WindowStack.empty()

  var windows = feeding.before(node, catalog, proof_only(reach), accepted, can_vary)
  windows.tidy(catalog, accepted)
  windows
}

// A placement that served the branch would bring it a span that's in one of its windows.
proof fn no_windows_no_service(
  network: Network,
  catalog: [Booster],
  reaches: [Reach],
  at: Int,
  windows: WindowStack,
) {
  require is_listable(catalog), is_reach(network, catalog, reaches), 0 <= at < reaches.size
  require is_serving(network, catalog, at, reaches[at], windows, true), windows.is_empty()
  claim not is_servable(network, catalog, at)

  if is_servable(network, catalog, at) { served_span_arrives(network, catalog, reaches, at) }
  prove every span: Span {
    if can_arrive(network, catalog, at, span) { is_possible(span, not is_steady(network, catalog)) }
  } by {
    arrival_is_possible(network, catalog, at, span)
  }
}
