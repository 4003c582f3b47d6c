// What can be told about stranded boosters without following every span that can arrive, which may
// take for ever in fine units. Where these can't tell, fault.stet does follow them.

import ./arrivals {
  arrival_is_clear, can_arrive, can_leave, child_is_cut_off, is_clear, is_listable,
  working_span_arrives,
}
import ./network { Booster, Network, Node, Range, varies }
import ./plan { is_cut_off, is_stranded }
import ./reach { Reach, is_reach, is_reach_at }
import ./rules { Span, after_link, fitted_works, source_span }
import ./window_stack { WindowStack }
import ./windows { Windows, is_possible, max_optional_size }

// A node that's at fault, and whether that's because its booster is stranded.
pub data Fault { at: Size, is_stranded: Bool }

// The node isn't behind a stranded booster, and the fault is right about its own.
pub spec fn can_be_named(network: Network, catalog: [Booster], fault: Fault) -> Bool {
  fault.at < network.nodes.size
    and not is_cut_off(network, catalog, fault.at)
    and fault.is_stranded == is_stranded(network, catalog, fault.at)
}

// The node has a fitted booster that works at no level within its bounds, and so is stranded.
fn is_out_of_reach(node: Node, reach: Reach) -> Bool {
  node.fitted is some(fitted) and reach.arriving.overlap(fitted.input) is none
}

// For each node, whether it's behind a booster that's out of reach.
pub fn cut_off_by_bounds(
  network: Network,
  catalog: ProofOnly<List<Booster>>,
  reaches: [Reach],
) -> List<Bool> {
  proved require is_reach(network, catalog, reaches)
  claim never panics
  claim are_cut_off(network, catalog, result)

  var cut_off = List<Bool>()
  for at, node in network.nodes {
    invariant cut_off.size == at
    invariant every done, is_off in cut_off {
      if is_off { is_cut_off(network, catalog, done) }
    }

    parent = node.parent
    proof if at > 0 { working_span_arrives(network, catalog, reaches, parent) }

    cut_off.push(
      at > 0 and (cut_off[parent] or is_out_of_reach(network.nodes[parent], reaches[parent]))
    )
  }

  cut_off
}

// Each node that's marked is behind a stranded booster. Others may be too.
pub spec fn are_cut_off(network: Network, catalog: [Booster], marks: [Bool]) -> Bool {
  marks.size == network.nodes.size and every at, is_off in marks {
    if is_off { is_cut_off(network, catalog, at) }
  }
}

// The source is at fault whenever there's no plan. Only its own span can arrive there.
pub fn fault_at_source(
  network: Network,
  catalog: ProofOnly<List<Booster>>,
  reaches: [Reach],
) -> Fault {
  proved require is_reach(network, catalog, reaches) and is_listable(catalog)
  claim never panics
  claim result.at == 0 and can_be_named(network, catalog, result)

  proof arrival_is_clear(network, catalog, 0, source_span(network))
  supplied = reaches[0].arriving
  Fault { at: 0, is_stranded: network.nodes[0].workable(supplied) != supplied }
}

// The fault at a node whose branch can't be served. Returns none unless it can tell that the node
// isn't behind a stranded booster, and whether its own is stranded.
pub fn evident_fault(network: Network, catalog: [Booster], reaches: [Reach], at: Size) -> Fault? {
  proved require is_reach(network, catalog, reaches) and at < reaches.size
  claim never panics
  claim if result is some(fault) { fault.at == at and can_be_named(network, catalog, fault) }

  proof working_span_arrives(network, catalog, reaches, at)
  node = network.nodes[at]
  if is_out_of_reach(node, reaches[at]) {
    is_way_clear = at == 0 or is_surely_clear(network, catalog, reaches, node.parent)
    return if is_way_clear { Fault { at, is_stranded: true } } else { none }
  }

  if is_surely_clear(network, catalog, reaches, at) {
    Fault { at, is_stranded: false }
  } else {
    none
  }
}

// Looks for a way to keep the fitted boosters at this node and on the way to it working. It goes up
// to the source with some of the windows that would do that.
fn is_surely_clear(network: Network, catalog: [Booster], reaches: [Reach], last: Size) -> Bool {
  proved require is_reach(network, catalog, reaches) and last < reaches.size
  claim never panics
  claim if result { is_clear(network, catalog, last) }

  var at = last
  while network.nodes[at].fitted is none {
    decreases at
    invariant at <= last
    invariant if is_clear(network, catalog, at) { is_clear(network, catalog, last) }

    if at == 0 { return true }
    proof child_is_cut_off(network, catalog, at)
    at = network.nodes[at].parent
  }

  spec lowest = at
  prove every span: Span {
    if can_arrive(network, catalog, lowest, span) and fitted_works(network.nodes[lowest], span) {
      is_clear(network, catalog, last)
    }
  } by {
    arrival_is_clear(network, catalog, lowest, span)
  }

  can_vary = varies(network, catalog)
  input = network.nodes[at].workable(reaches[at].arriving) else return false
  var windows = WindowStack.of(Windows.of(input))
  while at > 0 {
    decreases at
    invariant at <= last
    invariant every span: Span {
      if is_possible(span, can_vary)
          and windows.has(span)
          and can_arrive(network, catalog, at, span) {
        is_clear(network, catalog, last)
      }
    }

    node = network.nodes[at]
    parent = network.nodes[node.parent]
    reach = reaches[node.parent]
    prove is_reach_at(network, catalog, reaches, at)
      and is_reach_at(network, catalog, reaches, node.parent)
    linked = windows.moved(reach.leaving, Range.between(-node.highest_loss, -node.loss))
    prove every span: Span {
      if is_possible(span, can_vary)
          and linked.has(span)
          and can_leave(network, catalog, node.parent, span) {
        is_clear(network, catalog, last)
      }
    } by {
      prove can_arrive(network, catalog, at, after_link(node, span))
    }

    workable = parent.workable(reach.arriving) else return false
    windows = linked.before(parent, catalog, proof_only(reach), workable, can_vary)
    if windows.size() > max_optional_size { windows = WindowStack.of(windows.top.thinned()) }
    at = node.parent
  }

  windows.holds(reaches[0].arriving)
}
