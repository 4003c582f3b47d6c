// Finds the branch that a refusal names. This only runs once it's known that there's no plan.

import ./arrivals { child_is_cut_off, child_is_servable, is_clear }
import ./cap { Cap, cap_for, is_safe, no_cap }
import ./following { arriving_at, is_inside, is_leaving, leaving_from, meets, strands }
import ./network { Booster, Network, varies }
import ./plan { Unserved, bears_out, is_at_fault, is_servable, is_stranded, names_the_last }
import ./reach { Reach, are_bounds, is_reach, is_reach_at, span_is_in_reach }
import ./rules { is_fed, is_legal, is_steady, lies_in, span_at }
import ./serving { Serving, are_serving, serving_of }
import ./stranded { Fault, are_cut_off, cut_off_by_bounds }
import ./supply { Supply }
import ./times { blames_fairly, is_last_at_fault, last_is_at_fault }

// Names the last node added whose branch no placement serves, of those that aren't behind a
// stranded booster.
pub fn find_fault(network: Network, catalog: [Booster], reaches: [Reach]) -> Unserved {
  proved require is_reach(network, catalog, reaches) and are_bounds(network, catalog, reaches)
  proved require not is_servable(network, catalog, 0)
  claim never panics
  claim names_the_last(network, catalog, result)
  claim is_last_at_fault(network, catalog, result.branch)
      and blames_fairly(network, catalog, result) by {
    last_is_at_fault(network, catalog, result)
  }

  claim result.is_varying == not is_steady(network, catalog)
  claim every placement: List<Size?> { bears_out(network, catalog, placement, result) }

  fault = last_fault(network, catalog, reaches)
  prove every placement: List<Size?> {
    if is_legal(network, catalog, placement) and is_fed(network, catalog, placement, fault.at) {
      lies_in(span_at(network, catalog, placement, fault.at), reaches[fault.at].arriving)
    }
  } by {
    span_is_in_reach(network, catalog, reaches, placement, fault.at)
  }

  Unserved {
    branch: network.nodes[fault.at].name,
    reach: reaches[fault.at].arriving,
    is_varying: varies(network, catalog),
    is_stranded: fault.is_stranded,
  }
}

// The fault's node is at fault, and no node from position `end` on is.
spec fn is_bracketed(network: Network, catalog: [Booster], fault: Fault, end: Int) -> Bool {
  fault.at < network.nodes.size
    and is_at_fault(network, catalog, fault.at)
    and fault.is_stranded == is_stranded(network, catalog, fault.at)
    and every later in max(end, fault.at + 1)..network.nodes.size {
      not is_at_fault(network, catalog, later)
    }
}

// Each pass down the network cuts the nodes that are still in doubt into about this many blocks.
const blocks_per_pass = 32

fn last_fault(network: Network, catalog: [Booster], reaches: [Reach]) -> Fault {
  proved require is_reach(network, catalog, reaches) and not is_servable(network, catalog, 0)
  claim never panics
  claim is_bracketed(network, catalog, result, 0)

  cut_off = cut_off_by_bounds(network, proof_only(catalog), reaches)
  serving = serving_of(network, catalog, reaches, cut_off)
  var fault = serving.known_fault
  var end = reaches.size, block = (end - fault.at).ceil_div(blocks_per_pass)
  var cap = cap_for(network, catalog, reaches)
  loop {
    decreases 2 * block + if cap.is_exact { 0 } else { 1 }

    // The last node that's at fault is `fault`, or comes after it and before `end`.
    invariant is_bracketed(network, catalog, fault, end)

    end = pass_down(network, catalog, reaches, serving, cut_off, edit fault, end, block, cap)
    if end <= fault.at + 1 { return fault }

    // Any doubt beyond the fault's block is because of the cap.
    if end - fault.at > block and not cap.is_exact {
      cap = no_cap
    } else {
      block = block.ceil_div(blocks_per_pass)
    }
  }
}

// Goes down from the source, and asks whether a span that serves each branch can really arrive. It
// moves `fault` on to any later one that it finds, and returns where the nodes still in doubt end.
//
// Asking takes long where the windows are so many that they're shelved, so it's only done on
// entering a block of that many positions. A branch that can be served settles those inside it, so
// that only leaves doubt in the same block as the fault.
fn pass_down(
  network: Network,
  catalog: [Booster],
  reaches: [Reach],
  serving: Serving,
  cut_off: [Bool],
  edit fault: Fault,
  end: Size,
  block: Int,
  cap: Cap,
) -> Size {
  proved require is_reach(network, catalog, reaches) and are_cut_off(network, catalog, cut_off)
  proved require are_serving(network, catalog, reaches, serving)
    and serving.known_fault.at <= fault.at
  proved require is_bracketed(network, catalog, fault, end) and end <= reaches.size and block > 0
  proved require is_safe(network, catalog, reaches, cap)
  claim never panics
  claim is_bracketed(network, catalog, fault, result) and old fault.at <= fault.at
  claim result <= end and (block > 1 or not cap.is_exact or result <= fault.at + 1)

  last_child = last_children(network, fault.at, end, cut_off)
  is_side = side_links(network)
  var doubts_end: Size = 0

  // The spans that can leave each node whose children could be at fault, until the last of those
  // has had them.
  var leaving: List<Supply?> = reaches.map(_ => none)
  for at in 0..end {
    invariant leaving.size == reaches.size and old fault.at <= fault.at
    invariant every later in max(doubts_end, fault.at + 1)..at {
      not is_at_fault(network, catalog, later)
    }

    invariant every other, kept in leaving {
      if kept is some(supply) {
        is_clear(network, catalog, other)
          and is_leaving(network, catalog, other, supply, cap.widest)
          and is_inside(supply.plain, reaches[other].leaving)
      }
    }

    invariant every done in 0..at {
      if last_child[done] is some(last) and last >= at and leaving[done] is none {
        is_servable(network, catalog, done) or not is_clear(network, catalog, done)
      }
    }

    node = network.nodes[at]
    var supply = if at == 0 {
      Supply.of(reaches[0].arriving)
    } else {
      // If none were kept, then this branch doesn't matter, is inside one that can be served, or is
      // behind a stranded booster.
      proof child_is_cut_off(network, catalog, at)
      proof if is_servable(network, catalog, node.parent) {
        child_is_servable(network, catalog, at)
      }

      sent = leaving[node.parent] else continue
      arriving_at(network, catalog, proof_only(reaches), at, sent, is_side[at], proof_only(cap))
    }

    prove is_reach_at(network, catalog, reaches, at)
    if at > 0 and last_child[node.parent] == at { leaving[node.parent] = none }
    is_entry = at > fault.at and at / block != node.parent / block
    var is_served: Bool? = none
    if is_entry or not serving.windows[at].has_shelves() {
      is_served = meets(network, proof_only(catalog), reaches, at, supply, serving, cap)
    }

    if is_served == true { continue }
    has_stranded = strands(network, proof_only(catalog), reaches, at, supply, cap) else return end
    if is_served is none {
      doubts_end = at + 1
    } else if at > fault.at {
      fault = Fault { at, is_stranded: has_stranded }
    }

    if last_child[at] is not none and not has_stranded {
      leaving[at] = leaving_from(network, catalog, reaches, at, supply, cap)
    }
  }

  doubts_end
}

// For each node, the last of its children whose branch has a node that's in doubt: one after
// `fault` and before `end` that isn't cut off. The other branches don't need their spans.
fn last_children(network: Network, fault: Size, end: Size, cut_off: [Bool]) -> List<Size?> {
  proved require cut_off.size == network.nodes.size
  claim result.size == network.nodes.size
  claim every at in 1..network.nodes.size {
    if (fault < at < end and not cut_off[at]) or result[at] is not none {
      result[network.nodes[at].parent] is some(last) and at <= last
    }
  }

  var last_child: List<Size?> = network.nodes.map(_ => none)
  for at, node in reverse network.nodes {
    invariant every child in last_child {
      if child is some(last) { last >= at }
    }

    invariant every done in max(at, 1)..network.nodes.size {
      if (fault < done < end and not cut_off[done]) or last_child[done] is not none {
        last_child[network.nodes[done].parent] is some(last) and done <= last
      }
    }

    matters = (fault < at < end and not cut_off[at]) or last_child[at] is not none
    if at > 0 and matters and last_child[node.parent] is none { last_child[node.parent] = at }
  }

  last_child
}

// For each node, whether it's off to the side of its parent's largest branch. A path from the
// source has few of those, since each leaves at least half of the nodes behind.
fn side_links(network: Network) -> List<Bool> {
  claim never panics
  claim result.size == network.nodes.size

  // How many nodes are in each branch, and which child has the most so far, or 0 for none.
  var sizes = network.nodes.map(_ => 1), largest = network.nodes.map(_ => Size(0))
  for at in reverse 1..network.nodes.size {
    invariant every child in largest { child < sizes.size }
    invariant (every size in sizes { size > 0 }) and sizes[..max(at, 1)].sum() <= sizes.size

    parent = network.nodes[at].parent
    if largest[parent] == 0 or sizes[at] > sizes[largest[parent]] { largest[parent] = at }
    sizes[parent] += sizes[at]
  }

  var is_side = List<Bool>()
  for at, node in network.nodes { is_side.push(at > 0 and largest[node.parent] != at) }
  is_side
}
