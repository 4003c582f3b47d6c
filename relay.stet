// Hands each node's supply on to its children, on one pass down the network.
//
// A supply can be large, so it's only kept for the branches that could have a fault, and only until
// the last of those has had it.

import ./arrivals { child_is_servable, is_clear }
import ./cap { Cap, is_safe }
import ./following { arriving_at, can_work, is_arriving, is_inside, is_leaving, leaving_from }
import ./network { Booster, Network }
import ./plan { is_at_fault, is_cut_off, is_servable }
import ./reach { Reach, is_reach }
import ./stranded { are_cut_off }
import ./supply { Supply }

// It's for a pass that looks for faults after node `start` and before node `end`.
pub type Relay {
  pub readonly start: Size,
  pub readonly end: Size,
  pub readonly cap: Cap,
  last_child: List<Size?>,
  is_side: List<Bool>,
  leaving: List<Supply?>,
}

// The nodes before `done` have been dealt with. Any of those with a child that matters from
// position `next` on has its supply kept, unless there can be no fault below it.
pub spec fn Relay.is_ready(
  self,
  network: Network,
  catalog: [Booster],
  reaches: [Reach],
  done: Int,
  next: Int,
) -> Bool {
  size = network.nodes.size
  @last_child.size == size
    and @is_side.size == size
    and @leaving.size == size
    and (every at in 1..size {
      if (@start < at < @end and not is_cut_off(network, catalog, at))
          or @last_child[at] is not none {
        @last_child[network.nodes[at].parent] is some(last) and at <= last
      }
    })
    and (every at, kept in @leaving {
      if kept is some(supply) {
        is_clear(network, catalog, at)
          and is_leaving(network, catalog, at, supply, @cap.widest)
          and reaches.get(at) is some(reach)
          and is_inside(supply.plain, reach.leaving)
      }
    })
    and every at in 0..min(done, size) {
      if @last_child[at] is some(last) and last >= next and @leaving[at] is none {
        is_servable(network, catalog, at) or not is_clear(network, catalog, at)
      }
    }
}

pub fn Relay.new(
  network: Network,
  catalog: ProofOnly<List<Booster>>,
  cut_off: [Bool],
  start: Size,
  end: Size,
  cap: Cap,
) -> Relay {
  proved require are_cut_off(network, catalog, cut_off)
  claim never panics
  claim result.start == start and result.end == end and result.cap == cap
  claim every reaches: List<Reach> { result.is_ready(network, catalog, reaches, 0, 0) }

  Relay {
    start,
    end,
    cap,
    last_child: last_children(network, start, end, cut_off),
    is_side: side_links(network),
    leaving: network.nodes.map(_ => none),
  }
}

// Returns the spans that can arrive at the next node, or none if its branch doesn't matter, is
// inside one that can be served, or is behind a stranded booster.
pub fn Relay.receive(
  edit self,
  network: Network,
  catalog: [Booster],
  reaches: [Reach],
  at: Size,
) -> Supply? {
  proved require is_reach(network, catalog, reaches) and at < reaches.size
  proved require @is_ready(network, catalog, reaches, at, at)
  claim never panics
  claim @start == old @start and @end == old @end and @cap == old @cap
  claim if result is some(supply) {
    is_arriving(network, catalog, at, supply, @cap.widest)
      and is_inside(supply.plain, reaches[at].arriving)
      and not is_cut_off(network, catalog, at)
      and @is_ready(network, catalog, reaches, at, at + 1)
  } else {
    not (@start < at < @end and is_at_fault(network, catalog, at))
      and @is_ready(network, catalog, reaches, at + 1, at + 1)
  }

  if at == 0 { return Supply.of(reaches[0].arriving) }
  parent = network.nodes[at].parent
  proof if is_servable(network, catalog, parent) { child_is_servable(network, catalog, at) }

  sent = try @leaving[parent]
  supply =
    arriving_at(network, catalog, proof_only(reaches), at, sent, @is_side[at], proof_only(@cap))
  if @last_child[parent] == at { @leaving[parent] = none }
  supply
}

// Takes the spans that arrived at a node through it, and keeps them if a child will need them.
pub fn Relay.pass_on(
  edit self,
  network: Network,
  catalog: [Booster],
  reaches: [Reach],
  at: Size,
  take supply: Supply,
) {
  proved require is_reach(network, catalog, reaches) and at < reaches.size
  proved require is_safe(network, catalog, reaches, @cap)
  proved require @is_ready(network, catalog, reaches, at, at + 1)
  proved require is_arriving(network, catalog, at, supply, @cap.widest)
  proved require is_inside(supply.plain, reaches[at].arriving)
  proved require is_clear(network, catalog, at) and can_work(network, at, supply)
  claim never panics
  claim @start == old @start and @end == old @end and @cap == old @cap
  claim @is_ready(network, catalog, reaches, at + 1, at + 1)

  if @last_child[at] is not none {
    @leaving[at] = leaving_from(network, catalog, reaches, at, supply, @cap)
  }
}

// For each node, the last of its children whose branch has a node that's in doubt: one after
// `start` and before `end` that isn't cut off. The other branches don't need their spans.
fn last_children(network: Network, start: Size, end: Size, cut_off: [Bool]) -> List<Size?> {
  proved require cut_off.size == network.nodes.size
  claim result.size == network.nodes.size
  claim every at in 1..network.nodes.size {
    if (start < at < end and not cut_off[at]) or result[at] is not none {
      result[network.nodes[at].parent] is some(last) and at <= last
    }
  }

  var last_child: List<Size?> = network.nodes.map(_ => none)
  for at, node in reverse network.nodes {
    invariant every child in last_child {
      if child is some(last) { last >= at }
    }

    invariant every done in max(at, 1)..network.nodes.size {
      if (start < done < end and not cut_off[done]) or last_child[done] is not none {
        last_child[network.nodes[done].parent] is some(last) and done <= last
      }
    }

    matters = (start < at < end and not cut_off[at]) or last_child[at] is not none
    if at > 0 and matters and last_child[node.parent] is none { last_child[node.parent] = at }
  }

  last_child
}

// For each node, whether it's off to the side of its parent's largest branch. A path from the
// source has few of those, since each leaves at least half of the nodes behind.
fn side_links(network: Network) -> List<Bool> {
  claim never panics
  claim result.size == network.nodes.size

  // How many nodes are in each branch, and which child has the most so far, or 0 for none.
  var sizes = network.nodes.map(_ => 1), largest = network.nodes.map(_ => Size(0))
  for at in reverse 1..network.nodes.size {
    invariant every child in largest { child < sizes.size }
    invariant (every size in sizes { size > 0 }) and sizes[..max(at, 1)].sum() <= sizes.size

    parent = network.nodes[at].parent
    if largest[parent] == 0 or sizes[at] > sizes[largest[parent]] { largest[parent] = at }
    sizes[parent] += sizes[at]
  }

  var is_side = List<Bool>()
  for at, node in network.nodes { is_side.push(at > 0 and largest[node.parent] != at) }
  is_side
}
