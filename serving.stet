// Works up from the leaves, to find the levels at which each branch could be served. It's like
// upward.stet without the costs, but it keeps every branch's answer, and doesn't stop at a bad one.

import ./levels { Levels }
import ./network { Booster, Network, Range }
import ./reach { Reach, covers, is_reach, is_reach_at }
import ./rules { boosted, can_feed, can_serve, is_satisfied, is_within }

// These are just the levels within the node's bounds at which its branch can be served.
pub spec fn is_serving(
  network: Network,
  catalog: [Booster],
  at: Int,
  reach: Reach,
  levels: Levels,
) -> Bool {
  every level: Int {
    levels.has(level)
      == (is_within(level, reach.arriving) and can_serve(network, catalog, at, level))
  }
}

// These are just the levels that can leave the node and serve its children from position `first`
// on.
spec fn is_feeding(
  network: Network,
  catalog: [Booster],
  at: Int,
  first: Int,
  reach: Reach,
  levels: Levels,
) -> Bool {
  every level: Int {
    levels.has(level)
      == (is_within(level, reach.leaving) and every child in max(first, 0)..network.nodes.size {
        node = network.nodes[child]
        node.parent != at or can_serve(network, catalog, child, level - node.loss)
      })
  }
}

pub fn serving_levels(network: Network, catalog: [Booster], reaches: [Reach]) -> List<Levels> {
  proved require is_reach(network, catalog, reaches)
  claim never panics
  claim result.size == reaches.size
  claim every at, levels in result { is_serving(network, catalog, at, reaches[at], levels) }

  // Until a node's turn comes, it has the levels that could leave it and serve its children so far.
  var serving = reaches.map(reach => Levels.of(reach.leaving))
  for at, node in reverse network.nodes {
    serving[at] = serve_node(network, catalog, at, reaches[at], serving[at])
    if at > 0 {
      linked = serving[at].through(reaches[node.parent].leaving, -node.loss)
      serving[node.parent] = serving[node.parent].intersection(linked)
    }
  }

  serving
}

// Given the levels that may leave a node, returns those that may arrive there.
fn serve_node(
  network: Network,
  catalog: [Booster],
  at: Size,
  reach: Reach,
  feeding: Levels,
) -> Levels {
  proved require at < network.nodes.size and covers(reach, network.nodes[at].is_site, catalog)
  proved require is_feeding(network, catalog, at, at + 1, reach, feeding)
  claim never panics
  claim is_serving(network, catalog, at, reach, result)

  node = network.nodes[at]
  accepted = reach.arriving.overlap(node.needs else reach.arriving) else return Levels.empty()
  var levels = feeding.through(accepted, 0)
  if not node.is_site { return levels }
  for booster in catalog {
    input = accepted.overlap(booster.input) else continue
    match booster.effect {
      :adds(gain) => levels = levels.union(feeding.through(input, gain))
      :sets(level) => if feeding.has_any_in(Range.between(level, level)) {
        levels = levels.union(Levels.of(input))
      }
    }
  }

  levels
}
