// Works up from the leaves, to find the levels at which each branch could be served. It's like
// upward.stet without the costs, but it keeps each branch's answer.

import ./levels { Levels }
import ./network { Booster, Network, Range }
import ./reach { Reach, covers, is_reach }
import ./rules { boosted, can_feed, can_serve, is_within, single }

// `hopeless` is the last node whose branch no level within its bounds could serve, or else the
// source. From there on, each node has all the levels within its bounds that serve its branch. No
// earlier node can be the last at fault, so those may have only some of theirs.
pub data Serving { levels: List<Levels>, hopeless: Size }

// An earlier node's levels only save work on the way down, which isn't worth more ranges than this.
const max_optional_size = 100

// These levels are within the node's bounds and serve its branch. If `is_whole`, no others do.
pub spec fn is_serving(
  network: Network,
  catalog: [Booster],
  at: Int,
  reach: Reach,
  levels: Levels,
  is_whole: Bool,
) -> Bool {
  every level: Int {
    serves = is_within(level, reach.arriving) and can_serve(network, catalog, at, single(level))
    if levels.has(level) { serves } else { not (is_whole and serves) }
  }
}

// The same for the levels that leave the node, and its children from position `first` on.
spec fn is_feeding(
  network: Network,
  catalog: [Booster],
  at: Int,
  first: Int,
  reach: Reach,
  levels: Levels,
  is_whole: Bool,
) -> Bool {
  every level: Int {
    feeds = is_within(level, reach.leaving) and can_feed_from(network, catalog, at, first, level)
    if levels.has(level) { feeds } else { not (is_whole and feeds) }
  }
}

spec fn can_feed_from(
  network: Network,
  catalog: [Booster],
  at: Int,
  first: Int,
  level: Int,
) -> Bool {
  every child in max(first, 0)..network.nodes.size {
    node = network.nodes[child]
    node.parent != at or can_serve(network, catalog, child, single(level - node.loss))
  }
}

pub fn serving_of(network: Network, catalog: [Booster], reaches: [Reach]) -> Serving {
  proved require is_reach(network, catalog, reaches)
  claim never panics
  claim result.levels.size == reaches.size and result.hopeless < reaches.size
  claim result.hopeless == 0 or result.levels[result.hopeless].size() == 0
  claim every at, levels in result.levels {
    is_serving(network, catalog, at, reaches[at], levels, at >= result.hopeless)
  }

  // Until a node's turn comes, it has the levels that could leave it and serve its children so far.
  var levels = reaches.map(reach => Levels.of(reach.leaving))
  var hopeless: Size = 0
  for at, node in reverse network.nodes {
    invariant hopeless == 0 or (at <= hopeless < levels.size and levels[hopeless].size() == 0)
    invariant every other in 0..at {
      is_feeding(network, catalog, other, at, reaches[other], levels[other], hopeless == 0)
    }

    invariant every later in at..levels.size {
      is_serving(network, catalog, later, reaches[later], levels[later], later >= hopeless)
    }

    var served =
      serve_node(network, catalog, at, reaches[at], levels[at], proof_only(hopeless == 0))
    if hopeless == 0 and served.size() == 0 { hopeless = at }
    if at < hopeless and served.size() > max_optional_size { served = Levels.empty() }
    prove is_serving(network, catalog, at, reaches[at], served, at >= hopeless)
    if at > 0 {
      linked = served.through(reaches[node.parent].leaving, -node.loss)
      levels[node.parent] = levels[node.parent].intersection(linked)
    }

    levels[at] = served
  }

  Serving { levels, hopeless }
}

// Given the levels that may leave a node, returns those that may arrive there.
fn serve_node(
  network: Network,
  catalog: [Booster],
  at: Size,
  reach: Reach,
  feeding: Levels,
  is_whole: ProofOnly<Bool>,
) -> Levels {
  proved require at < network.nodes.size and covers(reach, network.nodes[at].is_site, catalog)
  proved require is_feeding(network, catalog, at, at + 1, reach, feeding, is_whole)
  claim never panics
  claim is_serving(network, catalog, at, reach, result, is_whole)

  node = network.nodes[at]
  accepted = reach.arriving.overlap(node.needs else reach.arriving) else return Levels.empty()
  prove every level: Int {
    can_feed_from(network, catalog, at, at + 1, level)
      == can_feed(network, catalog, at, single(level))
  }

  var levels = feeding.through(accepted, 0)
  if not node.is_site { return levels }
  for count, booster in catalog {
    invariant every level: Int {
      levels.has(level)
        == (accepted.has(level)
          and (feeding.has(level) or any model in catalog[..count] {
            is_within(level, model.input) and feeding.has(boosted(model, level))
          }))
    }

    input = accepted.overlap(booster.input) else continue
    match booster.effect {
      :adds(gain) => levels = levels.union(feeding.through(input, gain))
      :sets(level) => if feeding.has_any_in(Range.between(level, level)) {
        levels = levels.union(Levels.of(input))
      }
    }
  }

  levels
}
