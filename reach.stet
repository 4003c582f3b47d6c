// Works down from the source, to bound the levels that any placement could bring to each node.
//
// A frontier only has to cover those levels. Without the bounds, one on a long line would have a
// step for every booster that an impossibly strong input could save.

import ./bounds {
  Bounds, bounds_after, bounds_at, is_first_too_large, is_in_limits, is_same, levels_fit, widened,
  widened_at,
}
import ./network { Booster, Network, Node, Range }
import ./rules {
  boosted, fitted_works, has_modest_amounts, has_modest_levels, is_fed, is_legal, is_within,
  lies_in, span_after, span_at, tolerance_of,
}

// Levels stay this close to 0, so that the sums and differences of a few of them fit in an Int.
pub const max_level = 1_000_000_000_000_000_000

// How far the highest level that can be at some point is above the lowest, under one placement.
pub type Spread = Int where 0 <= it <= 2 * max_level

pub spec fn is_bounded(range: Range?) -> Bool {
  if range is some(levels) { -max_level <= levels.low and levels.high <= max_level } else { true }
}

// An Int can hold this. A spec function's numbers have no limit.
pub spec fn fits(number: Int?) -> Bool { Int.min_value() <= (number else 0) <= Int.max_value() }

// The levels before and after a node's booster. Not every level inside them need be possible.
pub data Reach { arriving: Range, leaving: Range }

// This is the first node whose bounds, before or after a booster, go too far from 0 to work with.
pub data LevelTooLarge { node: Text }

LevelTooLarge is Shown {
  fn text(self) -> Text {
    "the level at {@node} could be further from 0 than {max_level}"
  }
}

// No allowed placement takes any level outside these bounds.
pub spec fn is_reach(network: Network, catalog: [Booster], reaches: [Reach]) -> Bool {
  reaches.size == network.nodes.size
    and every at in 0..reaches.size { is_reach_at(network, catalog, reaches, at) }
}

pub spec fn is_reach_at(network: Network, catalog: [Booster], reaches: [Reach], at: Int) -> Bool {
  reach = reaches.get(at) else return false
  node = network.nodes.get(at) else return false
  is_linked = if at == 0 {
    reach.arriving.low == network.source_level
      and reach.arriving.high == network.highest_source_level
  } else {
    node.parent < at
      and reach.arriving.low == reaches[node.parent].leaving.low - node.highest_loss
      and reach.arriving.high == reaches[node.parent].leaving.high - node.loss
  }

  is_linked and covers_node(reach, node, catalog)
}

// The levels that leave take in those that arrive, and all of them are within the limits.
pub spec fn is_within_limits(reach: Reach) -> Bool {
  -max_level <= reach.leaving.low <= reach.arriving.low
    and reach.arriving.high <= reach.leaving.high <= max_level
}

// It's within the limits, and takes in what any booster that the node could have puts out.
pub spec fn covers_node(reach: Reach, node: Node, catalog: [Booster]) -> Bool {
  is_within_limits(reach)
    and (not node.is_site or covers_catalog(reach, catalog))
    and if node.fitted is some(fitted) { covers_booster(reach, fitted.value) } else { true }
}

pub spec fn covers_catalog(reach: Reach, catalog: [Booster]) -> Bool {
  every booster in catalog { covers_booster(reach, booster) }
}

pub spec fn covers_booster(reach: Reach, booster: Booster) -> Bool {
  low = max(reach.arriving.low, booster.input.low)
  high = min(reach.arriving.high, booster.input.high)
  low > high
    or (is_within(boosted(booster, low), reach.leaving)
      and is_within(boosted(booster, high) + tolerance_of(booster), reach.leaving))
}

// These are just the bounds that bounds.stet defines, and no wider.
pub spec fn are_bounds(network: Network, catalog: [Booster], reaches: [Reach]) -> Bool {
  every at, reach in reaches {
    is_same(reach.arriving, bounds_at(network, catalog, at))
      and is_same(reach.leaving, bounds_after(network, catalog, at))
  }
}

// How far from 0 the range goes.
spec fn extent(range: Range) -> Int { max(-range.low, range.high) }

pub fn reaches_of(network: Network, catalog: [Booster]) -> List<Reach> fails LevelTooLarge {
  claim if succeeds {
    is_reach(network, catalog, result) and are_bounds(network, catalog, result)
  }

  claim succeeds == levels_fit(network, catalog, network.nodes.size)
  claim if fails problem { is_first_too_large(network, catalog, problem.node) }
  claim if has_modest_levels(network, catalog) { succeeds }

  var reaches = List<Reach>()
  for at, node in network.nodes {
    invariant are_bounds(network, catalog, reaches) and levels_fit(network, catalog, at)
    invariant if has_modest_levels(network, catalog) {
      every reach in reaches { extent(reach.leaving) <= at * 2_000_000_000 }
    }

    arriving = if at == 0 {
      bounded(network.source_level, network.highest_source_level)
    } else {
      sent = reaches[node.parent].leaving
      bounded(i128(sent.low) - node.highest_loss, i128(sent.high) - node.loss)
    }

    reach = reach_from(arriving else fail LevelTooLarge { node: node.name }, node, catalog)
    reaches.push(reach else fail LevelTooLarge { node: node.name })
  }

  reaches
}

// Returns none if a booster could put out a level that's too large.
fn reach_from(arriving: Range, node: Node, catalog: [Booster]) -> Reach? {
  proved require -max_level <= arriving.low and arriving.high <= max_level
  claim if result is some(reach) {
    reach.arriving == arriving and covers_node(reach, node, catalog)
  }

  spec after = widened_at(node, catalog, Bounds { low: arriving.low, high: arriving.high })
  claim if result is some(reach) { is_same(reach.leaving, after) } else { not is_in_limits(after) }

  // A taken site counts as one with just its own model to choose from.
  if node.fitted is some(fitted) { return reach_with(arriving, [fitted.value]) }
  if node.is_site { reach_with(arriving, catalog) } else { Reach { arriving, leaving: arriving } }
}

// The same, for a site that may have any of these models, or none.
fn reach_with(arriving: Range, models: [Booster]) -> Reach? {
  proved require -max_level <= arriving.low and arriving.high <= max_level
  claim if result is some(reach) {
    reach.arriving == arriving and is_within_limits(reach) and covers_catalog(reach, models)
  }

  spec before = Bounds { low: arriving.low, high: arriving.high }
  spec after = widened(before, models)
  claim if result is some(reach) { is_same(reach.leaving, after) } else { not is_in_limits(after) }

  spec can_grow = extent(arriving) <= max_level / 2
    and every booster in models { has_modest_amounts(booster) }
  claim if can_grow {
    result is some(reach) and extent(reach.leaving) <= extent(arriving) + 1_000_000_000
  }

  var reach = Reach { arriving, leaving: arriving }
  for count, booster in models {
    invariant is_same(reach.leaving, widened(before, models[..count]))

    input = arriving.overlap(booster.input) else continue
    amounts = booster.amounts()
    output = try match booster.effect {
      :adds(_) => bounded(i128(input.low) + amounts.low, i128(input.high) + amounts.high)
      :sets(_) => bounded(amounts.low, amounts.high)
    }

    reach.leaving = Range {
      low: min(reach.leaving.low, output.low),
      high: max(reach.leaving.high, output.high),
    }
  }

  reach
}

fn bounded(low: i128, high: i128) -> Range? {
  require low <= high

  if low < -max_level or high > max_level { return none }
  Range { low: Int(low), high: Int(high) }
}

pub proof fn span_is_in_reach(
  network: Network,
  catalog: [Booster],
  reaches: [Reach],
  placement: [Size?],
  at: Int,
) {
  require is_reach(network, catalog, reaches), is_legal(network, catalog, placement)
  require 0 <= at < network.nodes.size, is_fed(network, catalog, placement, at)
  decreases at

  spec span = span_at(network, catalog, placement, at)
  claim lies_in(span, reaches[at].arriving)
  claim if fitted_works(network.nodes[at], span) {
    lies_in(span_after(network, catalog, placement, at), reaches[at].leaving)
  }

  if at > 0 {
    span_is_in_reach(network, catalog, reaches, placement, network.nodes[at].parent)
  }
}
