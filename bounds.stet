// A node's bounds, and the limits on numbers, as README.md defines them. The claims about refusals
// are stated in these terms. None of this is ever run, and it shares nothing with reach.stet.

import ./network { Booster, Network, Node, Range }
import ./rules { boosted, is_within, tolerance_of }

// Like a Range, but its ends may be too large for an Int.
pub spec data Bounds { low: Int, high: Int }

pub spec fn is_same(range: Range, bounds: Bounds) -> Bool {
  range.low == bounds.low and range.high == bounds.high
}

// The bounds on the level that arrives at a node.
pub spec fn bounds_at(network: Network, catalog: [Booster], at: Int) -> Bounds {
  decreases (max(at, 0), 0)

  if not 0 < at < network.nodes.size {
    return Bounds { low: network.source_level, high: network.highest_source_level }
  }

  node = network.nodes[at]
  sent = bounds_after(network, catalog, node.parent)
  Bounds { low: sent.low - node.highest_loss, high: sent.high - node.loss }
}

// The bounds on the level that leaves it, which include those on the level that arrives.
pub spec fn bounds_after(network: Network, catalog: [Booster], at: Int) -> Bounds {
  decreases (max(at, 0), 1)

  arriving = bounds_at(network, catalog, at)
  node = network.nodes.get(at) else return arriving
  widened_at(node, catalog, arriving)
}

// A taken site counts as one with just its fitted model to choose from, or none.
pub spec fn widened_at(node: Node, catalog: [Booster], levels: Bounds) -> Bounds {
  if node.fitted is some(fitted) { return widened(levels, [fitted.value]) }
  if node.is_site { widened(levels, catalog) } else { levels }
}

// Takes in all that the boosters could make of these levels, and goes no further. A model counts
// at each single level that it works at, even if not all that could arrive would suit it.
pub spec fn widened(levels: Bounds, catalog: [Booster]) -> Bounds {
  claim result.low <= levels.low and levels.high <= result.high
  claim every booster in catalog {
    every level in levels.low..=levels.high {
      if is_within(level, booster.input) {
        result.low <= boosted(booster, level)
          and boosted(booster, level) + tolerance_of(booster) <= result.high
      }
    }
  }

  claim result.low == levels.low or any booster in catalog { can_give(booster, levels, result.low) }
  claim result.high == levels.high
    or any booster in catalog { can_give(booster, levels, result.high) }

  booster = catalog.last() else return levels
  others = widened(levels, catalog[..catalog.size - 1])
  low = max(levels.low, booster.input.low)
  high = min(levels.high, booster.input.high)
  if low > high { return others }
  Bounds {
    low: min(others.low, boosted(booster, low)),
    high: max(others.high, boosted(booster, high) + tolerance_of(booster)),
  }
}

spec fn can_give(booster: Booster, levels: Bounds, output: Int) -> Bool {
  any level in levels.low..=levels.high {
    is_within(level, booster.input)
      and 0 <= output - boosted(booster, level) <= tolerance_of(booster)
  }
}

pub spec fn is_in_limits(bounds: Bounds) -> Bool {
  -1_000_000_000_000_000_000 <= bounds.low and bounds.high <= 1_000_000_000_000_000_000
}

// The bounds of the first `count` nodes are within ±10^18, before and after any booster.
pub spec fn levels_fit(network: Network, catalog: [Booster], count: Int) -> Bool {
  every at in 0..count { is_in_limits(bounds_after(network, catalog, at)) }
}

// The node that has this name is the first whose bounds go beyond that.
pub spec fn is_first_too_large(network: Network, catalog: [Booster], name: Str) -> Bool {
  at = network.find(name) else return false
  levels_fit(network, catalog, at) and not is_in_limits(bounds_after(network, catalog, at))
}

// An Int holds the cost of putting any one model at every site that isn't taken.
pub spec fn costs_fit(network: Network, catalog: [Booster]) -> Bool {
  every booster in catalog {
    booster.cost * network.nodes.count(node => node.is_site) <= Int.max_value()
  }
}
