// How wide a span is worth following down the network.
//
// If values vary, a model with no lowest input makes ever wider spans, all the way down a line.
// They seldom matter, so a search starts with a cap, and only lifts it if that leaves it in doubt.

import ./network { Booster, Network, Range, varies }
import ./reach { Reach, Spread, is_bounded, is_reach, max_level }
import ./rules { is_steady }

// Spans wider than `widest` may be left out. If it `is_exact`, none of those can arrive anyway.
pub data Cap { widest: Spread, is_exact: Bool }

pub const no_cap = Cap { widest: 2 * max_level, is_exact: true }

// A span that's left out can't be narrowed again by a model that sets the level.
pub spec fn is_safe(network: Network, catalog: [Booster], reaches: [Reach], cap: Cap) -> Bool {
  if cap.is_exact {
    return cap.widest == 2 * max_level or is_steady(network, catalog)
  }

  every booster in catalog {
    booster.effect is :adds(_)
      or every reach in reaches { shared_width(booster.input, reach.arriving) <= cap.widest }
  }
}

spec fn shared_width(a: Range, b: Range) -> Int { min(a.high, b.high) - max(a.low, b.low) }

// No span that could arrive and lie in this range is left out.
pub fn Cap.spares(self, levels: Range) -> Bool { @is_exact or levels.width() <= @widest }

// It spares every need and working range that has two ends.
pub fn cap_for(network: Network, catalog: [Booster], reaches: [Reach]) -> Cap {
  proved require is_reach(network, catalog, reaches)
  claim never panics
  claim is_safe(network, catalog, reaches, result)

  if not varies(network, catalog) { return Cap { widest: 0, is_exact: true } }

  var bounds = reaches[0].arriving
  for count, reach in reaches {
    invariant is_bounded(bounds)
    invariant every done in reaches[..count] {
      bounds.low <= done.arriving.low and done.arriving.high <= bounds.high
    }

    bounds = reach.arriving.joined(bounds)
  }

  var widest: Spread = 0
  for count, booster in catalog {
    invariant is_safe(network, catalog[..count], reaches, Cap { widest, is_exact: false })

    input = if booster.effect is :sets(_) {
      booster.input.overlap(bounds) else continue
    } else {
      booster.input
    }

    widest = max(widest, width_of(input) else continue)
  }

  for node in network.nodes {
    if node.needs is some(needs) and width_of(needs) is some(width) { widest = max(widest, width) }
    if node.fitted is some(fitted) and width_of(fitted.input) is some(width) {
      widest = max(widest, width)
    }
  }

  Cap { widest, is_exact: false }
}

// Returns none if it's wider than any span can be, as a range with just one end is.
fn width_of(levels: Range) -> Spread? {
  if levels.width() <= 2 * max_level { Spread(levels.width()) } else { none }
}
