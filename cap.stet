// How wide a span is worth following down the network.
//
// If values vary, a model with no lowest input makes ever wider spans, all the way down a line.
// They seldom matter, so a search starts with a cap, and only lifts it if that leaves it in doubt.

import ./network { Booster, Network, Range, varies }
import ./reach { Spread, max_level }
import ./rules { is_steady }

// Spans wider than `widest` may be left out. If it `is_exact`, none of those can arrive anyway.
pub data Cap { widest: Spread, is_exact: Bool }

pub const no_cap = Cap { widest: 2 * max_level, is_exact: true }

// A span that's left out can't be narrowed again by a model that sets the level.
pub spec fn is_safe(network: Network, catalog: [Booster], cap: Cap) -> Bool {
  if cap.is_exact {
    return cap.widest == 2 * max_level or is_steady(network, catalog)
  }

  every booster in catalog {
    booster.effect is :adds(_) or booster.input.high - booster.input.low <= cap.widest
  }
}

// No span that could arrive and lie in this range is left out.
pub fn Cap.spares(self, levels: Range) -> Bool { @is_exact or levels.width() <= @widest }

// It spares every need and working range that has two ends.
pub fn cap_for(network: Network, catalog: [Booster]) -> Cap {
  claim never panics
  claim is_safe(network, catalog, result)

  if not varies(network, catalog) { return Cap { widest: 0, is_exact: true } }
  var widest: Spread = 0
  for count, booster in catalog {
    invariant is_safe(network, catalog[..count], Cap { widest, is_exact: false })

    if booster.effect is :sets(_) and width_of(booster.input) is none { return no_cap }
    widest = max(widest, width_of(booster.input) else continue)
  }

  for node in network.nodes {
    invariant is_safe(network, catalog, Cap { widest, is_exact: false })

    needs = node.needs else continue
    widest = max(widest, width_of(needs) else continue)
  }

  Cap { widest, is_exact: false }
}

// Returns none if it's wider than any span can be, as a range with just one end is.
fn width_of(levels: Range) -> Spread? {
  if levels.width() <= 2 * max_level { Spread(levels.width()) } else { none }
}
