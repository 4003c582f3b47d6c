// What a branch costs if nothing is bought at its top node. On the way up, only this knows about
// fitted boosters.
//
// A node with none is like one whose booster adds nothing. So is one whose booster sets the level,
// since what lies behind that costs the same whatever is placed above. It can't sway those choices,
// so if it can be served, it counts as free from there up.

import ./frontier_stack { FrontierStack }
import ./layers { Layers, bare_cost }
import ./network { Node, Range }
import ./optimum { carried }
import ./reach { Reach, Spread, covers_booster, is_bounded, is_within_limits, max_level }
import ./rules { Span, after_fitted, lies_in }
import ./spans { Offset }

// A span that's within `accepted` is raised by `gain` and widened by `tolerance`, and then costs
// what `below` says. No other span can be served.
pub type Passage {
  pub readonly accepted: Range?,
  pub readonly below: Layers,
  gain: Offset = 0,
  tolerance: Spread = 0,
}
  claim is_bounded(@accepted)
  claim if @accepted is some(levels) {
    -max_level <= levels.low + @gain and levels.high + @gain + @tolerance <= max_level
  }

pub spec fn Passage.accepts(self, span: Span) -> Bool {
  @accepted is some(levels) and lies_in(span, levels)
}

pub spec fn Passage.cost(self, span: Span) -> Int? {
  if @accepts(span) { @below.cost(span.low + @gain, span.spread + @tolerance) } else { none }
}

pub spec fn Passage.has_layer(self, spread: Int) -> Bool { @below.has_layer(spread + @tolerance) }

// `below` is the cost of the node's children, by the span that leaves it.
pub fn Passage.of(node: Node, reach: Reach, take below: Layers) -> Passage {
  proved require is_within_limits(reach)
  proved require if node.fitted is some(fitted) { covers_booster(reach, fitted.value) }
  claim never panics
  claim result.accepted == node.accepted(reach.arriving)
  claim if node.is_site { identical(result.below, old below) }
  claim every span: Span {
    leaving = after_fitted(node, span)
    if span.spread >= 0 and result.accepts(span) {
      result.cost(span) == carried(node, (old below).cost(leaving.low, leaving.spread))
    }
  }

  claim every spread: Spread {
    if result.has_layer(spread) {
      any wider: Spread { wider >= spread and (old below).has_layer(wider) }
    }
  }

  accepted = node.accepted(reach.arriving) else return Passage { accepted: none, below }
  fitted = node.fitted else return Passage { accepted, below }
  tolerance = Spread(fitted.tolerance())
  match fitted.effect {
    :adds(gain) => Passage { accepted, below, gain, tolerance }
    :sets(level) => {
      served: Range? = if below.cost_at(level, tolerance) is none { none } else { accepted }
      Passage { accepted, below: Layers.free(served) }
    }
  }
}

// The lowest levels of the spans that it accepts with this spread, if there are any.
pub fn Passage.lows_for(self, spread: Spread) -> Range? { @accepted?.lows_for(spread) }

// The costs for one spread, by the lowest level that arrives.
pub fn Passage.frontier(self, spread: Spread) -> FrontierStack {
  claim never panics
  claim every level: Int { result.cost(level) == @cost(Span { low: level, spread }) }

  lows = @lows_for(spread) else return FrontierStack.empty()
  @below.moved(spread + @tolerance, lows, @gain)
}

// The levels that may arrive, for the spreads that have no layer.
pub fn Passage.bare(self) -> Range? {
  claim never panics
  claim if result is some(levels) {
    @accepted is some(all) and all.low <= levels.low and levels.high <= all.high
  }

  claim every span: Span {
    if span.spread >= 0 and not @has_layer(span.spread) {
      bare_cost(result, span.low, span.spread) == @cost(span)
    }
  }

  lows = try @below.bare?.lows_for(@tolerance)
  (try @accepted).overlap(Range { low: lows.low - @gain, high: lows.high - @gain })
}
