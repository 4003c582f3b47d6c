// A plan, the refusal of a branch, and what each of them promises. A caller can also get
// LevelTooLarge, from reach.stet, or CostTooLarge, from boosters.stet.

import ./bounds { bounds_at, is_same }
import ./network { Booster, Network, Range }
import ./reach { Spread }
import ./rules {
  Span, after_booster, is_fed, is_in_branch, is_legal, keeps_working, lies_in, passed_on,
  serves_branch, span_at,
}

// What happens at one node. `booster` is the one to buy, as a position in the catalog. `leaving` is
// the level after it or after a fitted one, and is the same as `arriving` if there's neither. If
// levels vary, those two are the lowest, and each spread is how far the highest is above that.
pub data Reading {
  name: Text,
  arriving: Int,
  booster: Size?,
  leaving: Int,
  arriving_spread: Spread = 0,
  leaving_spread: Spread = 0,
}

// From the lowest to the highest level that can arrive.
pub fn Reading.arriving_range(self) -> Range {
  claim result.low == @arriving and result.high == @arriving + @arriving_spread

  Range.between(@arriving, @arriving + @arriving_spread)
}

// From the lowest to the highest level that can leave.
pub fn Reading.leaving_range(self) -> Range {
  claim result.low == @leaving and result.high == @leaving + @leaving_spread

  Range.between(@leaving, @leaving + @leaving_spread)
}

pub spec fn span_in(reading: Reading) -> Span {
  Span { low: reading.arriving, spread: reading.arriving_spread }
}

pub spec fn span_out(reading: Reading) -> Span {
  Span { low: reading.leaving, spread: reading.leaving_spread }
}

// Has a reading for each of the network's nodes, in the same order.
pub data Plan { cost: Int, readings: List<Reading> }

// No placement serves the branch at the node called `branch` at all times. Under each, an endpoint
// in the branch can miss its need, or a booster can receive a level that it doesn't work at. That
// may be a fitted one, in the branch or on the way to it.
//
// `is_stranded` says that the cause is the booster that's fitted at that node: no placement keeps
// it and those on the way to it working. Otherwise each smaller branch inside this one can be
// served, taken alone.
//
// As long as the boosters above the node work, the level that arrives there is within `reach`. Not
// every level in `reach` need be possible. `is_varying` says that the source's level, a loss or a
// model's amount has more than one value.
pub data Unserved {
  branch: Text,
  reach: Range,
  is_varying: Bool = false,
  is_stranded: Bool = false,
}

Unserved is Shown {
  fn text(self) -> Text {
    within = "its level is within {@reach.low} to {@reach.high}"
    if @is_stranded {
      return "no placement keeps the booster fitted at {@branch} in its working range ({within})"
    }

    if @is_varying {
      return "the branch at {@branch} can't be served at all times by any one placement ({within})"
    }

    levels = if @reach.low == @reach.high {
      "the level that can reach it ({@reach.low})"
    } else {
      "any level that can reach it ({@reach.low} to {@reach.high}, perhaps with gaps)"
    }

    "the branch at {@branch} can't be served with {levels}"
  }
}

pub spec fn placement_of(readings: [Reading]) -> [Size?] {
  readings.map(reading => reading.booster)
}

// Each reading has its node's name, and the levels that come from working down from the source.
pub spec fn is_exact(network: Network, catalog: [Booster], readings: [Reading]) -> Bool {
  readings.size == network.nodes.size and every at, reading in readings {
    reading.name == network.nodes[at].name
      and span_in(reading) == span_at(network, catalog, placement_of(readings), at)
      and span_out(reading)
        == passed_on(network.nodes[at], catalog, reading.booster, span_in(reading))
  }
}

// At each node that has a fitted booster, nothing is bought, and that booster works and acts.
pub spec fn keeps_fitted(network: Network, readings: [Reading]) -> Bool {
  readings.size == network.nodes.size and every at, reading in readings {
    if network.nodes[at].fitted is some(fitted) {
      reading.booster is none
        and lies_in(span_in(reading), fitted.input)
        and span_out(reading) == after_booster(fitted.value, span_in(reading))
    }
  }
}

// What an Unserved says is true of this placement.
pub spec fn bears_out(
  network: Network,
  catalog: [Booster],
  placement: [Size?],
  unserved: Unserved,
) -> Bool {
  top = network.find(unserved.branch) else return false
  not serves_branch(network, catalog, placement, top)
    and (not (is_legal(network, catalog, placement) and is_fed(network, catalog, placement, top))
      or lies_in(span_at(network, catalog, placement, top), unserved.reach))
}

// Some placement serves the node's branch. This and the next two go by spans, and each has a twin
// in times.stet whose name ends in `_by_values`.
pub spec fn is_servable(network: Network, catalog: [Booster], top: Int) -> Bool {
  any placement: List<Size?> { serves_branch(network, catalog, placement, top) }
}

// The node has a fitted booster, and no placement keeps that and every booster on the way working.
pub spec fn is_stranded(network: Network, catalog: [Booster], at: Int) -> Bool {
  node = network.nodes.get(at) else return false
  node.fitted is not none
    and not any placement: List<Size?> { keeps_working(network, catalog, placement, at) }
}

// The node is fed through another whose booster is stranded.
pub spec fn is_cut_off(network: Network, catalog: [Booster], at: Int) -> Bool {
  any above in 0..at {
    is_in_branch(network, at, above) and is_stranded(network, catalog, above)
  }
}

// A refusal could name this node.
pub spec fn is_at_fault(network: Network, catalog: [Booster], at: Int) -> Bool {
  not is_servable(network, catalog, at) and not is_cut_off(network, catalog, at)
}

// The Unserved names the last node that's at fault, gives exactly that node's bounds, and says
// whether its booster is stranded.
pub spec fn names_the_last(network: Network, catalog: [Booster], unserved: Unserved) -> Bool {
  top = network.find(unserved.branch) else return false
  is_same(unserved.reach, bounds_at(network, catalog, top))
    and unserved.is_stranded == is_stranded(network, catalog, top)
    and is_at_fault(network, catalog, top)
    and every later in top + 1..network.nodes.size { not is_at_fault(network, catalog, later) }
}
