// Adds up the costs of a node's branches.
//
// Adding each to a running total would copy that total every time, which takes quadratic time at a
// hub. So a tally keeps a few subtotals, and only adds together those of about the same size.

import ./frontier { total_of }
import ./layers { Layers, bare_cost }
import ./network { Range }
import ./reach { Spread, is_bounded }

pub type Tally { parts: List<Layers> }
  // Each part is over twice the size of the next, so there are few. This is only for speed.
  claim every at in 1..@parts.size { @parts[at - 1].size() > 2 * @parts[at].size() }
  claim every level: Int, spread: Spread { weight_in(@parts, level, spread) <= Int.max_value() }

spec fn total_in(parts: [Layers], level: Int, spread: Int) -> Int? {
  last = parts.last() else return 0
  total_of(total_in(parts[..parts.size - 1], level, spread), last.cost(level, spread))
}

pub spec fn weight_of(cost: Int?) -> Int { (cost else 0).abs() }

spec fn weight_in(parts: [Layers], level: Int, spread: Int) -> Int {
  claim result >= 0

  last = parts.last() else return 0
  weight_in(parts[..parts.size - 1], level, spread) + weight_of(last.cost(level, spread))
}

pub spec fn Tally.cost(self, level: Int, spread: Int) -> Int? { total_in(@parts, level, spread) }

// No subtotal is further from 0 than this, even at a level where another branch can't be served.
pub spec fn Tally.weight(self, level: Int, spread: Int) -> Int { weight_in(@parts, level, spread) }

pub spec fn Tally.has_layer(self, spread: Int) -> Bool { has_layer(@parts, spread) }

spec fn has_layer(parts: [Layers], spread: Int) -> Bool {
  any part in parts { part.has_layer(spread) }
}

pub fn Tally.empty() -> Tally {
  claim every spread: Spread { not result.has_layer(spread) }
  claim every level: Int, spread: Spread {
    result.cost(level, spread) == 0 and result.weight(level, spread) == 0
  }

  Tally { parts: [] }
}

pub fn Tally.add(edit self, take branch: Layers) {
  proved require every level: Int, spread: Spread {
    @weight(level, spread) + weight_of(branch.cost(level, spread)) <= Int.max_value()
  }

  claim never panics
  claim every level: Int, spread: Spread {
    @cost(level, spread) == total_of((old self).cost(level, spread), branch.cost(level, spread))
      and @weight(level, spread)
        <= (old self).weight(level, spread) + weight_of(branch.cost(level, spread))
  }

  claim every spread: Spread {
    if @has_layer(spread) {
      (old self).has_layer(spread) or (old branch).has_layer(spread)
    }
  }

  var part = branch
  while @parts.last() is some(last) and last.size() <= 2 * part.size() {
    decreases @parts.size

    invariant every level: Int, spread: Spread {
      total_of(total_in(@parts, level, spread), part.cost(level, spread))
          == total_of((old self).cost(level, spread), (old branch).cost(level, spread))
        and weight_in(@parts, level, spread) + weight_of(part.cost(level, spread))
          <= (old self).weight(level, spread) + weight_of((old branch).cost(level, spread))
    }

    part = last.with_branch(part)
    _ = @parts.pop()
  }

  @parts.push(part)
}

// Returns the cost of serving all of the branches, for the spans within these levels.
pub fn Tally.total(self, levels: Range) -> Layers {
  proved require is_bounded(levels)
  claim never panics
  claim every level: Int, spread: Spread {
    result.cost(level, spread) == total_of(@cost(level, spread), bare_cost(levels, level, spread))
  }

  claim every spread: Spread {
    if result.has_layer(spread) { @has_layer(spread) }
  }

  var total = Layers.free(levels)
  for at, part in reverse @parts {
    invariant every level: Int, spread: Spread {
      total_of(total_in(@parts[..at], level, spread), total.cost(level, spread))
          == total_of(@cost(level, spread), bare_cost(levels, level, spread))
        and weight_in(@parts[..at], level, spread) + weight_of(total.cost(level, spread))
          <= @weight(level, spread)
    }

    total = part.with_branch(total)
  }

  total
}
