// Adds up the frontiers of a node's branches.
//
// Adding each to a running total would copy that total every time, which takes quadratic time at a
// hub. So a tally keeps a few subtotals, and only adds together those of about the same size.

import ./frontier { Frontier, total_of }
import ./network { Range }

pub type Tally { parts: List<Frontier> }
  // Each part is over twice the size of the next, so there are few. This is only for speed.
  claim every at in 1..@parts.size { @parts[at - 1].size() > 2 * @parts[at].size() }
  claim every level: Int { weight_in(@parts, level) <= Int.max_value() }

spec fn total_in(parts: [Frontier], level: Int) -> Int? {
  last = parts.last() else return 0
  total_of(total_in(parts[..parts.size - 1], level), last.cost(level))
}

pub spec fn weight_of(cost: Int?) -> Int { (cost else 0).abs() }

spec fn weight_in(parts: [Frontier], level: Int) -> Int {
  claim result >= 0

  last = parts.last() else return 0
  weight_in(parts[..parts.size - 1], level) + weight_of(last.cost(level))
}

pub spec fn Tally.cost(self, level: Int) -> Int? { total_in(@parts, level) }

// No subtotal is further from 0 than this, even at a level where another branch can't be served.
pub spec fn Tally.weight(self, level: Int) -> Int { weight_in(@parts, level) }

pub fn Tally.empty() -> Tally {
  claim every level: Int { result.cost(level) == 0 and result.weight(level) == 0 }

  Tally { parts: [] }
}

pub fn Tally.add(edit self, take branch: Frontier) {
  proved require every level: Int {
    @weight(level) + weight_of(branch.cost(level)) <= Int.max_value()
  }

  claim never panics
  claim every level: Int {
    @cost(level) == total_of((old self).cost(level), branch.cost(level))
      and @weight(level) <= (old self).weight(level) + weight_of(branch.cost(level))
  }

  var part = branch
  while @parts.last() is some(last) and last.size() <= 2 * part.size() {
    decreases @parts.size
    invariant every level: Int {
      total_of(total_in(@parts, level), part.cost(level))
          == total_of((old self).cost(level), (old branch).cost(level))
        and weight_in(@parts, level) + weight_of(part.cost(level))
          <= (old self).weight(level) + weight_of((old branch).cost(level))
    }

    part = last.with_branch(part)
    _ = @parts.pop()
  }

  @parts.push(part)
}

// Returns the cost of serving all of the branches, at these levels.
pub fn Tally.total(self, levels: Range) -> Frontier {
  proved require levels.high < Int.max_value()
  claim never panics
  claim every level: Int {
    result.cost(level) == if levels.has(level) { @cost(level) } else { none }
  }

  var total = Frontier.flat(levels, 0)
  for at, part in reverse @parts {
    invariant every level: Int {
      total_of(total_in(@parts[..at], level), total.cost(level))
          == (if levels.has(level) { @cost(level) } else { none })
        and (levels.has(level) or total.cost(level) is none)
        and weight_in(@parts[..at], level) + weight_of(total.cost(level)) <= @weight(level)
    }

    total = part.with_branch(total)
  }

  total
}
