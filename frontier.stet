// The undominated combinations of cost and input for one branch: for each level that it could
// receive, the least that it costs to serve the branch.
//
// More isn't always better, since an endpoint or a booster can get too much. So one way to serve a
// branch only beats a dearer one at the levels where both work, and a frontier may have gaps.

import ./network { Range }
import ./reach { fits }

// From this level up to the next step, the branch costs this much, or can't be served if it's none.
data Step { from: Int, cost: Int? }

// The levels below the first step can't be served.
pub type Frontier { steps: List<Step> }
  claim is_rising(@steps)
  claim is_lean(@steps)

spec fn is_rising(steps: [Step]) -> Bool {
  every j in 0..steps.size {
    every i in 0..j { steps[i].from < steps[j].from }
  }
}

// Each step changes the cost. The answers would be the same without this, but not the speed.
spec fn is_lean(steps: [Step]) -> Bool {
  (steps.size == 0 or steps[0].cost is not none)
    and every at in 1..steps.size { steps[at].cost != steps[at - 1].cost }
}

spec fn all_below(steps: [Step], level: Int) -> Bool {
  every step in steps { step.from < level }
}

spec fn cost_in(steps: [Step], level: Int) -> Int? {
  claim fits(result)

  last = steps.last() else return none
  if last.from <= level { last.cost } else { cost_in(steps[..steps.size - 1], level) }
}

pub spec fn Frontier.cost(self, level: Int) -> Int? { cost_in(@steps, level) }

pub spec fn total_of(a: Int?, b: Int?) -> Int? {
  if a is some(x) and b is some(y) { x + y } else { none }
}

pub spec fn least_of(a: Int?, b: Int?) -> Int? {
  if a is some(x) and b is some(y) { min(x, y) } else { a else b }
}

// The first can be served, and the second can't or costs more.
pub spec fn is_cheaper(a: Int?, b: Int?) -> Bool { least_of(a, b) != b }

pub spec fn is_in_any(level: Int, ranges: [Range]) -> Bool {
  any range in ranges { range.low <= level <= range.high }
}

pub fn Frontier.empty() -> Frontier {
  claim every level: Int { result.cost(level) is none }

  Frontier { steps: [] }
}

// Has one cost at all of these levels, and serves no others.
pub fn Frontier.flat(levels: Range, cost: Int?) -> Frontier {
  proved require fits(levels.high + 1)
  claim never panics
  claim every level: Int {
    result.cost(level) == if levels.has(level) { cost } else { none }
  }

  var steps = List<Step>()
  step_to(edit steps, levels.low, cost)
  step_to(edit steps, levels.high + 1, none)
  Frontier { steps }
}

// How many steps it has.
pub fn Frontier.size(self) -> Size { @steps.size }

pub fn Frontier.serves_nothing(self) -> Bool {
  claim result == every level: Int { @cost(level) is none }

  proof if @steps.size > 0 { cut_at(@steps, 1, @steps[0].from) }

  @steps.is_empty()
}

pub fn Frontier.cost_at(self, level: Int) -> Int? {
  claim result == @cost(level)

  at = @count_by(level)
  if at > 0 { @steps[at - 1].cost } else { none }
}

// How many steps start within these levels, after the first of them.
pub fn Frontier.size_within(self, levels: Range) -> Size {
  claim never panics

  @count_by(levels.high) - @count_by(levels.low)
}

// From the lowest level that it serves to the highest.
pub fn Frontier.extent(self) -> Range? {
  claim never panics
  claim every level: Int {
    @cost(level) is none or (result is some(levels) and levels.has(level))
  }

  first = try @steps.first()
  last = @steps[@steps.size - 1]
  prove every level: Int { level >= first.from or @cost(level) is none }

  Range { low: first.from, high: if last.cost is none { last.from - 1 } else { Int.max_value() } }
}

// The widest range of levels at which the branch costs nothing, if there's one with two ends.
pub fn Frontier.widest_free(self) -> Range? {
  claim never panics
  claim if result is some(free) {
    every level in free.low..=free.high { @cost(level) == 0 }
  }

  var widest: Range? = none
  for at in 1..@steps.size {
    if @steps[at - 1].cost != 0 { continue }
    levels = Range { low: @steps[at - 1].from, high: @steps[at].from - 1 }
    prove every level in levels.low..=levels.high { @cost(level) == 0 } by {
      cut_at(@steps, at, level)
    }

    if widest is some(rival) and rival.width() >= levels.width() { continue }
    widest = levels
  }

  widest
}

// How many steps start at or below this level.
fn Frontier.count_by(self, level: Int) -> Size {
  claim result <= @steps.size
  claim every at, step in @steps { (at < result) == (step.from <= level) }
  claim @cost(level) == last_cost(@steps[..result])

  count = @steps.partition_point(step => step.from <= level)
  count
}

// The frontier as seen from the other side of a link or a booster, which accepts `levels`, adds
// `change` to them and costs `price`.
pub fn Frontier.through(self, levels: Range, change: Int, price: Int) -> Frontier {
  proved require fits(levels.low + change) and fits(levels.high + change) and fits(levels.high + 1)
  proved require every level in levels.low..=levels.high {
    fits(total_of(@cost(level + change), price))
  }

  claim never panics
  claim every level: Int {
    result.cost(level)
      == if levels.has(level) { total_of(@cost(level + change), price) } else { none }
  }

  low = levels.low + change
  high = levels.high + change
  var at = @count_by(low)
  var steps = List<Step>()
  step_to(edit steps, levels.low, if at > 0 { total(@steps[at - 1].cost, price) } else { none })
  while at < @steps.size and @steps[at].from <= high {
    invariant every level: Int {
      cost_in(steps, level)
        == if level >= levels.low {
          total_of(cost_in(@steps[..at], level + change), price)
        } else {
          none
        }
    }

    proof cut_at(@steps, at + 1, @steps[at].from)
    step_to(edit steps, @steps[at].from - change, total(@steps[at].cost, price))
    at += 1
  }

  step_to(edit steps, levels.high + 1, none)
  Frontier { steps }
}

// Serves both branches from one level.
pub fn Frontier.with_branch(self, other: Frontier) -> Frontier {
  proved require every level: Int { fits(total_of(@cost(level), other.cost(level))) }
  claim never panics
  claim every level: Int {
    result.cost(level) == total_of(@cost(level), other.cost(level))
  }

  Frontier { steps: merge(@steps, other.steps, :total) }
}

// Takes the cheaper of two ways to serve one branch, and drops what it dominates.
pub fn Frontier.or_cheaper(self, other: Frontier) -> Frontier {
  claim never panics
  claim every level: Int {
    result.cost(level) == least_of(@cost(level), other.cost(level))
  }

  Frontier { steps: merge(@steps, other.steps, :least) }
}

// Returns the levels where this way to serve a branch costs less than the other, or only it works.
pub fn Frontier.undercuts(self, other: Frontier) -> List<Range> {
  claim never panics
  claim every level: Int {
    is_in_any(level, result) == is_cheaper(@cost(level), other.cost(level))
  }

  served_ranges(merge(@steps, other.steps, :undercut))
}

fn served_ranges(steps: [Step]) -> List<Range> {
  proved require is_rising(steps)
  claim never panics
  claim every level: Int {
    is_in_any(level, result) == (cost_in(steps, level) is not none)
  }

  var ranges = List<Range>()
  for at, step in steps {
    invariant every level: Int {
      is_in_any(level, ranges)
        == (cost_in(steps[..at], level) is not none
          and (at == steps.size or level < steps[at].from))
    }

    if step.cost is none { continue }
    high = if steps.get(at + 1) is some(next) { next.from - 1 } else { Int.max_value() }
    ranges.push(Range { low: step.from, high })
  }

  ranges
}

// `undercut` only marks the levels where the first is cheaper, by giving them a cost of 0.
type Merge = total | least | undercut

spec fn merged(a: Int?, b: Int?, how: Merge) -> Int? {
  match how {
    :total => total_of(a, b)
    :least => least_of(a, b)
    :undercut => if is_cheaper(a, b) { 0 } else { none }
  }
}

fn merge(a: [Step], b: [Step], how: Merge) -> List<Step> {
  proved require is_rising(a) and is_rising(b)
  proved require how != :total
    or every level: Int { fits(total_of(cost_in(a, level), cost_in(b, level))) }
  claim never panics
  claim is_rising(result) and is_lean(result)
  claim every level: Int {
    cost_in(result, level) == merged(cost_in(a, level), cost_in(b, level), how)
  }

  var steps = List<Step>(), i: Size = 0, j: Size = 0
  var a_cost: Int? = none, b_cost: Int? = none
  while i < a.size or j < b.size {
    invariant a_cost == last_cost(a[..i]) and b_cost == last_cost(b[..j])
    invariant i == a.size or (all_below(steps, a[i].from) and all_below(b[..j], a[i].from))
    invariant j == b.size or (all_below(steps, b[j].from) and all_below(a[..i], b[j].from))
    invariant every level: Int {
      cost_in(steps, level) == merged(cost_in(a[..i], level), cost_in(b[..j], level), how)
    }

    from = if j == b.size or (i < a.size and a[i].from < b[j].from) { a[i].from } else { b[j].from }
    if i < a.size and a[i].from == from {
      a_cost = a[i].cost
      i += 1
    }

    if j < b.size and b[j].from == from {
      b_cost = b[j].cost
      j += 1
    }

    proof cut_at(a, i, from)
    proof cut_at(b, j, from)
    cost = match how {
      :total => total(a_cost, b_cost)
      :least => least(a_cost, b_cost)
      :undercut => if least(a_cost, b_cost) != b_cost { some(0) } else { none }
    }

    step_to(edit steps, from, cost)
  }

  steps
}

// Sets the cost from this level up. A step that would change nothing is left out, which is what
// keeps a frontier small.
fn step_to(edit steps: List<Step>, from: Int, cost: Int?) {
  proved require is_rising(steps) and is_lean(steps) and all_below(steps, from)
  claim is_rising(steps) and is_lean(steps) and all_below(steps, from + 1)
  claim every level: Int {
    cost_in(steps, level) == if level >= from { cost } else { cost_in(old steps, level) }
  }

  current = if steps.last() is some(last) { last.cost } else { none }
  if cost != current { steps.push(Step { from, cost }) }
}

spec fn last_cost(steps: [Step]) -> Int? {
  if steps.last() is some(last) { last.cost } else { none }
}

// The steps above a level make no difference to its cost.
proof fn cut_at(steps: [Step], at: Int, level: Int) {
  require 0 <= at <= steps.size, every i in at..steps.size { level < steps[i].from }
  claim cost_in(steps, level) == cost_in(steps[..at], level)
}

pub fn total(a: Int?, b: Int?) -> Int? { (try a) + (try b) }

pub fn least(a: Int?, b: Int?) -> Int? {
  if a is some(x) and b is some(y) { min(x, y) } else { a else b }
}
