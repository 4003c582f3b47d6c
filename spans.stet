// A set of spans, such as those that different placements can bring to a node.
//
// Of the spans that start at one level it keeps just the narrowest, since that fits wherever the
// others do. A supply measures levels and spreads from a span of its own, so either may be
// negative.

import ./network { Range }
import ./reach { fits, max_level }

// No two levels are further apart than this.
pub type Offset = Int where -2 * max_level <= it <= 2 * max_level

// A span with this spread starts at each level from `low` to `high`.
data Run { low: Offset, high: Offset, spread: Int } where low <= high

pub type Spans { runs: List<Run> }
  claim is_ordered(@runs)

spec fn is_ordered(runs: [Run]) -> Bool {
  every j in 0..runs.size {
    every i in 0..j { runs[i].high < runs[j].low }
  }
}

spec fn ends_before(runs: [Run], level: Int) -> Bool {
  every run in runs { run.high < level }
}

spec fn spread_in(runs: [Run], level: Int) -> Int? {
  claim every run in runs {
    if run.low <= level <= run.high and is_ordered(runs) { result == run.spread }
  }

  claim result is none or any run in runs { run.low <= level <= run.high }

  last = runs.last() else return none
  if last.low <= level <= last.high { last.spread } else { spread_in(runs[..runs.size - 1], level) }
}

// The spread of the span that starts at this level, if there is one.
pub spec fn Spans.spread(self, level: Int) -> Int? {
  claim result is none or -2 * max_level <= level <= 2 * max_level

  spread_in(@runs, level)
}

// The same, but none unless that span starts in the window and ends by its top.
pub spec fn fitting(spread: Int?, level: Int, window: Range) -> Int? {
  if spread is some(width) and window.low <= level <= window.high and level + width <= window.high {
    spread
  } else {
    none
  }
}

// In these, a spread is none where there's no span.
pub spec fn widened_by(spread: Int?, growth: Int) -> Int? {
  if spread is some(width) { width + growth } else { none }
}

pub spec fn narrower_of(a: Int?, b: Int?) -> Int? {
  if a is some(x) and b is some(y) { min(x, y) } else { a else b }
}

// The first is a span's, and the second is wider or none.
pub spec fn is_narrower(a: Int?, b: Int?) -> Bool { narrower_of(a, b) != b }

pub spec fn is_at_most(spread: Int?, limit: Int) -> Bool {
  spread is some(width) and width <= limit
}

// The spread, or none if it's wider than `widest`.
pub spec fn capped(spread: Int?, widest: Int) -> Int? {
  if is_at_most(spread, widest) { spread } else { none }
}

pub spec fn is_near(window: Range) -> Bool {
  -2 * max_level <= window.low and window.high <= 2 * max_level
}

pub fn Spans.empty() -> Spans {
  claim every level: Int { result.spread(level) is none }

  Spans { runs: [] }
}

pub fn Spans.of(low: Offset, spread: Int) -> Spans {
  claim every level: Int {
    result.spread(level) == if level == low { spread } else { none }
  }

  Spans { runs: [Run { low, high: low, spread }] }
}

// How many runs it has.
pub fn Spans.size(self) -> Size { @runs.size }

// The spans that lie in `window`, once each is lowered by `change` and its spread grows by
// `growth`.
pub fn Spans.through(self, window: Range, change: Int, growth: Int) -> Spans {
  proved require is_near(window) and fits(window.low + change) and fits(window.high + change)
  proved require every level: Int { fits(widened_by(@spread(level), growth)) }
  claim never panics
  claim every level: Int {
    result.spread(level) == fitting(widened_by(@spread(level + change), growth), level, window)
  }

  first = @count_below(window.low + change)
  var end = first
  while end < @runs.size and @runs[end].low <= window.high + change {
    invariant every at in first..end { @runs[at].low <= window.high + change }

    end += 1
  }

  var runs = List<Run>()
  runs.reserve_exact(end - first)
  for at in first..end {
    invariant is_ordered(runs) and (at == @runs.size or ends_before(runs, @runs[at].low - change))
    invariant every level: Int {
      spread_in(runs, level)
        == fitting(widened_by(spread_in(@runs[..at], level + change), growth), level, window)
    }

    prove @spread(@runs[at].low) == @runs[at].spread
    if @runs[at].through(window, change, growth) is some(run) { runs.push(run) }
  }

  Spans { runs }
}

// Whether `through` would find any.
pub fn Spans.has_any_in(self, window: Range, change: Int, growth: Int) -> Bool {
  proved require is_near(window) and fits(window.low + change) and fits(window.high + change)
  proved require every level: Int { fits(widened_by(@spread(level), growth)) }
  claim never panics
  claim result == any level: Int {
    fitting(widened_by(@spread(level + change), growth), level, window) is not none
  }

  var at = @count_below(window.low + change)
  while at < @runs.size and @runs[at].low <= window.high + change {
    invariant every level: Int {
      fitting(widened_by(spread_in(@runs[..at], level + change), growth), level, window) is none
    }

    prove @spread(@runs[at].low) == @runs[at].spread
    if @runs[at].through(window, change, growth) is some(run) {
      prove fitting(widened_by(@spread(run.low + change), growth), run.low, window) is not none
      return true
    }

    at += 1
  }

  false
}

pub fn Spans.union(take self, take other: Spans) -> Spans {
  claim never panics
  claim every level: Int {
    result.spread(level) == narrower_of((old self).spread(level), (old other).spread(level))
  }

  if @runs.is_empty() { return other }
  if other.runs.is_empty() { return self }
  a = @runs
  b = other.runs

  // The levels below `from` are done.
  var runs = List<Run>(), i: Size = 0, j: Size = 0, from = -2 * max_level
  runs.reserve(max(a.size, b.size))
  while i < a.size or j < b.size {
    decreases 2 * max_level + 1 - from
    invariant is_ordered(runs) and ends_before(runs, from)
    invariant i <= a.size and ends_before(a[..i], from) and (i == a.size or from <= a[i].high)
    invariant j <= b.size and ends_before(b[..j], from) and (j == b.size or from <= b[j].high)
    invariant every level: Int {
      spread_in(runs, level)
        == if level < from { narrower_of(spread_in(a, level), spread_in(b, level)) } else { none }
    }

    // Most runs are in both sets, and it's far quicker to take those whole.
    if i < a.size and j < b.size and a[i].low == b[j].low and a[i].high == b[j].high {
      include(edit runs, Run {
        low: max(a[i].low, from),
        high: a[i].high,
        spread: min(a[i].spread, b[j].spread),
      })

      from = a[i].high + 1
      i += 1
      j += 1
      continue
    }

    run = if j == b.size or (i < a.size and a[i].precedes(b[j], from)) {
      a[i].lead(b.get(j), from)
    } else {
      b[j].lead(a.get(i), from)
    }

    include(edit runs, run)
    from = run.high + 1
    if i < a.size and a[i].high < from { i += 1 }
    if j < b.size and b[j].high < from { j += 1 }
  }

  Spans { runs }
}

pub fn Spans.drop_wider_than(edit self, widest: Int) {
  claim never panics
  claim every level: Int { @spread(level) == capped((old self).spread(level), widest) }

  @runs.retain(run => run.spread <= widest)
}

// Drops most of the spans that one of the others has already, or has a narrower one for.
pub fn Spans.drop_known(edit self, others: [Frozen<Spans>]) {
  claim never panics
  claim every level: Int {
    @spread(level) == (old self).spread(level)
      or (@spread(level) is none and is_known((old self).spread(level), others, level))
  }

  @runs.retain(run => not others.any(other => other.covers(run)))
}

pub spec fn is_known(spread: Int?, others: [Frozen<Spans>], level: Int) -> Bool {
  spread is some(width) and any other in others { is_at_most(other.spread(level), width) }
}

// One of its runs has all of these levels, and is no wider.
fn Spans.covers(self, run: Run) -> Bool {
  claim never panics
  claim if result {
    every level in run.low..=run.high { is_at_most(@spread(level), run.spread) }
  }

  own = @runs.get(@count_below(run.high)) else return false
  own.low <= run.low and own.spread <= run.spread
}

// How many of the runs are wholly below this level.
fn Spans.count_below(self, level: Int) -> Size {
  claim result <= @runs.size
  claim every at, run in @runs { (at < result) == (run.high < level) }

  // Most of a supply's parts are far to one side of the level that's looked for.
  if @runs.is_empty() or level <= @runs[0].high { return 0 }
  if @runs[@runs.size - 1].high < level { return @runs.size }
  @runs.partition_point(run => run.high < level)
}

// It must have a level that would be in the window.
fn Run.through(self, window: Range, change: Int, growth: Int) -> Run? {
  spread = @spread + growth
  low = max(@low, window.low + change) - change
  high = min(@high, window.high + change) - change
  if spread > window.high - low { return none }
  Run { low, high: min(high, window.high - max(spread, 0)), spread }
}

// Leaving out the levels below `from`, it starts before the rival, or with it and is no wider.
fn Run.precedes(self, rival: Run, from: Int) -> Bool {
  low = max(@low, from)
  rival_low = max(rival.low, from)
  low < rival_low or (low == rival_low and @spread <= rival.spread)
}

// The part of it from `from` on, up to where the rival or the run after that could be narrower.
fn Run.lead(self, rival: Run?, from: Int) -> Run {
  var high = @high
  if rival is some(run) {
    high = min(high, if run.spread < @spread { run.low - 1 } else { run.high })
  }

  Run { low: max(@low, from), high, spread: @spread }
}

// Adds a run at the top, and joins it to the last one if it just carries that on.
fn include(edit runs: List<Run>, run: Run) {
  proved require is_ordered(runs) and ends_before(runs, run.low)
  claim is_ordered(runs) and ends_before(runs, run.high + 1)
  claim every level: Int {
    spread_in(runs, level)
      == if run.low <= level <= run.high { run.spread } else { spread_in(old runs, level) }
  }

  if runs.last() is some(last) and last.high + 1 == run.low and last.spread == run.spread {
    runs[runs.size - 1] = Run { ..run, low: last.low }
  } else {
    runs.push(run)
  }
}
