// An exact set of levels. Unlike a node's bounds it may have gaps, and unlike a frontier it has no
// costs.

import ./frontier { fits, is_in_any }
import ./network { Range }

pub type Levels { pub readonly ranges: List<Range> }
  claim is_spaced(@ranges)

// The ranges are in order, and there's a gap between any two.
spec fn is_spaced(ranges: [Range]) -> Bool {
  every j in 0..ranges.size {
    every i in 0..j { ranges[i].high + 1 < ranges[j].low }
  }
}

spec fn starts_by(ranges: [Range], level: Int) -> Bool {
  every range in ranges { range.low <= level }
}

pub spec fn Levels.has(self, level: Int) -> Bool { is_in_any(level, @ranges) }

pub fn Levels.empty() -> Levels {
  claim every level: Int { not result.has(level) }

  Levels { ranges: [] }
}

pub fn Levels.of(range: Range) -> Levels {
  claim every level: Int { result.has(level) == range.has(level) }

  Levels { ranges: [range] }
}

// How many ranges it has.
pub fn Levels.size(self) -> Size { @ranges.size }

pub fn Levels.has_any_in(self, range: Range) -> Bool {
  claim result == any level in range.low..=range.high { @has(level) }

  next = @ranges.get(@count_below(range.low)) else return false
  prove if next.low <= range.high { @has(max(next.low, range.low)) }
  next.low <= range.high
}

// It's quick even if this set is large, so long as the other is small.
pub fn Levels.meets(self, other: Levels) -> Bool {
  claim result == any level: Int { @has(level) and other.has(level) }

  other.ranges.any(range => @has_any_in(range))
}

// The levels in `window` that are in this set once `change` is added to them.
pub fn Levels.through(self, window: Range, change: Int) -> Levels {
  proved require fits(window.low + change) and fits(window.high + change)
  claim never panics
  claim every level: Int {
    result.has(level) == (window.has(level) and @has(level + change))
  }

  moved = Range { low: window.low + change, high: window.high + change }
  first = @count_below(moved.low)
  var end = first
  while end < @ranges.size and @ranges[end].low <= moved.high { end += 1 }
  Levels {
    ranges: @ranges[first..end].map(range => Range {
      low: max(range.low, moved.low) - change,
      high: min(range.high, moved.high) - change,
    }),
  }
}

pub fn Levels.union(self, other: Levels) -> Levels {
  claim never panics
  claim every level: Int { result.has(level) == (@has(level) or other.has(level)) }

  a = @ranges
  b = other.ranges
  var ranges = List<Range>(), i: Size = 0, j: Size = 0
  ranges.reserve(max(a.size, b.size))
  while i < a.size or j < b.size {
    invariant every level: Int {
      is_in_any(level, ranges) == (is_in_any(level, a[..i]) or is_in_any(level, b[..j]))
    }

    if j == b.size or (i < a.size and a[i].low < b[j].low) {
      include(edit ranges, a[i])
      i += 1
    } else {
      include(edit ranges, b[j])
      j += 1
    }
  }

  Levels { ranges }
}

pub fn Levels.intersection(self, other: Levels) -> Levels {
  claim never panics
  claim every level: Int { result.has(level) == (@has(level) and other.has(level)) }

  a = @ranges
  b = other.ranges
  var ranges = List<Range>(), i: Size = 0, j: Size = 0
  while i < a.size and j < b.size {
    invariant i == a.size
      or j == b.size
      or every range in ranges { range.high + 1 < max(a[i].low, b[j].low) }
    invariant every level: Int {
      (@has(level) and other.has(level))
        == (is_in_any(level, ranges) or (is_in_any(level, a[i..]) and is_in_any(level, b[j..])))
    }

    if a[i].overlap(b[j]) is some(both) { ranges.push(both) }
    if a[i].high < b[j].high { i += 1 } else { j += 1 }
  }

  Levels { ranges }
}

// How many of the ranges are wholly below this level.
fn Levels.count_below(self, level: Int) -> Size {
  claim result <= @ranges.size
  claim every at, range in @ranges { (at < result) == (range.high < level) }

  // Most of a supply's parts are far to one side of the level that's looked for.
  if @ranges.is_empty() or level <= @ranges[0].high { return 0 }
  if @ranges[@ranges.size - 1].high < level { return @ranges.size }
  @ranges.partition_point(range => range.high < level)
}

// Adds a range at the top, and joins it to the last one if there's no gap between them.
fn include(edit ranges: List<Range>, range: Range) {
  proved require is_spaced(ranges) and starts_by(ranges, range.low)
  claim is_spaced(ranges) and starts_by(ranges, range.low)
  claim every level: Int {
    is_in_any(level, ranges) == (is_in_any(level, old ranges) or range.has(level))
  }

  if ranges.last() is some(last) and range.low <= i128(last.high) + 1 {
    ranges[ranges.size - 1] = Range { low: last.low, high: max(last.high, range.high) }
  } else {
    ranges.push(range)
  }
}
