// The windows in which a branch can be served. Each is a range of levels that one placement can
// take, so a span has to lie within a single window, and two that touch don't make a larger one.

import ./network { Range }
import ./reach { is_bounded, max_level }
import ./rules { Span, lies_in }

pub type Windows { pub readonly ranges: List<Range> }
  claim is_rising(@ranges)

// Windows that only save work aren't worth more ranges than this.
pub const max_optional_size = 100

// The ranges are in order, and none lies within another.
spec fn is_rising(ranges: [Range]) -> Bool {
  every j in 0..ranges.size {
    every i in 0..j {
      ranges[i].low < ranges[j].low and ranges[i].high < ranges[j].high
    }
  }
}

spec fn starts_by(ranges: [Range], level: Int) -> Bool {
  every range in ranges { range.low <= level }
}

spec fn lies_in_any(span: Span, ranges: [Range]) -> Bool {
  any range in ranges { lies_in(span, range) }
}

pub spec fn Windows.has(self, span: Span) -> Bool { lies_in_any(span, @ranges) }

// If nothing varies, every span is a single level.
pub spec fn is_possible(span: Span, can_vary: Bool) -> Bool {
  span.spread == 0 or (span.spread > 0 and can_vary)
}

// What becomes of two windows that touch or overlap. Joining them leaves fewer, but would let in a
// span that straddles the two, so it's only right if nothing varies.
pub type Touching = keep_apart | join

// Windows that are combined in this way still give the right answer for the span.
pub spec fn suits(touching: Touching, span: Span) -> Bool {
  span.spread == 0 or (span.spread > 0 and touching == :keep_apart)
}

// The span once anything in `change` may be added to it.
pub spec fn changed(span: Span, change: Range) -> Span {
  Span { low: span.low + change.low, spread: span.spread + change.high - change.low }
}

pub fn Windows.empty() -> Windows {
  claim result.size() == 0

  Windows { ranges: [] }
}

pub fn Windows.of(range: Range) -> Windows {
  claim every span: Span { result.has(span) == lies_in(span, range) }

  Windows { ranges: [range] }
}

// How many ranges it has.
pub fn Windows.size(self) -> Size { @ranges.size }

// How many of them end within these levels, before the last of them.
pub fn Windows.size_within(self, levels: Range) -> Size {
  claim never panics

  @count_below(levels.high) - @count_below(levels.low)
}

// Gives back the room that's left over from building them.
pub fn Windows.shrink(edit self) {
  claim @ranges == old @ranges

  @ranges.shrink_to_fit()
}

// All of these levels are in one window.
pub fn Windows.holds(self, levels: Range) -> Bool {
  claim result == @has(Span { low: levels.low, spread: levels.high - levels.low })

  next = @ranges.get(@count_below(levels.high)) else return false
  next.low <= levels.low
}

// The windows for the spans within `limits`, if anything in `change` may be added to them first.
pub fn Windows.through(self, limits: Range, change: Range) -> Windows {
  proved require is_bounded(limits)
  proved require -max_level <= limits.low + change.low and limits.high + change.high <= max_level
  claim never panics
  claim every span: Span {
    if span.spread >= 0 {
      result.has(span) == (lies_in(span, limits) and @has(changed(span, change)))
    }
  }

  moved = Range { low: limits.low + change.low, high: limits.high + change.high }
  first = @count_below(moved.low)
  var end = first
  while end < @ranges.size and @ranges[end].low <= moved.high {
    invariant first <= end <= @ranges.size and starts_by(@ranges[first..end], moved.high)

    end += 1
  }

  var ranges = List<Range>()
  ranges.reserve_exact(end - first)
  for range in @ranges[first..end] {
    low = max(range.low, moved.low) - change.low
    high = min(range.high, moved.high) - change.high
    if low <= high { include(edit ranges, Range { low, high }, :keep_apart) }
  }

  Windows { ranges }
}

pub fn Windows.union(self, other: Windows, touching: Touching = :keep_apart) -> Windows {
  claim never panics
  claim every span: Span {
    if suits(touching, span) { result.has(span) == (@has(span) or other.has(span)) }
  }

  a = @ranges
  b = other.ranges
  var ranges = List<Range>(), i: Size = 0, j: Size = 0
  ranges.reserve(max(a.size, b.size))
  while i < a.size or j < b.size {
    invariant every span: Span {
      if suits(touching, span) {
        lies_in_any(span, ranges) == (lies_in_any(span, a[..i]) or lies_in_any(span, b[..j]))
      }
    }

    if j == b.size or (i < a.size and a[i].low < b[j].low) {
      include(edit ranges, a[i], touching)
      i += 1
    } else {
      include(edit ranges, b[j], touching)
      j += 1
    }
  }

  Windows { ranges }
}

pub fn Windows.intersection(self, other: Windows) -> Windows {
  claim never panics
  claim every span: Span {
    if span.spread >= 0 { result.has(span) == (@has(span) and other.has(span)) }
  }

  a = @ranges
  b = other.ranges
  var ranges = List<Range>(), i: Size = 0, j: Size = 0
  while i < a.size and j < b.size {
    invariant i == a.size or j == b.size or starts_by(ranges, max(a[i].low, b[j].low))
    invariant every span: Span {
      if span.spread >= 0 {
        (@has(span) and other.has(span))
          == (lies_in_any(span, ranges)
            or (lies_in_any(span, a[i..]) and lies_in_any(span, b[j..])))
      }
    }

    if a[i].overlap(b[j]) is some(both) { include(edit ranges, both, :keep_apart) }
    if a[i].high < b[j].high { i += 1 } else { j += 1 }
  }

  Windows { ranges }
}

// Some of the windows, evenly spread, and not many more than are worth having if they're optional.
pub fn Windows.thinned(self) -> Windows {
  claim never panics
  claim every span: Span {
    if result.has(span) { @has(span) }
  }

  stride = @ranges.size / max_optional_size + 1
  var ranges = List<Range>()
  for at, range in @ranges {
    if at % stride == 0 or at == @ranges.size - 1 { ranges.push(range) }
  }

  Windows { ranges }
}

// How many of the ranges are wholly below this level.
fn Windows.count_below(self, level: Int) -> Size {
  claim result <= @ranges.size
  claim every at, range in @ranges { (at < result) == (range.high < level) }

  @ranges.partition_point(range => range.high < level)
}

// Adds a window at the top, or has the last one take it in if that loses nothing.
fn include(edit ranges: List<Range>, range: Range, touching: Touching) {
  proved require is_rising(ranges) and starts_by(ranges, range.low)
  claim is_rising(ranges) and starts_by(ranges, range.low)
  claim every span: Span {
    if suits(touching, span) {
      lies_in_any(span, ranges) == (lies_in_any(span, old ranges) or lies_in(span, range))
    }
  }

  if ranges.last() is some(last) and is_one_window(last, range, touching) {
    ranges[ranges.size - 1] = Range { low: last.low, high: max(last.high, range.high) }
  } else {
    ranges.push(range)
  }
}

fn is_one_window(earlier: Range, later: Range, touching: Touching) -> Bool {
  if touching == :join { return later.low <= i128(earlier.high) + 1 }
  later.low == earlier.low or later.high <= earlier.high
}
