type Small = Int where -12 <= it <= 12
type Width = Int where 0 <= it <= 3
data Span { low: Small, width: Width }

fn Span.range(self) -> Range { Range.between(@low, @low + @width) }

fn levels_of(spans: [Span]) -> Levels {
  var levels = Levels.empty()
  for span in spans { levels = levels.union(Levels.of(span.range())) }
  levels
}

fn holds(spans: [Span], level: Int) -> Bool { spans.any(span => span.range().has(level)) }

fn Levels.holds(self, level: Int) -> Bool { @has_any_in(Range.between(level, level)) }

test "ranges that touch are joined, and a gap of one level is kept" {
  levels =
    levels_of([Span { low: 5, width: 1 }, Span { low: 0, width: 1 }, Span { low: 2, width: 1 }])
  expect levels.ranges == [Range.between(0, 3), Range.between(5, 6)]
}

test "ranges may go to the ends of an Int" {
  levels = Levels.of(Range.at_least(1)).union(Levels.of(Range.at_most(0)))
  expect levels.union(levels).ranges == [Range.at_least(Int.min_value())]
}

test "two sets are combined level by level" (left: List<Span>, right: List<Span>) {
  either = levels_of(left).union(levels_of(right))
  both = levels_of(left).intersection(levels_of(right))
  for level in -16..=16 {
    expect either.holds(level) == (holds(left, level) or holds(right, level))
    expect both.holds(level) == (holds(left, level) and holds(right, level))
  }

  expect levels_of(left).meets(levels_of(right)) == (both.size() > 0)
}

test "a set is moved and trimmed" (spans: List<Span>, change: Small) {
  moved = levels_of(spans).through(Range.between(-3, 4), change)
  for level in -16..=16 {
    expect moved.holds(level) == (-3 <= level <= 4 and holds(spans, level + change))
  }
}
