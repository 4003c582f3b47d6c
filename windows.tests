type Small = Int where -12 <= it <= 12
type Width = Int where 0 <= it <= 3
data Gate { low: Small, width: Width }

fn Gate.range(self) -> Range { Range.between(@low, @low + @width) }

fn windows_of(gates: [Gate], touching: Touching) -> Windows {
  var windows = Windows.empty()
  for gate in gates { windows = windows.union(Windows.of(gate.range()), touching) }
  windows
}

fn holds(gates: [Gate], levels: Range) -> Bool {
  gates.any(gate => gate.range().has(levels.low) and gate.range().has(levels.high))
}

test "if nothing varies, ranges that touch are joined, and a gap of one level is kept" {
  gates = [Gate { low: 5, width: 1 }, Gate { low: 0, width: 1 }, Gate { low: 2, width: 1 }]
  expect windows_of(gates, :join).ranges == [Range.between(0, 3), Range.between(5, 6)]
}

test "if values vary, a window is only dropped if it's within another" {
  gates = [Gate { low: 2, width: 3 }, Gate { low: 0, width: 3 }, Gate { low: 2, width: 2 }]
  expect windows_of(gates, :keep_apart).ranges == [Range.between(0, 3), Range.between(2, 5)]
}

test "ranges may go to the ends of an Int" {
  windows = Windows.of(Range.at_least(1)).union(Windows.of(Range.at_most(0)), :join)
  expect windows.union(windows, :join).ranges == [Range.at_least(Int.min_value())]
}

test "two sets are combined span by span" (
  left: List<Gate>,
  right: List<Gate>,
  touching: Touching,
) {
  either = windows_of(left, touching).union(windows_of(right, touching), touching)
  both = windows_of(left, touching).intersection(windows_of(right, touching))
  for level in -16..=16 {
    for spread in 0..if touching == :keep_apart { 5 } else { 1 } {
      span = Range.between(level, level + spread)
      expect either.holds(span) == (holds(left, span) or holds(right, span))
      expect both.holds(span) == (holds(left, span) and holds(right, span))
    }
  }
}

test "a set is moved, narrowed and trimmed" (gates: List<Gate>, change: Gate) {
  moved = windows_of(gates, :keep_apart).through(Range.between(-3, 4), change.range())
  for low in -16..=16 {
    for high in low..low + 5 {
      after = Range.between(low + change.range().low, high + change.range().high)
      expect moved.holds(Range.between(low, high))
        == (-3 <= low and high <= 4 and holds(gates, after))
    }
  }
}

test "thinning keeps both ends, and about as many windows as are worth having" {
  windows = Windows { ranges: List.filled_by(1_000, at => Range.between(2 * at, 2 * at)) }
  kept = windows.thinned().ranges
  expect kept.first() == windows.ranges.first() and kept.last() == windows.ranges.last()
  expect max_optional_size / 2 <= kept.size <= max_optional_size + 1
}
