type Small = Int where -8 <= it <= 8
type Width = Int where 0 <= it <= 4

// Spans of one spread start at each of a few levels in a row.
data Row { low: Small, count: Width, spread: Width }

fn spans_of(rows: [Row]) -> Spans {
  var spans = Spans.empty()
  for row in rows {
    var added = Spans.empty()
    for level in row.low..row.low + row.count { added = added.union(Spans.of(level, row.spread)) }
    spans = spans.union(added)
  }

  spans
}

fn narrowest(rows: [Row], level: Int) -> Int? {
  rows.filter(row => row.low <= level < row.low + row.count).map(row => Int(row.spread)).min()
}

fn Spans.spread_at(self, level: Int) -> Int? {
  @runs.first_where(run => run.low <= level <= run.high)?.spread
}

test "a narrower span splits a run, and a wider one leaves no trace" {
  spans = spans_of([
    Row { low: 0, count: 4, spread: 2 },
    Row { low: 1, count: 1, spread: 1 },
    Row { low: 2, count: 1, spread: 3 },
  ])
  expect spans.runs.map(run => [run.low, run.high, run.spread]) == [[0, 0, 2], [1, 1, 1], [2, 3, 2]]
}

test "each level keeps its narrowest span" (left: List<Row>, right: List<Row>) {
  either = spans_of(left).union(spans_of(right))
  for level in -14..=14 {
    expect either.spread_at(level) == narrowest(left + right, level)
  }
}

test "spans are moved, widened and kept if they fit" (
  rows: List<Row>,
  change: Small,
  growth: Width,
) {
  window = Range.between(-3, 4)
  moved = spans_of(rows).through(window, change, growth)
  expect spans_of(rows).has_any_in(window, change, growth) == (moved.size() > 0)
  for level in -14..=14 {
    spread = narrowest(rows, level + change).map(least => least + growth)
    fits_in = spread is some(width) and window.has(level) and window.has(level + width)
    expect moved.spread_at(level) == if fits_in { spread } else { none }
  }
}

test "just the spans that are wider than a cap are dropped" (rows: List<Row>, widest: Width) {
  var spans = spans_of(rows)
  spans.drop_wider_than(widest)
  for level in -14..=14 {
    expect spans.spread_at(level) == narrowest(rows.filter(row => row.spread <= widest), level)
  }
}

test "a span is dropped as known if another set has one that's no wider" {
  var spans = spans_of([Row { low: 0, count: 2, spread: 2 }, Row { low: 3, count: 1, spread: 1 }])
  spans.drop_known([Frozen.of(spans_of([Row { low: 0, count: 4, spread: 2 }]))])
  expect spans == Spans.of(3, 1)
}
