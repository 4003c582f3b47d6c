// Windows that can be carried past a node without copying all of them. Those that no booster works
// at go on shelves, just as a frontier's steps do in frontier_stack.stet, and nodes share them.

import ./network { Booster, Node, Range, working_levels }
import ./reach { Reach, covers_node, is_bounded, max_level }
import ./rules { Span, after_booster, after_fitted, lies_in }
import ./shelving { is_worth_shelving, min_shelf_size }
import ./windows { Touching, Windows, changed, is_possible }

// It has the spans within `limits` that are in a window once anything in `change` is added to them.
type Shelf { windows: Frozen<Windows>, limits: Range, change: Range }
  claim can_move(@limits, @change)

// It has the spans that the top or any shelf has.
pub type WindowStack { pub readonly top: Windows, shelves: List<Shelf> }

pub const no_change = Range.between(0, 0)

spec fn can_move(limits: Range, change: Range) -> Bool {
  is_bounded(limits)
    and -max_level <= limits.low + change.low
    and limits.high + change.high <= max_level
}

spec fn Shelf.has(self, span: Span) -> Bool {
  lies_in(span, @limits) and @windows.has(changed(span, @change))
}

spec fn is_in_any(span: Span, shelves: [Shelf]) -> Bool {
  any shelf in shelves { shelf.has(span) }
}

pub spec fn WindowStack.has(self, span: Span) -> Bool {
  @top.has(span) or is_in_any(span, @shelves)
}

pub fn WindowStack.of(take windows: Windows) -> WindowStack {
  claim every span: Span { result.has(span) == (old windows).has(span) }

  WindowStack { top: windows, shelves: [] }
}

pub fn WindowStack.empty() -> WindowStack {
  claim every span: Span { not result.has(span) }

  WindowStack.of(Windows.empty())
}

pub fn WindowStack.has_shelves(self) -> Bool { not @shelves.is_empty() }

// How many windows its largest part has. Each shelf is over twice the size of the next.
pub fn WindowStack.size(self) -> Size { max(@top.size(), @shelves.first()?.windows.size() else 0) }

pub fn WindowStack.is_empty(self) -> Bool { @top.size() == 0 and @shelves.is_empty() }

// All of these levels are in one window.
pub fn WindowStack.holds(self, levels: Range) -> Bool {
  claim never panics
  claim result == @has(Span { low: levels.low, spread: levels.high - levels.low })

  @top.holds(levels) or @shelves.any(shelf => shelf.holds(levels))
}

// The windows for the spans within `limits`, if anything in `change` may be added to them first.
pub fn WindowStack.moved(self, limits: Range, change: Range) -> WindowStack {
  proved require can_move(limits, change)
  claim never panics
  claim every span: Span {
    if span.spread >= 0 {
      result.has(span) == (lies_in(span, limits) and @has(changed(span, change)))
    }
  }

  var shelves = List<Shelf>()
  shelves.reserve_exact(@shelves.size)
  for count, shelf in @shelves {
    invariant every span: Span {
      if span.spread >= 0 {
        is_in_any(span, shelves)
          == (lies_in(span, limits) and is_in_any(changed(span, change), @shelves[..count]))
      }
    }

    shelves.push(shelf.moved(limits, change) else continue)
  }

  WindowStack { top: @top.through(limits, change), shelves }
}

// The same as plain windows.
pub fn WindowStack.through(self, limits: Range, change: Range) -> Windows {
  proved require can_move(limits, change)
  claim never panics
  claim every span: Span {
    if span.spread >= 0 {
      result.has(span) == (lies_in(span, limits) and @has(changed(span, change)))
    }
  }

  var windows = @top.through(limits, change)
  for shelf in @shelves {
    moved = shelf.moved(limits, change) else continue
    windows = windows.union(moved.flattened())
  }

  windows
}

// Both must only have spans within `limits`.
pub fn WindowStack.intersection(self, other: WindowStack, limits: Range) -> WindowStack {
  proved require is_bounded(limits)
  proved require every span: Span {
    if span.spread >= 0 and other.has(span) { lies_in(span, limits) }
  }

  claim never panics
  claim every span: Span {
    if span.spread >= 0 { result.has(span) == (@has(span) and other.has(span)) }
  }

  if @shelves.is_empty() and other.shelves.is_empty() {
    WindowStack.of(@top.intersection(other.top))
  } else if @size() < other.size() {
    other.with_spur(@through(limits, no_change), limits)
  } else {
    @with_spur(other.through(limits, no_change), limits)
  }
}

// The same with the windows of a smaller branch. What's within the widest of those can stay on its
// shelves.
fn WindowStack.with_spur(self, spur: Windows, limits: Range) -> WindowStack {
  proved require is_bounded(limits)
  proved require every span: Span {
    if span.spread >= 0 and spur.has(span) { lies_in(span, limits) }
  }

  claim never panics
  claim every span: Span {
    if span.spread >= 0 { result.has(span) == (@has(span) and spur.has(span)) }
  }

  ranges = spur.ranges
  prove every range in ranges { is_bounded(range) } by {
    prove spur.has(Span { low: range.low, spread: range.high - range.low })
  }

  widest = ranges.find_max_by(range => range.width()) else return WindowStack.empty()
  var rest = Windows.empty()
  if widest > 0 {
    rest = @through(Range { low: ranges[0].low, high: ranges[widest - 1].high }, no_change)
  }

  if widest + 1 < ranges.size {
    above = Range { low: ranges[widest + 1].low, high: ranges[ranges.size - 1].high }
    rest = rest.union(@through(above, no_change))
  }

  var both = @moved(ranges[widest], no_change)
  both.top = both.top.union(rest.intersection(spur))
  both
}

// Given the windows for what leaves a node, returns those for the spans within `levels` that could
// arrive there and be passed on in one.
pub fn WindowStack.before(
  self,
  node: Node,
  catalog: [Booster],
  reach: ProofOnly<Reach>,
  levels: Range,
  can_vary: Bool,
) -> WindowStack {
  proved require covers_node(reach, node, catalog)
  proved require reach.arriving.low <= levels.low and levels.high <= reach.arriving.high
  proved require if node.fitted is some(fitted) {
    fitted.input.has(levels.low) and fitted.input.has(levels.high)
  }

  claim never panics
  claim every span: Span {
    can_boost = node.is_site and any booster in catalog {
      lies_in(span, booster.input) and @has(after_booster(booster, span))
    }

    if is_possible(span, can_vary) {
      result.has(span) == (lies_in(span, levels) and (@has(after_fitted(node, span)) or can_boost))
    }
  }

  if node.fitted is some(fitted) {
    return match fitted.effect {
      :adds(_) => @moved(levels, fitted.amounts())
      :sets(_) => if @holds(fitted.amounts()) {
        WindowStack.of(Windows.of(levels))
      } else {
        WindowStack.empty()
      }
    }
  }

  var windows = @moved(levels, no_change)
  if not node.is_site { return windows }
  touching: Touching = if can_vary { :keep_apart } else { :join }
  for count, booster in catalog {
    invariant every span: Span {
      if is_possible(span, can_vary) {
        windows.has(span)
          == (lies_in(span, levels)
            and (@has(span) or any model in catalog[..count] {
              lies_in(span, model.input) and @has(after_booster(model, span))
            }))
      }
    }

    input = levels.overlap(booster.input) else continue
    amounts = booster.amounts()
    match booster.effect {
      :adds(_) => windows.top = windows.top.union(@through(input, amounts), touching)
      :sets(_) => if @holds(amounts) {
        windows.top = windows.top.union(Windows.of(input), touching)
      }
    }
  }

  windows
}

// Gets it ready to be kept, and shelves the top if that's worth it. It must only have spans within
// `limits`.
pub fn WindowStack.tidy(edit self, catalog: [Booster], limits: Range) {
  proved require is_bounded(limits)
  proved require every span: Span {
    if span.spread == 0 and @has(span) { lies_in(span, limits) }
  }

  claim never panics
  claim every span: Span {
    if span.spread >= 0 { @has(span) == (old self).has(span) }
  }

  @top.shrink()
  if @top.size() < min_shelf_size { return }
  working = working_levels(catalog) else return
  if is_worth_shelving(@top.size(), @top.size_within(working)) { @shelve(limits) }
}

fn WindowStack.shelve(edit self, limits: Range) {
  proved require is_bounded(limits)
  proved require every span: Span {
    if span.spread == 0 and @has(span) { lies_in(span, limits) }
  }

  claim never panics
  claim every span: Span {
    if span.spread >= 0 { @has(span) == (old self).has(span) }
  }

  var part = replace(edit @top, Windows.empty())
  while @shelves.last() is some(last) and last.windows.size() <= 2 * part.size() {
    decreases @shelves.size
    invariant every span: Span {
      if span.spread >= 0 {
        (part.has(span) or is_in_any(span, @shelves)) == (old self).has(span)
      }
    }

    part = part.union(last.flattened())
    _ = @shelves.pop()
  }

  first = part.ranges.first() else return
  extent = Range { low: first.low, high: part.ranges[part.size() - 1].high }
  prove part.has(Span { low: extent.low, spread: 0 })
    and part.has(Span { low: extent.high, spread: 0 })
  @shelves.push(Shelf { windows: Frozen.of(part), limits: extent, change: no_change })
}

fn Shelf.holds(self, levels: Range) -> Bool {
  claim never panics
  claim result == @has(Span { low: levels.low, spread: levels.high - levels.low })

  @limits.has(levels.low)
    and @limits.has(levels.high)
    and @windows.holds(Range { low: levels.low + @change.low, high: levels.high + @change.high })
}

// Returns none if no span would be left.
fn Shelf.moved(self, limits: Range, change: Range) -> Shelf? {
  proved require can_move(limits, change)
  claim never panics
  claim every span: Span {
    if span.spread >= 0 {
      (result is some(shelf) and shelf.has(span))
        == (lies_in(span, limits) and @has(changed(span, change)))
    }
  }

  low = max(limits.low, @limits.low - change.low)
  high = min(limits.high, @limits.high - change.high)
  if low > high { return none }
  Shelf {
    windows: @windows,
    limits: Range { low, high },
    change: Range { low: @change.low + change.low, high: @change.high + change.high },
  }
}

fn Shelf.flattened(self) -> Windows { @windows.through(@limits, @change) }
