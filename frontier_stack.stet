// A frontier that can be carried past a node without copying all of it.
//
// In a long valley whose endpoints only have a minimum, a frontier has steps at thousands of levels
// that no booster works at, and a node does nothing to those but move them. So they're put on
// shelves, which record the move and leave the steps alone. As in a tally, only shelves of about
// the same size are merged. Most networks never need one.

import ./frontier { Frontier, is_cheaper, is_in_any, least, least_of, total_of }
import ./network { Booster, Range, working_levels }
import ./reach { fits, is_bounded, max_level }
import ./shelving { is_worth_shelving, min_shelf_size }
import ./spans { Offset }

// It serves just these levels, each at the frontier's cost for that level plus `change`.
type Shelf { frontier: Frozen<Frontier>, levels: Range, change: Offset }
  claim is_bounded(@levels)
  claim -max_level <= @levels.low + @change and @levels.high + @change <= max_level

// A level costs the least that the top or any shelf has for it.
pub type FrontierStack { top: Frontier, shelves: List<Shelf> }
  claim serves_bounded(@top)

const any_level = Range.between(-max_level, max_level)

pub spec fn serves_bounded(frontier: Frontier) -> Bool {
  every level: Int {
    frontier.cost(level) is none or -max_level <= level <= max_level
  }
}

spec fn Shelf.cost(self, level: Int) -> Int? {
  if @levels.low <= level <= @levels.high { @frontier.cost(level + @change) } else { none }
}

spec fn cost_in(shelves: [Shelf], level: Int) -> Int? {
  claim fits(result) and (result is none or -max_level <= level <= max_level)

  last = shelves.last() else return none
  least_of(cost_in(shelves[..shelves.size - 1], level), last.cost(level))
}

pub spec fn FrontierStack.cost(self, level: Int) -> Int? {
  least_of(@top.cost(level), cost_in(@shelves, level))
}

// No shelf has a lower cost for this level than the top does.
pub spec fn FrontierStack.is_on_top(self, level: Int) -> Bool { @cost(level) == @top.cost(level) }

pub fn FrontierStack.of(take frontier: Frontier) -> FrontierStack {
  proved require serves_bounded(frontier)
  claim every level: Int { result.cost(level) == (old frontier).cost(level) }

  FrontierStack { top: frontier, shelves: [] }
}

pub fn FrontierStack.empty() -> FrontierStack {
  claim every level: Int { result.cost(level) is none }

  FrontierStack.of(Frontier.empty())
}

// How many steps its largest part has. Each shelf is over twice the size of the next.
pub fn FrontierStack.size(self) -> Size {
  max(@top.size(), @shelves.first()?.frontier.size() else 0)
}

pub fn FrontierStack.serves_nothing(self) -> Bool {
  claim if result {
    every level: Int { @cost(level) is none }
  }

  @top.serves_nothing() and @shelves.is_empty()
}

pub fn FrontierStack.cost_at(self, level: Int) -> Int? {
  claim never panics
  claim result == @cost(level)

  var cost = @top.cost_at(level)
  for shelf in @shelves {
    if shelf.levels.has(level) {
      cost = least(cost, shelf.frontier.cost_at(level + shelf.change))
    }
  }

  cost
}

// As seen from the other side of a link or a fitted booster, which accepts `levels` and adds
// `change` to them.
pub fn FrontierStack.moved(self, levels: Range, change: Offset) -> FrontierStack {
  proved require is_bounded(levels)
  claim never panics
  claim every level: Int {
    result.cost(level) == if levels.has(level) { @cost(level + change) } else { none }
  }

  wanted = Range { low: levels.low + change, high: levels.high + change }
  var shelves = List<Shelf>()
  shelves.reserve_exact(@shelves.size)
  for count, shelf in @shelves {
    invariant every level: Int {
      cost_in(shelves, level)
        == if levels.has(level) { cost_in(@shelves[..count], level + change) } else { none }
    }

    kept = shelf.levels.overlap(wanted) else continue
    shelves.push(Shelf {
      frontier: shelf.frontier,
      levels: Range { low: kept.low - change, high: kept.high - change },
      change: shelf.change + change,
    })
  }

  FrontierStack { top: @top.through(levels, change, 0), shelves }
}

// The same as one plain frontier, for a booster that costs `price`.
pub fn FrontierStack.through(self, levels: Range, change: Offset, price: Int) -> Frontier {
  proved require is_bounded(levels)
  proved require every level in levels.low..=levels.high {
    fits(total_of(@cost(level + change), price))
  }

  claim never panics
  claim every level: Int {
    result.cost(level)
      == if levels.has(level) { total_of(@cost(level + change), price) } else { none }
  }

  if @shelves.is_empty() { return @top.through(levels, change, price) }
  wanted = Range { low: levels.low + change, high: levels.high + change }
  with_shelves(@top.through(wanted, 0, 0), @shelves, wanted).through(levels, change, price)
}

// Shelves the top if that's worth it.
pub fn FrontierStack.tidy(edit self, catalog: [Booster]) {
  claim never panics
  claim every level: Int { @cost(level) == (old self).cost(level) }

  if @top.size() < min_shelf_size { return }
  working = working_levels(catalog) else return
  if is_worth_shelving(@top.size(), @top.size_within(working)) { @shelve() }
}

// Brings all that the catalog's models work at to the top.
pub fn FrontierStack.focus(edit self, catalog: [Booster]) {
  claim never panics
  claim every level: Int { @cost(level) == (old self).cost(level) }
  claim every booster in catalog {
    every level in booster.input.low..=booster.input.high { @is_on_top(level) }
  }

  if @shelves.is_empty() { return }
  working = working_levels(catalog) else return
  @top = with_shelves(replace(edit @top, Frontier.empty()), @shelves, working)
}

// Takes another way to serve the branch wherever that's cheaper, and returns those levels.
pub fn FrontierStack.take_cheaper(edit self, other: Frontier) -> List<Range> {
  proved require serves_bounded(other)
  proved require every level: Int { other.cost(level) is none or @is_on_top(level) }
  claim never panics
  claim every level: Int {
    @cost(level) == least_of((old self).cost(level), other.cost(level))
      and is_in_any(level, result) == is_cheaper(other.cost(level), (old self).cost(level))
      and (@is_on_top(level) or not (old self).is_on_top(level))
  }

  wins = other.undercuts(@top)
  if not wins.is_empty() { @top = @top.or_cheaper(other) }
  wins
}

// Serves both branches from one level.
pub fn FrontierStack.with_branch(self, other: FrontierStack) -> FrontierStack {
  proved require every level: Int { fits(total_of(@cost(level), other.cost(level))) }
  claim never panics
  claim every level: Int {
    result.cost(level) == total_of(@cost(level), other.cost(level))
  }

  if @shelves.is_empty() and other.shelves.is_empty() {
    FrontierStack.of(@top.with_branch(other.top))
  } else if @size() < other.size() {
    other.with_spur(@through(any_level, 0, 0))
  } else {
    @with_spur(other.through(any_level, 0, 0))
  }
}

// The same for a smaller branch. Most of the levels that it serves are free, and those can stay on
// their shelves.
fn FrontierStack.with_spur(self, spur: Frontier) -> FrontierStack {
  proved require serves_bounded(spur)
  proved require every level: Int { fits(total_of(@cost(level), spur.cost(level))) }
  claim never panics
  claim every level: Int {
    result.cost(level) == total_of(@cost(level), spur.cost(level))
  }

  served = spur.extent()?.overlap(any_level) else return FrontierStack.empty()
  free = spur.widest_free()?.overlap(served)
    else return FrontierStack.of(@through(served, 0, 0).with_branch(spur))

  below = @through(Range { low: served.low, high: free.low }, 0, 0).with_branch(spur)
  above = @through(Range { low: free.high, high: served.high }, 0, 0).with_branch(spur)
  var both = @moved(free, 0)
  both.top = both.top.or_cheaper(below.or_cheaper(above))
  both
}

fn FrontierStack.shelve(edit self) {
  claim never panics
  claim every level: Int { @cost(level) == (old self).cost(level) }

  var part = replace(edit @top, Frontier.empty())
  while @shelves.last() is some(last) and last.frontier.size() <= 2 * part.size() {
    decreases @shelves.size
    invariant every level: Int {
      least_of(part.cost(level), cost_in(@shelves, level)) == (old self).cost(level)
    }

    part = part.or_cheaper(last.frontier.through(last.levels, last.change, 0))
    _ = @shelves.pop()
  }

  levels = part.extent()?.overlap(any_level) else return
  @shelves.push(Shelf { frontier: Frozen.of(part), levels, change: 0 })
}

// The frontier, with whatever the shelves have that's cheaper at these levels.
fn with_shelves(take frontier: Frontier, shelves: [Shelf], levels: Range) -> Frontier {
  claim never panics
  claim every level: Int {
    result.cost(level) == least_of(
      (old frontier).cost(level),
      if levels.has(level) { cost_in(shelves, level) } else { none },
    )
  }

  var best = frontier
  for count, shelf in shelves {
    invariant every level: Int {
      best.cost(level) == least_of(
        (old frontier).cost(level),
        if levels.has(level) { cost_in(shelves[..count], level) } else { none },
      )
    }

    wanted = shelf.levels.overlap(levels) else continue
    best = best.or_cheaper(shelf.frontier.through(wanted, shelf.change, 0))
  }

  best
}
