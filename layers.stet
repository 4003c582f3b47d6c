// What a branch costs when the level that it receives varies. That level is then a span, which runs
// from its lowest level up by its spread. There's a frontier, by lowest level, for each spread.
//
// Down a long line there could be a new spread at every link. But no new booster can take a span
// that's wider than its working range, so the wide ones need no frontiers: they just have to fit
// within the levels that serve the branch as it is, with its fitted boosters. That keeps the layers
// few.

import ./frontier { Frontier, total_of }
import ./frontier_stack { FrontierStack }
import ./network { Range }
import ./reach { Spread, fits, is_bounded }
import ./rules { Span, lies_in }
import ./spans { Offset }

data Layer { spread: Spread, frontier: FrontierStack }

// A span whose spread has no layer is free if it's within `bare`, and otherwise can't be served.
pub type Layers { layers: List<Layer>, pub readonly bare: Range? }
  claim is_rising(@layers)
  claim is_bounded(@bare)

spec fn is_rising(layers: [Layer]) -> Bool {
  every j in 0..layers.size {
    every i in 0..j { layers[i].spread < layers[j].spread }
  }
}

pub spec fn bare_cost(bare: Range?, level: Int, spread: Int) -> Int? {
  if bare is some(levels) and lies_in(Span { low: level, spread }, levels) { 0 } else { none }
}

spec fn cost_in(layers: [Layer], bare: Range?, level: Int, spread: Int) -> Int? {
  claim every layer in layers {
    if layer.spread == spread and is_rising(layers) { result == layer.frontier.cost(level) }
  }

  claim has_layer(layers, spread) or result == bare_cost(bare, level, spread)

  last = layers.last() else return bare_cost(bare, level, spread)
  if last.spread == spread {
    last.frontier.cost(level)
  } else {
    cost_in(layers[..layers.size - 1], bare, level, spread)
  }
}

spec fn has_layer(layers: [Layer], spread: Int) -> Bool {
  any layer in layers { layer.spread == spread }
}

pub spec fn Layers.cost(self, level: Int, spread: Int) -> Int? {
  claim @has_layer(spread) or result == bare_cost(@bare, level, spread)

  cost_in(@layers, @bare, level, spread)
}

pub spec fn Layers.has_layer(self, spread: Int) -> Bool { has_layer(@layers, spread) }

pub spec fn Layers.is_below(self, spread: Int) -> Bool {
  every layer in @layers { layer.spread < spread }
}

// Serves the spans within these levels for nothing, and no others. It has room for `count` layers.
pub fn Layers.free(bare: Range?, count: Size = 0) -> Layers {
  proved require is_bounded(bare)
  claim result.bare == bare and result.is_below(0)
  claim every level: Int, spread: Spread {
    result.cost(level, spread) == bare_cost(bare, level, spread)
  }

  var layers = List<Layer>()
  layers.reserve_exact(count)
  Layers { layers, bare }
}

// Sets the costs for a spread that's wider than any that has a layer.
pub fn Layers.add(edit self, added: Spread, take frontier: FrontierStack) {
  proved require @is_below(added)
  claim @is_below(added + 1) and @bare == old @bare
  claim every spread: Spread {
    @has_layer(spread) == (spread == added or (old self).has_layer(spread))
  }

  claim every level: Int, spread: Spread {
    @cost(level, spread)
      == if spread == added { (old frontier).cost(level) } else { (old self).cost(level, spread) }
  }

  @layers.push(Layer { spread: added, frontier })
}

// About how many steps it has in all.
pub fn Layers.size(self) -> i128 { @layers.sum(layer => i128(layer.frontier.size())) }

pub fn Layers.is_bare(self) -> Bool {
  claim if result {
    every level: Int, spread: Spread { @cost(level, spread) == bare_cost(@bare, level, spread) }
  }

  @layers.is_empty()
}

pub fn Layers.serves_nothing(self) -> Bool {
  claim if result {
    every level: Int, spread: Spread { @cost(level, spread) is none }
  }

  @bare is none and @layers.all(layer => layer.frontier.serves_nothing())
}

pub fn Layers.cost_at(self, level: Int, spread: Spread) -> Int? {
  claim never panics
  claim result == @cost(level, spread)

  if @position(spread) is some(at) { return @layers[at].frontier.cost_at(level) }
  if @bare?.lows_for(spread) is some(lows) and lows.has(level) { 0 } else { none }
}

// The frontier for one spread, as seen from the other side of a node that accepts `levels` and adds
// `change` to them.
pub fn Layers.moved(self, spread: Spread, levels: Range, change: Offset) -> FrontierStack {
  proved require is_bounded(levels)
  claim never panics
  claim every level: Int {
    result.cost(level) == if levels.has(level) { @cost(level + change, spread) } else { none }
  }

  if @position(spread) is some(at) { return @layers[at].frontier.moved(levels, change) }
  FrontierStack.of(@through(spread, levels, change, 0))
}

// The same as one plain frontier, for a booster that costs `price`. It's inline because every site
// calls it for every model.
pub inline fn Layers.through(
  self,
  spread: Spread,
  levels: Range,
  change: Offset,
  price: Int,
) -> Frontier {
  proved require is_bounded(levels)
  proved require every level in levels.low..=levels.high {
    fits(total_of(@cost(level + change, spread), price))
  }

  claim never panics
  claim every level: Int {
    result.cost(level)
      == if levels.has(level) { total_of(@cost(level + change, spread), price) } else { none }
  }

  if @position(spread) is some(at) { return @layers[at].frontier.through(levels, change, price) }
  moved = Range { low: levels.low + change, high: levels.high + change }
  served = @bare?.lows_for(spread)?.overlap(moved) else return Frontier.empty()
  Frontier.flat(Range { low: served.low - change, high: served.high - change }, price)
}

// Serves both branches from one span.
pub fn Layers.with_branch(self, other: Layers) -> Layers {
  proved require every level: Int, spread: Spread {
    fits(total_of(@cost(level, spread), other.cost(level, spread)))
  }

  claim never panics
  claim every level: Int, spread: Spread {
    result.cost(level, spread) == total_of(@cost(level, spread), other.cost(level, spread))
  }

  claim every spread: Spread {
    if result.has_layer(spread) { @has_layer(spread) or other.has_layer(spread) }
  }

  a = @layers
  b = other.layers
  bare = if @bare is some(x) and other.bare is some(y) { x.overlap(y) } else { none }
  var both = Layers.free(bare, max(a.size, b.size)), i: Size = 0, j: Size = 0
  while i < a.size or j < b.size {
    invariant i == a.size
      or (both.is_below(a[i].spread) and every done in 0..j { b[done].spread < a[i].spread })
    invariant j == b.size
      or (both.is_below(b[j].spread) and every done in 0..i { a[done].spread < b[j].spread })
    invariant every level: Int, spread: Spread {
      both.cost(level, spread)
        == if (i < a.size and a[i].spread <= spread) or (j < b.size and b[j].spread <= spread) {
          bare_cost(bare, level, spread)
        } else {
          total_of(@cost(level, spread), other.cost(level, spread))
        }
    }

    if j == b.size or (i < a.size and a[i].spread < b[j].spread) {
      both.add(a[i].spread, a[i].with_bare(other.bare))
      i += 1
    } else if i == a.size or b[j].spread < a[i].spread {
      both.add(b[j].spread, b[j].with_bare(@bare))
      j += 1
    } else {
      both.add(a[i].spread, a[i].frontier.with_branch(b[j].frontier))
      i += 1
      j += 1
    }
  }

  both
}

fn Layers.position(self, spread: Spread) -> Size? {
  claim if result is some(at) {
    at < @layers.size and @layers[at].spread == spread
  } else {
    not @has_layer(spread)
  }

  at = @layers.partition_point(layer => layer.spread < spread)
  if at < @layers.size and @layers[at].spread == spread { at } else { none }
}

// Serves a branch that has no layer for this spread as well.
fn Layer.with_bare(self, bare: Range?) -> FrontierStack {
  proved require is_bounded(bare)
  claim never panics
  claim every level: Int {
    result.cost(level) == total_of(@frontier.cost(level), bare_cost(bare, level, @spread))
  }

  @frontier.moved(bare?.lows_for(@spread) else return FrontierStack.empty(), 0)
}
