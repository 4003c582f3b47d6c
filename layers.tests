type Small = Int where -6 <= it <= 6
type Width = Int where 0 <= it <= 6

fn range_of(low: Small, width: Width) -> Range { Range.between(low, low + width) }

// A spread from 0 to 3 may have an offer, which is a price for a range of lowest levels.
data Sketch { offers: [(Small, Width, u8)?; 4], bare: (Small, Width)? }

fn Sketch.layers(self) -> Layers {
  var layers = Layers.free(@bare.map(((low, width)) => range_of(low, width)))
  for spread, offer in @offers {
    (low, width, price) = offer else continue
    layers.add(spread, FrontierStack.of(Frontier.flat(range_of(low, width), price)))
  }

  layers
}

fn Sketch.cost(self, level: Int, spread: Spread) -> Int? {
  if spread < 4 and @offers[spread] is some((low, width, price)) {
    return if low <= level <= low + width { price } else { none }
  }

  (low, width) = try @bare
  if low <= level and level + spread <= low + width { 0 } else { none }
}

test "a span costs what its layer says, or nothing if it has none and fits" (sketch: Sketch) {
  layers = sketch.layers()
  for spread in 0..8 {
    moved = layers.through(spread, Range.between(-3, 4), 2, 100)
    for level in -8..=14 {
      expect layers.cost_at(level, spread) == sketch.cost(level, spread)
      expect layers.cost_at(level, spread) is none or not layers.serves_nothing()

      expected = if -3 <= level <= 4 { sketch.cost(level + 2, spread) } else { none }
      expect moved.cost_at(level) == expected.map(cost => cost + 100)
    }
  }
}

test "two branches cost their total, whichever has a layer" (left: Sketch, right: Sketch) {
  both = left.layers().with_branch(right.layers())
  for spread in 0..8 {
    for level in -8..=14 {
      if left.cost(level, spread) is some(a) and right.cost(level, spread) is some(b) {
        expect both.cost_at(level, spread) == a + b
      } else {
        expect both.cost_at(level, spread) is none
      }
    }
  }
}
