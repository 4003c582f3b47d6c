// The shapes of network that the scripts build, and what their endpoints need.

import boosters { Range }
import random

pub const usual = Range.between(10, 70)

// No level is ever this if every amount and loss is even.
pub const in_gap = Range.between(41, 41)

// A valley is a line that runs downhill and then up again, and a slope only runs downhill. Each of
// a hub's arms has two nodes.
pub type Shape = line | valley | slope | hub | bushy

pub fn Shape.parent_of(self, at: Size, edit rng: random.Rng) -> Int {
  match self {
    :line | :valley | :slope => at - 1
    :hub => if at % 2 == 1 { 0 } else { at - 1 }
    :bushy => rng.below(at)
  }
}

// This is -1 where the link to a node runs downhill, in a network of this size, and otherwise 1.
pub fn Shape.sign_of_loss(self, at: Size, size: Size) -> Int {
  if self == :slope or (self == :valley and at < size / 2) { -1 } else { 1 }
}
