type Small = Int where -8 <= it <= 8
data Offer { low: Small, high: Small, cost: u8 }

// What a node might do to a stack. A spur is free at the levels of its first offer.
type Move = link(Small, Small, Small) | offer(Offer) | spur(Offer, Offer) | shelve

fn Offer.frontier(self, cost: Int) -> Frontier {
  Frontier.flat(Range.between(min(@low, @high), max(@low, @high)), cost)
}

const everywhere = Booster { name: "", cost: 0, input: Range.between(-8, 8), effect: :adds(0) }

test "a stack costs what a plain frontier does, whenever it's shelved" (moves: List<Move>) {
  var plain = Frontier.flat(Range.between(-20, 20), 300), stack = FrontierStack.of(plain)
  for move in moves {
    match move {
      :link(low, high, change) => {
        levels = Range.between(low - 12, high + 12)
        plain = plain.through(levels, change, 0)
        stack = stack.moved(levels, change)
      }
      :offer(offer) => {
        other = offer.frontier(offer.cost)
        stack.tidy([everywhere])
        stack.focus([everywhere])
        expect stack.take_cheaper(other) == other.undercuts(plain)
        plain = plain.or_cheaper(other)
      }
      :spur(free, offer) => {
        spur = free.frontier(0).or_cheaper(offer.frontier(offer.cost))
        plain = plain.with_branch(spur)
        stack = stack.with_branch(FrontierStack.of(spur))
      }
      :shelve => stack.shelve()
    }

    expect stack.through(Range.between(-40, 40), 1, 5)
      == plain.through(Range.between(-40, 40), 1, 5)
    for level in -21..=21 { expect stack.cost_at(level) == plain.cost_at(level) }
  }
}

test "steps are only shelved if most of them are outside the working ranges" {
  var frontier = Frontier.empty()
  for level in 0..200 {
    frontier = frontier.or_cheaper(Frontier.flat(Range.between(level, level), level))
  }

  (input, shelves) = each((Range.between(0, 10), 1), (Range.between(0, 100), 0))
  var stack = FrontierStack.of(frontier)
  stack.tidy([Booster { ..everywhere, input }])
  expect stack.shelves.size == shelves
}
