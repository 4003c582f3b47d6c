import ./frontier { Frontier }
import ./network { Booster, Effect, Network }
import ./reach { reaches_of }

// The node receives 0 to 100, but needs at least 10, and any booster that's fitted there works up
// to 60. Below it, a span with a spread of 2 costs 7 if it starts at 40 to 50, and any other is
// free within 45 to 55.
fn passage_with(kind: Effect?, up_to: Int? = none) -> Passage {
  input = Range.between(0, 60)
  fitted = kind.map(effect => Booster { name: "old", cost: 99, input, effect, up_to })
  var network = Network.varying("head", Range.between(0, 100))
  network.add("loft", from: "head", loss: 0, needs: Range.at_least(10), fitted: fitted)

  var below = Layers.free(Range.between(45, 55))
  below.add(2, FrontierStack.of(Frontier.flat(Range.between(40, 50), 7)))
  Passage.of(network.nodes[1], reaches_of(network, [])[1], below)
}

// The lowest levels that it has this cost for, with this spread.
fn Passage.levels_costing(self, cost: Int, spread: Spread) -> List<Int> {
  frontier = @frontier(spread)
  List.filled_by(101, level => level).filter(level => frontier.cost_at(level) == cost)
}

fn all_of(low: Int, high: Int) -> List<Int> { List.filled_by(high - low + 1, at => low + at) }

test "a node with no booster costs what its children do" {
  passage = passage_with(none)
  expect passage.levels_costing(7, spread: 2) == all_of(40, 50)
  expect passage.bare() == Range.between(45, 55)
}

test "a fitted booster that adds takes its children's costs back by its gain and tolerance" {
  passage = passage_with(:adds(35), up_to: 37)
  expect passage.levels_costing(7, spread: 0) == all_of(10, 15)
  expect passage.bare() == Range.between(10, 18)
}

test "what's behind a fitted booster that sets the level counts as free, if it can be served" {
  passage = passage_with(:sets(50), up_to: 52)
  expect passage.levels_costing(0, spread: 5) == all_of(10, 55)
  expect passage.bare() == Range.between(10, 60) and passage.below.is_bare()
  expect passage_with(:sets(51), up_to: 53).bare() is none
}
