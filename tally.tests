import ./frontier { Frontier }
import ./frontier_stack { FrontierStack }

type Small = Int where -8 <= it <= 8

fn single(take frontier: Frontier) -> Layers {
  var layers = Layers.free(none)
  layers.add(0, FrontierStack.of(frontier))
  layers
}

// The branch is free from this level up, and costs `price` below it, down to -9.
fn branch(free_from: Small, price: u8) -> Layers {
  single(
    Frontier.flat(Range.between(-9, 9), price)
      .or_cheaper(Frontier.flat(Range.between(free_from, 9), 0))
  )
}

test "a tally costs what its branches add up to" (branches: List<(Small, u8)>) {
  var tally = Tally.empty()
  for (free_from, price) in branches { tally.add(branch(free_from, price)) }

  total = tally.total(Range.between(-9, 5))
  expect total.cost_at(-10, 0) is none and total.cost_at(6, 0) is none
  for level in -9..=5 {
    expected = branches.sum(((free_from, price)) => if level < free_from { Int(price) } else { 0 })
    expect total.cost_at(level, 0) == expected
  }
}

test "a level isn't served if one branch can't take it, whichever part has that branch" {
  narrow = each(0..16)
  var tally = Tally.empty()
  for at in 0..16 {
    tally.add(
      if at == narrow {
        single(Frontier.flat(Range.between(0, 0), 0))
      } else {
        branch(Small(at - 8), 1)
      }
    )
  }

  total = tally.total(Range.between(-9, 9))
  expect [-1, 0, 1].map(level => total.cost_at(level, 0) is not none) == [false, true, false]
}
