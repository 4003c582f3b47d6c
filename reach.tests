import ./network { Effect }

const catalog: List<Booster> = [
  Booster { name: "pump", cost: 1, input: Range.between(10, 60), effect: :adds(30) },
  Booster { name: "regulator", cost: 1, input: Range.at_least(70), effect: :sets(20) },
]

test "only the boosters that could work at a site widen its reach" {
  var network = Network("well", level: 50, is_site: true)
  network.add("hill", from: "well", loss: 5, is_site: true)
  network.add("farm", from: "hill", loss: 10)

  expect reaches_of(network, catalog) == [
    Reach { arriving: Range.between(50, 50), leaving: Range.between(50, 80) },
    Reach { arriving: Range.between(45, 75), leaving: Range.between(20, 90) },
    Reach { arriving: Range.between(10, 80), leaving: Range.between(10, 80) },
  ]
}

test "a level past the limit is refused at the node where it could occur" {
  var network = Network("well", level: max_level)
  network.add("flat", from: "well", loss: 0)
  expect reaches_of(network, catalog).size == 2

  network.add("far", from: "well", loss: each(-1, Int.min_value(), Int.max_value()))
  expect reaches_of(network, catalog) fails LevelTooLarge { node: "far" }
}

test "a booster's output is held to the limit too" {
  effect = each(Effect.adds(Int.max_value()), Effect.sets(Int.min_value()))
  huge = Booster { name: "huge", cost: 1, input: Range.at_least(0), effect }
  expect reaches_of(Network("well", level: 1, is_site: true), [huge]) fails LevelTooLarge {
    node: "well",
  }
}
