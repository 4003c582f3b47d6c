import ./network { Effect }

const catalog: List<Booster> = [
  Booster { name: "pump", cost: 1, input: Range.between(10, 60), effect: :adds(30) },
  Booster { name: "regulator", cost: 1, input: Range.at_least(70), effect: :sets(20) },
]

test "only the boosters that could work at a site widen its reach" {
  var network = Network("well", level: 50, is_site: true)
  network.add("hill", from: "well", loss: 5, is_site: true)
  network.add("farm", from: "hill", loss: 10)

  expect reaches_of(network, catalog) == [
    Reach { arriving: Range.between(50, 50), leaving: Range.between(50, 80) },
    Reach { arriving: Range.between(45, 75), leaving: Range.between(20, 90) },
    Reach { arriving: Range.between(10, 80), leaving: Range.between(10, 80) },
  ]
}

test "a level past the limit is refused at the node where it could occur" {
  var network = Network("well", level: max_level)
  network.add("flat", from: "well", loss: 0)
  expect reaches_of(network, catalog).size == 2

  network.add("far", from: "well", loss: each(-1, Int.min_value(), Int.max_value()))
  expect reaches_of(network, catalog) fails LevelTooLarge { node: "far" }
}

test "a booster whose output could be past the limit is refused at its site" {
  effect = each(Effect.adds(Int.max_value()), Effect.sets(Int.min_value()))
  huge = Booster { name: "huge", cost: 1, input: Range.at_least(0), effect }
  expect reaches_of(Network("well", level: 1, is_site: true), [huge]) fails LevelTooLarge {
    node: "well",
  }
}

test "bounds take in the whole of every range" {
  var network = Network.varying("well", level: Range.between(55, 65), is_site: true)
  network.add_varying("hill", from: "well", loss: Range.between(-5, 10), is_site: true)
  loose = [
    Booster { ..catalog[0], up_to: 33 },
    Booster { ..catalog[1], effect: :sets(-2), up_to: 3 },
  ]

  // The pump can't stand at the well, but it counts at the levels up to 60.
  expect reaches_of(network, loose) == [
    Reach { arriving: Range.between(55, 65), leaving: Range.between(55, 93) },
    Reach { arriving: Range.between(45, 98), leaving: Range.between(-2, 98) },
  ]
}

test "a range with an open end is past the limit" {
  open = each(Range.at_least(5), Range.at_most(5))
  expect reaches_of(Network.varying("well", level: open), []) fails LevelTooLarge { node: "well" }

  var network = Network("well", level: 50, is_site: true)
  effect = each(Effect.adds(open.low), Effect.sets(open.low))
  loose = Booster { ..catalog[0], effect, up_to: open.high }
  expect reaches_of(network, [loose]) fails LevelTooLarge { node: "well" }

  network.add_varying("tap", from: "well", loss: open)
  expect reaches_of(network, catalog) fails LevelTooLarge { node: "tap" }
}

test "a taken site counts as one with just its own model, or none" {
  var network = Network("well", level: 50, is_site: true, fitted: Booster {
    ..catalog[0],
    effect: :adds(25),
    up_to: 26,
  })

  network.add("hill", from: "well", loss: 5, is_site: true, fitted: catalog[1])
  network.add("farm", from: "well", loss: 10, is_site: true, fitted: catalog[1])

  expect reaches_of(network, catalog) == [
    Reach { arriving: Range.between(50, 50), leaving: Range.between(50, 76) },
    Reach { arriving: Range.between(45, 71), leaving: Range.between(20, 71) },
    Reach { arriving: Range.between(40, 66), leaving: Range.between(40, 66) },
  ]
}
