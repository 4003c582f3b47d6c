import ./reach { reaches_of }

fn levels_of(ranges: [(Int, Int)]) -> Levels {
  var levels = Levels.empty()
  for (low, high) in ranges { levels = levels.union(Levels.of(Range.between(low, high))) }
  levels
}

test "a branch is served at the levels that suit it as they are, or after a booster" {
  catalog = [
    Booster { name: "pump", cost: 1, input: Range.between(0, 100), effect: :adds(20) },
    Booster { name: "regulator", cost: 1, input: Range.between(73, 73), effect: :sets(77) },
  ]

  var network = Network("head", level: 70, is_site: true)
  network.add("loft", from: "head", loss: 0, is_site: true)
  network.add("tap", from: "loft", loss: 15, needs: Range.between(60, 77))
  network.add("far", from: "head", loss: 15, needs: Range.at_least(90))

  // A branch that nothing serves doesn't stop the others from being worked out.
  serving = serving_of(network, catalog, reaches_of(network, catalog))
  expect serving.hopeless == 3
  expect serving.levels
    == [Levels.empty(), levels_of([(70, 73), (75, 90)]), levels_of([(60, 77)]), Levels.empty()]
}
