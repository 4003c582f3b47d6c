import ./network { Range }
import ./reach { reaches_of }

const catalog: List<Booster> = [
  Booster { name: "pump", cost: 1, input: Range.between(40, 60), effect: :adds(9), up_to: 12 },
  Booster {
    name: "regulator",
    cost: 1,
    input: Range.between(40, 55),
    effect: :sets(50),
    up_to: 51,
  },
]

fn listed(network: Network, models: [Booster]) -> List<List<Spread>> {
  spreads_of(network, models, reaches_of(network, models)).map(spreads => spreads.value)
}

test "spreads add up along a path, until a model sets the level" {
  var network = Network.varying("well", level: Range.between(50, 52), is_site: true)
  network.add_varying("hill", from: "well", loss: Range.between(0, 5))
  network.add("farm", from: "hill", loss: 0, is_site: true)
  expect listed(network, catalog) == [[1, 2, 5], [6, 7, 10], [1, 6, 7, 9, 10, 13]]
}

test "a spread isn't listed if it's too wide for every model, or for the node's need" {
  var network = Network("well", level: 50)
  network.add_varying("near", from: "well", loss: Range.between(0, 20))
  network.add_varying("far", from: "near", loss: Range.between(0, 1))
  network.add_varying("tap", from: "well", loss: Range.between(0, 5), needs: Range.between(46, 50))
  expect listed(network, catalog) == [[0], [20], [], []]
}

test "if nothing varies, the only spread is 0" {
  var network = Network("well", level: 50, is_site: true)
  network.add("farm", from: "well", loss: 5, is_site: true)
  expect listed(network, catalog.map(booster => Booster { ..booster, up_to: none })) == [[0], [0]]
}
