import sim
import tasks

fn panics(f: concurrent fn()) -> Bool {
  tasks.isolated(() => f()) catch _ { return true }
  false
}

test "a backward range or a negative cost panics where it's made" {
  number = each(-1, 0)
  if number < 0 { sim.allow_panics(3) }
  expect panics(() => { _ = Range.between(0, number) }) == (number < 0)
  expect panics(() => { _ = Range { low: 0, high: number } }) == (number < 0)
  expect panics(() => {
    _ = Booster { name: "pump", cost: number, input: Range.at_least(0), effect: :adds(1) }
  }) == (number < 0)
}

test "a range includes both of its ends" {
  expect [2, 3, 5, 6].map(level => Range.between(3, 5).has(level)) == [false, true, true, false]
  expect Range.at_least(3).has(Int.max_value()) and not Range.at_least(3).has(2)
  expect Range.at_most(3).has(Int.min_value()) and not Range.at_most(3).has(4)
}

test "nodes are kept in the order that they were added" {
  var network = Network("well", level: 50)
  network.add("hill", from: "well", loss: 20, is_site: true)
  network.add("farm", from: "hill", loss: 5, needs: Range.at_least(30))

  expect network.nodes.map(node => (node.name, node.parent))
    == [("well", 0), ("hill", 0), ("farm", 1)]
  expect network.find("farm") == 2 and network.find("mill") is none
}

test "a node that would spoil the tree is refused" {
  var network = Network("well", level: 50)
  expect network.add("well", from: "well", loss: 1) fails :duplicate_name("well")
  expect network.add("farm", from: "hill", loss: 1) fails :unknown_parent("hill")
  expect network.add("farm", from: "farm", loss: 1) fails :unknown_parent("farm")
  expect network.nodes.size == 1
}

test "names that differ in case, spacing or encoding are different names" {
  var network = Network("café", level: 50)
  for name in ["Café", "café ", "cafe\u{301}", ""] {
    expect network.find(name) is none
    network.add(name, from: "café", loss: 1)
  }

  expect network.nodes.size == 5
}

test "a refused node's message has the name that's at fault" {
  expect "{BadNode.duplicate_name("well")}" == "there is already a node called well"
  expect "{BadNode.unknown_parent("hill")}" == "there is no node called hill yet"
}

test "a model whose amounts are the wrong way round panics where it's made" {
  up_to = each(-3, -2)
  effect = each(Effect.adds(-2), Effect.sets(-2))
  if up_to < -2 { sim.allow_panics(1) }
  expect panics(() => {
    _ = Booster { name: "pump", cost: 1, input: Range.at_least(0), effect, up_to }
  }) == (up_to < -2)
}

test "a single number is a range of one" {
  var single = Network("well", level: 50), ranged = Network.varying("well", Range.between(50, 50))
  single.add("farm", from: "well", loss: -5)
  ranged.add_varying("farm", from: "well", loss: Range.between(-5, -5))
  expect single == ranged

  pump = Booster { name: "pump", cost: 1, input: Range.at_least(0), effect: :adds(7) }
  expect pump.amounts() == Range.between(7, 7)
  expect Booster { ..pump, up_to: 9 }.amounts() == Range.between(7, 9)
}

test "any node may have a fitted booster, which takes its site" {
  is_site = each(false, true)
  pump = Booster { name: "old pump", cost: 99, input: Range.at_least(0), effect: :adds(7) }
  var network = if each(false, true) {
    Network("well", level: 50, is_site: is_site, fitted: pump)
  } else {
    Network.varying("well", level: Range.between(50, 52), is_site: is_site, fitted: pump)
  }

  network.add("hill", from: "well", loss: 20, is_site: is_site, fitted: pump)
  network.add_varying(
    "mill",
    from: "hill",
    loss: Range.between(1, 2),
    is_site: is_site,
    fitted: pump,
  )
  network.add("farm", from: "hill", loss: 5, is_site: is_site)

  expect network.nodes.map(node => node.fitted?.value) == [pump, pump, pump, none]
  expect network.nodes.map(node => node.is_site) == [false, false, false, is_site]
}
