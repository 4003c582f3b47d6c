test "a range includes both of its ends" {
  expect [2, 3, 5, 6].map(level => Range.between(3, 5).has(level)) == [false, true, true, false]
  expect Range.at_least(3).has(Int.max_value()) and not Range.at_least(3).has(2)
  expect Range.at_most(3).has(Int.min_value()) and not Range.at_most(3).has(4)
}

test "nodes are kept in the order that they were added" {
  var network = Network("well", level: 50)
  network.add("hill", from: "well", loss: 20, is_site: true)
  network.add("farm", from: "hill", loss: 5, needs: Range.at_least(30))

  expect network.nodes.map(node => (node.name, node.parent))
    == [("well", 0), ("hill", 0), ("farm", 1)]
  expect network.find("farm") == 2 and network.find("mill") is none
}

test "a node that would spoil the tree is refused" {
  var network = Network("well", level: 50)
  expect network.add("well", from: "well", loss: 1) fails :duplicate_name("well")
  expect network.add("farm", from: "hill", loss: 1) fails :unknown_parent("hill")
  expect network.add("farm", from: "farm", loss: 1) fails :unknown_parent("farm")
  expect network.nodes.size == 1
}
