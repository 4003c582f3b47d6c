import ./reach { reaches_of }

fn windows_of(ranges: [(Int, Int)]) -> WindowStack {
  var windows = Windows.empty()
  for (low, high) in ranges {
    windows = windows.union(Windows.of(Range.between(low, high)))
  }

  WindowStack.of(windows)
}

test "a branch is served at the levels that suit it as they are, or after a booster" {
  catalog = [
    Booster { name: "pump", cost: 1, input: Range.between(0, 100), effect: :adds(20) },
    Booster { name: "regulator", cost: 1, input: Range.between(73, 73), effect: :sets(77) },
  ]

  var network = Network("head", level: 70, is_site: true)
  network.add("loft", from: "head", loss: 0, is_site: true)
  network.add("tap", from: "loft", loss: 15, needs: Range.between(60, 77))
  network.add("far", from: "head", loss: 15, needs: Range.at_least(90))

  // A branch that nothing serves doesn't stop the others from being worked out.
  serving = serving_of(network, catalog, reaches_of(network, catalog), List.filled(4, false))
  expect serving.known_fault == Fault { at: 3, is_stranded: false }
  expect serving.windows
    == [windows_of([]), windows_of([(70, 73), (75, 90)]), windows_of([(60, 77)]), windows_of([])]
}

test "if anything varies, each way to serve a branch keeps its own window" {
  pump = Booster {
    name: "pump",
    cost: 1,
    input: Range.between(0, 100),
    effect: :adds(9),
    up_to: 11,
  }

  var network = Network.varying("head", level: Range.between(0, 100), is_site: true)
  network.add_varying("tap", from: "head", loss: Range.between(5, 10), needs: Range.between(50, 70))

  serving = serving_of(network, [pump], reaches_of(network, [pump]), [false, false])
  expect serving.windows == [windows_of([(51, 64), (60, 75)]), windows_of([(50, 70)])]
}
