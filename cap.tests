import ./reach { reaches_of }

fn model(input: Range) -> Booster { Booster { name: "model", cost: 1, input, effect: :adds(1) } }

fn cap_of(network: Network, catalog: [Booster]) -> Cap {
  cap_for(network, catalog, reaches_of(network, catalog))
}

test "the cap is the widest need or working range that has two ends" {
  (new, fitted, needs) = each((30, 10, 20), (10, 30, 20), (10, 20, 30))
  var network = Network.varying("head", Range.between(0, 5), is_site: true)
  network.add("loft", "head", 0, Range.at_least(0), fitted: model(Range.between(0, fitted)))
  network.add("tap", "loft", 0, Range.between(0, needs))
  expect cap_of(network, [model(Range.between(0, new)), model(Range.at_most(60))])
    == Cap { widest: 30, is_exact: false }
}

test "if nothing varies, no span is wider than one level" {
  expect cap_of(Network("head", level: 0), [model(Range.between(0, 30))])
    == Cap { widest: 0, is_exact: true }
}
