import random
import ./network { Network }
import ./reach { reaches_of }

fn Supply.holds(self, level: Int) -> Bool { @has_any_in(Range.between(level, level)) }

test "a booster adds nothing if its working range is in a gap" {
  catalog = [
    Booster { name: "pump", cost: 1, input: Range.between(0, 100), effect: :adds(20) },
    Booster { name: "repeater", cost: 1, input: Range.between(60, 65), effect: :sets(105) },
  ]

  var network = Network("head", level: 70, is_site: true)
  network.add("loft", from: "head", loss: 15, is_site: true)
  reaches = reaches_of(network, catalog)

  var head = Supply.of(Range.between(70, 70))
  head.boost(catalog, reaches[0], 0)
  var loft = head.after_link(Range.between(15, 15))
  loft.boost(catalog, reaches[1], 0)
  expect range_of(0, 200).filter(level => head.holds(level)) == [70, 90]
  expect range_of(0, 200).filter(level => loft.holds(level)) == [55, 75, 95]
}

fn range_of(low: Int, high: Int) -> List<Int> { List.filled_by(high - low + 1, at => low + at) }

// Levels leave the working ranges as the line climbs, and come back into them as it falls again.
test "a line over a hill has the levels that following each one gives" (seed: u32) {
  var rng = random.new(seed), catalog = List<Booster>()
  for model in 0..3 {
    low = rng.below(10)
    amount = 3 * rng.below(8)
    catalog.push(Booster {
      name: "{model}",
      cost: 1,
      input: Range.between(low, low + rng.below(12)),
      effect: if model < 2 { :adds(amount) } else { :sets(amount) },
    })
  }

  var network = Network("0", level: 9, is_site: true)
  for at in 1..40 {
    network.add("{at}", "{at - 1}", rng.below(3) * if at < 20 { 3 } else { -3 }, is_site: true)
  }

  var supply = Supply.of(Range.between(9, 9)), expected = Set.of([9])
  for at, reach in reaches_of(network, catalog) {
    loss = network.nodes[at].loss
    supply = supply.after_link(Range.between(loss, loss))
    supply.boost(catalog, reach, 0)

    arriving = expected.map(level => level - loss)
    expected = Set.of(arriving)
    for booster in catalog {
      for level in arriving {
        if booster.input.has(level) { expected.add(booster.output(level)) }
      }
    }

    for level in reach.leaving.low - 1..=reach.leaving.high + 1 {
      expect supply.holds(level) == expected.has(level)
    }
  }
}

fn random_range(edit rng: random.Rng, low: Int) -> Range { Range.between(low, low + rng.below(3)) }

test "a line where everything varies has the spans that following each one gives" (seed: u32) {
  var rng = random.new(seed), catalog = List<Booster>()
  for model in 0..3 {
    low = rng.below(10)
    amounts = random_range(edit rng, 3 * rng.below(6))
    catalog.push(Booster {
      name: "{model}",
      cost: 1,
      input: Range.between(low, low + rng.below(16)),
      effect: if model < 2 { :adds(amounts.low) } else { :sets(amounts.low) },
      up_to: amounts.high,
    })
  }

  // The first model may have no lowest input. A cap has to spare the last one's working range.
  is_open = each(false, true)
  if is_open { catalog[0].input = Range.at_most(catalog[0].input.high + 16) }
  widest = if is_open { Spread(catalog[2].input.width()) } else { 100 }

  source = random_range(edit rng, 9)
  var network = Network.varying("0", level: source, is_site: true)
  for at in 1..12 {
    loss = random_range(edit rng, rng.below(4) * if at < 6 { 1 } else { -1 })
    network.add_varying("{at}", "{at - 1}", loss, is_site: true)
  }

  var supply = Supply.of(source), expected = Set.of([(source.low, source.high)])
  for at, reach in reaches_of(network, catalog) {
    node = network.nodes[at]
    supply = supply.after_link(Range.between(node.loss, node.highest_loss))
    supply.boost(catalog, reach, widest)

    arriving = expected.map(((low, high)) => (low - node.highest_loss, high - node.loss))
    expected = Set.of(arriving)
    for booster in catalog {
      amounts = booster.amounts()
      for (low, high) in arriving {
        if not (booster.input.has(low) and booster.input.has(high)) { continue }
        expected.add(match booster.effect {
          :adds(_) => (low + amounts.low, high + amounts.high)
          :sets(_) => (amounts.low, amounts.high)
        })
      }
    }

    for level in reach.leaving.low - 1..=reach.leaving.high {
      window = Range.between(level, level + min(rng.below(20), widest))
      expect supply.has_any_in(window)
        == expected.any(((low, high)) => window.has(low) and window.has(high))
    }
  }
}
