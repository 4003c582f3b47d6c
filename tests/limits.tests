// Checks the refusals of large numbers against README.md, from ordinary sizes up to the limits.

import boosters { Booster, CostTooLarge, Cost, LevelTooLarge, Network, Range }

const limit = 1_000_000_000_000_000_000

fn pump(gain: Int, input: Range = Range.at_least(Int.min_value()), cost: Cost = 1) -> Booster {
  Booster { name: "pump", cost, input, effect: :adds(gain) }
}

// A line of nodes called "0", "1" and so on, which are all sites. The source supplies 0.
fn line(size: Size, loss: Int) -> Network {
  var network = Network("0", level: 0, is_site: true)
  for at in 1..size {
    network.add("{at}", from: "{at - 1}", loss: loss, is_site: true)
  }

  network
}

test "a source may be at either limit, and no further" {
  sign = each(1, -1)
  expect boosters.place(Network("well", level: sign * limit), []).cost == 0
  expect boosters.place(Network("well", level: sign * (limit + 1)), []) fails LevelTooLarge {
    node: "well",
  }
}

test "losses or gains that add up are refused at the first node past the limit" {
  steps = each(1, 2, 5, 1_000)
  amount = each(1, -1) * limit / steps
  expect boosters.place(line(steps + 1, amount), []).readings[steps].arriving.abs() == limit
  expect boosters.place(line(steps + 3, amount), []) fails LevelTooLarge { node: "{steps + 1}" }

  // A booster's output counts against its own site.
  expect boosters.place(line(steps, 0), [pump(amount)]).cost == 0
  expect boosters.place(line(steps + 3, 0), [pump(amount)]) fails LevelTooLarge { node: "{steps}" }
}

test "of two branches with levels that are too large, the one that was added first is named" {
  var network = line(2, 0)
  network.add("deep", from: "1", loss: limit + 1)
  network.add("shallow", from: "0", loss: limit + 1)
  expect boosters.place(network, []) fails LevelTooLarge { node: "deep" }
}

test "a huge gain only counts at a site whose bounds meet its working range" {
  huge = pump(Int.max_value(), Range.between(1, 9))
  expect boosters.place(line(3, 0), [huge]).cost == 0
  expect boosters.place(Network("0", level: 5), [huge]).cost == 0

  // The second site can only get 0 or 10, but its bounds include the levels in between.
  expect boosters.place(line(3, 0), [huge, pump(10)]) fails LevelTooLarge { node: "1" }
}

test "the dearest model is counted once for each site, and not for other nodes" {
  sites = each(2, 3, 1_000)
  var network = line(sites, 0)
  network.add("end", from: "0", loss: 0)
  most = Int.max_value() / sites
  expect boosters.place(network, [pump(1), pump(1, cost: most), pump(1, cost: most)]).cost == 0
  expect boosters.place(network, [pump(1), pump(1, cost: most + 1), pump(1)]) fails CostTooLarge {}
}

test "any cost will do if there's at most one site" {
  network = Network("well", level: 0, is_site: each(false, true))
  expect boosters.place(network, [pump(1, cost: Int.max_value())]).cost == 0
}

test "costs are refused before levels, and levels before a branch that can't be served" {
  var network = line(2, limit + 1)
  network.add("end", from: "0", loss: 0, needs: Range.at_least(5))
  expect boosters.place(network, [pump(1, cost: Int.max_value())]) fails CostTooLarge {}
  expect boosters.place(network, [pump(1)]) fails LevelTooLarge { node: "1" }
}

test "a taken site and its booster's price don't count toward the limit on costs" {
  var network = line(2, 0)
  network.add("taken", from: "0", loss: 0, is_site: true, fitted: pump(1, cost: Int.max_value()))
  most = Int.max_value() / 2
  expect boosters.place(network, [pump(1, cost: most)]).cost == 0
  expect boosters.place(network, [pump(1, cost: most + 1)]) fails CostTooLarge {}
}

test "a fitted booster may take a level to either limit, and no further" {
  sign = each(1, -1)
  expect boosters.place(Network("well", level: 0, fitted: pump(sign * limit)), []).cost == 0
  huge = pump(each(sign * (limit + 1), Int.min_value(), Int.max_value()))
  expect boosters.place(Network("well", level: 0, fitted: huge), []) fails LevelTooLarge {
    node: "well",
  }
}

test "bounds may be too large without a fitted booster, although it always stays" {
  var network = Network("well", level: 0, fitted: pump(10))
  network.add("deep", from: "well", loss: limit + 1)
  expect boosters.place(network, []) fails LevelTooLarge { node: "deep" }
}
