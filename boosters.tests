import ./tests/helpers { placed, plus_20, refusal_of }

fn pump(cost: Cost, gain: Int, input: Range = Range.at_least(0)) -> Booster {
  Booster { name: "pump", cost, input, effect: :adds(gain) }
}

fn regulator(cost: Cost, level: Int, input: Range = Range.at_least(0)) -> Booster {
  Booster { name: "regulator", cost, input, effect: :sets(level) }
}

// A site that receives 10 and feeds two more, each with an endpoint 5 below it.
fn fork(east: Range, west: Range) -> Network {
  var network = Network("source", level: 20)
  network.add("hub", from: "source", loss: 10, is_site: true)
  network.add("east", from: "hub", loss: 0, is_site: true)
  network.add("west", from: "hub", loss: 0, is_site: true)
  network.add("east end", from: "east", loss: 5, needs: east)
  network.add("west end", from: "west", loss: 5, needs: west)
  network
}

test "a source alone needs nothing" {
  expect place(Network("source", level: 7), []) == Plan {
    cost: 0,
    readings: [Reading { name: "source", arriving: 7, booster: none, leaving: 7 }],
  }
}

test "one booster before a fork serves both branches" {
  plan = place(fork(Range.at_least(15), Range.at_least(15)), [pump(3, 10)])
  expect plan.cost == 3 and placed(plan) == [("hub", 0)]
  expect plan.readings.map(reading => (reading.arriving, reading.leaving))
    == [(20, 20), (10, 20), (20, 20), (20, 20), (15, 15), (15, 15)]
}

test "a booster moves past the fork if it would overload the other branch" {
  plan = place(fork(Range.at_least(15), Range.at_most(14)), [pump(3, 10)])
  expect placed(plan) == [("east", 0)]
}

test "two small boosters are used when they cost less than a large one" {
  network = fork(Range.at_least(25), Range.at_least(15))
  expect placed(place(network, [pump(7, 20), pump(3, 10)])) == [("hub", 1), ("east", 1)]
  expect placed(place(network, [pump(5, 20), pump(3, 10)])) == [("hub", 0)]
}

test "a regulator brings a level down" {
  plan = place(fork(Range.at_most(0), Range.at_least(5)), [pump(1, 10), regulator(4, 3)])
  expect plan.cost == 4 and placed(plan) == [("east", 1)]
}

test "a booster is only used within its working range" {
  catalog = [
    pump(1, 10, Range.at_least(11)),
    pump(2, 10, Range.at_most(9)),
    pump(9, 10, Range.between(10, 10)),
  ]
  expect placed(place(fork(Range.at_least(15), Range.at_least(15)), catalog)) == [("hub", 2)]
}

test "a tie leaves the site nearer the source empty, and then takes the first in the catalog" {
  plan = place(fork(Range.at_least(15), Range.at_least(0)), [pump(0, 11), pump(0, 10)])
  expect placed(plan) == [("east", 0)]
}

test "a free attenuator goes at the last sites, and no more often than it's needed" {
  var network = Network("head", level: 70, is_site: true)
  network.add("a", from: "head", loss: 0, is_site: true)
  network.add("b", from: "a", loss: 0, is_site: true)
  network.add("tap", from: "b", loss: 0, needs: Range.between(50, 55))

  plan = place(network, [pump(0, -10, Range.at_most(70))])
  expect plan.cost == 0 and placed(plan) == [("a", 0), ("b", 0)] and plan.readings[3].arriving == 50
}

test "an endpoint's own booster only helps what's below it" {
  var network = Network("source", level: 10)
  network.add("farm", from: "source", loss: 5, needs: Range.between(5, 5), is_site: true)
  network.add("barn", from: "farm", loss: 5, needs: Range.at_least(10))
  expect placed(place(network, [pump(1, 10)])) == [("farm", 0)]

  network.add("mill", from: "source", loss: 5, needs: Range.at_least(6), is_site: true)
  expect place(network, [pump(1, 10)]) fails Unserved {
    branch: "mill",
    reach: Range { low: 5, high: 5 },
    is_varying: false,
    is_stranded: false,
  }
}

test "an endpoint that's out of reach is named" {
  _ = place(fork(Range.at_least(26), Range.at_least(0)), [pump(1, 10)]) catch problem {
    expect "{problem}"
      == "the branch at east end can't be served with any level that can reach it (5 to 25, perhaps with gaps)"
    return
  }

  expect false
}

test "needs that conflict are blamed on the node where they meet" {
  var network = Network("source", level: 10, is_site: true)
  network.add("hub", from: "source", loss: 0)
  network.add("high", from: "hub", loss: 0, needs: Range.at_least(20))
  network.add("low", from: "hub", loss: 0, needs: Range.at_most(10))
  expect place(network, [pump(1, 10)]) fails Unserved { branch: "hub", .. }
}

// The source supplies 70 and is a site, and each of these endpoints is behind a loss of 15.
fn hub(endpoints: [(Text, Range)]) -> Network {
  var network = Network("head", level: 70, is_site: true)
  for (name, needs) in endpoints { network.add(name, from: "head", loss: 15, needs: needs) }
  network
}

fn unserved(branch: Str, low: Int, high: Int) -> Unserved {
  Unserved { branch, reach: Range.between(low, high) }
}

test "an endpoint whose range falls between the possible levels is named" {
  problem = refusal_of(hub([("tap", Range.between(60, 65))]), [plus_20]) else panic("it's served")
  expect problem == unserved("tap", 55, 75)
  expect "{problem}"
    == "the branch at tap can't be served with any level that can reach it (55 to 75, perhaps with gaps)"
}

test "an endpoint whose range just takes in a possible level is served" {
  plan = place(hub([("tap", Range.between(60, 75))]), [plus_20])
  expect plan.cost == 10 and placed(plan) == [("head", 0)] and plan.readings[1].arriving == 75
}

test "one bad endpoint among a thousand is named" {
  var endpoints = List<(Text, Range)>()
  for at in 1..=1_000 {
    endpoints.push(("{at}", if at == 500 { Range.between(60, 65) } else { Range.between(50, 80) }))
  }

  expect refusal_of(hub(endpoints), [plus_20]) == unserved("500", 55, 75)
}

test "a fork is named if one side needs the booster above it and the other can't have it" {
  var network = hub([])
  network.add("fork", from: "head", loss: 5)
  network.add("east", from: "fork", loss: 10, needs: Range.between(50, 65))
  network.add("west", from: "fork", loss: 10, needs: Range.between(60, 80))
  network.add("office", from: "head", loss: 5, needs: Range.between(60, 90))
  expect refusal_of(network, [plus_20]) == unserved("fork", 65, 85)
}

test "the source is named if that's where the needs that conflict meet" {
  network = hub([("east", Range.between(50, 60)), ("west", Range.between(70, 80))])
  problem = refusal_of(network, [plus_20]) else panic("it's served")
  expect problem == unserved("head", 70, 70)
  expect "{problem}" == "the branch at head can't be served with the level that can reach it (70)"
}

test "an endpoint in a gap is named before an earlier one that's out of reach" {
  network = hub([("far", Range.between(90, 95)), ("tap", Range.between(60, 65))])
  expect refusal_of(network, [plus_20]) == unserved("tap", 55, 75)
}

test "a model that only works in a gap serves nothing" {
  var network = hub([])
  network.add("loft", from: "head", loss: 15, is_site: true)
  network.add("tap", from: "loft", loss: 5, needs: Range.between(95, 105))
  catalog = [plus_20, regulator(5, 105, Range.between(60, 65))]
  expect refusal_of(network, catalog) == unserved("tap", 50, 100)
}

test "of two endpoints that are out of reach, the one that was added last is named" {
  expect place(fork(Range.at_least(26), Range.at_most(4)), [pump(1, 10)]) fails Unserved {
    branch: "west end",
    reach: Range { low: 5, high: 25 },
    is_varying: false,
    is_stranded: false,
  }
}

test "costs may add up to the largest Int, and no further" {
  third = Int.max_value() / 3
  network = fork(Range.at_least(25), Range.at_least(25))
  expect place(network, [pump(third, 10)]).cost == third * 3
  expect place(network, [pump(third + 1, 10)]) fails CostTooLarge {}
}

test "levels may swing from one limit to the other" {
  limit = 1_000_000_000_000_000_000
  var network = Network("source", level: -limit, is_site: true)
  network.add("end", from: "source", loss: 0, needs: Range.at_least(limit))
  expect place(network, [pump(1, 2 * limit, Range.at_most(0))]).readings[1].arriving == limit
  expect place(network, [pump(1, 2 * limit + 1, Range.at_most(0))]) fails LevelTooLarge {
    node: "source",
  }
}

test "each refusal says what went wrong" {
  expect "{Unserved { branch: "mill", reach: Range.between(5, 5) }}"
    == "the branch at mill can't be served with the level that can reach it (5)"
  expect "{LevelTooLarge { node: "mill" }}"
    == "the level at mill could be further from 0 than 1000000000000000000"
  expect "{CostTooLarge {}}"
    == "the dearest booster at every site would cost more than 9223372036854775807"
}

test "the example in README.md gets the plan that it shows" {
  var network = Network("antenna", level: 70)
  network.add("loft", from: "antenna", loss: 8, is_site: true)
  network.add("kitchen", from: "loft", loss: 6, needs: Range.between(60, 80))
  network.add("garage", from: "loft", loss: 15, needs: Range.at_least(60))

  plan = place(network, [pump(12, 10, Range.between(50, 75)), pump(30, 20, Range.between(50, 75))])
  expect plan.cost == 30 and placed(plan) == [("loft", 1)]
  expect plan.readings.map(reading => reading.arriving) == [70, 62, 76, 67]
}
