// Networks that already have boosters.

import boosters { Booster, Effect, Network, Plan, Range, Unserved }
import ./helpers { from, message_of, plus_20, refusal_of }

fn old_model(effect: Effect, up_to: Int? = none, input: Range = Range.between(0, 100)) -> Booster {
  Booster { name: "old model", cost: 99, input, effect, up_to }
}

fn bought(plan: Plan) -> List<Text> {
  plan.readings.filter(reading => reading.booster is not none).map(reading => reading.name)
}

// The lowest levels that arrive at each node and leave it.
fn levels_of(plan: Plan) -> List<(Int, Int)> {
  plan.readings.map(reading => (reading.arriving, reading.leaving))
}

test "a fitted booster serves an endpoint for nothing" {
  var network = Network("head", level: 70, is_site: true)
  network.add("loft", from: "head", loss: 10, fitted: old_model(:adds(15)))
  network.add("tap", from: "loft", loss: 15, needs: from(55, 80))

  plan = boosters.place(network, [plus_20])
  expect plan.cost == 0 and bought(plan).is_empty()
  expect levels_of(plan) == [(70, 70), (60, 75), (60, 60)]
}

test "a fitted booster stays even if nothing needs it" {
  var network = Network("head", level: 70, fitted: old_model(:adds(5)))
  network.add("tap", from: "head", loss: 5, needs: from(60, 80))

  plan = boosters.place(network, [plus_20])
  expect plan.cost == 0 and bought(plan).is_empty()
  expect levels_of(plan) == [(70, 75), (70, 70)]
}

test "nothing new goes at a site that's taken" {
  var network = Network("head", level: 70, is_site: true)
  network.add("loft", from: "head", loss: 20, is_site: true, fitted: old_model(:adds(10)))
  network.add("tap", from: "loft", loss: 15, needs: from(60, 80))

  plan = boosters.place(network, [plus_20])
  expect plan.cost == 10 and bought(plan) == ["head"]
  expect levels_of(plan) == [(70, 90), (70, 80), (65, 65)]
}

test "a fitted booster sets a range, after its node's need is met" {
  var network = Network("head", level: 70, is_site: true)
  valve = old_model(:sets(78), up_to: 80)
  network.add_varying("valve", from: "head", loss: from(5, 25), needs: from(40, 70), fitted: valve)
  network.add("shed", from: "valve", loss: 30, is_site: true)
  network.add("tap", from: "shed", loss: 10, needs: from(55, 65))

  plan = boosters.place(network, [plus_20])
  expect plan.cost == 10 and bought(plan) == ["shed"]
  expect plan.readings.map(reading => (reading.arriving_range(), reading.leaving_range())) == [
    (from(70, 70), from(70, 70)),
    (from(45, 65), from(78, 80)),
    (from(48, 50), from(68, 70)),
    (from(58, 60), from(58, 60)),
  ]
}

test "a branch is refused if only a model at a taken site would serve it" {
  var network = Network("head", level: 70)
  network.add("loft", from: "head", loss: 10, is_site: true, fitted: old_model(:adds(5)))
  network.add("tap", from: "loft", loss: 15, needs: from(60, 70))
  expect message_of(network, [plus_20])
    == "the branch at tap can't be served with any level that can reach it (45 to 50, perhaps with gaps)"
}

test "a branch is refused if it could only be served without a fitted booster" {
  var network = Network("head", level: 70)
  network.add("loft", from: "head", loss: 10, fitted: old_model(:adds(19), up_to: 21))
  network.add("tap", from: "loft", loss: 5, needs: from(50, 60))
  expect message_of(network, [plus_20])
    == "the branch at tap can't be served at all times by any one placement (its level is within 55 to 76)"
}

test "a booster is bought to keep a fitted one within its working range" {
  var network = Network("head", level: 70, is_site: true)
  network.add("loft", from: "head", loss: 10, fitted: old_model(:adds(5), input: from(61, 100)))
  network.add("tap", from: "loft", loss: 5, needs: from(0, 100))
  expect bought(boosters.place(network, [plus_20])) == ["head"]
}

test "a new booster isn't put where it would overload a fitted one" {
  var network = Network("head", level: 70)
  network.add("fork", from: "head", loss: 0, is_site: true)
  network.add("loft", from: "fork", loss: 0, fitted: old_model(:adds(5), input: from(0, 89)))
  for side in ["east", "west"] {
    network.add(side, from: "fork", loss: 0, is_site: true)
    network.add("{side} tap", from: side, loss: 10, needs: from(70, 90))
  }

  expect bought(boosters.place(network, [plus_20])) == ["east", "west"]
}

test "fitted boosters may take a span that's too wide for the catalog, with sites behind them" {
  var network = Network.varying("head", level: from(0, 500), is_site: true)
  wide = Range.at_least(0)
  network.add("loft", from: "head", loss: 0, fitted: old_model(:adds(1), up_to: 3, input: wide))
  network.add("valve", from: "loft", loss: 0, fitted: old_model(:sets(50), up_to: 52, input: wide))
  network.add("shed", from: "valve", loss: 10, is_site: true)
  network.add("tap", from: "shed", loss: 0, needs: from(60, 62))

  plan = boosters.place(network, [plus_20])
  expect plan.cost == 10 and bought(plan) == ["shed"]
  expect plan.readings[2].arriving_range() == from(1, 503)
}

test "a fitted booster that can't work is refused, and a sound branch elsewhere isn't blamed" {
  has_tap = each(false, true)
  var network = Network("head", level: 70)
  network.add("loft", from: "head", loss: 10, fitted: old_model(:adds(5), input: from(61, 100)))
  if has_tap {
    network.add("tap", from: "loft", loss: 0, needs: from(0, 100))
  }

  network.add("office", from: "head", loss: 5, needs: from(60, 90))
  expect refusal_of(network, [plus_20])
    == Unserved { branch: "loft", reach: from(60, 60), is_stranded: true }
}

test "a fork is named if one side needs a booster that would overload one fitted on the other" {
  var network = Network("head", level: 70, is_site: true)
  network.add("fork", from: "head", loss: 0)
  network.add("loft", from: "fork", loss: 0, fitted: old_model(:adds(5), input: from(0, 89)))
  network.add("tap", from: "fork", loss: 10, needs: from(70, 90))
  expect refusal_of(network, [plus_20]) == Unserved { branch: "fork", reach: from(70, 90) }
}

test "a fitted booster whose amount varies changes the message, even in another branch" {
  up_to = each(5, 6)
  var network = Network("head", level: 70)
  network.add("loft", from: "head", loss: 0, fitted: old_model(:adds(5), up_to: up_to))
  network.add("tap", from: "head", loss: 15, needs: from(60, 65))
  expect refusal_of(network, [plus_20])
    == Unserved { branch: "tap", reach: from(55, 55), is_varying: up_to > 5 }
}

fn tap_behind_valve(needs: Range) -> Network {
  var network = Network.varying("head", level: from(68, 72))
  valve = old_model(:sets(60), up_to: 62)
  network.add_varying("valve", from: "head", loss: from(5, 10), fitted: valve)
  network.add_varying("tap", from: "valve", loss: from(0, 3), needs: needs)
  network
}

test "with an empty catalog, a fitted booster serves a need that takes in all that it sends" {
  plan = boosters.place(tap_behind_valve(from(57, 62)), [])
  expect plan.cost == 0
  expect plan.readings[1].arriving_range() == from(58, 67)
  expect plan.readings[1].leaving_range() == from(60, 62)
  expect plan.readings[2].arriving_range() == from(57, 62)

  expect message_of(tap_behind_valve(from(58, 62)), [])
    == "the branch at tap can't be served at all times by any one placement (its level is within 55 to 67)"
}
