// Networks whose levels, losses and amounts vary.

import boosters { Booster, Cost, LevelTooLarge, Network, Range, Unserved }
import ./helpers { from, message_of, placed, plus_20, refusal_of }

fn pump(cost: Cost, gain: Range, input: Range = Range.between(0, 100)) -> Booster {
  Booster { name: "pump", cost, input, effect: :adds(gain.low), up_to: gain.high }
}

fn tap_behind(loss: Range, needs: Range) -> Network {
  var network = Network("head", level: 70, is_site: true)
  network.add_varying("tap", from: "head", loss: loss, needs: needs)
  network
}

test "a dearer model is used if the cheaper one would be too much at times" {
  plan = boosters.place(tap_behind(from(10, 20), from(55, 75)), [plus_20, pump(15, from(10, 10))])
  expect plan.cost == 15 and placed(plan) == [("head", 1)]
  expect plan.readings[1].arriving_range() == from(60, 70) and plan.readings[1].arriving == 60
}

test "a model that sets a level passes on only its own spread" {
  var network = Network.varying("head", level: from(60, 90))
  network.add_varying("valve", from: "head", loss: from(-5, 10), is_site: true)
  network.add_varying("tap", from: "valve", loss: from(2, 4), needs: from(55, 65))
  valve = Booster { name: "valve", cost: 7, input: from(40, 100), effect: :sets(62), up_to: 64 }

  plan = boosters.place(network, [valve])
  expect plan.cost == 7 and placed(plan) == [("valve", 0)]
  expect plan.readings[1].arriving_range() == from(50, 95)
  expect plan.readings[1].leaving_range() == from(62, 64)
  expect plan.readings[2].arriving_range() == from(58, 62)
}

test "a model only stands where it works at every level that can arrive" {
  var network = Network("head", level: 70)
  network.add_varying("loft", from: "head", loss: from(10, 25), is_site: true)
  network.add("tap", from: "loft", loss: 10, needs: from(50, 80))
  catalog = [pump(10, from(20, 20), from(50, 75)), pump(30, from(18, 22), from(40, 75))]

  plan = boosters.place(network, catalog)
  expect plan.cost == 30 and placed(plan) == [("loft", 1)]
  expect plan.readings[1].arriving_range() == from(45, 60)
  expect plan.readings[1].leaving_range() == from(63, 82)
  expect plan.readings[2].arriving_range() == from(53, 72)
}

test "spreads add up along a line, and a tie leaves the earlier sites empty" {
  var network = Network.varying("head", level: from(70, 72), is_site: true)
  network.add_varying("a", from: "head", loss: from(8, 12), is_site: true)
  network.add_varying("b", from: "a", loss: from(8, 12), is_site: true)
  network.add_varying("tap", from: "b", loss: from(8, 12), needs: from(50, 70))

  plan = boosters.place(network, [pump(10, from(19, 21))])
  expect plan.cost == 10 and placed(plan) == [("b", 0)]
  expect plan.readings.map(reading => reading.arriving_range())
    == [from(70, 72), from(58, 64), from(46, 56), from(53, 69)]
  expect plan.readings[2].leaving_range() == from(65, 77) and plan.readings[2].leaving == 65
}

test "a branch is refused if each loss has a plan, but no one placement does for them all" {
  for loss in [5, 25] {
    _ = boosters.place(tap_behind(from(loss, loss), from(60, 70)), [plus_20])
  }

  problem = refusal_of(tap_behind(from(5, 25), from(60, 70)), [plus_20]) else panic("it's served")
  expect problem.branch == "tap" and problem.reach == from(45, 85)
  expect "{problem}"
    == "the branch at tap can't be served at all times by any one placement (its level is within 45 to 85)"
}

test "a fork is named if each side can be served at all times, but not both" {
  var network = Network("head", level: 70, is_site: true)
  network.add_varying("fork", from: "head", loss: from(4, 6))
  network.add("east", from: "fork", loss: 10, needs: from(50, 75))
  network.add("west", from: "fork", loss: 10, needs: from(55, 80))
  expect refusal_of(network, [plus_20])
    == Unserved { branch: "fork", reach: from(64, 86), is_varying: true }
}

test "ranges of one get the message that single numbers do" {
  var network = Network.varying("head", level: from(70, 70), is_site: true)
  network.add_varying("tap", from: "head", loss: from(15, 15), needs: from(60, 65))
  expect message_of(network, [pump(10, from(20, 20))])
    == "the branch at tap can't be served with any level that can reach it (55 to 75, perhaps with gaps)"
}

test "a loss with no upper end is too large" {
  expect boosters.place(tap_behind(Range.at_least(5), from(60, 70)), [
    plus_20,
  ]) fails LevelTooLarge { node: "tap" }
}

test "anything that varies changes the message, even if it has no bearing on the branch" {
  is_loss = each(true, false)
  var network = Network("head", level: 70)
  network.add_varying("other", from: "head", loss: from(0, if is_loss { 1 } else { 0 }))
  network.add("tap", from: "head", loss: 15, needs: from(60, 65))
  expect message_of(network, [pump(10, from(20, if is_loss { 20 } else { 21 }))])
    == "the branch at tap can't be served at all times by any one placement (its level is within 55 to 55)"
}

test "a span that's too wide for every model can still serve an endpoint" {
  plan = boosters.place(tap_behind(from(0, 500), from(-410, 90)), [plus_20])
  expect plan.cost == 10 and plan.readings[1].arriving_range() == from(-410, 90)
}

test "levels may vary from one limit to the other" {
  limit = 1_000_000_000_000_000_000
  var network = Network.varying("head", level: from(-limit, limit), is_site: true)
  network.add("tap", from: "head", loss: 0, needs: from(0, limit))
  valve = Booster {
    name: "valve",
    cost: 7,
    input: Range.at_most(limit),
    effect: :sets(0),
    up_to: limit,
  }

  expect boosters.place(network, [valve]).readings.map(reading => reading.arriving_range())
    == [from(-limit, limit), from(0, limit)]
}
