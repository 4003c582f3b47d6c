// Networks with a fitted booster that can't work.

import boosters { Booster, Network, Range }
import ./helpers { from, message_of, plus_20 }

fn old_pump(input: Range = Range.between(65, 100)) -> Booster {
  Booster { name: "old pump", cost: 99, input, effect: :adds(10) }
}

fn loft_message(levels: Str) -> Text {
  "no placement keeps the booster fitted at loft in its working range (its level is within {levels})"
}

test "a fitted booster that can't work is named, and nothing behind it" {
  var network = Network("head", level: 70)
  network.add("loft", from: "head", loss: 10, fitted: old_pump())
  network.add("tap", from: "loft", loss: 5, needs: from(50, 80))
  expect message_of(network, [plus_20]) == loft_message("60 to 60")

  network.add("attic", from: "loft", loss: 0, fitted: old_pump())
  expect message_of(network, [plus_20]) == loft_message("60 to 60")
}

test "a stranded booster gets its own message even if values vary" {
  var network = Network("head", level: 70)
  network.add_varying("loft", from: "head", loss: from(0, 10), fitted: old_pump())
  network.add("tap", from: "loft", loss: 5, needs: from(50, 80))
  expect message_of(network, [plus_20]) == loft_message("60 to 70")
}

test "a fitted booster is named if its working range is in a gap" {
  var network = Network("head", level: 70, is_site: true)
  network.add("loft", from: "head", loss: 10, fitted: old_pump(from(65, 75)))
  network.add("tap", from: "loft", loss: 5, needs: from(50, 80))
  expect message_of(network, [plus_20]) == loft_message("60 to 80")
}

test "of a stranded booster and a branch beside it, the one added last is named" {
  is_shed_first = each(false, true)
  var network = Network("head", level: 70)
  if is_shed_first {
    network.add("shed", from: "head", loss: 30, needs: from(50, 80))
  }

  network.add("loft", from: "head", loss: 10, fitted: old_pump())
  if not is_shed_first {
    network.add("shed", from: "head", loss: 30, needs: from(50, 80))
  }

  network.add("tap", from: "loft", loss: 5, needs: from(50, 80))

  expect message_of(network, [plus_20])
    == if is_shed_first {
      loft_message("60 to 60")
    } else {
      "the branch at shed can't be served with the level that can reach it (40)"
    }
}

test "a fitted booster isn't blamed if a new one could make it work" {
  var network = Network("head", level: 70, is_site: true)
  network.add("loft", from: "head", loss: 10, fitted: old_pump())
  plan = boosters.place(network, [plus_20])
  expect plan.cost == 10 and plan.readings[0].booster == 0

  network.add("tap", from: "loft", loss: 5, needs: from(50, 80))
  expect message_of(network, [plus_20])
    == "the branch at tap can't be served with any level that can reach it (55 to 85, perhaps with gaps)"
}

test "a stranded booster is the cause even if its node's own need fails too" {
  var network = Network("head", level: 70)
  network.add("loft", from: "head", loss: 10, needs: from(90, 95), fitted: old_pump())
  expect message_of(network, [plus_20]) == loft_message("60 to 60")
}

test "a booster that's fitted at the source can be stranded" {
  var network = Network("head", level: 70, fitted: old_pump(from(0, 60)))
  network.add("tap", from: "head", loss: 5, needs: from(50, 80))
  expect message_of(network, [plus_20])
    == "no placement keeps the booster fitted at head in its working range (its level is within 70 to 70)"
}

// The loft's pump only works with a booster at head, and the attic's only without one.
fn loft_and_attic(attic_from: Str) -> Network {
  var network = Network("head", level: 70, is_site: true)
  network.add("loft", from: "head", loss: 10, fitted: old_pump())
  network.add("attic", from: attic_from, loss: 0, fitted: old_pump(from(0, 75)))
  network
}

test "a booster is stranded if it can't work along with one on the way to it" {
  expect message_of(loft_and_attic(attic_from: "loft"), [plus_20])
    == "no placement keeps the booster fitted at attic in its working range (its level is within 60 to 90)"
}

test "boosters side by side aren't stranded if each can work, but not both" {
  expect message_of(loft_and_attic(attic_from: "head"), [plus_20])
    == "the branch at head can't be served with the level that can reach it (70)"
}

test "of two stranded boosters side by side, the one added last is named" {
  var network = Network("head", level: 70)
  network.add("loft", from: "head", loss: 10, fitted: old_pump())
  network.add("shed", from: "head", loss: 20, fitted: old_pump())
  network.add("tap", from: "loft", loss: 5, needs: from(50, 80))
  expect message_of(network, [plus_20])
    == "no placement keeps the booster fitted at shed in its working range (its level is within 50 to 50)"
}
