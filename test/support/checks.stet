// Times `place`, and checks its answers. A plan is worked out again from the source, apart from the
// code that made it, so don't swap any of this for the package's own.

import boosters { Booster, Network, Plan, Range, Unserved }

pub fn check_plan(title: Str, network: Network, catalog: [Booster]) {
  start = Clock.monotonic()
  plan = boosters.place(network, catalog)
  Console.print("{title}, {network.nodes.size} nodes, planned: {Clock.monotonic() - start}")
  if not is_sound(network, catalog, plan) { panic("the plan is wrong") }
}

// The last node has to be named. Its need has to be within its bounds, so that it takes a search.
pub fn check_refusal(title: Str, network: Network, catalog: [Booster]) {
  tap = network.nodes[network.nodes.size - 1]
  start = Clock.monotonic()
  _ = boosters.place(network, catalog) catch Unserved(problem) {
    Console.print("{title}, {network.nodes.size} nodes, refused: {Clock.monotonic() - start}")
    if problem.branch != tap.name { panic("the wrong branch is named") }
    if tap.needs?.overlap(problem.reach) is none { panic("the bounds alone would have found it") }
    return
  }

  panic("it isn't refused")
}

fn is_inside(levels: Range, range: Range) -> Bool {
  range.has(levels.low) and range.has(levels.high)
}

// Every need is met, every booster works and may stand where it does, and the readings and the cost
// are right.
fn is_sound(network: Network, catalog: [Booster], plan: Plan) -> Bool {
  var cost = 0
  for at, node in network.nodes {
    reading = plan.readings[at]
    sent = plan.readings[node.parent].leaving_range()
    var levels = if at == 0 {
      Range.between(network.source_level, network.highest_source_level)
    } else {
      Range.between(sent.low - node.highest_loss, sent.high - node.loss)
    }

    if reading.arriving != levels.low or reading.arriving_range() != levels { return false }
    if not is_inside(levels, node.needs else levels) { return false }
    if reading.booster is some(choice) {
      if not node.is_site or node.fitted is not none { return false }
      cost += catalog[choice].cost
    }

    if (node.fitted?.value else reading.booster.map(choice => catalog[choice])) is some(booster) {
      if not is_inside(levels, booster.input) { return false }
      amounts = booster.amounts()
      levels = match booster.effect {
        :adds(_) => Range.between(levels.low + amounts.low, levels.high + amounts.high)
        :sets(_) => amounts
      }
    }

    if reading.leaving_range() != levels { return false }
  }

  cost == plan.cost
}
