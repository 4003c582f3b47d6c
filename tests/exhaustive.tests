// Compares the package with trying every placement, on networks that are small enough for that.
// The search is written from SPEC.md, and calls none of the package's code.

import boosters { Booster, Network, Plan, Range, Unserved }
import random

// What a placement does, worked out from the source.
data Outcome {
  placement: List<Size?>,
  cost: Int,
  arriving: List<Int>,
  leaving: List<Int>,
  starved: List<Size>,
}

fn is_within(level: Int, range: Range) -> Bool { range.low <= level and level <= range.high }

fn output_of(booster: Booster, level: Int) -> Int {
  match booster.effect {
    :adds(gain) => level + gain
    :sets(output) => output
  }
}

// Returns none if a booster receives a level that it doesn't work at.
fn outcome_of(network: Network, catalog: [Booster], placement: [Size?]) -> Outcome? {
  var outcome = Outcome { placement, cost: 0, arriving: [], leaving: [], starved: [] }
  for at, node in network.nodes {
    var level = if at == 0 {
      network.source_level
    } else {
      outcome.leaving[node.parent] - node.loss
    }

    outcome.arriving.push(level)
    if node.needs is some(needs) and not is_within(level, needs) { outcome.starved.push(at) }
    if placement[at] is some(choice) {
      if not node.is_site or not is_within(level, catalog[choice].input) { return none }
      outcome.cost += catalog[choice].cost
      level = output_of(catalog[choice], level)
    }

    outcome.leaving.push(level)
  }

  outcome
}

fn all_outcomes(network: Network, catalog: [Booster]) -> List<Outcome> {
  var placements: List<List<Size?>> = [[]]
  for node in network.nodes {
    var choices: List<Size?> = [none]
    if node.is_site {
      for choice in 0..catalog.size { choices.push(choice) }
    }

    placements = placements.flat_map(start => choices.map(choice => start + [choice]))
  }

  placements.filter_map(placement => outcome_of(network, catalog, placement))
}

fn is_in_branch(network: Network, node: Size, top: Size) -> Bool {
  node == top or (node > 0 and is_in_branch(network, network.nodes[node].parent, top))
}

// A plan with boosters is `tied` if another placement costs the same.
type Verdict = unserved | free | boosted | tied

fn compare(network: Network, catalog: [Booster]) -> Verdict {
  outcomes = all_outcomes(network, catalog)
  plan = boosters.place(network, catalog) catch Unserved(problem) {
    top = network.nodes.find_where(node => node.name == problem.branch) else panic("no such branch")
    for outcome in outcomes {
      expect outcome.starved.any(node => is_in_branch(network, node, top))
      expect is_within(outcome.arriving[top], problem.reach)
    }

    for later in top + 1..network.nodes.size {
      expect outcomes.any(
        outcome => not outcome.starved.any(node => is_in_branch(network, node, later))
      )
    }

    return :unserved
  }

  valid = outcomes.filter(outcome => outcome.starved.is_empty())
  expect valid.map(outcome => outcome.cost).min() == plan.cost
  check_plan(network, catalog, plan)

  cheapest = valid.filter(outcome => outcome.cost == plan.cost)
  placement = plan.readings.map(reading => reading.booster)
  expect cheapest.map(outcome => ranks_of(outcome.placement)).min() == ranks_of(placement)

  if placement.all(choice => choice is none) { return :free }
  if cheapest.size > 1 { :tied } else { :boosted }
}

// A tie goes to an empty site and then to the earlier model, and a site has its say before those
// below it. So the plan is the one whose ranks come first in dictionary order.
fn ranks_of(placement: [Size?]) -> List<Int> {
  placement.map(choice => if choice is some(model) { model + 1 } else { 0 })
}

fn check_plan(network: Network, catalog: [Booster], plan: Plan) {
  placement = plan.readings.map(reading => reading.booster)
  expect plan.readings.map(reading => reading.name) == network.nodes.map(node => node.name)
  expect outcome_of(network, catalog, placement) == Outcome {
    placement,
    cost: plan.cost,
    arriving: plan.readings.map(reading => reading.arriving),
    leaving: plan.readings.map(reading => reading.leaving),
    starved: [],
  }

  // No booster could just be taken away, even a free one.
  for at, choice in placement {
    if choice is none { continue }
    var fewer = copy placement
    fewer[at] = none
    if outcome_of(network, catalog, fewer) is some(outcome) {
      expect not outcome.starved.is_empty()
    }
  }
}

// The levels that might arrive at each node: whatever could leave its parent, with the gaps filled
// in. This tries them one at a time, so it's only for small numbers.
fn bounds_of(network: Network, catalog: [Booster]) -> List<Range> {
  var bounds: List<Range> = [Range.between(network.source_level, network.source_level)]
  for node in network.nodes[1..] {
    var levels = List<Int>()
    for level in bounds[node.parent].low..=bounds[node.parent].high {
      levels.push(level - node.loss)
      for booster in catalog {
        if network.nodes[node.parent].is_site and is_within(level, booster.input) {
          levels.push(output_of(booster, level) - node.loss)
        }
      }
    }

    levels.sort()
    bounds.push(Range.between(levels[0], levels[levels.size - 1]))
  }

  bounds
}

// The last node whose branch has a starved endpoint under every placement.
fn expected_refusal(network: Network, catalog: [Booster]) -> Unserved? {
  outcomes = all_outcomes(network, catalog)
  for top, reach in reverse bounds_of(network, catalog) {
    if outcomes.all(outcome => outcome.starved.any(node => is_in_branch(network, node, top))) {
      return Unserved { branch: network.nodes[top].name, reach }
    }
  }

  none
}

fn refusal_of(network: Network, catalog: [Booster]) -> Unserved? {
  _ = boosters.place(network, catalog) catch Unserved(problem) { return problem }
  none
}

fn random_range(edit rng: random.Rng) -> Range {
  low = rng.below(12) - 4
  match rng.below(5) {
    0 | 1 => Range.at_least(low)
    2 => Range.at_most(low + 6)
    else => Range.between(low, low + rng.below(12))
  }
}

fn random_network(edit rng: random.Rng) -> Network {
  var network = Network("0", level: rng.below(14), is_site: rng.below(2) == 0)
  for at in 1..=1 + rng.below(6) {
    parent = if rng.below(2) == 0 { at - 1 } else { rng.below(at) }
    needs: Range? = if rng.below(2) == 0 { random_range(edit rng) } else { none }
    network.add(
      "{at}",
      from: "{parent}",
      loss: rng.below(8) - 1,
      needs: needs,
      is_site: rng.below(4) > 0,
    )
  }

  network
}

fn random_catalog(edit rng: random.Rng) -> List<Booster> {
  var catalog = List<Booster>()
  for at in 0..rng.below(4) {
    amount = rng.below(16) - 4
    catalog.push(Booster {
      name: "{at}",
      cost: rng.below(6),
      input: random_range(edit rng),
      effect: if rng.below(3) == 0 { :sets(amount) } else { :adds(amount) },
    })
  }

  catalog
}

test "random networks get the answer that trying every placement does" {
  var rng = random.new(1), counts = Map<Verdict, Int>()
  for _ in 0..20_000 {
    network = random_network(edit rng)
    counts.increment(compare(network, random_catalog(edit rng)))
  }

  // The comparison would show little if nearly all of the networks had the same kind of answer.
  for verdict in Verdict.all { expect counts[verdict] >= 400 }
}

test "so does a network from any seed" (seed: u32) {
  var rng = random.new(seed)
  network = random_network(edit rng)
  catalog = random_catalog(edit rng)
  _ = compare(network, catalog)
  expect refusal_of(network, catalog) == expected_refusal(network, catalog)
}

test "a refusal names the last branch that no placement serves" {
  var rng = random.new(2), inner = 0, in_gap = 0
  for _ in 0..30_000 {
    network = random_network(edit rng)
    catalog = random_catalog(edit rng)
    expected = expected_refusal(network, catalog)
    expect refusal_of(network, catalog) == expected

    problem = expected else continue
    top = network.find(problem.branch) else panic("no such branch")
    if network.nodes[top].needs is none { inner += 1 }
    is_leaf = network.nodes[1..].all(node => node.parent != top)
    if is_leaf and network.nodes[top].needs?.overlap(problem.reach) is not none { in_gap += 1 }
  }

  // The hard cases are those that name a node with no needs of its own, or a leaf whose bounds
  // include a level that would do.
  expect inner >= 100 and in_gap >= 100
}

// Multiplies a range's ends, and leaves an open end open.
fn scaled(range: Range, factor: Int) -> Range {
  Range.between(
    if range.low == Int.min_value() { range.low } else { range.low * factor },
    if range.high == Int.max_value() { range.high } else { range.high * factor },
  )
}

// A seeded network has at most 7 sites, with costs up to 5 and levels within 100 of 0.
test "so does one whose levels and costs are scaled up to the limits" (seed: u32) {
  factor = 10_000_000_000_000_000
  var rng = random.new(seed)
  small = random_network(edit rng)
  var network = Network("0", level: small.source_level * factor, is_site: small.nodes[0].is_site)
  for node in small.nodes[1..] {
    needs = node.needs.map(range => scaled(range, factor))
    network.add(node.name, "{node.parent}", node.loss * factor, needs, node.is_site)
  }

  small_catalog = random_catalog(edit rng)
  catalog = small_catalog.map(booster => Booster {
    name: booster.name,
    cost: booster.cost * (Int.max_value() / 35),
    input: scaled(booster.input, factor),
    effect: match booster.effect {
      :adds(n) => :adds(n * factor)
      :sets(n) => :sets(n * factor)
    },
  })

  _ = compare(network, catalog)
  expect refusal_of(network, catalog) == expected_refusal(small, small_catalog)
    .map(problem => { Unserved { ..problem, reach: scaled(problem.reach, factor) } })
}

// The generator favors the ends of an Int's range, which the seeded networks never get near.
test "extreme numbers give an answer or a refusal, and never a panic" (
  level: Int,
  links: [(Int, Range?); 3],
  models: [Booster; 2],
) {
  catalog = models.map(booster => Booster { ..booster, up_to: none })
  var network = Network("0", level: level, is_site: true)
  for at, (loss, needs) in links {
    network.add("{at + 1}", from: "{at / 2}", loss: loss, needs: needs, is_site: true)
  }

  _ = boosters.place(network, catalog) catch problem {
    if problem is not Unserved(_) { return }
  }

  _ = compare(network, catalog)
}
