// Compares the package with trying every placement, on networks that are small enough for that.
// The search is written from SPEC.md and README.md, and calls none of the package's code.

import boosters { Booster, Network, Plan, Range, Unserved }
import random
import ./helpers { refusal_of }

// What a placement does at all times, worked out from the source. `stalled` has the nodes whose
// fitted booster can receive a level that it doesn't work at.
data Outcome {
  placement: List<Size?>,
  cost: Int,
  arriving: List<Range>,
  leaving: List<Range>,
  starved: List<Size>,
  stalled: List<Size>,
}

fn is_within(level: Int, range: Range) -> Bool { range.low <= level and level <= range.high }

fn is_inside(levels: Range, range: Range) -> Bool {
  is_within(levels.low, range) and is_within(levels.high, range)
}

// What the model puts out when it adds or sets this amount.
fn output_of(booster: Booster, level: Int, amount: Int) -> Int {
  match booster.effect {
    :adds(_) => level + amount
    :sets(_) => amount
  }
}

fn amounts_of(booster: Booster) -> Range {
  match booster.effect {
    :adds(least) | :sets(least) => Range.between(least, booster.up_to else least)
  }
}

// Tries each end of one range with each end of the other, since they vary independently.
fn extremes_of(a: Range, b: Range, f: fn(Int, Int) -> Int) -> Range {
  (w, x, y, z) = (f(a.low, b.low), f(a.low, b.high), f(a.high, b.low), f(a.high, b.high))
  Range.between(min(min(w, x), min(y, z)), max(max(w, x), max(y, z)))
}

fn outputs_of(booster: Booster, levels: Range) -> Range {
  extremes_of(levels, amounts_of(booster), (level, amount) => output_of(booster, level, amount))
}

// Returns none if a new booster can receive a level that it doesn't work at.
fn outcome_of(network: Network, catalog: [Booster], placement: [Size?]) -> Outcome? {
  var outcome = Outcome { placement, cost: 0, arriving: [], leaving: [], starved: [], stalled: [] }
  for at, node in network.nodes {
    var levels = if at == 0 {
      Range.between(network.source_level, network.highest_source_level)
    } else {
      losses = Range.between(node.loss, node.highest_loss)
      extremes_of(outcome.leaving[node.parent], losses, (level, loss) => level - loss)
    }

    outcome.arriving.push(levels)
    if node.needs is some(needs) and not is_inside(levels, needs) { outcome.starved.push(at) }
    if placement[at] is some(choice) {
      booster = catalog[choice]
      if not node.is_site or node.fitted is not none { return none }
      if not is_inside(levels, booster.input) { return none }
      outcome.cost += booster.cost
      levels = outputs_of(booster, levels)
    }

    // Nothing behind a stalled booster is served, so it doesn't matter what that passes on.
    if node.fitted is some(fitted) {
      if is_inside(levels, fitted.input) {
        levels = outputs_of(fitted.value, levels)
      } else {
        outcome.stalled.push(at)
      }
    }

    outcome.leaving.push(levels)
  }

  outcome
}

fn all_outcomes(network: Network, catalog: [Booster]) -> List<Outcome> {
  var placements: List<List<Size?>> = [[]]
  for node in network.nodes {
    var choices: List<Size?> = [none]
    if node.is_site {
      for choice in 0..catalog.size { choices.push(choice) }
    }

    placements = placements.flat_map(start => choices.map(choice => start + [choice]))
  }

  placements.filter_map(placement => outcome_of(network, catalog, placement))
}

fn is_in_branch(network: Network, node: Size, top: Size) -> Bool {
  node == top or (node > 0 and is_in_branch(network, network.nodes[node].parent, top))
}

// Every endpoint in the branch gets its need, and no booster in it or on the way to it has stalled.
fn serves(network: Network, outcome: Outcome, top: Size) -> Bool {
  not outcome.starved.any(node => is_in_branch(network, node, top))
    and not outcome.stalled.any(
      node => is_in_branch(network, node, top) or is_in_branch(network, top, node)
    )
}

// The node has a fitted booster, and under every placement that or one on the way has stalled.
fn is_stranded(network: Network, outcomes: [Outcome], at: Size) -> Bool {
  network.nodes[at].fitted is not none
    and outcomes.all(outcome => outcome.stalled.any(node => is_in_branch(network, at, node)))
}

fn is_behind_stranded(network: Network, outcomes: [Outcome], at: Size) -> Bool {
  parent = network.nodes[at].parent
  at > 0
    and (is_stranded(network, outcomes, parent) or is_behind_stranded(network, outcomes, parent))
}

// A plan with boosters is `tied` if another placement costs the same.
type Verdict = unserved | free | boosted | tied

fn compare(network: Network, catalog: [Booster]) -> Verdict {
  outcomes = all_outcomes(network, catalog)
  plan = boosters.place(network, catalog) catch Unserved(problem) {
    top = network.nodes.find_where(node => node.name == problem.branch) else panic("no such branch")
    for outcome in outcomes {
      expect not serves(network, outcome, top)
      expect is_inside(outcome.arriving[top], problem.reach)
    }

    expect not is_behind_stranded(network, outcomes, top)
    expect problem.is_stranded == is_stranded(network, outcomes, top)
    for later in top + 1..network.nodes.size {
      expect outcomes.any(outcome => serves(network, outcome, later))
        or is_behind_stranded(network, outcomes, later)
    }

    return :unserved
  }

  valid = outcomes.filter(outcome => serves(network, outcome, 0))
  expect valid.map(outcome => outcome.cost).min() == plan.cost
  check_plan(network, catalog, plan)

  cheapest = valid.filter(outcome => outcome.cost == plan.cost)
  placement = plan.readings.map(reading => reading.booster)
  expect cheapest.map(outcome => ranks_of(outcome.placement)).min() == ranks_of(placement)

  if placement.all(choice => choice is none) { return :free }
  if cheapest.size > 1 { :tied } else { :boosted }
}

// A tie goes to an empty site and then to the earlier model, and a site has its say before those
// below it. So the plan is the one whose ranks come first in dictionary order.
fn ranks_of(placement: [Size?]) -> List<Int> {
  placement.map(choice => if choice is some(model) { model + 1 } else { 0 })
}

fn check_plan(network: Network, catalog: [Booster], plan: Plan) {
  placement = plan.readings.map(reading => reading.booster)
  expect plan.readings.map(reading => reading.name) == network.nodes.map(node => node.name)
  expect outcome_of(network, catalog, placement) == Outcome {
    placement,
    cost: plan.cost,
    arriving: plan.readings.map(reading => reading.arriving_range()),
    leaving: plan.readings.map(reading => reading.leaving_range()),
    starved: [],
    stalled: [],
  }

  for reading in plan.readings {
    expect reading.arriving == reading.arriving_range().low
    expect reading.leaving == reading.leaving_range().low
  }

  // No booster could just be taken away, even a free one.
  for at, choice in placement {
    if choice is none { continue }
    var fewer = copy placement
    fewer[at] = none
    if outcome_of(network, catalog, fewer) is some(outcome) {
      expect not serves(network, outcome, 0)
    }
  }
}

// The levels that might arrive at each node: whatever could leave its parent, with the gaps filled
// in. This tries them one at a time, so it's only for small numbers.
fn bounds_of(network: Network, catalog: [Booster]) -> List<Range> {
  var bounds: List<Range> = [Range.between(network.source_level, network.highest_source_level)]
  for node in network.nodes[1..] {
    parent = network.nodes[node.parent]
    var levels = List<Int>(), models = List<Booster>()
    if parent.fitted is some(fitted) {
      models.push(fitted.value)
    } else if parent.is_site {
      models.extend(catalog)
    }

    for level in bounds[node.parent].low..=bounds[node.parent].high {
      levels.push(level)
      for booster in models {
        if is_within(level, booster.input) {
          amounts = amounts_of(booster)
          for amount in amounts.low..=amounts.high {
            levels.push(output_of(booster, level, amount))
          }
        }
      }
    }

    levels.sort()
    bounds.push(Range.between(levels[0] - node.highest_loss, levels[levels.size - 1] - node.loss))
  }

  bounds
}

fn has_a_range(network: Network, catalog: [Booster]) -> Bool {
  models = network.nodes.filter_map(node => node.fitted?.value) + catalog
  network.source_level != network.highest_source_level
    or network.nodes.any(node => node.loss != node.highest_loss)
    or models.any(booster => amounts_of(booster).low != amounts_of(booster).high)
}

// The last node whose branch no placement serves, of those that aren't behind a stranded booster.
fn expected_refusal(network: Network, catalog: [Booster]) -> Unserved? {
  outcomes = all_outcomes(network, catalog)
  for top, reach in reverse bounds_of(network, catalog) {
    if is_behind_stranded(network, outcomes, top) { continue }
    if not outcomes.any(outcome => serves(network, outcome, top)) {
      return Unserved {
        branch: network.nodes[top].name,
        reach,
        is_varying: has_a_range(network, catalog),
        is_stranded: is_stranded(network, outcomes, top),
      }
    }
  }

  none
}

fn random_range(edit rng: random.Rng) -> Range {
  low = rng.below(12) - 4
  match rng.below(5) {
    0 | 1 => Range.at_least(low)
    2 => Range.at_most(low + 6)
    else => Range.between(low, low + rng.below(12))
  }
}

fn random_network(edit rng: random.Rng) -> Network {
  var network = Network("0", level: rng.below(14), is_site: rng.below(2) == 0)
  for at in 1..=1 + rng.below(6) {
    parent = if rng.below(2) == 0 { at - 1 } else { rng.below(at) }
    needs: Range? = if rng.below(2) == 0 { random_range(edit rng) } else { none }
    network.add(
      "{at}",
      from: "{parent}",
      loss: rng.below(8) - 1,
      needs: needs,
      is_site: rng.below(4) > 0,
    )
  }

  network
}

fn random_model(edit rng: random.Rng, name: Str) -> Booster {
  amount = rng.below(16) - 4
  Booster {
    name,
    cost: rng.below(6),
    input: random_range(edit rng),
    effect: if rng.below(3) == 0 { :sets(amount) } else { :adds(amount) },
  }
}

fn random_catalog(edit rng: random.Rng) -> List<Booster> {
  var catalog = List<Booster>()
  for at in 0..rng.below(4) { catalog.push(random_model(edit rng, "{at}")) }
  catalog
}

// About half of the numbers stay single, and the others go up to 3 higher.
fn random_highest(edit rng: random.Rng, lowest: Int) -> Int { lowest + max(rng.below(6) - 2, 0) }

fn random_new_case(edit rng: random.Rng, can_vary: Bool) -> (Network, List<Booster>) {
  steady = random_network(edit rng)
  var catalog = random_catalog(edit rng)
  if not can_vary { return (steady, catalog) }

  level = Range.between(steady.source_level, random_highest(edit rng, steady.source_level))
  var network = Network.varying("0", level, steady.nodes[0].is_site)
  for node in steady.nodes[1..] {
    loss = Range.between(node.loss, random_highest(edit rng, node.loss))
    network.add_varying(node.name, "{node.parent}", loss, node.needs, node.is_site)
  }

  for edit booster in catalog {
    booster.up_to = random_highest(edit rng, amounts_of(booster).low)
  }

  (network, catalog)
}

// About a quarter of the nodes get one. Half of those work at any level, or few would have a plan.
fn random_fitted(edit rng: random.Rng, can_vary: Bool) -> Booster? {
  if rng.below(4) > 0 { return none }
  var booster = random_model(edit rng, "old")
  if can_vary {
    booster.up_to = random_highest(edit rng, amounts_of(booster).low)
  }

  if rng.below(2) == 0 { booster.input = Range.at_least(Int.min_value()) }
  booster
}

fn random_case(edit rng: random.Rng, can_vary: Bool, has_fitted: Bool) -> (Network, List<Booster>) {
  (bare, catalog) = random_new_case(edit rng, can_vary)
  if not has_fitted { return (bare, catalog) }

  level = Range.between(bare.source_level, bare.highest_source_level)
  var network =
    Network.varying("0", level, bare.nodes[0].is_site, random_fitted(edit rng, can_vary))
  for node in bare.nodes[1..] {
    loss = Range.between(node.loss, node.highest_loss)
    fitted = random_fitted(edit rng, can_vary)
    network.add_varying(node.name, "{node.parent}", loss, node.needs, node.is_site, fitted)
  }

  (network, catalog)
}

test "random networks get the answer that trying every placement does" {
  can_vary = each(false, true)
  has_fitted = each(false, true)
  var rng = random.new(1), counts = Map<Verdict, Int>()

  // With fitted boosters, fewer networks have a plan.
  for _ in 0..if has_fitted { 50_000 } else { 20_000 } {
    (network, catalog) = random_case(edit rng, can_vary, has_fitted)
    counts.increment(compare(network, catalog))
  }

  // The comparison would show little if nearly all of the networks had the same kind of answer.
  for verdict in Verdict.all { expect counts[verdict] >= 400 }
}

test "a network from any seed gets the answer that trying every placement does" (seed: u32) {
  var rng = random.new(seed)
  (network, catalog) =
    random_case(edit rng, can_vary: each(false, true), has_fitted: each(false, true))
  _ = compare(network, catalog)
  expect refusal_of(network, catalog) == expected_refusal(network, catalog)
}

test "a refusal names the last branch that no placement serves" {
  can_vary = each(false, true)
  has_fitted = each(false, true)
  var rng = random.new(2), inner = 0, in_gap = 0, stranded_in_gap = 0
  for _ in 0..30_000 {
    (network, catalog) = random_case(edit rng, can_vary, has_fitted)
    expected = expected_refusal(network, catalog)
    expect refusal_of(network, catalog) == expected

    problem = expected else continue
    top = network.find(problem.branch) else panic("no such branch")
    if network.nodes[top].needs is none { inner += 1 }
    is_leaf = network.nodes[1..].all(node => node.parent != top)
    if is_leaf and network.nodes[top].needs?.overlap(problem.reach) is not none { in_gap += 1 }
    is_in_bounds = network.nodes[top].fitted?.input.overlap(problem.reach) is not none
    if problem.is_stranded and is_in_bounds and not is_leaf { stranded_in_gap += 1 }
  }

  // The hard cases are those that name a node with no needs of its own, or a leaf whose bounds
  // include a level that would do.
  expect inner >= 100 and in_gap >= 100

  // So are those that name a stranded booster that its bounds don't rule out, with nodes behind it.
  expect not has_fitted or stranded_in_gap >= 100
}

fn booster_at(network: Network, catalog: [Booster], plan: Plan, at: Size) -> Booster? {
  network.nodes[at].fitted?.value else plan.readings[at].booster.map(choice => catalog[choice])
}

// The levels that arrive at each node and leave it, under every way that the values could fall.
fn all_times(network: Network, catalog: [Booster], plan: Plan) -> List<List<(Int, Int)>> {
  var times: List<List<(Int, Int)>> = [[]]
  for at, node in network.nodes {
    var longer = List<List<(Int, Int)>>()
    for earlier in times {
      levels = if at == 0 {
        values_from(network.source_level, network.highest_source_level)
      } else {
        values_from(node.loss, node.highest_loss).map(loss => earlier[node.parent].1 - loss)
      }

      for level in levels {
        outputs: List<Int> = if booster_at(network, catalog, plan, at) is some(booster) {
          amounts = amounts_of(booster)
          values_from(amounts.low, amounts.high).map(amount => output_of(booster, level, amount))
        } else {
          [level]
        }

        for output in outputs { longer.push(earlier + [(level, output)]) }
      }
    }

    times = longer
  }

  times
}

fn values_from(low: Int, high: Int) -> List<Int> { List.filled_by(high - low + 1, at => low + at) }

fn has_ends(range: Range, levels: [Int]) -> Bool {
  levels.min() == range.low and levels.max() == range.high
}

test "a plan holds for every combination of values, and some reach each end of each reading" {
  has_fitted = each(false, true)
  var rng = random.new(3), boosted = 0
  for _ in 0..if has_fitted { 12_000 } else { 6_000 } {
    (network, catalog) = random_case(edit rng, can_vary: true, has_fitted: has_fitted)
    plan = boosters.place(network, catalog) catch Unserved(_) { continue }
    if plan.cost > 0 { boosted += 1 }

    times = all_times(network, catalog, plan)
    for at, reading in plan.readings {
      arriving = times.map(levels => levels[at].0)
      expect has_ends(reading.arriving_range(), arriving)
      expect has_ends(reading.leaving_range(), times.map(levels => levels[at].1))
      if network.nodes[at].needs is some(needs) {
        expect arriving.all(level => is_within(level, needs))
      }

      if booster_at(network, catalog, plan, at) is some(booster) {
        expect arriving.all(level => is_within(level, booster.input))
      }
    }
  }

  expect boosted >= 200
}

// Multiplies a range's ends, and leaves an open end open.
fn scaled(range: Range, factor: Int) -> Range {
  Range.between(
    if range.low == Int.min_value() { range.low } else { range.low * factor },
    if range.high == Int.max_value() { range.high } else { range.high * factor },
  )
}

fn scaled_model(booster: Booster, factor: Int) -> Booster {
  Booster {
    name: booster.name,
    cost: booster.cost * (Int.max_value() / 35),
    input: scaled(booster.input, factor),
    effect: match booster.effect {
      :adds(n) => :adds(n * factor)
      :sets(n) => :sets(n * factor)
    },
    up_to: booster.up_to.map(n => n * factor),
  }
}

// A seeded network has at most 7 sites, with costs up to 5 and levels within 100 of 0.
test "a network that's scaled up to the limits gets the answer that trying every placement does" (
  seed: u32,
) {
  factor = 10_000_000_000_000_000
  var rng = random.new(seed)
  (small, small_catalog) =
    random_case(edit rng, can_vary: each(false, true), has_fitted: each(false, true))
  level = scaled(Range.between(small.source_level, small.highest_source_level), factor)
  source = small.nodes[0]
  var network = Network.varying(
    "0",
    level,
    source.is_site,
    source.fitted.map(booster => scaled_model(booster.value, factor)),
  )
  for node in small.nodes[1..] {
    needs = node.needs.map(range => scaled(range, factor))
    loss = scaled(Range.between(node.loss, node.highest_loss), factor)
    fitted = node.fitted.map(booster => scaled_model(booster.value, factor))
    network.add_varying(node.name, "{node.parent}", loss, needs, node.is_site, fitted)
  }

  catalog = small_catalog.map(booster => scaled_model(booster, factor))
  _ = compare(network, catalog)
  expect refusal_of(network, catalog) == expected_refusal(small, small_catalog)
    .map(problem => { Unserved { ..problem, reach: scaled(problem.reach, factor) } })
}

fn ranged(ends: (Int, Int), can_vary: Bool) -> Range {
  other = if can_vary { ends.1 } else { ends.0 }
  Range.between(min(ends.0, other), max(ends.0, other))
}

// The generator favors the ends of an Int's range, which the seeded networks never get near.
test "extreme numbers give an answer or a refusal, and never a panic" (
  level: (Int, Int),
  links: [((Int, Int), Range?); 3],
  models: [Booster; 2],
  old_models: [Booster?; 4],
) {
  can_vary = each(false, true)
  catalog =
    models.map(booster => if can_vary { booster } else { Booster { ..booster, up_to: none } })
  has_fitted = each(false, true)
  fitted = old_models.map(booster => if has_fitted { booster } else { none })
  var network = Network.varying("0", ranged(level, can_vary), is_site: true, fitted: fitted[0])
  for at, (loss, needs) in links {
    network.add_varying(
      "{at + 1}",
      "{at / 2}",
      ranged(loss, can_vary),
      needs,
      is_site: true,
      fitted: fitted[at + 1],
    )
  }

  _ = boosters.place(network, catalog) catch problem {
    if problem is not Unserved(_) { return }
  }

  _ = compare(network, catalog)
}
