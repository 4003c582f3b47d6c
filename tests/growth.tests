// Checks that the memory and the work that `place` needs stay in proportion to the network.

import boosters { Booster, Network, Range }
import random
import tasks
import ./helpers { refusal_of }

// Returns the plan's cost, or fails with a StopReport if `place` goes over the limits.
fn cost_within(limits: tasks.Limits, network: Network, catalog: [Booster]) -> Int {
  tasks.isolated(limits: limits, () => boosters.place(network, catalog).cost)
}

test "a long line whose ranges have no upper end is solved in a few megabytes" {
  var network = Network("0", level: 10, is_site: true)
  for at in 1..=4_000 {
    network.add("{at}", from: "{at - 1}", loss: 5, needs: Range.at_least(5), is_site: true)
  }

  pump = Booster { name: "pump", cost: 1, input: Range.at_least(0), effect: :adds(10) }
  expect cost_within(tasks.Limits { memory: 8 << 20 }, network, [pump]) == 2_000
}

// Levels are counted in `unit`s to the decibel. A range starts at 10 dB, and may be open.
data Style { unit: Int, is_open: Bool }

fn Style.range_to(self, decibels: Int) -> Range {
  if @is_open { Range.at_least(10 * @unit) } else { Range.between(10 * @unit, decibels * @unit) }
}

// Two amplifiers, and sometimes a repeater.
fn random_catalog(edit rng: random.Rng, style: Style) -> List<Booster> {
  var catalog = List<Booster>()
  for model in 0..2 + rng.below(2) {
    amount = (15 + 15 * model + rng.below(5)) * style.unit
    catalog.push(Booster {
      name: "{model}",
      cost: 100 + 40 * model + rng.below(20),
      input: style.range_to(60),
      effect: if model < 2 { :adds(amount) } else { :sets(amount) },
    })
  }

  catalog
}

// A site, and then an endpoint that needs a booster there if `from` sends out too little.
fn add_tap(edit network: Network, edit rng: random.Rng, from: Str, style: Style) {
  name = "tap {network.nodes.size}"
  network.add(name, from, rng.below(12 * style.unit), is_site: true)
  network.add("{name} end", name, 30 * style.unit + rng.below(10 * style.unit), style.range_to(70))
}

// A main that loses a few decibels on each link, and has a site at every node or every other one.
fn random_line(edit rng: random.Rng, size: Size, style: Style) -> Network {
  var network = Network("0", level: 50 * style.unit, is_site: true)
  spacing = 1 + rng.below(2)
  for at in 1..size {
    needs: Range? = if rng.below(2) == 0 { style.range_to(70) } else { none }
    network.add("{at}", "{at - 1}", rng.below(8 * style.unit), needs, is_site: at % spacing == 0)
  }

  network
}

// A main that loses next to nothing, with a tap at each node and a few sites of its own.
fn random_street(edit rng: random.Rng, size: Size, style: Style) -> Network {
  var network = Network("0", level: 50 * style.unit, is_site: true)
  spacing = 20 + rng.below(size)
  for at in 1..size / 3 {
    network.add("{at}", "{at - 1}", rng.below(2), is_site: at % spacing == 0)
    add_tap(edit network, edit rng, "{at}", style)
  }

  network
}

// In each of these, a node's frontier grows with the part of the network that's below it.
test "a deep network takes under a kilobyte for each node" (seed: u32) {
  var rng = random.new(seed)
  is_line = each(true, false)
  style = Style { unit: if is_line { 1 } else { 10_000 }, is_open: each(true, false) }
  network = if is_line {
    random_line(edit rng, 1_000, style)
  } else {
    random_street(edit rng, 3_000, style)
  }

  limits = tasks.Limits { memory: 1_000 * network.nodes.size }
  expect cost_within(limits, network, random_catalog(edit rng, style)) > 0
}

test "a hub with thousands of arms is solved in a moment" {
  // Each arm needs its pump below a different level, so each adds a step to the hub's frontier.
  var network = Network("hub", level: 0, is_site: true)
  for arm in 1..=10_000 {
    network.add("site {arm}", from: "hub", loss: arm, is_site: true)
    network.add("end {arm}", from: "site {arm}", loss: 0, needs: Range.at_least(0))
  }

  pump = Booster { name: "pump", cost: 1, input: Range.at_most(0), effect: :adds(10_000) }
  expect cost_within(tasks.Limits { cpu: :total(200ms) }, network, [pump]) == 1
}

// A few hubs in a row share the taps, so a hub has from a thousand to all of them.
fn random_hubs(edit rng: random.Rng, taps: Size, style: Style) -> Network {
  var network = Network("0", level: 50 * style.unit, is_site: true)
  hubs = 1 + rng.below(4)
  for at in 1..hubs {
    network.add("{at}", "{at - 1}", rng.below(2), is_site: rng.below(2) == 0)
  }

  for _ in 0..taps { add_tap(edit network, edit rng, "{rng.below(hubs)}", style) }
  network
}

// A test counts CPU time in steps, so this doesn't depend on the machine.
test "a wide network takes a few microseconds for each node" (seed: u32) {
  var rng = random.new(seed)
  style = Style { unit: 10_000, is_open: rng.below(2) == 0 }
  network = random_hubs(edit rng, 5_000, style)
  limits = tasks.Limits { cpu: :total(5us * network.nodes.size) }
  expect cost_within(limits, network, random_catalog(edit rng, style)) > 0
}

// Returns the branch that's named, or fails with a StopReport if `place` goes over the limits.
fn branch_within(limits: tasks.Limits, network: Network, catalog: [Booster]) -> Text {
  tasks.isolated(limits: limits, () => {
    problem = refusal_of(network, catalog) else panic("the network is served")
    problem.branch
  })
}

// Every loss and gain is even, so no two levels that can arrive are next to each other.
const even_pumps: List<Booster> = [
  Booster { name: "small", cost: 1, input: Range.between(10, 60), effect: :adds(14) },
  Booster { name: "large", cost: 2, input: Range.between(10, 60), effect: :adds(20) },
  Booster { name: "valve", cost: 1, input: Range.between(10, 60), effect: :adds(-16) },
]

// A line of sites that ends at "end", which needs a level in a gap. Its first half loses an even
// amount of `slopes.0` times up to 10 on each link, and its second half `slopes.1` times that.
fn gapped_line(edit rng: random.Rng, size: Size, slopes: (Int, Int), needs: Range?) -> Network {
  var network = Network("0", level: 50, is_site: true)
  for at in 1..size {
    slope = if at < size / 2 { slopes.0 } else { slopes.1 }
    network.add("{at}", "{at - 1}", slope * 2 * rng.below(6), needs, is_site: true)
  }

  network.add("end", from: "{size - 1}", loss: 0, needs: Range.between(41, 41))
  network
}

// With no boosters the level drifts further at each link, so a node has thousands of possible ones.
test "a line whose levels have gaps is refused in time and memory that are in proportion" (
  seed: u32,
) {
  var rng = random.new(seed)
  network = gapped_line(edit rng, 3_000, (each(1, -1), each(1, -1)), Range.between(10, 70))
  limits = tasks.Limits {
    cpu: :total(80us * network.nodes.size),
    memory: 1_000 * network.nodes.size,
  }

  expect branch_within(limits, network, even_pumps) == "end"
}

// Thousands of separate levels would serve the end from the top of the hill.
test "a line over a hill doesn't hold up the refusal of a tap that was added later" {
  var rng = random.new(1), network = gapped_line(edit rng, 10_000, (1, -1), none)
  network.add("tap", from: "0", loss: 0, needs: Range.at_least(1_000))
  limits = tasks.Limits {
    cpu: :total(80us * network.nodes.size),
    memory: 1_000 * network.nodes.size,
  }

  expect branch_within(limits, network, even_pumps) == "tap"
}

// Trillions of different levels can reach the end of this line.
test "an endpoint that's added last and is out of reach is refused at once, even in very fine units" {
  var rng = random.new(1), network = Network("0", level: 0, is_site: true)
  for at in 1..200 { network.add("{at}", "{at - 1}", 0, is_site: true) }
  network.add("end", from: "199", loss: 0, needs: Range.at_most(-1))
  catalog = List.filled_by(8, model => Booster {
    name: "{model}",
    cost: 1,
    input: Range.at_least(0),
    effect: :adds(rng.below(1 << 40)),
  })

  expect branch_within(tasks.Limits { cpu: :total(10ms) }, network, catalog) == "end"
}

test "a fitted booster on the way to an endpoint that's out of reach doesn't slow a refusal in very fine units" {
  (input, named) = each((Range.between(1 << 42, 1 << 43), "end"), (Range.at_most(-1), "old"))
  var rng = random.new(1)
  var network = Network.varying("0", Range.between(0, each(0, 9)), is_site: true)
  for at in 1..200 { network.add("{at}", "{at - 1}", 0, is_site: true) }
  network.add("old", "199", 0, fitted: Booster { name: "old", cost: 1, input, effect: :adds(1) })
  network.add("end", from: "old", loss: 0, needs: Range.at_most(-1))
  catalog = List.filled_by(8, model => Booster {
    name: "{model}",
    cost: 1,
    input: Range.at_least(0),
    effect: :adds(rng.below(1 << 40)),
  })

  expect branch_within(tasks.Limits { cpu: :total(50ms) }, network, catalog) == named
}

// The spread with no boosters grows at every link, and the endpoints may put no limit on it.
test "a line whose losses vary is planned and refused in time and memory that are in proportion" {
  slope = each(1, -1)
  needs = each(Range.between(10, 70), Range.at_least(10))
  var rng = random.new(1), network = Network.varying("0", Range.between(49, 51), is_site: true)
  for at in 1..2_000 {
    least = slope * rng.below(6)
    network.add_varying("{at}", "{at - 1}", Range.between(least, least + 2), needs, is_site: true)
  }

  catalog: List<Booster> = [
    Booster { name: "pump", cost: 1, input: Range.between(10, 60), effect: :adds(14), up_to: 15 },
    Booster { name: "valve", cost: 3, input: Range.between(10, 60), effect: :sets(40), up_to: 42 },
  ]

  limits = tasks.Limits {
    cpu: :total(300us * network.nodes.size),
    memory: 10_000 * network.nodes.size,
  }

  _ = cost_within(limits, network, catalog)

  network.add("end", from: "1999", loss: 0, needs: Range.between(40, 41))
  expect branch_within(limits, network, catalog) == "end"
}

// Every spread down the line could pass through these, and there's a new one at each link.
test "fitted boosters that work at any level don't slow down a line whose losses vary" {
  any_level = Range.at_least(Int.min_value())
  pump = Booster { name: "old pump", cost: 1, input: any_level, effect: :adds(1), up_to: 2 }
  var rng = random.new(1), network = Network("0", level: 50, is_site: true)
  for at in 1..2_000 {
    least = -rng.below(6)
    fitted: Booster? = if at % 10 == 0 { pump } else { none }
    loss = Range.between(least, least + 2)
    network.add_varying("{at}", "{at - 1}", loss, Range.at_least(10), is_site: true, fitted: fitted)
  }

  network.add("valve", from: "1999", loss: 0, fitted: Booster {
    ..pump,
    effect: :sets(40),
    up_to: 42,
  })

  network.add("shed", from: "valve", loss: 10, is_site: true)
  network.add("tap", from: "shed", loss: 0, needs: Range.between(50, 52))
  limits = tasks.Limits {
    cpu: :total(300us * network.nodes.size),
    memory: 10_000 * network.nodes.size,
  }

  expect cost_within(limits, network, even_pumps) == 2
}

// These make up a loss of 100, give or take 2, so each site on a main leaves dozens of levels
// behind.
const boosting_100: List<Booster> = List.filled_by(3, model => Booster {
  name: "{model}",
  cost: 1,
  input: Range.between(0, 100),
  effect: :adds(98 + 2 * model),
})

// Whatever a branch does with the levels that the main has left behind, every branch does again.
test "branches at the end of a main are refused in proportion, whatever its length" {
  var rng = random.new(1)
  for length in 300..500 {
    var network = Network("0", level: 50, is_site: true)
    for at in 1..=length { network.add("{at}", "{at - 1}", 100, is_site: true) }

    // Each arm leaves the hub, or an earlier arm.
    for arm in 0..200 {
      from = if arm > 0 and rng.below(4) == 0 { "arm {rng.below(arm)}" } else { "{length}" }
      network.add("arm {arm}", from, 100, is_site: true)
    }

    for arm in 0..200 {
      network.add("tap {arm}", "arm {arm}", 0, Range.between(141, 141))
    }

    limits = tasks.Limits { cpu: :total(100us * network.nodes.size) }
    expect branch_within(limits, network, boosting_100) == "tap 199"
  }
}

// Halfway along, the level is thousands above the working ranges, or as far below them.
type Ground = valley | hill | rolling

// The endpoints are on the main itself, or each is behind a site of its own, or there are none.
type Houses = on_main | on_spurs | none_along

// A main that ends at the level it started with, whose endpoints don't limit how far it strays. It
// has a "bad" tap in a gap, at the node `bad` if there is one. At the end, that's the only tap.
fn uneven_line(size: Size, ground: Ground, houses: Houses, spread: Size, bad: Size?) -> Network {
  var network = Network.varying("0", Range.between(50, 50 + spread), is_site: true)
  needs = if ground == :hill { Range.at_most(70) } else { Range.at_least(10) }
  for at in 1..=size {
    stretch = (at - 1) * (if ground == :rolling { 4 } else { 2 }) / size
    slope = if (stretch % 2 == 0) == (ground == :hill) { 1 } else { -1 }
    own: Range? = if houses == :on_main { needs } else { none }
    network.add("{at}", "{at - 1}", slope * 2 * (at % 6), own, is_site: true)
    if houses == :on_spurs {
      network.add("spur {at}", "{at}", 2, is_site: true)
      network.add("house {at}", "spur {at}", 4, needs)
    }

    if at == bad { network.add("bad", "{at}", 0, Range.between(41, 41)) }
  }

  if bad != size {
    network.add("end", "{size}", 0, Range.between(50, 50 + spread))
  }

  network
}

test "a line far from the working ranges is planned and refused in proportion" {
  size = 4_800
  (ground, houses, spread) = (each(Ground.all), each(Houses.all), each(0, 1))
  bad: Size? = each(none, some(1), some(size / 3), some(size))
  network = uneven_line(size, ground, houses, spread, bad)
  limits = tasks.Limits { cpu: :total(150us * size), memory: 5_000 * size }
  if bad is none {
    expect cost_within(limits, network, even_pumps) == 0
  } else {
    expect branch_within(limits, network, even_pumps) == "bad"
  }
}

// Thousands of levels within its bounds would serve each branch, both before the fault and after.
test "a fault far down a valley is found in proportion, wherever it is" {
  fault = each(1_001, 1_002, 1_500, 1_999, 2_000, 2_001, 2_400)
  valve = Booster { name: "valve", cost: 1, input: Range.at_least(0), effect: :sets(50) }
  var network = Network("0", level: 50, is_site: true)
  for at in 1..=6_000 {
    // The valve keeps the level 4,000 lower than it would have been.
    needs = Range.at_least(if at == fault { 4 * fault } else { 10 })
    fitted: Booster? = if at == 1_000 { valve } else { none }
    network.add("{at}", "{at - 1}", if at <= 3_000 { -4 } else { 4 }, needs, true, fitted)
  }

  network.add("end", "6000", 0, Range.between(50, 50))
  limits = tasks.Limits { cpu: :total(150us * network.nodes.size) }
  expect branch_within(limits, network, [even_pumps[0], even_pumps[2]]) == "{fault}"
}

// Down a long line, such a model takes levels ever further from the others' working ranges.
test "a model whose working range has only one end doesn't slow a refusal" {
  (model, input) = each((2, Range.at_most(60)), (0, Range.at_least(10)))
  slopes = (each(1, -1), each(1, -1))
  (loss_spread, tolerance) = each((0, 0), (0, 1), (2, 0), (2, 1))

  // Any level at all would do for a spare outlet.
  has_outlets = each(false, true)
  var rng = random.new(1), network = Network("0", level: 50, is_site: true)
  for at in 1..3_000 {
    least = 2 * rng.below(6) * if at < 1_500 { slopes.0 } else { slopes.1 }
    loss = Range.between(least, least + loss_spread * rng.below(2))
    network.add_varying("{at}", "{at - 1}", loss, Range.between(10, 70), is_site: true)
    if has_outlets and at % 100 == 99 { network.add("outlet {at}", "{at}", 0) }
  }

  network.add("end", from: "2999", loss: 0, needs: Range.between(41, 41))
  var catalog = even_pumps + [Booster { ..even_pumps[0], effect: :sets(40) }]
  catalog[model].input = input
  for edit booster in catalog { booster.up_to = booster.amounts().low + tolerance }

  limits = tasks.Limits {
    cpu: :total(200us * network.nodes.size),
    memory: 2_000 * network.nodes.size,
  }

  expect branch_within(limits, network, catalog) == "end"
}

test "an attenuator and a regulator with one-ended working ranges don't slow a varying line's refusal" {
  var rng = random.new(1), network = Network("0", level: 50, is_site: true)
  for at in 1..3_000 {
    least = rng.below(10)
    loss = Range.between(least, least + rng.below(3))
    network.add_varying("{at}", "{at - 1}", loss, Range.between(10, 70), is_site: true)
  }

  network.add("end", from: "2999", loss: 0, needs: Range.between(41, 41))
  catalog: List<Booster> = [
    even_pumps[1],
    Booster { ..even_pumps[2], input: Range.at_most(60) },
    Booster { name: "regulator", cost: 1, input: Range.at_least(45), effect: :sets(39), up_to: 41 },
  ]

  limits = tasks.Limits { cpu: :total(200us * network.nodes.size) }
  expect branch_within(limits, network, catalog) == "end"
}
