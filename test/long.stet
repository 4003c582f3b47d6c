// Plans or refuses hubs at the end of a main, valleys, hills and lines with an attenuator. Each has
// to take under 10 seconds and 500 MB, and get the right answer. It prints the times.

import boosters { Booster, Network, Range, Unserved }
import tasks
import ./support/models { eight_models, even_amounts, mixed_tolerances, varying_models }
import ./support/shapes { in_gap, usual }

const even_models: List<Booster> = eight_models(even_amounts, [0; 8])

// Returns the plan's cost and what the last node gets, or the node that's named and its reach.
fn answer_of(network: Network, catalog: [Booster]) -> Text {
  plan = boosters.place(network, catalog) catch Unserved(problem) {
    return "{problem.branch} is named at {problem.reach.low} to {problem.reach.high}"
  }

  levels = plan.readings[plan.readings.size - 1].arriving_range()
  "{plan.cost} buys {levels.low} to {levels.high}"
}

fn check(title: Str, network: Network, catalog: [Booster], expected: Str) {
  start = Clock.monotonic()
  limits = tasks.Limits { cpu: :total(10s), memory: 500_000_000 }
  answer = tasks.isolated(limits: limits, () => answer_of(network, catalog))
  Console.print("{title}: {Clock.monotonic() - start}")
  if answer != expected { panic("the answer is wrong") }
}

type Order = arms_first | in_pairs

// A main that ends in a hub, whose arms each have a tap that can't be served.
fn hub_of(length: Size, arms: Size, order: Order) -> Network {
  var network = Network("0", level: 50, is_site: true)
  for at in 1..=length { network.add("{at}", "{at - 1}", 10, usual, is_site: true) }
  for arm in 1..=arms {
    network.add("arm {arm}", "{length}", 10, is_site: true)
    if order == :in_pairs { network.add("tap {arm}", "arm {arm}", 0, in_gap) }
  }

  if order == :arms_first {
    for arm in 1..=arms { network.add("tap {arm}", "arm {arm}", 0, in_gap) }
  }

  network
}

fn check_hubs() {
  hub = hub_of(5_427, 10_000, :arms_first)
  check("hub on a main, arms first", hub, even_models, "tap 10000 is named at -54266 to 90")

  larger = hub_of(60_167, 60_000, :in_pairs)
  check("hub on a main, in pairs", larger, even_models, "tap 60000 is named at -601666 to 90")
}

fn only(level: Int) -> Range { Range.between(level, level) }

// Nodes 0 to `end` - 1, which are all sites. The caller adds node `end`.
fn line_of(source: Range, end: Size, needs: Range, loss_at: fn(Int) -> Range) -> Network {
  var network = Network.varying("0", source, is_site: true)
  for at in 1..end {
    network.add_varying("{at}", "{at - 1}", loss_at(at), needs, is_site: true)
  }

  network
}

fn check_valleys() {
  var valley = line_of(only(50), 25_000, Range.at_least(10), at => {
    only(at % 6 * if at < 12_500 { -2 } else { 2 })
  })

  valley.add("25000", "24999", 0, in_gap)
  check("valley that ends in a gap", valley, even_models, "25000 is named at -62506 to 90")

  for (shape, slope, needs) in [
    ("valley", 1, Range.at_least(10)),
    ("hill", -1, Range.at_most(70)),
  ] {
    var network = line_of(Range.between(49, 51), 10_000, needs, at => {
      only(at % 10 * if at < 5_000 { -slope } else { slope })
    })

    network.add("10000", "9999", 0, Range.between(30, 60))
    check("varying {shape}", network, varying_models, "0 buys 49 to 51")
  }
}

// Model 0 works at any level up to 60.
fn with_attenuator(take catalog: List<Booster>) -> List<Booster> {
  catalog[0].input = Range.at_most(60)
  catalog
}

fn check_attenuators() {
  var line = line_of(only(50), 32_000, usual, at => only(2 * (at % 6)))
  line.add("32000", "31999", 0, in_gap)
  check(
    "line with an attenuator",
    line,
    with_attenuator(even_models),
    "32000 is named at -671942 to 90",
  )

  var varying = line_of(Range.between(49, 51), 10_000, usual, at => {
    Range.between(at % 10, at % 10 + at % 3)
  })

  varying.add_varying("10000", "9999", Range.between(0, 2), Range.between(40, 42))
  catalog = with_attenuator(eight_models(even_amounts, mixed_tolerances))
  check("varying line with an attenuator", varying, catalog, "10000 is named at -214952 to 90")
}

fn main() {
  check_hubs()
  check_valleys()
  check_attenuators()
}
