// The owner's cases of long networks. Each has to take under 10 seconds and 500 MB, and get the
// right answer. It prints the times.

import boosters { Booster, Network, Range, Unserved }
import tasks

const usual = Range.between(10, 70)

// Every amount and loss is even, so no level is ever this.
const in_gap = Range.between(41, 41)

// Six models that add these amounts, and two that set them.
fn catalog_of(amounts: [Int; 8]) -> List<Booster> {
  List.filled_by(8, model => Booster {
    name: "model {model}",
    cost: 100 + 37 * model,
    input: Range.between(10, 60),
    effect: if model < 6 { :adds(amounts[model]) } else { :sets(amounts[model]) },
  })
}

const even_models: List<Booster> = catalog_of([-16, 14, 16, 22, 24, 30, 50, 56])

// Returns the plan's cost and what the last node gets, or the node that's named and its reach.
fn answer_of(network: Network, catalog: [Booster]) -> Text {
  plan = boosters.place(network, catalog) catch Unserved(problem) {
    return "{problem.branch} is named at {problem.reach.low} to {problem.reach.high}"
  }

  levels = plan.readings[plan.readings.size - 1].arriving_range()
  "{plan.cost} buys {levels.low} to {levels.high}"
}

fn check(title: Str, network: Network, catalog: [Booster], expected: Str) {
  start = Clock.monotonic()
  limits = tasks.Limits { cpu: :total(10s), memory: 500_000_000 }
  answer = tasks.isolated(limits: limits, () => answer_of(network, catalog))
  Console.print("{title}: {Clock.monotonic() - start}")
  if answer != expected { panic("the answer is wrong") }
}

type Order = arms_first | in_pairs

// A main that ends in a hub, whose arms each have a tap that can't be served.
fn hub_of(length: Size, arms: Size, order: Order) -> Network {
  var network = Network("0", level: 50, is_site: true)
  for at in 1..=length { network.add("{at}", "{at - 1}", 10, usual, is_site: true) }
  for arm in 1..=arms {
    network.add("arm {arm}", "{length}", 10, is_site: true)
    if order == :in_pairs { network.add("tap {arm}", "arm {arm}", 0, in_gap) }
  }

  if order == :arms_first {
    for arm in 1..=arms { network.add("tap {arm}", "arm {arm}", 0, in_gap) }
  }

  network
}

fn check_hubs() {
  hub = hub_of(5_427, 10_000, :arms_first)
  check("case 5, arms first", hub, even_models, "tap 10000 is named at -54266 to 90")

  larger = hub_of(60_167, 60_000, :in_pairs)
  check("case 5, in pairs", larger, even_models, "tap 60000 is named at -601666 to 90")
}

fn main() { check_hubs() }
