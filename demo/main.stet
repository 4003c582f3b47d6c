// Plans the pumps and regulators for a village's water main, for peak demand and the night
// together. Levels are pressures in kPa.

import boosters { Booster, Network, Plan, Range, Unserved }

const catalog: List<Booster> = [
  Booster {
    name: "small pump",
    cost: 900,
    input: Range.between(50, 400),
    effect: :adds(145),
    up_to: 155,
  },
  Booster {
    name: "large pump",
    cost: 1_500,
    input: Range.between(100, 400),
    effect: :adds(290),
    up_to: 310,
  },
  Booster {
    name: "regulator",
    cost: 250,
    input: Range.between(350, 900),
    effect: :sets(295),
    up_to: 305,
  },
]

const household = Range.between(200, 500)

// A pipe loses far less at night.
fn losing(at_night: Int, at_peak: Int) -> Range { Range.between(at_night, at_peak) }

fn village() -> Network {
  // The reservoir is drawn down by day, and fills again overnight.
  var network = Network.varying("reservoir", level: Range.between(320, 340))
  network.add_varying("crossroads", from: "reservoir", loss: losing(100, 140), is_site: true)
  network.add_varying("school", from: "crossroads", loss: losing(60, 90), needs: household)
  network.add_varying("hill road", from: "crossroads", loss: losing(150, 180), is_site: true)
  network.add_varying("hill farm", from: "hill road", loss: losing(170, 200), needs: household)

  // Water gains pressure on its way downhill.
  network.add_varying("valley road", from: "crossroads", loss: losing(-250, -220), is_site: true)
  network.add("mill", from: "valley road", loss: 20, needs: household)
  network
}

fn describe(levels: Range) -> Text { "{levels.low} to {levels.high}" }

fn print_plan(plan: Plan) {
  for reading in plan.readings {
    line = "{reading.name.pad_end(12)} {describe(reading.arriving_range())}"
    if reading.booster is some(choice) {
      Console.print("{line} -> {catalog[choice].name} -> {describe(reading.leaving_range())}")
    } else {
      Console.print(line)
    }
  }

  Console.print("Total cost: {plan.cost}")
}

fn main() {
  var network = village()
  print_plan(boosters.place(network, catalog))

  Console.print("\nWith a lookout above the hill farm:")
  network.add_varying("lookout", from: "hill farm", loss: losing(320, 350), needs: household)
  plan = boosters.place(network, catalog) catch Unserved(problem) {
    Console.print("{problem}")
    return
  }

  print_plan(plan)
}
