// Plans the pumps and regulators for a village's water main. Levels are pressures in kPa.

import boosters { Booster, Network, Plan, Range, Unserved }

const catalog: List<Booster> = [
  Booster { name: "small pump", cost: 900, input: Range.between(50, 400), effect: :adds(150) },
  Booster { name: "large pump", cost: 1_500, input: Range.between(100, 400), effect: :adds(300) },
  Booster { name: "regulator", cost: 250, input: Range.between(350, 900), effect: :sets(300) },
]

const household = Range.between(200, 500)

fn village() -> Network {
  var network = Network("reservoir", level: 320)
  network.add("crossroads", from: "reservoir", loss: 140, is_site: true)
  network.add("school", from: "crossroads", loss: 90, needs: household)
  network.add("hill road", from: "crossroads", loss: 180, is_site: true)
  network.add("hill farm", from: "hill road", loss: 200, needs: household)

  // Water gains pressure on its way downhill.
  network.add("valley road", from: "crossroads", loss: -220, is_site: true)
  network.add("mill", from: "valley road", loss: 20, needs: household)
  network
}

fn print_plan(plan: Plan) {
  for reading in plan.readings {
    line = "{reading.name.pad_end(12)} {reading.arriving}"
    if reading.booster is some(choice) {
      Console.print("{line} -> {catalog[choice].name} -> {reading.leaving}")
    } else {
      Console.print(line)
    }
  }

  Console.print("Total cost: {plan.cost}")
}

fn main() {
  var network = village()
  print_plan(boosters.place(network, catalog))

  Console.print("\nWith a lookout above the hill farm:")
  network.add("lookout", from: "hill farm", loss: 350, needs: household)
  plan = boosters.place(network, catalog) catch Unserved(problem) {
    Console.print("{problem}")
    return
  }

  print_plan(plan)
}
