// Checks that the memory and the work that `place` needs stay in proportion to the network.

import boosters { Booster, Network, Range }
import tasks

// Returns the plan's cost, or fails with a StopReport if `place` goes over the limits.
fn cost_within(limits: tasks.Limits, network: Network, catalog: [Booster]) -> Int {
  tasks.isolated(limits: limits, () => boosters.place(network, catalog).cost)
}

test "a long line whose ranges have no upper end is solved in a few megabytes" {
  var network = Network("0", level: 10, is_site: true)
  for at in 1..=4_000 {
    network.add("{at}", from: "{at - 1}", loss: 5, needs: Range.at_least(5), is_site: true)
  }

  pump = Booster { name: "pump", cost: 1, input: Range.at_least(0), effect: :adds(10) }
  expect cost_within(tasks.Limits { memory: 8 << 20 }, network, [pump]) == 2_000
}
