// What the tests of the whole package share.

import boosters { Booster, Network, Plan, Range, Unserved }

pub fn from(low: Int, high: Int) -> Range { Range.between(low, high) }

pub const plus_20 = Booster { name: "pump", cost: 10, input: from(0, 100), effect: :adds(20) }

// Each node that's bought a booster, with that model's position in the catalog.
pub fn placed(plan: Plan) -> List<(Text, Size)> {
  plan.readings.filter_map(reading => (reading.name, try reading.booster))
}

// Returns none if there's a plan.
pub fn refusal_of(network: Network, catalog: [Booster]) -> Unserved? {
  _ = boosters.place(network, catalog) catch Unserved(problem) { return problem }
  none
}

pub fn message_of(network: Network, catalog: [Booster]) -> Text {
  "{refusal_of(network, catalog) else panic("it's served")}"
}
