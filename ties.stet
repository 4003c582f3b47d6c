// The proof of the rule for ties, for a placement that makes the first of the best choices at each
// node. None of this is ever run.

import ./network { Booster, Network }
import ./optimum { follows_optimum, makes_first_choices, optimum_is_lowest }
import ./rules { cost_of, is_valid, wins_ties }

// A rival that's as cheap makes a best choice at each node too, and none comes before the first.
pub proof fn first_choices_win(
  network: Network,
  catalog: [Booster],
  placement: [Size?],
  rival: [Size?],
) {
  require is_valid(network, catalog, placement), follows_optimum(network, catalog, placement, 0)
  require makes_first_choices(network, catalog, placement)
  require is_valid(network, catalog, rival), cost_of(catalog, rival) <= cost_of(catalog, placement)
  claim wins_ties(network, catalog, placement, rival)

  // The placement costs what the recurrence says, so the rival does too, and has to follow it.
  optimum_is_lowest(network, catalog, placement)
  optimum_is_lowest(network, catalog, rival)
}

// If the placement were valid without this booster, that would be a rival that won the tie.
pub proof fn booster_is_needed(network: Network, catalog: [Booster], placement: [Size?], at: Int) {
  require is_valid(network, catalog, placement), follows_optimum(network, catalog, placement, 0)
  require makes_first_choices(network, catalog, placement)
  require 0 <= at < placement.size, placement[at] is not none

  spec fewer = placement.with_item_at(at, none)
  claim not is_valid(network, catalog, fewer)

  if is_valid(network, catalog, fewer) { first_choices_win(network, catalog, placement, fewer) }
}
