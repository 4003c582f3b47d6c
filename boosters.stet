// Chooses where to place repeaters, pumps or regulators in a branching network, so that every
// endpoint always gets an acceptable level, at the lowest cost.

pub module

import ./bounds { costs_fit, is_first_too_large, levels_fit }
import ./downward { trace_down }
import ./fault { find_fault }
import ./network
import ./optimum { optimum_is_lowest }
import ./plan { bears_out, is_exact, keeps_fitted, names_the_last, placement_of }
import ./reach { reaches_of }
import ./rules { cost_of, has_modest_costs, has_modest_levels, is_steady, is_valid, wins_ties }
import ./spreads { spreads_of }
import ./ties { booster_is_needed, first_choices_win }
import ./times {
  always_holds, blames_fairly, ends_are_exact, has_exact_ends, is_last_at_fault, valid_always_holds,
}
import ./upward { carry_up }

pub type Network = network.Network
pub type Node = network.Node
pub type BadNode = network.BadNode
pub type Range = network.Range
pub type Booster = network.Booster
pub type Effect = network.Effect
pub type Cost = network.Cost
pub type Spread = reach.Spread
pub type Plan = plan.Plan
pub type Reading = plan.Reading
pub type Unserved = plan.Unserved
pub type LevelTooLarge = reach.LevelTooLarge

// Putting the dearest booster at every site that isn't taken would cost more than an Int can hold.
pub data CostTooLarge {}

CostTooLarge is Shown {
  fn text(self) -> Text {
    "the dearest booster at every site would cost more than {Int.max_value()}"
  }
}

// Returns a cheapest placement of new boosters that, along with the fitted ones, gives every
// endpoint a level within its range at all times.
pub fn place(network: Network, catalog: [Booster]) -> Plan
    fails Unserved | LevelTooLarge | CostTooLarge {
  // The claims are grouped by rule. Where one is given both by spans and by values, that's so that
  // a slip in either's terms can't hide (times.stet).

  // A plan holds at all times: every endpoint and every booster gets a level within its range, and
  // new boosters are only at sites.
  claim if succeeds { is_valid(network, catalog, placement_of(result.readings)) }
  claim if succeeds {
    always_holds(network, catalog, placement_of(result.readings))
  }

  // Every fitted booster stays where it is, and nothing is bought there.
  claim if succeeds { keeps_fitted(network, result.readings) }

  // The readings are exact: working down from the source gives them, no values take a level outside
  // them, and some values reach each end.
  claim if succeeds { is_exact(network, catalog, result.readings) }
  claim if succeeds { has_exact_ends(network, catalog, result.readings) }

  // The cost is what the new boosters add up to.
  claim if succeeds {
    result.cost == cost_of(catalog, placement_of(result.readings))
  }

  // No cheaper placement holds. Nor is a branch refused while any placement would hold.
  claim if succeeds {
    every rival: List<Size?> {
      if is_valid(network, catalog, rival) { result.cost <= cost_of(catalog, rival) }
    }
  }

  claim every rival: List<Size?> {
    if always_holds(network, catalog, rival) and (succeeds or fails Unserved(_)) {
      succeeds and result.cost <= cost_of(catalog, rival)
    }
  }

  // A tie goes to an empty site, and then to the earlier model. So nobody is sent out to fit a
  // booster that could just be left out, even if it's free.
  claim if succeeds {
    every rival: List<Size?> {
      if is_valid(network, catalog, rival) and cost_of(catalog, rival) == result.cost {
        wins_ties(network, catalog, placement_of(result.readings), rival)
      }
    }
  }

  claim if succeeds {
    every at, reading in result.readings {
      if reading.booster is not none {
        not is_valid(network, catalog, placement_of(result.readings).with_item_at(at, none))
      }
    }
  }

  // A refusal names the last branch that no placement serves, of those that aren't behind a
  // stranded booster, and blames that node's own booster just if it's stranded. `reach` is the
  // node's bounds.
  claim if fails Unserved(unserved) { names_the_last(network, catalog, unserved) }
  claim if fails Unserved(unserved) { is_last_at_fault(network, catalog, unserved.branch) }
  claim if fails Unserved(unserved) { blames_fairly(network, catalog, unserved) }

  // No placement shows a refusal to be wrong, by serving its branch or by bringing that node a
  // level outside `reach`.
  claim if fails Unserved(unserved) {
    every placement: List<Size?> { bears_out(network, catalog, placement, unserved) }
  }

  // A refusal says that values vary just when something has more than one.
  claim if fails Unserved(unserved) { unserved.is_varying == not is_steady(network, catalog) }

  // Numbers are refused as too large just when they're past the limits, and costs come first.
  // Ordinary numbers are within them.
  spec fits = costs_fit(network, catalog) and levels_fit(network, catalog, network.nodes.size)
  claim (succeeds or fails Unserved(_)) == fits
  claim (fails CostTooLarge(_)) == not costs_fit(network, catalog)
  claim if fails LevelTooLarge(problem) { is_first_too_large(network, catalog, problem.node) }
  claim if has_modest_levels(network, catalog) and has_modest_costs(catalog) { fits }

  // There's always an answer.
  claim terminates
  claim never panics

  // No total is higher than this, so none of the sums that follow can overflow.
  sites = network.nodes.count(node => node.is_site)
  if catalog.any(booster => booster.cost.checked_mul(sites) is none) { fail CostTooLarge {} }

  // The search works with spans, which decide what holds at all times.
  prove every rival: List<Size?> {
    is_valid(network, catalog, rival) == always_holds(network, catalog, rival)
  } by {
    valid_always_holds(network, catalog, rival)
  }

  reaches = reaches_of(network, catalog)
  spreads = spreads_of(network, catalog, reaches)
  choices =
    carry_up(network, catalog, reaches, spreads) else fail find_fault(network, catalog, reaches)
  plan = trace_down(network, catalog, proof_only(reaches), proof_only(spreads), choices)

  proof ends_are_exact(network, catalog, plan.readings)

  // The plan costs just what the recurrence says.
  proof optimum_is_lowest(network, catalog, placement_of(plan.readings))

  // The same lemma gives the lower bound, for each rival in turn.
  prove every rival: List<Size?> {
    if is_valid(network, catalog, rival) { plan.cost <= cost_of(catalog, rival) }
  } by {
    optimum_is_lowest(network, catalog, rival)
  }

  // The plan makes the first of the best choices at each node, which is what settles a tie.
  prove every rival: List<Size?> {
    if is_valid(network, catalog, rival) and cost_of(catalog, rival) == plan.cost {
      wins_ties(network, catalog, placement_of(plan.readings), rival)
    }
  } by {
    // A rival that's as cheap makes best choices too, and none of those comes before the first.
    first_choices_win(network, catalog, placement_of(plan.readings), rival)
  }

  // Leaving a booster out costs no more, and an empty site would have won that tie.
  prove every at, reading in plan.readings {
    if reading.booster is not none {
      not is_valid(network, catalog, placement_of(plan.readings).with_item_at(at, none))
    }
  } by {
    booster_is_needed(network, catalog, placement_of(plan.readings), at)
  }

  plan
}
