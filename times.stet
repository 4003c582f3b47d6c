// What "at all times" means, one set of values at a time, and the proof that the spans in
// rules.stet come to the same thing. None of this is ever run.
//
// So the terms come in pairs, with one half that goes by spans and one here that goes by values.
// They're written apart on purpose, since a slip in either then makes that proof fail.
//
//   By spans        By values
//   is_valid        always_holds
//   serves_branch   always_serves
//   keeps_working   always_works
//   is_servable     is_servable_by_values
//   is_stranded     is_stranded_by_values
//   is_cut_off      is_cut_off_by_values

import ./arrivals { source_feeds_all }
import ./network { Booster, Network }
import ./plan {
  Reading, Unserved, is_cut_off, is_exact, is_servable, is_stranded, names_the_last, placement_of,
  span_in, span_out,
}
import ./rules {
  Span, choice_at, fitted_works, is_allowed, is_in_branch, is_satisfied, is_valid, keeps_working,
  serves_branch, single, source_span, span_after, span_at,
}

// What the source supplies at one time. For each node, it also has what the link to it loses, and
// what the booster there adds or sets.
pub spec data Values { source: Int, losses: List<Int>, amounts: List<Int> }

spec fn loss_at(values: Values, at: Int) -> Int { values.losses.get(at) else 0 }

spec fn amount_at(values: Values, at: Int) -> Int { values.amounts.get(at) else 0 }

spec fn least_amount(booster: Booster) -> Int {
  match booster.effect {
    :adds(amount) | :sets(amount) => amount
  }
}

spec fn most_amount(booster: Booster) -> Int { booster.up_to else least_amount(booster) }

// The booster at a node, whether it's new or fitted.
spec fn booster_at(network: Network, catalog: [Booster], placement: [Size?], at: Int) -> Booster? {
  if choice_at(placement, at) is some(model) and model < catalog.size { return catalog[model] }
  node = network.nodes.get(at) else return none
  node.fitted?.value
}

// Each value is within its own range, whatever the others are.
pub spec fn are_in_range(
  network: Network,
  catalog: [Booster],
  placement: [Size?],
  values: Values,
) -> Bool {
  network.source_level <= values.source <= network.highest_source_level
    and (every at, node in network.nodes { node.loss <= loss_at(values, at) <= node.highest_loss })
    and every at in 0..network.nodes.size {
      if booster_at(network, catalog, placement, at) is some(booster) {
        least_amount(booster) <= amount_at(values, at) <= most_amount(booster)
      }
    }
}

// The level that arrives at a node, worked out from the source.
pub spec fn level_at(
  network: Network,
  catalog: [Booster],
  placement: [Size?],
  values: Values,
  at: Int,
) -> Int {
  decreases (max(at, 0), 0)

  if not 0 < at < network.nodes.size { return values.source }
  level_after(network, catalog, placement, values, network.nodes[at].parent) - loss_at(values, at)
}

// The level that leaves it.
pub spec fn level_after(
  network: Network,
  catalog: [Booster],
  placement: [Size?],
  values: Values,
  at: Int,
) -> Int {
  decreases (max(at, 0), 1)

  level = level_at(network, catalog, placement, values, at)
  booster = booster_at(network, catalog, placement, at) else return level
  match booster.effect {
    :adds(_) => level + amount_at(values, at)
    :sets(_) => amount_at(values, at)
  }
}

// With these values, every new booster is allowed where it stands, every endpoint in the branch
// gets what it needs, and every fitted booster in it or on the way to it works.
spec fn serves_with(
  network: Network,
  catalog: [Booster],
  placement: [Size?],
  values: Values,
  top: Int,
) -> Bool {
  every at, node in network.nodes {
    level = single(level_at(network, catalog, placement, values, at))
    is_allowed(node, catalog, choice_at(placement, at), level)
      and (is_satisfied(node, level) or not is_in_branch(network, at, top))
      and (fitted_works(node, level) or not is_in_branch(network, top, at))
  }
}

pub spec fn always_serves(
  network: Network,
  catalog: [Booster],
  placement: [Size?],
  top: Int,
) -> Bool {
  placement.size == network.nodes.size and every values: Values {
    if are_in_range(network, catalog, placement, values) {
      serves_with(network, catalog, placement, values, top)
    }
  }
}

// The source's branch is the whole network.
pub spec fn always_holds(network: Network, catalog: [Booster], placement: [Size?]) -> Bool {
  always_serves(network, catalog, placement, 0)
}

// No values take a level outside a reading's ends. Some values bring every level to its lowest, and
// some bring every level to its highest.
pub spec fn has_exact_ends(network: Network, catalog: [Booster], readings: [Reading]) -> Bool {
  placement = placement_of(readings)
  stays_inside = every values: Values {
    if are_in_range(network, catalog, placement, values) {
      every at, reading in readings {
        0
            <= level_at(network, catalog, placement, values, at) - reading.arriving
            <= reading.arriving_spread
          and 0
            <= level_after(network, catalog, placement, values, at) - reading.leaving
            <= reading.leaving_spread
      }
    }
  }

  stays_inside
    and reaches_end(network, catalog, readings, :lowest)
    and reaches_end(network, catalog, readings, :highest)
}

type End = lowest | highest

spec fn end_of(span: Span, end: End) -> Int {
  if end == :lowest { span.low } else { span.low + span.spread }
}

spec fn reaches_end(network: Network, catalog: [Booster], readings: [Reading], end: End) -> Bool {
  placement = placement_of(readings)
  any values: Values {
    are_in_range(network, catalog, placement, values) and every at, reading in readings {
      level_at(network, catalog, placement, values, at) == end_of(span_in(reading), end)
        and level_after(network, catalog, placement, values, at) == end_of(span_out(reading), end)
    }
  }
}

// With these values, every new booster is allowed where it stands, and every fitted booster at the
// node or on the way to it works.
spec fn works_with(
  network: Network,
  catalog: [Booster],
  placement: [Size?],
  values: Values,
  last: Int,
) -> Bool {
  every at, node in network.nodes {
    level = single(level_at(network, catalog, placement, values, at))
    is_allowed(node, catalog, choice_at(placement, at), level)
      and (fitted_works(node, level) or not is_in_branch(network, last, at))
  }
}

spec fn always_works(network: Network, catalog: [Booster], placement: [Size?], at: Int) -> Bool {
  placement.size == network.nodes.size and every values: Values {
    if are_in_range(network, catalog, placement, values) {
      works_with(network, catalog, placement, values, at)
    }
  }
}

// The node has a fitted booster, and no placement keeps it and those on the way working at all
// times.
spec fn is_stranded_by_values(network: Network, catalog: [Booster], at: Int) -> Bool {
  node = network.nodes.get(at) else return false
  node.fitted is not none
    and not any placement: List<Size?> { always_works(network, catalog, placement, at) }
}

// The node is fed through another whose booster is stranded.
spec fn is_cut_off_by_values(network: Network, catalog: [Booster], at: Int) -> Bool {
  any above in 0..at {
    is_in_branch(network, at, above) and is_stranded_by_values(network, catalog, above)
  }
}

// Some placement serves the node's branch at all times.
spec fn is_servable_by_values(network: Network, catalog: [Booster], top: Int) -> Bool {
  any placement: List<Size?> { always_serves(network, catalog, placement, top) }
}

// No placement serves the named branch at all times. One does for each node added after it, unless
// that's behind a stranded booster.
pub spec fn is_last_at_fault(network: Network, catalog: [Booster], branch: Str) -> Bool {
  top = network.find(branch) else return false
  not is_servable_by_values(network, catalog, top) and every later in top + 1..network.nodes.size {
    is_servable_by_values(network, catalog, later) or is_cut_off_by_values(network, catalog, later)
  }
}

// The named node isn't behind a stranded booster, and its own is blamed just if that's stranded.
pub spec fn blames_fairly(network: Network, catalog: [Booster], unserved: Unserved) -> Bool {
  top = network.find(unserved.branch) else return false
  not is_cut_off_by_values(network, catalog, top)
    and unserved.is_stranded == is_stranded_by_values(network, catalog, top)
}

// Serving a branch's spans is serving it at all times.
pub proof fn spans_decide(network: Network, catalog: [Booster], placement: [Size?], top: Int) {
  claim serves_branch(network, catalog, placement, top)
    == always_serves(network, catalog, placement, top)

  if placement.size != network.nodes.size { return }

  // No level is outside its span, and some values reach each end, so it's the ends that matter.
  levels_are_in_spans(network, catalog, placement)
  ends_are_reached(network, catalog, placement, :lowest)
  ends_are_reached(network, catalog, placement, :highest)
}

// The same goes for keeping a booster working.
proof fn spans_keep_working(network: Network, catalog: [Booster], placement: [Size?], at: Int) {
  require 0 <= at < network.nodes.size
  claim keeps_working(network, catalog, placement, at)
    == always_works(network, catalog, placement, at)

  if placement.size != network.nodes.size { return }
  levels_are_in_spans(network, catalog, placement)
  ends_are_reached(network, catalog, placement, :lowest)
  ends_are_reached(network, catalog, placement, :highest)
}

pub proof fn valid_always_holds(network: Network, catalog: [Booster], placement: [Size?]) {
  claim is_valid(network, catalog, placement) == always_holds(network, catalog, placement)

  spans_decide(network, catalog, placement, 0)

  // The source's branch has every node, so to serve it is to satisfy them all.
  prove every at in 0..network.nodes.size { is_in_branch(network, at, 0) } by {
    // Following the parents from any node leads to the source.
    source_feeds_all(network, at)
  }
}

pub proof fn ends_are_exact(network: Network, catalog: [Booster], readings: [Reading]) {
  require is_exact(network, catalog, readings)
  claim has_exact_ends(network, catalog, readings)

  levels_are_in_spans(network, catalog, placement_of(readings))
  ends_are_reached(network, catalog, placement_of(readings), :lowest)
  ends_are_reached(network, catalog, placement_of(readings), :highest)
}

pub proof fn last_is_at_fault(network: Network, catalog: [Booster], unserved: Unserved) {
  require names_the_last(network, catalog, unserved)
  claim is_last_at_fault(network, catalog, unserved.branch)
  claim blames_fairly(network, catalog, unserved)

  halves_agree(network, catalog)
}

// What a refusal goes by is the same for spans as for values.
proof fn halves_agree(network: Network, catalog: [Booster]) {
  claim every at in 0..network.nodes.size {
    is_servable(network, catalog, at) == is_servable_by_values(network, catalog, at)
      and is_stranded(network, catalog, at) == is_stranded_by_values(network, catalog, at)
      and is_cut_off(network, catalog, at) == is_cut_off_by_values(network, catalog, at)
  }

  prove every at in 0..network.nodes.size {
    every placement: List<Size?> {
      keeps_working(network, catalog, placement, at)
        == always_works(network, catalog, placement, at)
    }
  } by {
    spans_keep_working(network, catalog, placement, at)
  }

  prove every top in 0..network.nodes.size {
    every placement: List<Size?> {
      serves_branch(network, catalog, placement, top)
        == always_serves(network, catalog, placement, top)
    }
  } by {
    spans_decide(network, catalog, placement, top)
  }
}

spec fn is_in_spans(
  network: Network,
  catalog: [Booster],
  placement: [Size?],
  values: Values,
  at: Int,
) -> Bool {
  arriving = span_at(network, catalog, placement, at)
  leaving = span_after(network, catalog, placement, at)
  0 <= level_at(network, catalog, placement, values, at) - arriving.low <= arriving.spread
    and 0 <= level_after(network, catalog, placement, values, at) - leaving.low <= leaving.spread
}

proof fn levels_are_in_spans(network: Network, catalog: [Booster], placement: [Size?]) {
  claim every values: Values {
    every at in 0..network.nodes.size {
      if are_in_range(network, catalog, placement, values) {
        is_in_spans(network, catalog, placement, values, at)
      }
    }
  } by {
    level_is_in_span(network, catalog, placement, values, at)
  }
}

proof fn level_is_in_span(
  network: Network,
  catalog: [Booster],
  placement: [Size?],
  values: Values,
  at: Int,
) {
  require 0 <= at < network.nodes.size, are_in_range(network, catalog, placement, values)
  decreases at
  claim is_in_spans(network, catalog, placement, values, at)

  if at > 0 {
    level_is_in_span(network, catalog, placement, values, network.nodes[at].parent)
  }
}

// The values that take every level to one end of its span.
spec fn extreme(network: Network, catalog: [Booster], placement: [Size?], end: End) -> Values {
  Values {
    source: end_of(source_span(network), end),
    losses: network.nodes.map(node => if end == :lowest { node.highest_loss } else { node.loss }),
    amounts: range_list(0, network.nodes.size)
      .map(at => extreme_amount(booster_at(network, catalog, placement, at), end)),
  }
}

spec fn extreme_amount(model: Booster?, end: End) -> Int {
  booster = model else return 0
  if end == :lowest { least_amount(booster) } else { most_amount(booster) }
}

spec fn is_at_end(
  network: Network,
  catalog: [Booster],
  placement: [Size?],
  end: End,
  at: Int,
) -> Bool {
  values = extreme(network, catalog, placement, end)
  level_at(network, catalog, placement, values, at)
      == end_of(span_at(network, catalog, placement, at), end)
    and level_after(network, catalog, placement, values, at)
      == end_of(span_after(network, catalog, placement, at), end)
}

proof fn ends_are_reached(network: Network, catalog: [Booster], placement: [Size?], end: End) {
  claim are_in_range(network, catalog, placement, extreme(network, catalog, placement, end))
  claim every at in 0..network.nodes.size { is_at_end(network, catalog, placement, end, at) } by {
    end_is_reached(network, catalog, placement, end, at)
  }
}

proof fn end_is_reached(
  network: Network,
  catalog: [Booster],
  placement: [Size?],
  end: End,
  at: Int,
) {
  require 0 <= at < network.nodes.size
  decreases at
  claim is_at_end(network, catalog, placement, end, at)

  if at > 0 {
    end_is_reached(network, catalog, placement, end, network.nodes[at].parent)
  }
}
