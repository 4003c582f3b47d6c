// Takes a supply through one link or node for fault.stet and relay.stet, and says what it shows
// about that node.

import ./arrivals {
  arrival_is_clear, arrival_is_in_reach, arrival_is_possible, arrival_serves, can_arrive, can_leave,
  is_listable, served_span_arrives, working_span_arrives,
}
import ./cap { Cap, is_safe }
import ./network { Booster, Network, Range }
import ./plan { is_servable, is_stranded }
import ./reach { Reach, is_reach }
import ./rules { Span, after_booster, fitted_works, is_steady, lies_in, single }
import ./serving { Serving, are_serving }
import ./supply { Supply }
import ./window_stack { no_change }
import ./windows { is_possible }

// The supply has only spans that can arrive, and for each that can and is no wider than
// `widest`, one that's no wider than it.
pub spec fn is_arriving(
  network: Network,
  catalog: [Booster],
  at: Int,
  supply: Supply,
  widest: Int,
) -> Bool {
  supply.is_boosted(catalog, widest)
    and (every level: Int {
      if supply.spread(level) is some(spread) {
        can_arrive(network, catalog, at, Span { low: level, spread })
      }
    })
    and every span: Span {
      if can_arrive(network, catalog, at, span) and span.spread <= widest {
        supply.spread(span.low) is some(spread) and spread <= span.spread
      }
    }
}

// The same for the spans that leave the node.
pub spec fn is_leaving(
  network: Network,
  catalog: [Booster],
  at: Int,
  supply: Supply,
  widest: Int,
) -> Bool {
  supply.is_boosted(catalog, widest)
    and (every level: Int {
      if supply.spread(level) is some(spread) {
        can_leave(network, catalog, at, Span { low: level, spread })
      }
    })
    and every span: Span {
      if can_leave(network, catalog, at, span) and span.spread <= widest {
        supply.spread(span.low) is some(spread) and spread <= span.spread
      }
    }
}

// Any booster that's fitted at the node works at one of the supply's spans.
pub spec fn can_work(network: Network, at: Int, supply: Supply) -> Bool {
  fitted = network.nodes.get(at)?.fitted else return true
  supply.can_fit(fitted.input)
}

pub spec fn is_inside(levels: Range, bounds: Range) -> Bool {
  bounds.low <= levels.low and levels.high <= bounds.high
}

// A supply may not settle a question, since it has none of the spans that are wider than the cap.
pub type Answer = yes | no | in_doubt

// Whether the node has a fitted booster, and no span that can arrive is one that it works at.
pub fn strands(
  network: Network,
  catalog: ProofOnly<List<Booster>>,
  reaches: [Reach],
  at: Size,
  supply: Supply,
  cap: Cap,
) -> Answer {
  proved require is_safe(network, catalog, reaches, cap)
  proved require is_listable(catalog) and is_reach(network, catalog, reaches) and at < reaches.size
  proved require is_arriving(network, catalog, at, supply, cap.widest)
  claim never panics
  claim match result {
    :yes => is_stranded(network, catalog, at)
    :no => not is_stranded(network, catalog, at) and can_work(network, at, supply)
    :in_doubt => not cap.is_exact
  }

  node = network.nodes[at]
  if node.fitted is none { return :no }
  proof working_span_arrives(network, catalog, reaches, at)
  prove every span: Span {
    if can_arrive(network, catalog, at, span) and fitted_works(node, span) {
      not is_stranded(network, catalog, at)
    }
  } by {
    arrival_is_clear(network, catalog, at, span)
  }

  proof cap_is_exact(network, catalog, reaches, at, cap)
  input = node.workable(reaches[at].arriving) else return :yes
  if supply.has_any_in(input) { return :no }
  if cap.spares(input) { :yes } else { :in_doubt }
}

// Whether a span that serves the node's branch can arrive. Before the known fault, a node may lack
// some of its windows, so missing them all proves nothing.
pub fn can_be_served(
  network: Network,
  catalog: ProofOnly<List<Booster>>,
  reaches: [Reach],
  at: Size,
  supply: Supply,
  serving: Serving,
  cap: Cap,
) -> Answer {
  proved require is_safe(network, catalog, reaches, cap)
  proved require is_listable(catalog) and is_reach(network, catalog, reaches) and at < reaches.size
  proved require is_arriving(network, catalog, at, supply, cap.widest)
  proved require are_serving(network, catalog, reaches, serving)
  claim never panics
  claim match result {
    :yes => is_servable(network, catalog, at)
    :no => not is_servable(network, catalog, at)
    :in_doubt => not cap.is_exact or at < serving.known_fault.at
  }

  windows = serving.windows[at].through(reaches[at].arriving, no_change)
  prove every window in windows.ranges { is_inside(window, reaches[at].arriving) } by {
    prove windows.has(single(window.low)) and windows.has(single(window.high))
  }

  prove every span: Span {
    if can_arrive(network, catalog, at, span) { is_possible(span, not is_steady(network, catalog)) }
  } by {
    arrival_is_possible(network, catalog, at, span)
  }

  proof if is_servable(network, catalog, at) { served_span_arrives(network, catalog, reaches, at) }
  prove every level: Int {
    if supply.spread(level) is some(spread) and windows.has(Span { low: level, spread }) {
      is_servable(network, catalog, at)
    }
  } by {
    arrival_serves(network, catalog, at, Span { low: level, spread: supply.spread(level) else 0 })
  }

  if windows.ranges.any(window => supply.has_any_in(window)) { return :yes }
  if at < serving.known_fault.at { return :in_doubt }
  if windows.ranges.all(window => cap.spares(window)) { :no } else { :in_doubt }
}

proof fn cap_is_exact(network: Network, catalog: [Booster], reaches: [Reach], at: Int, cap: Cap) {
  require is_listable(catalog), is_safe(network, catalog, reaches, cap)
  require is_reach(network, catalog, reaches), 0 <= at < reaches.size
  claim every span: Span {
    if cap.is_exact and can_arrive(network, catalog, at, span) { span.spread <= cap.widest }
  } by {
    arrival_is_possible(network, catalog, at, span)
    arrival_is_in_reach(network, catalog, reaches, at, span)
  }
}

// Takes the spans that leave a node's parent along the link.
pub fn arriving_at(
  network: Network,
  catalog: [Booster],
  reaches: ProofOnly<List<Reach>>,
  at: Size,
  sent: Supply,
  is_side: Bool,
  cap: ProofOnly<Cap>,
) -> Supply {
  proved require is_reach(network, catalog, reaches) and 0 < at < reaches.size
  proved require is_leaving(network, catalog, network.nodes[at].parent, sent, cap.widest)
  proved require is_inside(sent.plain, reaches[network.nodes[at].parent].leaving)
  claim never panics
  claim is_arriving(network, catalog, at, result, cap.widest)
    and is_inside(result.plain, reaches[at].arriving)

  node = network.nodes[at]
  sent.after_link(Range.between(node.loss, node.highest_loss), is_side)
}

// Takes the spans that arrive at a node through any booster that it could have.
pub fn leaving_from(
  network: Network,
  catalog: [Booster],
  reaches: [Reach],
  at: Size,
  take supply: Supply,
  cap: Cap,
) -> Supply {
  proved require is_safe(network, catalog, reaches, cap)
  proved require can_work(network, at, supply)
  proved require is_reach(network, catalog, reaches) and at < reaches.size
  proved require is_arriving(network, catalog, at, supply, cap.widest)
  claim never panics
  claim is_leaving(network, catalog, at, result, cap.widest) and result.plain == (old supply).plain

  prove every span: Span {
    if can_arrive(network, catalog, at, span) {
      span.spread >= 0 and lies_in(span, reaches[at].arriving)
    }
  } by {
    arrival_is_in_reach(network, catalog, reaches, at, span)
  }

  proof cap_is_exact(network, catalog, reaches, at, cap)

  // A booster's output can leave, and none that can leave is narrower.
  prove every booster in catalog {
    every level: Int {
      if network.nodes[at].is_site and supply.output_spread(booster, level) is some(spread) {
        can_leave(network, catalog, at, Span { low: level, spread })
      }
    }
  }

  prove every booster in catalog {
    every span: Span {
      output = after_booster(booster, span)
      if network.nodes[at].is_site
          and can_arrive(network, catalog, at, span)
          and lies_in(span, booster.input)
          and output.spread <= cap.widest {
        lies_in(output, reaches[at].leaving)
          and supply.output_spread(booster, output.low) is some(spread)
          and spread <= output.spread
      }
    }
  }

  if network.nodes[at].is_site { supply.boost(catalog, reaches[at], cap.widest) }
  if network.nodes[at].fitted is some(fitted) { supply.pass_through(fitted.value, reaches[at]) }
  supply
}
