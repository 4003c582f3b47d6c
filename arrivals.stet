// The recurrence that fault.stet works out, for the spans that can arrive at a node, and the proofs
// of what it shows. Some placement serves a branch just when a span that serves it can arrive
// there. A fitted booster is stranded just when no span that it works at can arrive, and nothing
// arrives behind one. None of this is ever run.

import ./network { Booster, Network }
import ./optimum { served_branch_has_a_cost }
import ./plan { is_cut_off, is_servable, is_stranded }
import ./reach { Reach, Spread, is_reach, span_is_in_reach }
import ./rules {
  Span, after_booster, after_fitted, before_link, can_feed, can_serve, fitted_works, is_allowed,
  is_fed, is_in_branch, is_legal, is_satisfied, is_steady, keeps_working, lies_in, passed_on,
  serves_branch, source_span, span_after, span_at,
}
import ./servable { servable_has_a_cost }
import ./windows { is_possible }

// Some choice of boosters above the node, along with the fitted ones, brings it this span, whatever
// the endpoints need.
pub spec fn can_arrive(network: Network, catalog: [Booster], at: Int, span: Span) -> Bool {
  decreases (max(at, 0), 0)

  if not 0 < at < network.nodes.size { return span == source_span(network) }
  can_leave(network, catalog, network.nodes[at].parent, before_link(network.nodes[at], span))
}

// The same for the span that leaves it, with or without a new booster there.
pub spec fn can_leave(network: Network, catalog: [Booster], at: Int, output: Span) -> Bool {
  decreases (max(at, 0), 1)

  node = network.nodes.get(at) else return false
  if node.fitted is some(fitted) {
    return any level: Int, spread: Spread {
      span = Span { low: level, spread }
      can_arrive(network, catalog, at, span)
        and lies_in(span, fitted.input)
        and after_booster(fitted.value, span) == output
    }
  }

  can_arrive(network, catalog, at, output)
    or (node.is_site and any booster in catalog {
      any level: Int, spread: Spread {
        span = Span { low: level, spread }
        can_arrive(network, catalog, at, span)
          and lies_in(span, booster.input)
          and after_booster(booster, span) == output
      }
    })
}

// A proof's lists have no limit, but a real catalog's positions all fit in a placement.
pub spec fn is_listable(catalog: [Booster]) -> Bool { catalog.size <= Size.max_items() }

// The placement's new boosters all work, and it has none at position `at` or later.
spec fn stops_before(network: Network, catalog: [Booster], placement: [Size?], at: Int) -> Bool {
  is_legal(network, catalog, placement)
    and every later in max(at, 0)..placement.size { placement[later] is none }
}

// Whatever a placement brings to a node can arrive there.
proof fn span_can_arrive(
  network: Network,
  catalog: [Booster],
  reaches: [Reach],
  placement: [Size?],
  at: Int,
) {
  require is_reach(network, catalog, reaches),
    is_legal(network, catalog, placement),
    0 <= at < network.nodes.size
  require is_fed(network, catalog, placement, at)
  decreases at

  spec span = span_at(network, catalog, placement, at)
  claim can_arrive(network, catalog, at, span)
  claim if fitted_works(network.nodes[at], span) {
    can_leave(network, catalog, at, span_after(network, catalog, placement, at))
  }

  if at > 0 {
    span_can_arrive(network, catalog, reaches, placement, network.nodes[at].parent)
  }

  span_is_in_reach(network, catalog, reaches, placement, at)
}

// The placement brings the node this span, and has no booster there or later.
spec fn brings(
  network: Network,
  catalog: [Booster],
  placement: [Size?],
  at: Int,
  span: Span,
) -> Bool {
  stops_before(network, catalog, placement, at)
    and is_fed(network, catalog, placement, at)
    and span_at(network, catalog, placement, at) == span
}

// The same for a span that leaves it, where it may have one.
spec fn sends(
  network: Network,
  catalog: [Booster],
  placement: [Size?],
  at: Int,
  output: Span,
) -> Bool {
  node = network.nodes.get(at) else return false
  stops_before(network, catalog, placement, at + 1)
    and is_fed(network, catalog, placement, at)
    and fitted_works(node, span_at(network, catalog, placement, at))
    and span_after(network, catalog, placement, at) == output
}

// Whatever can arrive is brought by some placement.
proof fn arrival_has_a_placement(network: Network, catalog: [Booster], at: Int, span: Span) {
  require is_listable(catalog)
  require 0 <= at < network.nodes.size, can_arrive(network, catalog, at, span)
  decreases (at, 0)
  claim any placement: List<Size?> { brings(network, catalog, placement, at, span) }

  if at == 0 {
    spec empty: [Size?] = network.nodes.map(_ => none)
    prove brings(network, catalog, empty, 0, span)
  } else {
    spec node = network.nodes[at]
    output_has_a_placement(network, catalog, node.parent, before_link(node, span))
    prove every placement: List<Size?> {
      if sends(network, catalog, placement, node.parent, before_link(node, span)) {
        brings(network, catalog, placement, at, span)
      }
    }
  }
}

spec fn is_put_out(network: Network, catalog: [Booster], at: Int, output: Span) -> Bool {
  any placement: List<Size?> { sends(network, catalog, placement, at, output) }
}

proof fn output_has_a_placement(network: Network, catalog: [Booster], at: Int, output: Span) {
  require is_listable(catalog)
  require 0 <= at < network.nodes.size, can_leave(network, catalog, at, output)
  decreases (at, 2)
  claim is_put_out(network, catalog, at, output)

  if network.nodes[at].fitted is some(fitted) {
    prove every span: Span {
      if can_arrive(network, catalog, at, span) and lies_in(span, fitted.input) {
        is_put_out(network, catalog, at, after_booster(fitted.value, span))
      }
    } by {
      choice_has_a_placement(network, catalog, at, span, none)
    }
  } else if can_arrive(network, catalog, at, output) {
    choice_has_a_placement(network, catalog, at, output, none)
  } else {
    prove every model, booster in catalog {
      every span: Span {
        if can_arrive(network, catalog, at, span) and lies_in(span, booster.input) {
          is_put_out(network, catalog, at, after_booster(booster, span))
        }
      }
    } by {
      choice_has_a_placement(network, catalog, at, span, Size.of(model))
    }
  }
}

proof fn choice_has_a_placement(
  network: Network,
  catalog: [Booster],
  at: Int,
  span: Span,
  choice: Size?,
) {
  require is_listable(catalog)
  require 0 <= at < network.nodes.size, can_arrive(network, catalog, at, span)
  require is_allowed(network.nodes[at], catalog, choice, span),
    fitted_works(network.nodes[at], span)
  decreases (at, 1)
  claim is_put_out(network, catalog, at, passed_on(network.nodes[at], catalog, choice, span))

  arrival_has_a_placement(network, catalog, at, span)
  prove every placement: List<Size?> {
    if brings(network, catalog, placement, at, span) {
      is_put_out(network, catalog, at, passed_on(network.nodes[at], catalog, choice, span))
    }
  } by {
    choice_is_added(network, catalog, placement, at, choice)
  }
}

// A choice at one node changes nothing before it, and there's no booster after it to upset.
proof fn choice_is_added(
  network: Network,
  catalog: [Booster],
  placement: [Size?],
  at: Int,
  choice: Size?,
) {
  require 0 <= at < network.nodes.size, stops_before(network, catalog, placement, at)
  require is_allowed(network.nodes[at], catalog, choice, span_at(network, catalog, placement, at))

  spec next = placement.with_item_at(at, choice)
  claim stops_before(network, catalog, next, at + 1)
  claim every other in 0..=at {
    span_at(network, catalog, next, other) == span_at(network, catalog, placement, other)
  }

  claim every other in 0..=at {
    is_fed(network, catalog, next, other) == is_fed(network, catalog, placement, other)
  }
}

// Before `at`, the branch's nodes get what they need, and pass on a span that serves their
// children.
spec fn is_on_course(
  network: Network,
  catalog: [Booster],
  placement: [Size?],
  top: Int,
  at: Int,
) -> Bool {
  stops_before(network, catalog, placement, at)
    and is_fed(network, catalog, placement, top)
    and can_serve(network, catalog, top, span_at(network, catalog, placement, top))
    and every done in 0..min(at, network.nodes.size) {
      if is_in_branch(network, done, top) {
        is_satisfied(network.nodes[done], span_at(network, catalog, placement, done))
          and can_feed(network, catalog, done, span_after(network, catalog, placement, done))
      }
    }
}

// Such a placement can be finished, one node at a time.
proof fn course_is_finished(
  network: Network,
  catalog: [Booster],
  placement: [Size?],
  top: Int,
  at: Int,
) {
  require is_listable(catalog)
  require 0 <= top <= at <= network.nodes.size, is_on_course(network, catalog, placement, top, at)
  decreases (network.nodes.size - at, 1)
  claim is_servable(network, catalog, top)

  spec span = span_at(network, catalog, placement, at)
  if at == network.nodes.size { return }
  if not is_in_branch(network, at, top) {
    course_is_finished(network, catalog, placement, top, at + 1)
  } else {
    prove can_serve(network, catalog, at, span)
    if can_feed(network, catalog, at, after_fitted(network.nodes[at], span)) {
      course_is_finished(network, catalog, placement, top, at + 1)
    } else {
      prove every model, booster in catalog {
        if lies_in(span, booster.input)
            and can_feed(network, catalog, at, after_booster(booster, span)) {
          is_servable(network, catalog, top)
        }
      } by {
        booster_stays_on_course(network, catalog, placement, top, at, Size.of(model))
      }
    }
  }
}

proof fn booster_stays_on_course(
  network: Network,
  catalog: [Booster],
  placement: [Size?],
  top: Int,
  at: Int,
  choice: Size?,
) {
  require is_listable(catalog)
  require 0 <= top <= at < network.nodes.size, is_on_course(network, catalog, placement, top, at)

  spec span = span_at(network, catalog, placement, at)

  require is_satisfied(network.nodes[at], span),
    is_allowed(network.nodes[at], catalog, choice, span)
  require can_feed(network, catalog, at, passed_on(network.nodes[at], catalog, choice, span))
  decreases (network.nodes.size - at, 0)

  claim is_servable(network, catalog, top)

  // The nodes before this one keep their levels, so they're still on course.
  choice_is_added(network, catalog, placement, at, choice)
  course_is_finished(network, catalog, placement.with_item_at(at, choice), top, at + 1)
}

pub proof fn source_feeds_all(network: Network, at: Int) {
  require 0 <= at < network.nodes.size
  decreases at
  claim is_in_branch(network, at, 0)

  if at > 0 { source_feeds_all(network, network.nodes[at].parent) }
}

// If the whole network is served, every fitted booster works.
pub proof fn served_is_fed(network: Network, catalog: [Booster], placement: [Size?], at: Int) {
  require serves_branch(network, catalog, placement, 0), 0 <= at < network.nodes.size
  claim is_in_branch(network, at, 0) and is_fed(network, catalog, placement, at)
}

// If a span that serves the branch can arrive, then some placement serves it.
pub proof fn arrival_serves(network: Network, catalog: [Booster], top: Int, span: Span) {
  require is_listable(catalog)
  require 0 <= top < network.nodes.size,
    can_arrive(network, catalog, top, span),
    can_serve(network, catalog, top, span)
  claim is_servable(network, catalog, top)

  arrival_has_a_placement(network, catalog, top, span)

  prove every placement: List<Size?> {
    if brings(network, catalog, placement, top, span) { is_servable(network, catalog, top) }
  } by {
    course_is_finished(network, catalog, placement, top, top)
  }
}

// A placement that serves the branch brings it a span that serves it.
pub proof fn served_span_arrives(network: Network, catalog: [Booster], reaches: [Reach], top: Int) {
  require is_reach(network, catalog, reaches),
    0 <= top < network.nodes.size,
    is_servable(network, catalog, top)
  claim any span: Span {
    lies_in(span, reaches[top].arriving)
      and can_arrive(network, catalog, top, span)
      and can_serve(network, catalog, top, span)
  }

  prove every placement: List<Size?> {
    if serves_branch(network, catalog, placement, top) {
      span = span_at(network, catalog, placement, top)
      lies_in(span, reaches[top].arriving)
        and can_arrive(network, catalog, top, span)
        and can_serve(network, catalog, top, span)
    }
  } by {
    span_is_in_reach(network, catalog, reaches, placement, top)
    span_can_arrive(network, catalog, reaches, placement, top)
    served_branch_has_a_cost(network, catalog, placement, top, top)
    servable_has_a_cost(network, catalog, top, span_at(network, catalog, placement, top))
  }
}

// A placement that serves a branch serves those inside it too.
pub proof fn child_is_servable(network: Network, catalog: [Booster], child: Int) {
  require 0 < child < network.nodes.size, is_servable(network, catalog, network.nodes[child].parent)
  claim is_servable(network, catalog, child)

  spec parent = network.nodes[child].parent
  prove every at in 0..network.nodes.size {
    if is_in_branch(network, at, child) { is_in_branch(network, at, parent) }
  }
}

// No booster at the node or on the way to it is stranded.
pub spec fn is_clear(network: Network, catalog: [Booster], at: Int) -> Bool {
  not is_cut_off(network, catalog, at) and not is_stranded(network, catalog, at)
}

pub proof fn child_is_cut_off(network: Network, catalog: [Booster], child: Int) {
  require 0 < child < network.nodes.size
  claim is_cut_off(network, catalog, child)
    == not is_clear(network, catalog, network.nodes[child].parent)
}

// A placement that keeps the boosters on the way to a node working shows that none is stranded.
proof fn fed_is_not_cut_off(network: Network, catalog: [Booster], placement: [Size?], at: Int) {
  require 0 <= at < network.nodes.size
  require is_legal(network, catalog, placement), is_fed(network, catalog, placement, at)
  decreases at
  claim not is_cut_off(network, catalog, at)

  if at > 0 {
    spec parent = network.nodes[at].parent
    fed_is_not_cut_off(network, catalog, placement, parent)
  }
}

// So does a span that can arrive.
pub proof fn arrival_is_clear(network: Network, catalog: [Booster], at: Int, span: Span) {
  require is_listable(catalog)
  require 0 <= at < network.nodes.size, can_arrive(network, catalog, at, span)
  claim not is_cut_off(network, catalog, at)
  claim if fitted_works(network.nodes[at], span) { not is_stranded(network, catalog, at) }

  arrival_has_a_placement(network, catalog, at, span)
  prove every placement: List<Size?> {
    if brings(network, catalog, placement, at, span) {
      not is_cut_off(network, catalog, at)
        and keeps_working(network, catalog, placement, at) == fitted_works(network.nodes[at], span)
    }
  } by {
    fed_is_not_cut_off(network, catalog, placement, at)
  }
}

// A fitted booster is stranded unless a span that it works at can arrive.
pub proof fn working_span_arrives(network: Network, catalog: [Booster], reaches: [Reach], at: Int) {
  require is_reach(network, catalog, reaches), 0 <= at < network.nodes.size
  claim network.nodes[at].fitted is none or is_stranded(network, catalog, at) or any span: Span {
    span.spread >= 0
      and lies_in(span, reaches[at].arriving)
      and can_arrive(network, catalog, at, span)
      and fitted_works(network.nodes[at], span)
  }

  prove every placement: List<Size?> {
    if keeps_working(network, catalog, placement, at) {
      span = span_at(network, catalog, placement, at)
      lies_in(span, reaches[at].arriving) and can_arrive(network, catalog, at, span)
    }
  } by {
    span_is_in_reach(network, catalog, reaches, placement, at)
    span_can_arrive(network, catalog, reaches, placement, at)
  }
}

pub proof fn arrival_is_in_reach(
  network: Network,
  catalog: [Booster],
  reaches: [Reach],
  at: Int,
  span: Span,
) {
  require is_listable(catalog)
  require is_reach(network, catalog, reaches),
    0 <= at < network.nodes.size,
    can_arrive(network, catalog, at, span)
  claim span.spread >= 0 and lies_in(span, reaches[at].arriving)

  arrival_has_a_placement(network, catalog, at, span)
  prove every placement: List<Size?> {
    if is_legal(network, catalog, placement) and is_fed(network, catalog, placement, at) {
      lies_in(span_at(network, catalog, placement, at), reaches[at].arriving)
    }
  } by {
    span_is_in_reach(network, catalog, reaches, placement, at)
  }
}

// If nothing varies, only single levels can arrive.
pub proof fn arrival_is_possible(network: Network, catalog: [Booster], at: Int, span: Span) {
  require is_listable(catalog)
  require 0 <= at < network.nodes.size, can_arrive(network, catalog, at, span)
  claim is_possible(span, not is_steady(network, catalog))

  arrival_has_a_placement(network, catalog, at, span)
  prove every placement: List<Size?> {
    if is_steady(network, catalog) { span_at(network, catalog, placement, at).spread == 0 }
  } by {
    steady_span_is_single(network, catalog, placement, at)
  }
}

proof fn steady_span_is_single(network: Network, catalog: [Booster], placement: [Size?], at: Int) {
  require is_steady(network, catalog), 0 <= at < network.nodes.size
  decreases at
  claim span_at(network, catalog, placement, at).spread == 0

  if at > 0 {
    steady_span_is_single(network, catalog, placement, network.nodes[at].parent)
  }
}
