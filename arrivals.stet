// The recurrence that fault.stet works out, and the proof that some placement serves a branch just
// when a level that serves it can arrive there. None of this is ever run.

import ./network { Booster, Network }
import ./optimum { served_branch_has_a_cost }
import ./plan { is_servable }
import ./reach { Reach, is_reach, is_reach_at, level_is_in_reach }
import ./rules {
  boosted, can_feed, can_serve, choice_at, is_allowed, is_in_branch, is_legal, is_satisfied,
  is_within, level_at, passed_on, serves_branch,
}
import ./servable { servable_has_a_cost }

// Some choice of boosters above the node brings it this level, whatever the endpoints need.
pub spec fn can_arrive(network: Network, catalog: [Booster], at: Int, level: Int) -> Bool {
  decreases (max(at, 0), 0)

  if not 0 < at < network.nodes.size { return level == network.source_level }
  can_leave(network, catalog, network.nodes[at].parent, level + network.nodes[at].loss)
}

// The same for the level that leaves it, with or without a booster there.
pub spec fn can_leave(network: Network, catalog: [Booster], at: Int, output: Int) -> Bool {
  decreases (max(at, 0), 1)

  node = network.nodes.get(at) else return false
  can_arrive(network, catalog, at, output)
    or (node.is_site and any booster in catalog {
      any level: Int {
        can_arrive(network, catalog, at, level)
          and is_within(level, booster.input)
          and boosted(booster, level) == output
      }
    })
}

// A proof's lists have no limit, but a real catalog's positions all fit in a placement.
pub spec fn is_listable(catalog: [Booster]) -> Bool { catalog.size <= Size.max_items() }

// The placement's boosters all work, and it has none at position `at` or later.
spec fn stops_before(network: Network, catalog: [Booster], placement: [Size?], at: Int) -> Bool {
  is_legal(network, catalog, placement)
    and every later in max(at, 0)..placement.size { placement[later] is none }
}

spec fn level_after(network: Network, catalog: [Booster], placement: [Size?], at: Int) -> Int {
  passed_on(catalog, choice_at(placement, at), level_at(network, catalog, placement, at))
}

// Whatever a placement brings to a node can arrive there.
proof fn level_can_arrive(
  network: Network,
  catalog: [Booster],
  reaches: [Reach],
  placement: [Size?],
  at: Int,
) {
  require is_reach(network, catalog, reaches),
    is_legal(network, catalog, placement),
    0 <= at < network.nodes.size
  decreases at
  claim can_arrive(network, catalog, at, level_at(network, catalog, placement, at))
  claim can_leave(network, catalog, at, level_after(network, catalog, placement, at))

  if at > 0 {
    level_can_arrive(network, catalog, reaches, placement, network.nodes[at].parent)
  }
}

// Whatever can arrive is brought by some placement.
proof fn arrival_has_a_placement(network: Network, catalog: [Booster], at: Int, level: Int) {
  require is_listable(catalog)
  require 0 <= at < network.nodes.size, can_arrive(network, catalog, at, level)
  decreases (at, 0)
  claim any placement: List<Size?> {
    stops_before(network, catalog, placement, at)
      and level_at(network, catalog, placement, at) == level
  }

  if at == 0 {
    spec empty: [Size?] = network.nodes.map(_ => none)
    prove stops_before(network, catalog, empty, 0) and level_at(network, catalog, empty, 0) == level
  } else {
    spec node = network.nodes[at]
    output_has_a_placement(network, catalog, node.parent, level + node.loss)
    prove every placement: List<Size?> {
      if stops_before(network, catalog, placement, node.parent + 1)
          and level_after(network, catalog, placement, node.parent) == level + node.loss {
        stops_before(network, catalog, placement, at)
          and level_at(network, catalog, placement, at) == level
      }
    }
  }
}

spec fn is_put_out(network: Network, catalog: [Booster], at: Int, output: Int) -> Bool {
  any placement: List<Size?> {
    stops_before(network, catalog, placement, at + 1)
      and level_after(network, catalog, placement, at) == output
  }
}

proof fn output_has_a_placement(network: Network, catalog: [Booster], at: Int, output: Int) {
  require is_listable(catalog)
  require 0 <= at < network.nodes.size, can_leave(network, catalog, at, output)
  decreases (at, 2)
  claim is_put_out(network, catalog, at, output)

  if can_arrive(network, catalog, at, output) {
    choice_has_a_placement(network, catalog, at, output, none)
  } else {
    prove every model, booster in catalog {
      every level: Int {
        if can_arrive(network, catalog, at, level) and is_within(level, booster.input) {
          is_put_out(network, catalog, at, boosted(booster, level))
        }
      }
    } by {
      choice_has_a_placement(network, catalog, at, level, Size.of(model))
    }
  }
}

proof fn choice_has_a_placement(
  network: Network,
  catalog: [Booster],
  at: Int,
  level: Int,
  choice: Size?,
) {
  require is_listable(catalog)
  require 0 <= at < network.nodes.size, can_arrive(network, catalog, at, level)
  require is_allowed(network.nodes[at], catalog, choice, level)
  decreases (at, 1)
  claim is_put_out(network, catalog, at, passed_on(catalog, choice, level))

  arrival_has_a_placement(network, catalog, at, level)
  prove every placement: List<Size?> {
    if stops_before(network, catalog, placement, at)
        and level_at(network, catalog, placement, at) == level {
      is_put_out(network, catalog, at, passed_on(catalog, choice, level))
    }
  } by {
    choice_is_added(network, catalog, placement, at, choice)
  }
}

// A choice at one node changes nothing before it, and there's no booster after it to upset.
proof fn choice_is_added(
  network: Network,
  catalog: [Booster],
  placement: [Size?],
  at: Int,
  choice: Size?,
) {
  require 0 <= at < network.nodes.size, stops_before(network, catalog, placement, at)
  require is_allowed(network.nodes[at], catalog, choice, level_at(network, catalog, placement, at))

  spec next = placement.with_item_at(at, choice)
  claim stops_before(network, catalog, next, at + 1)
  claim every other in 0..=at {
    level_at(network, catalog, next, other) == level_at(network, catalog, placement, other)
  }
}

// Before `at`, the branch's nodes get what they need, and pass on a level that serves their
// children.
spec fn is_on_course(
  network: Network,
  catalog: [Booster],
  placement: [Size?],
  top: Int,
  at: Int,
) -> Bool {
  stops_before(network, catalog, placement, at)
    and can_serve(network, catalog, top, level_at(network, catalog, placement, top))
    and every done in 0..min(at, network.nodes.size) {
      if is_in_branch(network, done, top) {
        is_satisfied(network.nodes[done], level_at(network, catalog, placement, done))
          and can_feed(network, catalog, done, level_after(network, catalog, placement, done))
      }
    }
}

// Such a placement can be finished, one node at a time.
proof fn course_is_finished(
  network: Network,
  catalog: [Booster],
  placement: [Size?],
  top: Int,
  at: Int,
) {
  require is_listable(catalog)
  require 0 <= top <= at <= network.nodes.size, is_on_course(network, catalog, placement, top, at)
  decreases (network.nodes.size - at, 1)
  claim is_servable(network, catalog, top)

  spec level = level_at(network, catalog, placement, at)
  if at == network.nodes.size { return }
  if not is_in_branch(network, at, top) {
    course_is_finished(network, catalog, placement, top, at + 1)
  } else {
    prove can_serve(network, catalog, at, level)
    if can_feed(network, catalog, at, level) {
      course_is_finished(network, catalog, placement, top, at + 1)
    } else {
      prove every model, booster in catalog {
        if is_within(level, booster.input)
            and can_feed(network, catalog, at, boosted(booster, level)) {
          is_servable(network, catalog, top)
        }
      } by {
        booster_stays_on_course(network, catalog, placement, top, at, Size.of(model))
      }
    }
  }
}

proof fn booster_stays_on_course(
  network: Network,
  catalog: [Booster],
  placement: [Size?],
  top: Int,
  at: Int,
  choice: Size?,
) {
  require is_listable(catalog)
  require 0 <= top <= at < network.nodes.size, is_on_course(network, catalog, placement, top, at)

  spec level = level_at(network, catalog, placement, at)

  require is_satisfied(network.nodes[at], level),
    is_allowed(network.nodes[at], catalog, choice, level)
  require can_feed(network, catalog, at, passed_on(catalog, choice, level))
  decreases (network.nodes.size - at, 0)

  claim is_servable(network, catalog, top)

  // The nodes before this one keep their levels, so they're still on course.
  choice_is_added(network, catalog, placement, at, choice)
  course_is_finished(network, catalog, placement.with_item_at(at, choice), top, at + 1)
}

pub proof fn source_feeds_all(network: Network, at: Int) {
  require 0 <= at < network.nodes.size
  decreases at
  claim is_in_branch(network, at, 0)

  if at > 0 { source_feeds_all(network, network.nodes[at].parent) }
}

// If a level that serves the branch can arrive, then some placement serves it.
pub proof fn arrival_serves(network: Network, catalog: [Booster], top: Int, level: Int) {
  require is_listable(catalog)
  require 0 <= top < network.nodes.size,
    can_arrive(network, catalog, top, level),
    can_serve(network, catalog, top, level)
  claim is_servable(network, catalog, top)

  arrival_has_a_placement(network, catalog, top, level)
  prove every at in 0..top { not is_in_branch(network, at, top) }

  prove every placement: List<Size?> {
    if stops_before(network, catalog, placement, top)
        and level_at(network, catalog, placement, top) == level {
      is_servable(network, catalog, top)
    }
  } by {
    course_is_finished(network, catalog, placement, top, top)
  }
}

// A placement that serves the branch brings it a level that serves it.
pub proof fn served_level_arrives(
  network: Network,
  catalog: [Booster],
  reaches: [Reach],
  top: Int,
) {
  require is_reach(network, catalog, reaches),
    0 <= top < network.nodes.size,
    is_servable(network, catalog, top)
  claim any level: Int {
    is_within(level, reaches[top].arriving)
      and can_arrive(network, catalog, top, level)
      and can_serve(network, catalog, top, level)
  }

  prove every placement: List<Size?> {
    if serves_branch(network, catalog, placement, top) {
      level = level_at(network, catalog, placement, top)
      is_within(level, reaches[top].arriving)
        and can_arrive(network, catalog, top, level)
        and can_serve(network, catalog, top, level)
    }
  } by {
    level_is_in_reach(network, catalog, reaches, placement, top)
    level_can_arrive(network, catalog, reaches, placement, top)
    served_branch_has_a_cost(network, catalog, placement, top, top)
    servable_has_a_cost(network, catalog, top, level_at(network, catalog, placement, top))
  }
}

// A placement that serves a branch serves those inside it too.
pub proof fn child_is_servable(network: Network, catalog: [Booster], child: Int) {
  require 0 < child < network.nodes.size, is_servable(network, catalog, network.nodes[child].parent)
  claim is_servable(network, catalog, child)

  spec parent = network.nodes[child].parent
  prove every at in 0..network.nodes.size {
    if is_in_branch(network, at, child) { is_in_branch(network, at, parent) }
  }
}

pub proof fn arrival_is_in_reach(
  network: Network,
  catalog: [Booster],
  reaches: [Reach],
  at: Int,
  level: Int,
) {
  require is_listable(catalog)
  require is_reach(network, catalog, reaches),
    0 <= at < network.nodes.size,
    can_arrive(network, catalog, at, level)
  claim is_within(level, reaches[at].arriving)

  arrival_has_a_placement(network, catalog, at, level)
  prove every placement: List<Size?> {
    if is_legal(network, catalog, placement) {
      is_within(level_at(network, catalog, placement, at), reaches[at].arriving)
    }
  } by {
    level_is_in_reach(network, catalog, reaches, placement, at)
  }
}
