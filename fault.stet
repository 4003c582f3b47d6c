// Finds the branch that a refusal names. This only runs once it's known that there's no plan.

import ./cap { Cap, cap_for, is_safe, no_cap }
import ./following { can_be_served, can_work, is_arriving, strands }
import ./network { Booster, Network, varies }
import ./plan { Unserved, bears_out, is_at_fault, is_servable, is_stranded, names_the_last }
import ./reach { Reach, are_bounds, is_reach, span_is_in_reach }
import ./relay { Relay }
import ./rules { is_fed, is_legal, is_steady, lies_in, span_at }
import ./serving { Serving, are_serving, serving_of }
import ./stranded { Fault, are_cut_off, can_be_named, cut_off_by_bounds }
import ./supply { Supply }
import ./times { blames_fairly, is_last_at_fault, last_is_at_fault }

// Names the last node added whose branch no placement serves, of those that aren't behind a
// stranded booster.
pub fn find_fault(network: Network, catalog: [Booster], reaches: [Reach]) -> Unserved {
  proved require is_reach(network, catalog, reaches) and are_bounds(network, catalog, reaches)
  proved require not is_servable(network, catalog, 0)
  claim never panics
  claim names_the_last(network, catalog, result)
  claim is_last_at_fault(network, catalog, result.branch)
      and blames_fairly(network, catalog, result) by {
    last_is_at_fault(network, catalog, result)
  }

  claim result.is_varying == not is_steady(network, catalog)
  claim every placement: List<Size?> { bears_out(network, catalog, placement, result) }

  fault = last_fault(network, catalog, reaches)
  prove every placement: List<Size?> {
    if is_legal(network, catalog, placement) and is_fed(network, catalog, placement, fault.at) {
      lies_in(span_at(network, catalog, placement, fault.at), reaches[fault.at].arriving)
    }
  } by {
    span_is_in_reach(network, catalog, reaches, placement, fault.at)
  }

  Unserved {
    branch: network.nodes[fault.at].name,
    reach: reaches[fault.at].arriving,
    is_varying: varies(network, catalog),
    is_stranded: fault.is_stranded,
  }
}

// The last node that's at fault is `fault`, or comes after it and before `end`.
data Bracket { fault: Fault, end: Size }

// That's so of the first `count` nodes.
spec fn is_bracket(network: Network, catalog: [Booster], bracket: Bracket, count: Int) -> Bool {
  can_be_named(network, catalog, bracket.fault)
    and is_at_fault(network, catalog, bracket.fault.at)
    and bracket.end <= network.nodes.size
    and every later in max(bracket.end, bracket.fault.at + 1)..count {
      not is_at_fault(network, catalog, later)
    }
}

// How many nodes could still be the last at fault.
fn Bracket.size(self) -> Int { max(@end - @fault.at, 1) }

// What every pass down the network works from.
type Search {
  network: read Network,
  catalog: [Booster],
  reaches: [Reach],
  cut_off: [Bool],
  serving: Serving,
}
  claim is_reach(@network, @catalog, @reaches) and are_cut_off(@network, @catalog, @cut_off)
  claim are_serving(@network, @catalog, @reaches, @serving)

// Each pass down the network cuts the nodes that are still in doubt into about this many blocks.
const blocks_per_pass = 32

// Narrows a bracket, one pass at a time, until it holds just one node.
fn last_fault(network: Network, catalog: [Booster], reaches: [Reach]) -> Fault {
  proved require is_reach(network, catalog, reaches) and not is_servable(network, catalog, 0)
  claim never panics
  claim is_bracket(network, catalog, Bracket { fault: result, end: 0 }, network.nodes.size)

  cut_off = cut_off_by_bounds(network, proof_only(catalog), reaches)
  serving = serving_of(network, catalog, reaches, cut_off)
  search = Search { network, catalog, reaches, cut_off, serving }

  var bracket = Bracket { fault: search.serving.known_fault, end: reaches.size }
  var block = bracket.size().ceil_div(blocks_per_pass)
  var cap = cap_for(network, catalog, reaches)
  loop {
    decreases 2 * block + if cap.is_exact { 0 } else { 1 }

    // A pass never loses the last fault from the bracket.
    invariant is_bracket(network, catalog, bracket, network.nodes.size)

    bracket = search.pass_down(bracket, block, cap)
    if bracket.size() == 1 { return bracket.fault }

    // Any doubt beyond the fault's block is because of the cap.
    if bracket.size() > block and not cap.is_exact {
      cap = no_cap
    } else {
      block = block.ceil_div(blocks_per_pass)
    }
  }
}

// Goes down from the source, and returns a bracket that runs from the last fault that it finds to
// the last node that it leaves in doubt.
fn Search.pass_down(self, known: Bracket, block: Int, cap: Cap) -> Bracket {
  proved require is_bracket(@network, @catalog, known, @network.nodes.size)
  proved require @serving.known_fault.at <= known.fault.at and block > 0
  proved require is_safe(@network, @catalog, @reaches, cap)
  claim never panics
  claim is_bracket(@network, @catalog, result, @network.nodes.size)
  claim known.fault.at <= result.fault.at and result.end <= known.end
  claim if block == 1 and cap.is_exact { result.size() == 1 }

  var relay = Relay.new(@network, proof_only(@catalog), @cut_off, known.fault.at, known.end, cap)
  var found = Bracket { fault: known.fault, end: 0 }
  for at in 0..known.end {
    // Of the nodes so far, any that's at fault after the one that was found is still in doubt.
    invariant is_bracket(@network, @catalog, found, at)

    // The fault only moves on, and blocks of one with no cap leave no doubt after it.
    invariant known.fault.at <= found.fault.at
      and found.end <= at
      and (block > 1 or not cap.is_exact or found.end <= found.fault.at + 1)

    // The relay has kept each supply that's still wanted.
    invariant relay.start == known.fault.at
      and relay.end == known.end
      and relay.cap == cap
      and relay.is_ready(@network, @catalog, @reaches, at, at)

    supply = relay.receive(@network, @catalog, @reaches, at) else continue
    finding = @examine(at, supply, @is_worth_asking(at, found.fault, block), cap)
    match finding {
      :served => {}
      :unserved | :stranded => if at > found.fault.at {
        found.fault = Fault { at, is_stranded: finding == :stranded }
      }
      :not_asked | :branch_in_doubt => found.end = at + 1
      :booster_in_doubt => return Bracket { fault: found.fault, end: known.end }
    }

    if finding.leads_on { relay.pass_on(@network, @catalog, @reaches, at, supply) }
  }

  found
}

// Asking whether a branch can be served takes long where its windows are so many that they're
// shelved, so then it's only done on entering a block of positions. A branch that can be served
// settles those inside it, so that only leaves doubt in the same block as the fault.
fn Search.is_worth_asking(self, at: Size, fault: Fault, block: Int) -> Bool {
  is_entry = at > fault.at and at / block != @network.nodes[at].parent / block
  is_entry or not @serving.windows[at].has_shelves()
}

// What a pass learns about a node, and whether it goes on to that node's children.
table Finding      | leads_on: Bool {
  served           | false  // So are all the branches inside this one.
  stranded         | false  // No node behind its booster is ever named.
  unserved         | true
  not_asked        | true
  branch_in_doubt  | true
  booster_in_doubt | false  // It can't tell if the nodes behind it count, so the pass ends.
}

fn Search.examine(self, at: Size, supply: Supply, should_ask: Bool, cap: Cap) -> Finding {
  proved require at < @reaches.size and is_safe(@network, @catalog, @reaches, cap)
  proved require is_arriving(@network, @catalog, at, supply, cap.widest)
  claim never panics
  claim if result.leads_on {
    not is_stranded(@network, @catalog, at) and can_work(@network, at, supply)
  }

  claim match result {
    :served => is_servable(@network, @catalog, at)
    :stranded => is_stranded(@network, @catalog, at) and not is_servable(@network, @catalog, at)
    :unserved => not is_servable(@network, @catalog, at)
    :not_asked => not should_ask
    :branch_in_doubt => not cap.is_exact or at < @serving.known_fault.at
    :booster_in_doubt => not cap.is_exact
  }

  branch: Finding = if should_ask {
    match can_be_served(@network, proof_only(@catalog), @reaches, at, supply, @serving, cap) {
      :yes => return :served
      :no => :unserved
      :in_doubt => :branch_in_doubt
    }
  } else {
    :not_asked
  }

  match strands(@network, proof_only(@catalog), @reaches, at, supply, cap) {
    :yes => :stranded
    :no => branch
    :in_doubt => :booster_in_doubt
  }
}
