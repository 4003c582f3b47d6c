// Finds the branch that a refusal names. This only runs once it's known that there's no plan.

import ./network { Booster, Network }
import ./plan { Unserved, bears_out, is_servable, names_the_last }
import ./reach { Reach, are_bounds, is_reach }
import ./serving { serving_of }
import ./supply { Supply }

// Names the last node added whose branch no placement serves.
pub fn find_fault(network: Network, catalog: [Booster], reaches: [Reach]) -> Unserved {
  proved require is_reach(network, catalog, reaches) and are_bounds(network, catalog, reaches)
  proved require not is_servable(network, catalog, 0)
  claim never panics
  claim names_the_last(network, catalog, result)
  claim every placement: List<Size?> { bears_out(network, catalog, placement, result) }

  serving = serving_of(network, catalog, reaches)
  last_child = last_children(network, serving.hopeless)

  // The levels that can leave each node that isn't known to be servable, until its last child has
  // had them.
  var leaving: List<Supply?> = reaches.map(_ => none)
  var fault = serving.hopeless
  for at, node in network.nodes {
    var supply = if at == 0 {
      Supply.of(network.source_level)
    } else {
      // If none were kept, then this branch doesn't matter, or is inside one that can be served.
      sent = leaving[node.parent] else continue
      sent.after_link(node.loss)
    }

    if last_child[node.parent] == at { leaving[node.parent] = none }
    if supply.meets(serving.levels[at]) { continue }
    fault = max(fault, at)
    if last_child[at] is none { continue }
    if node.is_site { supply.boost(catalog, reaches[at]) }
    leaving[at] = supply
  }

  Unserved { branch: network.nodes[fault].name, reach: reaches[fault].arriving }
}

// For each node, the last of its children whose branch has a node that comes after `hopeless`. The
// other branches can't change the answer, so they don't need their levels.
fn last_children(network: Network, hopeless: Size) -> List<Size?> {
  claim result.size == network.nodes.size
  claim every at in 1..network.nodes.size {
    if at > hopeless or result[at] is not none {
      result[network.nodes[at].parent] is some(last) and at <= last
    }
  }

  var last_child: List<Size?> = network.nodes.map(_ => none)
  for at, node in reverse network.nodes {
    matters = at > hopeless or last_child[at] is not none
    if at > 0 and matters and last_child[node.parent] is none { last_child[node.parent] = at }
  }

  last_child
}
