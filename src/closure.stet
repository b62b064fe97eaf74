// Finds a network's heaviest closed set, by moving weight until no positive balance can reach a
// negative one.
//
// The passes alternate. One moves every negative balance to the nearest positive one, and the next
// does the reverse. Balances that meet travel on together, so their number tends to halve every two
// passes. Pairing them off one at a time would walk a long strip once for each.

import ./flow { Flow, imbalance }
import ./forest { Forest, Side, Visit, side_of }
import ./network { Network, no_arc }

// Returns a flag for each node.
pub fn heaviest_closed_set(network: Network) -> List<Bool> {
  claim result.size == network.weights.size, network.is_closed(result)
  claim every set: List<Bool> {
    if network.is_closed(set) { network.weigh(set) <= network.weigh(result) }
  }

  var flow = Flow.new(network), sides = List.filled(network.weights.size, Side.undecided)
  var side = Side.inside
  loop {
    invariant flow.network == network, are_settled(sides, flow), side is not :undecided
    decreases imbalance(flow.balances)

    forest = Forest.grow(network, flow, sides, side)
    decide_unreached(edit sides, forest, side)
    prove are_settled(sides, flow)
    if not gather(edit flow, network, forest, side) { break }
    side = side.opposite()
  }

  // No node that's left has a balance for the other side.
  heaviest = sides.map(known => (if known is :undecided { side } else { known }) is :inside)
  prove flow.is_split_by(heaviest)
  prove every set: List<Bool> {
    if network.is_closed(set) { network.weigh(set) <= network.weigh(heaviest) }
  } by {
    flow.split_is_heaviest(heaviest, set)
  }

  heaviest
}

// Whether no decided node has a balance for the other side, and each arc between two sides leads
// inward and has carried nothing.
spec fn are_settled(sides: [Side], flow: Flow) -> Bool {
  sides.size == flow.balances.size
    and (every node, side in sides {
      side is :undecided or side_of(flow.balances[node]) != side.opposite()
    })
    and every at, arc in flow.network.arcs {
      sides[arc.tail] == sides[arc.head]
        or (Int(sides[arc.tail]) < Int(sides[arc.head]) and flow.amounts[at] == 0)
    }
}

// What a search from one side can't reach is on the other, and later passes skip it.
fn decide_unreached(edit sides: [Side], forest: Forest, side: Side) {
  proved require sides.size == forest.is_reached.size
  claim every node, known in old sides {
    is_lost = known is :undecided and not forest.is_reached[node]
    sides[node] == if is_lost { side.opposite() } else { known }
  }

  for node, edit known in sides {
    if known is :undecided and not forest.is_reached[node] { known = side.opposite() }
  }
}

// Moves the other side's balances as near to the roots as they can go. Returns false if the forest
// has none.
fn gather(edit flow: Flow, network: Network, forest: Forest, side: Side) -> Bool {
  proved require flow.network == network, forest.is_from(side, flow), side is not :undecided
  claim has_only_moved_from(0, forest, old flow, flow)
  claim if result {
    imbalance(flow.balances) < imbalance(old flow.balances)
  } else {
    not has_any(side.opposite(), forest.visits, flow)
  }

  var has_moved = false
  for place, visit in reverse forest.visits {
    invariant has_only_moved_from(place, forest, old flow, flow)
    invariant has_moved or flow.balances == old flow.balances
    invariant has_moved or not has_any(side.opposite(), forest.visits[place..], flow)

    // Until a balance has reached a root, one is on its way.
    invariant imbalance(flow.balances) <= imbalance(old flow.balances)
    invariant if imbalance(flow.balances) == imbalance(old flow.balances) {
      keeps_roots(side, forest, flow)
        and (not has_moved or has_any(side.opposite(), forest.visits[..place], flow))
    }

    if side_of(flow.balances[visit.node]) == side.opposite() and visit.arc != no_arc {
      move_up(edit flow, network, visit, side)
      has_moved = true
    }
  }

  has_moved
}

spec fn has_any(side: Side, visits: [Visit], flow: Flow) -> Bool {
  any visit in visits {
    visit.node < flow.balances.size and side_of(flow.balances[visit.node]) == side
  }
}

spec fn keeps_roots(side: Side, forest: Forest, flow: Flow) -> Bool {
  flow.network == forest.network and every visit in forest.visits {
    visit.arc != no_arc or side_of(flow.balances[visit.node]) == side
  }
}

// Whether weight has only crossed the arcs of the visits from this place on.
spec fn has_only_moved_from(place: Int, forest: Forest, before: Flow, after: Flow) -> Bool {
  before.network == forest.network
    and after.network == forest.network
    and (every node, is_reached in forest.is_reached {
      is_reached or after.balances[node] == before.balances[node]
    })
    and every at, arc in forest.network.arcs {
      after.amounts[at] == before.amounts[at]
        or (forest.is_reached[arc.tail]
          and forest.is_reached[arc.head]
          and max(forest.places[arc.tail], forest.places[arc.head]) >= place)
    }
}

// Moves as much as it can of a node's balance to the node that it was reached from.
fn move_up(edit flow: Flow, network: Network, visit: Visit, side: Side) {
  proved require flow.network == network, 0 <= visit.arc < network.arcs.size, side is not :undecided
  proved require network.arcs[visit.arc].touches(visit.node)
  spec parent = network.arcs[visit.arc].other_end(visit.node)
  proved require forest.can_cross(flow, visit.arc, parent, side)
  proved require side_of(flow.balances[visit.node]) == side.opposite()

  claim flow.network == network
  claim every at, amount in flow.amounts { at == visit.arc or amount == (old flow.amounts)[at] }
  claim every node, balance in flow.balances {
    node == visit.node or node == parent or balance == (old flow.balances)[node]
  }

  claim if side_of((old flow.balances)[parent]) == side {
    imbalance(flow.balances) < imbalance(old flow.balances)
  } else {
    imbalance(flow.balances) == imbalance(old flow.balances)
      and side_of(flow.balances[parent]) == side.opposite()
  }

  balance = flow.balances[visit.node]
  wanted = if network.arcs[visit.arc].tail == visit.node { balance } else { -balance }
  flow.carry(network, visit.arc, max(wanted, -flow.amounts[visit.arc]))
}
