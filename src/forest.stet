// A breadth-first search of a network, from all its positive balances or all its negative ones.

import ./flow { Flow }
import ./network { Arc, Network, no_arc }

// Where a node is, as far as is known, with respect to the heaviest closed set.
pub type Side = outside | undecided | inside

pub table Side.opposite(self) -> Side {
  :outside   => :inside
  :undecided => :undecided
  :inside    => :outside
}

// Returns the side that a node would be on if it had no arcs.
pub fn side_of(balance: Int) -> Side {
  if balance > 0 { :inside } else if balance < 0 { :outside } else { :undecided }
}

// A search from the inside follows arcs, and one from the outside goes against them. Either can go
// the other way only by taking back what an arc has carried.
fn is_unlimited(arc: Arc, from: Int, side: Side) -> Bool { (arc.tail == from) == (side is :inside) }

pub spec fn can_cross(flow: Flow, at: Int, from: Int, side: Side) -> Bool {
  0 <= at < flow.amounts.size
    and (is_unlimited(flow.network.arcs[at], from, side) or flow.amounts[at] > 0)
}

// A node, and the arc that it was reached by. A root has `no_arc`.
pub data Visit { node: Size, arc: Int }

pub type Forest {
  pub readonly visits: List<Visit>,
  pub readonly is_reached: List<Bool>,
  pub readonly places: ProofOnly<List<Int>>,  // Each reached node's position in `visits`.
  pub readonly network: ProofOnly<Network>,
}
  claim @is_reached.size == @network.weights.size, @places.size == @is_reached.size
  claim @visits.size == @is_reached.count_of(true)
  claim every place, visit in @visits {
    visit.node < @places.size and @is_reached[visit.node] and @places[visit.node] == place
  }
  claim every node, place in @places {
    if @is_reached[node] { 0 <= place < @visits.size and @visits[place].node == node }
  }

  // A node is reached from one that was reached earlier.
  claim every place, visit in @visits {
    if visit.arc != no_arc {
      0 <= visit.arc < @network.arcs.size
        and @network.arcs[visit.arc].touches(visit.node)
        and @is_reached[@network.arcs[visit.arc].other_end(visit.node)]
        and @places[@network.arcs[visit.arc].other_end(visit.node)] < place
    }
  }

// Whether each root's balance is for this side, and each other visit's arc can be crossed.
pub spec fn Forest.is_from(self, side: Side, flow: Flow) -> Bool {
  flow.network == @network and every visit in @visits {
    if visit.arc == no_arc {
      side_of(flow.balances[visit.node]) == side
    } else {
      can_cross(flow, visit.arc, @network.arcs[visit.arc].other_end(visit.node), side)
    }
  }
}

// Whether this arc leads from a node to nothing new.
pub spec fn Forest.has_tried(
  self,
  at: Int,
  from: Int,
  side: Side,
  flow: Flow,
  sides: [Side],
) -> Bool {
  if not (0 <= at < @network.arcs.size and sides.size == @is_reached.size) { return false }
  arc = @network.arcs[at]
  if arc.touches(from) and can_cross(flow, at, from, side) {
    @is_reached[arc.other_end(from)] or sides[arc.other_end(from)] is not :undecided
  } else {
    true
  }
}

// Searches the undecided nodes, from those whose balances are for this side.
internal fn Forest.grow(network: Network, flow: Flow, sides: [Side], side: Side) -> Forest {
  proved require flow.network == network, sides.size == network.weights.size
  claim result.network == network, result.is_from(side, flow)
  claim every node, is_reached in result.is_reached {
    if is_reached {
      sides[node] is :undecided
    } else {
      sides[node] is not :undecided or side_of(flow.balances[node]) != side
    }
  }

  claim every visit in result.visits {
    every at in 0..network.arcs.size { result.has_tried(at, visit.node, side, flow, sides) }
  }

  var forest = Forest {
    visits: [],
    is_reached: List.filled(sides.size, false),
    places: proof_only(sides.map(_ => 0)),
    network: proof_only(network),
  }

  for node, balance in flow.balances {
    invariant forest.network == network, forest.is_from(side, flow)
    invariant every other, is_reached in forest.is_reached {
      is_reached
        == (other < node and sides[other] is :undecided and side_of(flow.balances[other]) == side)
    }

    if sides[node] is :undecided and side_of(balance) == side { forest.visit(node, no_arc) }
  }

  spec roots = forest.is_reached
  var place = 0
  while place < forest.visits.size {
    invariant forest.network == network,
      forest.is_from(side, flow),
      0 <= place <= forest.visits.size
    invariant forest.is_between(roots, sides)
    invariant every visit in forest.visits[..place] {
      every at in 0..network.arcs.size { forest.has_tried(at, visit.node, side, flow, sides) }
    }

    decreases sides.size - place

    forest.visit_neighbors(forest.visits[place].node, network, flow, sides, side)
    place += 1
  }

  forest
}

// Whether it has all of these nodes, and none that's decided.
spec fn Forest.is_between(self, nodes: [Bool], sides: [Side]) -> Bool {
  nodes.size == @is_reached.size
    and sides.size == @is_reached.size
    and every node, is_reached in @is_reached {
      if is_reached { sides[node] is :undecided } else { not nodes[node] }
    }
}

fn Forest.visit_neighbors(
  edit self,
  node: Size,
  network: Network,
  flow: Flow,
  sides: [Side],
  side: Side,
) {
  proved require @network == network, @is_from(side, flow), @is_between(@is_reached, sides)
  proved require node < @is_reached.size, @is_reached[node]
  claim @network == network, @is_from(side, flow), @is_between(old @is_reached, sides)
  claim (old @visits).is_prefix_of(@visits)
  claim every at in 0..network.arcs.size { @has_tried(at, node, side, flow, sides) }

  var at = network.newest_arcs[node]
  while at != no_arc {
    invariant @network == network, @is_from(side, flow), @is_between(old @is_reached, sides)
    invariant (old @visits).is_prefix_of(@visits)
    invariant at == no_arc or (0 <= at < network.arcs.size and network.arcs[at].touches(node))
    invariant every newer in at + 1..network.arcs.size {
      @has_tried(newer, node, side, flow, sides)
    }

    decreases at + 1

    arc = network.arcs[at]
    other = arc.other_end(node)
    is_new = not @is_reached[other] and sides[other] is :undecided
    if is_new and (is_unlimited(arc, node, side) or flow.amounts[at] > 0) { @visit(other, at) }
    at = arc.older_at(node)
  }
}

fn Forest.visit(edit self, node: Size, arc: Int) {
  proved require node < @is_reached.size, not @is_reached[node]
  proved require if arc != no_arc {
    0 <= arc < @network.arcs.size
      and @network.arcs[arc].touches(node)
      and @is_reached[@network.arcs[arc].other_end(node)]
  }

  @places = proof_only(@places.with_item_at(node, @visits.size))
  @is_reached[node] = true
  @visits.push(Visit { node, arc })
}
