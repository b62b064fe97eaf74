// Nodes with weights, and arcs between them that can be followed from either end.

pub type Weight = Int where -1 <= it <= 1

// Arcs are numbered from 0, and each node's are linked from its newest to its oldest.
pub const no_arc = -1

pub data Arc { tail: Size, head: Size, older_at_tail: Int, older_at_head: Int }

pub spec fn Arc.touches(self, node: Int) -> Bool { @tail == node or @head == node }

pub fn Arc.other_end(self, node: Int) -> Size {
  if @tail == node { @head } else { @tail }
}

pub fn Arc.older_at(self, node: Int) -> Int {
  if @tail == node { @older_at_tail } else { @older_at_head }
}

pub type Network {
  pub readonly weights: List<Weight>,
  pub readonly newest_arcs: List<Int>,  // Each node's.
  pub readonly arcs: List<Arc>,
}
  claim @newest_arcs.size == @weights.size
  claim every arc in @arcs { arc.head < arc.tail < @weights.size }

  // The links lead through all of a node's arcs, and no others.
  claim every node, newest in @newest_arcs { is_newest_before(@arcs.size, newest, node, @arcs) }
  claim every at, arc in @arcs { is_newest_before(at, arc.older_at_tail, arc.tail, @arcs) }
  claim every at, arc in @arcs { is_newest_before(at, arc.older_at_head, arc.head, @arcs) }

spec fn is_newest_before(end: Int, newest: Int, node: Int, arcs: [Arc]) -> Bool {
  no_arc <= newest < end <= arcs.size
    and (newest == no_arc or arcs[newest].touches(node))
    and every at in newest + 1..end { not arcs[at].touches(node) }
}

pub fn Network.new(take weights: List<Weight>) -> Network {
  claim result.weights == weights, result.arcs.size == 0

  Network { newest_arcs: List.filled(weights.size, no_arc), weights, arcs: [] }
}

// Adds an arc from a node to an earlier one.
pub fn Network.connect(edit self, tail: Size, head: Size) {
  require head < tail < @newest_arcs.size
  claim @weights == old @weights
  claim every set: List<Bool> {
    @is_closed(set) == ((old self).is_closed(set) and (has(set, head) or not has(set, tail)))
  }

  (older_at_tail, older_at_head) = (@newest_arcs[tail], @newest_arcs[head])
  @newest_arcs[tail] = @arcs.size
  @newest_arcs[head] = @arcs.size
  @arcs.push(Arc { tail, head, older_at_tail, older_at_head })
}

// A set has a flag for each node.
pub inline spec fn has(set: [Bool], node: Int) -> Bool { 0 <= node < set.size and set[node] }

// Whether no arc leads out of the set.
pub spec fn Network.is_closed(self, set: [Bool]) -> Bool {
  every arc in @arcs { has(set, arc.head) or not has(set, arc.tail) }
}

pub spec fn Network.weigh(self, set: [Bool]) -> Int {
  range_list(0, @weights.size).sum(node => if has(set, node) { @weights[node] } else { 0 })
}
