// Finds the smallest of a set of keys that keep changing. Unlike a heap's, each key stays in its
// own slot, so any of them can be changed in log time, with no search and no allocation.

must only panic explicitly

// The key of a slot that has nothing to wait for.
pub const vacant = Int.max_value()

pub data Entry { key: Int, slot: Size }

// A complete binary tree. The root is at 1, the children of i are at 2i and 2i + 1, and the slots
// are the second half. Each parent is a copy of its smaller child.
pub type Tournament {
  tree: List<Entry>,
  pub readonly slots: Size,
  pub readonly keys: ProofOnly<List<Int>>,
}
  claim @tree.size >= 2, @tree.size % 2 == 0, @keys.size == @slots, @slots <= @tree.size / 2
  claim is_power_of_two(@tree.size / 2)
  claim every entry in @tree { entry.key >= 0 }
  claim every slot in 0..@tree.size / 2 {
    @tree[@tree.size / 2 + slot] == Entry { key: @keys.get(slot) else vacant, slot }
  }
  claim every parent in 1..@tree.size / 2 { has_winner(@tree, parent) }

spec fn is_power_of_two(n: Int) -> Bool {
  n == 1 or (n > 1 and n % 2 == 0 and is_power_of_two(n / 2))
}

spec fn has_winner(tree: [Entry], parent: Int) -> Bool {
  if not 0 <= 2 * parent < tree.size - 1 { return false }
  (left, right) = (tree[2 * parent], tree[2 * parent + 1])
  tree[parent] == if left.key <= right.key { left } else { right }
}

pub fn Tournament.new(slots: Size) -> Tournament {
  claim result.slots == slots, every key in result.keys { key == vacant }

  var leaves = 1
  while leaves < slots {
    invariant is_power_of_two(leaves)

    leaves *= 2
  }

  var tree = List.filled(2 * leaves, Entry { key: vacant, slot: 0 })
  for slot in 0..leaves { tree[leaves + slot].slot = slot }
  for parent in reverse 1..leaves {
    invariant every entry in tree { entry.key == vacant }
    invariant every slot in 0..leaves { tree[leaves + slot].slot == slot }
    invariant every below in parent..leaves { has_winner(tree, below) }

    tree[parent] = tree[2 * parent]
  }

  Tournament { tree, slots, keys: proof_only(range_list(0, slots).map(_ => vacant)) }
}

// Returns the smallest key. The lowest slot wins a tie.
pub fn Tournament.first(self) -> Entry {
  claim every key in @keys { result.key <= key }
  claim if @slots > 0 {
    result.slot < @slots and @keys[result.slot] == result.key
  } else {
    result.key == vacant
  }

  claim result.key >= 0

  proof is_a_leaf(self, 1)
  proof left_edge_wins_ties(self, @leaves())
  prove every slot in 0..@slots { @tree[1].key <= @keys[slot] } by {
    loses_to_the_root(self, @leaves() + slot)
  }

  @tree[1]
}

pub fn Tournament.key(self, slot: Size) -> Int {
  require slot < @slots
  claim result == @keys[slot]

  @tree[@leaves() + slot].key
}

pub fn Tournament.set(edit self, slot: Size, key: Int) {
  require slot < @slots, key >= 0
  claim @keys == (old @keys).with_item_at(slot, key)

  var at = @leaves() + slot, winner = Entry { key, slot }
  @keys = proof_only(@keys.with_item_at(slot, key))
  @tree[at] = winner
  while at > 1 {
    invariant 1 <= at < @tree.size, @tree[at] == winner
    invariant every entry in @tree { entry.key >= 0 }
    invariant every leaf in 0..@tree.size / 2 {
      @tree[@tree.size / 2 + leaf] == Entry { key: @keys.get(leaf) else vacant, slot: leaf }
    }

    invariant every parent in 1..@tree.size / 2 { parent == at / 2 or has_winner(@tree, parent) }

    prove at ^ 1 == if at % 2 == 0 { at + 1 } else { at - 1 }

    // The winner is carried up, so that no level has to wait for the store below it.
    rival = @tree[at ^ 1]
    rival_is_left = at & 1
    rival_wins = rival.key - rival_is_left < winner.key  // The left one wins a tie.
    winner = Entry {
      key: min(rival.key, winner.key),
      slot: if rival_wins { rival.slot } else { winner.slot },
    }

    at >>= 1
    @tree[at] = winner
  }
}

// Adds a slot after the others.
pub fn Tournament.push(edit self, key: Int) {
  require key >= 0
  claim @keys == old @keys + [key]

  if @slots == @leaves() {
    var larger = Tournament.new(2 * @slots)
    for slot in 0..@slots {
      invariant larger.slots == 2 * @slots
      invariant every at, copied in larger.keys {
        copied == if at < slot { @keys[at] } else { vacant }
      }

      larger.set(slot, @key(slot))
    }

    @tree = larger.tree
  }

  @keys = proof_only(@keys + [vacant])
  @slots += 1
  @set(@slots - 1, key)
}

fn Tournament.leaves(self) -> Size { @tree.size / 2 }

proof fn is_a_leaf(tournament: Tournament, at: Int) {
  tree = tournament.tree

  require 1 <= at < tree.size
  decreases tree.size - at

  claim tree[at].slot < tree.size / 2, tree[at] == tree[tree.size / 2 + tree[at].slot]

  if at < tree.size / 2 {
    prove has_winner(tree, at)
    is_a_leaf(tournament, 2 * at)
    is_a_leaf(tournament, 2 * at + 1)
  }
}

proof fn loses_to_the_root(tournament: Tournament, at: Int) {
  require 1 <= at < tournament.tree.size
  claim tournament.tree[1].key <= tournament.tree[at].key

  if at > 1 {
    prove has_winner(tournament.tree, at / 2)
    loses_to_the_root(tournament, at / 2)
  }
}

proof fn left_edge_wins_ties(tournament: Tournament, at: Int) {
  tree = tournament.tree

  require at < tree.size, at >= 1, is_power_of_two(at)

  claim if tree[at].key == tree[1].key { tree[at] == tree[1] }

  if at > 1 {
    prove has_winner(tree, at / 2)
    loses_to_the_root(tournament, at + 1)
    left_edge_wins_ties(tournament, at / 2)
  }
}
