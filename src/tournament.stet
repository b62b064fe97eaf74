// Finds the smallest of a set of keys that keep changing. Unlike a heap's, each key stays in its
// own slot, so any of them can be changed in log time, with no search and no allocation.

// The key of a slot that has nothing to wait for.
pub const vacant = Int.max_value()

pub data Entry { key: Int, slot: Size }

// A complete binary tree. The root is at 1, the children of i are at 2i and 2i + 1, and the slots
// are the second half. Each parent is a copy of its smaller child.
pub type Tournament { tree: List<Entry>, pub readonly slots: Size }

pub fn Tournament.new(slots: Size) -> Tournament {
  var leaves = 1
  while leaves < slots { leaves *= 2 }

  var tree = List.filled(2 * leaves, Entry { key: vacant, slot: 0 })
  for slot in 0..leaves { tree[leaves + slot].slot = slot }
  for parent in reverse 1..leaves { tree[parent] = tree[2 * parent] }
  Tournament { tree, slots }
}

// Returns the smallest key. The lowest slot wins a tie.
pub fn Tournament.first(self) -> Entry { @tree[1] }

pub fn Tournament.key(self, slot: Size) -> Int { @tree[@leaves() + slot].key }

pub fn Tournament.set(edit self, slot: Size, key: Int) {
  var at = @leaves() + slot, winner = Entry { key, slot }
  @tree[at] = winner
  while at > 1 {
    // The winner is carried up, so that no level has to wait for the store below it.
    rival = @tree[at ^ 1]
    rival_is_left = at & 1
    rival_wins = rival.key - rival_is_left < winner.key  // The left one wins a tie.
    winner = Entry {
      key: min(rival.key, winner.key),
      slot: if rival_wins { rival.slot } else { winner.slot },
    }

    at >>= 1
    @tree[at] = winner
  }
}

// Adds a slot after the others.
pub fn Tournament.push(edit self, key: Int) {
  if @slots == @leaves() {
    var larger = Tournament.new(2 * @slots)
    for slot in 0..@slots { larger.set(slot, @key(slot)) }
    @tree = larger.tree
  }

  @set(@slots, key)
  @slots += 1
}

fn Tournament.leaves(self) -> Size { @tree.size / 2 }
