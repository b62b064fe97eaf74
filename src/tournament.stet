// Finds the smallest of a set of keys that keep changing. Unlike a heap's, each key stays in its
// own slot, so any of them can be changed in log time, with no search and no allocation.

// The key of a slot that has nothing to wait for.
pub const no_key = Int.max_value()

// Saying in its type that a key isn't negative saves `set` an overflow check at each level.
pub type NotNegative = Int where it >= 0

pub data Entry { key: NotNegative, slot: Size }

// A complete binary tree. The root is at 1, the children of i are at 2i and 2i + 1, and the slots
// are the second half. Each parent is a copy of its smaller child.
pub type Tournament {
  tree: List<Entry>,
  pub readonly slots: Size,
  pub readonly keys: ProofOnly<List<Int>>,
}
  claim @tree.size >= 2, @tree.size % 2 == 0, @keys.size == @slots, @slots <= @tree.size / 2
  claim is_power_of_two(@tree.size / 2)
  claim every key in @keys { key >= 0 }
  claim every slot in 0..@tree.size / 2 {
    @tree[@tree.size / 2 + slot] == Entry { key: @keys.get(slot) else no_key, slot }
  }
  claim every parent in 1..@tree.size / 2 { has_winner(@tree, parent) }

spec fn is_power_of_two(n: Int) -> Bool {
  n == 1 or (n > 1 and n % 2 == 0 and is_power_of_two(n / 2))
}

spec fn has_winner(tree: [Entry], parent: Int) -> Bool {
  if not 0 <= 2 * parent < tree.size - 1 { return false }
  (left, right) = (tree[2 * parent], tree[2 * parent + 1])
  tree[parent] == if left.key <= right.key { left } else { right }
}

pub fn Tournament.new(slots: Size) -> Tournament {
  claim result.slots == slots, every key in result.keys { key == no_key }

  var leaves = 1
  while leaves < slots { leaves *= 2 }

  var tree = List.filled(2 * leaves, Entry { key: no_key, slot: 0 })
  for slot in 0..leaves { tree[leaves + slot].slot = slot }
  for parent in reverse 1..leaves {
    invariant every entry in tree { entry.key == no_key }
    invariant every below in parent..leaves { has_winner(tree, below) }

    tree[parent] = tree[2 * parent]
  }

  Tournament { tree, slots, keys: proof_only(range_list(0, slots).map(_ => no_key)) }
}

internal fn Tournament.of(keys: [Int]) -> Tournament {
  proved require every key in keys { key >= 0 }
  claim result.keys == keys

  var tournament = Tournament.new(keys.size)
  for slot, key in keys {
    invariant tournament.slots == keys.size, every at in 0..slot { tournament.keys[at] == keys[at] }

    tournament.set(slot, key)
  }

  tournament
}

// Returns the smallest key. The lowest slot wins a tie.
pub fn Tournament.first(self) -> Entry {
  claim every key in @keys { result.key <= key }
  claim if @slots > 0 {
    result.slot < @slots and @keys[result.slot] == result.key
  } else {
    result.key == no_key
  }

  claim every slot in 0..min(result.slot, @slots) { result.key < @keys[slot] }

  proof is_a_leaf(self, 1)
  prove every slot in 0..@slots { @tree[1].beats(Entry { key: @keys[slot], slot }) } by {
    loses_to_the_root(self, @leaves(), @leaves() + slot)
  }

  @tree[1]
}

// Returns the smallest key in this slot or a later one. The lowest slot wins a tie.
internal fn Tournament.first_from(self, start: Size) -> Entry {
  proved require start < @slots
  claim start <= result.slot < @slots, @keys[result.slot] == result.key
  claim every slot in start..@slots { result.beats(Entry { key: @keys[slot], slot }) }

  var at = @leaves() + start, winner = @tree[at]
  spec var row: Int = @leaves()
  while at > 1 {
    invariant is_power_of_two(row), 1 <= row <= at < 2 * row <= @tree.size

    // The winner is the best so far. The slots that it hasn't met are under the rest of this row.
    invariant start <= winner.slot < @slots, @keys[winner.slot] == winner.key
    invariant every later in at + 1..2 * row { winner.slot < @tree[later].slot }
    invariant every slot in start..@slots {
      entry = @tree[@leaves() + slot]
      winner.beats(entry) or any later in at + 1..2 * row { @tree[later].beats(entry) }
    }

    prove every left in row..2 * row {
      every right in left + 1..2 * row { @tree[left].slot < @tree[right].slot }
    } by {
      // This is why the winner keeps a tie.
      slots_rise_along_a_row(self, row, left, right)
    }

    prove every later in row..2 * row { @tree[later / 2].beats(@tree[later]) }
    proof if at % 2 == 0 { is_a_leaf(self, at + 1) }
    if at % 2 == 0 and @tree[at + 1].key < winner.key { winner = @tree[at + 1] }
    at /= 2
    spec row /= 2
  }

  winner
}

// Returns the highest slot that has the smallest key.
internal fn Tournament.last_of_smallest(self) -> Size {
  proved require any key in @keys { key < no_key }
  claim result < @slots, every key in @keys { @keys[result] <= key }
  claim every slot in result + 1..@slots { @keys[result] < @keys[slot] }

  var at = 1
  spec var row = 1
  spec smallest = @first().key
  while at < @leaves() {
    invariant is_power_of_two(row), 1 <= row <= at < 2 * row <= @tree.size
    invariant row == @leaves() or 2 * row <= @leaves()
    invariant @tree[at].key == smallest
    invariant every later in at + 1..2 * row { smallest < @tree[later].key }

    proof if 2 * row < @leaves() { next_power_is_double(2 * row, @leaves()) }
    at = 2 * at + Int(@tree[2 * at + 1].key == @tree[at].key)
    spec row *= 2
  }

  at - @leaves()
}

internal fn Tournament.key(self, slot: Size) -> Int {
  proved require slot < @slots
  claim result == @keys[slot]

  @tree[@leaves() + slot].key
}

internal fn Tournament.set(edit self, slot: Size, key: Int) {
  proved require slot < @slots, key >= 0
  claim @keys == (old @keys).with_item_at(slot, key)

  var at = @leaves() + slot, winner = Entry { key, slot }
  @keys = proof_only(@keys.with_item_at(slot, key))
  @tree[at] = winner
  while at > 1 {
    invariant 1 <= at < @tree.size, @tree[at] == winner

    invariant every parent in 1..@tree.size / 2 { parent == at / 2 or has_winner(@tree, parent) }

    // The winner is carried up, so that no level has to wait for the store below it.
    rival = @tree[at ^ 1]
    rival_is_left = at & 1
    rival_wins = rival.key - rival_is_left < winner.key  // The left one wins a tie.
    winner = Entry {
      key: min(rival.key, winner.key),
      slot: if rival_wins { rival.slot } else { winner.slot },
    }

    at >>= 1
    @tree[at] = winner
  }
}

// This is `set` for a key that has often stayed the same. Returns true if it hasn't.
internal inline fn Tournament.update(edit self, slot: Size, key: Int) -> ignorable Bool {
  proved require slot < @slots, key >= 0
  claim @keys == (old @keys).with_item_at(slot, key), result == (key != (old @keys)[slot])

  has_changed = key != @key(slot)
  if has_changed { @set(slot, key) }
  has_changed
}

// Adds a slot after the others.
pub fn Tournament.push(edit self, key: Int) {
  require key >= 0
  claim @keys == old @keys + [key]

  if @slots == @leaves() {
    var larger = Tournament.new(2 * @slots)
    for slot in 0..@slots {
      invariant every at, copied in larger.keys {
        copied == if at < slot { @keys[at] } else { no_key }
      }

      larger.set(slot, @key(slot))
    }

    @tree = larger.tree
  }

  @keys = proof_only(@keys + [no_key])
  @slots += 1
  @set(@slots - 1, key)
}

// Removes the last slot.
internal fn Tournament.pop(edit self) {
  proved require @slots > 0
  claim @slots == old @slots - 1, @keys == (old @keys)[..@slots]

  @set(@slots - 1, no_key)
  @slots -= 1
  @keys = proof_only(@keys[..@slots])
}

// Adds a slot here, and moves the later keys up by one.
internal fn Tournament.insert(edit self, slot: Size, key: Int) {
  proved require slot <= @slots, key >= 0
  claim @keys.size == old @keys.size + 1
  claim every at, moved in @keys {
    moved == if at == slot { key } else { (old @keys)[at - Int(at > slot)] }
  }

  @push(no_key)
  for from in reverse slot..@slots - 1 { @set(from + 1, @key(from)) }

  @set(slot, key)
}

fn Tournament.leaves(self) -> Size { @tree.size / 2 }

proof fn is_a_leaf(tournament: Tournament, at: Int) {
  tree = tournament.tree

  require 1 <= at < tree.size
  decreases tree.size - at

  claim tree[at].slot < tree.size / 2, tree[at] == tree[tree.size / 2 + tree[at].slot]

  if at < tree.size / 2 {
    is_a_leaf(tournament, 2 * at)
    is_a_leaf(tournament, 2 * at + 1)
  }
}

spec fn Entry.beats(self, other: Entry) -> Bool {
  @key < other.key or (@key == other.key and @slot <= other.slot)
}

// A row of the tree runs from a power of two up to the next.
proof fn loses_to_the_root(tournament: Tournament, row: Int, at: Int) {
  tree = tournament.tree

  require is_power_of_two(row), 1 <= row <= at < 2 * row <= tree.size

  claim tree[1].beats(tree[at])

  if at > 1 {
    slots_rise_along_a_row(tournament, row, at / 2 * 2, at / 2 * 2 + 1)
    loses_to_the_root(tournament, row / 2, at / 2)
  }
}

proof fn slots_rise_along_a_row(tournament: Tournament, row: Int, left: Int, right: Int) {
  tree = tournament.tree

  require is_power_of_two(row), 1 <= row <= left < right < 2 * row <= tree.size
  decreases tree.size - row

  claim tree[left].slot < tree[right].slot

  if row < tree.size / 2 {
    next_power_is_double(row, tree.size / 2)
    from_left = 2 * left + Int(tree[left] != tree[2 * left])
    from_right = 2 * right + Int(tree[right] != tree[2 * right])
    slots_rise_along_a_row(tournament, 2 * row, from_left, from_right)
  }
}

proof fn next_power_is_double(smaller: Int, larger: Int) {
  require is_power_of_two(smaller), is_power_of_two(larger), 1 <= smaller < larger
  claim 2 * smaller <= larger

  if smaller > 1 { next_power_is_double(smaller / 2, larger / 2) }
}
