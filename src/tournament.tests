type SmallKey = Int where 0 <= it <= 5  // With so few, ties are common.
type Step = push(SmallKey?) | set(u8, SmallKey?) | insert(u8, SmallKey) | pop | rebuild

test "each search finds the same smallest key as in a plain list" (
  slots: SmallKey,
  steps: List<Step>,
) {
  var tournament = Tournament.new(slots), keys = List.filled(slots, no_key)
  for step in steps {
    match step {
      :push(key) => {
        tournament.push(key else no_key)
        keys.push(key else no_key)
      }
      :insert(pick, key) => {
        slot = Int(pick) % (keys.size + 1)
        tournament.insert(slot, key)
        keys.insert(slot, key)
      }
      :pop => if keys.pop() is not none { tournament.pop() }
      :rebuild => tournament = Tournament.of(keys)
      :set(pick, key) => if not keys.is_empty() {
        slot = Int(pick) % keys.size
        tournament.set(slot, key else no_key)
        keys[slot] = key else no_key
      }
    }

    smallest = keys.min() else no_key
    expect tournament.first() == Entry { key: smallest, slot: keys.find(smallest) else 0 }
    if smallest < no_key {
      expect tournament.last_of_smallest() == keys.find_last_where(key => key == smallest)
    }

    for start in 0..keys.size {
      Entry { key, slot } = tournament.first_from(start)
      expect keys[start..].min() == key and keys[start..].find(key) == slot - start
    }
  }
}
