// Why a short line's passes of min and max keep its keys sorted, and lose none that's due.

part of finish_line

// The key at a position, once `added` is among these sorted ones.
spec fn merged_key(keys: [u64], added: u64, at: Int) -> u64 {
  min(keys.get(at) else empty_key, max(keys.get(at - 1) else 0, added))
}

proof fn last_key_is_spare(keys: [u64], times: [Int], slot: Int) {
  require are_keys(keys, times), 0 <= slot < times.size <= keys.size, times[slot] == never_comes
  claim not is_due(keys[keys.size - 1])

  if is_due(keys[keys.size - 1]) {
    pigeonhole_in_range(keys, key => Int(key % max_short), 0, times.size)
  }
}

proof fn first_key_is_removed(keys: [u64], times: [Int]) {
  require are_keys(keys, times), keys.size > 0, is_due(keys[0])
  claim are_keys(keys[1..], times.with_item_at(Int(keys[0] % max_short), never_comes))
}

proof fn key_is_merged(keys: [u64], times: [Int], added: u64, merged: [u64]) {
  slot = Int(added % max_short)

  require are_keys(keys, times), times.get(slot) == never_comes
  require merged.size == keys.size + 1
    or (merged.size == keys.size and keys.size > 0 and not is_due(keys[keys.size - 1]))
  require every at, key in merged { key == merged_key(keys, added, at) }

  claim are_keys(merged, times.with_item_at(slot, min(Int(added / max_short), never_comes)))
}
