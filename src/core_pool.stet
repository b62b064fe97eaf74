// Which cores are free. A core can be held several times, and is free once each hold is released.
import ./tournament { Tournament }

pub type CorePool {
  pub readonly cores: Size,
  holds: Tournament,  // The cores past its last slot have never been held.
  held: Size,
}
  claim @holds.slots <= @cores, @held == @holds.keys.count(key => key > 0)

pub spec fn CorePool.holds_on(self, core: Int) -> Int {
  claim result >= 0, result == 0 or 0 <= core < @cores

  @holds.keys.get(core) else 0
}

pub spec fn CorePool.is_free(self, core: Int) -> Bool {
  0 <= core < @cores and @holds_on(core) == 0
}

spec fn CorePool.count_free_below(self, end: Int) -> Int {
  range_list(0, end).count(core => @holds_on(core) == 0)
}

pub fn CorePool.new(cores: Size) -> CorePool {
  claim result.cores == cores, every core: Int { result.holds_on(core) == 0 }

  CorePool { cores, holds: Tournament.new(0), held: 0 }
}

pub fn CorePool.count_free(self) -> Size {
  claim result == range_list(0, @cores).count(core => @holds_on(core) == 0)

  proof free_and_held_add_up(self, @cores)
  @cores - @held
}

pub fn CorePool.is_held(self, core: Size) -> Bool {
  claim result == (@holds_on(core) > 0)

  core < @holds.slots and @holds.key(core) > 0
}

internal fn CorePool.lowest_free(self, count: Size) -> List<Size> {
  proved require count <= @count_free()
  claim result.size == count, result.all_distinct(core => core)
  claim every core in result { @is_free(core) }

  least_held = @holds.first()
  first = if least_held.key == 0 { least_held.slot } else { @holds.slots }
  var found = List<Size>()
  for core in first..@cores {
    invariant found.size == @count_free_below(core), found.size <= count
    invariant found.all_distinct(each => each),
      every each in found { each < core and @is_free(each) }

    if found.size == count { break }
    if not @is_held(core) { found.push(core) }
  }

  found
}

internal fn CorePool.hold(edit self, cores: [Size]) {
  proved require every core in cores { core < @cores }
  claim @cores == old @cores
  claim every core: Int {
    @holds_on(core) == (old self).holds_on(core) + cores.count(each => each == core)
  }

  for at, core in cores {
    while @holds.slots <= core {
      invariant every other: Int {
        @holds_on(other) == (old self).holds_on(other) + cores[..at].count(each => each == other)
      }

      decreases core + 1 - @holds.slots

      @holds.push(0)
    }

    @set(core, @holds.key(core).checked_add(1) else panic("each hold is in memory"))
  }
}

internal fn CorePool.release(edit self, cores: [Size]) {
  proved require cores.all_distinct(core => core), every core in cores { @holds_on(core) > 0 }
  claim @cores == old @cores
  claim every core: Int {
    @holds_on(core) == (old self).holds_on(core) - cores.count(each => each == core)
  }

  for at, core in cores {
    invariant every other: Int {
      @holds_on(other) == (old self).holds_on(other) - cores[..at].count(each => each == other)
    }

    @set(core, @holds.key(core) - 1)
  }
}

fn CorePool.set(edit self, core: Size, holds: Int) {
  proved require core < @holds.slots, holds >= 0
  claim @holds.keys == (old @holds.keys).with_item_at(core, holds)

  @held = @held + Int(holds > 0) - Int(@is_held(core))
  @holds.set(core, holds)
}

proof fn free_and_held_add_up(pool: CorePool, end: Int) {
  require end >= 0

  keys = pool.holds.keys
  claim pool.count_free_below(end) + keys[..min(end, keys.size)].count(key => key > 0) == end

  if end > 0 { free_and_held_add_up(pool, end - 1) }
}

pub proof fn CorePool.holding_takes_no_more(self, after: CorePool, cores: [Size]) {
  require after.cores == @cores
  require every core: Int {
    after.holds_on(core) == @holds_on(core) + cores.count(each => each == core)
  }

  claim after.count_free() >= @count_free() - cores.size

  few_are_taken(self, after, cores, @cores)
}

proof fn few_are_taken(before: CorePool, after: CorePool, cores: [Size], end: Size) {
  require every core: Int {
    after.holds_on(core) == before.holds_on(core) + cores.count(each => each == core)
  }

  claim after.count_free_below(end)
    >= before.count_free_below(end) - cores.count(core => core < end)

  if end > 0 {
    few_are_taken(before, after, cores, end - 1)
    prove cores.count(core => core < end)
      == cores.count(core => core < end - 1) + cores.count(core => core == end - 1)
  }
}
