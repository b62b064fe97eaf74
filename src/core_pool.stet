// Which cores are free. A core can be held several times, and is free once each hold is released.
import ./core_set { CoreSet }
import ./tournament { Tournament, no_key }

// This stands in place of a count of holds, for a core that has been given back.
const gap = no_key

pub type CorePool {
  pub readonly cores: CoreSet,
  holds: Tournament,  // Indexed by core. The cores past the last slot are all free.
  held: Size,
}
  claim @holds.slots <= @cores.end, @held == @holds.keys.count(key => 0 < key < gap)
  claim every core in 0..@cores.end { @cores.has(core) == (@holds.keys.get(core) != gap) }

pub spec fn CorePool.holds_on(self, core: Int) -> Int {
  claim result >= 0, result == 0 or @cores.has(core)

  if @holds.keys.get(core) is some(key) and key < gap { key } else { 0 }
}

pub spec fn CorePool.is_free(self, core: Int) -> Bool { @cores.has(core) and @holds_on(core) == 0 }

spec fn CorePool.count_free_below(self, end: Int) -> Int {
  range_list(0, end).count(core => @is_free(core))
}

pub fn CorePool.new(cores: Size) -> CorePool {
  claim result.cores == CoreSet.new(cores), every core: Int { result.holds_on(core) == 0 }

  CorePool { cores: CoreSet.new(cores), holds: Tournament.new(0), held: 0 }
}

pub fn CorePool.count_free(self) -> Size {
  claim result == range_list(0, @cores.end).count(core => @is_free(core))

  proof free_and_held_add_up(self, @cores.end)
  @cores.count() - @held
}

pub fn CorePool.has(self, core: Int) -> Bool {
  claim result == @cores.has(core)

  0 <= core < @cores.end and (core >= @holds.slots or @holds.key(core) < gap)
}

pub fn CorePool.is_held(self, core: Size) -> Bool {
  claim result == (@holds_on(core) > 0)

  core < @holds.slots and 0 < @holds.key(core) < gap
}

internal fn CorePool.lowest_free(self, count: Size) -> List<Size> {
  proved require count <= @count_free()
  claim result.size == count, result.all_distinct(core => core)
  claim every core in result { @is_free(core) }

  var found = List<Size>(), start: Size = 0
  for done in 0..count {
    invariant found.size == done, done == @count_free_below(start), start <= @cores.end
    invariant found.all_distinct(each => each),
      every each in found { each < start and @is_free(each) }

    core = @next_free(start)
    proof none_are_free(self, start, core)
    found.push(core)
    start = core + 1
  }

  found
}

// Returns the end if no core from `start` on is free. A scan would be slow even with few cores,
// since mixes that are long gone may have left any number of gaps between them.
fn CorePool.next_free(self, start: Size) -> Size {
  proved require start <= @cores.end
  claim start <= result, result == @cores.end or @is_free(result)
  claim every core in start..result { not @is_free(core) }

  if start >= @holds.slots or @holds.key(start) == 0 { return start }
  least_held = @holds.first_from(start)
  if least_held.key == 0 { least_held.slot } else { @holds.slots }
}

internal fn CorePool.hold(edit self, cores: [Size]) {
  proved require every core in cores { @cores.has(core) }
  claim @cores == old @cores
  claim every core: Int {
    @holds_on(core) == (old self).holds_on(core) + cores.count(each => each == core)
  }

  for at, core in cores {
    while @holds.slots <= core {
      invariant every other: Int {
        @holds_on(other) == (old self).holds_on(other) + cores[..at].count(each => each == other)
      }

      decreases core + 1 - @holds.slots

      @holds.push(0)
    }

    holds = @holds.key(core) + 1
    if holds == gap { panic("each hold is in memory") }
    @set(core, holds)
  }
}

internal fn CorePool.release(edit self, cores: [Size]) {
  proved require cores.all_distinct(core => core), every core in cores { @holds_on(core) > 0 }
  claim @cores == old @cores
  claim every core: Int {
    @holds_on(core) == (old self).holds_on(core) - cores.count(each => each == core)
  }

  for core in cores { @set(core, @holds.key(core) - 1) }
}

// Adds the lowest cores that it doesn't have.
internal fn CorePool.grow_to(edit self, count: Size) {
  proved require count >= @cores.count()
  claim @cores.count() == count, @has_grown_from(old self)

  while @cores.count() < count {
    invariant @cores.count() <= count, @has_grown_from(old self)
    decreases count - @cores.count()

    if @cores.fill_lowest_gap() is some(core) {
      @holds.set(core, 0)
    } else {
      @cores.move_end(count)
    }
  }
}

// Removes the highest free cores.
internal fn CorePool.shrink_to(edit self, count: Size) {
  proved require 0 <= @cores.count() - count <= @count_free()
  claim @cores.count() == count, @has_shrunk_from(old self)

  while @cores.count() > count {
    invariant @held <= count <= @cores.count(), @has_shrunk_from(old self)
    decreases @cores.count()

    if @holds.slots < @cores.end {
      @cores.move_end(max(@holds.slots, @cores.end - (@cores.count() - count)))
    } else {
      prove @count_free() > 0
      prove any core in 0..@cores.end { @is_free(core) }
      @remove(@holds.last_of_smallest())
    }
  }
}

// The last core leaves no gap, so that it costs nothing to add it again.
fn CorePool.remove(edit self, core: Size) {
  proved require @is_free(core), @holds.slots == @cores.end
  claim @cores.count() == (old @cores).count() - 1, @has_holds_of(old self)
  claim every other: Int {
    @cores.has(other) == ((old @cores).has(other) and other != core)
  }

  if core == @cores.end - 1 {
    @holds.pop()
    @cores.move_end(core)
  } else {
    @holds.set(core, gap)
    @cores.make_gap(core)
  }
}

// Whether it has lost no core, and lacks none below a new one.
pub spec fn CorePool.has_grown_from(self, before: CorePool) -> Bool {
  @has_holds_of(before) and every core: Int {
    if before.cores.has(core) {
      @cores.has(core)
    } else {
      not @cores.has(core) or every lower in 0..core { @cores.has(lower) }
    }
  }
}

// Whether it has gained no core, and each that it lost was free, and above all that still are.
pub spec fn CorePool.has_shrunk_from(self, before: CorePool) -> Bool {
  @has_holds_of(before) and every core: Int {
    @cores.has(core) == before.cores.has(core)
      or (before.is_free(core) and every other: Int { other < core or not @is_free(other) })
  }
}

spec fn CorePool.has_holds_of(self, before: CorePool) -> Bool {
  every core: Int { @holds_on(core) == before.holds_on(core) }
}

fn CorePool.set(edit self, core: Size, holds: Int) {
  proved require core < @holds.slots, @cores.has(core), 0 <= holds < gap
  claim @holds.keys == (old @holds.keys).with_item_at(core, holds)

  @held = @held + Int(holds > 0) - Int(@is_held(core))
  @holds.set(core, holds)
}

proof fn free_and_held_add_up(pool: CorePool, end: Int) {
  require 0 <= end <= pool.cores.end

  keys = pool.holds.keys
  claim pool.count_free_below(end) + keys[..min(end, keys.size)].count(key => 0 < key < gap)
    == pool.cores.count_below(end)

  if end > 0 { free_and_held_add_up(pool, end - 1) }
}

proof fn none_are_free(pool: CorePool, start: Int, end: Int) {
  require 0 <= start <= end, every core in start..end { not pool.is_free(core) }
  claim pool.count_free_below(end) == pool.count_free_below(start)

  if end > start { none_are_free(pool, start, end - 1) }
}

pub proof fn CorePool.holding_takes_no_more(self, after: CorePool, cores: [Size]) {
  require after.cores == @cores
  require every core: Int {
    after.holds_on(core) == @holds_on(core) + cores.count(each => each == core)
  }

  claim after.count_free() >= @count_free() - cores.size

  few_are_taken(self, after, cores, @cores.end)
}

proof fn few_are_taken(before: CorePool, after: CorePool, cores: [Size], end: Size) {
  require after.cores == before.cores
  require every core: Int {
    after.holds_on(core) == before.holds_on(core) + cores.count(each => each == core)
  }

  claim after.count_free_below(end)
    >= before.count_free_below(end) - cores.count(core => core < end)

  if end > 0 {
    few_are_taken(before, after, cores, end - 1)
    prove cores.count(core => core < end)
      == cores.count(core => core < end - 1) + cores.count(core => core == end - 1)
  }
}
