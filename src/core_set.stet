// The cores that a scheduler has. They're the numbers below `end`, apart from the gaps where a core
// was given back from below one that had to stay.

pub type CoreSet { pub readonly end: Size, gaps: Heap<Size> }
  claim is_heap(@gaps.items(), is_lower), every gap in @gaps.items() { gap < @end }
  claim every core: Int { @gaps.items().count(gap => gap == core) <= 1 }

fn is_lower(a: Size, b: Size) -> Bool { a < b }

pub spec fn CoreSet.has(self, core: Int) -> Bool {
  0 <= core < @end and @gaps.items().count(gap => gap == core) == 0
}

pub spec fn CoreSet.count_below(self, end: Int) -> Int {
  range_list(0, end).count(core => @has(core))
}

pub fn CoreSet.new(count: Size) -> CoreSet {
  claim result.count() == count, every core: Int { result.has(core) == (0 <= core < count) }

  CoreSet { end: count, gaps: Heap() }
}

pub fn CoreSet.count(self) -> Size {
  claim result == @count_below(@end)

  proof cores_and_gaps_add_up(self, @end)
  @end - @gaps.size
}

// Adds or removes cores above the highest gap.
internal fn CoreSet.move_end(edit self, end: Size) {
  proved require every core in end..@end { @has(core) }
  claim @end == end, @count() == (old self).count() + end - old @end
  claim every core: Int {
    @has(core) == (core < end and (core >= old @end or (old self).has(core)))
  }

  prove every gap in @gaps.items() { not @has(gap) and gap < end }
  @end = end
}

internal fn CoreSet.make_gap(edit self, gap: Size) {
  proved require @has(gap)
  claim @end == old @end, @count() == (old self).count() - 1
  claim every core: Int { @has(core) == ((old self).has(core) and core != gap) }

  @gaps.push(gap, is_lower)
}

// Returns the core that it added, or none if there's no gap.
pub fn CoreSet.fill_lowest_gap(edit self) -> Size? {
  claim @end == old @end, @count() == (old self).count() + Int(result is not none)
  claim if result is some(added) { not (old self).has(added) }
  claim every core: Int { @has(core) == ((old self).has(core) or result == core) }
  claim every core in 0..(result else @end) { @has(core) }

  @gaps.pop(is_lower)
}

proof fn cores_and_gaps_add_up(cores: CoreSet, end: Int) {
  require 0 <= end <= cores.end

  gaps = cores.gaps.items()
  claim cores.count_below(end) + gaps.count(gap => gap < end) == end

  if end > 0 {
    cores_and_gaps_add_up(cores, end - 1)
    prove gaps.count(gap => gap < end)
      == gaps.count(gap => gap < end - 1) + gaps.count(gap => gap == end - 1)
  }
}
