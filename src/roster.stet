// A set of small numbers that can be listed in time proportional to its size. Once it has room for
// a number, adding or removing that doesn't allocate.

// The first `size` of `numbers` are the members, in the order that they were added until one is
// removed.
pub type Roster { numbers: List<Size>, positions: List<Size>, size: Size }
  claim @size <= @numbers.size, @positions.size == @numbers.size
  claim every at, number in @numbers { @positions.get(number) == at }
  claim every number, at in @positions { @numbers.get(at) == number }

pub fn Roster.new() -> Roster {
  claim result.room() == 0

  Roster { numbers: [], positions: [], size: 0 }
}

pub spec fn Roster.room(self) -> Int { @positions.size }

pub spec fn Roster.has(self, number: Int) -> Bool {
  @positions.get(number) is some(at) and at < @size
}

pub fn Roster.members(self) -> [Size] {
  claim every number in result { @has(number) }
  claim every number in 0..@room() { not @has(number) or result.has(number) }

  @numbers[..@size]
}

pub fn Roster.make_room_for(edit self, number: Size) {
  claim @room() == max((old self).room(), number + 1)
  claim every other: Int { @has(other) == (old self).has(other) }

  while @numbers.size <= number {
    @positions.push(@numbers.size)
    @numbers.push(@numbers.size)
  }
}

internal fn Roster.add(edit self, number: Size) {
  proved require number < @room()
  claim @room() == (old self).room()
  claim every other: Int { @has(other) == ((old self).has(other) or other == number) }

  if @positions[number] < @size { return }
  @move(number, @size)
  @size += 1
}

internal fn Roster.remove(edit self, number: Size) {
  proved require number < @room()
  claim @room() == (old self).room()
  claim every other: Int { @has(other) == ((old self).has(other) and other != number) }

  if @positions[number] >= @size { return }
  @move(number, @size - 1)
  @size -= 1
}

fn Roster.move(edit self, number: Size, to: Size) {
  proved require number < @room(), to < @room()

  (from, displaced) = (@positions[number], @numbers[to])
  @numbers.swap(from, to)
  @positions.swap(number, displaced)
}
