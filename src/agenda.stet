// The handovers that are waiting, each with the next time that it could be made, and those that
// have been made and not yet cleared away. Only `add` allocates.
import ./plan { MixId }
import ./ticks { Time, max_ticks }

pub data Handover { time: Time, mix: MixId }

// The first `count` of `made` are a stack. The rest is room for those that are waiting.
pub type Agenda { waiting: Heap<Handover>, made: List<MixId>, count: Size }
  claim is_heap(@waiting.items(), is_before), @count + @waiting.size == @made.size

fn is_before(a: Handover, b: Handover) -> Bool {
  a.time < b.time or (a.time == b.time and a.mix < b.mix)
}

pub spec fn Agenda.count_waiting(self, mix: Int) -> Int {
  @waiting.items().count(handover => handover.mix == mix)
}

pub spec fn Agenda.count_made(self, mix: Int) -> Int { @made[..@count].count(made => made == mix) }

pub spec fn Agenda.count_all_made(self) -> Int { @count }

pub spec fn Agenda.has_none_before(self, time: Int) -> Bool {
  every handover in @waiting.items() { handover.time >= time }
}

// This falls whenever one is made or put off.
pub spec fn Agenda.time_left(self) -> Int {
  claim result >= 0

  @waiting.items().sum(handover => max(max_ticks + 1 - handover.time, 0))
}

pub fn Agenda.new() -> Agenda {
  claim every mix: Int {
    result.count_waiting(mix) == 0 and result.count_made(mix) == 0
  }

  Agenda { waiting: Heap(), made: [], count: 0 }
}

pub fn Agenda.add(edit self, added: Handover) {
  claim every mix: Int {
    @count_waiting(mix) == (old self).count_waiting(mix) + Int(mix == added.mix)
      and @count_made(mix) == (old self).count_made(mix)
  }

  claim every time: Int {
    @has_none_before(time) or time > added.time or not (old self).has_none_before(time)
  }

  @waiting.push(added, is_before)
  @made.push(added.mix)
}

pub fn Agenda.first(self) -> Handover? {
  claim if result is some(first) { @is_led_by(first) and @count_waiting(first.mix) > 0 }
  claim every time: Int {
    @has_none_before(time) == (if result is some(first) { time <= first.time } else { true })
  }

  @waiting.peek()
}

pub spec fn Agenda.is_led_by(self, first: Handover) -> Bool { @waiting.items().first() == first }

internal fn Agenda.put_off(edit self, first: Handover, time: Time) {
  proved require @is_led_by(first), @has_none_before(first.time), first.time < time
  claim @has_none_before(first.time),
    first.time > max_ticks or @time_left() < (old self).time_left()
  claim every mix: Int {
    @count_waiting(mix) == (old self).count_waiting(mix)
      and @count_made(mix) == (old self).count_made(mix)
  }

  @waiting.replace_first(Handover { ..first, time }, is_before)
}

internal fn Agenda.mark_made(edit self, first: Handover) {
  proved require @is_led_by(first), @has_none_before(first.time)
  claim @has_none_before(first.time),
    first.time > max_ticks or @time_left() < (old self).time_left()
  claim every mix: Int {
    @count_waiting(mix) == (old self).count_waiting(mix) - Int(mix == first.mix)
      and @count_made(mix) == (old self).count_made(mix) + Int(mix == first.mix)
  }

  @waiting.pop(is_before)
  @made[@count] = first.mix
  @count += 1
}

pub fn Agenda.pop_made(edit self) -> MixId? {
  claim identical(@waiting, old @waiting), (result is none) == ((old self).count_all_made() == 0)
  claim @count_all_made() == (old self).count_all_made() - Int(result is not none)
  claim every mix: Int {
    @count_made(mix) == (old self).count_made(mix) - Int(result == mix)
  }

  if @count == 0 { return none }
  @count -= 1
  @made.swap_remove(@count)
}
