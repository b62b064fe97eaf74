// How the homes and the shared cores keep in step with what each mix was promised.

part of hosts

spec fn promise_to(mix: Int, promises: [Promise]) -> Promise {
  promises.get(mix) else Promise { here: none, next: none, phase: :settled }
}

pub spec fn Promise.kept(self) -> Promise { Promise { here: @next, next: none, phase: :moved } }

spec fn PromisedGraph.is_met_by(self, terms: Terms, mix: Int) -> Bool {
  terms.id == mix
    and terms.graph == @graph
    and terms.period == @period
    and terms.cores == @placement.cores()
    and if @added_at is some(time) {
      terms.began_at == time and terms.before == Stats { delivered: 0, missed: 0, slowest: 0 }
    }
}

// Whether a change's graph is met by terms under which its buffers keep arriving.
spec fn PromisedGraph.is_open_in(self, terms: Terms, mix: Int) -> Bool {
  @added_at is none and @is_met_by(terms, mix) and terms.closed_at == max_ticks
}

spec fn is_home_of(promised: PromisedGraph?, mix: Int, home: Home) -> Bool {
  played = promised else return home is :gone(_)
  match home {
    :heavy(boxed) =>
      played.placement is :dedicated(_) and played.is_met_by(boxed[0].mix().ledger.terms, mix)
    :light(core) => played.placement == :shared(core)
    :gone(_) => false
  }
}

spec fn Promise.is_housed(self, mix: Int, home: Home, other: Home?) -> Bool {
  is_home_of(@here, mix, home)
    and (if home is :gone(record) { record.ledger.is_honored_by(record.stats, max_ticks) })
    and (other is none) == (@phase is :settled)
    and if @phase is :moving {
      @here is not none
        and @next?.added_at is none
        and other is some(next)
        and is_home_of(@next, mix, next)
        and if next is :heavy(boxed) { boxed[0].mix().is_new() }
    } else {
      @next is none and if home is :heavy(boxed) { boxed[0].mix().closed_at == max_ticks }
    }
}

spec fn promised_on(core: Size, promised: PromisedGraph?) -> PromisedGraph? {
  if promised is some(played) and played.placement == :shared(core) { promised } else { none }
}

spec fn Promise.allows(self, seating: Seating, mix: Int, core: Size, other: Home?) -> Bool {
  next = promised_on(core, @next)
  is_next_waiting = match next {
    some(promised) => seating.next is some(terms) and promised.is_open_in(terms, mix)
    none => seating.next is none
  }

  here = promised_on(core, @here) else {
    has_just_left = @phase is :moved and other is some(:light(last)) and last == core
    return is_next_waiting and if seating.seat is some(left) { left.is_retired and has_just_left }
  }

  seat = seating.seat else return false
  if is_next_waiting and not seat.is_retired and here.is_met_by(seat.terms, mix) {
    return @phase is :moving or seat.terms.closed_at == max_ticks
  }

  // The core does its part of a handover first.
  @phase is :moving and seating.next is none and match next {
    some(promised) => not seat.is_retired and promised.is_open_in(seat.terms, mix)
    none => seat.is_retired and here.is_met_by(seat.terms, mix)
  }
}

spec fn Hosts.is_ready_to_move(self, id: MixId, time: Ticks) -> Bool {
  match @homes.get(id) {
    some(:heavy(boxed)) => boxed[0].mix().has_ended_by(time)
    some(:light(core)) => {
      seating = @light.seating(core, id)
      if @is_staying(id) { seating.next is none } else { seating.seat?.is_retired == true }
    }
    else => false
  }
}

proof fn seatings_keep_within(hosts: Hosts, rooms: Rooms, core: Size) {
  require every mix, promise in hosts.promises { promise.is_backed_by(rooms, mix) }
  claim every mix: Int {
    hosts.light.seating(core, mix).keeps_within(rooms.stakes_in(core))
  }
}

// Whether any shared core that a mix plays on has yet to retire it.
pub spec fn Hosts.is_still_seated(self, id: MixId) -> Bool {
  if @homes.get(id) is some(:light(core)) { @light.seating(core, id).seat?.is_retired == false }
}
