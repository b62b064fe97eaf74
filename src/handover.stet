// How a mix gets from one graph to the next, or leaves. A handover comes while mixes play, so it
// can't allocate or free. That's why it has a step before it and a step after.
//
// 1. `Scheduler.change` or `leave` has the plan hold the mix's next place, if any. `close` stops
//    the old graph's buffers, and `prepare` builds the new graph. The agenda gets the end of the
//    period.
//
// 2. `Scheduler.run_until` takes the agenda in order of time and then of id, and calls
//    `try_handover`, which plays the old graph up to that time.
//    - If a buffer is left, the handover is put off to a later end of a period.
//    - Otherwise a shared core retires the graph (`retire_if_done`, in seats.stet). If the next one
//      is for the same core, `change_in_place` gives it the slot. If not, the mix `quit`s.
//    - `move_home` then starts any next graph that plays elsewhere, and `Plan.record_move` frees
//      the old cores.
//
//    A shared core makes a tick's handovers before it begins that tick. But a late mix's last
//    effects may take no time, so `play_out` has to begin the tick for it. The core's changes in
//    place are then made by `begin_periods`, and those mixes' own turns find them done.
//
// 3. The next `add`, `change` or `leave` calls `settle`, which frees the old graph's memory.

part of hosts

// How a try at a handover ended. One that's put off has the next time to try.
pub type Outcome = made | put_off(Time)

// Lets no more of a mix's buffers arrive, and drops any graph that was to follow. Unless another is
// prepared, the mix will be gone at its handover.
internal fn Hosts.close(edit self, id: MixId, now: Ticks) {
  proved require @have_reached(now), @is_playing(id), @promises[id].phase is not :moved
  spec promise = Promise { ..(old @promises)[id], next: none, phase: :moving }
  claim @promises == (old @promises).with_item_at(id, promise), @have_reached(now)
  claim @is_still_seated(id)

  if @homes[id] is :light(core) and @has_retired(core, id) {
    panic("run_until makes every handover that's due")
  }

  record = record_of(@mix(id), now)
  if @other_homes.put(id, :gone(record)) is some(:light(core)) { @light.clear_away(core, id) }
  match edit @homes[id] {
    :heavy(boxed) => boxed[0].close(now)
    :light(core) => @light.close(core, id, now)
    :gone(_) => never
  }

  @promises = proof_only(@promises.with_item_at(id, promise))
}

// Readies the graph that a closed mix will play after its handover.
internal fn Hosts.prepare(
  edit self,
  id: MixId,
  graph: Graph,
  period: Period,
  placement: Placement,
  now: Ticks,
  rooms: ProofOnly<Rooms>,
) {
  spec promised = PromisedGraph { graph, period, placement, added_at: none }
  proved require @have_reached(now), @can_take(id, promised, rooms), @is_still_seated(id)
  proved require @promises.get(id) is some(Promise { next: none, phase: :moving, .. })
  spec promise = Promise { ..(old @promises)[id], next: promised }
  claim @promises == (old @promises).with_item_at(id, promise), @have_reached(now)

  mix = Mix.new(id, graph, period, proof_only(placement.cores()), now)
  if placement is :shared(core) {
    proof seatings_keep_within(self, rooms, core)
    @light.prepare(core, mix, graph, proof_only(rooms.stakes_in(core)))
    @other_homes[id] = :light(core)
  } else {
    @other_homes[id] = :heavy([DedicatedCores.new(mix, graph, placement.cores())])
  }

  @promises = proof_only(@promises.with_item_at(id, promise))
}

// Plays a closed mix up to the end of one of its periods, and makes its handover then if it has
// delivered everything.
internal fn Hosts.try_handover(
  edit self,
  id: MixId,
  time: Ticks,
  play: fn(Job) -> Ticks,
  observe: fn(Event),
) -> Outcome {
  proved require @are_not_past(time), @promises.get(id)?.phase == :moving
  claim @are_not_past(time)
  claim match result {
    :put_off(later) => later > time and @promises == old @promises
    :made => @promises == (old @promises).with_item_at(id, (old @promises)[id].kept())
  }

  match edit home_at(edit @homes, id) {
    :heavy(boxed) => boxed[0].run_until(time, play, observe)
    :light(core) => @light.try_to_retire(core, id, time, play, observe)
    :gone(_) => {}
  }

  if not @has_played_out(id, time) { return :put_off(@next_chance(id, time)) }

  // The allowance that it gets on another core depends on what has happened there so far.
  if @other_homes.get(id) is some(:light(core)) and not @is_staying(id) {
    @light.catch_up(core, time, play, observe)
  }

  @move_home(id, time)
  :made
}

// Whether a closed mix has finished with its graph by this time.
fn Hosts.has_played_out(self, id: MixId, time: Ticks) -> Bool {
  proved require @promises.get(id)?.phase == :moving
  claim if result { @is_ready_to_move(id, time) }

  match @homes[id] {
    :heavy(boxed) => boxed[0].mix().has_ended_by(time)
    :light(core) => @has_retired(core, id)
    :gone(_) => never
  }
}

// Returns the next end of a period by which it could have.
fn Hosts.next_chance(self, id: MixId, time: Ticks) -> Time {
  proved require @promises.get(id)?.phase == :moving
  claim result > time

  if @homes[id] is :heavy(boxed) { return boxed[0].next_chance(time) }
  @mix(id).period_end_after(time)
}

// Has the next home carry on from the old graph, and become the mix's own.
fn Hosts.move_home(edit self, id: MixId, now: Ticks) {
  proved require @are_not_past(now), @promises.get(id)?.phase == :moving, @is_ready_to_move(id, now)
  claim @promises == (old @promises).with_item_at(id, (old @promises)[id].kept()),
    @are_not_past(now)

  (previous, is_staying) = (@mix(id), @is_staying(id))
  edit next = @other_homes[id]
  match edit next {
    :heavy(boxed) => {
      boxed[0].carry_on(previous, now)
      if @homes[id] is :heavy(last) { boxed[0].keep_order_if_unchanged(last[0]) }
    }
    :light(core) => if not is_staying { @light.move_in(core, previous, now) }
    :gone(record) => record = record_of(previous, now)
  }

  if next is :heavy(_) { @heavy.add(id) } else { @heavy.remove(id) }
  swap(edit @homes[id], edit next)
  @promises = proof_only(@promises.with_item_at(id, @promises[id].kept()))
}

// Frees the graph that a mix played before its handover.
internal fn Hosts.settle(edit self, id: MixId) {
  proved require @promises.get(id)?.phase == :moved
  spec promise = Promise { ..(old @promises)[id], phase: :settled }
  claim @promises == (old @promises).with_item_at(id, promise)
  claim every time: Int { @have_reached(time) or not (old self).have_reached(time) }

  if @other_homes.swap_remove(id) is some(:light(core)) { @light.clear_away(core, id) }
  @promises = proof_only(@promises.with_item_at(id, promise))
}

// Whether a mix is on the same shared core on both sides of its handover.
fn Hosts.is_staying(self, id: MixId) -> Bool {
  @homes.get(id) is some(:light(core))
    and @other_homes.get(id) is some(:light(other))
    and other == core
}

// Whether a shared core has retired the graph that a mix was playing.
fn Hosts.has_retired(self, core: Size, id: MixId) -> Bool {
  proved require @light.seating(core, id).seat is not none

  if @is_staying(id) { not @light.has_next(core, id) } else { @light.tenant(core, id).is_retired() }
}

fn record_of(mix: Mix, now: Ticks) -> Record {
  Record { stats: mix.stats(now), ledger: mix.ledger }
}
