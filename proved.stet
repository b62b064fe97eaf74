// Has `stet prove` show that no guard in the package can fail, and that every loop ends.
//
// These lines can't go in other modules. An importer's release would then reject the guards of
// inline functions that need claims, and would have to prove the whole package again.

must only panic explicitly
must terminate

import ./mixcores { Scheduler, Ticks }

// The `must` lines only reach code that takes closures if it's given some. This stands for any
// caller, since its effects may take any times.
pub fn run_until(edit scheduler: Scheduler, end: Ticks, edit durations: List<Ticks>) {
  require end >= scheduler.now
  claim never panics
  claim terminates

  scheduler.run_until(end, job => durations.pop() else job.declared_cost, _ => {})
}
