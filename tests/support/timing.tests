// How long effects really take in a random session.
import mixcores { Job, MixId }
import random

pub type Behavior =
  | exact
  | sometimes_early
  | odd_mixes_overrun
  | all_overrun
  | spells_of_overruns
  | some_have_faults

// Under these, at least the even mixes keep to their costs, and so have deadlines to check.
pub type TameBehavior = Behavior where it is :exact | :sometimes_early | :odd_mixes_overrun

// An effect that runs away takes all the time that it can get. One that stalls is briefly held up.
pub type Fault = runs_away | stalls

// The chance that a job takes its cost, the chance that any other takes no time, and how many times
// its cost an overrun may take.
pub data Odds { exact: F64, instant: F64?, overrun: Int }

pub const steady = Odds { exact: 0.7, instant: none, overrun: 8 }
pub const erratic = Odds { exact: 0.5, instant: 0.4, overrun: 6 }

// A fault that all of a mix's effects have, from this buffer on.
pub data FaultyMix { mix: MixId, first_buffer: Int, fault: Fault }

pub data Timing { seed: u32, behavior: Behavior, odds: Odds, faulty: List<FaultyMix> = [] }

// A job's duration doesn't depend on when it's asked for, so two schedulers can be given the same.
pub fn Timing.duration(self, job: Job) -> Int {
  var rng = random.stream(@seed, (job.mix * 1000 + job.buffer) * 1000 + job.effect)
  match @fault_of(job) {
    some(:runs_away) => return 500
    some(:stalls) => return rng.below(25)
    none => {}
  }

  cost = job.declared_cost
  match @behavior {
    :exact | :some_have_faults => cost
    :sometimes_early => @odds.draw(edit rng, cost, may_overrun: false)
    :odd_mixes_overrun => @odds.draw(edit rng, cost, may_overrun: job.mix % 2 == 1)
    :all_overrun => @odds.draw(edit rng, cost, may_overrun: true)
    :spells_of_overruns => if job.buffer % 30 == 29 { 24 * cost } else { cost }
  }
}

fn Timing.fault_of(self, job: Job) -> Fault? {
  given = @faulty.last_where(each => each.mix == job.mix and each.first_buffer <= job.buffer)
  if given is some(faulty) { return faulty.fault }
  if @behavior is not :some_have_faults { return none }

  // An effect keeps its fault from buffer to buffer, but a new graph may bring or cure one.
  var rng = random.stream(@seed, (job.mix * 1000 + job.declared_cost) * 1000 + job.effect)
  if rng.chance(0.5) { none } else if rng.chance(0.75) { :runs_away } else { :stalls }
}

fn Odds.draw(self, edit rng: random.Rng, cost: Int, may_overrun: Bool) -> Int {
  if rng.chance(@exact) { return cost }
  if @instant is some(chance) and rng.chance(chance) { return 0 }
  rng.between(0, if may_overrun { @overrun * cost } else { cost })
}
