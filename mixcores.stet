// A federated real-time scheduler for audio graphs, on simulated cores.
//
// A mix with more work than one core can do in its period is heavy, and gets cores of its own. The
// others are light, and share cores by earliest deadline first.

pub module

import ./src/effect_graph
import ./src/mix as mixes
import ./src/placement
import ./src/plan
import ./src/refusal
import ./src/scheduler
import ./src/stats
import ./src/ticks

pub type Scheduler = scheduler.Scheduler

pub type Ticks = ticks.Ticks
pub type Cost = ticks.Cost
pub type Period = ticks.Period

pub type Graph = effect_graph.Graph
pub type GraphError = effect_graph.GraphError
pub type Effect = effect_graph.Effect
pub type EffectId = effect_graph.EffectId

pub type MixId = plan.MixId
pub type Status = plan.Status
pub type Placement = placement.Placement

pub type Refusal = refusal.Refusal
pub type LongChain = refusal.LongChain
pub type Shortage = refusal.Shortage
pub type Shortfall = refusal.Shortfall
pub type Cutback = refusal.Cutback

pub type Job = mixes.Job
pub type Event = mixes.Event
pub type Step = mixes.Step
pub type Stats = stats.Stats
