// A federated real-time scheduler for audio graphs, on simulated cores.

pub module

import ./src/effect_graph
import ./src/ticks

pub type Ticks = ticks.Ticks
pub type Cost = ticks.Cost
pub type Period = ticks.Period

pub type Graph = effect_graph.Graph
pub type GraphError = effect_graph.GraphError
pub type Effect = effect_graph.Effect
pub type EffectId = effect_graph.EffectId
