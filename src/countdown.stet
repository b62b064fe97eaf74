// Releases one buffer's effects as their inputs finish, by predecessor counters. Finishing an
// effect touches only the effects that it feeds, and restarting takes constant time.
//
// A loop over an effect's outputs is slow, since its length is hard to predict. So there are three
// ways to finish an effect:
// - If it feeds one effect, which has no other input, that follower is queued with no counting.
// - The counters of the largest joins, such as buses, are packed into one word, the tally. If it
//   only feeds those, one addition steps them all.
// - Otherwise it visits each of its outputs.
import hint
import ./effect_graph { EffectId, Graph }
import ./fanout { Fanout }
import ./ticks { Cost }

pub data Task { effect: EffectId, cost: Cost }

fn Task.of(graph: Graph, effect: EffectId) -> Task {
  Task { effect, cost: graph.effects[effect].cost }
}

// A graph's first effect has no inputs, so it can't be a follower.
const no_follower = Task { effect: 0, cost: 1 }

// The tally's lowest bit is raised by an effect that has to visit its outputs.
const visit_flag = u64(1)

// What finishing an effect does.
type Node { step: u64, follower: Task }

// Where a join is counted in the tally. Each input adds `unit`, and the last one carries into
// `flag`. Both are 0 for an effect that isn't counted there.
type Field { unit: u64 = 0, flag: u64 = 0 }

type Counter {
  cost: Cost,
  inputs: Size,
  waiting: Int,  // The inputs that haven't finished for this buffer, unless the tally counts them.
  flag: u64,
}

// Each effect enters `queue` once per buffer, so it never wraps. The effects that have no inputs
// stay at its front from one buffer to the next.
pub type Countdown {
  nodes: List<Node>,
  queue: List<Task>,
  sources: Size,
  released: Int,
  taken: Int = 0,
  tally: u64,
  first_tally: u64,
  flags: u64,
  joins: List<Task>,  // The tally's joins, in order of id, as their flags are.

  // These two are empty if no effect visits its outputs.
  fanout: Fanout,
  counters: List<Counter>,
}

// The bits of a join's counter, below its flag.
fn counter_bits(graph: Graph, join: EffectId) -> Int {
  u64(graph.effects[join].inputs.size - 1).bit_width()
}

// Returns the joins that fit in the tally, preferring those with the most inputs.
fn choose_joins(graph: Graph) -> List<EffectId> {
  var joins = List<EffectId>()
  for id, effect in graph.effects {
    if effect.inputs.size > 1 { joins.push(id) }
  }

  joins.sort_by_int(id => -graph.effects[id].inputs.size)
  var chosen = List<EffectId>(), used = 1
  for join in joins {
    used += counter_bits(graph, join) + 1
    if used > 64 { break }
    chosen.push(join)
  }

  chosen.sort_by_int(id => id)
  chosen
}

fn Node.new(graph: Graph, outputs: [EffectId], fields: [Field]) -> Node {
  if outputs is [only] and graph.effects[only].inputs.size == 1 {
    return Node { step: 0, follower: Task.of(graph, only) }
  }

  var step = if outputs.all(output => fields[output].unit != 0) { 0 } else { visit_flag }
  for output in outputs { step += fields[output].unit }
  Node { step, follower: no_follower }
}

pub fn Countdown.new(graph: Graph) -> Countdown {
  size = graph.effects.size
  joins = choose_joins(graph)
  var fields = List.filled(size, Field {}), flags = visit_flag, tally = u64(0)
  for join in joins {
    unit = u64(1) << flags.bit_width()
    flag = unit << counter_bits(graph, join)
    fields[join] = Field { unit, flag }
    flags |= flag
    tally += flag - unit * u64(graph.effects[join].inputs.size)
  }

  // The queue has a spare place, since `finish` writes one before it knows whether to keep it.
  var queue = List.filled(size + 1, no_follower), sources = 0
  for id, effect in graph.effects {
    if effect.inputs.is_empty() {
      queue[sources] = Task.of(graph, id)
      sources += 1
    }
  }

  edges = Fanout.new(graph)
  nodes = List.filled_by(size, id => Node.new(graph, edges.of(id), fields))
  has_visits = nodes.any(node => node.step & visit_flag != 0)
  counters = List.filled_by(if has_visits { size } else { 0 }, id => {
    inputs = graph.effects[id].inputs.size
    Counter { cost: graph.effects[id].cost, inputs, waiting: inputs, flag: fields[id].flag }
  })

  Countdown {
    nodes,
    queue,
    sources,
    released: sources,
    tally,
    first_tally: tally,
    flags,
    joins: joins.map(join => Task.of(graph, join)),
    fanout: if has_visits { edges } else { Fanout.new(Graph.new()) },
    counters,
  }
}

pub fn Countdown.has_ready(self) -> Bool { @taken < @released }

// Returns the effect that has been ready for longest. The caller has to finish it, once.
pub fn Countdown.take_ready(edit self) -> Task {
  require @has_ready()

  @taken += 1
  @queue[@taken - 1]
}

// The effects that are ready, from the one that has been for longest.
pub fn Countdown.ready(self) -> [Task] { @queue[@taken..@released] }

// Takes the first `count` of those.
pub fn Countdown.take_first(edit self, count: Size) {
  require count <= @released - @taken

  @taken += count
}

// Finishes each effect in turn, and releases those that waited only for it, in order of id.
pub inline fn Countdown.finish(edit self, effects: [EffectId]) {
  claim never allocates

  var released = @released, tally = @tally
  for effect in effects {
    // The place is written either way, to save a branch that's hard to predict.
    Node { step, follower } = @nodes[effect]
    @queue[released] = follower
    released += Int(follower.effect != no_follower.effect)

    tally += step
    raised = tally & @flags
    if raised != 0 {
      hint.cold_path()
      tally ^= raised
      released = if raised & visit_flag == 0 {
        @release_joins(raised, released)
      } else {
        @visit_outputs(effect, raised, released)
      }
    }
  }

  @released = released
  @tally = tally
}

// Queues the joins whose flags were raised, and returns where the queue now ends.
inline fn Countdown.release_joins(edit self, raised: u64, queue_end: Int) -> Int {
  var left = raised, released = queue_end
  while left != 0 {
    flags_below = @flags & ~visit_flag & ~left & (left - 1)
    @queue[released] = @joins[flags_below.count_ones()]
    released += 1
    left &= left - 1
  }

  released
}

// Queues the outputs that are now ready, and returns where the queue now ends.
inline fn Countdown.visit_outputs(edit self, effect: EffectId, raised: u64, queue_end: Int) -> Int {
  var left = raised, released = queue_end
  for output in @fanout.of(effect) {
    edit counter = @counters[output]
    is_ready = (counter.waiting == 1) | (left & counter.flag != 0)
    left &= ~counter.flag
    waiting = counter.waiting - Int(counter.flag == 0)
    counter.waiting = if is_ready { counter.inputs } else { waiting }
    @queue[released] = Task { effect: output, cost: counter.cost }
    released += Int(is_ready)
  }

  released
}

// Begins the next buffer, once all of this one's effects have finished.
pub fn Countdown.restart(edit self) {
  @released = @sources
  @taken = 0
  @tally = @first_tally
}

// Returns the effects in the order that they're released when they run one at a time. That doesn't
// depend on how long they take, so it's the same for every buffer.
pub fn one_at_a_time(graph: Graph) -> List<Task> {
  var countdown = Countdown.new(graph)
  List.filled_by(graph.effects.size, _ => {
    task = countdown.take_ready()
    countdown.finish([task.effect])
    task
  })
}
