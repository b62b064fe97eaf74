# mixcores
This package decides which processor cores a studio's audio mixes should run on, and then plays them
on simulated cores. It accepts a mix only if it can guarantee that the mix will always be on time,
so long as its effects take no longer than you declared. Otherwise it refuses the mix, and says why.

A *mix* is a graph of effects, such as one musician's headphone mix. Each effect has a *cost*, which
is the longest that it should take. A buffer of audio arrives once every *period*, starting when the
mix is added, and has to pass through every effect before the next one arrives.

## Play a mix
Make a program, and add this package to it:

    stet new studio tool empty
    cd studio
    stet add PATH/TO/THIS/FOLDER studio/mixcores

Put this in its src/main.stet:

```stet
import studio/mixcores { Graph, Scheduler }

fn main() {
  // Costs and times are in ticks of your choosing. Here they're microseconds.
  var graph = Graph.new()
  mic = graph.add("mic", 100)
  reverb = graph.add("reverb", 700, [mic])
  delay = graph.add("delay", 500, [mic])
  graph.add("sum", 100, [reverb, delay])

  var scheduler = Scheduler.new(cores: 4)
  vocals = scheduler.add(graph, period: 1000) catch refusal {
    Console.print("refused: {refusal}")
    return
  }

  // The first closure says how long each effect really takes, and the second sees each event.
  scheduler.run_until(1_000_000, job => job.declared_cost, _ => {})

  stats = scheduler.stats(vocals)
  Console.print("{stats.delivered} delivered, {stats.missed} missed")
  Console.print("{scheduler.free_cores()} cores free")
}
```

`stet run src/main.stet` prints:

```text
1000 delivered, 0 missed
2 cores free
```

The effects cost 1,400 ticks in all, and a buffer is due every 1,000, so one core wouldn't do. The
mix gets two, and its reverb and its delay run side by side.

For a longer session, run demo/main.stet from this folder. It shows refusals, a timeline of the
cores, an effect that stalls, mixes that leave and change, and cores that come and go.

    stet build demo/main.stet -o tmp/demo && tmp/demo

## The calls
| Call | What it does |
|-|-|
| `graph.add(name, cost, inputs)` | Adds an effect. Its inputs come first, so there can't be a cycle. |
| `graph.work`, `graph.chain` | The total cost, and the cost of the longest chain. |
| `graph.longest_chain()` | That chain's effects. |
| `scheduler.add(graph, period)` | Admits a mix, even while others play, or fails with a `Refusal`. |
| `scheduler.change(mix, graph, period)` | Returns the number of the new graph's first buffer, or fails with a `Refusal`. |
| `scheduler.leave(mix)` | Has a mix leave, once the buffers that have arrived are played. |
| `scheduler.status(mix)` | `:playing`, `:changing`, `:leaving` or `:gone`. |
| `scheduler.placements()` | Where each mix plays now: `:dedicated(cores)`, `:shared(core)` or, once it's gone, `:nowhere`. |
| `scheduler.set_cores(count)` | Sets the number of cores at once, or fails with a `Refusal`. |
| `scheduler.cores()`, `scheduler.has_core(core)` | That number, and whether a core is one of them. |
| `scheduler.free_cores()` | How many of them no mix holds. |
| `scheduler.run_until(end, play, observe)` | Simulates up to and including `end`. |
| `scheduler.stats(mix)` | Buffers delivered and missed, and the slowest one's time. |

A `Refusal` prints as a sentence, and is one of these:

| Refusal | What it means |
|-|-|
| `:chain` | The effects that it names take too long in a row, so no number of cores would help. |
| `:capacity` | There's no room. It says how many cores or ticks were needed, and how many were free. |
| `:no_effects` | The graph is empty. |
| `:departed` | You tried to change a mix that's leaving or gone. |
| `:cores_held` | Only `set_cores` gets this. It says how many cores would have to go, and how many are free. |

Times run from 0 to 2^60 ticks, and costs and periods from 1. A scheduler has from 0 to 2^56 cores.
A number outside its range panics, so check one from outside with `Cost.of(n)`, `Period.of(n)`,
`Ticks.of(n)` or `Size.of(n)`.

## How it schedules
### Where a mix goes
A graph's *work* is the sum of its costs, and its *chain* is the cost of its longest run of effects
that feed one another. Its *width* is the size of its largest set of effects of which none feeds
another, directly or through others.

A *heavy* mix has more work than its period, and gets dedicated cores, which nobody else uses even
while they're idle. On `n` cores that never idle while an effect is ready, a buffer takes at most
`chain + (work - chain) / n` ticks, rounded down (Graham's bound). The mix gets the smallest `n` for
which that fits the period. If its width is smaller, it gets that many, since it could never use
more. It takes the lowest free cores, adjacent or not.

Any other mix is *light*, and runs one effect at a time on a shared core. Its *share* is
`work / period`, and it goes on the lowest shared core where the shares add up to at most exactly 1.
There the earliest deadline runs first. Only its own change moves a mix, so one can be refused that
a fresh packing would fit. Add the largest first if you can.

On either kind of core, counters put each effect on a preallocated queue as its last input finishes,
so playing never searches the graph.

### When a mix leaves or changes
A mix that leaves or changes gets no more buffers for its old graph, and plays those that have
arrived. Its *handover* is the first end of one of its periods by which they're all delivered, and
`run_until` makes it. Then it's gone, or its new graph's first buffer arrives, and its id, buffer
numbers and stats carry on.

Until then it holds both places, or the larger share if they're on one core. An accepted change
replaces one that's waiting, and leaving cancels it. An effect that hangs holds its mix's cores or
share until it finishes, even if the mix is leaving.

A change is sized and refused as a new mix is, with what the mix holds counted as free. A light
graph stays on its shared core if it fits, or else takes the lowest shared core with room, its own
lowest dedicated core, or the lowest free one. A heavy graph keeps the cores that the mix has to
itself, lowest first, and takes the lowest free ones for the rest.

### When the number of cores changes
New cores take the lowest numbers that the scheduler doesn't have, and are free at once. No call
that was refused earlier is ever tried again for you.

Only free cores are given back, from the highest down. Those that a mix holds, even for a change
that's waiting, are passed over. That can leave gaps, so a core's number may be `cores()` or more.
Ask `has_core` which ones are left. No mix is moved to free a core, and a light change that fits
stays where it is, so nearly empty cores can't always be given back.

### When an effect overruns
An effect *overruns* if it takes longer than its cost. That can't make another mix late. On a shared
core, each mix has a *budget* of its declared work in every period. Once that's spent, it only gets
*spare time*, which is time that no mix with any budget left wants.

A mix that overruns drops no buffer, so its later ones wait their turn, and may be late too. It
catches up only in spare time, and if it gets none, it stays late for good. A core may be filled
exactly, and so have no spare time, while others are free. So leave some slack in your costs.

Spare time is shared evenly among the mixes that want it. Each has an *allowance*, which is the most
spare time that it can have in one *round*. When every mix that's waiting has spent its budget and
its allowance, a new round begins, and the allowances are refilled. Two things can surprise you:

- A mix that's added, or that a handover brings from elsewhere, gets an allowance at once. But it
  gets no more than was left to any mix that quit the core in that round, so even a brief overrun
  can then make it late.
- An allowance is the core's longest period, so a long period makes a neighbor's stall last longer.
  A graph's period stops counting at its handover, if no buffer waited on the core during the tick
  before, or else after the next such idle tick. Longer allowances are then cut to the new longest
  period. A core that never idles still remembers the old one, for newcomers too.

## What's proved
These are proved of the code that runs, for any graphs, any times that effects really take, and any
order of `add`, `change`, `leave`, `set_cores` and `run_until`.

**Playing.** Each mix has a *ledger*, which records what it has played. src/ledger.stet has the
rules, and src/mix.stet holds every event to them.
- An effect starts only after its buffer has arrived and all its inputs have finished.
- It starts at most once for a buffer, and gets exactly the time that it takes. A buffer is
  delivered only when every effect has finished, and none is skipped.
- A mix that leaves or changes plays just the buffers that had arrived for its old graph, before
  it's gone or its next graph begins. That's proved of the cutoff time that the mix records. That
  the cutoff is the time of your call is only tested.
- A mix whose own effects haven't overrun since it joined, or since its last handover, has delivered
  every buffer that's due since then, in time. That holds even if effects finish early, or others
  overrun, join, change or leave. The arguments are in src/graham.stet for dedicated cores, and
  src/edf.stet for shared ones.
- A mix runs only on the cores of its placement.
- When the simulation jumps ahead on a shared core, it skips nothing that was due.
- For as long as a mix on a shared core has an unfinished buffer, no neighbor gets ahead of it in
  spare time by more than twice the longest period that the core has had since it was last idle,
  even if either of them changes. This is proved of the core's own history of who waited, who had
  its spare time and when graphs went (src/fairness.stet and src/allowances.stet).
- `run_until` returns, and never panics, allocates or frees, apart from what your closures do. It
  needs an `end` that isn't in the past.

**Admission.**
- A graph's work is the sum of its costs. Each effect's chain is its cost plus the longest of its
  inputs' chains, and the graph's chain is the longest of all. `longest_chain` is a real path of
  that cost.
- No call changes the graph, the cores or the waiting change of any mix but the one that it's for,
  and a refusal changes nobody's. `run_until` only moves a mix that's changing or leaving, and only
  to the place that it was given.
- A dedicated core is given to only one mix. The free cores are exactly those of the scheduler's
  that no mix plays on, or holds for a change that's waiting.
- Only light mixes share, and a shared core's shares add up to at most 1.
- A heavy mix is given no more cores than Graham's bound asks for. If it's given fewer, they're
  enough that no effect ever waits for one.
- A heavy mix is never given, or refused for lack of, more cores than it could use at once: a buffer
  could get to a point where that many of its effects are ready or running.
- A change gets `:departed` exactly when its mix is leaving or gone. Otherwise the chain is blamed
  exactly when it's longer than the period. Capacity is blamed only when fewer cores are free than
  the mix would be given and, for a light mix, no shared core has room.
- A refusal's numbers are true. The cores that it calls needed are those that the mix would be
  given, and what the mix itself holds counts as free.

**The number of cores.**
- No mix plays on a core that the scheduler doesn't have, or is waiting to.
- `cores()` counts just the cores for which `has_core` is true, and only `set_cores` changes them.
- `set_cores` is refused exactly when fewer cores are free than would have to go, and gives both
  numbers truly. A refusal changes nothing, and nor does setting the same number.
- Once it's accepted, the scheduler has just the number that was asked for. Any new cores are the
  lowest that it lacked, and are free. Any that went are the highest that were free.

**Everywhere** (proved.stet). Every loop ends, and no index, sum or conversion can fail, apart from
overflow checks on 64-bit counters. `stet add` doesn't use that file, so it still counts 157 guards
and 15 loops as unproved.

## What's only tested
- That the `Job` and `Event` which your closures get say what the ledger records. The proofs stop at
  the few lines of src/mix.stet that make both, and don't rule out an event made elsewhere.
- That `run_until` reports no event after `end`.
- That `stats` gives the slowest buffer's real time. It's only proved to be within the period, for a
  mix that has never overrun.
- That a shared core's events agree with its history of spare time, and the order in which mixes
  get that time.
- That a gone graph's period counts for just as long as it should, and the allowances after a cut.
- That handovers on one tick are made in order of id.
- That if a mix keeps to its costs and has no change waiting, changing it to the graph and period
  that it has alters nobody's delivery times or stats (tests/same_graph.tests).
- That a mix which has overrun catches up, and its count of misses.
- The order in which ready effects start, and which of its cores each one takes.
- Which cores a mix or a change is given, of those that would do.
- That a handover comes at just the first end of a period that it could, and that the new graph
  begins then, with the mix's stats and the buffer number that `change` returned.
- That a gone mix's stats are those that it ended with.
- That a core forgets its longest period once it's free, so that one which is given back and returns
  is like new, and that a refused change leaves later events and stats as they'd have been.
- That the most effects that can be ready or running at once, which is what the proofs call a
  graph's width, is also the size of its largest set of which none feeds another.
- The names and wording in a refusal, and that a program which imports this can be released.

An independent audit checks every event of crowded sessions, of exactly full shared cores, and of
mixes of hundreds of effects with no time to spare. Tests also compare every job, event and
statistic, in order, with a plain scheduler's (tests/support/plain.tests). Sessions in which mixes
keep changing and leaving, and cores come and go, get both, core by core, and each call's answer is
compared with a plain plan's (tests/churn.tests). That releasing an effect never searches the graph
is only timed, by test/load.stet, and so is that gone mixes don't slow later calls, by
test/churn.stet. Their memory was measured by hand.

## What's checked at run time
A call panics if a number is outside its range, `end` is in the past, or a mix's id is unknown.
`add`, `change` and `leave` also check that a greatest common divisor from the `big` library really
divides its numbers, and that counts of edges and of holds on a core fit in memory, as does the flow
by which a width is found. `change` and `leave` check that `run_until` didn't overlook a handover
that the mix's shared core had made.

## Speed
A simulated minute of a recording session, with 54 mixes on 64 cores, takes about 0.7 s and 0.6 MB.
That's 6 ns for each effect, including the caller's closures.

    stet build test/recording.stet -o tmp/recording && tmp/recording 60

A mix is fastest if it has at most eight cores, and is made of strips, whose effects have one input
each, and of buses that join them. The next effect in a strip is queued directly, and the buses'
counters share one word, so that one addition steps them all. Tangled graphs take about 11 ns an
effect, 5,000 mixes of one effect 50 ns, and a graph of a million effects 60 ns (test/load.stet).

`add` has to find a heavy mix's width if Graham's bound asks for more cores than the mix has effects
with no inputs. For a million effects, that takes these times, and under 500 MB in all:

| Graph | `add` |
|-|-|
| Strips, splits, taps and buses, or a console with sends | 0.3 to 1.5 s |
| 1,000 layers, where each effect has two random inputs | 2 s |
| The same with five inputs | 25 s |
| 300 consoles, each patched at random to the buses of the one before | 15 s |
| A strip of 500,000 buses, whose sends return at random far ahead | 25 to 33 s |

    stet build test/widths.stet -o tmp/widths && tmp/widths tangled

Adding a light mix takes time in proportion to the shared cores: 40,000 mixes, one to a core, take
17 to 27 s in all.

100,000 mixes that join and leave one after another take about 0.5 s in all, and 100,000 changes
0.2 s. A gone mix keeps about 80 bytes. After any handover, the old graph is freed by the next
`add`, `change` or `leave`. A change that moves a mix to another shared core takes time in
proportion to the mixes there that were added after it.

`set_cores` takes no time or memory for the cores above any that a mix has held, however many there
are. It takes a search of a tree for each other core that goes or returns.

    stet build test/churn.stet -o tmp/churn && tmp/churn

## Reading the code
mixcores.stet lists the public names. Start with src/scheduler.stet, which opens with a map of the
layers, and then src/handover.stet, which follows a change through them. The tests in tests/ are
grouped by rule, and their helpers, the audit and the plain models are in tests/support/.
