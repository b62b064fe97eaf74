# Notes

## Open questions
None.

## Rules that must always hold
1. No effect starts before all its inputs for that buffer have finished.
2. Every buffer of mine that arrives is played exactly once, in order, wholly by the graph that it
   arrived for. Each of that graph's effects runs exactly once for it.
3. If my effects have kept to their declared costs since I joined, or since my last handover, no
   buffer since then is late, whoever overruns, joins, changes or leaves.
4. Nobody else's call moves me or takes my cores, and nobody else runs on my dedicated ones. A core
   is free exactly when the scheduler has it and no mix holds it.
5. A refusal tells me truly whether to shorten my chain, find more cores or give fewer back, and
   changes nothing.
6. Releasing an effect never searches the graph. Playing never allocates or frees, even at a
   handover.
7. My mix is never given, or refused for lack of, more cores than it could use at once, however I
   order its effects and their inputs.
8. If my mix stalls and then keeps to its costs, on a shared core whose shares add up to less than
   1, it catches up, however its neighbors overrun.
9. Over any stretch of time in which my mix always has an unfinished buffer, no neighbor's spare
   time exceeds mine by more than twice the longest period that our core has had since it was last
   idle. That holds across a change of either mix.
10. A shared core never idles while a buffer waits, and declared work comes before any spare time.
11. Gone mixes and replaced graphs don't slow later calls, or pile up in memory beyond a small
    record of each mix's stats.
12. No effect ever runs on a core that the scheduler doesn't have at that time.
13. After an accepted `set_cores`, the scheduler has exactly the number of cores that I asked for.
14. If my mix keeps to its costs and has no change waiting, changing it to the graph and period that
    it already has alters nobody's delivery times or stats.

## Other rules
- A mix's first buffer arrives at the moment it's added. A buffer that finishes just as the next one
  arrives is on time.
- An effect that overruns isn't cut off, and no buffer is dropped. Later buffers wait their turn, so
  they may be late too until the mix has caught up, or for good if it has no spare time.
- A buffer counts as missed as soon as it's due and unfinished.
- Spare time on a shared core is given out in rounds:
  - In a round, each mix has an allowance of the core's longest period. A mix that joins gets one at
    once: the longer of that and its own period. Its own counts for others once it begins to play.
  - So does one that a handover brings from elsewhere. One whose change stays on the core keeps the
    allowance that it had.
  - But a mix that joins or is brought in gets no more than was left to any mix that quit the core
    in this round. Otherwise mixes that came and went could keep a round going for good (rule 8).
  - Of the mixes with some allowance left, the one whose waiting buffer is newest runs first. A tie
    goes to the one that was added first.
  - A new round begins once no waiting mix has any budget or allowance left, as when the core idles,
    or its last mix quits.
  - A mix that catches up in spare time, with no other waiting, gets its whole allowance back.
- A shared core is idle during a tick in which no buffer waits on it, so a mix that's added on a
  tick keeps that tick from being idle. README.md says when a gone graph's period stops counting.
  - The new longest period counts every mix that's there, even one that came earlier on that tick.
  - A cut doesn't lower what was left to a mix that has already quit.
  - A core that's freed forgets every period, even if it was never idle.
- Light mixes are released by predecessor counters, as heavy ones are.
- Light mixes aren't repacked, so one can be refused that a fresh packing would fit.
- A second call doesn't move a handover, since the old graph's buffers stopped at the first.
- A free core that a waiting change takes for a light graph is a shared core at once, so other light
  mixes can join it before the handover.
- Handovers on one tick are made in order of id, so a mix that quits a core doesn't limit the
  allowance of one with a lower id that comes on that tick.
- They come before a shared core begins any period, round or effect on that tick, unless a mix there
  is late for its own. The core then begins the tick at that mix's turn, since its last effects may
  take no time. Changes that stay on the core are made then, but other mixes still quit in their
  turns. One that comes later may pause an effect on the tick that it started, as a new mix may.
- A core that a mix holds until its handover, or for a change that's waiting, can't be given back.
  A refused `set_cores` isn't tried again when it comes free.
- A core that's given back and later returns is like one that was never used.
- `has_core` takes any number, and is false for a negative one.
- A heavy mix takes its idle cores from the last that came free. A new graph starts from the lowest,
  unless it has the same costs, inputs and period as the old one (rule 14).
- A placement lists its dedicated cores from the lowest up.
- What a handover leaves in memory is freed by the next `add`, `change` or `leave`.
- Every count of ticks or cores in the text of a `Refusal` or a `GraphError` has commas between its
  thousands.
- An effect may really take no time, though its declared cost is at least a tick.
- Switching between effects, and pausing one, cost no simulated time.
- Dedicated cores aren't lent out while they're idle.
- Events come in time order for each mix and each core, but not across the whole scheduler.
