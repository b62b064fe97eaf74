# Notes

## Open questions
None.

## Rules that must always hold
1. No effect starts before all its inputs for that buffer have finished.
2. Every buffer of mine that arrives is played exactly once, in order, wholly by the graph that it
   arrived for. Each of that graph's effects runs exactly once for it, and is never cut off.
3. If my effects have kept to their declared costs since I joined, or since my last handover, no
   buffer since then is late, whoever overruns, joins, changes or leaves.
4. Nobody else's call moves me or takes my cores, and nobody else runs on my dedicated ones. Effects
   run only on cores that the scheduler has, and such a core is free exactly when no mix holds it.
5. A refusal tells me truly whether to shorten my chain, find more cores or give fewer back, and
   changes nothing. An accepted `set_cores` leaves exactly the number that I asked for.
6. Releasing an effect never searches the graph. Playing never allocates or frees, even at a
   handover.
7. My mix is never given, or refused for lack of, more cores than it could use at once, however I
   order its effects and their inputs.
8. If my mix stalls and then keeps to its costs, on a shared core whose shares add up to less than
   1, it catches up, however its neighbors overrun.
9. Over any stretch of time in which my mix always has an unfinished buffer, no neighbor's spare
   time exceeds mine by more than twice the longest period that our core has had since it was last
   idle. That holds across a change of either mix.
10. A shared core never idles while a buffer waits, and declared work comes before any spare time.
11. Gone mixes and replaced graphs don't slow later calls, or pile up in memory beyond a small
    record of each mix's stats.
12. If my mix keeps to its costs and has no change waiting, changing it to the graph and period that
    it already has alters nobody's delivery times or stats.

## Other rules
Playing:
- A buffer that finishes just as the next one arrives is on time. It counts as missed as soon as
  it's due and unfinished.
- An effect may really take no time. Switching between effects, and pausing one, take none.
- A heavy mix takes its idle cores from the last that came free. A new graph starts from the lowest,
  unless it has the same costs, inputs and period as the old one (rule 12).
- Events come in time order for each mix and each core, but not across the whole scheduler.

Allowances:
- Of the mixes with some allowance left, the one whose waiting buffer is newest runs first. A tie
  goes to the one that was added first.
- A round also ends when the core idles, or its last mix quits.
- A newcomer's own period counts toward its first allowance at once, but toward the others' only
  once it begins to play.
- A mix whose change stays on its core keeps the allowance that it had.
- A mix that catches up in spare time, with no other waiting, gets its whole allowance back.
- A mix that's added on a tick keeps that tick from being idle.
- When a gone graph's period stops counting, the new longest period counts every mix that's there,
  even one that came earlier on that tick. The cut doesn't lower what was left to a mix that has
  already quit.

Handovers:
- A second call doesn't move a handover, since the old graph's buffers stopped at the first.
- Handovers on one tick are made in order of id, so a mix that quits a core doesn't limit the
  allowance of one with a lower id that comes on that tick.
- They come before a shared core begins any period, round or effect on that tick, unless a mix there
  is late for its own. The core then begins the tick at that mix's turn, since its last effects may
  take no time. Changes that stay on the core are made then, but other mixes still quit in their
  turns. One that comes later may pause an effect on the tick that it started, as a new mix may.

Cores:
- A free core that a waiting change takes for a light graph is a shared core at once, so other light
  mixes can join it before the handover.
- A core that's freed, or is given back and returns, is like one that was never used. It forgets
  every period, even if it was never idle.
- `has_core` takes any number, and is false for a negative one.
- A placement lists its dedicated cores from the lowest up.

Wording:
- Every count of ticks or cores in the text of a `Refusal` or a `GraphError` has commas between its
  thousands.
