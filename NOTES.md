# Notes

## Open questions
- Should a mix that has fallen behind drop a buffer to recover? It doesn't, since SPEC.md runs each
  effect once per buffer. So with no time to spare, one overrun of one tick makes every later buffer
  late, even though the effects then take just their declared costs.
- Should overrunning mixes split a shared core's spare time? It all goes to the one that's least
  behind. So if two mixes each declare 400 ticks in 1,000, and one always takes 600, that one stays
  on time, and the other never recovers from a single stall of 2,000.
- Should a heavy mix get only as many cores as it can keep busy? The count is always enough, but can
  be too high when the chain nearly fills the period. A strip that splits in two and rejoins eight
  times (work 1,690, chain 890, period 1,000) asks for 8 cores and uses 2. The order of an effect's
  inputs can change the count too. SPEC.md only asks for a count from the work and the chain, which
  is 8 here. Finding the graph's exact width would give 2, but make `add` slower on large graphs.
- Should a mix be able to leave? SPEC.md only speaks of adding, so a mix stays for the life of its
  scheduler.
- Should light mixes be repacked to make room? They aren't, since moving one in the middle of a
  buffer can make it late. So the order of adding matters, and a mix can be refused that a fresh
  packing would fit.
- Does "when effects stay within declared costs" mean a mix's own effects, or everyone's? We keep
  the stronger promise: its own.
- Must a light mix be released by predecessor counters? SPEC.md calls for them, so it is. But one at
  a time they give the same order for every buffer, and replaying that order from a list gives the
  same events in a sixth less time on test/recording.stet.

## Rules that must always hold
1. No effect starts before all its inputs for that buffer have finished.
2. Every effect runs exactly once for each buffer.
3. If my mix was accepted, and its effects stay within their declared costs, none of my buffers is
   late, whatever the other mixes do.
4. Nobody who joins later takes my dedicated cores, or runs on them.
5. A refusal tells me truly whether to shorten my chain or find more cores, and changes nothing.
6. Releasing an effect never searches the graph or allocates.

## Other rules
- A mix's first buffer arrives at the moment it's added. A buffer that finishes just as the next one
  arrives is on time.
- An effect that overruns isn't cut off, and no buffer is dropped. Later buffers wait their turn, so
  they may be late too until the mix has caught up.
- A buffer counts as missed as soon as it's due and unfinished.
- Spare time on a shared core goes first to the overrunning mix whose waiting buffer is newest.
- An effect may really take no time, though its declared cost is at least a tick.
- Switching between effects, and pausing one, cost no simulated time.
- Dedicated cores aren't lent out while they're idle.
- Events come in time order for each mix and each core, but not across the whole scheduler.
