# Reviews

## 2027-01-08, at 3af37a8
No bug found.

### What I tried
All of it went through callers that aren't committed.
- 6,000 random sessions of 200 calls each, on 0 to 70 cores, against a new model written from the
  tickets. It checked every answer, placement, status, stat and set of cores, and audited 11 million
  events and 106,000 handovers. The sessions had ties, repeated calls and inputs, empty graphs,
  effects that overrun or take no time, gaps among the cores, and times up to the last tick.
- 2,000 sessions in which a mix stalls while its neighbors overrun, join, change and leave, and the
  number of cores changes. It caught up in each.
- 27 shapes of graph with a million effects, 2^56 cores with gaps, odd names, and 30,000 different
  periods on one core.
- The demo, released as a program that imports the package, and README.md's three timing commands.

### For the owner to decide
The rules allow each of these, but each could hurt a user. Periods are 1,000 unless given.
1. **A gone mix with a long period makes a later stall last much longer.** On 1 core, A and B are
   mixes of 400. A always takes 600, and B takes 2,000 once. B misses 17 buffers. If a mix of 1 with
   a period of 1,000,000 came and went before any overrun, B misses 5,007, and with 60,000,000 it
   misses 300,007. Rule 9 permits that. Should a core forget a period once its mix is gone?
2. **One tick of overrun on a full core makes a mix late for good.** Two mixes of 500 share a core,
   and one takes 501 in buffer 0 alone. It misses all of its first 1,000 buffers, with 7 cores free.
   Not dropping buffers is settled, but should a core be filled exactly while others are free?
3. **An effect that hangs holds its mix's cores for good.** On 2 cores, a mix has two effects of 600
   that really take 2^60, and leaves at 0. At 2^59 it's still leaving, and `set_cores(0)` is
   refused. Should there be a way to stop it?
4. **Cores that are nearly empty can't be given back.** On 4 cores, four mixes of 1,000 each change
   to a mix of 100. They'd fit on one core, but `set_cores(3)` is refused, with 0 free. A change
   stays on its core, so a mix has to leave and join again to move.
5. **`add` is slow on two very large inputs.** Neither is likely in a studio.
   - A strip has 500,000 buses, each with a send that returns to one of the next 10,000, at random.
     Costs are 10, and the period is the chain. It takes 33 s, or 23 s with the next 1,000. That's
     like README.md's tangled graphs, though a reader might expect the 0.3 to 1.5 s that it gives
     for "strips, splits, taps and buses".
   - Adding light mixes takes time in proportion to the shared cores. Mixes of 600, one to a core,
     take 1.2 s in all for 10,000, and 17 s for 40,000.

### What's called proved
README.md called it proved that a mix which leaves or changes plays just the buffers that had
arrived. The claims hold a graph to its recorded cutoff, but none says that this is the time of the
call. In a scratch copy, I changed `boxed[0].close(now)` to `close(0)` in `Hosts.close`. A heavy mix
that left at 2,500 then delivered 2 buffers instead of 3, with none missed, and `stet prove` still
proved all 733 claims. tests/handovers.tests catches that slip, and the committed code is right.
Nor does any claim tie a gone mix's stats to the buffers that it played.

## 2027-01-08, at 2ad4f6d
One small bug, which only affects a mix that overruns. Periods are 1,000 unless given.

### Bug: a neighbor's change that alters nothing can cost a mix four buffers
**Input.** On 3 cores, these are added at 0: A, a mix of 100; B, two effects of 600; C, a mix of
100; and D, a mix of 400. So A, C and D share core 0.
- C takes 1,300 in buffer 0, and leaves at 0. D always takes 5,000.
- At 2,500, B changes to a mix of 300, which will play on core 0. It takes 400 in buffer 3 alone.
- Also at 2,500, A changes to the graph and period that it already has.

The handovers of A, B and C all come at 3,000. Run to 10,000.

**Right answer.** B delivers buffer 3 at 3,900, and misses none. NOTES.md says that handovers on one
tick are made in order of id, so B comes to the core before C quits it, and gets a whole allowance.
The program gives just that if A makes no change, or makes it at 1,500.

**What it did.** D had the spare time from 3,800 to 4,000. B delivered buffer 3 late, at 4,200, and
missed 4 buffers. If NOTES.md instead means that C's quitting on that tick limits B, then the other
two runs are the wrong ones. No rule lets A's call decide it.

### What I tried
I looked where the first review didn't, through callers that aren't committed. All of this held.
- The tickets' promises to leave other sessions as they were. 2,000 random sessions for each gave
  the same answers and events as af9e2a2, 745a9b9 and 62bd999. The last had only effects with no
  inputs, and one mix that overran. test/recording.stet has the same checksum at all four commits,
  and the same speed, as far as a noisy machine shows.
- 2,000 sessions, each replayed a tick at a time, without its refused calls, and on a fresh copy of
  the scheduler after every call. 500 more, on a scheduler whose earlier mixes were all gone.
- 1,730 capacity refusals. Adding the cores that were short got the mix in, and one fewer didn't.
- Rules 9 and 10 and the order of deadlines, measured from the events on every tick of 2,000
  sessions with changes and leaving. The largest lead in spare time was exactly twice the period.
- 3,000 graphs of up to 600 effects, each in two orders, against a width found by matching.
- 20 shapes of million-effect graph, such as grids, delay lines, sidechains, monitor matrices and
  nested splits. `add` took 2 s at most.
- Memory. A million gone mixes keep 75 bytes each, and a million changes keep nothing.

### For the owner to decide
1. **A newcomer pays for the overrun of a mix that's gone.** On 1 core, A is a mix of 100 that takes
   1,200 and leaves at 0, and B is a mix of 400 that always takes 5,000. C, a mix of 400, joins at
   2,000, and takes 500 in buffer 0 alone. It misses 5 buffers, or none if A kept to its cost.
   NOTES.md gives that rule, but an earlier ticket said that a brief overrun beside a runaway is
   absorbed, and that old overruns leave no debt. Should that hold for a newcomer too?
2. **NOTES.md understates a newcomer's allowance.** It counts only the periods of "the mixes that
   are already playing", but a gone mix's counts too. On 1 core, A and B are mixes of 1, and B has a
   period of 1,000,000 and leaves at 0. At 1,000,000, C and D join, as mixes of 400 that always take
   5,000. D waits 5,025 periods for any spare time, where that line would give 5. Rule 9 allows it,
   so the first review's point 1 decides whether the line or the program should change.
