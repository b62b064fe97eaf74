# Reviews

## 2027-01-08, at 3af37a8
No bug found.

### What I tried
All of it went through callers that aren't committed.
- 6,000 random sessions of 200 calls each, on 0 to 70 cores, against a new model written from the
  tickets. It checked every answer, placement, status, stat and set of cores, and audited 11 million
  events and 106,000 handovers. The sessions had ties, repeated calls and inputs, empty graphs,
  effects that overrun or take no time, gaps among the cores, and times up to the last tick.
- 2,000 sessions in which a mix stalls while its neighbors overrun, join, change and leave, and the
  number of cores changes. It caught up in each.
- 27 shapes of graph with a million effects, 2^56 cores with gaps, odd names, and 30,000 different
  periods on one core.
- The demo, released as a program that imports the package, and README.md's three timing commands.

### For the owner to decide
The rules allow each of these, but each could hurt a user. Periods are 1,000 unless given.
1. **A gone mix with a long period makes a later stall last much longer.** On 1 core, A and B are
   mixes of 400. A always takes 600, and B takes 2,000 once. B misses 17 buffers. If a mix of 1 with
   a period of 1,000,000 came and went before any overrun, B misses 5,007, and with 60,000,000 it
   misses 300,007. Rule 9 permits that. Should a core forget a period once its mix is gone?
2. **One tick of overrun on a full core makes a mix late for good.** Two mixes of 500 share a core,
   and one takes 501 in buffer 0 alone. It misses all of its first 1,000 buffers, with 7 cores free.
   Not dropping buffers is settled, but should a core be filled exactly while others are free?
3. **An effect that hangs holds its mix's cores for good.** On 2 cores, a mix has two effects of 600
   that really take 2^60, and leaves at 0. At 2^59 it's still leaving, and `set_cores(0)` is
   refused. Should there be a way to stop it?
4. **Cores that are nearly empty can't be given back.** On 4 cores, four mixes of 1,000 each change
   to a mix of 100. They'd fit on one core, but `set_cores(3)` is refused, with 0 free. A change
   stays on its core, so a mix has to leave and join again to move.
5. **`add` is slow on two very large inputs.** Neither is likely in a studio.
   - A strip has 500,000 buses, each with a send that returns to one of the next 10,000, at random.
     Costs are 10, and the period is the chain. It takes 33 s, or 23 s with the next 1,000. That's
     like README.md's tangled graphs, though a reader might expect the 0.3 to 1.5 s that it gives
     for "strips, splits, taps and buses".
   - Adding light mixes takes time in proportion to the shared cores. Mixes of 600, one to a core,
     take 1.2 s in all for 10,000, and 17 s for 40,000.

### What's called proved
README.md called it proved that a mix which leaves or changes plays just the buffers that had
arrived. The claims hold a graph to its recorded cutoff, but none says that this is the time of the
call. In a scratch copy, I changed `boxed[0].close(now)` to `close(0)` in `Hosts.close`. A heavy mix
that left at 2,500 then delivered 2 buffers instead of 3, with none missed, and `stet prove` still
proved all 733 claims. tests/handovers.tests catches that slip, and the committed code is right.
Nor does any claim tie a gone mix's stats to the buffers that it played.
