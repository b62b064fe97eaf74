# Notes

## Open questions
- Should a mix be able to leave? SPEC.md only speaks of adding, so a mix stays for the life of its
  scheduler.
- Should light mixes be repacked to make room? They aren't, since moving one in the middle of a
  buffer can make it late. So the order of adding matters, and a mix can be refused that a fresh
  packing would fit.
- Does "when effects stay within declared costs" mean a mix's own effects, or everyone's? We keep
  the stronger promise: its own.

## Rules that must always hold
1. No effect starts before all its inputs for that buffer have finished.
2. Every effect runs exactly once for each buffer.
3. If my mix was accepted, and its effects stay within their declared costs, none of my buffers is
   late, whatever the other mixes do.
4. Nobody who joins later takes my dedicated cores, or runs on them.
5. A refusal tells me truly whether to shorten my chain or find more cores, and changes nothing.
6. Releasing an effect never searches the graph or allocates.
