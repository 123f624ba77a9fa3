# Notes

## Open questions
None.

## Rules that must always hold
1. Every node is in exactly one region, and a region is connected and has one value.
2. No cleaned value is outside the range of the values that were observed in its own part.
3. What's in one part never changes the answer for a part that isn't linked to it.
4. I'm told that it converged only if the gap between the primal and dual scores meets my tolerance.
5. The gap is a true bound: no other values score better than mine by more than that.
6. I'm told that the noise was matched only if what was removed is as large as the noise.
7. Bad input is refused, and never turned into an answer.
8. If I'm told that it converged, no reading was moved by more than `change_limit × noise`.
9. I'm told `:at_limit` only if the gap meets my tolerance and some reading really was moved nearly to the cap.
10. Every node is in exactly one segment, which is connected and made of whole regions, and what's in another part never changes it.
11. A segment's value is within the range of its part's readings, and within the cap of each of its own.
12. No two neighboring segments are left that could be joined.
13. An estimated noise gives a part just the values, report and segments that it would get if I passed that number myself.
14. A report's `noise` is always one that I could have passed, and it's exactly mine if I gave one.
15. I'm told `:flat` only if what was removed is no larger than the noise.
16. An estimated noise is 0, or at least 1e-12 times the largest absolute reading in its own part.

## Other rules
- Links have no direction. Repeated links add up, and give just the answer of one link with their total weight. A link of weight 0 or from a node to itself joins nothing.
- The order of the links can change an answer, though not what its report promises.
- A jump is charged link by link, so on a grid a diagonal border costs more than a straight one.
- A NaN is refused, and isn't taken to mean an unknown reading or an unknown noise.
- With a noise of `none`, a part's noise is the median of the absolute differences between its linked readings, or the lower of the two in the middle. Each pair counts once, whatever its weight. It's 0 with no differences, or a median below 1e-100 or below 1e-12 times the part's largest absolute reading, and it's at most 1e100. Every rule about the noise then means that part's estimate.
- Where unknown nodes have several equally good values, they take a neighboring region's, so each region that has a value has an observed node.
- A part with nothing observed is one region with no value, has no report, and counts as converged.
- With a noise of 0 and equal weights, a tie goes to the reading that a breadth-first search from the readings, in node order, brings first.
- What's removed is matched to the noise only by its size. Nothing tests whether it's patternless.
- The cap is kept by the choice of strength, and no value is clipped to it. If several strengths would give a converged answer, any will do.
- A `:flat` part's strength is infinite.
- A tolerance or a noise that's finer than the floats can resolve, or links so weak that no finite strength removes enough, ends as out of iterations. So can a part with unknown nodes whose readings span more than README.md's limit, or one whose floats are too coarse to put a change just under the cap. Each uses all of `max_iterations` first.
- Regions and parts are numbered in the order of their first nodes.
- A bad `caution` is reported ahead of any other bad input, and is refused even with a noise of 0.
- Neighbors are compared by the means of their readings, even where a region would keep its cleaned value. Such a region can still be joined, if the joint mean is within the cap.
- An understated noise may leave an occasional extra segment.
- Two neighboring segments can have the same value, as when `caution` is 0.
