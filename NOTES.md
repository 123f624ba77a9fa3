# Notes

## Open questions
None.

## Rules that must always hold
"The noise" is the one in a part's report, and "the cap" is `change_limit × noise`.

1. Every node is in exactly one region and exactly one segment. Each of those is connected and has one value, and a segment is made of whole regions.
2. No cleaned value, and no segment's value, is outside the range of the readings in its own part.
3. What's in one part never changes the values, report or segments of a part that isn't linked to it.
4. The gap is a true bound: no other values score better than mine by more than that.
5. I'm told that a part converged only if its gap meets my tolerance and no reading was moved by more than the cap. I'm then told `:matched_noise` only if what was removed is as large as the noise, `:flat` only if it's no larger, and `:at_limit` only if some reading really was moved nearly to the cap.
6. A segment's value is within the cap of each of its own readings.
7. No two neighboring segments are left that could be joined.
8. The noise is always one that I could have passed, and it's exactly mine if I gave one. An estimated one is 0, or at least 1e-12 times the largest absolute reading in its own part, and gives that part just the values, report and segments that it would get if I passed that number myself.
9. Bad input is refused, and never turned into an answer.

## Other rules
- The order of the links can change an answer, though not what its report promises.
- A jump is charged link by link, so on a grid a diagonal border costs more than a straight one.
- A NaN is refused, and isn't taken to mean an unknown reading or an unknown noise.
- Where unknown nodes have several equally good values, they take a neighboring region's, so each region that has a value has an observed node.
- A part with nothing observed is one region and one segment, has no report, and counts as converged.
- With a noise of 0, a link's length is from its weight after repeats are added up, and distances are as floats work them out. With equal weights, a tie goes to the reading that a breadth-first search from the readings, in node order, brings first. Otherwise it may go either way.
- What's removed is matched to the noise only by its size. Nothing tests whether it's patternless.
- The cap is kept by the choice of strength, and no value is clipped to it. If several strengths would give a converged answer, any will do.
- A part ends as out of iterations if its tolerance or its noise is finer than the floats can resolve, and can if they're too coarse to put a change just under the cap. Like one whose links are too weak or whose span is too wide, it uses all of `max_iterations` first.
- A part that's still going after `1000 + 4 × √nodes` updates, or 200 if it has no cycle, is finished exactly by minimum cuts, so a lower `max_iterations` leaves those out. A repeated link doesn't count as a cycle.
- In a part with a cycle, connected unknown nodes are a block if one of them is more than 8 links from any reading, or if under 1% of their part's nodes have readings. Blocks are solved by cuts that begin after 30 updates, and don't count toward `max_iterations`.
- A bad `caution` is reported ahead of any other bad input, and is refused even with a noise of 0.
- Neighbors are compared by the means of their readings, even where a region would keep its cleaned value. Such a region can still be joined, if the joint mean is within the cap.
- The order of joining is only approximate around a segment that has more than 32 neighbors, but the same input always gives the same answer.
- Two neighboring segments can have the same value, as when `caution` is 0.
