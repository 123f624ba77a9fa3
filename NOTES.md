# Notes

## Open questions
- **One strength, or one for each part?** SPEC.md speaks of "the penalty", but also says that unlinked parts never exchange values. A shared strength would let one part's values change another's answer, so each part is tuned by itself. The price is that a part of a few nodes is tuned on little evidence.
- **What does "resembles the noise" mean?** It's taken to be about size: the root mean square of what was removed from the observed nodes is close to the noise's standard deviation. Nothing tests whether what was removed is patternless.
- **What is the tolerance a fraction of?** It's a fraction of the noise's energy, `observed nodes × noise²`, and not of the score. One large jump can make the score huge, and a fraction of that would let a poor answer pass.
- **May a small, bright feature be lost?** Matching the noise by size lets that happen, since a spot of a few nodes adds less to a large part's variation than chance does (README.md has an example). The alternative is to also refuse a strength that removes far more than the noise from any one place, which would keep such spots and leave more noise.
- **May something other than the paired updates finish a part?** SPEC.md names only those, but alone they don't converge in any useful time on a long ring or strip. So they come first, a slow part is finished by minimum cuts, and the same gap judges either answer.
- **Should a part stop early once floats can't do better?** It uses all of `max_iterations`, which on a large picture takes minutes, and then says that it ran out. The alternative is a fourth `Outcome`, which callers would have to handle.

## Rules that must always hold
1. Every node is in exactly one region, and a region is connected and has one value.
2. No cleaned value is outside the range of the values that were observed in its own part.
3. What's in one part never changes the answer for a part that isn't linked to it.
4. I'm told that it converged only if the gap between the primal and dual scores meets my tolerance.
5. The gap is a true bound: no other values score better than mine by more than that.
6. I'm told that the noise was matched only if what was removed is as large as the noise.
7. Bad input is refused, and never turned into an answer.

## Other rules
- Links have no direction. Repeated links add up, and give just the answer of one link with their total weight. A link of weight 0 or from a node to itself joins nothing.
- The order of the links can change an answer, though not what its report promises.
- A jump is charged link by link, so on a grid a diagonal border costs more than a straight one.
- A NaN is refused, and isn't taken to mean unknown.
- Where unknown nodes have several equally good values, they take a neighboring region's, so each region that has a value has an observed node.
- A part with nothing observed is one region with no value, has no report, and counts as converged.
- A `:flat` part's strength is infinite.
- A tolerance or a noise that's finer than the floats can resolve, or links so weak that no finite strength removes enough, ends as out of iterations. So can a part with unknown nodes whose readings span more than about 1e10 times the noise.
- Regions and parts are numbered in the order of their first nodes.
