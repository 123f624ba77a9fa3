# Reviews

## 2027-01-09, at 3e92550
One bug, which is about time. No wrong answer or panic was seen. Times are on four cores.

### Bug: a picture with a block of unknown nodes takes minutes
**Input.** `clean(values, grid([1000, 1000]), none)`. Node by node, a reading is `rng.normal()` from `random.new(3)`, plus 5 if it's less than 333 from (500, 500). Then each node with x < 400 is made `none`, like the sea on a map of land readings.

**The right answer** takes seconds. The picture takes 3 s with nothing unknown, and README.md gives 11 s for it "with 30% unknown". It takes 2 s with the unknown nodes' links left out, and on another draw that moved the observed nodes' values by only 0.03, by root mean square.

**What it did.** It took 199 s and 8,540 iterations to return `:matched_noise`. Two other draws took 173 s and 227 s. Given a noise of 1, it took 73 s. With a noise of 1 on other draws, x < 300 unknown took 53 s (30% scattered took 22 s), and a scattered 99% took 188 s.

### For the owner to decide
README.md or NOTES.md names each of these gaps, at least in part, but each can hurt a user.
1. **A part of just two linked readings always loses its contrast with `none`,** since its own jump is its estimate. Beside a picture of 256 × 256 with a noise of 1, a linked pair of 0 and 1000 comes back as 500 and 500, `:flat`, from both `clean` and `segment`. The ticket's one median would give about 1 and 999. This is the open question in NOTES.md.
2. **An even area lowers the estimate long before "most" readings are equal.** A picture of 256 × 256 is 20, with a disc of 30 and a noise of 1. With its left 30% padded with exact zeros, the estimate is 0.52, and there are 430 segments for three true ones. At 47% it's 0.11, with 11,941 segments, where a noise of 1 gives three. README.md warns only of an estimate of 0.
3. **Readings that are never directly linked aren't cleaned with `none`.** A noisy step of 1,000 nodes with every other one unknown has an estimate of 0, and is `:matched_noise` with 500 segments. A noise of 1 gives two. Whole numbers with a noise of 0.5 go the same way: 15,212 segments for 65 true ones.
4. **A long tail makes `none` fail.** The signal `exp(-i / 10)` for i below 1,000, with or without 1% of noise, gets an estimate of 2e-23 and `NotConverged`. A picture of 256 × 256 of `exp(-r² / 200)` runs out of iterations after 35 s or more. NOTES.md allows that for so fine a noise, but here the package chose it. README.md warns only of readings that differ by rounding, which these don't.
5. **One very weak link can fail the whole call.** `[0, 76]` with a noise of 2 and the usual edge-aware weight, `exp(-76² / 8)` or 3e-314, gives `NotConverged`. A weight of 0 or 1e-300 works. It struck about 1 in 400 drawn graphs that had such weights. NOTES.md names it, but README.md just allows weights from 0.

### What was tried
All of it went through a caller that isn't committed.
- Over 100,000 drawn graphs of up to 1,500 nodes, in ten shapes, with ties, whole numbers, heavy tails, offsets, unknown nodes, uneven weights and varied options. Separate code checked the estimate, that each region has a reading, and that no pair of segments could still be joined. Only item 5 and one noise that was finer than its floats failed to converge.
- 60,000 small graphs of extreme numbers and options, with no panic and no negative or NaN score. An empty graph, and one with no readings.
- 5,000 small graphs, finished and cut off, against a separate solver. The gap was always a bound.
- Pictures of up to 1000 × 1000 with holes, hot pixels, high contrast, slopes and uneven weights, and a volume. Signals, stars, wheels, trees and many small parts, at 200,000 nodes. The limits of 2^32 nodes and 2^31 links don't fit in memory here.

## 2027-01-09, at 9cb8f15
A second review of the same code, which looked where the first didn't. One bug, a failure to converge on unusual input. No wrong answer or panic was seen. Times are on four cores.

### Bug: a picture with few readings fails at a hundredth of the span that NOTES.md allows
**Input.** `clean(values, grid([256, 256]), 1.0)`. Every node is `none`, but for 0 at (64, 64) and 1e8 at (192, 192).

**The right answer** is `:matched_noise` at a strength of 0.25, with the two readings cleaned to 1 and 99,999,999, since each has four links. Floats hold those exactly. NOTES.md excuses only a span of "more than about 1e10 times the noise", and README.md names 1e12. With 1e7 in place of 1e8, it converges in 3 s.

**What it did.** It used all 100,000 iterations, and failed after 50 s with `NotConverged` and a gap of 2.3e-5, where 2e-5 is needed. The gap was the same after 10,000. A span of 1e9 fails too, and so does one of 1e4 with a `tolerance` of 1e-9. A larger picture seems to fail sooner: at 1000 × 1000, a span of 1e7 hadn't converged when it was cut off at 10,000 iterations, after 208 s.

### For the owner to decide
1. **The true noise can erase a large feature that `none` finds.** A picture of 1000 × 1000 with a noise of 1 has a square of 200 × 200 that's 0.6 high. Given a noise of 1, it was `:flat`, with one segment, in each of three draws. With `none`, or a `noise_tolerance` of 0.005, it has its two segments. At 256 × 256, a square of 10 × 10 that's 3 high was lost in two draws of three. README.md warns only about small features and thin ones.
2. **With `none`, a picture of whole numbers can take minutes.** A picture of 1000 × 1000 has a disc of radius 333 that's 10 high, plus a noise of 1.7, and is rounded. Its estimate is 2. Eight draws took 63 s to 87 s, one took 36 s, and one took 194 s. Given 1.7 it takes 5 s, and unrounded with `none` it takes 4 s. README.md says that such an estimate is rough, and gives "about a minute" for a noise that's 10% high. That case took 29 s on one draw and 131 s on another.
3. **One very heavy link leaves false segments all over its part.** A disc on a picture of 256 × 256, with the right noise, has two segments. With one more link 0–1 of weight 1e9, to tie two pixels together, four draws had 15 to 29. That follows from `border / total` in the joining rule, but it isn't among README.md's limits.

### What was tried
All of it went through a caller that isn't committed.
- 300 graphs of up to 5,000 nodes that were built from a known best answer, half of them with many ties. With tight tolerances, every value was within 5e-6 of the noise from that answer.
- 9,836 drawn graphs of about 1,500 to 16,000 nodes, with offsets, spikes, whole numbers, unknown nodes, uneven weights, and loose and tight options. Each converged in under 10,000 iterations.
- Nearest-neighbor, complete, power-law, community and bipartite graphs, a hypercube, and trees with only their leaves observed. Strips of 100,000 with runs of unknown nodes, and smooth signals and rings of 300,000. The slowest took 17 s.
- Pictures and signals with only 2 to 1,000 readings, and pictures with no noise and many ties.
- One argument at a time: each option and `caution` across its range, the noise from 1e-6 to 3 times the true one, shuffled links, and added lone nodes.
- README.md's three examples, which print what it says, and the demo.
