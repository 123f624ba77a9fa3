# Reviews

## 2027-01-09, at 3e92550
One bug, which is about time. No wrong answer or panic was seen. Times are on four cores.

### Bug: a picture with a block of unknown nodes takes minutes
**Input.** `clean(values, grid([1000, 1000]), none)`. Node by node, a reading is `rng.normal()` from `random.new(3)`, plus 5 if it's less than 333 from (500, 500). Then each node with x < 400 is made `none`, like the sea on a map of land readings.

**The right answer** takes seconds. The picture takes 3 s with nothing unknown, and README.md gives 11 s for it "with 30% unknown". It takes 2 s with the unknown nodes' links left out, and on another draw that moved the observed nodes' values by only 0.03, by root mean square.

**What it did.** It took 199 s and 8,540 iterations to return `:matched_noise`. Two other draws took 173 s and 227 s. Given a noise of 1, it took 73 s. With a noise of 1 on other draws, x < 300 unknown took 53 s (30% scattered took 22 s), and a scattered 99% took 188 s.

### For the owner to decide
README.md or NOTES.md names each of these gaps, at least in part, but each can hurt a user.
1. **A part of just two linked readings always loses its contrast with `none`,** since its own jump is its estimate. Beside a picture of 256 × 256 with a noise of 1, a linked pair of 0 and 1000 comes back as 500 and 500, `:flat`, from both `clean` and `segment`. The ticket's one median would give about 1 and 999. This is the open question in NOTES.md.
2. **An even area lowers the estimate long before "most" readings are equal.** A picture of 256 × 256 is 20, with a disc of 30 and a noise of 1. With its left 30% padded with exact zeros, the estimate is 0.52, and there are 430 segments for three true ones. At 47% it's 0.11, with 11,941 segments, where a noise of 1 gives three. README.md warns only of an estimate of 0.
3. **Readings that are never directly linked aren't cleaned with `none`.** A noisy step of 1,000 nodes with every other one unknown has an estimate of 0, and is `:matched_noise` with 500 segments. A noise of 1 gives two. Whole numbers with a noise of 0.5 go the same way: 15,212 segments for 65 true ones.
4. **A long tail makes `none` fail.** The signal `exp(-i / 10)` for i below 1,000, with or without 1% of noise, gets an estimate of 2e-23 and `NotConverged`. A picture of 256 × 256 of `exp(-r² / 200)` runs out of iterations after 35 s or more. NOTES.md allows that for so fine a noise, but here the package chose it. README.md warns only of readings that differ by rounding, which these don't.
5. **One very weak link can fail the whole call.** `[0, 76]` with a noise of 2 and the usual edge-aware weight, `exp(-76² / 8)` or 3e-314, gives `NotConverged`. A weight of 0 or 1e-300 works. It struck about 1 in 400 drawn graphs that had such weights. NOTES.md names it, but README.md just allows weights from 0.

### What was tried
All of it went through a caller that isn't committed.
- Over 100,000 drawn graphs of up to 1,500 nodes, in ten shapes, with ties, whole numbers, heavy tails, offsets, unknown nodes, uneven weights and varied options. Separate code checked the estimate, that each region has a reading, and that no pair of segments could still be joined. Only item 5 and one noise that was finer than its floats failed to converge.
- 60,000 small graphs of extreme numbers and options, with no panic and no negative or NaN score. An empty graph, and one with no readings.
- 5,000 small graphs, finished and cut off, against a separate solver. The gap was always a bound.
- Pictures of up to 1000 × 1000 with holes, hot pixels, high contrast, slopes and uneven weights, and a volume. Signals, stars, wheels, trees and many small parts, at 200,000 nodes. The limits of 2^32 nodes and 2^31 links don't fit in memory here.
