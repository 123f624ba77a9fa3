# denoise

This package removes noise from readings on a signal, a picture or any other graph, and keeps the real edges that blurring would smear. It suits data whose truth is mostly flat pieces with sharp borders, and some of the readings may be missing.

- `clean` returns cleaned values, the flat regions that they form, and a bound on how far they are from the best. Prefer it if the truth has slopes or faint detail.
- `segment` goes on to join the regions that differ only by noise, and gives each *segment* the mean of its readings. Prefer it if you want to count the pieces or measure their levels, since `clean` leaves many small regions and takes some contrast away.

## Getting started
Add the package to a program with `stet add PATH/TO/THIS/FOLDER local/denoise`.

```stet
import local/denoise

fn main() {
  readings: List<F64?> = [1.2, 0.8, none, 1.0, 5.1, 4.7, 5.2]
  links = denoise.grid([readings.size])
  noise = 0.25

  for region in denoise.clean(readings, links, noise).regions {
    Console.print("region {region.nodes} is {region.value?.to_fixed(1) else "unknown"}")
  }

  for segment in denoise.segment(readings, links, noise).segments {
    Console.print("segment {segment.nodes} is {segment.value?.to_fixed(1) else "unknown"}")
  }
}
```
```text
region [0, 1, 2, 3] is 1.2
region [4, 5, 6] is 4.8
segment [0, 1, 2, 3] is 1.0
segment [4, 5, 6] is 5.0
```

Both calls take the same three things.

1. **The readings** have a number for each node, or `none` if it's unknown.
2. **The links** say which nodes are neighbors. For a picture, use `denoise.grid([width, height])` with the pixels in rows. For any other graph, list links such as `denoise.Link { from: 0, to: 5, weight: 2.0 }`. A heavier link holds its nodes together more firmly. Links have no direction and repeats add up, and one of weight 0 or from a node to itself doesn't count.
3. **The noise** is the standard deviation of a reading's error. If it's too low some noise stays, and if it's too high real contrast is lost, so it's safer to err low. Pass `none` to have it [estimated](#estimating-the-noise).

Each connected *part* of the graph is cleaned by itself. No reading is moved by more than the *cap*, which is six times the noise by default.

[demo/main.stet](demo/main.stet) cleans a small picture and draws it as text. Build it with `stet build demo/main.stet -o tmp/demo`. Before you rely on an answer, read the [limits](#limits) and [what's proved](#whats-proved).

## The calls
| Call | What it does |
|-|-|
| `clean(values, links, noise, options)` | It returns a `Cleaned`. It fails with an `InputError`, or with `NotConverged` if a part runs out of iterations. |
| `clean_best_effort(values, links, noise, options)` | It returns such a part as it stands, so ask the result's `is_converged()`. |
| `segment(values, links, noise, options, caution)` | It cleans and fails as `clean` does, and returns a `Segmented`. A greater `caution` joins more readily, and 0 joins nothing. |
| `grid(sizes)` | It returns the links of a grid with any number of axes, or fails with `:too_large`. |

You can leave out `caution`, which is 1 by default, and `options`.

| In `Options` | Default | What it sets |
|-|-|-|
| `change_limit` | 6 | The cap is `change_limit × noise`. It's at least 1, and may be infinite. |
| `tolerance` | 1e-5 | A part's gap has to be at most `tolerance × readings × noise²`. |
| `noise_tolerance` | 0.01 | What's removed may differ from the noise by this fraction. |
| `max_iterations` | 100,000 | Each part gets at most this many updates in all. |

A `Cleaned` has `values`, with one for each node. It lists its `regions` and its `parts`, and `region_of` and `part_of` give each node's. At the chosen strengths, no values score better than these by more than its `gap()`.

A part's `report` has the `noise` that was used, along with its `strength`, `primal_score`, `dual_score()`, `gap`, `removed`, `largest_change` and `iterations`. Its `outcome` is one of these, of which the first three count as converged:
- `:matched_noise` means that what was removed is the size of the noise.
- `:flat` means that the part became its mean, which removed no more than the noise.
- `:at_limit` means that the cap stopped it short of the noise.
- `:out_of_iterations` means that it didn't converge, and its values may be beyond the cap.

A `Segmented` has `values`, `segments` and `segment_of`. Each segment has its `value`, its `nodes`, and the count of its readings as `observed`. `cleaned` holds what `clean` returns, whose gap and reports aren't about the segments' values.

## How it works
### Cleaning
The package minimizes this score, by paired primal and dual updates:

    Σ observed nodes (cleaned − observed)² / 2  +  strength × Σ links weight × |jump across the link|

The *gap* is this primal score less the dual one. Each part's strength is tuned until the root mean square of what was removed equals the noise, unless the cap stops it first. If the cap allows it, a part whose readings spread no more than the noise about their mean is flattened to that mean. Pure noise can fall on either side of that line.

With a noise of 0, the readings are returned unchanged, and each unknown node takes the nearest one, where a link's length is 1 / its weight. A small noise instead puts each border on the weakest links, however far those are from the readings.

### Joining regions
Each region starts as a segment. For two linked segments that have a and b readings:

    contrast = (difference of the means of their readings / noise)² / (1/a + 1/b)
    bar      = caution × (3 × ln N + 4 × N × border / total)

N is the count of readings in their part, `border` is the sum of the weights between the two, and `total` is the sum of the weights in their part. They can be joined if their contrast is below their bar, and none of their readings is beyond the cap from their joint mean. Pairs with a lower `contrast / bar` go first, and joining goes on until none is left.

A region that was never joined keeps its cleaned value if its mean is beyond the cap from one of its readings.

### Estimating the noise
A part's estimate is the median of the absolute differences between its directly linked readings, or the lower of the two in the middle. Each pair counts once, whatever its weight. On normal noise that's about 5% low, which is the safe side. The estimate is at most 1e100. It's 0 if there are no differences, or if the median is below 1e-100 or below 1e-12 times the part's largest absolute reading.

## Limits
### When cleaning
- A faint feature can be lost if the noise is overstated, or if it's small beside its part and fainter than the cap.
- A small, bright feature can lose up to the cap in height, so a spot of 10 times the noise can come back at 4.
- One wild reading can leave more noise in its whole part, which has only one strength. Mark it as unknown.
- A link weaker than about 1e-300 can fail the call. Pass 0 for its weight.

### When segmenting
- A region is never split, so a feature that cleaning lost stays lost. A faint, thin one can also be joined away.
- A smooth slope becomes a few steps, and a wild reading becomes a segment at its full height.
- An understated noise can leave false segments. With the noise 10% low, a picture of 256 × 256 with four true ones got a fifth in 11 of 300 draws.
- An overstated noise can fill a narrow inlet. A reading that's then beyond the cap from its region's mean can keep that region from being joined. With the noise 5% high, two touching discs on 256 × 256 got 20 to 25 segments for two in six of ten draws.
- One very heavy link can leave false segments all over its part. A weight of 1e9 left up to 26 for two, on 256 × 256.

### With a noise of `none`
Pass the noise yourself if any of these applies.
- The estimate is rough with few readings, as in a small part of a large graph. A part of just two linked readings becomes their mean, unless its estimate is 0.
- It's also rough for whole numbers with a noise of 3 or less. A noise of 1.7 is estimated at 2, and a picture of 1000 × 1000 then takes a minute or so in place of 3 s.
- It's too low if neighbors share their noise, and too high on slopes or fine detail.
- Any even area, padded or saturated, lowers it. Padding 30% of a picture with zeros halves it, which leaves hundreds of false segments. Marking that area as unknown avoids this.
- A part isn't cleaned if its readings are never directly linked, or if most linked ones are equal, since its estimate is then 0. Smooth readings, and those that differ only by rounding, can come back unchanged too.
- One reading of more than 1e12 times the noise also leaves its whole part uncleaned, unless you mark it as unknown.

### Numbers
Readings can be up to ±1e100, and weights and `caution` from 0 to 1e100. The noise is 0, or from 1e-100 to 1e100. Both tolerances are strictly between 0 and 1, and `max_iterations` and `change_limit` are at least 1. There can be up to 2^32 nodes and 2^31 links, though a grid of that size needs about 50 GB.

A part with unknown nodes can run out of iterations if its readings span too much. With equal weights, the span can be about `1e15 × tolerance × noise`, and with uneven ones about `1e13 × tolerance × noise`. By default those are 1e10 and 1e8 times the noise. They were measured with a few readings, on pictures of up to 1000 × 1000 and strips of up to 16,000 nodes, and can be lower on larger graphs or where weights differ by many powers of ten. So mark a missing reading as `none`, and not with a huge number.

### Time and memory
These were measured on four cores.

| The job | 1000 × 1000 | 3000 × 3000 |
|-|-|-|
| Cleaning a picture | 2 s and 330 MB | 17 s |
| With a scattered 30% unknown | 10 to 30 s | |
| With its left 40% unknown | 5 to 9 s | 110 s |
| With a lake or a strait unknown | 5 to 9 s | |
| With an island or many islands | up to 20 s | |
| With the noise 10% too high | a minute, or 23 s with no cap | |
| Filling it in, with a noise of 0 and uneven weights | 1.5 s | 30 s |
| Estimating the noise | 0.2 s more | 1.3 s more |
| Joining, with a region for every five pixels | 1 s more | 16 s more, and 3.3 GB in all |
| Joining, with a region for nearly every pixel | up to 6 s more | |

Wide regions take many updates. A part with no cycle, such as a signal, usually needs only about 100, but a ring or a narrow strip of 100,000 nodes needs about 3,000, which takes a second or two.

## What's proved
The proofs assume the claims of Stet's own libraries, and that parallel work gives a plain loop's result. Numbers are as floats work them out, and "the noise" is the one in a part's report. The claims are in [denoise.stet](denoise.stet), and those that compare two calls are in [proved.stet](proved.stet).

**The pieces fit together.**
- The parts are exactly the sets of nodes that links of positive weight connect.
- Every node is in exactly one region and one segment, and has their values. Both are connected, and linked nodes with the same cleaned value share a region.
- A segment is made of whole regions, and `observed` is its count of readings.
- Parts, regions and segments are in the order of their first nodes, and list their nodes in order.

**The values stay near the readings.**
- Each cleaned value, and each segment's value, lies between two readings of its own part. It's `none` only if that part has no reading.
- In a part that converged, no reading is beyond the cap from its cleaned value or from its segment's value.
- With a noise of 0, no reading is changed, and the segments are just the regions, with their values.

**Parts are independent.**
- A part's values, report and segments depend only on its own readings and links, in their order, and on the noise, options and caution that you pass. That holds to the last bit.
- The noise is one that you could have passed, and exactly yours if you gave one. Otherwise it's the estimate described above, and the part gets just what it would if you passed that number.

**A report describes the values that were returned.**
- `removed` is the root mean square of the changes to the readings, and `largest_change` is the greatest of them. `primal_score` and `gap` are worked out for those values at the reported strength, and `gap()` is the sum of the parts' gaps.
- A part counts as converged only if its gap meets `tolerance`.
- It's `:matched_noise` only if `removed` is within `noise_tolerance` of the noise.
- It's `:flat` only if it has one value and an infinite strength, and `removed` is at most the noise.
- It's `:at_limit` only if some reading was moved by at least `(1 − noise_tolerance) × cap`, and `removed` is below `(1 − noise_tolerance) × noise`.
- It's `:out_of_iterations` only if it qualifies as neither `:matched_noise` nor `:at_limit`. `iterations` then equals `max_iterations` if the noise is above 0, and is never more.

**A call fails only when it should.**
- Input is refused just if it's outside the ranges under [Numbers](#numbers), or a link names a missing node.
- Otherwise `clean` and `segment` fail just if a part ran out of iterations, and give the gap that was left. If they succeed, their cleaned values and reports are those of `clean_best_effort`.
- Cleaning a part can't loop forever. `grid` always ends and never panics, as long as memory lasts.

## What's only tested
- **It's only tested that the gap is a true bound,** and so that a small gap means a good answer. The proofs say only that it comes from the package's formula. That's compared with a plain version on up to 20,000 nodes, and is a bound up to rounding, for a strength that isn't negative or NaN. Answers are also compared with the best ones, which two separate solvers find on graphs of up to 18,000 nodes.
- **It's only tested that cleaning converges.** The tests cover random graphs, signals, rings, strips, very uneven weights, small bright features, blocks of unknown nodes, the spans above, and pictures of a million nodes. [slow/masks.stet](slow/masks.stet), which is run by hand, checks that six masked maps of that size each take under 30 s.
- **It's only tested that the right regions are joined,** in the right order, and that a segment's value is its mean. Graphs of up to 30 nodes are compared with a plain model, which also checks the values and the pairs that are left on larger ones. Each call checks that no two neighbors could still be joined, but the means, weights and formulas in that check are only tested.
- **It's only tested that the calls don't panic,** even on extreme numbers, and that `segment` ends.
- Tests alone show that the estimate is near the true noise, that a part is flattened to its mean whenever it can be, and which values unknown nodes take.
- They also show that a part well under the cap gets the answer that it would with no cap, that a link's direction changes nothing, and that repeats act as one link of their total weight.
- The links that `grid` makes and the grids that it refuses, the defaults, and which `InputError` is given are only tested too. Nothing proves that `iterations` counts the updates that were really made.
