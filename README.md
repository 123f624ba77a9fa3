# denoise

Removes noise from values on any grid or graph, and keeps their edges. Give it a value for each node (or `none` if it's unknown), weighted links, and the noise's standard deviation (or `none` to have it [estimated](#estimating-the-noise)). It returns cleaned values, the flat regions that they form, and a bound on how far they are from the best. It can also join those regions into the real ones, and give their true levels ([Segments](#segments)).

Add it to a program with `stet add PATH/TO/THIS/FOLDER local/denoise`.

```stet
import local/denoise

fn main() {
  readings: List<F64?> = [1.2, 0.8, none, 1.0, 5.1, 4.7, 5.2]
  cleaned = denoise.clean(readings, denoise.grid([readings.size]), 0.25)
  for region in cleaned.regions {
    Console.print("nodes {region.nodes} are {region.value?.to_fixed(1) else "unknown"}")
  }
}
```
```text
nodes [0, 1, 2, 3] are 1.2
nodes [4, 5, 6] are 4.8
```

For a picture, use `denoise.grid([width, height])` with the pixels in rows. For any other graph, list links such as `denoise.Link { from: 0, to: 5, weight: 2.0 }`. A heavier link holds its two nodes together more firmly. [demo/main.stet](demo/main.stet) cleans a small picture and draws it as text. Build it with `stet build demo/main.stet -o tmp/demo`.

## What it computes
It minimizes this score, by paired primal and dual updates:

    Σ observed nodes (cleaned − observed)² / 2  +  strength × Σ links weight × |jump across the link|

Each connected *part* of the graph gets its own strength, which is tuned until the root mean square of what was removed equals the noise. If the noise that's used is too low some noise stays, and if it's too high real contrast is lost, so it's safer to err low.

A part whose readings spread no more than the noise, by root mean square about their mean, is flattened to that mean. So a faint feature can still be lost if the noise is overstated, or if the feature is too small to show in its part's spread. Pure noise can fall on either side of that line, and is then either flattened at once or tuned in a picture's usual time.

The tuning stops short of the noise if it would move any reading by more than the *cap*, which is `change_limit × noise`. That keeps a cell, a defect or a spike that's tiny beside its part. The rule has its limits:
- A small feature that's fainter than the cap can still be lost.
- A bright one can lose up to the cap in height. On an even picture, a spot that stands 10 times the noise above the rest can come back at 4.
- One wild reading can leave more noise in its whole part, since the part has only one strength. So mark it as unknown.

With a noise of 0, the readings are returned unchanged, and each unknown node takes the nearest one. A link's length is 1 / its weight, after repeats are added up. Distances are as floats work them out, and a tie may go either way. A small noise gives the fill with the least weighted jumps instead, which puts each border on the weakest links, however far those are from the readings.

| Call | What it does |
|-|-|
| `clean(values, links, noise, options)` | Returns a `Cleaned`. It fails with an `InputError`, or with `NotConverged` if a part runs out of iterations. `noise` may be `none`, and `options` may be left out. |
| `clean_best_effort(…)` | The same, but returns such a part as it stands. Ask `is_converged()`. |
| `segment(values, links, noise, options, caution)` | Cleans and fails as `clean` does, and returns a `Segmented`, which is described below. The last two may be left out. |
| `grid(sizes)` | Returns the links of a grid with any number of axes. It fails with `:too_large` if there would be more than `clean` accepts. |

| In a `Cleaned` | |
|-|-|
| `values` | One for each node. It's `none` only in a part where nothing was observed. |
| `regions`, `region_of` | Each flat region's `value` and `nodes`, and each node's region. |
| `gap()` | The primal score less the dual score. At the chosen strengths, no values score better by more than this. |
| `parts`, `part_of` | Each part's `nodes`, and a `report` of its `outcome`, `noise`, `strength`, `primal_score`, `dual_score()`, `gap`, `removed`, `largest_change` and `iterations`. |

An outcome is `:matched_noise`, `:flat` (the part became its mean, which removed no more than the noise), `:at_limit` (the cap stopped it short of the noise) or `:out_of_iterations`. The first three count as converged, and keep to the cap. The last may be above it. `largest_change` is the greatest distance between a reading and its cleaned value. `noise` is the one that was used, whether given or estimated.

| In `Options` | Default | |
|-|-|-|
| `tolerance` | 1e-5 | A part has converged once its gap is at most `tolerance × observed nodes × noise²`. |
| `noise_tolerance` | 0.01 | How far what's removed may be from the noise, as a fraction of it. It's also how far below the cap an `:at_limit` part's largest change may be. It allows nothing above the cap, and a `:flat` part nothing above the noise. |
| `max_iterations` | 100,000 | The most updates for each part, over all the strengths that are tried. |
| `change_limit` | 6 | The most that a reading may be moved, as a multiple of the noise. It's at least 1, and may be infinite. With a noise of 0 it changes nothing. |

Values can be up to ±1e100, weights from 0 to 1e100, and the noise 0 or from 1e-100 to 1e100, so that squares fit in a float. There can be up to 2^32 nodes and 2^31 links.

In a part with unknown nodes, floats also limit the *span* from its lowest reading to its highest. The gap counts the rounding at each unknown node times that span, so beyond this limit the part can run out of iterations:

| Its weights | The span can be about | At the default `tolerance` |
|-|-|-|
| All the same | 1e15 × `tolerance` × noise | 1e10 × noise |
| Uneven | 1e13 × `tolerance` × noise | 1e8 × noise |

Those were measured with just a few readings, on pictures of up to 1000 × 1000 and strips up to 16,000 nodes long. The limit can be lower where readings are further apart than that, or where weights differ by many powers of ten. So mark a missing reading as `none`, and not with a huge number.

On four cores, a picture of 1000 × 1000 takes about 2 s and 330 MB, and one of 3000 × 3000 takes 17 s. Unknown nodes and very wide regions take longer: the smaller picture takes 10 to 30 s with a scattered 30% unknown, and 23 s with the noise overestimated by 10% and no cap. A part that meets the cap may need a second search for its strength, which takes that last one to about a minute. With a noise of 0 and uneven weights, filling in the two pictures takes about 1.5 s and 30 s.

A block of unknown nodes, such as the sea on a map, is solved by minimum cuts. With its left 40% unknown, the smaller picture takes 5 to 9 s, whether the noise is given or estimated, and the larger about 110 s. A lake or a strait takes about as long, and an island or many islands up to 20 s. In a part with a cycle, connected unknown nodes count as a block if one of them is more than 8 links from any reading, or if under 1% of their part's nodes have readings. Those cuts begin after 30 updates, and don't count toward `max_iterations`.

An update moves flow only one link, so wide regions take many. A part with no cycle, such as a signal, takes a shortcut and usually needs about 100, and a repeated link doesn't count as a cycle. A part that's still going after `1000 + 4 × √nodes` updates, or 200 if it has no cycle, is finished exactly by minimum cuts. So a ring or a narrow strip of 100,000 values needs about 3,000 updates and a second or two. A `max_iterations` that's lower than that start leaves these cuts out.

## Estimating the noise
If you don't know the noise, pass `none` for it to `clean`, `clean_best_effort` or `segment`.

```stet
import local/denoise

fn main() {
  readings: List<F64?> = [1.2, 0.8, none, 1.0, 5.1, 4.7, 5.2]
  cleaned = denoise.clean(readings, denoise.grid([readings.size]), none)
  for part in cleaned.parts {
    Console.print("the noise is about {part.report?.noise.to_fixed(1) else "unknown"}")
  }
}
```
```text
the noise is about 0.4
```

The estimate is the median of the absolute differences between linked readings, or the lower of the two in the middle. Two readings are linked if a link of positive weight joins their nodes directly. They count once, whatever the weight and however often the link is listed, and a link from a node to itself doesn't count. The median isn't scaled, so on normal noise it's about 5% low, which is the safe side. The estimate is 0 if there are no differences, or if the median is below 1e-100 or below 1e-12 times the largest absolute reading in its part. So readings that are smooth, or that differ only by rounding, can come back unchanged. A median above 1e100 gives 1e100.

Each part gets its own estimate, so that none can change another's answer. It then gets just the values, report and segments that it would if you passed that number. A part of just two linked readings has their difference as its estimate, and so becomes its mean, unless that estimate is 0. To use one noise for all the parts, pass a number.

It has its limits:
- It's rough with few readings, and so in a small part of a large graph. It's also rough for whole numbers with a noise of 3 or less.
- Any even area, padded or saturated, lowers it. With the left 30% of a noisy picture padded with zeros, it's about half of the noise, which leaves hundreds of false segments. Mark such an area as unknown, or pass the noise.
- It's 0 if most linked readings are equal, and then nothing is removed.
- It's too low if neighbors share their noise, and too high on slopes or fine detail.
- One huge reading, of more than 1e12 times the noise, makes it 0 and so leaves its whole part uncleaned. Mark that reading as unknown, or pass the noise.

Estimating adds about 0.2 s on a picture of 1000 × 1000, and 1.3 s on one of 3000 × 3000.

## Segments
Prefer `segment` if you want to count regions or measure their levels, and the truth is made of flat pieces. `clean` leaves many small regions that are only noise, and its penalty takes contrast away. Prefer `clean` if the truth has slopes or faint detail, or if you need the gap to be about your values.

```stet
import local/denoise

fn main() {
  readings: List<F64?> = [1.2, 0.8, none, 1.0, 5.1, 4.7, 5.2]
  segmented = denoise.segment(readings, denoise.grid([readings.size]), 0.25)
  for segment in segmented.segments {
    Console.print("nodes {segment.nodes} are {segment.value?.to_fixed(1) else "unknown"}")
  }
}
```
```text
nodes [0, 1, 2, 3] are 1.0
nodes [4, 5, 6] are 5.0
```

| In a `Segmented` | |
|-|-|
| `cleaned` | Just what `clean` returns. The gap and the reports are about these values alone. |
| `segments` | In the order of their first nodes. Each has its `value`, its `nodes` in order, and `observed`, its count of readings. |
| `segment_of`, `values` | Each node's segment, and that segment's value. |

Each region starts as a segment. Two are neighbors if a link of positive weight joins them. If they have a and b readings:

    contrast = (difference of the means of their readings / noise)² / (1/a + 1/b)
    bar      = caution × (3 × ln N + 4 × N × border / total)

N is the count of readings in their part, `border` is the sum of the weights between the two, and `total` is the sum of all the weights in their part. A link from a node to itself counts in neither. Two neighbors can be joined if their contrast is below their bar, and no reading of theirs would be further than the cap from their joint mean. Joining goes on until no pair can be joined. Pairs with a lower `contrast / bar` go first, though that order is only approximate around a segment that has more than 32 neighbors. The same input always gives the same answer.

`caution` is 1 by default. A greater one joins more readily, and at 0 nothing is joined. Unless it's from 0 to 1e100, the call fails with `:bad_caution` before any cleaning.

A segment's value is the mean of its readings. But a region that was never joined keeps its cleaned value if its mean is further than the cap from one of its readings. A part with nothing observed is one segment with no value. With a noise of 0, the segments are just the regions, with just their values.

It has its limits:
- A region is never split, so a feature that cleaning lost stays lost.
- A faint, thin feature can be joined away.
- A smooth slope becomes a few steps.
- A wild reading becomes a segment, at its full height.
- An understated noise can leave false segments. A picture of 256 × 256 with four true ones got a fifth in 11 of 300 draws when the noise was 10% low, and in none of 100 when it was right or 5% high.

On a picture of 1000 × 1000, joining adds about 1 s for 200,000 regions or 50,000 specks, and up to 6 s if nearly every pixel is a region. On one of 3000 × 3000 with two million regions it adds 16 s, and the whole call takes 3.3 GB.

## What's proved
The proofs assume the claims of Stet's own libraries, and that parallel work gives a plain loop's result. Numbers are as floats work them out. "The noise" is the one in a part's report, whether given or estimated.

They don't say that cleaning converges, or that cleaning and joining never panic. They also don't say that a small gap means a good answer: the gap is proved to come from the package's formula, but that the formula is a true bound is [only tested](#whats-only-tested).

For `clean` and `clean_best_effort`:
- Every node is in exactly one region and has that region's value. A region is connected, and two nodes with the same value share a region if a link of positive weight joins them.
- The parts are exactly the sets of nodes that links of positive weight connect. Parts and regions are in the order of their first nodes.
- Each cleaned value lies between two readings of its own part. A node is left unknown only if its part has no reading.
- A part's values and report depend only on its own readings and links, the noise that you pass (or `none`) and the options. In any other graph, a part with the same readings and links in the same order gets the same ones, to the last bit ([proved.stet](proved.stet)).
- A report's `noise` is one that you could have passed, and exactly yours if you gave one. Otherwise it's the estimate described above, from its part's own readings and links ([src/estimate.stet](src/estimate.stet)).
- An estimated noise is 0, or at least 1e-12 times the largest absolute reading in its own part.
- A part whose noise was estimated has the same values and report, to the last bit, as in a call that passes that number ([proved.stet](proved.stet)).
- A report describes the values that were returned. `removed` is the root mean square of the changes to its part's readings, `largest_change` is the greatest of them, and `primal_score` is the score above, at the reported strength ([src/scoring.stet](src/scoring.stet)).
- A report's `gap` is worked out for those same values and that strength. `gap()` is the sum of the parts' gaps.
- A part is reported as converged only if its gap meets `tolerance`, and no reading was moved by more than the cap, `change_limit × noise`.
- A part is `:matched_noise` only if `removed` is within `noise_tolerance` of the noise.
- A `:flat` part has one value and an infinite strength, and its `removed` is at most the noise.
- A part is `:at_limit` only if some reading was moved by at least `(1 − noise_tolerance) × cap`, and `removed` is below `(1 − noise_tolerance) × noise`.
- A part is `:out_of_iterations` only if its answer qualifies as neither `:matched_noise` nor `:at_limit`.
- A report's `iterations` is at most `max_iterations`, and equals it if the part is `:out_of_iterations` with a noise above 0. That this counts the updates that were really made isn't proved.
- With a noise of 0, no reading is changed.
- If every part converged, `clean` returns what `clean_best_effort` does. Otherwise it fails with that answer's gap.
- Input is refused if it's outside the limits above, a link names a missing node, a tolerance isn't strictly between 0 and 1, `max_iterations` is below 1, or `change_limit` isn't at least 1. No other input is refused.

For `segment`:
- Its `cleaned` is what `clean` returns. It refuses just the input that `clean` does, and a `caution` that's out of range. Otherwise it fails only if a part ran out of iterations, with the same gap.
- Every node is in exactly one segment and has that segment's value. A segment is connected and is made of whole regions, and `observed` is its count of readings. Segments are in the order of their first nodes.
- A segment's value lies between two readings of its part, and is within the cap of each of its own readings. It has no value only if its part has no reading.
- A part's segments and their values depend only on its own readings and links, the noise that you pass (or `none`), the options and the caution. If its noise was estimated, they're the same as in a call that passes that number ([proved.stet](proved.stet)).
- With a noise of 0, no regions are joined, and the values are the cleaned ones.

It isn't proved that the right regions are joined, or that a segment's value is its mean. Each call checks that no two neighbors are left that could be joined, but the means, weights and formulas in that check are only tested.

It's also proved that cleaning a part can't loop forever, and that `grid` always ends and never panics, as long as memory lasts. A grid at the limit needs about 50 GB.

## What's only tested
- That the gap's formula is the primal score less the dual score, and so a true bound. It's compared with a plain version on graphs of up to 20,000 nodes. The gap is computed in ordinary floats, so it's a bound up to rounding. It also needs a strength that isn't negative or NaN, which is only tested too.
- That answers are within their gap of the best, whether they converged or were cut off. They're compared with a brute-force solver on five nodes, and with a separate one that uses minimum cuts on random graphs, signals, rings and strips of up to 3,000 values, and pictures of up to 18,000 nodes. One of those has a block of unknown nodes.
- That it converges, on random graphs, long signals, rings and strips, weights of very different sizes, small bright features, blocks of unknown nodes, a few readings at the spans above, smooth readings with `none`, and pictures of up to a million nodes. It doesn't where floats are too coarse, as beyond those spans.
- That masked maps of a million nodes take under 30 s. [slow/masks.stet](slow/masks.stet) times six shapes, and is run by hand.
- That a part which stays well under the cap gets just the answer that it would with no cap.
- That a part is flattened whenever its spread and the cap allow it, that its value is then its mean, and which values unknown nodes take. With a noise of 0, those are compared with a plain search for the nearest reading.
- That the estimate is near the true noise, on two pictures of 256 × 256, one of them partly unknown. It's also compared with a plain model, on graphs of up to 30 nodes and on extreme numbers.
- That a link's direction changes nothing, and that repeats give the same answer as one link of their total weight.
- That `clean` and `clean_best_effort` don't panic, even on extreme numbers. Most indexes, and that no cleaned value is NaN, are checked at run time.
- That a segment's value is its mean, that only pairs which the rule allows are joined, that none is left, and their order. Graphs of up to 30 nodes are compared with a plain model that joins in the exact order. On crowded graphs and a picture of 256 × 256, the model checks just the values and that no pair is left.
- That `segment` ends and doesn't panic, even on extreme numbers, and that it takes seconds on pictures of a million nodes.
- That `grid` makes the right links, and refuses just the grids that are too large.
- The default options and caution, and which `InputError` is given.
