// Small cases of `segment`, whose answers can be worked out by hand.

import denoise { Link, Options }
import ./helpers { has_levels, spike }

fn signal(readings: [F64]) -> List<F64?> { readings.map(reading => some(reading)) }

test "a segment has the mean of its readings, where cleaning took contrast away" {
  readings: List<F64?> = [1.2, 0.8, none, 1.0, 5.1, 4.7, 5.2]
  segmented = denoise.segment(readings, denoise.grid([7]), 0.25)
  expect has_levels(segmented, [1.0, 5.0])
  expect segmented.segments.map(segment => segment.nodes) == [[0, 1, 2, 3], [4, 5, 6]]
  expect segmented.segments.map(segment => segment.observed) == [3, 3]
  expect segmented.segment_of == [0, 0, 0, 0, 1, 1, 1]
  expect segmented.values == segmented.segment_of.map(at => segmented.segments[at].value)
  expect segmented.cleaned == denoise.clean(readings, denoise.grid([7]), 0.25)
  expect segmented.cleaned.regions.map(region => region.value?.to_fixed(2) else "")
    == ["1.16", "4.84"]
}

test "a spike comes back at its full height, unless cleaning lost it" {
  kept = denoise.segment(spike(10.0), denoise.grid([101]), 1.0, caution: each(1.0, 100.0))
  expect has_levels(kept, [0.0, 10.0, 0.0])
  expect kept.cleaned.values[50] is some(peak) and peak.is_near(4.0, 0.06)

  lost =
    denoise.segment(spike(10.0), denoise.grid([101]), 1.0, Options { change_limit: F64.infinity() })
  expect lost.cleaned.regions.size == 1 and has_levels(lost, [10.0 / 101.0])
}

test "a region whose mean is too far from a reading keeps its cleaned value" {
  (readings, links) = (signal([3.0, 0.0, 0.0, 0.0, 20.0]), denoise.grid([5]))
  expect has_levels(denoise.segment(readings, links, 1.5), [0.75, 20.0])

  // The 3 is just the cap from the mean, which is allowed.
  expect has_levels(denoise.segment(readings, links, 1.5, Options { change_limit: 1.5 }), [
    0.75, 20.0,
  ])

  held = denoise.segment(readings, links, 1.5, Options { change_limit: 1.4 })
  expect held.segments.map(segment => segment.value) == [held.cleaned.values[0], 20.0]
  expect held.values[0] is some(level) and level.is_near(1.22, 0.01)
}

test "with no noise, the segments are just the regions" {
  options = Options { change_limit: each(6.0, F64.infinity()) }
  segmented = denoise.segment(signal([0.1, 0.1, 0.1, 0.2]), denoise.grid([4]), 0.0, options, 100.0)
  expect segmented.segments.map(segment => segment.value) == [0.1, 0.2]
  expect segmented.segment_of == [0, 0, 0, 1]
}

test "a part with nothing observed is one segment with no value" {
  links = [Link { from: 0, to: 2 }, Link { from: 1, to: 2, weight: 0.0 }]
  expect denoise.segment([none, 4.0, none], links, 1.0).segments == [
    denoise.Segment { value: none, nodes: [0, 2], observed: 0 },
    denoise.Segment { value: 4.0, nodes: [1], observed: 1 },
  ]
}

expect denoise.segment([], [], 1.0).segments.is_empty()

test "it fails as clean does" {
  links = denoise.grid([101])
  expect denoise.segment(spike(10.0), links, -1.0) fails denoise.InputError.bad_noise
  expect denoise.segment(spike(10.0), links, 1.0, Options {
    max_iterations: 1,
  }) fails denoise.NotConverged { max_iterations: 1, .. }
}

test "a caution that isn't from 0 to 1e100 is refused, before any cleaning" {
  (links, noise) = (denoise.grid([101]), each(0.0, 1.0))
  bad = each(-1.0, F64.nan(), F64.infinity(), 1.1e100)
  expect denoise.segment(
    spike(10.0),
    links,
    noise,
    Options { max_iterations: 1 },
    bad,
  ) fails denoise.InputError.bad_caution
  expect denoise.segment(spike(10.0), links, noise, caution: each(0.0, 1e100)) succeeds
}

expect "{denoise.InputError.bad_caution}" == "caution must be from 0 to 1e100"

// Four readings at each level.
fn steps(levels: [F64]) -> List<F64?> { levels.flat_map(level => List.filled(4, some(level))) }

test "a step is joined just if its contrast is below its bar" {
  links = denoise.grid([8])
  expect has_levels(denoise.segment(steps([0.0, 2.3]), links, 1.0), [1.15])
  expect has_levels(denoise.segment(steps([0.0, 2.35]), links, 1.0), [0.0, 2.35])
  cautious = denoise.segment(steps([0.0, 2.3]), links, 1.0, caution: each(0.9, 0.0))
  expect has_levels(cautious, [0.0, 2.3])
}

test "each part has its own bar" {
  links = denoise.grid([18]).filter(link => link.to != 8 and link.to != 16)
  segmented = denoise.segment(steps([0.0, 2.3, 0.0, 2.35]) + [none, none], links, 1.0)
  expect has_levels(segmented, [1.15, 0.0, 2.35, none])
  expect segmented.segments[3] == denoise.Segment { value: none, nodes: [16, 17], observed: 0 }
}

test "the bar depends on the border's share of the weights, in which a loop doesn't count" {
  var links = denoise.grid([8])
  links[3].weight = 0.5
  scale = each(1.0, 1000.0)
  scaled = links.map(link => Link { ..link, weight: link.weight * scale })
  expect has_levels(denoise.segment(steps([0.0, 2.3]), scaled, 1.0), [0.0, 2.3])

  links += [Link { from: 4, to: 3, weight: 0.5 }, Link { from: 2, to: 2, weight: 100.0 }]
  expect has_levels(denoise.segment(steps([0.0, 2.3]), links, 1.0), [1.15])
}

test "the pair with the lower ratio goes first, and then the other is judged anew" {
  (readings, links) = (steps([0.0, 2.2, 4.2]), denoise.grid([12]))
  segmented = denoise.segment(readings, links, 1.0)
  expect segmented.cleaned.regions.size == 3 and has_levels(segmented, [0.0, 3.2])
  expect has_levels(denoise.segment(readings.reversed(), links, 1.0), [3.2, 0.0])
}
