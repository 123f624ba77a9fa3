// Answers that may surprise a user, and that README.md or NOTES.md describes.

import denoise { InputError, Link, NotConverged, Options }
import ./helpers { has_levels }

// The links of a signal, with these weights in order.
fn weighted(weights: [F64]) -> List<Link> {
  List.filled_by(weights.size, at => Link { from: at, to: at + 1, weight: weights[at] })
}

fn nodes_between(first: Size, last: Size) -> List<Size> {
  List.filled_by(last - first + 1, at => first + at)
}

test "a bad caution is reported first, and then a bad value" {
  (readings, links) = ([some(F64.nan()), 1.0], [Link { from: 0, to: 2 }])
  expect denoise.segment(readings, links, -1.0, caution: -1.0) fails InputError.bad_caution
  expect denoise.segment(readings, links, -1.0, caution: 1.0) fails InputError.bad_value(0)
  expect "{InputError.bad_value(0)}"
    == "value 0 must be a number from -1e100 to 1e100, or none if unknown"
}

test "a link that's weaker than about 1e-300 can fail the call, but a weight of 0 doesn't" {
  readings: List<F64?> = [0.0, 76.0]
  weak = denoise.clean(readings, weighted([1e-300]), 2.0)
  expect weak.parts[0].report?.outcome == :matched_noise
  expect weak.values is [some(low), some(high)]
    and low.is_near(2.0, 0.02)
    and high.is_near(74.0, 0.02)

  expect denoise.clean(readings, weighted([3e-314]), 2.0) fails NotConverged { .. }

  apart = denoise.clean(readings, weighted([0.0]), 2.0)
  expect apart.parts.map(part => part.report?.outcome) == [:flat, :flat]
  expect apart.values == readings
}

test "one very heavy link lowers the bar elsewhere in its part" {
  readings: List<F64?> = [0.0, 0.0, 0.0, 0.0, 2.3, 2.3, 2.3, 2.3]
  var links = denoise.grid([8])
  expect has_levels(denoise.segment(readings, links, 1.0), [1.15])
  links[0].weight = 1e9
  expect has_levels(denoise.segment(readings, links, 1.0), [0.0, 2.3])
}

test "readings that are never directly linked are cleaned only for a given noise" {
  readings: List<F64?> = [0.0, none, 1.0, none, 0.0, none, 9.0, none, 10.0, none, 9.0]
  links = denoise.grid([11])
  estimated = denoise.segment(readings, links, none)
  expect estimated.cleaned.parts[0].report?.noise == 0.0 and estimated.segments.size == 6
  expect estimated.cleaned.values == [0.0, 0.0, 1.0, 1.0, 0.0, 0.0, 9.0, 9.0, 10.0, 10.0, 9.0]
  expect estimated.values == estimated.cleaned.values
  expect has_levels(denoise.segment(readings, links, 1.0), [1.0 / 3.0, 28.0 / 3.0])
}

test "a border among unknown nodes falls on the weakest link, or halfway with a noise of 0" {
  readings = List.filled(10, some(0.0)) + List<F64?>.filled(20, none) + List.filled(10, some(9.0))
  var ring = denoise.grid([40]) + [Link { from: 39, to: 0 }]
  ring[12].weight = 0.4

  segmented = denoise.segment(readings, ring, 1.0)
  sides = [nodes_between(0, 12), nodes_between(13, 39)]
  expect segmented.cleaned.regions.map(region => region.nodes) == sides
  expect segmented.cleaned.values[0] is some(low) and low.is_near(1.0, 0.01)
  expect segmented.cleaned.values[39] is some(high) and high.is_near(8.0, 0.01)
  expect segmented.segments.map(segment => segment.nodes) == sides
  expect has_levels(segmented, [0.0, 9.0])

  expect denoise.clean(readings, ring, 0.0).regions == [
    denoise.Region { value: 0.0, nodes: nodes_between(0, 18) },
    denoise.Region { value: 9.0, nodes: nodes_between(19, 39) },
  ]
}

test "a region whose mean is beyond the cap is joined only if the joint mean is within it" {
  (links, options) = (denoise.grid([6]), Options { change_limit: 1.4 })
  apart = denoise.segment([3.0, 0.0, 0.0, 0.0, 1.4, 20.0], links, 1.5, options)
  expect apart.cleaned.parts[0].report?.outcome == :at_limit and apart.cleaned.regions.size == 3
  kept = apart.cleaned.values[0] else panic("the part has readings")
  expect 1.26 <= kept <= 1.28 and has_levels(apart, [kept, 1.4, 20.0])
  expect apart.segment_of == [0, 0, 0, 0, 1, 2]

  joined = denoise.segment([3.0, 0.0, 0.0, 0.0, 2.0, 20.0], links, 1.5, options)
  expect joined.cleaned.regions.size == 3 and has_levels(joined, [1.0, 20.0])
  expect joined.segment_of == [0, 0, 0, 0, 0, 1]
}

test "with a caution of 0, neighboring segments can have the same value" {
  readings: List<F64?> = [2.0, 0.0, 1.0, 9.0]
  links = weighted([10.0, 0.1, 1.0])
  apart = denoise.segment(readings, links, 1.0, caution: 0.0)
  expect apart.segment_of == [0, 0, 1, 2] and has_levels(apart, [1.0, 1.0, 9.0])
  joined = denoise.segment(readings, links, 1.0, caution: 1.0)
  expect joined.segment_of == [0, 0, 0, 1] and has_levels(joined, [1.0, 9.0])
}
