// Small cases with a noise of `none`, whose answers can be worked out by hand.

import denoise { Cleaned, InputError, Link, Options, Segmented }
import ./helpers { has_levels, report_of }

const step: List<F64?> = [1.2, 0.8, none, 1.0, 5.1, 4.7, 5.2]

// Its differences are 1, 2, 3 and 4.
const ramp: List<F64?> = [0.0, 1.0, 3.0, 6.0, 10.0]

fn cleaned_signal(readings: [F64?]) -> Cleaned {
  denoise.clean(readings, denoise.grid([readings.size]), none)
}

fn segmented_signal(readings: [F64?]) -> Segmented {
  denoise.segment(readings, denoise.grid([readings.size]), none)
}

test "a step is cleaned for the median of its differences" {
  cleaned = cleaned_signal(step)
  expect report_of(cleaned).noise.is_near(0.4, 1e-12)
  expect cleaned.regions.map(region => region.value?.to_fixed(2) else "") == ["1.35", "4.65"]
  expect has_levels(segmented_signal(step), [1.0, 5.0])
}

test "an estimate gives just what passing it does" {
  (readings, noise) = each((copy ramp, 2.0), (ramp + [15.0], 3.0))
  links = denoise.grid([readings.size])
  given = denoise.clean(readings, links, noise)
  expect report_of(given).noise == noise
  expect denoise.clean(readings, links, none) == given
  expect denoise.clean_best_effort(readings, links, none) == given
  expect denoise.segment(readings, links, none) == denoise.segment(readings, links, noise)
}

fn ramp_noise_with(more: [Link]) -> F64 {
  report_of(denoise.clean(ramp, denoise.grid([5]) + more, none)).noise
}

test "a linked pair counts once whatever its weight, and a loop or a weight of 0 doesn't count" {
  heavy = Link { from: 3, to: 4, weight: 100.0 }
  expect ramp_noise_with([heavy, Link { ..heavy, from: 4, to: 3 }]) == 2.0
  expect ramp_noise_with([Link { from: 0, to: 0 }, Link { from: 1, to: 1 }]) == 2.0
  expect ramp_noise_with([Link { from: 0, to: 4, weight: 0.0 }]) == 2.0
  expect ramp_noise_with([Link { from: 0, to: 4, weight: 0.001 }]) == 3.0
}

test "an estimate of 0 changes no reading" {
  readings: List<F64?> = each([0.0, 0.0, 0.0, 5.0, 5.0, 5.0], [7.0], [0.0, 1e-101])
  cleaned = cleaned_signal(readings)
  expect report_of(cleaned).noise == 0.0 and cleaned.values == readings
}

expect has_levels(segmented_signal([0.0, 0.0, 0.0, 5.0, 5.0, 5.0]), [0.0, 5.0])

test "with no two readings linked, unknown nodes take the nearest" {
  cleaned = cleaned_signal([1.0, none, none, 4.0])
  expect report_of(cleaned).noise == 0.0 and cleaned.values == [1.0, 1.0, 4.0, 4.0]
}

test "a part of just two linked readings becomes its mean" {
  cleaned = cleaned_signal([0.0, 1000.0])
  expect report_of(cleaned).noise == 1000.0 and report_of(cleaned).outcome == :flat
  expect cleaned.values == [500.0, 500.0]
}

test "the estimate stops at the largest noise" {
  cleaned = cleaned_signal([1e100, -1e100])
  expect report_of(cleaned).noise == 1e100 and report_of(cleaned).outcome == :flat
  expect cleaned.values == [0.0, 0.0]
}

// A signal of 101 readings, which are 0 and 2 in turn but for 30 in the middle.
fn spiked_zigzag() -> List<F64?> {
  List.filled_by(101, node => some(if node == 50 { 30.0 } else { F64(node % 2 * 2) }))
}

test "the cap comes from the estimate" {
  cleaned = cleaned_signal(spiked_zigzag())
  expect report_of(cleaned).noise == 2.0 and report_of(cleaned).outcome == :at_limit
  expect cleaned.values[50] is some(peak) and 18.0 <= peak <= 18.12
  expect has_levels(segmented_signal(spiked_zigzag()), [1.0, 30.0, 1.0])
}

test "each part has its own estimate, so none can change another" {
  readings = step + ramp + [7.0, none]
  links = denoise.grid([14]).filter(link => link.to is not 7 | 12 | 13)
  cleaned = denoise.clean(readings, links, none)
  expect cleaned.parts.map(part => part.report?.noise) == [1.2 - 0.8, 2.0, 0.0, none]
  expect cleaned.values == cleaned_signal(step).values + cleaned_signal(ramp).values + [7.0, none]
}

test "each part is joined for its own estimate" {
  // The last part's estimate of 100 would join the steps in the other two.
  readings: List<F64?> = [0.0, 0.0, 0.0, 0.1] + step + [0.0, 100.0]
  links = denoise.grid([13]).filter(link => link.to is not 4 | 11)
  expect denoise.segment(readings, links, none).segment_of
    == [0, 0, 0, 1, 2, 2, 2, 2, 3, 3, 3, 4, 4]
}

expect denoise.clean([], [], none).values.is_empty()

test "bad input is refused as it is with a given noise" {
  (noise, links) = (each(none, some(1.0)), denoise.grid([2]))
  expect denoise.clean([1.0, F64.nan()], links, noise) fails InputError.bad_value(1)
  expect denoise.clean([1.0], links, noise) fails InputError.bad_link_end(0)
  expect denoise.clean([], [], noise, Options { tolerance: 0.0 }) fails InputError.bad_tolerance
  expect denoise.segment([1.0, F64.nan()], links, noise) fails InputError.bad_value(1)
  expect denoise.segment([1.0], links, noise) fails InputError.bad_link_end(0)
}

test "a bad noise doesn't mean none" {
  (noise, links) = (each(F64.nan(), -1.0), denoise.grid([5]))
  expect denoise.clean(ramp, links, noise) fails InputError.bad_noise
  expect denoise.clean_best_effort(ramp, links, noise) fails InputError.bad_noise
  expect denoise.segment(ramp, links, noise) fails InputError.bad_noise
}

test "a noise can still be a whole number or an F32" {
  (links, narrow) = (denoise.grid([5]), F32(2.0))
  expect denoise.clean(ramp, links, 2) == cleaned_signal(ramp)
  expect denoise.clean(ramp, links, narrow) == cleaned_signal(ramp)
}

fn smooth_spot() -> List<F64?> {
  List.filled_by(256 * 256, node => {
    (x, y) = (F64(node % 256 - 128), F64(node / 256 - 128))
    some((-(x * x + y * y) / 200.0).exp())
  })
}

test "readings with no noise to speak of come back unchanged" {
  (readings, sizes): (List<F64?>, List<Size>) = match each(0..3) {
    0 => (List.filled_by(1000, node => some((-F64(node) / 10.0).exp())), [1000])
    1 => ([0.3, 0.1 + 0.2, 0.3, 0.1 + 0.2, 5.0], [5])
    else => (smooth_spot(), [256, 256])
  }

  cleaned = denoise.clean(readings, denoise.grid(sizes), none)
  expect report_of(cleaned).noise == 0.0 and cleaned.values == readings
}

expect report_of(cleaned_signal([0.0, 1.0, 2.0, 5e11])).noise == 1.0

test "one huge reading gives an estimate of 0, but a given noise is still used" {
  readings: List<F64?> = [0.0, 1.0, 2.0, each(2e12, -2e12)]
  cleaned = cleaned_signal(readings)
  expect report_of(cleaned).noise == 0.0 and cleaned.values == readings

  given = report_of(denoise.clean(readings, denoise.grid([4]), 1.0))
  expect given.noise == 1.0 and given.outcome == :matched_noise
}

test "a huge reading in another part doesn't change the estimate" {
  expect report_of(denoise.clean(ramp + [1e20], denoise.grid([5]), none)).noise == 2.0
}
