// Estimates a part's noise from its own readings, so that no other part can affect it.

import ./input { is_valid_noise, largest, smallest_noise }
import ./problem { Edge, Problem }

// A noise below this share of a reading is within a few thousand of its last digits, which is too
// fine to converge for.
const finest_share = 1e-12

// The median of the absolute differences between linked readings, or the lower of the two in the
// middle, brought into the range of a noise that a caller could pass. It's 0 if that's too fine for
// the readings. Each edge counts, so repeats have to be added up first.
pub fn estimate_noise(problem: Problem) -> F64 {
  claim is_valid_noise(result)
  claim is_resolvable(result, problem.readings)
  claim is_estimate(result, problem.readings, problem.edges)

  differences = problem.edges.filter_map(edge => {
    (from, to) = (try problem.readings[edge.from], try problem.readings[edge.to])
    some((from - to).abs())
  })

  if differences.is_empty() { return 0.0 }
  median = min(lower_median(differences), largest)
  greatest_reading = max(problem.low.abs(), problem.high.abs())
  if median < smallest_noise or median < finest_share * greatest_reading { 0.0 } else { median }
}

fn lower_median(take numbers: List<F64>) -> F64 {
  proved require numbers.size > 0, every number in numbers { not number.is_nan() }

  claim is_lower_median(result, old numbers)

  numbers.sort()
  middle = (numbers.size - 1) / 2
  median = numbers[middle]
  prove numbers.count(number => number < median) <= middle
  prove numbers.count(number => number <= median) > middle
  median
}

// The claims above are written in these terms, which are never compiled.

// The noise is 0, or is large enough for floats to tell it from rounding at every reading.
pub spec fn is_resolvable(noise: F64, readings: [F64?]) -> Bool {
  opaque

  noise == 0.0 or every reading in readings {
    if reading is some(observed) { noise >= 1e-12 * observed.abs() }
  }
}

pub spec fn is_estimate(noise: F64, readings: [F64?], edges: [Edge]) -> Bool {
  opaque

  differences = differences_of(readings, edges)
  if differences.size == 0 { return noise == 0.0 }
  any median: F64 {
    capped = if median > 1e100 { 1e100 } else { median }
    is_too_fine = capped < 1e-100 or any reading in readings {
      reading is some(observed) and capped < 1e-12 * observed.abs()
    }

    is_lower_median(median, differences) and noise == if is_too_fine { 0.0 } else { capped }
  }
}

spec fn differences_of(readings: [F64?], edges: [Edge]) -> [F64] {
  edges.filter_map(edge => {
    (from, to) = (try (readings.get(edge.from) else none), try (readings.get(edge.to) else none))
    some((from - to).abs())
  })
}

// Fewer than half of the numbers are below it, and at least half aren't above it.
spec fn is_lower_median(median: F64, numbers: [F64]) -> Bool {
  2 * numbers.count(number => number < median) < numbers.size
    and 2 * numbers.count(number => number <= median) >= numbers.size
}
