// Estimates a part's noise from its own readings, so that no other part can affect it.

import ./input { largest, smallest_noise }
import ./problem { Problem }

// The median of the absolute differences between linked readings, or the lower of the two in the
// middle, brought into the range of a noise that a caller could pass. Each edge counts, so repeats
// have to be added up first.
pub fn estimate_noise(problem: Problem) -> F64 {
  var differences = problem.edges.filter_map(edge => {
    (from, to) = (try problem.readings[edge.from], try problem.readings[edge.to])
    some((from - to).abs())
  })

  if differences.is_empty() { return 0.0 }
  differences.sort()
  median = differences[(differences.size - 1) / 2]
  if median < smallest_noise { 0.0 } else { min(median, largest) }
}
