// Finishes a Cutter's work by sending flow along paths, which is faster than sweeps where most
// nodes are unknown.

import ./cutting { Cutter }
import ./forest { Forest }
import ./incidence { Incidence }
import ./problem { Problem }

// Returns how many times it visited a node, or none if it gave up at the limit.
pub fn finish_by_paths(
  edit cutter: Cutter,
  problem: Problem,
  incidence: Incidence,
  work_limit: Int,
) -> Int? {
  var forest = Forest(problem.node_count())

  // Each split makes two groups, and there are fewer splits than nodes.
  for _ in 0..2 * problem.node_count() {
    group = cutter.next_group() else break
    cut = try forest.cut(problem, incidence, edit cutter.network, group, work_limit)
    cutter.split(problem, incidence, cut.upper, cut.lower)
  }

  forest.work
}
