// What a part's scores mean, for claims to use. None of this is compiled, and it's kept apart from
// the code that works the scores out, so that one slip can't change both.
//
// These are floats too, and they're added in the same order as in the code, so they agree exactly.

import ./problem { Edge, Problem, Scores }

// The scores are those of these values. The gap is against flows that keep to their capacities,
// without which it wouldn't be a bound.
pub spec fn are_scores_of(scores: Scores, problem: Problem, strength: F64, values: [F64]) -> Bool {
  values.size == problem.readings.size
    and identical(scores.primal, primal_score(problem, strength, values))
    and identical(scores.removed, root_mean_square_removed(problem.readings, values))
    and is_largest_change(scores.largest_change, problem.readings, values)
    and any flows: List<F64> {
      are_within_capacities(flows, problem.edges, strength)
        and problem.scores(strength, values, flows) returns _
        and identical(scores.gap, problem.scores(strength, values, flows).gap)
    }
}

// The values are all the same, and the scores are those of that level at an infinite strength.
pub spec fn are_flat_scores_of(scores: Scores, problem: Problem, values: [F64]) -> Bool {
  level = value_at(values, 0)
  values.size == problem.readings.size
    and (every value in values { identical(value, level) })
    and identical(scores.primal, squared_changes(problem.readings, values) / 2.0)
    and identical(scores.removed, root_mean_square_removed(problem.readings, values))
    and is_largest_change(scores.largest_change, problem.readings, values)
    and problem.flat_scores(level) returns _
    and identical(scores.gap, problem.flat_scores(level).gap)
}

pub spec fn are_within_capacities(flows: [F64], edges: [Edge], strength: F64) -> Bool {
  flows.size == edges.size
    and every at, edge in edges { is_within_capacity(flows[at], edge, strength) }
}

// No capacity is negative, but the prover can't see that, since a strength comes from `exp`.
pub spec fn is_within_capacity(flow: F64, edge: Edge, strength: F64) -> Bool {
  capacity = strength * edge.weight
  capacity < 0.0 or not flow.abs() > capacity
}

pub spec fn keeps_readings(values: [F64], readings: [F64?]) -> Bool {
  values.size == readings.size and every node, reading in readings {
    if reading is some(observed) { values[node] == observed }
  }
}

// The sum of the squares of what was taken from the observed nodes.
pub spec fn squared_changes(readings: [F64?], values: [F64]) -> F64 {
  if readings.size == 0 { return 0.0 }
  last = readings.size - 1
  earlier = squared_changes(readings[..last], values)
  reading = readings[last] else return earlier
  change = value_at(values, last) - reading
  earlier + change * change
}

pub spec fn root_mean_square_removed(readings: [F64?], values: [F64]) -> F64 {
  (squared_changes(readings, values) / F64(readings.count(reading => reading is not none))).sqrt()
}

// No reading was moved further, and one was moved just that far. A NaN would stand for a change
// that was one too.
pub spec fn is_largest_change(largest: F64, readings: [F64?], values: [F64]) -> Bool {
  (every node, reading in readings {
    if reading is some(observed) {
      largest.is_nan() or (value_at(values, node) - observed).abs() <= largest
    }
  })
    and any node, reading in readings {
      reading is some(observed) and identical((value_at(values, node) - observed).abs(), largest)
    }
}

pub spec fn penalty(edges: [Edge], strength: F64, values: [F64]) -> F64 {
  borders = edges.filter(edge => jump_across(edge, values) != 0.0)
  borders.sum(edge => strength * edge.weight * jump_across(edge, values).abs())
}

pub spec fn primal_score(problem: Problem, strength: F64, values: [F64]) -> F64 {
  squared_changes(problem.readings, values) / 2.0 + penalty(problem.edges, strength, values)
}

spec fn jump_across(edge: Edge, values: [F64]) -> F64 {
  value_at(values, edge.from) - value_at(values, edge.to)
}

spec fn value_at(values: [F64], node: Int) -> F64 { values.get(node) else 0.0 }
