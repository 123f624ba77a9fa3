// What's minimized on one connected part of a graph, and how near to the minimum an answer is.
//
// For cleaned values x and readings y, the primal score is
//
//     sum over observed nodes of (x - y)² / 2  +  strength × sum over links of weight × |jump in x|
//
// The dual side puts a flow on each link, of at most strength × weight either way. Any such flows
// have a dual score that no values can get below, so the gap between the two scores bounds how much
// better the values could be.

import math
import ./scoring

// A link in the part's own numbering. Its ends differ, and its weight is positive. A positive flow
// leaves `from`, and so takes value away from it.
pub data Edge { from: u32, to: u32, weight: F64 }

// The most that may flow along the edge, either way.
pub fn Edge.capacity(self, strength: F64) -> F64 { strength * @weight }

pub fn Edge.other_end(self, node: Size) -> u32 {
  if @from == node { @to } else { @from }
}

pub type Problem {
  pub readonly readings: List<F64?>,
  pub readonly edges: List<Edge>,
  pub readonly observed_count: Size,
  pub readonly low: F64,
  pub readonly high: F64,
}
  claim @observed_count == @readings.count(reading => reading is not none)
  claim every edge in @edges { edge.from < @readings.size and edge.to < @readings.size }
  claim @low <= @high and @readings.has(some(@low)) and @readings.has(some(@high))
  claim @low.is_finite() and @high.is_finite()
  claim every reading in @readings {
    if reading is some(value) { @low <= value <= @high }
  }

// Returns none if no node was observed.
pub fn Problem.new(take readings: List<F64?>, take edges: List<Edge>) -> Problem? {
  require every reading in readings {
    if reading is some(value) { value.is_finite() }
  }

  require every edge in edges { edge.from < readings.size and edge.to < readings.size }

  claim (result is none) == every reading in (old readings) { reading is none }
  claim if result is some(problem) { identical(problem.readings, old readings) }
  claim if result is some(problem) { identical(problem.edges, old edges) }

  observed = readings.filter_map(reading => reading)
  low = try observed.min()
  high = try observed.max()
  Problem { readings, edges, observed_count: observed.size, low, high }
}

pub fn Problem.node_count(self) -> Size { @readings.size }

pub fn Problem.nodes(self) -> List<u32> { List.filled_by(@readings.size, node => u32(node)) }

// The nearest value that's within the range of the readings. Moving values there never worsens
// their score, so the best answer can be sought in that range.
pub fn Problem.into_range(self, value: F64) -> F64 {
  require not value.is_nan()

  claim @low <= result <= @high
  claim if @low <= value <= @high { result == value }

  value.clamp(@low, @high)
}

pub fn Problem.mean(self) -> F64 {
  claim @low <= result <= @high

  origin = @into_range(0.0)
  total = math.exact_sum(@readings.filter_map(reading => reading.map(value => value - origin)))
  @into_range(origin + total / F64(@observed_count))
}

pub spec fn Problem.is_in_range(self, values: [F64]) -> Bool {
  every value in values { @low <= value <= @high }
}

pub data Scores {
  primal: F64,
  // The primal score less the dual score.
  gap: F64,
  // The root mean square of what was taken from the observed nodes.
  removed: F64,
  // The most that was taken from any one of them.
  largest_change: F64,
}

// Scores values that are in range against flows that are within their capacities.
//
// The gap isn't found by subtracting two large scores, which would lose it to rounding. It's added
// up from each link's and each node's own share, none of which is negative.
pub fn Problem.scores(self, strength: F64, values: [F64], flows: [F64]) -> Scores {
  require values.size == @readings.size, flows.size == @edges.size

  claim identical(result.primal, scoring.primal_score(self, strength, values))
  claim identical(result.removed, scoring.root_mean_square_removed(@readings, values))
  claim scoring.is_largest_change(result.largest_change, @readings, values)

  var outflows = List.filled(values.size, 0.0)
  var penalty = 0.0, gap = 0.0
  for at, edge in @edges {
    invariant identical(penalty, scoring.penalty(@edges[..at], strength, values))

    flow = flows[at]
    outflows[edge.from] += flow
    outflows[edge.to] -= flow

    // A flat link costs nothing, even if its capacity is infinite.
    jump = values[edge.from] - values[edge.to]
    if jump != 0.0 {
      capacity = edge.capacity(strength)
      penalty += capacity * jump.abs()
      gap += (capacity - flow * jump.sign()) * jump.abs()
    }
  }

  for node, value in values { gap += @node_gap(@readings[node], value, outflows[node]) }

  squares = @squared_changes(values)
  Scores {
    primal: squares / 2.0 + penalty,
    gap,
    removed: (squares / F64(@observed_count)).sqrt(),
    largest_change: @largest_change(values),
  }
}

// Scores one level for all nodes, at an infinite strength. The flows then have no limit, so they
// can carry each reading's whole difference from the mean, and the only gap left is the level's own
// distance from the mean.
pub fn Problem.flat_scores(self, level: F64) -> Scores {
  spec values = @readings.map(_ => level)

  claim identical(result.primal, scoring.squared_changes(@readings, values) / 2.0)
  claim identical(result.removed, scoring.root_mean_square_removed(@readings, values))
  claim scoring.is_largest_change(result.largest_change, @readings, values)

  changes = @readings.filter_map(reading => reading.map(value => level - value))
  levels = List.filled(@node_count(), level)
  squares = @squared_changes(levels)
  count = F64(@observed_count)
  Scores {
    primal: squares / 2.0,
    gap: math.exact_sum(changes).powi(2) / count / 2.0,
    removed: (squares / count).sqrt(),
    largest_change: @largest_change(levels),
  }
}

fn Problem.squared_changes(self, values: [F64]) -> F64 {
  require values.size == @readings.size

  claim identical(result, scoring.squared_changes(@readings, values))

  var squares = 0.0
  for node, value in values {
    if @readings[node] is some(reading) { squares += (value - reading) * (value - reading) }
  }

  squares
}

fn Problem.largest_change(self, values: [F64]) -> F64 {
  require values.size == @readings.size

  claim scoring.is_largest_change(result, @readings, values)

  var largest = 0.0
  for node, value in values {
    invariant if @readings[..node].all(reading => reading is none) {
      identical(largest, 0.0)
    } else {
      scoring.is_largest_change(largest, @readings[..node], values)
    }

    if @readings[node] is some(reading) { largest = max(largest, (value - reading).abs()) }
  }

  largest
}

// How much lower a node's misfit plus `outflow × value` would be at the best value in range. For an
// unknown node it's only the range that keeps this finite.
fn Problem.node_gap(self, reading: F64?, value: F64, outflow: F64) -> F64 {
  observed = reading else return outflow * (value - if outflow > 0.0 { @low } else { @high })
  best_change = (-outflow).clamp(@low - observed, @high - observed)
  excess = (value - observed) - best_change
  excess * (excess / 2.0 + (best_change + outflow))
}
