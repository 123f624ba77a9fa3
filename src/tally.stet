// Sums up one or more readings, so that two sets of them can be pooled without reading them again.

pub type Tally {
  pub readonly count: Size,
  pub readonly low: F64,
  pub readonly high: F64,
  // The sum of how far each reading is above `low`. A plain sum would round off the differences
  // between readings that are far from 0.
  excess: F64,
}

pub fn Tally.new(reading: F64) -> Tally {
  Tally { count: 1, low: reading, high: reading, excess: 0.0 }
}

// Returns none if none of these nodes was observed.
pub fn Tally.of_nodes(nodes: [Size], readings: [F64?]) -> Tally? {
  require every node in nodes { node < readings.size and readings[node] == readings[node] }

  claim spans(result, nodes, readings)

  var tally: Tally? = none
  for node in nodes {
    one = Tally(readings[node] else continue)
    tally = if tally is some(earlier) { earlier.plus(one) } else { one }
  }

  tally
}

// The tally runs from one reading to another, and those of these nodes are all between the two.
pub spec fn spans(tally: Tally?, nodes: [Size], readings: [F64?]) -> Bool {
  (every node in nodes {
    if readings.get(node) is some(some(reading)) {
      tally is some(found) and found.low <= reading <= found.high
    }
  }) and if tally is some(found) { found.is_among(readings) }
}

pub spec fn Tally.is_among(self, readings: [F64?]) -> Bool {
  @low <= @high
    and (any reading in readings { reading is some(lowest) and lowest <= @low })
    and any reading in readings { reading is some(highest) and @high <= highest }
}

// The order of the two makes no difference, even to rounding.
pub fn Tally.plus(self, other: Tally) -> Tally {
  low = min(@low, other.low)
  excess = @excess_over(low) + other.excess_over(low)
  Tally { count: @count + other.count, low, high: max(@high, other.high), excess }
}

fn Tally.excess_over(self, level: F64) -> F64 { @excess + F64(@count) * (@low - level) }

// Rounding can't take it outside the range of the readings.
pub fn Tally.mean(self) -> F64 { (@low + @excess / F64(@count)).clamp(@low, @high) }

// The distance from the mean to the reading that's furthest from it.
pub fn Tally.reach(self) -> F64 {
  mean = @mean()
  max((mean - @low).abs(), (mean - @high).abs())
}
