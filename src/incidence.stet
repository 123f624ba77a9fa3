// The edges that meet at each node of a problem.

import ./problem { Problem }
import ./scoring { keeps_readings }

// Each edge has two ends, and those are numbered in 32 bits.
pub const max_edges = 1 << 31

// An end is twice its edge's index, plus 1 if it's the edge's `to`.
pub type Incidence { starts: List<Size>, ends: List<u32> }
  claim every at in 1..@starts.size { @starts[at - 1] <= @starts[at] <= @ends.size }
  claim every end in @ends { end < @ends.size }

pub spec fn Incidence.has_counts(self, node_count: Int, edge_count: Int) -> Bool {
  @starts.size == node_count + 1 and @ends.size == 2 * edge_count
}

pub fn Incidence.new(problem: Problem) -> Incidence {
  require problem.edges.size <= max_edges

  claim result.has_counts(problem.readings.size, problem.edges.size)

  var starts = List<Size>.filled(problem.node_count() + 1, 0)
  for at, edge in problem.edges {
    invariant starts.sum() == 2 * at

    starts[Int(edge.from) + 1] += 1
    starts[Int(edge.to) + 1] += 1
  }

  for node in 0..problem.node_count() {
    invariant starts[node..].sum() == 2 * problem.edges.size
    invariant every at in 1..node + 1 { starts[at - 1] <= starts[at] <= 2 * problem.edges.size }

    starts[node + 1] += starts[node]
  }

  var next = copy starts, ends = List<u32>.filled(2 * problem.edges.size, 0)
  for at, edge in problem.edges {
    for side, node in [edge.from, edge.to] {
      ends[next[node]] = u32(2 * at + side)
      next[node] += 1
    }
  }

  Incidence { starts, ends }
}

pub inline fn Incidence.ends_at(self, node: Size) -> [u32] {
  @ends[@starts[node]..@starts[node + 1]]
}

pub inline fn Incidence.degree(self, node: Size) -> Int { @starts[node + 1] - @starts[node] }

// The sign of a flow that leaves a node by this end.
pub inline fn outward(end: u32) -> F64 { [1.0, -1.0][end & 1] }

// What flows out of the node, less what flows in.
pub inline fn Incidence.outflow(self, node: Size, flows: [F64]) -> F64 {
  var total = 0.0
  for end in @ends_at(node) { total += flows[end >> 1] * outward(end) }
  total
}

// A reading that has reached a node, and the length of the path that it took.
data Arrival { distance: F64, node: u32, reading: F64 }

fn is_nearer(a: Arrival, b: Arrival) -> Bool { a.distance < b.distance }

// Returns the readings, with each unknown node given the nearest. An edge's length is 1 / its
// weight, which can be infinite. A node gets its reading from a neighbor, so even a tie can't leave
// it cut off from the node where that was observed.
pub fn Incidence.nearest_readings(self, problem: Problem) -> List<F64> {
  claim keeps_readings(result, problem.readings)

  if problem.edges.all(edge => edge.weight == problem.edges[0].weight) {
    return @readings_by_fewest_links(problem)
  }

  var filled = copy problem.readings, arrivals = Heap<Arrival>()
  for node, observed in problem.readings {
    reading = observed else continue
    @pass_on(problem, Arrival { distance: 0.0, node: u32(node), reading }, filled, edit arrivals)
  }

  while arrivals.pop(is_nearer) is some(arrival) {
    decreases (filled.count(reading => reading is none), arrivals.size)
    invariant filled.size == problem.readings.size and every at, reading in problem.readings {
      reading is none or identical(filled[at], reading)
    }

    if filled[arrival.node] is none {
      filled[arrival.node] = arrival.reading
      @pass_on(problem, arrival, filled, edit arrivals)
    }
  }

  filled.map(reading => reading else panic("a problem is connected"))
}

// Sends a reading on to each neighbor that has none yet.
fn Incidence.pass_on(
  self,
  problem: Problem,
  arrival: Arrival,
  filled: [F64?],
  edit arrivals: Heap<Arrival>,
) {
  for end in @ends_at(arrival.node) {
    edge = problem.edges[end >> 1]
    node = edge.other_end(arrival.node)
    if filled[node] is none {
      distance = arrival.distance + 1.0 / edge.weight
      arrivals.push(Arrival { distance, node, reading: arrival.reading }, is_nearer)
    }
  }
}

// Like `nearest_readings`, but it counts links and ignores their weights, which is faster.
pub fn Incidence.readings_by_fewest_links(self, problem: Problem) -> List<F64> {
  claim keeps_readings(result, problem.readings)

  var filled = copy problem.readings, queue = Deque<Size>()
  for node, reading in filled {
    if reading is not none { queue.push_back(node) }
  }

  while queue.pop_front() is some(node) {
    decreases filled.count(reading => reading is none) + queue.size
    invariant every waiting in queue { filled.get(waiting) is some(some(_)) }
    invariant filled.size == problem.readings.size and every at, reading in problem.readings {
      reading is none or identical(filled[at], reading)
    }

    spec left = filled.count(reading => reading is none) + queue.size
    for end in @ends_at(node) {
      invariant filled[node] is not none
      invariant filled.count(reading => reading is none) + queue.size == left

      neighbor = problem.edges[end >> 1].other_end(node)
      if filled[neighbor] is none {
        filled[neighbor] = filled[node]
        queue.push_back(neighbor)
      }
    }
  }

  filled.map(reading => reading else panic("a problem is connected"))
}
