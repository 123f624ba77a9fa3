// Fills each unknown node with the nearest reading. That's the answer for a noise of 0, and it's
// where the solver starts for any other.

import ./incidence { Incidence }
import ./problem { Problem }
import ./scoring { keeps_readings }

// A reading that has reached a node, and the length of the path that it took.
data Arrival { distance: F64, node: u32, reading: F64 }

fn is_nearer(a: Arrival, b: Arrival) -> Bool { a.distance < b.distance }

// Returns the readings, with each unknown node given the nearest. An edge's length is 1 / its
// weight, which can be infinite. A node gets its reading from a neighbor, so even a tie can't leave
// it cut off from the node where that was observed.
pub fn nearest_readings(problem: Problem, incidence: Incidence) -> List<F64> {
  claim keeps_readings(result, problem.readings)

  if problem.edges.all(edge => edge.weight == problem.edges[0].weight) {
    return readings_by_fewest_links(problem, incidence)
  }

  var filled = copy problem.readings, arrivals = Heap<Arrival>()
  for node, observed in problem.readings {
    reading = observed else continue
    start = Arrival { distance: 0.0, node: u32(node), reading }
    pass_on(problem, incidence, start, filled, edit arrivals)
  }

  while arrivals.pop(is_nearer) is some(arrival) {
    decreases (filled.count(reading => reading is none), arrivals.size)
    invariant filled.size == problem.readings.size and every at, reading in problem.readings {
      reading is none or identical(filled[at], reading)
    }

    if filled[arrival.node] is none {
      filled[arrival.node] = arrival.reading
      pass_on(problem, incidence, arrival, filled, edit arrivals)
    }
  }

  filled.map(reading => reading else panic("a problem is connected"))
}

// Sends a reading on to each neighbor that has none yet.
fn pass_on(
  problem: Problem,
  incidence: Incidence,
  arrival: Arrival,
  filled: [F64?],
  edit arrivals: Heap<Arrival>,
) {
  for end in incidence.ends_at(arrival.node) {
    edge = problem.edges[end.edge()]
    node = edge.other_end(arrival.node)
    if filled[node] is none {
      distance = arrival.distance + 1.0 / edge.weight
      arrivals.push(Arrival { distance, node, reading: arrival.reading }, is_nearer)
    }
  }
}

// Like `nearest_readings`, but it counts links and ignores their weights, which is faster.
pub fn readings_by_fewest_links(problem: Problem, incidence: Incidence) -> List<F64> {
  claim keeps_readings(result, problem.readings)

  var filled = copy problem.readings, queue = Deque<Size>()
  for node, reading in filled {
    if reading is not none { queue.push_back(node) }
  }

  while queue.pop_front() is some(node) {
    decreases filled.count(reading => reading is none) + queue.size
    invariant every waiting in queue { filled.get(waiting) is some(some(_)) }
    invariant filled.size == problem.readings.size and every at, reading in problem.readings {
      reading is none or identical(filled[at], reading)
    }

    spec left = filled.count(reading => reading is none) + queue.size
    for end in incidence.ends_at(node) {
      invariant filled[node] is not none
      invariant filled.count(reading => reading is none) + queue.size == left

      neighbor = end.neighbor(problem, node)
      if filled[neighbor] is none {
        filled[neighbor] = filled[node]
        queue.push_back(neighbor)
      }
    }
  }

  filled.map(reading => reading else panic("a problem is connected"))
}
