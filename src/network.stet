// Flows that are on their way to the best ones, and what they still leave at each node.

import ./incidence { End }
import ./problem { Problem }

pub data Network {
  strength: F64,
  flows: List<F64>,
  // What a node's level takes from its reading, less what its flows carry off.
  surpluses: List<F64>,
}

// How much more can flow out by this end of an edge, or in by it if the sign is -1.
pub inline fn Network.room(self, problem: Problem, end: End, sign: F64) -> F64 {
  problem.edges[end.edge()].capacity(@strength) - sign * end.outward() * @flows[end.edge()]
}

// Adds as much of the load to that flow as there's room for. It leaves the surpluses to the caller.
pub inline fn Network.send(edit self, problem: Problem, end: End, sign: F64, load: F64) {
  direction = sign * end.outward()

  // An edge is filled exactly, since that's how a border is told from the inside of a region.
  @flows[end.edge()] = if load < @room(problem, end, sign) {
    @flows[end.edge()] + direction * load
  } else {
    direction * problem.edges[end.edge()].capacity(@strength)
  }
}
