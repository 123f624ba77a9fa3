// On a part with no cycles, such as a signal, the values leave only one choice of flows. One sweep
// finds those, where the solver's steps have to cross each region a link at a time.

import ./problem { Problem }
import ./scoring { are_within_capacities }

// A node, and the edge that leads from it toward the root.
data Branch { node: u32, edge: u32 }

// Each branch comes after all those that lead into it.
pub type Tree { branches: List<Branch> }

// Returns none if the problem has a cycle.
pub fn Tree.new(problem: Problem) -> Tree? {
  if problem.edges.size != problem.node_count() - 1 { return none }

  // Leaves are cut off one by one. The XOR of a node's remaining edges is its last, once it's a
  // leaf.
  var degrees = List.filled(problem.node_count(), 0)
  var remaining = List<u32>.filled(problem.node_count(), 0)
  for at, edge in problem.edges {
    for node in [edge.from, edge.to] {
      degrees[node] += 1
      remaining[node] ^= u32(at)
    }
  }

  var branches = List<Branch>()
  for start in 0..problem.node_count() {
    var node = u32(start)
    while degrees[node] == 1 {
      decreases degrees.count(degree => degree > 0)

      at = remaining[node]
      branches.push(Branch { node, edge: at })
      degrees[node] = 0
      node = problem.edges[at].other_end(node)
      degrees[node] -= 1
      remaining[node] ^= at
    }
  }

  Tree { branches }
}

// Returns the flows that carry off just what the values removed, as far as their capacities allow.
// One that's cut short inside a region shows where the region should be split.
pub fn Tree.flows_for(self, problem: Problem, strength: F64, values: [F64]) -> List<F64> {
  claim are_within_capacities(result, problem.edges, strength)

  var surpluses = List.filled_by(values.size, node => {
    if problem.readings[node] is some(reading) { reading - values[node] } else { 0.0 }
  })

  var flows = List.filled(problem.edges.size, 0.0)
  for branch in @branches {
    invariant are_within_capacities(flows, problem.edges, strength)

    edge = problem.edges[branch.edge]
    surplus = surpluses[branch.node]
    surpluses[edge.other_end(branch.node)] += surplus

    capacity = edge.capacity(strength)
    jump = values[edge.from] - values[edge.to]
    flow = if edge.from == branch.node { surplus } else { -surplus }
    flows[branch.edge] = if jump == 0.0 {
      flow.clamp(-capacity, capacity)
    } else {
      capacity.copysign(jump)
    }
  }

  flows
}
