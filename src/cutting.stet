// Finds the best values at one strength exactly, by minimum cuts.
//
// A group of nodes is given the level that it would have if it were flat. That leaves some nodes
// with a surplus and others short, and flow is moved between them. If the rest can't get through,
// the full edges in its way are a border in the best answer, and each side becomes a group of its
// own. This is only a proposal: the gap judges it afterward.
//
// A Cutter keeps the groups and their levels. The flow is moved by sweeps.stet or by paths.stet.

import ./incidence { Incidence }
import ./network { Network }
import ./problem { Problem }
import ./scoring { are_within_capacities }

pub type Cutter {
  pub network: Network,
  // Each node has the level of its group.
  pub readonly levels: List<F64>,
  // The groups that may not be flat.
  pending: List<List<u32>> = [],
}

// Any flows within their capacities will do, but better ones leave less work. It solves just these
// nodes, one of which has to be observed, and keeps the flows between them and the rest.
pub fn Cutter.new(
  problem: Problem,
  incidence: Incidence,
  strength: F64,
  flows: [F64],
  nodes: [u32],
) -> Cutter {
  node_count = problem.node_count()
  var cutter = Cutter {
    network: Network { strength, flows, surpluses: List.filled(node_count, 0.0) },
    levels: List.filled(node_count, problem.low),
  }

  cutter.add_group(problem, incidence, nodes)
  cutter
}

pub fn Cutter.is_finished(self) -> Bool { @pending.is_empty() }

// The flows so far, without what rounding may have added beyond their capacities.
pub fn Cutter.flows_within(self, problem: Problem, strength: F64) -> List<F64> {
  claim are_within_capacities(result, problem.edges, strength)

  List.filled_by(problem.edges.size, at => {
    capacity = problem.edges[at].capacity(strength)
    @network.flows[at].clamp(-capacity, capacity)
  })
}

// Takes out a group that may not be flat. It counts as flat unless it's put back or split.
pub fn Cutter.next_group(edit self) -> List<u32>? { @pending.pop() }

// The group will be the next one to be taken.
pub fn Cutter.put_back(edit self, take group: List<u32>) { @pending.push(group) }

// Takes the two sides of a group's minimum cut. If either is empty, the group was flat.
pub fn Cutter.split(
  edit self,
  problem: Problem,
  incidence: Incidence,
  take one: List<u32>,
  take other: List<u32>,
) {
  if one.is_empty() or other.is_empty() { return }
  @add_group(problem, incidence, one)
  @add_group(problem, incidence, other)
}

// Gives the nodes the level at which their surpluses add up to 0. If none was observed, any level
// between their neighbors' is as good, so they keep the one that they had.
fn Cutter.add_group(edit self, problem: Problem, incidence: Incidence, take nodes: List<u32>) {
  // Sums are taken from one of the readings, so that a large level doesn't round them off.
  observed = nodes.filter_map(node => problem.readings[node])
  origin = observed.first() else return
  for node in nodes {
    above = problem.readings[node].map(reading => reading - origin) else 0.0
    @network.surpluses[node] = above - incidence.outflow(node, @network.flows)
  }

  rise = nodes.sum(node => @network.surpluses[node]) / F64(observed.size)
  for node in nodes {
    @levels[node] = origin + rise
    if problem.readings[node] is not none { @network.surpluses[node] -= rise }
  }

  if nodes.size > 1 { @pending.push(nodes) }
}
