// Finishes the solver's work at one strength exactly, by minimum cuts.
//
// The solver's steps move flow one link at a time, and only approach the best flows. That's too
// slow across a long region, or where a wide range of readings magnifies the last of the error.
//
// Here a group of nodes is given the level that it would have if it were flat. That leaves some
// nodes with a surplus and others short, and flow is swept between them. If the rest can't get
// through, the full edges in its way are a border in the best answer, and each side becomes a group
// of its own. This is only a proposal: the gap judges it afterward.

import ./forest { Forest }
import ./incidence { Incidence }
import ./network { Network }
import ./problem { Problem }
import ./scoring { are_within_capacities }

pub type Cutter {
  network: Network,
  // Each node has the level of its group.
  pub readonly levels: List<F64>,
  // How many edges with room lie between each node and the nearest that can take what's swept.
  distances: List<Int>,
  // The groups that may not be flat.
  pending: List<Group> = [],
}

// Sweeps take turns to move surpluses (a sign of 1) and shortfalls (-1). Either kind alone would
// pile up at the first node that it met, and then advance by one node in each sweep.
data Group { nodes: List<u32>, sign: F64 = 1.0 }

// The distances of a node that has no way through, and of one that isn't in the group being swept.
const unreached = 1 << 40
const outside = unreached + 1

// Any flows within their capacities will do, but better ones leave less work. It solves just these
// nodes, one of which has to be observed, and keeps the flows between them and the rest.
pub fn Cutter.new(
  problem: Problem,
  incidence: Incidence,
  strength: F64,
  flows: [F64],
  nodes: [u32],
) -> Cutter {
  node_count = problem.node_count()
  var cutter = Cutter {
    network: Network { strength, flows, surpluses: List.filled(node_count, 0.0) },
    levels: List.filled(node_count, problem.low),
    distances: List.filled(node_count, outside),
  }

  cutter.add_group(problem, incidence, nodes)
  cutter
}

pub fn Cutter.is_finished(self) -> Bool { @pending.is_empty() }

// The flows so far, without what rounding may have added beyond their capacities.
pub fn Cutter.flows_within(self, problem: Problem, strength: F64) -> List<F64> {
  claim are_within_capacities(result, problem.edges, strength)

  List.filled_by(problem.edges.size, at => {
    capacity = problem.edges[at].capacity(strength)
    @network.flows[at].clamp(-capacity, capacity)
  })
}

// Works until it's finished, or has done as much as this many sweeps of the whole problem.
pub fn Cutter.advance(edit self, problem: Problem, incidence: Incidence, sweep_count: Size) {
  var allowance = i128(sweep_count) * problem.edges.size * 2
  while allowance > 0 and @pending.pop() is some(group) {
    decreases allowance

    allowance -= Size(group.nodes.sum(node => incidence.degree(node))) + 1
    reached = @measure_distances(problem, incidence, group)
    has_moved = @sweep(problem, incidence, reached, group.sign)
    rest = if has_moved { [] } else { group.nodes.filter(node => @distances[node] == unreached) }
    for node in group.nodes { @distances[node] = outside }
    if has_moved {
      @pending.push(Group { nodes: group.nodes, sign: -group.sign })
    } else if not reached.is_empty() and not rest.is_empty() {
      @add_group(problem, incidence, reached)
      @add_group(problem, incidence, rest)
    }
  }
}

// Does the same work by paths in place of sweeps, which is faster where most nodes are unknown.
// Returns how many times it visited a node, or none if it gave up at the limit.
pub fn Cutter.finish_by_paths(
  edit self,
  problem: Problem,
  incidence: Incidence,
  work_limit: Int,
) -> Int? {
  var forest = Forest(problem.node_count())

  // Each split makes two groups, and there are fewer splits than nodes.
  for _ in 0..2 * problem.node_count() {
    group = @pending.pop() else break
    cut = try forest.cut(problem, incidence, edit @network, group.nodes, work_limit)
    if not cut.upper.is_empty() and not cut.lower.is_empty() {
      @add_group(problem, incidence, cut.upper)
      @add_group(problem, incidence, cut.lower)
    }
  }

  forest.work
}

// Gives the nodes the level at which their surpluses add up to 0. If none was observed, any level
// between their neighbors' is as good, so they keep the one that they had.
fn Cutter.add_group(edit self, problem: Problem, incidence: Incidence, take nodes: List<u32>) {
  // Sums are taken from one of the readings, so that a large level doesn't round them off.
  observed = nodes.filter_map(node => problem.readings[node])
  origin = observed.first() else return
  for node in nodes {
    above = problem.readings[node].map(reading => reading - origin) else 0.0
    @network.surpluses[node] = above - incidence.outflow(node, @network.flows)
  }

  rise = nodes.sum(node => @network.surpluses[node]) / F64(observed.size)
  for node in nodes {
    @levels[node] = origin + rise
    if problem.readings[node] is not none { @network.surpluses[node] -= rise }
  }

  if nodes.size > 1 { @pending.push(Group { nodes }) }
}

// Returns the nodes that have a way through, nearest first.
fn Cutter.measure_distances(
  edit self,
  problem: Problem,
  incidence: Incidence,
  group: Group,
) -> List<u32> {
  for node in group.nodes {
    @distances[node] = if group.sign * @network.surpluses[node] < 0.0 { 0 } else { unreached }
  }

  var reached = group.nodes.filter(node => @distances[node] == 0)
  for at in 0..group.nodes.size {
    node = reached.get(at) else break
    for end in incidence.ends_at(node) {
      neighbor = end.neighbor(problem, node)
      if @distances[neighbor] == unreached and @network.room(problem, end, -group.sign) > 0.0 {
        @distances[neighbor] = @distances[node] + 1
        reached.push(neighbor)
      }
    }
  }

  reached
}

// Each node hands what it has to nearer ones. The furthest go first, so that one sweep can carry
// flow any distance. Returns whether any flow moved.
fn Cutter.sweep(
  edit self,
  problem: Problem,
  incidence: Incidence,
  reached: [u32],
  sign: F64,
) -> Bool {
  var has_moved = false
  for node in reverse reached {
    for end in incidence.ends_at(node) {
      load = sign * @network.surpluses[node]
      if not load > 0.0 { break }
      neighbor = end.neighbor(problem, node)
      room = @network.room(problem, end, sign)
      if not (room > 0.0 and @distances[neighbor] < @distances[node]) { continue }

      @network.send(problem, end, sign, load)
      @network.surpluses[node] -= sign * min(load, room)
      @network.surpluses[neighbor] += sign * min(load, room)
      has_moved = true
    }
  }

  has_moved
}
