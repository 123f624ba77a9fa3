// Finishes the solver's work at one strength, by sweeping flow through each of a Cutter's groups.
//
// The solver's steps move flow one link at a time, and only approach the best flows. That's too
// slow across a long region, or where a wide range of readings magnifies the last of the error. One
// sweep can carry flow any distance, and the work can be done a few sweeps at a time.

import ./cutting { Cutter }
import ./incidence { Incidence }
import ./problem { Problem }

pub type Sweeper {
  pub readonly cutter: Cutter,
  // How many edges with room lie between each node and the nearest that can take what's swept.
  distances: List<Int>,
  // A group's sweeps take turns to move surpluses (1) and shortfalls (-1). Either kind alone would
  // pile up at the first node that it met, and then advance by one node in each sweep.
  sign: F64 = 1.0,
}

// The distances of a node that has no way through, and of one that isn't in the group being swept.
const unreached = 1 << 40
const outside = unreached + 1

pub fn Sweeper.new(take cutter: Cutter) -> Sweeper {
  Sweeper { distances: List.filled(cutter.levels.size, outside), cutter }
}

// Works until the cutter is finished, or it has done as much as this many sweeps of the whole
// problem.
pub fn Sweeper.advance(edit self, problem: Problem, incidence: Incidence, sweep_count: Size) {
  var allowance = i128(sweep_count) * problem.edges.size * 2
  while allowance > 0 and @cutter.next_group() is some(group) {
    decreases allowance

    allowance -= Size(group.sum(node => incidence.degree(node))) + 1
    reached = @measure_distances(problem, incidence, group)
    if @sweep(problem, incidence, reached) {
      @clear_distances(group)
      @cutter.put_back(group)
      @sign = -@sign
    } else {
      rest = group.filter(node => @distances[node] == unreached)
      @clear_distances(group)
      @cutter.split(problem, incidence, reached, rest)
      @sign = 1.0
    }
  }
}

fn Sweeper.clear_distances(edit self, group: [u32]) {
  for node in group { @distances[node] = outside }
}

// Returns the nodes that have a way through, nearest first.
fn Sweeper.measure_distances(
  edit self,
  problem: Problem,
  incidence: Incidence,
  group: [u32],
) -> List<u32> {
  (network, sign) = (@cutter.network, @sign)
  for node in group {
    @distances[node] = if sign * network.surpluses[node] < 0.0 { 0 } else { unreached }
  }

  var reached = group.filter(node => @distances[node] == 0)
  for at in 0..group.size {
    node = reached.get(at) else break
    for end in incidence.ends_at(node) {
      neighbor = end.neighbor(problem, node)
      if @distances[neighbor] == unreached and network.room(problem, end, -sign) > 0.0 {
        @distances[neighbor] = @distances[node] + 1
        reached.push(neighbor)
      }
    }
  }

  reached
}

// Each node hands what it has to nearer ones, and the furthest go first. Returns whether any flow
// moved.
fn Sweeper.sweep(edit self, problem: Problem, incidence: Incidence, reached: [u32]) -> Bool {
  edit network = @cutter.network
  sign = @sign
  var has_moved = false
  for node in reverse reached {
    for end in incidence.ends_at(node) {
      load = sign * network.surpluses[node]
      if not load > 0.0 { break }
      neighbor = end.neighbor(problem, node)
      room = network.room(problem, end, sign)
      if not (room > 0.0 and @distances[neighbor] < @distances[node]) { continue }

      network.send(problem, end, sign, load)
      network.surpluses[node] -= sign * min(load, room)
      network.surpluses[neighbor] += sign * min(load, room)
      has_moved = true
    }
  }

  has_moved
}
