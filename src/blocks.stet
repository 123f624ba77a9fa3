// Solves wide blocks of unknown nodes by minimum cuts, while the solver's steps do the rest.
//
// Nothing in such a block damps the steps, so they slosh across it for thousands of iterations.
// Here its flows are found exactly, for the flows around it as they stand, and are then held still.
// A margin around the block is worked on both ways, which is how the two come to agree. This is
// only a proposal: the gap judges it afterward.

import ./cutting { Cutter }
import ./incidence { Incidence }
import ./paths { finish_by_paths }
import ./problem { Problem }
import ./solver { Solver }

// Connected unknown nodes are a block if one of them is more than this many links from any reading.
const depth = 8

// In a graph with shortcuts no node is far from a reading. So any unknown nodes are a block if
// there are more than this many nodes for each reading.
const nodes_per_reading = 100

// How many links a margin reaches out from its block.
const margin = 12

// By this iteration, the values around a block are roughly right.
const first_due = 30

// Visiting a node for each edge takes about as long as this many iterations.
const iterations_per_pass = 3

// A block is usually solved in a few hundred such passes at most.
const max_passes = 5000

type Stage =
  | unsolved
  | held(Hold)
  // The cuts took too long, so the steps have the blocks back for good.
  | given_up

// The strength that the solver's held flows are for, and the iteration at which to solve them anew.
data Hold { strength: F64, due: Int }

pub type Blocks {
  // For each edge, whether it has an end in a block.
  is_held: List<Bool>,
  // The blocks and their margins.
  nodes: List<u32>,
  stage: Stage = :unsolved,
  // The most nodes to visit in solving them once.
  work_limit: Int,
}

// Returns none if the problem has no block.
pub fn Blocks.new(problem: Problem, incidence: Incidence) -> Blocks? {
  if problem.observed_count == problem.node_count() { return none }
  is_observed = problem.readings.map(reading => reading is not none)
  reach = if problem.node_count() > nodes_per_reading * problem.observed_count { 0 } else { depth }
  is_deep = spread(problem, incidence, is_observed, reach, _ => true).map(is_near => not is_near)
  if not is_deep.has(true) { return none }

  is_in_block = spread(problem, incidence, is_deep, is_deep.size, node => not is_observed[node])
  Blocks {
    is_held: problem.edges.map(edge => is_in_block[edge.from] or is_in_block[edge.to]),
    nodes: marked(spread(problem, incidence, is_in_block, margin, _ => true)),
    work_limit: max_passes * problem.edges.size,
  }
}

// Also marks the nodes that marked ones can reach in this many links.
fn spread(
  problem: Problem,
  incidence: Incidence,
  take is_marked: List<Bool>,
  link_count: Size,
  can_enter: fn(u32) -> Bool,
) -> List<Bool> {
  var front = marked(is_marked)
  for _ in 0..link_count {
    if front.is_empty() { break }
    for node in replace(edit front, []) {
      for end in incidence.ends_at(node) {
        neighbor = end.neighbor(problem, node)
        if not is_marked[neighbor] and can_enter(neighbor) {
          is_marked[neighbor] = true
          front.push(neighbor)
        }
      }
    }
  }

  is_marked
}

fn marked(is_marked: [Bool]) -> List<u32> {
  List.filled_by(is_marked.size, node => u32(node)).filter(node => is_marked[node])
}

// Readies the solver's flows in the blocks for a round at this strength.
pub fn Blocks.prepare(
  edit self,
  problem: Problem,
  edit solver: Solver,
  strength: F64,
  iterations: Int,
) {
  match @stage {
    :unsolved => if iterations >= first_due { @solve(problem, edit solver, strength, iterations) }
    :held(hold) => {
      // Flows that are scaled a long way up could dwarf the readings, or overflow.
      if iterations >= hold.due or strength > 2.0 * hold.strength {
        @solve(problem, edit solver, strength, iterations)
      } else if strength != hold.strength {
        solver.hold(@is_held, @rescaled(problem, solver.flows, hold.strength, strength))
        @stage = :held(Hold { ..hold, strength })
      }
    }
    :given_up => {}
  }
}

fn Blocks.solve(edit self, problem: Problem, edit solver: Solver, strength: F64, iterations: Int) {
  // A block starts with no flow. The steps leave flows that go in circles, which cuts would keep,
  // and the gap counts each one's rounding at each unknown node, times the readings' whole range.
  flows = List.filled_by(problem.edges.size, at => {
    capacity = problem.edges[at].capacity(strength)
    if @is_held[at] { 0.0 } else { solver.flows[at].clamp(-capacity, capacity) }
  })

  var cutter = Cutter(problem, solver.incidence, strength, flows, @nodes)
  work = finish_by_paths(edit cutter, problem, solver.incidence, @work_limit) else {
    solver.release()
    @stage = :given_up
    return
  }

  solver.hold(@is_held, cutter.flows_within(problem, strength))
  solver.set_values(@nodes, cutter.levels)

  // The steps get at least as long as the cuts took, and longer as the work goes on.
  due = iterations + iterations / 4 + iterations_per_pass * work.ceil_div(problem.edges.size)
  @stage = :held(Hold { strength, due })
}

// What flows into an unknown node still flows out, and an edge that was full stays exactly full.
fn Blocks.rescaled(self, problem: Problem, flows: [F64], from: F64, to: F64) -> List<F64> {
  List.filled_by(flows.size, at => {
    (edge, flow) = (problem.edges[at], flows[at])
    if not @is_held[at] {
      flow
    } else if flow.abs() < edge.capacity(from) {
      flow * (to / from)
    } else {
      edge.capacity(to).copysign(flow)
    }
  })
}
