// Paired primal and dual updates, which move the values and the flows toward the best ones.
//
// A step is Chambolle and Pock's, with each node's share divided by its degree. Plain steps circle
// slowly wherever unknown nodes leave nothing to damp them. So steps come in rounds, and each step
// is reflected and then drawn back toward where its round began (a restarted Halpern iteration).

import parallel
import ./fill { readings_by_fewest_links }
import ./incidence { Incidence }
import ./problem { Edge, Problem }
import ./scoring { are_within_capacities, is_within_capacity }

// Enough nodes or edges to be worth a thread.
const batch_size = 8192

// A node's value is its base plus its shift, and steps only change the shift. Otherwise a large
// value would round off the last small steps, which an unknown node needs to close its gap.
pub type Solver {
  pub readonly incidence: Incidence,
  bases: List<F64>,
  shifts: List<F64>,
  pub readonly flows: List<F64>,
  // The values' step size. The flows' is its inverse, which is what keeps the pair stable.
  balance: F64 = 1.0,
  steps_taken: Size = 0,
  // For each edge, whether steps leave its flow alone. It's empty if none is held.
  is_held: List<Bool> = [],
}
  claim @incidence.has_counts(@shifts.size, @flows.size)

pub fn Solver.new(problem: Problem) -> Solver {
  incidence = Incidence(problem)
  Solver {
    bases: readings_by_fewest_links(problem, incidence),
    shifts: List.filled(problem.node_count(), 0.0),
    flows: List.filled(problem.edges.size, 0.0),
    incidence,
  }
}

// The values so far. They may be a little outside the readings' range.
pub fn Solver.values(self) -> [F64] { @bases }

// Replaces the flows, and holds those of the marked edges still, within their capacities.
pub fn Solver.hold(edit self, is_held: [Bool], take flows: List<F64>) {
  require is_held.size == @flows.size, flows.size == @flows.size

  (@is_held, @flows) = (is_held, flows)
}

pub fn Solver.release(edit self) { @is_held.clear() }

// `values` has one for every node, but only these nodes take theirs.
pub fn Solver.set_values(edit self, nodes: [u32], values: [F64]) {
  for node in nodes { (@bases[node], @shifts[node]) = (values[node], 0.0) }
}

// How many steps the next round should have. Rounds grow with the work that's been done, since a
// flow has to cross a whole region, and they stay a small part of it, so that little is wasted.
pub fn round_size(steps_so_far: Size) -> Size { max(10, steps_so_far / 10) }

// Runs one round. Afterward, the flows are within their capacities.
pub fn Solver.run_round(edit self, problem: Problem, strength: F64, step_count: Size) {
  require step_count > 0, @flows.size == problem.edges.size, @shifts.size == problem.node_count()

  claim are_within_capacities(@flows, problem.edges, strength)

  anchor = Anchor {
    shifts: @shifts,
    flows: @flows,
    targets: List.filled_by(@bases.size, node => problem.readings[node].map(y => y - @bases[node])),
    jumps: problem.edges.map(edge => @bases[edge.from] - @bases[edge.to]),
  }

  var reflected = List.filled(@shifts.size, 0.0)
  for step in 1..step_count + 1 {
    invariant step <= step_count or are_within_capacities(@flows, problem.edges, strength)

    // The last step is a plain one, since a reflection can overshoot a capacity.
    blend = if step < step_count { Blend.reflect(F64(step) / F64(step + 1)) } else { :plain }
    @update_shifts(anchor, blend, edit reflected)
    @update_flows(problem.edges, strength, anchor, blend, reflected)
  }

  @steps_taken += step_count
  @rebalance(anchor, step_count)
  @rebase()
}

// Where a round began, which its steps are drawn back toward. `targets` are the shifts that would
// reach the readings, and `jumps` are between the bases.
data Anchor { shifts: List<F64>, flows: List<F64>, targets: List<F64?>, jumps: List<F64> }

// How a step's result is used. A reflection says how much of it is kept against the round's start.
type Blend = plain | reflect(F64)

inline fn Blend.apply(self, first: F64, before: F64, after: F64) -> F64 {
  match self {
    :plain => after
    :reflect(share) => first + share * ((after - before) + (after - first))
  }
}

// The primal update: each value gives way to its outflow, and is pulled toward its reading.
fn Solver.update_shifts(edit self, anchor: Anchor, blend: Blend, edit reflected: [F64]) {
  require anchor.shifts.size == @shifts.size, anchor.targets.size == @shifts.size
  require reflected.size == @shifts.size

  (incidence, flows, balance) = (@incidence, @flows[..], @balance)
  edit shifts = @shifts[..]
  parallel.each_index(shifts.size.ceil_div(batch_size), batch => {
    edit reflections = reflected.chunk_up_to(batch, batch_size)
    for at, edit shift in shifts.chunk_up_to(batch, batch_size) {
      node = batch * batch_size + at
      outflow = incidence.outflow(node, flows)
      degree = F64(incidence.degree(node))
      change = if anchor.targets[node] is some(target) {
        balance * (target - shift - outflow) / (degree + balance)
      } else {
        -balance * outflow / degree
      }

      reflections[at] = shift + 2.0 * change
      shift = blend.apply(anchor.shifts[node], shift, shift + change)
    }
  })
}

// The dual update: each flow grows down its edge's jump, as far as its capacity allows.
fn Solver.update_flows(
  edit self,
  edges: [Edge],
  strength: F64,
  anchor: Anchor,
  blend: Blend,
  reflected: [F64],
) {
  require @flows.size == edges.size,
    anchor.flows.size == edges.size,
    anchor.jumps.size == edges.size
  proved require every edge in edges { edge.from < reflected.size and edge.to < reflected.size }

  claim @flows.size == edges.size
  claim if blend is :plain { are_within_capacities(@flows, edges, strength) }

  (rate, is_held) = (0.5 / @balance, @is_held[..])
  @flows.parallel_chunks(batch_size, (start, edit flows) => {
    for at, edit flow in flows {
      edge = edges[start + at]
      jump = anchor.jumps[start + at] + (reflected[edge.from] - reflected[edge.to])
      capacity = edge.capacity(strength)
      growth = if is_held.get(start + at) == true { 0.0 } else { rate * jump }
      next = (flow + growth).clamp(-capacity, capacity)
      flow = blend.apply(anchor.flows[start + at], flow, next)
    }
  })
}

// Moves each shift into its base, and keeps what the base is too coarse to hold.
fn Solver.rebase(edit self) {
  for node, edit base in @bases {
    moved = base + @shifts[node]
    @shifts[node] -= moved - base
    base = moved
  }
}

// Gives the longer steps to the side that has further to go, judging by the last round.
fn Solver.rebalance(edit self, anchor: Anchor, step_count: Size) {
  // These are sums of squares, weighted as the steps are.
  var value_travel = 0.0, flow_travel = 0.0, value_size = 0.0, flow_size = 0.0
  for node, shift in @shifts {
    degree = F64(@incidence.degree(node))
    value_travel += degree * (shift - anchor.shifts[node]).powi(2)
    value_size += degree * shift * shift
  }

  for at, flow in @flows {
    flow_travel += 2.0 * (flow - anchor.flows[at]).powi(2)
    flow_size += 2.0 * flow * flow
  }

  // Travel that rounding could explain says nothing. To follow it would lengthen the steps that
  // magnify the rounding, until a finished answer was ruined.
  travel = value_travel / @balance + flow_travel * @balance
  size = value_size / @balance + flow_size * @balance
  rounding = 4.0 * F64.epsilon() * F64(step_count)
  ideal = if travel > rounding * rounding * size {
    (value_travel / flow_travel).sqrt()
  } else {
    1.0
  }

  eased = @balance * (ideal / @balance).sqrt().clamp(0.25, 4.0)

  // A flow that's still climbing to its capacity travels further the lower the balance is, which
  // would drive it ever lower. Below this floor, it would suit only regions that are wider than the
  // steps so far could have crossed.
  @balance = eased.clamp(10.0 / F64(@steps_taken), 1e30)
}
