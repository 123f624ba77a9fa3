// Paired primal and dual updates, which move the values and the flows toward the best ones.
//
// A step is Chambolle and Pock's, with each node's share divided by its degree. Plain steps circle
// slowly wherever unknown nodes leave nothing to damp them. So steps come in rounds, and each step
// is reflected and then drawn back toward where its round began (a restarted Halpern iteration).

import parallel
import ./incidence { Incidence }
import ./problem { Problem }

// Enough nodes or edges to be worth a thread.
const batch_size = 8192

pub type Solver {
  incidence: Incidence,
  // Taken from every value, so that a large offset doesn't cost the small steps their precision.
  origin: F64,
  targets: List<F64?>,
  values: List<F64>,
  pub readonly flows: List<F64>,
  // The values' step size. The flows' is its inverse, which is what keeps the pair stable.
  balance: F64 = 1.0,
}

pub fn Solver.new(problem: Problem) -> Solver {
  incidence = Incidence(problem)
  origin = problem.into_range(0.0)
  Solver {
    origin,
    targets: problem.readings.map(reading => reading.map(value => value - origin)),
    values: incidence.nearest_readings(problem).map(value => value - origin),
    flows: List.filled(problem.edges.size, 0.0),
    incidence,
  }
}

pub fn Solver.estimate(self, problem: Problem) -> List<F64> {
  @values.map(value => problem.into_range(value + @origin))
}

// How many steps the next round should have. Rounds grow with the work that's been done, since a
// flow has to cross a whole region, and they stay a small part of it, so that little is wasted.
pub fn round_size(steps_so_far: Size) -> Size { max(10, steps_so_far / 10) }

// Runs one round. Afterward, the flows are within their capacities.
pub fn Solver.run_round(edit self, problem: Problem, strength: F64, step_count: Size) {
  require step_count > 0

  first_values = copy @values
  first_flows = copy @flows
  var reflected = List.filled(@values.size, 0.0)
  for step in 1..=step_count {
    // The last step is a plain one, since a reflection can overshoot a capacity.
    blend = if step < step_count { Blend.reflect(F64(step) / F64(step + 1)) } else { :plain }
    @update_values(problem, blend, first_values, edit reflected)
    @update_flows(problem, strength, blend, first_flows, reflected)
  }

  @rebalance(first_values, first_flows)
}

// How a step's result is used. A reflection says how much of it is kept against the round's start.
type Blend = plain | reflect(F64)

inline fn Blend.apply(self, first: F64, before: F64, after: F64) -> F64 {
  match self {
    :plain => after
    :reflect(share) => first + share * ((after - before) + (after - first))
  }
}

// The primal update: each value gives way to its outflow, and is pulled toward its reading.
fn Solver.update_values(
  edit self,
  problem: Problem,
  blend: Blend,
  first_values: [F64],
  edit reflected: [F64],
) {
  (low, high, balance) = (problem.low - @origin, problem.high - @origin, @balance)
  (incidence, targets, flows) = (@incidence, @targets[..], @flows[..])
  edit values = @values[..]
  parallel.each_index(values.size.ceil_div(batch_size), batch => {
    edit reflections = reflected.chunk_up_to(batch, batch_size)
    for at, edit value in values.chunk_up_to(batch, batch_size) {
      node = batch * batch_size + at
      outflow = incidence.outflow(node, flows)
      degree = F64(incidence.degree(node))
      change = if targets[node] is some(target) {
        balance * (target - value - outflow) / (degree + balance)
      } else {
        -balance * outflow / degree
      }

      next = (value + change).clamp(low, high)
      reflections[at] = next + (next - value)
      value = blend.apply(first_values[node], value, next)
    }
  })
}

// The dual update: each flow grows down its edge's jump, as far as its capacity allows.
fn Solver.update_flows(
  edit self,
  problem: Problem,
  strength: F64,
  blend: Blend,
  first_flows: [F64],
  reflected: [F64],
) {
  rate = 0.5 / @balance
  @flows.parallel_chunks(batch_size, (start, edit flows) => {
    for at, edit flow in flows {
      edge = problem.edges[start + at]
      capacity = edge.capacity(strength)
      next = (flow + rate * (reflected[edge.from] - reflected[edge.to])).clamp(-capacity, capacity)
      flow = blend.apply(first_flows[start + at], flow, next)
    }
  })
}

// Gives the longer steps to the side that has further to go, judging by the last round. Any
// positive balance converges, so the limits here only keep it steady and finite.
fn Solver.rebalance(edit self, first_values: [F64], first_flows: [F64]) {
  var value_travel = 0.0, flow_travel = 0.0
  for node, value in @values {
    value_travel += F64(@incidence.degree(node)) * (value - first_values[node]).powi(2)
  }

  for at, flow in @flows { flow_travel += 2.0 * (flow - first_flows[at]).powi(2) }

  // There's nothing to go by if neither side moved.
  ideal = (value_travel / flow_travel).sqrt()
  if ideal.is_nan() { return }
  @balance = (@balance * (ideal / @balance).sqrt().clamp(0.25, 4.0)).clamp(1e-30, 1e30)
}
