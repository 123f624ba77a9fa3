// Cleans one connected part, tuning the strength until what's removed is the size of the noise,
// or until some reading has been moved as far as it may be.

import ./tree { Tree }
import ./blocks { Blocks }
import ./cutting { Cutter }
import ./flatten { flatten }
import ./goal { Goal }
import ./incidence { Incidence }
import ./options { Options }
import ./problem { Problem, Scores }
import ./report { Report, report_of }
import ./scoring { are_flat_scores_of, are_scores_of, are_within_capacities, keeps_readings }
import ./solver { Solver, round_size }
import ./steering { Aim, Steering }

pub data Fit { values: List<F64>, report: Report }

// The report's numbers are those of the values, at the report's strength.
pub spec fn Fit.is_scored(self, problem: Problem) -> Bool {
  Report { primal_score, gap, removed, largest_change, .. } = @report
  scores = Scores { primal: primal_score, gap, removed, largest_change }
  match @report.outcome {
    :flat => @report.strength == F64.infinity() and are_flat_scores_of(scores, problem, @values)
    :matched_noise | :at_limit | :out_of_iterations =>
      are_scores_of(scores, problem, @report.strength, @values)
  }
}

// Levels that differ by less than this share of the noise differ only by rounding.
const resolution = 1e-9

pub fn fit(problem: Problem, noise: F64, options: Options) -> Fit {
  require options.max_iterations > 0

  claim problem.is_in_range(result.values)
  claim result.is_scored(problem)
  claim result.report.is_justified(problem.observed_count, noise, options)
  claim if noise == 0.0 { keeps_readings(result.values, problem.readings) }

  goal = Goal { noise, options, observed_count: problem.observed_count }
  if noise == 0.0 { return untouched(problem, goal) }

  // `noise_tolerance` allows nothing here, since a large feature can add under 1% to the spread.
  mean = problem.mean()
  scores = problem.flat_scores(mean)
  is_only_noise = goal.is_gap_met(scores) and scores.removed <= noise
  if is_only_noise and scores.largest_change <= goal.cap() {
    report = report_of(:flat, noise, F64.infinity(), scores, 0)
    return Fit { values: List.filled(problem.node_count(), mean), report }
  }

  tuned(problem, goal, if is_only_noise { :cap_on_trust } else { :noise })
}

// With no noise the strength is 0, and the readings are the best values.
fn untouched(problem: Problem, goal: Goal) -> Fit {
  proved require goal.noise == 0.0, goal.options.max_iterations > 0

  claim problem.is_in_range(result.values)
  claim result.is_scored(problem)
  claim result.report.is_justified(goal.observed_count, goal.noise, goal.options)
  claim keeps_readings(result.values, problem.readings)

  values = Incidence(problem).nearest_readings(problem).map(value => problem.into_range(value))
  scores = problem.scores(0.0, values, List.filled(problem.edges.size, 0.0))
  outcome = goal.outcome(scores) else :out_of_iterations
  Fit { values, report: report_of(outcome, goal.noise, 0.0, scores, 0) }
}

// A tree usually converges in about 100 iterations, and a picture in a few for each node along its
// side, which is sooner than they would by cuts. A part that takes longer gets a Cutter, which does
// at most one sweep for each further iteration.
fn iterations_before_cuts(node_count: Size, is_tree: Bool) -> Int {
  if is_tree { 200 } else { 1000 + 4 * node_count.isqrt() }
}

// Each strength starts from where the last left off.
fn tuned(problem: Problem, goal: Goal, first_aim: Aim) -> Fit {
  proved require goal.options.max_iterations > 0

  claim problem.is_in_range(result.values)
  claim result.is_scored(problem)
  claim result.report.is_justified(goal.observed_count, goal.noise, goal.options)

  max_iterations = goal.options.max_iterations
  as_tree = Tree(problem)
  cuts_begin = iterations_before_cuts(problem.node_count(), as_tree is not none)
  var solver = Solver(problem), cutter: Cutter? = none, iterations = 0
  var steering = Steering(problem, goal, first_aim)

  // A tree reaches the cuts so soon that its blocks can wait for them.
  var blocks = if as_tree is none { Blocks(problem, solver.incidence) } else { none }
  loop {
    decreases max_iterations - iterations

    strength = steering.strength()
    step_count = min(round_size(iterations - steering.search_began), max_iterations - iterations)
    if edit blocks is some(wide) { wide.prepare(problem, edit solver, strength, iterations) }
    solver.run_round(problem, strength, step_count)
    iterations += step_count

    var answer = flat_answer(problem, strength, solver.estimate(), solver.flows, goal.noise)
    if as_tree is some(tree) { answer.refine(problem, tree, strength, goal.noise) }
    if cutter is none and iterations >= cuts_begin {
      cutter = Cutter(problem, solver.incidence, strength, solver.flows, problem.nodes())
    }

    if edit cutter is some(cuts) {
      cuts.advance(problem, solver.incidence, step_count)
      if cuts.is_finished() {
        flows = cuts.flows_within(problem, strength)
        exact = flat_answer(problem, strength, cuts.levels, flows, goal.noise)
        if exact.scores.gap < answer.scores.gap { answer = exact }
      }
    }

    Answer { values, scores } = take answer
    reached = goal.outcome(scores)
    if reached is not none or iterations == max_iterations {
      outcome = reached else :out_of_iterations
      return Fit { values, report: report_of(outcome, goal.noise, strength, scores, iterations) }
    }

    is_exact = cutter?.is_finished() else false
    if steering.review(scores, is_exact, iterations) == :move_on { cutter = none }
  }
}

// Values, and their scores against the best flows that were found for them.
data Answer { values: List<F64>, scores: Scores }

fn flat_answer(
  problem: Problem,
  strength: F64,
  estimate: [F64],
  flows: [F64],
  noise: F64,
) -> Answer {
  proved require are_within_capacities(flows, problem.edges, strength)

  claim problem.is_in_range(result.values)
  claim are_scores_of(result.scores, problem, strength, result.values)

  values = flatten(problem, strength, estimate, flows, resolution * noise)
  Answer { scores: problem.scores(strength, values, flows), values }
}

// Sweeps usually stop gaining after a few. If they go on, the next round takes over.
const max_sweeps = 30

// Takes the flows from the values and the values from the flows in turn, while the score falls, and
// keeps the answer with the least gap.
fn Answer.refine(edit self, problem: Problem, tree: Tree, strength: F64, noise: F64) {
  claim if problem.is_in_range(old @values) { problem.is_in_range(@values) }
  claim if are_scores_of(old @scores, problem, strength, old @values) {
    are_scores_of(@scores, problem, strength, @values)
  }

  var values = copy @values, last_score = F64.infinity()
  for _ in 0..max_sweeps {
    flows = tree.flows_for(problem, strength, values)
    scores = problem.scores(strength, values, flows)
    if scores.gap < @scores.gap { self = Answer { values, scores } }
    if not scores.primal < last_score { break }
    last_score = scores.primal
    values = flatten(problem, strength, values, flows, resolution * noise)
  }
}
