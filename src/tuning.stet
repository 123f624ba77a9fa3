// Cleans one connected part, tuning the strength until what's removed is the size of the noise.

import math
import ./tree { Tree }
import ./cutting { Cutter }
import ./flatten { flatten }
import ./incidence { Incidence }
import ./problem { Problem, Scores }
import ./scoring { are_flat_scores_of, are_scores_of, are_within_capacities, keeps_readings }
import ./search { Search }
import ./solver { Solver, round_size }

pub data Options {
  // A part has converged once its gap is at most `tolerance × observed nodes × noise²`. Its
  // observed nodes are then within `sqrt(2 × tolerance) × noise` of the best values, by root mean
  // square.
  tolerance: F64 = 1e-5,
  // How far the root mean square of what's removed may be from the noise, as a fraction of it.
  noise_tolerance: F64 = 0.01,
  // The most paired updates to spend on a part, over all the strengths that are tried.
  max_iterations: Int = 100_000,
  // A part has converged only if no reading was moved by more than `change_limit × noise`, which is
  // called the cap. It may be infinite.
  change_limit: F64 = 6.0,
}

pub type Outcome =
  // The gap meets the tolerance, and what was removed is the size of the noise.
  | matched_noise
  // The gap meets the tolerance with one value for the whole part, since noise explains all of its
  // variation. The strength is infinite.
  | flat
  // It didn't converge. The values are still in range, and the gap is still a bound.
  | out_of_iterations

// How a part's cleaning ended. The scores are for the values that were returned, at this strength.
pub data Report {
  outcome: Outcome,
  strength: F64,
  primal_score: F64,
  // The primal score less the dual score. No values have a primal score that's lower by more.
  gap: F64,
  // The root mean square of what was taken from the observed nodes.
  removed: F64,
  // The greatest distance between a reading and its cleaned value.
  largest_change: F64,
  iterations: Int,
}

pub fn Report.dual_score(self) -> F64 {
  claim identical(result, @primal_score - @gap)

  @primal_score - @gap
}

pub fn Report.is_converged(self) -> Bool { @outcome != :out_of_iterations }

// What a report's outcome promises about its other numbers.
pub spec fn Report.is_justified(self, observed_count: Size, noise: F64, options: Options) -> Bool {
  is_gap_met = @gap <= options.tolerance * F64(observed_count) * noise * noise
  is_matched = (@removed - noise).abs() <= options.noise_tolerance * noise
  0 <= @iterations <= options.max_iterations and match @outcome {
    :matched_noise => is_gap_met and is_matched
    :flat => is_gap_met and @removed - noise <= options.noise_tolerance * noise
    // It doesn't give up early, or on an answer that's good enough.
    :out_of_iterations =>
      not (is_gap_met and is_matched) and (noise == 0.0 or @iterations == options.max_iterations)
  }
}

pub data Fit { values: List<F64>, report: Report }

// The report's numbers are those of the values, at the report's strength.
pub spec fn Fit.is_scored(self, problem: Problem) -> Bool {
  Report { primal_score, gap, removed, largest_change, .. } = @report
  scores = Scores { primal: primal_score, gap, removed, largest_change }
  match @report.outcome {
    :flat => @report.strength == F64.infinity() and are_flat_scores_of(scores, problem, @values)
    :matched_noise | :out_of_iterations => are_scores_of(scores, problem, @report.strength, @values)
  }
}

// Levels that differ by less than this share of the noise differ only by rounding.
const resolution = 1e-9

pub fn fit(problem: Problem, noise: F64, options: Options) -> Fit {
  require options.max_iterations > 0

  claim problem.is_in_range(result.values)
  claim result.is_scored(problem)
  claim result.report.is_justified(problem.observed_count, noise, options)
  claim if noise == 0.0 { keeps_readings(result.values, problem.readings) }

  goal = Goal { noise, options, observed_count: problem.observed_count }
  if noise == 0.0 { return untouched(problem, goal) }

  mean = problem.mean()
  scores = problem.flat_scores(mean)
  if goal.is_gap_met(scores) and scores.removed - noise <= goal.slack() {
    report = report_of(:flat, F64.infinity(), scores, 0)
    return Fit { values: List.filled(problem.node_count(), mean), report }
  }

  tuned(problem, goal)
}

// With no noise the strength is 0, and the readings are the best values.
fn untouched(problem: Problem, goal: Goal) -> Fit {
  proved require goal.noise == 0.0, goal.options.max_iterations > 0

  claim problem.is_in_range(result.values)
  claim result.is_scored(problem)
  claim result.report.is_justified(goal.observed_count, goal.noise, goal.options)
  claim keeps_readings(result.values, problem.readings)

  values = Incidence(problem).nearest_readings(problem).map(value => problem.into_range(value))
  scores = problem.scores(0.0, values, List.filled(problem.edges.size, 0.0))
  Fit { values, report: report_of(goal.outcome(scores), 0.0, scores, 0) }
}

// A tree usually converges in about 100 iterations, and a picture in a few for each node along its
// side, which is sooner than they would by cuts. A part that takes longer gets a Cutter, which does
// at most one sweep for each further iteration.
fn iterations_before_cuts(node_count: Size, is_tree: Bool) -> Int {
  if is_tree { 200 } else { 1000 + 4 * node_count.isqrt() }
}

// Each strength starts from where the last left off, and is only solved until it's seen to be
// wrong.
fn tuned(problem: Problem, goal: Goal) -> Fit {
  proved require goal.options.max_iterations > 0

  claim problem.is_in_range(result.values)
  claim result.is_scored(problem)
  claim result.report.is_justified(goal.observed_count, goal.noise, goal.options)

  max_iterations = goal.options.max_iterations
  as_tree = Tree(problem)
  cuts_begin = iterations_before_cuts(problem.node_count(), as_tree is not none)
  var solver = Solver(problem), search = Search(first_strength(problem, goal.noise))
  var cutter: Cutter? = none, iterations = 0
  loop {
    decreases max_iterations - iterations

    strength = search.strength()
    step_count = min(round_size(iterations), max_iterations - iterations)
    solver.run_round(problem, strength, step_count)
    iterations += step_count

    var answer = flat_answer(problem, strength, solver.estimate(), solver.flows, goal.noise)
    if as_tree is some(tree) { answer.refine(problem, tree, strength, goal.noise) }
    if cutter is none and iterations >= cuts_begin {
      cutter = Cutter(problem, solver.incidence, strength, solver.flows)
    }

    if edit cutter is some(cuts) {
      cuts.advance(problem, solver.incidence, step_count)
      if cuts.is_finished() {
        flows = cuts.flows_within(problem, strength)
        exact = flat_answer(problem, strength, cuts.levels, flows, goal.noise)
        if exact.scores.gap < answer.scores.gap { answer = exact }
      }
    }

    Answer { values, scores } = take answer
    outcome = goal.outcome(scores)
    if outcome == :matched_noise or iterations == max_iterations {
      return Fit { values, report: report_of(outcome, strength, scores, iterations) }
    }

    if goal.rules_out_strength(scores, is_exact: cutter?.is_finished() else false) {
      search.reject(scores.removed / goal.noise)
      cutter = none
    }
  }
}

// Values, and their scores against the best flows that were found for them.
data Answer { values: List<F64>, scores: Scores }

fn flat_answer(
  problem: Problem,
  strength: F64,
  estimate: [F64],
  flows: [F64],
  noise: F64,
) -> Answer {
  proved require are_within_capacities(flows, problem.edges, strength)

  claim problem.is_in_range(result.values)
  claim are_scores_of(result.scores, problem, strength, result.values)

  values = flatten(problem, strength, estimate, flows, resolution * noise)
  Answer { scores: problem.scores(strength, values, flows), values }
}

// Sweeps usually stop gaining after a few. If they go on, the next round takes over.
const max_sweeps = 30

// Takes the flows from the values and the values from the flows in turn, while the score falls, and
// keeps the answer with the least gap.
fn Answer.refine(edit self, problem: Problem, tree: Tree, strength: F64, noise: F64) {
  claim if problem.is_in_range(old @values) { problem.is_in_range(@values) }
  claim if are_scores_of(old @scores, problem, strength, old @values) {
    are_scores_of(@scores, problem, strength, @values)
  }

  var values = copy @values, last_score = F64.infinity()
  for _ in 0..max_sweeps {
    flows = tree.flows_for(problem, strength, values)
    scores = problem.scores(strength, values, flows)
    if scores.gap < @scores.gap { self = Answer { values, scores } }
    if not scores.primal < last_score { break }
    last_score = scores.primal
    values = flatten(problem, strength, values, flows, resolution * noise)
  }
}

// On a picture this is the noise itself, which is usually within a factor of 2 of the answer.
fn first_strength(problem: Problem, noise: F64) -> F64 {
  noise * 2.0 * F64(problem.node_count()) / math.sum_of(problem.edges, edge => edge.weight)
}

fn report_of(outcome: Outcome, strength: F64, scores: Scores, iterations: Int) -> Report {
  Scores { primal, gap, removed, largest_change } = scores
  Report { outcome, strength, primal_score: primal, gap, removed, largest_change, iterations }
}

// What a part's scores have to meet.
data Goal { noise: F64, options: Options, observed_count: Size }

fn Goal.slack(self) -> F64 { @options.noise_tolerance * @noise }

fn Goal.is_gap_met(self, scores: Scores) -> Bool {
  scores.gap <= @options.tolerance * F64(@observed_count) * @noise * @noise
}

// What to report if the work stops at these scores.
fn Goal.outcome(self, scores: Scores) -> Outcome {
  is_matched = (scores.removed - @noise).abs() <= @slack()
  if is_matched and @is_gap_met(scores) { :matched_noise } else { :out_of_iterations }
}

// Whether the scores miss the noise, on a side that the best values at this strength are on too.
// The misfit curves upward, so the gap limits how far those can be from the values that were
// scored. An exact answer's gap is only rounding, which more steps won't remove, so it's ignored.
fn Goal.rules_out_strength(self, scores: Scores, is_exact: Bool) -> Bool {
  miss = (scores.removed - @noise).abs()
  miss > @slack() and (is_exact or miss > (2.0 * scores.gap / F64(@observed_count)).sqrt())
}
