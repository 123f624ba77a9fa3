// Cleans one connected part, tuning the strength until what's removed is the size of the noise,
// or until some reading has been moved as far as it may be.

import ./answer { Answer }
import ./fill { nearest_readings }
import ./goal { Goal }
import ./incidence { Incidence }
import ./methods { Methods }
import ./options { Options }
import ./problem { Problem, Scores }
import ./report { Report, report_of }
import ./scoring { are_flat_scores_of, are_scores_of, keeps_readings }
import ./solver { round_size }
import ./steering { Aim, Steering }

pub data Fit { values: List<F64>, report: Report }

// The report's numbers are those of the values, at the report's strength.
pub spec fn Fit.is_scored(self, problem: Problem) -> Bool {
  Report { primal_score, gap, removed, largest_change, .. } = @report
  scores = Scores { primal: primal_score, gap, removed, largest_change }
  match @report.outcome {
    :flat => @report.strength == F64.infinity() and are_flat_scores_of(scores, problem, @values)
    :matched_noise | :at_limit | :out_of_iterations =>
      are_scores_of(scores, problem, @report.strength, @values)
  }
}

pub fn fit(problem: Problem, noise: F64, options: Options) -> Fit {
  require options.max_iterations > 0

  claim problem.is_in_range(result.values)
  claim result.is_scored(problem)
  claim result.report.is_justified(problem.observed_count, noise, options)
  claim if noise == 0.0 { keeps_readings(result.values, problem.readings) }

  goal = Goal { noise, options, observed_count: problem.observed_count }
  if noise == 0.0 { return untouched(problem, goal) }

  // `noise_tolerance` allows nothing here, since a large feature can add under 1% to the spread.
  mean = problem.mean()
  scores = problem.flat_scores(mean)
  is_only_noise = goal.is_gap_met(scores) and scores.removed <= noise
  if is_only_noise and scores.largest_change <= goal.cap() {
    report = report_of(:flat, noise, F64.infinity(), scores, 0)
    return Fit { values: List.filled(problem.node_count(), mean), report }
  }

  tuned(problem, goal, if is_only_noise { :cap_on_trust } else { :noise })
}

// With no noise the strength is 0, and the readings are the best values.
fn untouched(problem: Problem, goal: Goal) -> Fit {
  proved require goal.noise == 0.0, goal.options.max_iterations > 0

  claim problem.is_in_range(result.values)
  claim result.is_scored(problem)
  claim result.report.is_justified(goal.observed_count, goal.noise, goal.options)
  claim keeps_readings(result.values, problem.readings)

  values = nearest_readings(problem, Incidence(problem)).map(value => problem.into_range(value))
  scores = problem.scores(0.0, values, List.filled(problem.edges.size, 0.0))
  outcome = goal.outcome(scores) else :out_of_iterations
  Fit { values, report: report_of(outcome, goal.noise, 0.0, scores, 0) }
}

// Each strength starts from where the last left off.
fn tuned(problem: Problem, goal: Goal, first_aim: Aim) -> Fit {
  proved require goal.options.max_iterations > 0

  claim problem.is_in_range(result.values)
  claim result.is_scored(problem)
  claim result.report.is_justified(goal.observed_count, goal.noise, goal.options)

  max_iterations = goal.options.max_iterations
  var methods = Methods(problem, goal.noise), steering = Steering(problem, goal, first_aim)
  loop {
    decreases max_iterations - methods.iterations

    strength = steering.strength()
    step_count = min(
      round_size(methods.iterations - steering.search_began),
      max_iterations - methods.iterations,
    )

    Answer { values, scores } = methods.run_round(problem, strength, step_count)
    iterations = methods.iterations
    reached = goal.outcome(scores)
    if reached is not none or iterations == max_iterations {
      outcome = reached else :out_of_iterations
      return Fit { values, report: report_of(outcome, goal.noise, strength, scores, iterations) }
    }

    if steering.review(scores, methods.is_exact(), iterations) == :move_on { methods.drop_cuts() }
  }
}
