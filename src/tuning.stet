// Cleans one connected part, tuning the strength until what's removed is the size of the noise,
// or until some reading has been moved as far as it may be.

import math
import ./tree { Tree }
import ./blocks { Blocks }
import ./cutting { Cutter }
import ./flatten { flatten }
import ./incidence { Incidence }
import ./options { Options }
import ./problem { Problem, Scores }
import ./report { Outcome, Report, report_of }
import ./scoring { are_flat_scores_of, are_scores_of, are_within_capacities, keeps_readings }
import ./search { Search }
import ./solver { Solver, round_size }

pub data Fit { values: List<F64>, report: Report }

// The report's numbers are those of the values, at the report's strength.
pub spec fn Fit.is_scored(self, problem: Problem) -> Bool {
  Report { primal_score, gap, removed, largest_change, .. } = @report
  scores = Scores { primal: primal_score, gap, removed, largest_change }
  match @report.outcome {
    :flat => @report.strength == F64.infinity() and are_flat_scores_of(scores, problem, @values)
    :matched_noise | :at_limit | :out_of_iterations =>
      are_scores_of(scores, problem, @report.strength, @values)
  }
}

// Levels that differ by less than this share of the noise differ only by rounding.
const resolution = 1e-9

pub fn fit(problem: Problem, noise: F64, options: Options) -> Fit {
  require options.max_iterations > 0

  claim problem.is_in_range(result.values)
  claim result.is_scored(problem)
  claim result.report.is_justified(problem.observed_count, noise, options)
  claim if noise == 0.0 { keeps_readings(result.values, problem.readings) }

  goal = Goal { noise, options, observed_count: problem.observed_count }
  if noise == 0.0 { return untouched(problem, goal) }

  // `noise_tolerance` allows nothing here, since a large feature can add under 1% to the spread.
  mean = problem.mean()
  scores = problem.flat_scores(mean)
  is_only_noise = goal.is_gap_met(scores) and scores.removed <= noise
  if is_only_noise and scores.largest_change <= goal.cap() {
    report = report_of(:flat, noise, F64.infinity(), scores, 0)
    return Fit { values: List.filled(problem.node_count(), mean), report }
  }

  tuned(problem, goal, if is_only_noise { :cap_on_trust } else { :noise })
}

// With no noise the strength is 0, and the readings are the best values.
fn untouched(problem: Problem, goal: Goal) -> Fit {
  proved require goal.noise == 0.0, goal.options.max_iterations > 0

  claim problem.is_in_range(result.values)
  claim result.is_scored(problem)
  claim result.report.is_justified(goal.observed_count, goal.noise, goal.options)
  claim keeps_readings(result.values, problem.readings)

  values = Incidence(problem).nearest_readings(problem).map(value => problem.into_range(value))
  scores = problem.scores(0.0, values, List.filled(problem.edges.size, 0.0))
  Fit { values, report: report_of(goal.outcome(scores), goal.noise, 0.0, scores, 0) }
}

// A tree usually converges in about 100 iterations, and a picture in a few for each node along its
// side, which is sooner than they would by cuts. A part that takes longer gets a Cutter, which does
// at most one sweep for each further iteration.
fn iterations_before_cuts(node_count: Size, is_tree: Bool) -> Int {
  if is_tree { 200 } else { 1000 + 4 * node_count.isqrt() }
}

// What the search for a strength is steered by. The last two heed the noise as well as the cap.
// Whichever it is, only the goal says when a part is done.
type Aim =
  // The cap is left out until it's seen to matter. A gap says far less about one node than about
  // their average, so heeding it would slow every part down.
  | noise
  // The largest change is trusted to be no further off than the average one. On a large picture it
  // settles early, and to be certain would take ten times as long.
  | cap_on_trust
  // Misplaced trust leaves a bracket with no answer in it, so a slow search ends up here.
  | cap_for_certain

// Each strength starts from where the last left off, and is only solved until it's seen to be
// wrong.
fn tuned(problem: Problem, goal: Goal, first_aim: Aim) -> Fit {
  proved require goal.options.max_iterations > 0

  claim problem.is_in_range(result.values)
  claim result.is_scored(problem)
  claim result.report.is_justified(goal.observed_count, goal.noise, goal.options)

  max_iterations = goal.options.max_iterations
  as_tree = Tree(problem)
  cuts_begin = iterations_before_cuts(problem.node_count(), as_tree is not none)
  var solver = Solver(problem), cutter: Cutter? = none, iterations = 0
  var aim = first_aim, search = Search(first_strength(problem, goal.noise)), search_began = 0

  // A tree reaches the cuts so soon that its blocks can wait for them.
  var blocks = if as_tree is none { Blocks(problem, solver.incidence) } else { none }
  loop {
    decreases max_iterations - iterations

    strength = search.strength()
    step_count = min(round_size(iterations - search_began), max_iterations - iterations)
    if edit blocks is some(wide) { wide.prepare(problem, edit solver, strength, iterations) }
    solver.run_round(problem, strength, step_count)
    iterations += step_count

    var answer = flat_answer(problem, strength, solver.estimate(), solver.flows, goal.noise)
    if as_tree is some(tree) { answer.refine(problem, tree, strength, goal.noise) }
    if cutter is none and iterations >= cuts_begin {
      cutter = Cutter(problem, solver.incidence, strength, solver.flows, problem.nodes())
    }

    if edit cutter is some(cuts) {
      cuts.advance(problem, solver.incidence, step_count)
      if cuts.is_finished() {
        flows = cuts.flows_within(problem, strength)
        exact = flat_answer(problem, strength, cuts.levels, flows, goal.noise)
        if exact.scores.gap < answer.scores.gap { answer = exact }
      }
    }

    Answer { values, scores } = take answer
    outcome = goal.outcome(scores)
    if outcome != :out_of_iterations or iterations == max_iterations {
      return Fit { values, report: report_of(outcome, goal.noise, strength, scores, iterations) }
    }

    doubt = goal.doubt(scores, is_exact: cutter?.is_finished() else false)
    next_aim: Aim = match aim {
      :noise if goal.is_held_back_by_cap(scores, doubt) => :cap_on_trust
      :cap_on_trust if search.is_slow() => :cap_for_certain
      else => aim
    }

    if next_aim != aim {
      // A bracket that was found for one aim may be wrong for the next, so the search starts anew,
      // as if what's removed were in proportion to the strength.
      search = Search(strength / goal.ratio(next_aim, scores.removed, scores.largest_change))
      (aim, search_began) = (next_aim, iterations)
      cutter = none
    } else if goal.rules_out_strength(aim, scores, doubt) {
      search.reject(goal.ratio(aim, scores.removed, scores.largest_change))
      cutter = none
    }
  }
}

// Values, and their scores against the best flows that were found for them.
data Answer { values: List<F64>, scores: Scores }

fn flat_answer(
  problem: Problem,
  strength: F64,
  estimate: [F64],
  flows: [F64],
  noise: F64,
) -> Answer {
  proved require are_within_capacities(flows, problem.edges, strength)

  claim problem.is_in_range(result.values)
  claim are_scores_of(result.scores, problem, strength, result.values)

  values = flatten(problem, strength, estimate, flows, resolution * noise)
  Answer { scores: problem.scores(strength, values, flows), values }
}

// Sweeps usually stop gaining after a few. If they go on, the next round takes over.
const max_sweeps = 30

// Takes the flows from the values and the values from the flows in turn, while the score falls, and
// keeps the answer with the least gap.
fn Answer.refine(edit self, problem: Problem, tree: Tree, strength: F64, noise: F64) {
  claim if problem.is_in_range(old @values) { problem.is_in_range(@values) }
  claim if are_scores_of(old @scores, problem, strength, old @values) {
    are_scores_of(@scores, problem, strength, @values)
  }

  var values = copy @values, last_score = F64.infinity()
  for _ in 0..max_sweeps {
    flows = tree.flows_for(problem, strength, values)
    scores = problem.scores(strength, values, flows)
    if scores.gap < @scores.gap { self = Answer { values, scores } }
    if not scores.primal < last_score { break }
    last_score = scores.primal
    values = flatten(problem, strength, values, flows, resolution * noise)
  }
}

// On a picture this is the noise itself, which is usually within a factor of 2 of the answer.
fn first_strength(problem: Problem, noise: F64) -> F64 {
  noise * 2.0 * F64(problem.node_count()) / math.sum_of(problem.edges, edge => edge.weight)
}

// What a part's scores have to meet.
data Goal { noise: F64, options: Options, observed_count: Size }

fn Goal.slack(self) -> F64 { @options.noise_tolerance * @noise }

fn Goal.is_gap_met(self, scores: Scores) -> Bool {
  scores.gap <= @options.tolerance * F64(@observed_count) * @noise * @noise
}

// A noise of 0 moves nothing, even if the limit is infinite.
fn Goal.cap(self) -> F64 {
  if @noise == 0.0 { 0.0 } else { @options.change_limit * @noise }
}

// What to report if the work stops at these scores.
fn Goal.outcome(self, scores: Scores) -> Outcome {
  if @is_gap_met(scores) { @outcome_by_changes(scores) } else { :out_of_iterations }
}

// What it would be if the gap were met.
fn Goal.outcome_by_changes(self, scores: Scores) -> Outcome {
  nearly = 1.0 - @options.noise_tolerance
  if not scores.largest_change <= @cap() {
    :out_of_iterations
  } else if @is_matched(scores) {
    :matched_noise
  } else if scores.removed < nearly * @noise and scores.largest_change >= nearly * @cap() {
    :at_limit
  } else {
    :out_of_iterations
  }
}

fn Goal.is_matched(self, scores: Scores) -> Bool { (scores.removed - @noise).abs() <= @slack() }

// How far the best values at this strength can be from those that were scored, at any one observed
// node, and by root mean square. The misfit curves upward, so the gap limits both. An exact
// answer's gap is only rounding, which more steps won't remove, so it's ignored.
data Doubt { at_one_node: F64, on_average: F64 }

fn Goal.doubt(self, scores: Scores, is_exact: Bool) -> Doubt {
  squares = if is_exact { 0.0 } else { 2.0 * scores.gap }
  Doubt { at_one_node: squares.sqrt(), on_average: (squares / F64(@observed_count)).sqrt() }
}

// Whether a strength that isn't too strong for the noise is too strong for the cap. A rough
// answer can exceed the cap in passing, so it has to be certain, or one that would otherwise do.
fn Goal.is_held_back_by_cap(self, scores: Scores, doubt: Doubt) -> Bool {
  excess = scores.largest_change - @cap()
  if @is_matched(scores) and @is_gap_met(scores) { return excess > 0.0 }
  scores.removed - @noise <= @slack() and excess > doubt.at_one_node
}

// How much was removed, where 1 is just right. The largest change is aimed at the middle of the
// range that `:at_limit` allows.
fn Goal.ratio(self, aim: Aim, removed: F64, largest_change: F64) -> F64 {
  if aim == :noise { return removed / @noise }
  max(removed / @noise, largest_change / ((1.0 - @options.noise_tolerance / 2.0) * @cap()))
}

// Whether the scores miss the aim, on a side that the best values at this strength are on too, or
// are trusted to be.
fn Goal.rules_out_strength(self, aim: Aim, scores: Scores, doubt: Doubt) -> Bool {
  Scores { removed, largest_change, .. } = scores
  if aim == :noise {
    return not @is_matched(scores) and (removed - @noise).abs() > doubt.on_average
  }

  margin = if aim == :cap_on_trust { doubt.on_average } else { doubt.at_one_node }
  least = @ratio(aim, removed - doubt.on_average, largest_change - margin)
  most = @ratio(aim, removed + doubt.on_average, largest_change + margin)
  @outcome_by_changes(scores) == :out_of_iterations and (least >= 1.0 or most < 1.0)
}
