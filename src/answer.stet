// Turns rough values and flows into exactly flat regions, and scores them.

import ./flatten { flatten }
import ./problem { Problem, Scores }
import ./scoring { are_scores_of, are_within_capacities }
import ./tree { Tree }

// Levels that differ by less than this share of the noise differ only by rounding.
const resolution = 1e-9

// Refining usually stops gaining after a few passes. If it goes on, the next round takes over.
const max_passes = 30

// Values, and their scores against the best flows that were found for them.
pub data Answer { values: List<F64>, scores: Scores }

pub fn Answer.new(
  problem: Problem,
  strength: F64,
  rough_values: [F64],
  flows: [F64],
  noise: F64,
) -> Answer {
  proved require are_within_capacities(flows, problem.edges, strength)

  claim problem.is_in_range(result.values)
  claim are_scores_of(result.scores, problem, strength, result.values)

  values = flatten(problem, strength, rough_values, flows, resolution * noise)
  Answer { scores: problem.scores(strength, values, flows), values }
}

// Takes the flows from the values and the values from the flows in turn, while the score falls, and
// keeps the answer with the least gap.
pub fn Answer.refine(edit self, problem: Problem, tree: Tree, strength: F64, noise: F64) {
  claim if problem.is_in_range(old @values) { problem.is_in_range(@values) }
  claim if are_scores_of(old @scores, problem, strength, old @values) {
    are_scores_of(@scores, problem, strength, @values)
  }

  var values = copy @values, last_score = F64.infinity()
  for _ in 0..max_passes {
    flows = tree.flows_for(problem, strength, values)
    scores = problem.scores(strength, values, flows)
    if scores.gap < @scores.gap { self = Answer { values, scores } }
    if not scores.primal < last_score { break }
    last_score = scores.primal
    values = flatten(problem, strength, values, flows, resolution * noise)
  }
}
