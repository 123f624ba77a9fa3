// Works on a part at a given strength, by each method that suits it.
//
// The solver's steps always run. A part with no cycles also takes the shortcut for trees, any other
// has its blocks of unknown nodes solved apart, and one that's slow is finished by cuts.

import ./answer { Answer }
import ./blocks { Blocks }
import ./cutting { Cutter }
import ./problem { Problem }
import ./scoring { are_scores_of }
import ./solver { Solver }
import ./sweeps { Sweeper }
import ./tree { Tree }

pub type Methods {
  noise: F64,
  solver: Solver,
  tree: Tree?,
  blocks: Blocks?,
  // The cuts for the current strength, once they have begun.
  sweeper: Sweeper? = none,
  // How many steps the solver has taken, over all strengths.
  pub readonly iterations: Int = 0,
}

pub fn Methods.new(problem: Problem, noise: F64) -> Methods {
  (tree, solver) = (Tree(problem), Solver(problem))

  // A tree reaches the cuts so soon that its blocks can wait for them.
  blocks = if tree is none { Blocks(problem, solver.incidence) } else { none }
  Methods { noise, solver, tree, blocks }
}

// Takes this many more steps, and returns the answer with the least gap that any method now has.
pub fn Methods.run_round(edit self, problem: Problem, strength: F64, step_count: Size) -> Answer {
  claim @iterations == old @iterations + step_count
  claim problem.is_in_range(result.values)
  claim are_scores_of(result.scores, problem, strength, result.values)

  if edit @blocks is some(blocks) { blocks.prepare(problem, edit @solver, strength, @iterations) }
  @solver.run_round(problem, strength, step_count)
  @iterations += step_count

  var answer = Answer(problem, strength, @solver.values(), @solver.flows, @noise)
  if @tree is some(tree) { answer.refine(problem, tree, strength, @noise) }
  exact = @advance_cuts(problem, strength, step_count) else return answer
  if exact.scores.gap < answer.scores.gap { exact } else { answer }
}

// A tree usually converges in about 100 iterations, and a picture in a few for each node along its
// side, which is sooner than they would by cuts.
fn Methods.iterations_before_cuts(self, problem: Problem) -> Int {
  if @tree is not none { 200 } else { 1000 + 4 * problem.node_count().isqrt() }
}

// Does at most this many sweeps, if the cuts are due. Returns their answer once they're finished.
fn Methods.advance_cuts(edit self, problem: Problem, strength: F64, sweep_count: Size) -> Answer? {
  claim if result is some(exact) {
    problem.is_in_range(exact.values)
      and are_scores_of(exact.scores, problem, strength, exact.values)
  }

  if @sweeper is none and @iterations >= @iterations_before_cuts(problem) {
    @sweeper = Sweeper(Cutter(problem, @solver.incidence, strength, @solver.flows, problem.nodes()))
  }

  edit sweeper = @sweeper else return none
  sweeper.advance(problem, @solver.incidence, sweep_count)
  cutter = sweeper.cutter
  if not cutter.is_finished() { return none }
  Answer(problem, strength, cutter.levels, cutter.flows_within(problem, strength), @noise)
}

// Whether the cuts have finished, so that more rounds at this strength would gain nothing.
pub fn Methods.is_exact(self) -> Bool { @sweeper?.cutter.is_finished() else false }

// The cuts are only good for one strength. The other methods carry their work over to the next.
pub fn Methods.drop_cuts(edit self) { @sweeper = none }
