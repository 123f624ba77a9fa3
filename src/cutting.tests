import ./paths { finish_by_paths }
import ./sweeps { Sweeper }
import /tests/model { Halves, Sample }
import /tests/problems

type Share = Int where -2 <= it <= 2
type Method = sweeps | paths

test "cuts reach the exact minimum, from any flows" (
  sample: Sample,
  halves: Halves,
  shares: [Share; 8],
) {
  model = sample.connected_model()
  problem = problems.of_model(model)
  (incidence, strength) = (Incidence(problem), F64(halves) / 2.0)
  flows = List.filled_by(problem.edges.size, at => {
    problem.edges[at].capacity(strength) * F64(shares[at % 8]) / 2.0
  })

  var cutter = Cutter(problem, incidence, strength, flows, problem.nodes())
  match each(Method.all) {
    :sweeps => {
      var sweeper = Sweeper(cutter)
      sweeper.advance(problem, incidence, 100)
      cutter = sweeper.cutter
    }
    :paths => expect finish_by_paths(edit cutter, problem, incidence, 10_000) is not none
  }

  expect cutter.is_finished()
  best = model.best_score(strength)
  expect model.primal_score(strength, cutter.levels).is_near(best, 1e-9)
  expect model.dual_score(cutter.flows_within(problem, strength)).is_near(best, 1e-9)
}

test "solving some of the nodes keeps the flows that lead to the rest" {
  problem = problems.chain([0.0, 0.0, none, 9.0, 9.0])
  incidence = Incidence(problem)
  var cutter = Cutter(problem, incidence, 2.0, [-0.5, 0.0, 0.0, -1.5], [1, 2, 3])
  expect finish_by_paths(edit cutter, problem, incidence, 100) is not none
  expect cutter.flows_within(problem, 2.0) == [-0.5, -2.0, -2.0, -1.5]
  expect cutter.levels[1] == 1.5 and cutter.levels[3] == 8.5
}
