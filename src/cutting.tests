import /tests/model { Halves, Sample }
import /tests/problems

type Share = Int where -2 <= it <= 2
type Method = sweeps | paths

test "cuts reach the exact minimum, from any flows" (
  sample: Sample,
  halves: Halves,
  shares: [Share; 8],
) {
  model = sample.connected_model()
  problem = problems.of_model(model)
  (incidence, strength) = (Incidence(problem), F64(halves) / 2.0)
  flows = List.filled_by(problem.edges.size, at => {
    problem.edges[at].capacity(strength) * F64(shares[at % 8]) / 2.0
  })

  var cutter = Cutter(problem, incidence, strength, flows, problem.nodes())
  match each(Method.all) {
    :sweeps => cutter.advance(problem, incidence, 100)
    :paths => expect cutter.finish_by_paths(problem, incidence, 10_000) is not none
  }

  expect cutter.is_finished()
  best = model.best_score(strength)
  expect model.primal_score(strength, cutter.levels).is_near(best, 1e-9)
  expect model.dual_score(cutter.flows_within(problem, strength)).is_near(best, 1e-9)
}

test "a long line takes few sweeps, and they can be done a few at a time" {
  problem = problems.chain(List.filled_by(5000, node => {
    if node % 3 == 1 { none } else { some(F64(node)) }
  }))

  incidence = Incidence(problem)
  var cutter =
    Cutter(problem, incidence, 1e6, List.filled(problem.edges.size, 0.0), problem.nodes())
  var at_once = copy cutter
  cutter.advance(problem, incidence, 1)
  expect not cutter.is_finished()

  for _ in 0..100 { cutter.advance(problem, incidence, 1) }
  at_once.advance(problem, incidence, 100)
  expect cutter.is_finished() and at_once.is_finished() and cutter.levels == at_once.levels
}

test "solving some of the nodes keeps the flows that lead to the rest" {
  problem = problems.chain([0.0, 0.0, none, 9.0, 9.0])
  incidence = Incidence(problem)
  var cutter = Cutter(problem, incidence, 2.0, [-0.5, 0.0, 0.0, -1.5], [1, 2, 3])
  expect cutter.finish_by_paths(problem, incidence, 100) is not none
  expect cutter.flows_within(problem, 2.0) == [-0.5, -2.0, -2.0, -1.5]
  expect cutter.levels[1] == 1.5 and cutter.levels[3] == 8.5
}
