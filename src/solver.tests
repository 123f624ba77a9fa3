import /tests/model { Halves, Sample }
import /tests/problems

test "the updates reach the exact minimum" (sample: Sample, halves: Halves) {
  model = sample.connected_model()
  problem = problems.of_model(model)
  strength = F64(halves) / 2.0
  var solver = Solver(problem)
  for _ in 0..40 {
    solver.run_round(problem, strength, 50)
    for at, edge in problem.edges { expect solver.flows[at].abs() <= strength * edge.weight }
  }

  best = model.best_score(strength)
  expect model.primal_score(strength, solver.estimate(problem)).is_near(best, 1e-8)
  expect model.dual_score(solver.flows).is_near(best, 1e-8)
}

test "a part that takes several batches is updated throughout" {
  problem = problems.chain(List.filled_by(2 * batch_size + 1, node => some(F64(node % 2 * 10))))
  var solver = Solver(problem)
  for _ in 0..4 { solver.run_round(problem, 1.0, 10) }
  values = solver.estimate(problem)
  for node in 1..2 * batch_size { expect values[node].is_near([2.0, 8.0][node % 2], 1e-3) }
}
