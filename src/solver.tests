import /tests/model { Halves, Sample }
import /tests/problems

test "the updates reach the exact minimum" (sample: Sample, halves: Halves) {
  model = sample.connected_model()
  problem = problems.of_model(model)
  strength = F64(halves) / 2.0
  best = model.best_score(strength)
  var solver = Solver(problem), is_reached = false
  for _ in 0..1000 {
    solver.run_round(problem, strength, 50)
    for at, edge in problem.edges { expect solver.flows[at].abs() <= strength * edge.weight }
    is_reached = model.primal_score(strength, solver.values()).is_near(best, 1e-8)
      and model.dual_score(solver.flows).is_near(best, 1e-8)
    if is_reached { break }
  }

  expect is_reached
}

test "a part that takes several batches is updated throughout" {
  problem = problems.chain(List.filled_by(2 * batch_size + 1, node => some(F64(node % 2 * 10))))
  var solver = Solver(problem)
  for _ in 0..4 { solver.run_round(problem, 1.0, 10) }
  values = solver.values()
  for node in 1..2 * batch_size { expect values[node].is_near([2.0, 8.0][node % 2], 1e-3) }
}

test "rounding doesn't carry a finished answer away" {
  model = Sample {
    levels: [1, -5, none, 1, none],
    pairs: [(4, 3, 1), (4, 3, 3), (3, 0, 2), (4, 1, 3)],
  }.connected_model()

  problem = problems.of_model(model)
  var solver = Solver(problem)
  for _ in 0..100 { solver.run_round(problem, 1.5, 50) }
  expect model.primal_score(1.5, solver.values()).is_near(11.953125, 1e-12)
}

test "a held flow stays as it is while the others settle around it, until it's released" {
  problem = problems.chain([0.0, 9.0, 30.0])
  var solver = Solver(problem)
  solver.hold([true, false], [-0.25, 0.0])
  for _ in 0..20 { solver.run_round(problem, 1.0, 50) }
  expect solver.flows == [-0.25, -1.0] and solver.values()[1].is_near(9.75, 1e-9)

  solver.release()
  for _ in 0..20 { solver.run_round(problem, 1.0, 50) }
  expect solver.flows == [-1.0, -1.0]
}

test "a held flow still keeps to its capacity" {
  problem = problems.chain([0.0, 9.0])
  var solver = Solver(problem)
  solver.hold([true], [5.0])
  solver.run_round(problem, 1.0, 10)
  expect solver.flows == [1.0]
}

test "only the named nodes take new values" {
  var solver = Solver(problems.chain([0.0, 9.0, 30.0]))
  solver.set_values([1], [1.0, 2.0, 3.0])
  expect solver.values() == [0.0, 2.0, 30.0]
}
