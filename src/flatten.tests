import ./solver { Solver }
import /tests/model { Halves, Model, Sample }
import /tests/problems

test "the right flows give the exact answer from rough values" {
  problem = problems.chain([0.0, 1.0, 9.0, 10.0])
  values = flatten(problem, 2.0, [1.0, 2.0, 8.0, 9.0], [-1.5, -2.0, -1.5], 0.0)
  expect values == [1.5, 1.5, 8.5, 8.5]
}

test "regions that would cross are merged" {
  expect flatten(problems.chain([0.0, 2.0]), 5.0, [0.0, 2.0], [-5.0], 0.0) == [1.0, 1.0]
}

test "a ramp across unknown nodes becomes one step" {
  problem = problems.chain([0.0, none, none, none, none, 10.0])
  values = flatten(problem, 1.0, [1.0, 2.0, 3.5, 6.0, 7.5, 9.0], List.filled(5, -1.0), 0.0)
  expect values == [1.0, 1.0, 1.0, 9.0, 9.0, 9.0]
}

test "level regions that an unknown node kept apart become one" {
  links: List<(Int, Int, F64)> = [(0, 1, 1.0), (2, 1, 1.0), (1, 3, 2.0)]
  problem = problems.of_model(Model { readings: [9.0, none, 9.0 + 1e-12, 0.0], links })
  values = flatten(problem, 1.0, [8.0, 7.0, 8.0, 2.0], [1.0, 1.0, 2.0], 1e-9)
  expect values[0] == values[1] and values[1] == values[2] and values[3] == 2.0
}

test "flattened values are the best ones, with exactly their ties" (
  sample: Sample,
  halves: Halves,
) {
  model = sample.connected_model()
  problem = problems.of_model(model)
  strength = F64(halves + 1) / 2.0
  var solver = Solver(problem)
  for _ in 0..1000 {
    solver.run_round(problem, strength, 50)
    if model.primal_score(strength, solver.values()) - model.dual_score(solver.flows) < 1e-11 {
      break
    }
  }

  values = flatten(problem, strength, solver.values(), solver.flows, 1e-9)
  expect model.primal_score(strength, values).is_near(model.best_score(strength), 1e-9)
  for (from, to, _) in model.links {
    expect values[from] == values[to] or not values[from].is_near(values[to], 1e-9)
  }
}
