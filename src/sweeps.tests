import /tests/problems

test "a long line takes few sweeps, and they can be done a few at a time" {
  problem = problems.chain(List.filled_by(5000, node => {
    if node % 3 == 1 { none } else { some(F64(node)) }
  }))

  (incidence, flows) = (Incidence(problem), List.filled(problem.edges.size, 0.0))
  var sweeper = Sweeper(Cutter(problem, incidence, 1e6, flows, problem.nodes()))
  var at_once = copy sweeper
  sweeper.advance(problem, incidence, 1)
  expect not sweeper.cutter.is_finished()

  for _ in 0..100 { sweeper.advance(problem, incidence, 1) }
  at_once.advance(problem, incidence, 100)
  expect sweeper.cutter.is_finished() and at_once.cutter.is_finished()
  expect sweeper.cutter.levels == at_once.cutter.levels
}
