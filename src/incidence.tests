import /tests/problems

test "a flow leaves one end of its edge and enters the other" {
  incidence = Incidence(problems.chain([0.0, 0.0, 0.0]))
  expect [0, 1, 2].map(node => incidence.outflow(node, [1.0, 5.0])) == [1.0, 4.0, -5.0]
  expect [0, 1, 2].map(node => incidence.degree(node)) == [1, 2, 1]
}

test "an end knows its edge, its neighbor and the end across from it" {
  problem = problems.chain([0.0, 0.0, 0.0])
  incidence = Incidence(problem)
  ends = incidence.ends_at(1)
  expect ends.map(end => end.edge()) == [0, 1]
  expect ends.map(end => end.neighbor(problem, 1)) == [0, 2]
  expect ends.map(end => end.opposite()) == [incidence.ends_at(0)[0], incidence.ends_at(2)[0]]
}
