import /tests/problems

test "a flow leaves one end of its edge and enters the other" {
  incidence = Incidence(problems.chain([0.0, 0.0, 0.0]))
  expect [0, 1, 2].map(node => incidence.outflow(node, [1.0, 5.0])) == [1.0, 4.0, -5.0]
  expect [0, 1, 2].map(node => incidence.degree(node)) == [1, 2, 1]
}
