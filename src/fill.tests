import /tests/problems

test "an unknown node starts from the reading that's the fewest links away" {
  problem = problems.chain([none, 1.0, none, none, none, none, 7.0])
  filled = readings_by_fewest_links(problem, Incidence(problem))
  expect filled == [1.0, 1.0, 1.0, 1.0, 7.0, 7.0, 7.0]
}
