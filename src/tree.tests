import /tests/model { Halves, Level, Model, Node }
import /tests/problems

test "a cycle isn't a tree, even one of two links" {
  model = Model { readings: [0.0, 1.0], links: [(0, 1, 1.0), (1, 0, 1.0)] }
  expect Tree(problems.of_model(model)) is none
}

test "on any tree, the best values get flows that leave no gap" (
  levels: [Level?; 4],
  parents: [(Node, Halves, Bool); 4],
) {
  var model = Model { readings: [0.0], links: [] }
  for at, (pick, halves, is_reversed) in parents {
    (node, parent, weight) = (at + 1, pick % (at + 1), F64(halves + 1) / 2.0)
    model.readings.push(levels[at].map(level => F64(level)))
    model.links.push(if is_reversed { (node, parent, weight) } else { (parent, node, weight) })
  }

  problem = problems.of_model(model)
  tree = Tree(problem) else panic("each node has one parent")
  flows = tree.flows_for(problem, 1.0, model.best_values(1.0))
  for at, (_, _, weight) in model.links { expect flows[at].abs() <= weight }
  expect model.dual_score(flows).is_near(model.best_score(1.0), 1e-9)
}
