import random
import /tests/model { Halves, Level, Model, Sample }
import /tests/problems

expect Problem([none, none], []) is none

test "the best values and flows have no gap" {
  scores = problems.chain([0.0, none, 10.0]).scores(2.0, [2.0, 5.0, 8.0], [-2.0, -2.0])
  expect scores == Scores { primal: 16.0, gap: 0.0, removed: 2.0, largest_change: 2.0 }
}

test "the largest change can be up or down, and unknown nodes have none" {
  problem = problems.chain([0.0, none, 10.0])
  expect problem.scores(1.0, [3.0, 10.0, 8.0], [0.0, 0.0]).largest_change == 3.0
  expect problem.scores(1.0, [1.0, 10.0, 8.0], [0.0, 0.0]).largest_change == 2.0
}

test "a small gap isn't lost beside a large score" {
  scores = problems.chain([0.0, 1e15]).scores(1.0, [1.5, 1e15 - 1.0], [-1.0])
  expect scores.gap == 0.125
}

test "the gap is the primal score less the dual score, and bounds what could be gained" (
  sample: Sample,
  levels: [Level; 5],
  halves: Halves,
  seed: u32,
) {
  model = sample.connected_model()
  problem = problems.of_model(model)
  strength = F64(halves) / 2.0
  values = levels.map(level => problem.into_range(F64(level)))
  var rng = random.new(seed), flows = List<F64>()
  for edge in problem.edges {
    flows.push(strength * edge.weight * rng.normal().clamp(-1.0, 1.0))
  }

  scores = problem.scores(strength, values, flows)
  expect scores.primal.is_near(model.primal_score(strength, values), 1e-9)
  expect scores.gap.is_near(scores.primal - model.dual_score(flows), 1e-9)
  expect scores.primal - model.best_score(strength) <= scores.gap + 1e-9
}

// A gap is usually well above what could be gained, so comparing with the best answer wouldn't
// notice if some of a large graph's nodes or links were left out of it.
test "every node and link of a large graph counts toward the gap" {
  node_count = 20_000
  var rng = random.new(2), model = Model { readings: [-9.0, 9.0], links: [] }
  var values: List<F64> = [0.0, 1.0], flows = List<F64>()
  for node in 2..node_count {
    model.readings.push(if rng.chance(0.3) { none } else { rng.normal() })
    values.push(F64(rng.between(-9, 9)))
    for other in [node - 1, rng.below(node)] {
      weight = 0.5 + rng.float()
      model.links.push((node, other, weight))
      flows.push(2.0 * weight * rng.normal().clamp(-1.0, 1.0))
    }
  }

  gap = problems.of_model(model).scores(2.0, values, flows).gap
  expect gap.is_near(model.primal_score(2.0, values) - model.dual_score(flows), 1e-4)
}

test "a flat level's gap is what it loses against the mean" {
  problem = problems.chain([1.0, none, 5.0])
  expect problem.mean() == 3.0
  expect problem.flat_scores(3.0)
    == Scores { primal: 4.0, gap: 0.0, removed: 2.0, largest_change: 2.0 }
  expect problem.flat_scores(4.0).primal == 5.0 and problem.flat_scores(4.0).gap == 1.0
}
