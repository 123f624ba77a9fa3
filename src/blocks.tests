import /tests/model { Model }
import /tests/problems

// A signal of 100 that rises by 1 at each node, and is unknown in the gaps.
fn with_gaps(gaps: [(Int, Int)]) -> Problem {
  problems.chain(List.filled_by(100, node => {
    if gaps.any(((start, end)) => start <= node < end) { none } else { some(F64(node)) }
  }))
}

fn blocks_of(problem: Problem) -> Blocks? { Blocks(problem, Incidence(problem)) }

expect blocks_of(with_gaps([])) is none
expect blocks_of(with_gaps([(40, 56)])) is none

test "with few enough readings, even their neighbors are a block" {
  (node_count, has_block) = each((100, false), (101, true))
  star = Model {
    readings: [some(0.0)] + List.filled(node_count - 1, none),
    links: List.filled_by(node_count - 1, at => (0, at + 1, 1.0)),
  }

  expect (blocks_of(problems.of_model(star)) is not none) == has_block
}

test "a block is a whole gap that's deep enough, and its margin may have other gaps" {
  blocks = blocks_of(with_gaps([(40, 57), (60, 62)])) else panic("node 48 is deep")
  expect blocks.nodes == List.filled_by(41, at => u32(28 + at))
  expect marked(blocks.is_held) == List.filled_by(18, at => u32(39 + at))
}

test "the flows across a block are found when they're due, and follow the strength" {
  problem = with_gaps([(40, 60)])
  var blocks = blocks_of(problem) else panic("the gap is deep"), solver = Solver(problem)
  blocks.prepare(problem, edit solver, 0.3, first_due - 1)
  expect solver.flows[50] == 0.0

  for strength in [0.3, 0.1, 0.17, 5.0] {
    blocks.prepare(problem, edit solver, strength, first_due)
    expect solver.flows[39..60].all(flow => flow == -strength)
  }
}

test "if the cuts take too long, the steps take the block back" {
  problem = with_gaps([(40, 60)])
  var blocks = blocks_of(problem) else panic("the gap is deep"), solver = Solver(problem)
  blocks.prepare(problem, edit solver, 0.1, first_due)
  blocks.work_limit = 10
  for round in 0..20 {
    blocks.prepare(problem, edit solver, 1.0, first_due + 50 * round)
    solver.run_round(problem, 1.0, 50)
  }

  expect blocks.stage is :given_up and solver.flows[50].is_near(-1.0, 1e-6)
}
