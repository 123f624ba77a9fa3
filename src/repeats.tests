import ./link

test "repeats add up, whichever way they run" {
  edges = [(2, 1, 1.0), (0, 1, 0.5), (1, 2, 2.0), (2, 1, 4.0)].map(((from, to, weight)) => {
    Edge { from: u32(from), to: u32(to), weight }
  })

  expect merged(edges, 3)
    == [Edge { from: 1, to: 2, weight: 7.0 }, Edge { from: 0, to: 1, weight: 0.5 }]
}

type Node = u32 where it < 4

test "the shortcut gives the same edges, in the same order and direction" (
  pairs: List<(Node, Node)>,
) {
  edges = pairs.map(((from, to)) => Edge { from, to, weight: 0.5 })
  expect merged(edges, 4) == added_up(edges)
}

test "a grid takes the shortcut" {
  edges =
    link.grid([4, 3, 2]).map(step => Edge { from: u32(step.from), to: u32(step.to), weight: 1.0 })
  expect not may_have_repeats(edges, 24)
}
