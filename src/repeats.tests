test "repeats add up, whichever way they run" {
  edges = [(2, 1, 1.0), (0, 1, 0.5), (1, 2, 2.0), (2, 1, 4.0)].map(((from, to, weight)) => {
    Edge { from: u32(from), to: u32(to), weight }
  })

  expect merged(edges)
    == [Edge { from: 1, to: 2, weight: 7.0 }, Edge { from: 0, to: 1, weight: 0.5 }]
}
