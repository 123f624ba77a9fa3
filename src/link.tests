fn ends(links: [Link]) -> List<(Int, Int)> { links.map(link => (link.from, link.to)) }

expect ends(grid([3])) == [(0, 1), (1, 2)]
expect ends(grid([3, 2])) == [(0, 1), (0, 3), (1, 2), (1, 4), (2, 5), (3, 4), (4, 5)]

test "a grid links just the cells that are one step apart, once each" {
  (width, height, depth) = (each(0..4), each(0..4), each(0..4))
  var expected = List<(Int, Int)>()
  for a in 0..width * height * depth {
    for b in a..width * height * depth {
      across = a % width - b % width
      down = a / width % height - b / width % height
      back = a / (width * height) - b / (width * height)
      if across.abs() + down.abs() + back.abs() == 1 { expected.push((a, b)) }
    }
  }

  expect ends(grid([width, height, depth])) == expected
}
