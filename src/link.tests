fn ends(links: [Link]) -> List<(Int, Int)> { links.map(link => (link.from, link.to)) }

expect ends(grid([3])) == [(0, 1), (1, 2)]
expect ends(grid([3, 2])) == [(0, 1), (0, 3), (1, 2), (1, 4), (2, 5), (3, 4), (4, 5)]

test "a grid links just the cells that are one step apart, once each" {
  (width, height, depth) = (each(0..4), each(0..4), each(0..4))
  var expected = List<(Int, Int)>()
  for a in 0..width * height * depth {
    for b in a..width * height * depth {
      across = a % width - b % width
      down = a / width % height - b / width % height
      back = a / (width * height) - b / (width * height)
      if across.abs() + down.abs() + back.abs() == 1 { expected.push((a, b)) }
    }
  }

  expect ends(grid([width, height, depth])) == expected
  if width * height * depth > 0 {
    expect shape_of([width, height, depth])?.link_count == expected.size
  }
}

test "a grid that's too large to clean is refused" {
  expect grid([1 << 40, 1 << 40]) fails :too_large
  expect grid([1 << 20, 1 << 20]) fails :too_large
  expect grid([2, 1 << 56]) fails :too_large
  expect grid(List.filled(100, 2)) fails :too_large
}

test "the limit is 2^31 links" {
  expect shape_of([(1 << 31) + 1])?.link_count == 1 << 31
  expect shape_of([(1 << 31) + 2]) is none
  expect shape_of([1 << 15, 1 << 15]) is not none
  expect shape_of([1 << 15, (1 << 15) + 2]) is none
}

test "a grid with an empty axis has no links, however long the others are" {
  expect grid([1 << 40, 1 << 40, 0]).is_empty() and grid([0, 1 << 40, 1 << 40]).is_empty()
}

expect grid([]).is_empty() and grid([1, 1]).is_empty()
