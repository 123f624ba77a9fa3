test "groups are numbered by their first nodes" {
  partition = Partition(5, [Link { from: 4, to: 1 }, Link { from: 3, to: 0 }])
  expect partition.group_of == [0, 1, 2, 0, 1]
  expect partition.groups == [[0, 3], [1, 4], [2]]
}

expect Partition(0, []).groups.is_empty()

type Node = Int where 0 <= it < 8

test "two nodes share a group just if a path connects them" (pairs: List<(Node, Node)>) {
  var reaches = List.filled_by(8, a => List.filled_by(8, b => a == b))
  for (a, b) in pairs {
    reaches[a][b] = true
    reaches[b][a] = true
  }

  for via in 0..8 {
    for a in 0..8 {
      for b in 0..8 {
        if reaches[a][via] and reaches[via][b] { reaches[a][b] = true }
      }
    }
  }

  partition = Partition(8, pairs.map(((from, to)) => Link { from, to }))
  for a in 0..8 {
    for b in 0..8 {
      expect partition.groups[partition.group_of[a]].has(b) == reaches[a][b]
    }
  }
}

test "equal items share a group only if links of positive weight connect them" {
  links = [(0, 1, 1.0), (1, 2, 1.0), (2, 3, 1.0), (3, 4, 0.0)].map(((from, to, weight)) => Link {
    from,
    to,
    weight,
  })

  expect Partition.of_equal([7, 7, 5, 7, 7], links).group_of == [0, 0, 1, 2, 3]
}
