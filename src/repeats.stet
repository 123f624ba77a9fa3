// Adds up the edges that connect the same two nodes. Left apart they'd form a cycle, and a signal
// would then lose the shortcut for trees, without which it may not converge.

import ./problem { Edge }

// Returns one edge for each pair of nodes, in the order in which the pairs first appear. Each runs
// from its lower node to its higher, so the direction that a link was given in changes nothing.
pub fn merged(edges: [Edge], node_count: Size) -> List<Edge> {
  require every edge in edges { edge.weight > 0.0 }

  claim are_sums_of(result, edges)

  if may_have_repeats(edges, node_count) { return added_up(edges) }

  sums = edges.map(edge => {
    (from, to) = ends_of(edge)
    Edge { from, to, weight: edge.weight }
  })

  // A sum starts from 0, so this is why a lone edge's weight is its own total.
  prove every edge in edges { identical(0.0 + edge.weight, edge.weight) }

  sums
}

// There are none if each node meets its higher neighbors in order, as it does in a grid. This saves
// hashing every edge, which would add a tenth to a large picture's time.
fn may_have_repeats(edges: [Edge], node_count: Size) -> Bool {
  claim result or has_no_repeats(edges)

  var highest = List<u32>.filled(node_count, 0)
  for edge in edges {
    (lower, higher) = ends_of(edge)
    if higher <= highest[lower] { return true }
    highest[lower] = higher
  }

  false
}

fn added_up(edges: [Edge]) -> List<Edge> {
  claim are_sums_of(result, edges)

  var weights = Map<(u32, u32), F64>()
  for at, edge in edges {
    invariant every done in edges[..at] { weights.has(ends_of(done)) }
    invariant every ends, weight in weights {
      repeats = edges[..at].filter(done => ends_of(done) == ends)
      ends.0 <= ends.1 and repeats.size > 0 and identical(weight, repeats.sum(done => done.weight))
    }

    weights.get_or_insert(ends_of(edge), 0.0) += edge.weight
  }

  weights.map(((from, to), weight) => Edge { from, to, weight })
}

fn ends_of(edge: Edge) -> (u32, u32) { (min(edge.from, edge.to), max(edge.from, edge.to)) }

// There's one sum for each pair of nodes that the edges connect, and it has their total weight.
pub spec fn are_sums_of(sums: [Edge], edges: [Edge]) -> Bool {
  (every edge in edges {
    any sum in sums { have_same_ends(edge, sum) }
  })
    and has_no_repeats(sums)
    and every sum in sums {
      repeats = edges.filter(edge => have_same_ends(edge, sum))
      repeats.size > 0 and identical(sum.weight, repeats.sum(edge => edge.weight))
    }
}

spec fn has_no_repeats(edges: [Edge]) -> Bool {
  every at, edge in edges {
    every earlier in edges[..at] { not have_same_ends(earlier, edge) }
  }
}

spec fn have_same_ends(a: Edge, b: Edge) -> Bool {
  (a.from == b.from and a.to == b.to) or (a.from == b.to and a.to == b.from)
}
