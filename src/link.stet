// The links of a graph, whose nodes are numbered from 0.

// Joins two nodes, in no particular direction. The larger the weight, the more a jump between their
// values costs.
pub data Link { from: Int, to: Int, weight: F64 = 1.0 }

// Links each cell of a grid to the next one along each axis, with a weight of 1. The first axis
// runs fastest, so in `grid([width, height])` the cell at (x, y) is node `y * width + x`.
pub fn grid(sizes: [Size]) -> List<Link> {
  var cell_count = 1
  for size in sizes { cell_count *= size }

  var links = List<Link>()
  for cell in 0..cell_count {
    var stride = 1
    for size in sizes {
      if cell / stride % size < size - 1 { links.push(Link { from: cell, to: cell + stride }) }
      stride *= size
    }
  }

  links
}
