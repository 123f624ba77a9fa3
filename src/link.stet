// The links of a graph, whose nodes are numbered from 0.

import ./incidence { max_edges }
import ./input { InputError }
import ./partition { max_nodes }

// Connects two nodes, in no particular direction. The larger the weight, the more a jump between
// their values costs.
pub data Link { from: Int, to: Int, weight: F64 = 1.0 }

// The links that count, since they can affect a score.
pub spec fn counted(links: [Link]) -> [Link] {
  links.filter(link => link.weight > 0.0 and link.from != link.to)
}

// Leaves out the links that don't count. It's kept apart from `counted`, which claims use, so that
// one slip can't change both.
pub fn without_idle(links: [Link]) -> List<Link> {
  claim identical(result, counted(links))

  links.filter(link => link.weight > 0.0 and link.from != link.to)
}

// `denoise.grid` describes this.
pub fn grid(sizes: [Size]) -> List<Link> fails InputError {
  claim never panics
  claim terminates

  if sizes.has(0) { return [] }
  Shape { strides, cell_count, .. } = shape_of(sizes) else fail InputError.too_large

  var links = List<Link>()
  for cell in 0..cell_count {
    for axis, size in sizes {
      stride = strides[axis]
      if cell / stride % size < size - 1 { links.push(Link { from: cell, to: cell + stride }) }
    }
  }

  links
}

type CellCount = Int where 1 <= it <= max_nodes

// An axis's stride is how far apart the numbers of two neighbors along it are.
data Shape { strides: List<CellCount>, cell_count: CellCount, link_count: Size }

// Returns none if the grid has more nodes or links than can be cleaned. No size may be 0.
fn shape_of(sizes: [Size]) -> Shape? {
  claim if result is some(shape) { shape.strides.size == sizes.size }

  var shape = Shape { strides: [], cell_count: 1, link_count: 0 }
  for size in sizes {
    // Each axis repeats the grid so far, and links each copy to the next.
    cell_count = try CellCount.of(try size.checked_mul(shape.cell_count))
    link_count = i128(shape.link_count) * size + (cell_count - shape.cell_count)
    if link_count > max_edges { return none }
    shape.strides.push(shape.cell_count)
    shape.cell_count = cell_count
    shape.link_count = Int(link_count)
  }

  shape
}
