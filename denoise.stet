// Removes noise from values on a grid or a graph, and keeps their edges.

pub module

import ./src/link

pub type Link = link.Link

// Links each cell of a grid to the next one along each axis, with a weight of 1. The first axis
// runs fastest, so in `grid([width, height])` the cell at (x, y) is node `y * width + x`.
pub fn grid(sizes: [Size]) -> List<Link> { link.grid(sizes) }
