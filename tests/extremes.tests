// The smallest and largest numbers that a caller can pass, and graphs to generate from them.

import denoise { Link }

pub const extremes = [5e-324, 1e-100, 1e-9, 1.0, 3.0, 1e17, 1e100]

// An index into those.
pub type Extreme = Int where 0 <= it < extremes.size
pub type Node = Int where 0 <= it < 4

// A pick is a node's reading, and whether it's negated. A pair is a link's ends and its weight.
pub data ExtremeGraph { picks: [(Extreme, Bool)?; 4], pairs: List<(Node, Node, Extreme)> }

pub fn ExtremeGraph.readings(self) -> List<F64?> {
  @picks.map(pick => pick.map(((at, is_negated)) => extremes[at] * [1.0, -1.0][Int(is_negated)]))
}

pub fn ExtremeGraph.links(self) -> List<Link> {
  @pairs.map(((from, to, at)) => Link { from, to, weight: extremes[at] })
}
