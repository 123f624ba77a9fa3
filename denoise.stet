// Removes noise from values on a grid or a graph, and keeps their edges.
//
// It minimizes half the squared change to the observed values, plus a strength times the weighted
// sizes of the jumps across links (their total variation). The strength is tuned until what's
// removed is the size of the noise.

pub module

import ./src/input
import ./src/link
import ./src/partition { Partition }
import ./src/parts { CleanedParts, clean_each }
import ./src/parts
import ./src/tuning

pub type InputError = input.InputError
pub type Link = link.Link
pub type Options = tuning.Options
pub type Outcome = tuning.Outcome
pub type Part = parts.Part
pub type Report = tuning.Report

// Links each cell of a grid to the next one along each axis, with a weight of 1. The first axis
// runs fastest, so in `grid([width, height])` the cell at (x, y) is node `y * width + x`.
pub fn grid(sizes: [Size]) -> List<Link> { link.grid(sizes) }

// Connected nodes that share one cleaned value, which no neighbor of theirs has.
pub data Region { value: F64?, nodes: List<Size> }

// Regions and parts are in the order of their first nodes, and list their nodes in order.
pub data Cleaned {
  // One for each node. It's none only if the node isn't connected to any that was observed.
  values: List<F64?>,
  region_of: List<Size>,
  regions: List<Region>,
  part_of: List<Size>,
  parts: List<Part>,
}

// The most by which other values could lower the total score, at the strengths that were chosen.
pub fn Cleaned.gap(self) -> F64 { @parts.sum(part => part.report?.gap else 0.0) }

pub fn Cleaned.is_converged(self) -> Bool {
  @parts.all(part => part.report?.is_converged() else true)
}

pub data NotConverged { max_iterations: Int, gap: F64 }

NotConverged is Shown {
  fn text(self) -> Text {
    "denoising didn't converge within max_iterations ({@max_iterations}), and left a gap of {@gap}"
  }
}

// Cleans one value for each node, of which the unknown ones are none. `noise` is the standard
// deviation of the noise in each value. It fails unless every part converges.
pub fn clean(values: [F64?], links: [Link], noise: F64, options: Options = Options {}) -> Cleaned
    fails InputError | NotConverged {
  cleaned = clean_best_effort(values, links, noise, options)
  if not cleaned.is_converged() {
    fail NotConverged { max_iterations: options.max_iterations, gap: cleaned.gap() }
  }

  cleaned
}

// Like `clean`, but a part that runs out of iterations is returned as it stands, with its gap.
pub fn clean_best_effort(
  values: [F64?],
  links: [Link],
  noise: F64,
  options: Options = Options {},
) -> Cleaned fails InputError {
  input.validate(values, links, noise, options)
  joins = links.filter(join => join.weight > 0.0 and join.from != join.to)
  with_regions(clean_each(values, joins, noise, options), joins)
}

fn with_regions(take cleaned: CleanedParts, joins: [Link]) -> Cleaned {
  values = cleaned.values
  flats = Partition(values.size, joins.filter(join => values[join.from] == values[join.to]))
  Cleaned {
    region_of: flats.group_of,
    regions: flats.groups.map(nodes => Region { value: values[nodes[0]], nodes }),
    values: cleaned.values,
    part_of: cleaned.part_of,
    parts: cleaned.parts,
  }
}
