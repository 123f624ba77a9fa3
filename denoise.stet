// Removes noise from values on a grid or a graph, and keeps their edges.
//
// It minimizes half the squared change to the observed values, plus a strength times the weighted
// sizes of the jumps across links (their total variation). The strength is tuned until what's
// removed is the size of the noise, unless that would move some reading too far.

pub module

part src/assembly, src/promises

import ./src/input
import ./src/link as linking
import ./src/options { cap_for }
import ./src/options
import ./src/partition { Partition, groups_are_flat, has_connected_groups, lists_each_node_once }
import ./src/parts { CleanedParts, clean_each, is_within_readings, own_items }
import ./src/parts
import ./src/report
import ./src/rule { Settings }
import ./src/segments {
  Labeled, is_labeled_alone, is_within_cap, label_each, numbers_are_ignored, part_bounds_node,
  settings_for,
}

// Cleans one value for each node, of which the unknown ones are none. `noise` is the standard
// deviation of the noise in each value. If it's none, each part's is estimated from its own
// readings, as the median of the absolute differences between those that are linked, or as 0 if
// that's below 1e-12 times the largest. It fails unless every part converges.
pub fn clean(values: [F64?], links: [Link], noise: F64?, options: Options = Options {}) -> Cleaned
    fails InputError | NotConverged {
  claim (fails InputError) == not input.is_valid(values, links, noise, options)
  claim if succeeds {
    result.has_true_parts(values.size, links)
      and result.has_true_regions(links)
      and result.parts_bound(result.values, values)
      and result.has_true_noise(values, links, noise)
      and result.is_justified(values, noise, options)
      and result.is_scored(values, links)
      and result.keeps_to_cap(values, options)
  }

  claim if succeeds {
    every part in result.parts {
      if part.report is some(report) { report.outcome is not :out_of_iterations }
    }
  }

  // It's the best effort, which is held back only if a part ran out of iterations.
  claim if clean_best_effort(values, links, noise, options) returns best {
    if best.is_converged() {
      succeeds and identical(result, best)
    } else {
      fails NotConverged(failure) and identical(failure.gap, best.gap())
    }
  }

  cleaned = clean_best_effort(values, links, noise, options)
  if not cleaned.is_converged() {
    fail NotConverged { max_iterations: options.max_iterations, gap: cleaned.gap() }
  }

  cleaned
}

// Like `clean`, but a part that runs out of iterations is returned as it stands, with its gap.
pub fn clean_best_effort(
  values: [F64?],
  links: [Link],
  noise: F64?,
  options: Options = Options {},
) -> Cleaned fails InputError {
  claim succeeds == input.is_valid(values, links, noise, options)
  claim if succeeds { result.has_true_parts(values.size, links) }
  claim if succeeds { result.has_true_regions(links) }
  claim if succeeds { result.parts_bound(result.values, values) }
  claim if succeeds { result.has_true_noise(values, links, noise) }
  claim if succeeds { result.is_justified(values, noise, options) }
  claim if succeeds { result.is_scored(values, links) }
  claim if succeeds { result.keeps_to_cap(values, options) }

  // A noise of 0 changes no reading, whether it was given or estimated.
  claim if succeeds {
    every node, value in values {
      if result.noise_at(node) == 0.0 { value is none or result.values[node] == value }
    }
  }

  claim if succeeds { result.has_independent_parts(values, links, noise, options) }

  input.validate(values, links, noise, options)
  with_regions(clean_each(values, linking.without_idle(links), noise, options), links)
}

// Cleans as `clean` does, and then joins the regions that noise can't tell apart. A greater
// `caution` joins more readily, and 0 joins nothing. A segment's value is the mean of its readings,
// but a region that was never joined keeps its cleaned value if that mean is further than the cap
// from one of them.
pub fn segment(
  values: [F64?],
  links: [Link],
  noise: F64?,
  options: Options = Options {},
  caution: F64 = 1.0,
) -> Segmented fails InputError | NotConverged {
  // It cleans and fails just as `clean` does, once the caution is accepted.
  claim (fails InputError)
    == not (input.is_valid(values, links, noise, options) and 0.0 <= caution <= 1e100)
  claim if clean_best_effort(values, links, noise, options) returns best {
    if 0.0 <= caution <= 1e100 {
      if best.is_converged() {
        succeeds and identical(result.cleaned, best)
      } else {
        fails NotConverged(failure) and identical(failure.gap, best.gap())
      }
    }
  }

  claim if succeeds { result.has_true_segments(values, links) }
  claim if succeeds { result.has_whole_regions() }
  claim if succeeds { result.cleaned.parts_bound(result.values, values) }
  claim if succeeds { result.keeps_to_cap(values, options) }
  claim if succeeds and noise == 0.0 { result.has_just_regions() }

  // A part whose estimate is 0 keeps its cleaned values too. Neighboring regions differ in those,
  // so none are joined.
  claim if succeeds {
    every node, value in result.values {
      if result.cleaned.noise_at(node) == 0.0 { identical(value, result.cleaned.values[node]) }
    }
  }

  claim if succeeds {
    result.has_independent_parts(values, links, options, caution)
  }

  input.validate_caution(caution)
  join_regions(clean(values, links, noise, options), values, links, options, caution)
}

// Links each cell of a grid to the next one along each axis, with a weight of 1. The first axis
// runs fastest, so in `grid([width, height])` the cell at (x, y) is node `y * width + x`.
// It fails with `:too_large` if the grid has more nodes or links than `clean` accepts.
pub fn grid(sizes: [Size]) -> List<Link> fails InputError { linking.grid(sizes) }

pub type InputError = input.InputError
pub type Link = linking.Link
pub type Options = options.Options
pub type Outcome = report.Outcome
pub type Part = parts.Part
pub type Report = report.Report

// Connected nodes that share one cleaned value, which no neighbor of theirs has.
pub data Region { value: F64?, nodes: List<Size> }

// Regions and parts are in the order of their first nodes, and list their nodes in order.
pub data Cleaned {
  // One for each node. It's none only if the node isn't connected to any that was observed.
  values: List<F64?>,
  region_of: List<Size>,
  regions: List<Region>,
  part_of: List<Size>,
  parts: List<Part>,
}

// The most by which other values could lower the total score, at the strengths that were chosen.
pub fn Cleaned.gap(self) -> F64 {
  claim identical(
    result,
    @parts.map(part => if part.report is some(report) { report.gap } else { 0.0 }).sum(),
  )

  @parts.sum(part => part.report?.gap else 0.0)
}

pub fn Cleaned.is_converged(self) -> Bool {
  claim result == every part in @parts {
    if part.report is some(report) { report.outcome is not :out_of_iterations }
  }

  @parts.all(part => part.report?.is_converged() else true)
}

// Connected regions that noise can't tell apart. `observed` is how many readings it has.
pub data Segment { value: F64?, nodes: List<Size>, observed: Size }

// Segments are in the order of their first nodes, and list their nodes in order.
pub data Segmented {
  // What `clean` returns. Its gap and its reports are about its own values, and not those below.
  cleaned: Cleaned,
  segments: List<Segment>,
  segment_of: List<Size>,
  // Each node's segment's value.
  values: List<F64?>,
}

pub data NotConverged { max_iterations: Int, gap: F64 }

NotConverged is Shown {
  fn text(self) -> Text {
    "denoising didn't meet its tolerances in max_iterations ({@max_iterations}); the gap is {@gap}"
  }
}
