// Removes noise from values on a grid or a graph, and keeps their edges.
//
// It minimizes half the squared change to the observed values, plus a strength times the weighted
// sizes of the jumps across links (their total variation). The strength is tuned until what's
// removed is the size of the noise, unless that would move some reading too far.

pub module

import ./src/input
import ./src/link as linking
import ./src/options { cap_for }
import ./src/options
import ./src/partition { Partition, groups_are_flat, has_connected_groups, lists_each_node_once }
import ./src/parts { CleanedParts, clean_each, is_within_readings, own_items }
import ./src/parts
import ./src/report
import ./src/rule { Settings }
import ./src/segments {
  Labeled, is_labeled_alone, is_within_cap, label_each, numbers_are_ignored, part_bounds_node,
  settings_for,
}

pub type InputError = input.InputError
pub type Link = linking.Link
pub type Options = options.Options
pub type Outcome = report.Outcome
pub type Part = parts.Part
pub type Report = report.Report

// Links each cell of a grid to the next one along each axis, with a weight of 1. The first axis
// runs fastest, so in `grid([width, height])` the cell at (x, y) is node `y * width + x`.
// It fails with `:too_large` if the grid has more nodes or links than `clean` accepts.
pub fn grid(sizes: [Size]) -> List<Link> fails InputError { linking.grid(sizes) }

// Connected nodes that share one cleaned value, which no neighbor of theirs has.
pub data Region { value: F64?, nodes: List<Size> }

// Regions and parts are in the order of their first nodes, and list their nodes in order.
pub data Cleaned {
  // One for each node. It's none only if the node isn't connected to any that was observed.
  values: List<F64?>,
  region_of: List<Size>,
  regions: List<Region>,
  part_of: List<Size>,
  parts: List<Part>,
}

// The most by which other values could lower the total score, at the strengths that were chosen.
pub fn Cleaned.gap(self) -> F64 {
  claim identical(
    result,
    @parts.map(part => if part.report is some(report) { report.gap } else { 0.0 }).sum(),
  )

  @parts.sum(part => part.report?.gap else 0.0)
}

pub fn Cleaned.is_converged(self) -> Bool {
  claim result == every part in @parts {
    if part.report is some(report) { report.outcome is not :out_of_iterations }
  }

  @parts.all(part => part.report?.is_converged() else true)
}

pub data NotConverged { max_iterations: Int, gap: F64 }

NotConverged is Shown {
  fn text(self) -> Text {
    "denoising didn't meet its tolerances in max_iterations ({@max_iterations}); the gap is {@gap}"
  }
}

// Cleans one value for each node, of which the unknown ones are none. `noise` is the standard
// deviation of the noise in each value. If it's none, each part's is estimated from its own
// readings, as the median of the absolute differences between those that are linked, or as 0 if
// that's below 1e-12 times the largest. It fails unless every part converges.
pub fn clean(values: [F64?], links: [Link], noise: F64?, options: Options = Options {}) -> Cleaned
    fails InputError | NotConverged {
  claim (fails InputError) == not input.is_valid(values, links, noise, options)
  claim if succeeds {
    result.has_true_parts(values.size, links)
      and result.has_true_regions(links)
      and result.parts_bound(result.values, values)
      and result.has_true_noise(values, links, noise)
      and result.is_justified(values, noise, options)
      and result.is_scored(values, links)
      and result.keeps_to_cap(values, options)
  }

  claim if succeeds {
    every part in result.parts {
      if part.report is some(report) { report.outcome is not :out_of_iterations }
    }
  }

  // It's the best effort, which is held back only if a part ran out of iterations.
  claim if clean_best_effort(values, links, noise, options) returns best {
    if best.is_converged() {
      succeeds and identical(result, best)
    } else {
      fails NotConverged(failure) and identical(failure.gap, best.gap())
    }
  }

  cleaned = clean_best_effort(values, links, noise, options)
  if not cleaned.is_converged() {
    fail NotConverged { max_iterations: options.max_iterations, gap: cleaned.gap() }
  }

  cleaned
}

// Like `clean`, but a part that runs out of iterations is returned as it stands, with its gap.
pub fn clean_best_effort(
  values: [F64?],
  links: [Link],
  noise: F64?,
  options: Options = Options {},
) -> Cleaned fails InputError {
  claim succeeds == input.is_valid(values, links, noise, options)
  claim if succeeds { result.has_true_parts(values.size, links) }
  claim if succeeds { result.has_true_regions(links) }
  claim if succeeds { result.parts_bound(result.values, values) }
  claim if succeeds { result.has_true_noise(values, links, noise) }
  claim if succeeds { result.is_justified(values, noise, options) }
  claim if succeeds { result.is_scored(values, links) }
  claim if succeeds { result.keeps_to_cap(values, options) }

  // A noise of 0 changes no reading, whether it was given or estimated.
  claim if succeeds {
    every node, value in values {
      if result.noise_at(node) == 0.0 { value is none or result.values[node] == value }
    }
  }

  claim if succeeds { result.has_independent_parts(values, links, noise, options) }

  input.validate(values, links, noise, options)
  with_regions(clean_each(values, linking.without_idle(links), noise, options), links)
}

fn with_regions(take cleaned: CleanedParts, links: [Link]) -> Cleaned {
  proved require every value in cleaned.values { value == value }

  claim result.has_true_regions(links)
  claim identical(result.values, old cleaned.values) and identical(result.parts, old cleaned.parts)
  claim result.part_of == old cleaned.part_of

  values = cleaned.values
  flats = Partition.of_equal(values, links)
  Cleaned {
    region_of: flats.group_of,
    regions: flats.groups.map(nodes => Region { value: values[nodes[0]], nodes }),
    values: cleaned.values,
    part_of: cleaned.part_of,
    parts: cleaned.parts,
  }
}

// Connected regions that noise can't tell apart. `observed` is how many readings it has.
pub data Segment { value: F64?, nodes: List<Size>, observed: Size }

// Segments are in the order of their first nodes, and list their nodes in order.
pub data Segmented {
  // What `clean` returns. Its gap and its reports are about its own values, and not those below.
  cleaned: Cleaned,
  segments: List<Segment>,
  segment_of: List<Size>,
  // Each node's segment's value.
  values: List<F64?>,
}

// Cleans as `clean` does, and then joins the regions that noise can't tell apart. A greater
// `caution` joins more readily, and 0 joins nothing. A segment's value is the mean of its readings,
// but a region that was never joined keeps its cleaned value if that mean is further than the cap
// from one of them.
pub fn segment(
  values: [F64?],
  links: [Link],
  noise: F64?,
  options: Options = Options {},
  caution: F64 = 1.0,
) -> Segmented fails InputError | NotConverged {
  // It cleans and fails just as `clean` does, once the caution is accepted.
  claim (fails InputError)
    == not (input.is_valid(values, links, noise, options) and 0.0 <= caution <= 1e100)
  claim if clean_best_effort(values, links, noise, options) returns best {
    if 0.0 <= caution <= 1e100 {
      if best.is_converged() {
        succeeds and identical(result.cleaned, best)
      } else {
        fails NotConverged(failure) and identical(failure.gap, best.gap())
      }
    }
  }

  claim if succeeds { result.has_true_segments(values, links) }
  claim if succeeds { result.has_whole_regions() }
  claim if succeeds { result.cleaned.parts_bound(result.values, values) }
  claim if succeeds { result.keeps_to_cap(values, options) }
  claim if succeeds and noise == 0.0 { result.has_just_regions() }

  // A part whose estimate is 0 keeps its cleaned values too. Neighboring regions differ in those,
  // so none are joined.
  claim if succeeds {
    every node, value in result.values {
      if result.cleaned.noise_at(node) == 0.0 { identical(value, result.cleaned.values[node]) }
    }
  }

  claim if succeeds {
    result.has_independent_parts(values, links, options, caution)
  }

  input.validate_caution(caution)
  cleaned = clean(values, links, noise, options)
  partition = Partition.of_groups(cleaned.part_of, cleaned.parts.map(part => part.nodes))
  counted = linking.without_idle(links)
  settings = cleaned.parts.map(part => settings_for(part, options, caution))
  labeled = label_each(partition, values, cleaned.values, counted, settings)
  prove every node, level in cleaned.values {
    is_within_cap(level, values[node], settings[cleaned.part_of[node]])
  } by {
    part_bounds_node(
      cleaned.parts[cleaned.part_of[node]],
      node,
      cleaned.values,
      values,
      noise,
      options,
      caution,
    )
  }

  prove every node, reading in values {
    if reading is some(observed) {
      cleaned.noise_at(node) is some(used)
        and identical(used, settings[cleaned.part_of[node]].noise)
        and labeled.values[node] is some(level)
        and (level - observed).abs() <= cap_for(used, options.change_limit)
    }
  }

  spec labels = labeled.labels
  segmented = with_segments(cleaned, labeled, values, links)
  prove every part in segmented.cleaned.parts {
    is_labeled_alone(
      part.nodes,
      segmented.segment_of,
      segmented.values,
      values,
      segmented.cleaned.values,
      counted,
      settings_for(part, options, caution),
    )
  } by {
    numbers_are_ignored(part.nodes, labels, segmented.segment_of, counted)
  }

  segmented
}

fn with_segments(
  take cleaned: Cleaned,
  take labeled: Labeled,
  readings: [F64?],
  links: [Link],
) -> Segmented {
  proved require cleaned.has_true_regions(links)
  proved require cleaned.values.size == readings.size
  proved require labeled.labels.size == readings.size and labeled.values.size == readings.size
  proved require every value in labeled.values { value == value }
  proved require every link in links {
    0 <= link.from < readings.size
      and 0 <= link.to < readings.size
      and if link.weight > 0.0 {
        is_inner = labeled.labels[link.from] == labeled.labels[link.to]
        (is_inner or cleaned.values[link.from] != cleaned.values[link.to])
          and (not is_inner or labeled.values[link.from] == labeled.values[link.to])
      }
  }

  claim identical(result.cleaned, old cleaned) and identical(result.values, old labeled.values)
  claim result.has_true_segments(readings, links)
  claim result.has_whole_regions()
  claim if identical(result.values, result.cleaned.values) { result.has_just_regions() }
  claim every link in links {
    if link.weight > 0.0 {
      (result.segment_of[link.from] == result.segment_of[link.to])
        == ((old labeled).labels[link.from] == (old labeled).labels[link.to])
    }
  }

  grouped = Partition.of_equal(labeled.labels, links)
  spec in_segments = links.filter(
    link => link.weight > 0.0 and labeled.labels.get(link.from) == labeled.labels.get(link.to)
  )
  spec in_regions = links.filter(
    link => link.weight > 0.0 and cleaned.values.get(link.from) == cleaned.values.get(link.to)
  )
  prove every a in 0..readings.size {
    every b in 0..readings.size {
      if grouped.group_of[a] == grouped.group_of[b] { labeled.values[a] == labeled.values[b] }
    }
  } by {
    groups_are_flat(grouped.group_of, in_segments, labeled.values, a)
  }

  prove every a in 0..readings.size {
    every b in 0..readings.size {
      if cleaned.region_of[a] == cleaned.region_of[b] { grouped.group_of[a] == grouped.group_of[b] }
    }
  } by {
    groups_are_flat(cleaned.region_of, in_regions, grouped.group_of, a)
  }

  prove every a in 0..readings.size {
    if identical(labeled.values, cleaned.values) {
      every b in 0..readings.size {
        if grouped.group_of[a] == grouped.group_of[b] {
          cleaned.region_of[a] == cleaned.region_of[b]
        }
      }
    }
  } by {
    groups_are_flat(grouped.group_of, in_segments, cleaned.region_of, a)
  }

  segments = grouped.groups.map(nodes => {
    observed = nodes.count(node => readings[node] is not none)
    Segment { value: labeled.values[nodes[0]], nodes, observed }
  })

  Segmented { cleaned, segments, segment_of: grouped.group_of, values: labeled.values }
}

// The claims above are written in these terms, which are never compiled.

// The parts are just the sets of nodes that links of positive weight connect.
spec fn Cleaned.has_true_parts(self, node_count: Size, links: [Link]) -> Bool {
  weighted = links.filter(link => link.weight > 0.0)
  @values.size == node_count
    and @part_of.size == node_count
    and lists_each_node_once(@part_of, @parts.map(part => part.nodes))
    and (every link in weighted { @part_of.get(link.from) == @part_of.get(link.to) })
    and has_connected_groups(@part_of, weighted)
}

// Each node is in one region, and has its value. Linked nodes share a region if they share a value,
// and a region is connected without leaving it.
spec fn Cleaned.has_true_regions(self, links: [Link]) -> Bool {
  flat_links =
    links.filter(link => link.weight > 0.0 and @values.get(link.from) == @values.get(link.to))
  @region_of.size == @values.size
    and lists_each_node_once(@region_of, @regions.map(region => region.nodes))
    and (every node, region in @region_of { @regions[region].value == @values[node] })
    and (every link in flat_links { @region_of.get(link.from) == @region_of.get(link.to) })
    and has_connected_groups(@region_of, flat_links)
}

// The noise in the report of the node's part.
spec fn Cleaned.noise_at(self, node: Int) -> F64? {
  part = try @parts.get(try @part_of.get(node))
  part.report?.noise
}

// Each of these values is within the range of the readings in its node's part.
spec fn Cleaned.parts_bound(self, values: [F64?], readings: [F64?]) -> Bool {
  every node, value in values {
    @part_of.get(node) is some(at)
      and @parts.get(at) is some(part)
      and is_within_readings(value, own_items(part.nodes, readings))
  }
}

// Each report's noise is one that could be passed. It's the one that was given, or else its part's
// estimate, which is 0 or at least 1e-12 times each of that part's readings.
spec fn Cleaned.has_true_noise(self, readings: [F64?], links: [Link], noise: F64?) -> Bool {
  every part in @parts {
    if part.report is some(report) {
      input.is_valid_noise(report.noise) and match noise {
        some(given) => identical(report.noise, given)
        none => part.has_estimated_noise(readings, linking.counted(links))
      }
    }
  }
}

spec fn Cleaned.is_justified(self, readings: [F64?], noise: F64?, options: Options) -> Bool {
  every part in @parts { part.is_justified(readings, noise, options) }
}

spec fn Cleaned.is_scored(self, readings: [F64?], links: [Link]) -> Bool {
  every part in @parts { part.is_scored(@values, readings, linking.counted(links)) }
}

spec fn Cleaned.keeps_to_cap(self, readings: [F64?], options: Options) -> Bool {
  every part in @parts { part.keeps_to_cap(@values, readings, options) }
}

spec fn Cleaned.has_independent_parts(
  self,
  readings: [F64?],
  links: [Link],
  noise: F64?,
  options: Options,
) -> Bool {
  every part in @parts {
    part.is_cleaned_alone(@values, readings, linking.counted(links), noise, options)
  }
}

// Each node is in one segment, and has its value. A segment is connected without leaving it, and
// counts its own readings.
spec fn Segmented.has_true_segments(self, readings: [F64?], links: [Link]) -> Bool {
  inner_links = links.filter(link => {
    link.weight > 0.0 and @segment_of.get(link.from) == @segment_of.get(link.to)
  })

  @values.size == readings.size
    and @segment_of.size == readings.size
    and lists_each_node_once(@segment_of, @segments.map(found => found.nodes))
    and (every node, at in @segment_of { @segments[at].value == @values[node] })
    and (every found in @segments {
      found.observed == found.nodes.count(node => readings.get(node) is some(some(_)))
    })
    and has_connected_groups(@segment_of, inner_links)
}

spec fn Segmented.has_whole_regions(self) -> Bool {
  every a, region in @cleaned.region_of {
    every b, other in @cleaned.region_of {
      if region == other { @segment_of.get(a) == @segment_of.get(b) }
    }
  }
}

// No two regions are joined, and the values are the cleaned ones.
spec fn Segmented.has_just_regions(self) -> Bool {
  identical(@values, @cleaned.values) and every a, at in @segment_of {
    every b, other in @segment_of {
      if at == other { @cleaned.region_of.get(a) == @cleaned.region_of.get(b) }
    }
  }
}

spec fn Segmented.keeps_to_cap(self, readings: [F64?], options: Options) -> Bool {
  every node, reading in readings {
    if reading is some(observed) {
      @cleaned.noise_at(node) is some(noise)
        and @values.get(node) is some(some(value))
        and (value - observed).abs() <= cap_for(noise, options.change_limit)
    }
  }
}

spec fn Segmented.has_independent_parts(
  self,
  readings: [F64?],
  links: [Link],
  options: Options,
  caution: F64,
) -> Bool {
  counted = linking.counted(links)
  every part in @cleaned.parts {
    noise = part.report?.noise else 0.0
    settings = Settings { noise, change_limit: options.change_limit, caution }
    is_labeled_alone(part.nodes, @segment_of, @values, readings, @cleaned.values, counted, settings)
  }
}
