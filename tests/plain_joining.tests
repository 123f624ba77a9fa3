// A slow, plain model of joining and of estimating the noise, from the tickets' words. It's given
// what `clean` returned, and works all else out afresh from the readings and the links.

import denoise { Cleaned, Link, Options, Segmented }

pub data Scene {
  readings: List<F64?>,
  links: List<Link>,
  noise: F64 = 1.0,
  options: Options = Options {},
  caution: F64 = 1.0,
}

pub fn Scene.segmented(self) -> Segmented {
  denoise.segment(@readings, @links, @noise, @options, @caution)
}

// Passes `none` in place of the scene's noise.
pub fn Scene.segmented_by_estimate(self) -> Segmented {
  denoise.segment(@readings, @links, none, @options, @caution)
}

// The noise that's estimated for the part that has these nodes. It tries every two of them.
pub fn Scene.estimate(self, nodes: [Size]) -> F64 {
  var differences = List<F64>()
  for at, a in nodes {
    for b in nodes[..at] {
      is_linked = @links.any(link => {
        link.weight > 0.0 and [(a, b), (b, a)].has((link.from, link.to))
      })

      if is_linked and @observed([a, b]) is [one, other] { differences.push((one - other).abs()) }
    }
  }

  in_upper_half =
    differences.filter(one => 2 * differences.count(other => other <= one) >= differences.size)
  median = in_upper_half.min() else return 0.0
  greatest = @observed(nodes).map(reading => reading.abs()).max() else 0.0
  if median < 1e-100 or median < 1e-12 * greatest {
    0.0
  } else if median > 1e100 {
    1e100
  } else {
    median
  }
}

fn Scene.cap(self) -> F64 { @options.change_limit * @noise }

fn Scene.observed(self, nodes: [Size]) -> List<F64> { nodes.filter_map(node => @readings[node]) }

fn mean_of(readings: [F64]) -> F64 { readings.sum() / F64(readings.size) }

fn reach_of(readings: [F64]) -> F64 {
  mean = mean_of(readings)
  readings.map(reading => (reading - mean).abs()).max() else panic("there's a reading")
}

// Two groups that are neighbors. `reach` is from their joint mean to their furthest reading.
data Neighbors { a: Size, b: Size, contrast: F64, bar: F64, reach: F64 }

fn Scene.neighbors(self, cleaned: Cleaned, group_of: [Size]) -> List<Neighbors> {
  var totals = List.filled(cleaned.parts.size, 0.0), borders = Map<(Size, Size, Size), F64>()
  for link in @links {
    if link.from == link.to or link.weight == 0.0 { continue }
    (part, a, b) = (cleaned.part_of[link.from], group_of[link.from], group_of[link.to])
    totals[part] += link.weight
    if a != b {
      borders.get_or_insert((part, min(a, b), max(a, b)), 0.0) += link.weight
    }
  }

  var readings = List.filled(group_of.size, List<F64>())
  for node, reading in @readings {
    if reading is some(observed) { readings[group_of[node]].push(observed) }
  }

  counts = cleaned.parts.map(part => F64(@observed(part.nodes).size))
  borders.map(((part, a, b), border) => {
    difference = mean_of(readings[a]) - mean_of(readings[b])
    spread = 1.0 / F64(readings[a].size) + 1.0 / F64(readings[b].size)
    bar = @caution * (3.0 * counts[part].ln() + 4.0 * counts[part] * border / totals[part])
    reach = reach_of(readings[a] + readings[b])
    Neighbors { a, b, contrast: (difference / @noise).powi(2) / spread, bar, reach }
  })
}

// Joins the pair with the very lowest ratio each time, and returns each node's segment.
pub fn Scene.segments_in_exact_order(self, cleaned: Cleaned) -> List<Size> {
  var group_of = copy cleaned.region_of
  loop {
    pairs = @neighbors(cleaned, group_of)
      .filter(pair => { pair.contrast < pair.bar and pair.reach <= @cap() })

    best = pairs.min_by(pair => pair.contrast / pair.bar) else break
    group_of = group_of.map(group => if group == best.b { best.a } else { group })
  }

  numbers = Set.of(group_of).keys()
  group_of.map(group => numbers.find(group) else panic("each group is listed"))
}

// The share of a number that rounding may account for.
const rounding = 1e-9

// No mean can be rounded more finely than this, however small its readings are.
const smallest_float = 5e-324

// Expects all that has to hold in whatever order the pairs were joined.
pub fn Scene.expect_rules(self, segmented: Segmented) {
  Segmented { cleaned, segments, segment_of, values } = segmented
  expect segments.flat_map(segment => segment.nodes).sorted()
    == List.filled_by(@readings.size, node => node)
  expect segments.map(segment => segment.nodes[0]).is_sorted()
  for region in cleaned.regions {
    expect region.nodes.all(node => segment_of[node] == segment_of[region.nodes[0]])
  }

  in_parts = cleaned.parts.map(part => @observed(part.nodes).sorted())
  for at, segment in segments {
    expect segment.nodes.is_sorted()
    expect segment.nodes.all(node => segment_of[node] == at and values[node] == segment.value)

    (own, in_part) = (@observed(segment.nodes), in_parts[cleaned.part_of[segment.nodes[0]]])
    expect segment.observed == own.size and (segment.value is none) == in_part.is_empty()
    value = segment.value else continue
    expect in_part[0] <= value <= in_part[in_part.size - 1]
    expect own.all(reading => (reading - value).abs() <= @cap())

    region = cleaned.regions[cleaned.region_of[segment.nodes[0]]]
    is_mean = value.is_near(
      mean_of(own),
      max(rounding * (mean_of(own).abs() + reach_of(own)), smallest_float),
    )
    is_kept = region.nodes == segment.nodes and region.value == value
    expect is_mean or (is_kept and reach_of(own) > (1.0 - rounding) * @cap())
  }

  for pair in @neighbors(cleaned, segment_of) {
    expect pair.contrast >= (1.0 - rounding) * pair.bar or pair.reach > (1.0 - rounding) * @cap()
  }
}
