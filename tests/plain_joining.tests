// A slow, plain model of joining, from README.md's words. It's given what `clean` returned, and
// works all else out afresh from the readings and the links.

import denoise { Cleaned, Segmented }
import ./scenes { Scene }

fn cap_of(scene: Scene) -> F64 { scene.options.change_limit * scene.noise }

fn mean_of(readings: [F64]) -> F64 { readings.sum() / F64(readings.size) }

fn reach_of(readings: [F64]) -> F64 {
  mean = mean_of(readings)
  readings.map(reading => (reading - mean).abs()).max() else panic("there's a reading")
}

// Two groups that are neighbors. `reach` is from their joint mean to their furthest reading.
data Neighbors { a: Size, b: Size, contrast: F64, bar: F64, reach: F64 }

fn neighbors(scene: Scene, cleaned: Cleaned, group_of: [Size]) -> List<Neighbors> {
  var totals = List.filled(cleaned.parts.size, 0.0), borders = Map<(Size, Size, Size), F64>()
  for link in scene.links {
    if link.from == link.to or link.weight == 0.0 { continue }
    (part, a, b) = (cleaned.part_of[link.from], group_of[link.from], group_of[link.to])
    totals[part] += link.weight
    if a != b {
      borders.get_or_insert((part, min(a, b), max(a, b)), 0.0) += link.weight
    }
  }

  var readings = List.filled(group_of.size, List<F64>())
  for node, reading in scene.readings {
    if reading is some(observed) { readings[group_of[node]].push(observed) }
  }

  counts = cleaned.parts.map(part => F64(scene.observed(part.nodes).size))
  borders.map(((part, a, b), border) => {
    difference = mean_of(readings[a]) - mean_of(readings[b])
    spread = 1.0 / F64(readings[a].size) + 1.0 / F64(readings[b].size)
    bar = scene.caution * (3.0 * counts[part].ln() + 4.0 * counts[part] * border / totals[part])
    reach = reach_of(readings[a] + readings[b])
    Neighbors { a, b, contrast: (difference / scene.noise).powi(2) / spread, bar, reach }
  })
}

// Joins the pair with the very lowest ratio each time, and returns each node's segment.
pub fn segments_in_exact_order(scene: Scene, cleaned: Cleaned) -> List<Size> {
  var group_of = copy cleaned.region_of
  loop {
    pairs = neighbors(scene, cleaned, group_of)
      .filter(pair => { pair.contrast < pair.bar and pair.reach <= cap_of(scene) })

    best = pairs.min_by(pair => pair.contrast / pair.bar) else break
    group_of = group_of.map(group => if group == best.b { best.a } else { group })
  }

  numbers = Set.of(group_of).keys()
  group_of.map(group => numbers.find(group) else panic("each group is listed"))
}

// The share of a number that rounding may account for.
const rounding = 1e-9

// No mean can be rounded more finely than this, however small its readings are.
const smallest_float = 5e-324

// Expects all that has to hold in whatever order the pairs were joined.
pub fn expect_rules(scene: Scene, segmented: Segmented) {
  Segmented { cleaned, segments, segment_of, values } = segmented
  expect segments.flat_map(segment => segment.nodes).sorted()
    == List.filled_by(scene.readings.size, node => node)
  expect segments.map(segment => segment.nodes[0]).is_sorted()
  for region in cleaned.regions {
    expect region.nodes.all(node => segment_of[node] == segment_of[region.nodes[0]])
  }

  in_parts = cleaned.parts.map(part => scene.observed(part.nodes).sorted())
  for at, segment in segments {
    expect segment.nodes.is_sorted()
    expect segment.nodes.all(node => segment_of[node] == at and values[node] == segment.value)

    (own, in_part) = (scene.observed(segment.nodes), in_parts[cleaned.part_of[segment.nodes[0]]])
    expect segment.observed == own.size and (segment.value is none) == in_part.is_empty()
    value = segment.value else continue
    expect in_part[0] <= value <= in_part[in_part.size - 1]
    expect own.all(reading => (reading - value).abs() <= cap_of(scene))

    region = cleaned.regions[cleaned.region_of[segment.nodes[0]]]
    is_mean = value.is_near(
      mean_of(own),
      max(rounding * (mean_of(own).abs() + reach_of(own)), smallest_float),
    )
    is_kept = region.nodes == segment.nodes and region.value == value
    expect is_mean or (is_kept and reach_of(own) > (1.0 - rounding) * cap_of(scene))
  }

  for pair in neighbors(scene, cleaned, segment_of) {
    expect pair.contrast >= (1.0 - rounding) * pair.bar
      or pair.reach > (1.0 - rounding) * cap_of(scene)
  }
}
