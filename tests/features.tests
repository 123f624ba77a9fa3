// Noisy pictures with a few features, of which `segment` should find just those.

import denoise
import ./plain_joining { expect_rules }
import ./samples { Disc, masked, noisy }
import ./scenes { Scene }

// The ground, a square, a disc and a spot, in the order of their first nodes.
const true_levels = [0.0, 3.0, -2.0, 10.0]

fn feature_at(node: Int) -> Size {
  (x, y) = (node % 256, node / 256)
  if 30 <= x <= 109 and 30 <= y <= 109 {
    1
  } else if F64(x - 180).hypot(F64(y - 170)) <= 30.0 {
    2
  } else if 60 <= x <= 62 and 200 <= y <= 202 {
    3
  } else {
    0
  }
}

fn noisy_picture() -> List<F64?> {
  noisy(List.filled_by(256 * 256, node => true_levels[feature_at(node)]), seed: 1)
}

test "a noisy picture has just its true segments, at their true levels" {
  set_time_limit(120s)
  readings = noisy_picture()
  scene = Scene { readings, links: denoise.grid([256, 256]), noise: each(0.9, 1.0, 1.05) }
  segmented = scene.segmented()
  expect segmented.segments.size == 4
  for feature, segment in segmented.segments {
    tolerance = if feature == 3 { 1.5 } else { 0.1 }
    expect segment.value is some(level) and level.is_near(true_levels[feature], tolerance)
  }

  var right = 0
  for node, segment in segmented.segment_of { right += Int(segment == feature_at(node)) }
  expect F64(right) >= 0.995 * F64(readings.size)
  expect_rules(scene, segmented)
}

test "its noise is estimated about 5% low, which still gives four segments" {
  set_time_limit(120s)
  segmented = denoise.segment(noisy_picture(), denoise.grid([256, 256]), none)
  expect segmented.cleaned.parts[0].report is some(report) and 0.93 <= report.noise <= 0.99
  expect segmented.segments.size == 4
}

// A disc of 30 on a ground of 20, with its left 30% replaced.
fn padded_disc(padding: F64?) -> List<F64?> {
  disc = Disc { x: 128.0, y: 128.0, radius: 85.0, level: 30.0, ground: 20.0 }
  masked(noisy(disc.picture(256), seed: 1), (x, _) => x < 77.0, padding)
}

test "padding halves the estimate, unless it's marked as unknown" {
  set_time_limit(120s)
  links = denoise.grid([256, 256])
  padded = denoise.clean(padded_disc(0.0), links, none)
  expect padded.parts[0].report is some(lowered) and 0.45 <= lowered.noise <= 0.55

  unknown = denoise.segment(padded_disc(none), links, none)
  expect unknown.cleaned.parts[0].report is some(report) and 0.93 <= report.noise <= 0.99
  expect unknown.segments.size == 2
}
