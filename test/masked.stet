// Segments a map of a real size whose left 40% is unknown, and says how long it took.

import denoise { Options }
import random

data Wrong { what: Text }

Wrong is Shown {
  fn text(self) -> Text { "a map with a sea: {@what}" }
}

const side = 1000

// The gate runs scripts side by side, so this limits the iterations. slow/masks.stet limits the
// time.
const options = Options { max_iterations: 1000 }

fn map_with_sea() -> List<F64?> {
  var rng = random.new(3), values = List<F64?>()
  for node in 0..side * side {
    (x, y) = (node % side, node / side)
    level = rng.normal() + if F64(x - 500).hypot(F64(y - 500)) < 333.0 { 5.0 } else { 0.0 }
    values.push(if x < 400 { none } else { level })
  }

  values
}

fn main() {
  (values, links) = (map_with_sea(), denoise.grid([side, side]))
  for noise in [none, some(1.0)] {
    start = Clock.monotonic()
    segmented = denoise.segment(values, links, noise, options)
    elapsed = Clock.monotonic() - start

    report = segmented.cleaned.parts[0].report else fail Wrong { what: "it has no report" }
    levels = segmented.segments.filter_map(segment => segment.value).sorted()
    what = "it's {report.outcome} for a noise of {report.noise}, with segments at {levels}"
    Console.print("{what}, in {elapsed}")
    is_right = levels is [low, high] and low.is_near(0.0, 0.05) and high.is_near(5.0, 0.05)
    if not is_right or report.outcome != :matched_noise { fail Wrong { what } }
  }
}
