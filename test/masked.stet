// Segments a map of a real size whose left 40% is unknown, and says how long it took.

import denoise { Options }
import /tests/samples { large_noisy_disc, masked }
import /tests/wrong { Wrong }

const name = "a map with a sea"

// The gate runs scripts side by side, so this limits the iterations. slow/masks.stet limits the
// time.
const options = Options { max_iterations: 1000 }

fn main() {
  values = masked(large_noisy_disc(), (x, _) => x < 400.0)
  links = denoise.grid([1000, 1000])
  for noise in [none, some(1.0)] {
    start = Clock.monotonic()
    segmented = denoise.segment(values, links, noise, options)
    elapsed = Clock.monotonic() - start

    report = segmented.cleaned.parts[0].report else fail Wrong { name, what: "it has no report" }
    levels = segmented.segments.filter_map(segment => segment.value).sorted()
    what = "it's {report.outcome} for a noise of {report.noise}, with segments at {levels}"
    Console.print("{what}, in {elapsed}")
    is_right = levels is [low, high] and low.is_near(0.0, 0.05) and high.is_near(5.0, 0.05)
    if not is_right or report.outcome != :matched_noise { fail Wrong { name, what } }
  }
}
