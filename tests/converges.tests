// Inputs that have an answer must get it, and in good time. The claims say nothing about that: a
// solver that ran out of iterations on every hard input would meet them all.

import denoise { Link, Options }
import random

// Fails unless the one part matches the noise within the options' limit.
fn iterations_needed(values: [F64?], links: [Link], noise: F64, options: Options) -> Int {
  cleaned = denoise.clean(values, links, noise, options)
  report = cleaned.parts[0].report else panic("the graph has readings")
  expect cleaned.parts.size == 1 and report.outcome == :matched_noise
  report.iterations
}

test "a smooth ramp takes the shortcut for trees, even if its links are shuffled" {
  ramp = List.filled_by(20_000, node => some(F64(node) / 2000.0))
  var links = denoise.grid([ramp.size]), rng = random.new(1)
  rng.shuffle(edit links)
  _ = iterations_needed(ramp, links, 1.0, Options { max_iterations: 150 })
}
