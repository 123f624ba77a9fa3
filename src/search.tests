import random

// How many strengths are tried before one removes within 0.1% of the noise.
fn trials_needed(first_strength: F64, ratio_at: fn(F64) -> F64) -> Int {
  var search = Search(first_strength)
  for count in 1..=100 {
    ratio = ratio_at(search.strength())
    if ratio.is_near(1.0, 0.001) { return count }
    search.reject(ratio)
  }

  panic("the search didn't end")
}

test "a smooth curve takes few trials" {
  expect trials_needed(each(0.3, 1.0, 9.0), strength => (strength / 2.0).pow(0.3)) <= 7
}

test "it doesn't overshoot the end of a plateau" {
  needed = trials_needed(1.0, strength => {
    expect strength < 5000.0
    (0.81 + (strength / 1e4).powi(2)).sqrt()
  })

  expect needed <= 7
}

test "it crosses a long stretch where the strength changes nothing" {
  expect trials_needed(1.0, strength => (strength * 1e-200).clamp(0.5, 3.0)) <= 35
  expect trials_needed(1.0, strength => min(strength * 1e200, 1.01)) <= 35
}

test "it carries on from a strength that removed nothing" {
  expect trials_needed(1e-30, strength => if strength < 1e-16 { 0.0 } else { strength }) <= 20
}

test "the strength stays positive and finite, even if no strength fits" {
  ratio = each(0.0, 0.5, 2.0, F64.infinity())
  var search = Search(each(0.0, 1.0, F64.infinity()))
  for _ in 0..2000 { search.reject(ratio) }
  expect 0.0 < search.strength() < F64.infinity()
}

type StepCount = Int where 1 <= it <= 200

// The default max_iterations has about 80 rounds, and a trial takes at least one.
test "any curve takes at most 50 trials" (seed: u32, step_count: StepCount) {
  // Each step is a link, which removes more as the strength grows until its two ends meet.
  var rng = random.new(seed), meetings = List<F64>()
  spread = 1200.0 * rng.float()
  for _ in 0..step_count { meetings.push((spread * (rng.float() - 0.5)).exp()) }

  squares_wanted = F64(step_count) * (0.01 + 0.98 * rng.float())
  needed = trials_needed(1.0, strength => {
    (meetings.sum(meeting => min(strength / meeting, 1.0).powi(2)) / squares_wanted).sqrt()
  })

  expect needed <= 50
}
