import /tests/model { Halves, Sample }
import /tests/problems

// The samples' scores run to about 100, so rounding alone can leave a gap of 1e-14.
const exact = Options { tolerance: 1e-12, noise_tolerance: 1e-6 }

test "a step shrinks until what's removed is the noise" {
  Fit { values, report } = fit(problems.chain([0.0, 0.0, 10.0, 10.0]), 1.0, exact)
  expect report.outcome == :matched_noise and report.strength.is_near(2.0, 1e-5)
  expect values[0] == values[1] and values[0].is_near(1.0, 1e-5)
  expect values[2] == values[3] and values[2].is_near(9.0, 1e-5)
}

test "a real step isn't taken for rounding, even at a millionth of the noise" {
  problem = problems.chain([-10.0, 0.0, 1e-6, 10.0])
  values = fit(problem, 1.0, Options {}).values
  expect (values[2] - values[1]).is_near(1e-6, 1e-12)
}

test "readings that vary no more than the noise become their mean" {
  Fit { values, report } = fit(problems.chain([1.0, none, 3.0]), each(1.0, 50.0), Options {})
  expect values == [2.0, 2.0, 2.0]
  expect report.outcome == :flat and report.gap == 0.0 and report.iterations == 0
}

test "with no noise, nothing is removed" {
  Fit { values, report } = fit(problems.chain([0.1, none, none, 0.7, 0.3]), 0.0, Options {})
  expect values == [0.1, 0.1, 0.7, 0.7, 0.3]
  expect report.outcome == :matched_noise and report.strength == 0.0
}

test "with no noise, even readings whose squares underflow are left alone" {
  expect fit(problems.chain([0.0, 1e-170]), 0.0, Options {}).values == [0.0, 1e-170]
}

test "it converges on the best values for a strength that matches the noise" (
  sample: Sample,
  halves: Halves,
) {
  model = sample.connected_model()
  noise = F64(halves) / 2.0
  Fit { values, report } = fit(problems.of_model(model), noise, exact)
  expect report.is_converged()
  expect report.removed <= noise * (1.0 + 1e-6)
  if report.outcome == :matched_noise { expect report.removed >= noise * (1.0 - 1e-6) }
  best = model.best_values(report.strength)
  for node, reading in model.readings {
    if reading is not none { expect values[node].is_near(best[node], 1e-5) }
  }
}

type Few = Int where 1 <= it <= 40

test "the gap is a true bound, however early the work is cut off" (sample: Sample, limit: Few) {
  model = sample.connected_model()
  options = Options { ..exact, max_iterations: limit }
  Fit { values, report } = fit(problems.of_model(model), 0.5, options)
  expect report.iterations <= limit
  expect report.primal_score.is_near(model.primal_score(report.strength, values), 1e-9)
  expect (report.primal_score - report.dual_score()).is_near(report.gap, 1e-9)
  expect report.dual_score() <= model.best_score(report.strength) + 1e-9
}

test "unknown nodes converge beside a jump that dwarfs the noise" {
  top = each(10.0, 1e4, 1e9)
  readings: List<F64?> = [0.0, 1.0, none, top, none, top + 1.0, none, none]
  expect fit(problems.chain(readings), 1.0, Options {}).report.outcome == :matched_noise
}

test "a tolerance near the limit of an F64 can be met" {
  sample = Sample { levels: [-5, 5, none, none, none], pairs: [(4, 2, 3)] }
  options = Options { ..exact, tolerance: 1e-14 }
  expect fit(problems.of_model(sample.connected_model()), 0.5, options).report.is_converged()
}

test "a strength that misses by less than the gap can show is still given up" {
  options = Options { noise_tolerance: 1e-10 }
  report = fit(problems.chain([5.0, 8.0, 6.0, 8.0]), 1.0, options).report
  expect report.outcome == :matched_noise
}
