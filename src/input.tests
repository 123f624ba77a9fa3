const pair: List<F64?> = [1.0, none]

expect validate([], [], 0.0, Options {}) succeeds

expect validate(
  [1e100, -1e100],
  [Link { from: 1, to: 1, weight: 0.0 }],
  1e-100,
  Options {},
) succeeds

test "a value that can't be scored is refused" {
  value = each(F64.nan(), F64.infinity(), -F64.infinity(), -1.1e100)
  expect validate([1.0, none, value], [], 1.0, Options {}) fails :bad_value(2)
}

test "a link needs two nodes that exist" {
  (from, to) = each((-1, 0), (2, 0), (0, -1), (0, 2))
  links = [Link { from: 0, to: 1 }, Link { from, to, weight: 0.0 }]
  expect validate(pair, links, 1.0, Options {}) fails :bad_link_end(1)
}

test "a weight or a noise can't be negative or out of range" {
  bad = each(-1.0, F64.nan(), F64.infinity(), 1.1e100)
  links = [Link { from: 0, to: 1 }, Link { from: 0, to: 1, weight: bad }]
  expect validate(pair, links, 1.0, Options {}) fails :bad_weight(1)
  expect validate(pair, [], bad, Options {}) fails :bad_noise
  expect validate(pair, [], 1e-101, Options {}) fails :bad_noise
}

test "each option is checked" {
  bad = each(-1.0, 0.0, 1.0, F64.nan())
  expect validate(pair, [], 1.0, Options { tolerance: bad }) fails :bad_tolerance
  expect validate(pair, [], 1.0, Options { noise_tolerance: bad }) fails :bad_noise_tolerance
  expect validate(pair, [], 1.0, Options { max_iterations: 0 }) fails :bad_max_iterations
}

test "change_limit is at least 1, and may be infinite" {
  bad = each(0.99, F64.nan(), 0.0, -F64.infinity())
  (good, noise) = (each(1.0, F64.infinity()), each(0.0, 1.0))
  expect validate(pair, [], noise, Options { change_limit: bad }) fails :bad_change_limit
  expect validate(pair, [], noise, Options { change_limit: good }) succeeds
}

expect "{InputError.bad_link_end(3)}" == "link 3 names a node that doesn't exist"
