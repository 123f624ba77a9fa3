import /tests/problems { chain }

test "the estimate is the middle difference, or the lower of the two" {
  expect estimate_noise(chain([0.0, 1.0, 3.0, 6.0, 10.0, 15.0])) == 3.0
  expect estimate_noise(chain([0.0, 1.0, 3.0, 6.0, 10.0])) == 2.0
  expect estimate_noise(chain([0.0, -4.0, -3.0, -6.0, -4.0])) == 2.0
}

test "an unknown node gives no difference, and none is taken across it" {
  expect estimate_noise(chain([0.0, none, 9.0, 7.0])) == 2.0
  expect estimate_noise(chain([1.0, none, none, 4.0])) == 0.0
  expect estimate_noise(chain([7.0])) == 0.0
}

test "a median of just 1e-12 times the largest reading is kept, and a lower one gives 0" {
  sign = each(1.0, -1.0)
  expect estimate_noise(chain([0.0, 1e-12, 0.0, sign])) == 1e-12
  expect estimate_noise(chain([0.0, 0.999e-12, 0.0, sign])) == 0.0
}

test "the estimate is a noise that could have been passed" {
  (from, to, noise) = each(
    (0.0, 5e-324, 0.0),
    (0.0, 1e-101, 0.0),
    (0.0, 1e-100, 1e-100),
    (0.0, 1e100, 1e100),
    (1e100, -1e100, 1e100),
  )

  expect estimate_noise(chain([from, to])) == noise
}
