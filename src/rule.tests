fn level(value: F64, count: Size) -> Tally {
  Tally.of_nodes(List.filled(count, 0), [value]) else panic("the count is positive")
}

const usual = Settings { noise: 1.0, change_limit: 6.0, caution: 1.0 }

test "a step of 2.3 in a signal of eight is below its bar, and one of 2.35 isn't" {
  (rule, low) = (Rule(usual, 8, 7.0), level(0.0, 4))
  expect rule.bar(1.0).is_near(10.81, 0.005)
  expect rule.contrast(low, level(2.3, 4)).is_near(10.58, 1e-12)
  expect rule.contrast(low, level(2.35, 4)).is_near(11.045, 1e-12)
  expect rule.can_join(low, level(2.3, 4), 1.0) and not rule.can_join(low, level(2.35, 4), 1.0)
}

expect Rule(usual, 8, 6.5).bar(0.5).is_near(8.70, 0.005)
expect Rule(usual, 12, 11.0).ratio(level(2.2, 4), level(4.2, 4), 1.0).is_near(8.0 / 11.82, 1e-3)

test "the contrast is in units of the noise, and is held down by the smaller count" {
  rule = Rule(Settings { ..usual, noise: 0.5 }, 4, 3.0)
  expect rule.contrast(level(0.0, 1), level(2.0, 3)).is_near(12.0, 1e-12)
}

test "with a caution of 0, not even equal means can be joined" {
  rule = Rule(Settings { ..usual, caution: 0.0 }, 8, 7.0)
  expect not rule.can_join(level(1.0, 4), level(1.0, 4), 1.0)
}

test "a reading may be just the cap from the joint mean, and no further" {
  rule = Rule(Settings { noise: 0.5, change_limit: 6.0, caution: 1e100 }, 4, 3.0)
  sign = each(1.0, -1.0)
  expect rule.can_join(level(0.0, 3), level(sign * 4.0, 1), 1.0)
  expect not rule.can_join(level(0.0, 3), level(sign * 4.000001, 1), 1.0)
}

test "a border's share of the total doesn't depend on the size of the weights" {
  weight = each(5e-324, 1e100)
  expect Rule(usual, 8, 7.0 * weight).bar(weight).is_near(Rule(usual, 8, 7.0).bar(1.0), 1e-12)
}
