fn tally_of(readings: [F64?]) -> Tally {
  Tally.of_nodes(List.filled_by(readings.size, node => node), readings)
    else panic("there's a reading")
}

test "a tally counts just the observed nodes that it's given" {
  readings: List<F64?> = [3.0, none, 0.0, 50.0, 0.0, 0.0]
  tally = Tally.of_nodes([0, 1, 2, 4, 5], readings) else panic("there's a reading")
  expect tally.count == 4 and tally.low == 0.0 and tally.high == 3.0
  expect tally.mean() == 0.75 and tally.reach() == 2.25
  expect Tally.of_nodes([1], readings) is none
}

expect tally_of([0.1, 0.1, 0.1]).mean() == 0.1
expect tally_of([-3.0, 0.0, 0.0, 0.0]).reach() == 2.25

test "readings that are far from 0 keep their differences" {
  readings = List.filled_by(30_000, node => some(1e15 + F64(node / 10_000)))
  expect tally_of(readings).mean() == 1e15 + 1.0
}

test "two tallies pool to the tally of all their readings" (first: i8, rest: List<i8>, last: i8) {
  readings = ([first] + rest + [last]).map(reading => F64(reading) / 10.0)
  mean = readings.sum() / F64(readings.size)
  for at in 1..readings.size {
    left = tally_of(readings[..at].map(reading => some(reading)))
    right = tally_of(readings[at..].map(reading => some(reading)))
    both = left.plus(right)
    expect both == right.plus(left) and both.count == readings.size
    expect both.mean().is_near(mean, 1e-12)
    expect readings.map(reading => (reading - both.mean()).abs()).max() == both.reach()
  }
}
