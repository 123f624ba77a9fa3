// No reading may be moved by more than `change_limit × noise`, however small a share of its part a
// feature is.

import denoise

// A signal of 101 readings, which are 0 but for the middle one.
fn spike(height: F64) -> List<F64?> {
  List.filled_by(101, node => some(if node == 50 { height } else { 0.0 }))
}

fn is_in_spot(node: Int) -> Bool { 149 <= node % 300 <= 151 and 149 <= node / 300 <= 151 }

// A picture of 300 × 300, which is 0 but for a spot of 3 × 3 in its middle.
fn spotted_picture() -> List<F64?> {
  List.filled_by(300 * 300, node => some(if is_in_spot(node) { 10.0 } else { 0.0 }))
}

fn spot_of(values: [F64?]) -> List<F64> {
  var spot = List<F64>()
  for node, value in values {
    if is_in_spot(node) { spot.push(value else panic("the picture is connected")) }
  }

  spot
}

test "a spike in a long signal loses no more than the cap" {
  cleaned = denoise.clean(spike(10.0), denoise.grid([101]), 1.0)
  expect cleaned.values[50] is some(peak) and 4.0 <= peak <= 4.06
}

test "a bright spot on an even picture loses no more than the cap" {
  set_time_limit(120s)
  cleaned = denoise.clean(spotted_picture(), denoise.grid([300, 300]), 1.0)
  expect spot_of(cleaned.values).min() is some(lowest) and 4.0 <= lowest <= 4.06
}
