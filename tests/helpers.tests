// Small things that several tests of the public calls need.

import denoise { Cleaned, Report, Segmented }

pub fn report_of(cleaned: Cleaned, part: Int = 0) -> Report {
  cleaned.parts[part].report else panic("the part has readings")
}

// Whether the segments have just these values, up to rounding.
pub fn has_levels(segmented: Segmented, levels: [F64?]) -> Bool {
  segmented.segments.size == levels.size and every at, segment in segmented.segments {
    match levels[at] {
      some(level) => segment.value is some(value) and value.is_near(level, 1e-12)
      none => segment.value is none
    }
  }
}

// A signal of 101 readings, which are 0 but for the middle one.
pub fn spike(height: F64) -> List<F64?> {
  List.filled_by(101, node => some(if node == 50 { height } else { 0.0 }))
}

// The root mean square of the readings' distances from their mean.
pub fn spread_of(values: [F64?]) -> F64 {
  readings = values.filter_map(value => value)
  mean = readings.sum() / F64(readings.size)
  (readings.sum(reading => (reading - mean).powi(2)) / F64(readings.size)).sqrt()
}
