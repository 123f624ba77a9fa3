// Says which neighboring segments of a part can be joined.

import ./tally { Tally }

// What one part is joined for. The noise is the one that it was cleaned for, which may be an
// estimate, and the caller chose the other two.
pub data Settings { noise: F64, change_limit: F64, caution: F64 }

pub type Rule {
  pub readonly noise: F64,
  pub readonly cap: F64,
  pub readonly caution: F64,
  pub readonly observed_count: F64,
  pub readonly total_weight: F64,
  // The bar for a border of no weight and a caution of 1, which saves a logarithm for each pair.
  least_bar: F64,
}

// The count and the weight are those of the whole part. The noise can't be 0.
pub fn Rule.new(settings: Settings, observed_count: Size, total_weight: F64) -> Rule {
  Settings { noise, change_limit, caution } = settings
  Rule {
    noise,
    cap: change_limit * noise,
    caution,
    observed_count: F64(observed_count),
    total_weight,
    least_bar: 3.0 * F64(observed_count).ln(),
  }
}

fn Rule.contrast(self, a: Tally, b: Tally) -> F64 {
  difference = (a.mean() - b.mean()) / @noise
  difference * difference / (1.0 / F64(a.count) + 1.0 / F64(b.count))
}

fn Rule.bar(self, border: F64) -> F64 {
  @caution * (@least_bar + 4.0 * @observed_count * (border / @total_weight))
}

// Whether the mean is within the cap of every reading.
pub fn Rule.allows_mean(self, tally: Tally) -> Bool {
  claim if result and tally.low <= tally.high { tally.low <= tally.mean() <= tally.high }

  tally.reach() <= @cap
}

pub proof fn mean_is_within_cap(rule: Rule, tally: Tally, reading: F64) {
  claim if rule.allows_mean(tally) and tally.low <= reading <= tally.high {
    (tally.mean() - reading).abs() <= rule.cap
  }
}

// `border` is the sum of the weights between the two.
pub fn Rule.can_join(self, a: Tally, b: Tally, border: F64) -> Bool {
  @contrast(a, b) < @bar(border) and @allows_mean(a.plus(b))
}

// Of the pairs that can be joined, those with a lower ratio go first.
pub fn Rule.ratio(self, a: Tally, b: Tally, border: F64) -> F64 { @contrast(a, b) / @bar(border) }

// How far a pair is from being allowed, where 1 is only just. It's only used as a hint.
pub fn Rule.miss(self, a: Tally, b: Tally, border: F64) -> F64 {
  max(@ratio(a, b, border).sqrt(), a.plus(b).reach() / @cap)
}
