// Says when a part's tuning is done. The steering only chooses what to try.

import ./options { Options }
import ./problem { Scores }
import ./report { Outcome }

// What a part's scores have to meet.
pub data Goal { noise: F64, options: Options, observed_count: Size }

// How far what's removed may be from the noise.
pub fn Goal.slack(self) -> F64 { @options.noise_tolerance * @noise }

// A noise of 0 moves nothing, even if the limit is infinite.
pub fn Goal.cap(self) -> F64 {
  if @noise == 0.0 { 0.0 } else { @options.change_limit * @noise }
}

pub fn Goal.is_gap_met(self, scores: Scores) -> Bool {
  scores.gap <= @options.tolerance * F64(@observed_count) * @noise * @noise
}

pub fn Goal.is_matched(self, scores: Scores) -> Bool { (scores.removed - @noise).abs() <= @slack() }

// The outcome that these scores have reached, or none if the part isn't done yet.
pub fn Goal.outcome(self, scores: Scores) -> Outcome? {
  if @is_gap_met(scores) { @outcome_by_changes(scores) } else { none }
}

// What it would be if the gap were met.
pub fn Goal.outcome_by_changes(self, scores: Scores) -> Outcome? {
  nearly = 1.0 - @options.noise_tolerance
  if not scores.largest_change <= @cap() {
    none
  } else if @is_matched(scores) {
    :matched_noise
  } else if scores.removed < nearly * @noise and scores.largest_change >= nearly * @cap() {
    :at_limit
  } else {
    none
  }
}
