// What a caller is told about how a part's cleaning ended.

import ./options { Options, cap_for }
import ./problem { Scores }

// All but the last are converged, and then no reading was moved by more than the cap.
pub type Outcome =
  // The gap meets the tolerance, and what was removed is the size of the noise.
  | matched_noise
  // The gap meets the tolerance with one value for the whole part, and that removed no more than
  // the noise. The strength is infinite.
  | flat
  // The gap meets the tolerance, and less than the noise was removed, since some reading was moved
  // to the cap, or to within `noise_tolerance` of it.
  | at_limit
  // It didn't converge. The values are still in range, and the gap is still a bound.
  | out_of_iterations

// The scores are for the values that were returned, at this strength.
pub data Report {
  outcome: Outcome,
  // The noise that was given, or else the estimate for this part.
  noise: F64,
  strength: F64,
  primal_score: F64,
  // The primal score less the dual score. No values have a primal score that's lower by more.
  gap: F64,
  // The root mean square of what was taken from the observed nodes.
  removed: F64,
  // The greatest distance between a reading and its cleaned value.
  largest_change: F64,
  iterations: Int,
}

pub fn Report.dual_score(self) -> F64 {
  claim identical(result, @primal_score - @gap)

  @primal_score - @gap
}

pub fn Report.is_converged(self) -> Bool { @outcome != :out_of_iterations }

// The report is for this noise, and its other numbers are as its outcome promises.
pub spec fn Report.is_justified(self, observed_count: Size, noise: F64, options: Options) -> Bool {
  is_gap_met = @gap <= options.tolerance * F64(observed_count) * noise * noise
  is_matched = (@removed - noise).abs() <= options.noise_tolerance * noise
  cap = cap_for(noise, options.change_limit)
  is_sound = is_gap_met and @largest_change <= cap
  is_at_limit = @removed < (1.0 - options.noise_tolerance) * noise
    and @largest_change >= (1.0 - options.noise_tolerance) * cap
  identical(@noise, noise) and 0 <= @iterations <= options.max_iterations and match @outcome {
    :matched_noise => is_sound and is_matched
    :flat => is_sound and @removed <= noise
    :at_limit => is_sound and is_at_limit
    // It doesn't give up early, or on an answer that's good enough.
    :out_of_iterations => not (is_sound and (is_matched or is_at_limit))
      and (noise == 0.0 or @iterations == options.max_iterations)
  }
}

// This isn't `Report.new`, which would be a public name.
pub fn report_of(
  outcome: Outcome,
  noise: F64,
  strength: F64,
  scores: Scores,
  iterations: Int,
) -> Report {
  Scores { primal, gap, removed, largest_change } = scores
  Report {
    outcome,
    noise,
    strength,
    primal_score: primal,
    gap,
    removed,
    largest_change,
    iterations,
  }
}
