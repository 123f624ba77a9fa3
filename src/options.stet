// What a caller can choose about cleaning, besides the noise.

pub data Options {
  // A part has converged once its gap is at most `tolerance × observed nodes × noise²`. Its
  // observed nodes are then within `sqrt(2 × tolerance) × noise` of the best values, by root mean
  // square.
  tolerance: F64 = 1e-5,
  // How far the root mean square of what's removed may be from the noise, as a fraction of it.
  noise_tolerance: F64 = 0.01,
  // The most paired updates to spend on a part, over all the strengths that are tried.
  max_iterations: Int = 100_000,
  // A part has converged only if no reading was moved by more than `change_limit × noise`, which is
  // called the cap. It may be infinite.
  change_limit: F64 = 6.0,
}

// The cap, for claims. With a noise of 0, it's 0 even if the limit is infinite. The code works it
// out for itself, so that one slip can't change both.
pub spec fn cap_for(noise: F64, change_limit: F64) -> F64 {
  if noise == 0.0 { 0.0 } else { change_limit * noise }
}
