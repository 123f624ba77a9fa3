// Checks what a caller passes in.

import ./incidence { max_edges }
import ./link { Link }
import ./options { Options }
import ./partition { max_nodes }

// Scores are sums of squares. Outside these sizes they could overflow an F64, or a gap could
// underflow to 0 and pass for convergence.
pub const largest = 1e100
pub const smallest_noise = 1e-100

// A case's number is the index of the value or the link.
pub type InputError =
  | bad_value(Size)
  | bad_link_end(Size)
  | bad_weight(Size)
  | bad_noise
  | bad_tolerance
  | bad_noise_tolerance
  | bad_max_iterations
  | bad_change_limit
  | bad_caution
  | too_large

InputError is Shown {
  fn text(self) -> Text {
    match self {
      :bad_value(node) => "value {node} must be a number from -1e100 to 1e100, or none if unknown"
      :bad_link_end(at) => "link {at} names a node that doesn't exist"
      :bad_weight(at) => "the weight of link {at} must be from 0 to 1e100"
      :bad_noise => "the noise must be 0, or from 1e-100 to 1e100"
      :bad_tolerance => "tolerance must be above 0 and below 1"
      :bad_noise_tolerance => "noise_tolerance must be above 0 and below 1"
      :bad_max_iterations => "max_iterations must be at least 1"
      :bad_change_limit => "change_limit must be at least 1, and may be infinite"
      :bad_caution => "caution must be from 0 to 1e100"
      :too_large => "there can be at most 2^32 nodes and 2^31 links"
    }
  }
}

pub spec fn is_valid(values: [F64?], links: [Link], noise: F64?, options: Options) -> Bool {
  values.size <= 1 << 32
    and links.size <= 1 << 31
    and (every value in values {
      if value is some(number) { -1e100 <= number <= 1e100 }
    })
    and (every link in links {
      0 <= link.from < values.size and 0 <= link.to < values.size and 0.0 <= link.weight <= 1e100
    })
    and (if noise is some(given) { is_valid_noise(given) })
    and 0.0 < options.tolerance < 1.0
    and 0.0 < options.noise_tolerance < 1.0
    and options.max_iterations >= 1
    and options.change_limit >= 1.0
}

pub spec fn is_valid_noise(noise: F64) -> Bool { noise == 0.0 or 1e-100 <= noise <= 1e100 }

pub fn validate(values: [F64?], links: [Link], noise: F64?, options: Options) fails InputError {
  claim succeeds == is_valid(values, links, noise, options)

  if values.size > max_nodes or links.size > max_edges { fail :too_large }
  for node, value in values {
    if value is some(number) and not number.abs() <= largest { fail :bad_value(node) }
  }

  for at, link in links {
    if not (0 <= link.from < values.size and 0 <= link.to < values.size) { fail :bad_link_end(at) }
    if not 0.0 <= link.weight <= largest { fail :bad_weight(at) }
  }

  if noise is some(given) and not (given == 0.0 or smallest_noise <= given <= largest) {
    fail :bad_noise
  }

  if not 0.0 < options.tolerance < 1.0 { fail :bad_tolerance }
  if not 0.0 < options.noise_tolerance < 1.0 { fail :bad_noise_tolerance }
  if options.max_iterations < 1 { fail :bad_max_iterations }
  if not options.change_limit >= 1.0 { fail :bad_change_limit }
}

pub fn validate_caution(caution: F64) fails InputError {
  claim succeeds == (0.0 <= caution <= 1e100)

  if not 0.0 <= caution <= largest { fail :bad_caution }
}
