// Chooses which strength to try next.
//
// What a strength removes never shrinks as the strength grows, and never grows faster than it does.
// So on logarithmic scales it's a curve whose slope is between 0 and 1, and this finds where that
// reaches the noise: by secants, inside a bracket that's halved whenever a secant would leave it.

// Both are logarithms: of a strength, and of what it removed divided by the noise.
data Trial { position: F64, miss: F64 }

pub type Search {
  position: F64,
  too_weak: F64 = -F64.infinity(),
  too_strong: F64 = F64.infinity(),
  previous: Trial? = none,
  // The longest move to make before there's a bracket. It doubles whenever it's used, since links
  // whose weights are far apart leave long stretches in which the strength changes nothing.
  reach: F64 = 0.5,
}

// The logarithms of the least and the greatest strengths that an F64 holds with room to spare.
const least_position = -700.0
const greatest_position = 700.0

pub fn Search.new(first_strength: F64) -> Search {
  Search { position: first_strength.ln().clamp(least_position, greatest_position) }
}

pub fn Search.strength(self) -> F64 { @position.exp() }

// Moves on from a strength that's certain to be on the wrong side. `ratio` is what it removed,
// divided by the noise.
pub fn Search.reject(edit self, ratio: F64) {
  trial = Trial { position: @position, miss: ratio.ln() }
  if ratio < 1.0 { @too_weak = @position } else { @too_strong = @position }

  // With one trial to go by, take the middle of the slopes that are possible.
  slope = if @previous is some(previous) { slope_between(previous, trial) } else { 0.5 }
  @previous = trial

  @position = @next_position(-trial.miss / slope).clamp(least_position, greatest_position)
}

// Goes as far along a secant's move as it can be trusted.
fn Search.next_position(edit self, move: F64) -> F64 {
  width = @too_strong - @too_weak
  if width.is_finite() {
    if not @too_weak < @position + move < @too_strong { return @too_weak + width / 2.0 }

    // Moves that land near an end could creep along without closing the bracket.
    return (@position + move).clamp(@too_weak + width / 10.0, @too_strong - width / 10.0)
  }

  if move.abs() <= @reach { return @position + move }
  position = @position + @reach.copysign(move)
  @reach *= 2.0
  position
}

// Trials are approximate, and may have removed nothing, so this keeps to what the curve can do.
fn slope_between(a: Trial, b: Trial) -> F64 {
  ((b.miss - a.miss) / (b.position - a.position)).max_ignoring_nan(1e-9).min_ignoring_nan(1.0)
}
