// Chooses which strength to try next.
//
// While the regions stay the same, the square of what's removed is a straight line in the square of
// the strength, and it bends downward as they merge. So a secant through those squares approaches
// the noise from below, which matters because too great a strength is slow to solve. Once there's a
// bracket, it's halved whenever a secant would leave it.
//
// Where the cap is nearer than the noise, the largest change stands in for what's removed. That can
// fall as the strength grows, but it never jumps, so a bracket still holds an answer.

// A position is the logarithm of a strength. The ratio is what it removed, divided by what's
// wanted.
data Trial { position: F64, ratio: F64 }

pub type Search {
  position: F64,
  too_weak: F64 = -F64.infinity(),
  too_strong: F64 = F64.infinity(),
  previous: Trial? = none,
  // The longest move to make before there's a bracket. It doubles whenever it's used, since links
  // whose weights are far apart leave long stretches in which the strength changes nothing.
  reach: F64 = 0.5,
  // A smooth curve takes only a few secants. Weights of many sizes make a staircase, which they'd
  // climb a step at a time. So once these run out, each move doubles the reach or halves the
  // bracket, until that's narrow.
  secants_left: Size = 16,
}

// The logarithms of the least and the greatest strengths that an F64 holds with room to spare.
const least_position = -700.0
const greatest_position = 700.0

pub fn Search.new(first_strength: F64) -> Search {
  Search { position: first_strength.ln().clamp(least_position, greatest_position) }
}

pub fn Search.strength(self) -> F64 { @position.exp() }

// Whether it has taken more trials than a smooth curve does.
pub fn Search.is_slow(self) -> Bool { @secants_left == 0 }

// Moves on from a strength that's on the wrong side. `ratio` is what it removed, divided by what's
// wanted.
pub fn Search.reject(edit self, ratio: F64) {
  trial = Trial { position: @position, ratio }
  if ratio < 1.0 { @too_weak = @position } else { @too_strong = @position }

  // With one trial to go by, take the middle of the slopes that are possible.
  slope = if @previous is some(previous) { trial.slope_from(previous) } else { 0.5 }
  @previous = trial

  growth = 1.0 + (1.0 / (ratio * ratio) - 1.0) / slope
  move = max(growth, 0.0).ln() / 2.0
  @position = @next_position(move).clamp(least_position, greatest_position)
}

// Goes as far along a secant's move as it can be trusted.
fn Search.next_position(edit self, move: F64) -> F64 {
  width = @too_strong - @too_weak
  is_trusted = @secants_left > 0 or width < 1.0
  if @secants_left > 0 { @secants_left -= 1 }

  if width.is_finite() {
    is_inside = @too_weak < @position + move < @too_strong
    if not (is_trusted and is_inside) { return @too_weak + width / 2.0 }

    // Moves that land near an end could creep along without closing the bracket.
    return (@position + move).clamp(@too_weak + width / 10.0, @too_strong - width / 10.0)
  }

  if is_trusted and move.abs() <= @reach { return @position + move }
  position = @position + @reach.copysign(move)
  @reach *= 2.0
  position
}

// The secant's slope, with this trial's squares as the units. What's removed never grows faster
// than the strength, and only a rise is worth following, so the slope should be from 0 to 1. Trials
// are approximate, and may have removed nothing, so this keeps to that range.
fn Trial.slope_from(self, other: Trial) -> F64 {
  rise = 1.0 - (other.ratio / @ratio).powi(2)
  run = 1.0 - (2.0 * (other.position - @position)).exp()
  (rise / run).max_ignoring_nan(1e-18).min_ignoring_nan(1.0)
}
