// Decides after each round whether to stay with a strength. Each is only solved until it's seen to
// be wrong, and then the search chooses the next.

import math
import ./goal { Goal }
import ./problem { Problem, Scores }
import ./search { Search }

// What the search for a strength is steered by. The last two heed the noise as well as the cap.
// Whichever it is, only the goal says when a part is done.
pub type Aim =
  // The cap is left out until it's seen to matter. A gap says far less about one node than about
  // their average, so heeding it would slow every part down.
  | noise
  // The largest change is trusted to be no further off than the average one. On a large picture it
  // settles early, and to be certain would take ten times as long.
  | cap_on_trust
  // Misplaced trust leaves a bracket with no answer in it, so a slow search ends up here.
  | cap_for_certain

pub type Steering {
  goal: Goal,
  aim: Aim,
  search: Search,
  // The iteration at which this aim's search began.
  pub readonly search_began: Int = 0,
}

pub fn Steering.new(problem: Problem, goal: Goal, aim: Aim) -> Steering {
  Steering { goal, aim, search: Search(first_strength(problem, goal.noise)) }
}

// On a picture this is the noise itself, which is usually within a factor of 2 of the answer.
fn first_strength(problem: Problem, noise: F64) -> F64 {
  noise * 2.0 * F64(problem.node_count()) / math.sum_of(problem.edges, edge => edge.weight)
}

pub fn Steering.strength(self) -> F64 { @search.strength() }

pub type Verdict = stay | move_on

// Takes the scores of a round that didn't meet the goal. If they show that the strength is wrong,
// it moves on to the next.
pub fn Steering.review(edit self, scores: Scores, is_exact: Bool, iterations: Int) -> Verdict {
  doubt = @doubt(scores, is_exact)
  next_aim: Aim = match @aim {
    :noise if @is_held_back_by_cap(scores, doubt) => :cap_on_trust
    :cap_on_trust if @search.is_slow() => :cap_for_certain
    else => @aim
  }

  if next_aim != @aim {
    // A bracket that was found for one aim may be wrong for the next, so the search starts anew,
    // as if what's removed were in proportion to the strength.
    (@aim, @search_began) = (next_aim, iterations)
    @search = Search(@strength() / @ratio(scores.removed, scores.largest_change))
    :move_on
  } else if @rules_out_strength(scores, doubt) {
    @search.reject(@ratio(scores.removed, scores.largest_change))
    :move_on
  } else {
    :stay
  }
}

// How far the best values at this strength can be from those that were scored, at any one observed
// node, and by root mean square. The misfit curves upward, so the gap limits both. An exact
// answer's gap is only rounding, which more steps won't remove, so it's ignored.
data Doubt { at_one_node: F64, on_average: F64 }

fn Steering.doubt(self, scores: Scores, is_exact: Bool) -> Doubt {
  squares = if is_exact { 0.0 } else { 2.0 * scores.gap }
  Doubt { at_one_node: squares.sqrt(), on_average: (squares / F64(@goal.observed_count)).sqrt() }
}

// Whether a strength that isn't too strong for the noise is too strong for the cap. A rough
// answer can exceed the cap in passing, so it has to be certain, or one that would otherwise do.
fn Steering.is_held_back_by_cap(self, scores: Scores, doubt: Doubt) -> Bool {
  excess = scores.largest_change - @goal.cap()
  if @goal.is_matched(scores) and @goal.is_gap_met(scores) { return excess > 0.0 }
  scores.removed - @goal.noise <= @goal.slack() and excess > doubt.at_one_node
}

// How much was removed, where 1 is just right. The largest change is aimed at the middle of the
// range that `:at_limit` allows.
fn Steering.ratio(self, removed: F64, largest_change: F64) -> F64 {
  if @aim == :noise { return removed / @goal.noise }
  wanted_change = (1.0 - @goal.options.noise_tolerance / 2.0) * @goal.cap()
  max(removed / @goal.noise, largest_change / wanted_change)
}

// Whether the scores miss the aim, on a side that the best values at this strength are on too, or
// are trusted to be.
fn Steering.rules_out_strength(self, scores: Scores, doubt: Doubt) -> Bool {
  Scores { removed, largest_change, .. } = scores
  if @aim == :noise {
    return not @goal.is_matched(scores) and (removed - @goal.noise).abs() > doubt.on_average
  }

  margin = if @aim == :cap_on_trust { doubt.on_average } else { doubt.at_one_node }
  least = @ratio(removed - doubt.on_average, largest_change - margin)
  most = @ratio(removed + doubt.on_average, largest_change + margin)
  @goal.outcome_by_changes(scores) is none and (least >= 1.0 or most < 1.0)
}
