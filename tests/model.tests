// A slow, plain model of total variation denoising, which calls nothing in the package.

pub type Node = Int where 0 <= it < 5
pub type Level = Int where -6 <= it <= 6
pub type Halves = Int where 0 <= it <= 6

// A small graph to generate. Whole numbers make ties common, and ties are the hard cases.
pub data Sample { levels: [Level?; 5], pairs: List<(Node, Node, Halves)> }

pub data Model { readings: List<F64?>, links: List<(Int, Int, F64)> }

// The sample as it is, with any loops, repeats, weights of 0 and separate parts.
pub fn Sample.model(self) -> Model {
  Model {
    readings: @levels.map(level => level.map(whole => F64(whole))),
    links: @pairs.map(((from, to, halves)) => (from, to, F64(halves) / 2.0)),
  }
}

// The sample as one part, which has an observed node and only links that count.
pub fn Sample.connected_model(self) -> Model {
  var model = @model()
  if model.readings.all(reading => reading is none) { model.readings[2] = 1.0 }
  model.links.retain(((from, to, weight)) => from != to and weight > 0.0)
  for node in 1..5 { model.links.push((node - 1, node, 0.5)) }
  model
}

pub fn Model.primal_score(self, strength: F64, values: [F64]) -> F64 {
  var score = 0.0
  for node, reading in @readings {
    if reading is some(observed) { score += (values[node] - observed).powi(2) / 2.0 }
  }

  for (from, to, weight) in @links {
    if values[from] != values[to] {
      score += strength * weight * (values[from] - values[to]).abs()
    }
  }

  score
}

// The least of misfit + sum of flow × jump, over all values in the readings' range.
pub fn Model.dual_score(self, flows: [F64]) -> F64 {
  observed = @readings.filter_map(reading => reading).sorted()
  (low, high) = (observed[0], observed[observed.size - 1])
  var slopes = List.filled(@readings.size, 0.0)
  for at, (from, to, _) in @links {
    slopes[from] += flows[at]
    slopes[to] -= flows[at]
  }

  var score = 0.0
  for node, slope in slopes {
    if @readings[node] is some(reading) {
      best = (reading - slope).clamp(low, high)
      score += (best - reading).powi(2) / 2.0 + slope * best
    } else {
      score += min(slope * low, slope * high)
    }
  }

  score
}

// Finds the exact minimum by trying every way to rank the nodes, with ties. Once the ranks are
// known, so is the sign of each jump, and each rank's value is where a parabola is lowest. Some
// best answer has an observed node in each rank, so only those rankings are tried.
pub fn Model.best_values(self, strength: F64) -> List<F64> {
  node_count = @readings.size
  var best = List.filled(node_count, 0.0)
  var best_score = @primal_score(strength, best)
  for ranks in rankings(node_count) {
    var totals = List.filled(node_count, 0.0), counts = List.filled(node_count, 0)
    for node, reading in @readings {
      if reading is some(observed) {
        totals[ranks[node]] += observed
        counts[ranks[node]] += 1
      }
    }

    if ranks.any(rank => counts[rank] == 0) { continue }
    for (from, to, weight) in @links {
      if ranks[from] == ranks[to] { continue }
      totals[max(ranks[from], ranks[to])] -= strength * weight
      totals[min(ranks[from], ranks[to])] += strength * weight
    }

    values = ranks.map(rank => totals[rank] / F64(counts[rank]))
    score = @primal_score(strength, values)
    if score < best_score { (best, best_score) = (values, score) }
  }

  best
}

pub fn Model.best_score(self, strength: F64) -> F64 {
  @primal_score(strength, @best_values(strength))
}

// Each new node either ties with a rank, or gets one of its own between two others.
fn rankings(node_count: Int) -> List<List<Int>> {
  if node_count == 0 { return [[]] }
  var all = List<List<Int>>()
  for ranks in rankings(node_count - 1) {
    rank_count = Set.of(ranks).size
    for rank in 0..rank_count { all.push(ranks + [rank]) }
    for rank in 0..=rank_count {
      all.push(ranks.map(other => if other >= rank { other + 1 } else { other }) + [rank])
    }
  }

  all
}

expect rankings(5).size == 541

test "the model shrinks a step from both sides, until it's flat" {
  model = Model { readings: [0.0, 0.0, 9.0], links: [(0, 1, 1.0), (1, 2, 1.0)] }
  expect model.best_values(2.0) == [1.0, 1.0, 7.0]
  expect model.best_values(50.0) == [3.0, 3.0, 3.0]
}
