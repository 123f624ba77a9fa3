// Turns the solver's values, which are only nearly flat, into regions that are exactly flat.
//
// In the best answer, an edge whose flow is below its capacity has no jump, and each other flow
// runs downhill. So the flows say where the regions are, and a region's level follows from its
// readings and the flows across its border. This is only a proposal: the gap judges it afterward.

import graph { UnionFind }
import ./problem { Problem }

// Merging two regions can call for another merge. A few passes settle good values, and poor ones
// aren't worth more.
const merge_passes = 64
const passes_before_sorting = 16

// Each region's level and count are kept at its root node.
type Regions { sets: UnionFind, levels: List<F64>, observed_counts: List<Int> }

// An edge between two regions, turned so that its flow leaves `upper`.
data Border { upper: u32, lower: u32, flow: F64 }

// Neighboring levels that are within `resolution` of each other are taken to be the same.
pub fn flatten(
  problem: Problem,
  strength: F64,
  rough_values: [F64],
  flows: [F64],
  resolution: F64,
) -> List<F64> {
  claim problem.is_in_range(result)

  var sets = UnionFind.new(), borders = List<Border>()
  for at, edge in problem.edges {
    flow = flows[at]
    if flow.abs() < edge.capacity(strength) {
      _ = sets.union(edge.from, edge.to)
    } else if flow > 0.0 {
      borders.push(Border { upper: edge.from, lower: edge.to, flow })
    } else if flow < 0.0 {
      borders.push(Border { upper: edge.to, lower: edge.from, flow: -flow })
    }
  }

  var regions = Regions(problem, sets, borders, rough_values)
  regions.settle(edit borders, resolution)
  if problem.observed_count < problem.node_count() {
    regions.absorb_unobserved(problem)

    // Two regions at the same level may have been kept apart only by unknown nodes.
    regions.settle(edit borders, resolution)
  }

  regions.sets.labels(rough_values.size).map(root => problem.into_range(regions.levels[root]))
}

// A region's level is the mean of its readings, less its outflow shared among them. One that has no
// readings stays at its root's rough value.
fn Regions.new(
  problem: Problem,
  take sets: UnionFind,
  borders: [Border],
  rough_values: [F64],
) -> Regions {
  roots = sets.labels(rough_values.size)

  // Sums are taken from the root's rough value, so that a large level doesn't round them off.
  var totals = List.filled(roots.size, 0.0), observed_counts = List.filled(roots.size, 0)
  for node, root in roots {
    if problem.readings[node] is some(reading) {
      totals[root] += reading - rough_values[root]
      observed_counts[root] += 1
    }
  }

  for border in borders {
    totals[roots[border.upper]] -= border.flow
    totals[roots[border.lower]] += border.flow
  }

  var levels = copy rough_values
  for root, count in observed_counts {
    if count > 0 { levels[root] += totals[root] / F64(count) }
  }

  Regions { sets, levels, observed_counts }
}

fn Regions.settle(edit self, edit borders: List<Border>, resolution: F64) {
  for pass in 0..merge_passes {
    // A run of merges follows a slope. If the links weren't listed in that order, a pass would
    // take only a step or two along it.
    if pass == passes_before_sorting {
      borders.sort_by(border => @levels[@sets.find(border.upper)])
    }

    border_count = borders.size
    @merge_uphill(edit borders, resolution)
    if borders.size == border_count { return }

    // A run of merges only gets far in the direction of the pass.
    borders.reverse()
  }
}

// Merges the regions on either side of each border whose flow doesn't run downhill, and drops the
// borders that are no longer between two regions.
fn Regions.merge_uphill(edit self, edit borders: List<Border>, resolution: F64) {
  borders.retain(border => {
    upper = @sets.find(border.upper)
    lower = @sets.find(border.lower)
    if upper == lower { return false }
    is_downhill = @levels[upper] - @levels[lower] > resolution
    if not is_downhill { _ = @merge(upper, lower) }
    is_downhill
  })
}

// Merges each region that has no readings into the neighbor whose level is nearest.
//
// A ramp across unknown nodes costs the same as one sharp step, and the solver tends to leave
// ramps. In a best answer such a region is pulled up and down equally, so it can slide at no cost
// until it meets a neighbor.
fn Regions.absorb_unobserved(edit self, problem: Problem) {
  var neighbors = Map<Size, List<Size>>()
  for edge in problem.edges {
    (from, to) = (@sets.find(edge.from), @sets.find(edge.to))
    if from == to { continue }
    if @observed_counts[from] == 0 { neighbors.get_or_insert(from, []).push(to) }
    if @observed_counts[to] == 0 { neighbors.get_or_insert(to, []).push(from) }
  }

  while not neighbors.is_empty() {
    decreases neighbors.size

    spec before = neighbors

    // A region that has grown waits for the next pass, so that a pass reads each list just once.
    var grown = Set<Size>()
    for at, region in neighbors.keys() {
      invariant if at == 0 {
        grown.is_empty() and identical(neighbors, before)
      } else {
        neighbors.size < before.size
      }

      if grown.has(region) { continue }
      var around = neighbors.swap_remove(region) else continue
      for edit other in around { other = @sets.find(other) }
      around.retain(other => other != region)
      nearest = around.min_by(other => (@levels[other] - @levels[region]).abs())
        else panic("a problem is connected, and has a reading")

      root = @merge(nearest, region)
      if neighbors.swap_remove(nearest) is some(others) {
        neighbors[root] = if others.size > around.size { others + around } else { around + others }
        grown.add(root)
      }
    }
  }
}

// Takes two roots, and returns the new one. If neither region has readings, `kept`'s level stays.
fn Regions.merge(edit self, kept: Size, added: Size) -> Size {
  count = @observed_counts[kept] + @observed_counts[added]
  share = if count == 0 { 0.0 } else { F64(@observed_counts[added]) / F64(count) }
  level = @levels[kept] + share * (@levels[added] - @levels[kept])

  _ = @sets.union(kept, added)
  root = @sets.find(kept)
  @levels[root] = level
  @observed_counts[root] = count
  root
}
