// Keeps track of which regions of a part have been joined. It makes only the joins that the rule
// allows, in whatever order they're asked for.

import graph { UnionFind }
import ./problem { Edge }
import ./repeats
import ./rule { Rule }
import ./tally { Tally }

// A pool is one or more regions, and any of their numbers stands for it. Its tally is kept at the
// lowest, which is its root.
pub type Pools {
  pub readonly rule: Rule,
  // Each region's own tally.
  pub readonly regions: List<Tally>,
  sets: UnionFind,
  pub readonly tallies: List<Tally>,
}
  claim @tallies.size == @regions.size
  claim every tally in @tallies {
    tally.low <= tally.high
      and (any own in @regions { own.low <= tally.low })
      and any own in @regions { tally.high <= own.high }
  }

  // A pool covers its regions' readings, and its mean is allowed unless it's just one region.
  claim every region, own in @regions {
    root = @sets.smallest_in_set(region)
    @tallies.get(root) is some(pooled)
      and pooled.low <= own.low
      and own.high <= pooled.high
      and (root == region or @rule.allows_mean(pooled))
  }

// Each region starts as a pool of its own.
pub fn Pools.new(rule: Rule, regions: [Tally]) -> Pools {
  require every own in regions { own.low <= own.high }

  Pools { rule, regions, sets: UnionFind.new(), tallies: regions }
}

// The root of each region's pool.
pub fn Pools.roots(self) -> List<Size> { @sets.labels(@tallies.size) }

pub fn Pools.tally(edit self, region: Size) -> Tally { @tallies[@sets.find(region)] }

// Returns false if the rule forbids it, or if they're one pool already.
pub fn Pools.join(edit self, a: Size, b: Size, border: F64) -> Bool {
  (first, second) = (@sets.find(a), @sets.find(b))
  if first == second or not @rule.can_join(@tallies[first], @tallies[second], border) {
    return false
  }

  _ = @sets.union(first, second)
  @tallies[min(first, second)] = @tallies[first].plus(@tallies[second])
  true
}

// Returns one edge for each two groups that are neighbors, with the sum of the weights between
// them.
pub fn borders_between(group_of: [Size], edges: [Edge]) -> List<Edge> {
  crossings = edges.filter(edge => group_of[edge.from] != group_of[edge.to]).map(edge => {
    Edge { from: u32(group_of[edge.from]), to: u32(group_of[edge.to]), weight: edge.weight }
  })

  repeats.merged(crossings, group_of.size)
}
