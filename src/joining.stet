// Joins neighboring pools until none can be joined, with the lowest ratios first.
//
// A join changes the ratio of every pair that the pool is in. If it has few neighbors they're all
// ranked again, and the order is exact. That would take quadratic time for a crowded pool, such as
// a picture's ground, so its old ranks stand until it has grown by an eighth.

import ./pools { Pools, borders_between }
import ./problem { Edge }

// A pool with more neighbors than this is crowded.
const few_neighbors = 32

// A pair whose ratio has risen by more than this while it was queued is queued again. With no
// leeway, each of many equal specks would be queued again after every join.
const leeway = 0.01

// `edges` are the borders between the regions.
pub fn join_all(edit pools: Pools, edges: [Edge]) {
  claim identical(pools.rule, old pools.rule) and identical(pools.regions, old pools.regions)
  claim if borders_between(pools.roots(), edges) returns borders {
    every border in borders {
      not pools.rule.can_join(pools.tallies[border.from], pools.tallies[border.to], border.weight)
    }
  }

  loop {
    borders = borders_between(pools.roots(), edges)
    is_settled = borders.all(border => {
      not pools.rule.can_join(pools.tallies[border.from], pools.tallies[border.to], border.weight)
    })

    // Only this decides when to stop, so a pass is free to overlook a pair.
    if is_settled { return }
    var pass = Pass(edit pools, borders)
    near_misses = pass.near_misses(pools, borders)
    while not pass.queue.is_empty() {
      pass.drain(edit pools)
      for border in near_misses { pass.rank(edit pools, border.from, border.to) }
    }
  }
}

// Two pools that could be joined when they were ranked. The time is the count of joins until then.
data Pair { ratio: F64, a: u32, b: u32, time: u32 }

fn goes_first(one: Pair, other: Pair) -> Bool { one.ratio < other.ratio }

// What a pass knows of one pool.
data Standing {
  // The weight of the border with each neighbor. It's empty once the pool has been absorbed.
  borders: Map<u32, F64> = Map(),
  // When all of its pairs were last ranked, or it was absorbed. Older pairs no longer count.
  ranked_at: u32 = 0,
  // How many readings it had then.
  ranked_count: Size,
}

fn Pair.is_current(self, standings: [Standing]) -> Bool {
  @time >= max(standings[@a].ranked_at, standings[@b].ranked_at)
}

// One go at joining all the pairs that can be.
type Pass { standings: List<Standing>, queue: Heap<Pair> = Heap(), time: u32 = 0 }

fn Pass.new(edit pools: Pools, borders: [Edge]) -> Pass {
  var pass = Pass { standings: pools.tallies.map(tally => Standing { ranked_count: tally.count }) }
  for border in borders {
    pass.standings[border.from].borders[border.to] = border.weight
    pass.standings[border.to].borders[border.from] = border.weight
    pass.rank(edit pools, border.from, border.to)
  }

  pass
}

fn Standing.is_crowded(self) -> Bool { @borders.size > few_neighbors }

// Each speck that a crowded pool absorbs can move its mean just enough to reach one more. Watching
// the borders that are nearest to being joined saves a whole pass for each.
fn Pass.near_misses(self, pools: Pools, borders: [Edge]) -> List<Edge> {
  var misses = List<(F64, Edge)>()
  for border in borders {
    if not (@standings[border.from].is_crowded() or @standings[border.to].is_crowded()) { continue }
    (one, other) = (pools.tallies[border.from], pools.tallies[border.to])
    if not pools.rule.can_join(one, other, border.weight) {
      misses.push((pools.rule.miss(one, other, border.weight), border))
    }
  }

  // This many makes the watching cost about as much as the passes that remain.
  misses.sort_by(((miss, _)) => miss)
  misses.first_items(4 * borders.size.isqrt()).map(((_, border)) => border)
}

// Queues two pools if they're neighbors that can be joined.
fn Pass.rank(edit self, edit pools: Pools, a: u32, b: u32) {
  border = @standings[a].borders.get(b) else return
  (one, other) = (pools.tally(a), pools.tally(b))
  if pools.rule.can_join(one, other, border) {
    @queue.push(Pair { ratio: pools.rule.ratio(one, other, border), a, b, time: @time }, goes_first)
  }
}

fn Pass.drain(edit self, edit pools: Pools) {
  var cleared_at = @time
  while @queue.pop(goes_first) is some(pair) {
    // Most pairs are replaced before their turn, and it's far faster to drop many than to pop each.
    if @time - cleared_at > @queue.size / 16 {
      @queue.retain(queued => queued.is_current(@standings), goes_first)
      cleared_at = @time
    }

    Pair { ratio, a, b, .. } = pair
    if not pair.is_current(@standings) { continue }
    border = @standings[a].borders.get(b) else continue
    (one, other) = (pools.tally(a), pools.tally(b))
    if pools.rule.ratio(one, other, border) > ratio + leeway {
      @rank(edit pools, a, b)
      continue
    }

    if not pools.join(a, b, border) { continue }

    // Moving the fewer borders keeps any one of them from being moved many times.
    is_a_kept = @standings[a].borders.size >= @standings[b].borders.size
    (kept, absorbed) = if is_a_kept { (a, b) } else { (b, a) }
    @absorb(edit pools, kept, absorbed)
  }
}

// Hands one pool's borders over to another that it was just joined with.
fn Pass.absorb(edit self, edit pools: Pools, kept: u32, absorbed: u32) {
  @time += 1
  @standings[absorbed].ranked_at = @time
  moved = replace(edit @standings[absorbed].borders, Map())
  for neighbor, weight in moved {
    @standings[neighbor].borders.swap_remove(absorbed)
    if neighbor == kept { continue }
    @standings[neighbor].borders.get_or_insert(kept, 0.0) += weight
    @standings[kept].borders.get_or_insert(neighbor, 0.0) += weight
  }

  count = pools.tally(kept).count
  edit standing = @standings[kept]
  if not standing.is_crowded() or count > standing.ranked_count + standing.ranked_count / 8 {
    (standing.ranked_at, standing.ranked_count) = (@time, count)
    for neighbor in standing.borders.keys() { @rank(edit pools, kept, neighbor) }
  } else {
    for neighbor, _ in moved { @rank(edit pools, kept, neighbor) }
  }
}
