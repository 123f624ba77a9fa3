// Joins neighboring pools until none can be joined, with the lowest ratios first.
//
// A join changes the ratio of every pair that the pool is in. If it has few neighbors they're all
// ranked again, and the order is exact. That would take quadratic time for a crowded pool, such as
// a picture's ground, so its old ranks stand until it has grown by an eighth.

import ./pools { Pools, borders_between }
import ./problem { Edge }

// A pool with more neighbors than this is crowded.
const few_neighbors = 32

// A pair whose ratio has risen by more than this while it was queued is queued again. With no
// leeway, each of many equal specks would be queued again after every join.
const leeway = 0.01

// `edges` are the borders between the regions.
pub fn join_all(edit pools: Pools, edges: [Edge]) {
  claim identical(pools.rule, old pools.rule) and identical(pools.regions, old pools.regions)
  claim if borders_between(pools.roots(), edges) returns borders {
    every border in borders {
      not pools.rule.can_join(pools.tallies[border.from], pools.tallies[border.to], border.weight)
    }
  }

  loop {
    borders = borders_between(pools.roots(), edges)
    is_settled = borders.all(border => {
      not pools.rule.can_join(pools.tallies[border.from], pools.tallies[border.to], border.weight)
    })

    // Only this decides when to stop, so a round is free to overlook a pair.
    if is_settled { return }
    var round = Round(edit pools, borders)
    near_misses = round.near_misses(pools, borders)
    while not round.queue.is_empty() {
      round.drain(edit pools)
      for border in near_misses { round.rank(edit pools, border.from, border.to) }
    }
  }
}

// Two pools that could be joined when they were ranked. The time is the count of joins until then.
data Pair { ratio: F64, a: u32, b: u32, time: u32 }

fn goes_first(one: Pair, other: Pair) -> Bool { one.ratio < other.ratio }

// What a round knows of one pool.
data Place {
  // The weight of the border with each neighbor. It's empty once the pool has been absorbed.
  borders: Map<u32, F64> = Map(),
  // When all of its pairs were last ranked, or it was absorbed. Older pairs no longer count.
  ranked_at: u32 = 0,
  // How many readings it had then.
  ranked_count: Size,
}

fn Pair.is_current(self, places: [Place]) -> Bool {
  @time >= max(places[@a].ranked_at, places[@b].ranked_at)
}

type Round { places: List<Place>, queue: Heap<Pair> = Heap(), time: u32 = 0 }

fn Round.new(edit pools: Pools, borders: [Edge]) -> Round {
  var round = Round { places: pools.tallies.map(tally => Place { ranked_count: tally.count }) }
  for border in borders {
    round.places[border.from].borders[border.to] = border.weight
    round.places[border.to].borders[border.from] = border.weight
    round.rank(edit pools, border.from, border.to)
  }

  round
}

fn Place.is_crowded(self) -> Bool { @borders.size > few_neighbors }

// Each speck that a crowded pool absorbs can move its mean just enough to reach one more. Watching
// the borders that are nearest to being joined saves a whole round for each.
fn Round.near_misses(self, pools: Pools, borders: [Edge]) -> List<Edge> {
  var misses = List<(F64, Edge)>()
  for border in borders {
    if not (@places[border.from].is_crowded() or @places[border.to].is_crowded()) { continue }
    (one, other) = (pools.tallies[border.from], pools.tallies[border.to])
    if not pools.rule.can_join(one, other, border.weight) {
      misses.push((pools.rule.miss(one, other, border.weight), border))
    }
  }

  // This many makes the watching cost about as much as the rounds that remain.
  misses.sort_by(((miss, _)) => miss)
  misses.first_items(4 * borders.size.isqrt()).map(((_, border)) => border)
}

// Queues two pools if they're neighbors that can be joined.
fn Round.rank(edit self, edit pools: Pools, a: u32, b: u32) {
  border = @places[a].borders.get(b) else return
  (one, other) = (pools.tally(a), pools.tally(b))
  if pools.rule.can_join(one, other, border) {
    @queue.push(Pair { ratio: pools.rule.ratio(one, other, border), a, b, time: @time }, goes_first)
  }
}

fn Round.drain(edit self, edit pools: Pools) {
  var cleared_at = @time
  while @queue.pop(goes_first) is some(pair) {
    // Most pairs are replaced before their turn, and it's far faster to drop many than to pop each.
    if @time - cleared_at > @queue.size / 16 {
      @queue.retain(queued => queued.is_current(@places), goes_first)
      cleared_at = @time
    }

    Pair { ratio, a, b, .. } = pair
    if not pair.is_current(@places) { continue }
    border = @places[a].borders.get(b) else continue
    (one, other) = (pools.tally(a), pools.tally(b))
    if pools.rule.ratio(one, other, border) > ratio + leeway {
      @rank(edit pools, a, b)
      continue
    }

    if not pools.join(a, b, border) { continue }

    // Moving the fewer borders keeps any one of them from being moved many times.
    is_a_kept = @places[a].borders.size >= @places[b].borders.size
    (kept, absorbed) = if is_a_kept { (a, b) } else { (b, a) }
    @absorb(edit pools, kept, absorbed)
  }
}

// Hands one pool's borders over to another that it was just joined with.
fn Round.absorb(edit self, edit pools: Pools, kept: u32, absorbed: u32) {
  @time += 1
  @places[absorbed].ranked_at = @time
  moved = replace(edit @places[absorbed].borders, Map())
  for neighbor, weight in moved {
    @places[neighbor].borders.swap_remove(absorbed)
    if neighbor == kept { continue }
    @places[neighbor].borders.get_or_insert(kept, 0.0) += weight
    @places[kept].borders.get_or_insert(neighbor, 0.0) += weight
  }

  count = pools.tally(kept).count
  edit place = @places[kept]
  if not place.is_crowded() or count > place.ranked_count + place.ranked_count / 8 {
    (place.ranked_at, place.ranked_count) = (@time, count)
    for neighbor in place.borders.keys() { @rank(edit pools, kept, neighbor) }
  } else {
    for neighbor, _ in moved { @rank(edit pools, kept, neighbor) }
  }
}
