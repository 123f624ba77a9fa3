import ./rule { Rule, Settings }
import ./tally { Tally }

// Joins four regions in a row, each given as its level and its count, and returns their roots. The
// second is crowded by 40 more, which are too bright to join. Every bar is 20.7.
fn roots_of_row(row: [(F64, Size)]) -> List<Size> {
  regions = (row + List.filled(40, (100.0, 1))).map(((level, count)) => {
    Tally.of_nodes(List.filled(count, 0), [level]) else panic("the count is positive")
  })

  edges = List.filled_by(43, at => {
    Edge { from: u32(if at < 3 { at } else { 1 }), to: u32(at + 1), weight: 1.0 }
  })

  var pools =
    Pools(Rule(Settings { noise: 1.0, change_limit: 6.0, caution: 1.0 }, 1000, 1e9), regions)
  join_all(edit pools, edges)
  pools.roots()[..4]
}

// The ratios are 0.29, 0.38 and 0.49, and the first join raises the second to 0.58.
test "a crowded pool's pair loses its turn if its ratio has risen" {
  expect roots_of_row([(-0.26, 100), (0.0, 800), (0.14, 800), (0.3, 800)]) == [0, 0, 2, 2]
}

// The ratios are 0.25, 0.56 and 0.49, and the first join lowers the second to 0.39.
test "a crowded pool's pair moves up once the pool has grown" {
  expect roots_of_row([(0.18, 200), (0.0, 800), (0.17, 800), (0.33, 800)]) == [0, 0, 0, 3]
}
