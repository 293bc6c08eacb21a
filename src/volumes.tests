import ./legacy { Span }
import ./plan { NamedObservation }
import ./timeline { Blocks, Recorder }

// Recorder b finishes 2.5 blocks before the window, and 5 during it.
const example = Plan {
  block_bits: 8,
  recorders: [Recorder { name: "a", capacity: 9 }, Recorder { name: "b", capacity: 9, stored: 1 }],
  observations: [NamedObservation { recorder: "b", start: 5, end: 20, rate: 4 }],
  windows: [Span { start: 10, end: 31, rate: 6 }],
}

// Each row is a period's start, its end, its downlink and what it records.
fn accepts(rows: [(u32, u32, Blocks, List<Blocks>)]) -> Bool {
  periods =
    rows.map(((start, end, downlink, recorded)) => Period { start, end, downlink, recorded })
  match_plan(Timeline { recorders: example.recorders, periods }, example)
}

test "the plan's own volumes are accepted" {
  expect accepts([(5, 10, 0, [0, 2]), (10, 20, 7, [0, 6]), (20, 31, 8, [0, 0])])
}

test "a period that's missing, merged, split or out of order is refused" {
  expect not accepts([])
  expect not accepts([(5, 10, 0, [0, 2]), (10, 20, 7, [0, 6])])
  expect not accepts([(5, 10, 0, [0, 2]), (20, 31, 8, [0, 0])])
  expect not accepts([(5, 10, 0, [0, 2]), (10, 31, 15, [0, 6])])
  expect not accepts([
    (5, 10, 0, [0, 2]),
    (10, 20, 7, [0, 6]),
    (20, 21, 0, [0, 0]),
    (21, 31, 7, [0, 0]),
  ])
  expect not accepts([(10, 20, 7, [0, 6]), (5, 10, 0, [0, 2]), (20, 31, 8, [0, 0])])
}

test "a block that's early, late, missing, extra or another recorder's is refused" {
  expect not accepts([(5, 10, 0, [0, 3]), (10, 20, 7, [0, 5]), (20, 31, 8, [0, 0])])
  expect not accepts([(5, 10, 0, [0, 2]), (10, 20, 7, [0, 5]), (20, 31, 8, [0, 1])])
  expect not accepts([(5, 10, 0, [0, 2]), (10, 20, 7, [0, 5]), (20, 31, 8, [0, 0])])
  expect not accepts([(5, 10, 0, [0, 2]), (10, 20, 7, [0, 6]), (20, 31, 8, [1, 0])])
  expect not accepts([(5, 10, 0, [2, 0]), (10, 20, 7, [6, 0]), (20, 31, 8, [0, 0])])
}

test "a downlink that's too high, too low or outside a window is refused" {
  expect not accepts([(5, 10, 0, [0, 2]), (10, 20, 8, [0, 6]), (20, 31, 8, [0, 0])])
  expect not accepts([(5, 10, 0, [0, 2]), (10, 20, 7, [0, 6]), (20, 31, 7, [0, 0])])
  expect not accepts([(5, 10, 1, [0, 2]), (10, 20, 7, [0, 6]), (20, 31, 8, [0, 0])])
}
