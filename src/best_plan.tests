import ./planner { propose }
import ./samples { Sample, crowded_timeline, timeline_of }
import ./timeline { Blocks, Capacity, Priority, max_blocks }

// Checks another schedule against the planner's evidence.
fn accepts(timeline: Timeline, sent: List<List<Blocks>>) -> Bool {
  verify(timeline, Proposal { ..propose(timeline), schedule: Schedule { sent } }) is not none
}

test "a schedule that's impossible, or one block too full, is refused" {
  timeline = timeline_of([100, 200], [(60, [50, 50]), (0, [0, 80])])
  expect accepts(timeline, [[10, 50], [0, 0]])
  expect not accepts(timeline, [[11, 50], [0, 0]])
  expect not accepts(timeline, [[11, 49], [0, 0]])
}

test "a schedule that loses too much, or too soon, is refused" {
  timeline = timeline_of([4, 4], [(3, [4, 4]), (0, [2, 0]), (0, [0, 2])])
  expect accepts(timeline, [[2, 1], [0, 0], [0, 0]])
  expect not accepts(timeline, [[2, 0], [0, 0], [0, 0]])
  expect not accepts(timeline, [[1, 2], [0, 0], [0, 0]])
}

test "a schedule that loses the wrong blocks, or sooner than their priorities need, is refused" {
  rows: List<(Blocks, List<Blocks>)> = [
    (2, [2, 2, 2]),
    (0, [1, 0, 0]),
    (0, [0, 1, 0]),
    (0, [0, 0, 1]),
  ]
  timeline = timeline_of([2, 2, 2], rows, [9, 9, 1])
  idle = List.filled(3, List.filled(3, Blocks(0)))
  expect accepts(timeline, [[1, 0, 1]] + idle)
  expect not accepts(timeline, [[1, 1, 0]] + idle)
  expect not accepts(timeline, [[0, 1, 1]] + idle)
}

test "a schedule that leaves an important recorder a block too full is refused, loss or no loss" {
  timeline =
    timeline_of([10, 10, 10], [(3, [0, 6, 6]), (0, [each(9, 11), 0, 0])], [each(1, 9), 5, 2])
  expect accepts(timeline, [[0, 0, 3], [0, 0, 0]])
  expect not accepts(timeline, [[0, 1, 2], [0, 0, 0]])
}

test "the planner's evidence is accepted when many priorities compete" {
  timeline = crowded_timeline(each(0..300), width: each(5, 12), length: 30)
  expect verify(timeline, propose(timeline)) is not none
}

test "the planner's evidence is accepted for small numbers" (sample: Sample) {
  expect verify(sample.timeline(), propose(sample.timeline())) is not none
}

// Forty periods of three recorders, at this much each, stay within the limit on a plan's blocks.
// With more or fewer recorders, the amounts are scaled to the same total.
type Large = Int where 0 <= it <= max_blocks / 120
type LargePeriods = List<(Large, [Large; 16])> where it.size <= 40
type LargeWidth = Int where 1 <= it <= 16

test "the planner's evidence is accepted for large numbers" (
  width: LargeWidth,
  capacities: [Capacity; 16],
  priorities: [Priority; 16]?,
  periods: LargePeriods,
) {
  var rows = List<(Blocks, List<Blocks>)>()
  for (downlink, recorded) in periods {
    rows.push((downlink * 3, recorded[..width].map(blocks => Blocks(blocks * 3 / width))))
  }

  timeline = timeline_of(capacities[..width], rows, priorities else [5; 16])
  expect verify(timeline, propose(timeline)) is not none
}

test "the planner's evidence is accepted at the extremes" {
  timeline = each(
    timeline_of([], []),
    timeline_of([], [(5, [])]),
    timeline_of([5], []),
    timeline_of([1], [(max_blocks, [max_blocks])]),
    timeline_of([1], [(0, [max_blocks])]),
    timeline_of([max_blocks], [(0, [max_blocks]), (max_blocks, [0])]),
  )

  expect verify(timeline, propose(timeline)) is not none
}
