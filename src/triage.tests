import ./network { route }
import ./samples { Sample, timeline_of }

test "a block that's needed later displaces a less important one, but not one that's lost too soon" {
  rows: List<(Blocks, List<Blocks>)> = [
    (2, [1, 1, 1]),
    (0, [1, 0, 0]),
    (0, [0, 1, 0]),
    (0, [0, 0, 1]),
  ]
  kept = kept_blocks(timeline_of([1, 1, 1], rows, [9, 9, 1]), [1, 1, 1], 2)
  expect kept.periods.map(period => period.recorded) == [[1, 1, 1], [1, 0, 0], [0, 0, 0], [0, 0, 1]]
}

test "what a recorder sends later doesn't make its early blocks optional" {
  rows: List<(Blocks, List<Blocks>)> = [
    (2, [1, 1, 1]),
    (0, [1, 0, 0]),
    (0, [0, 1, 1]),
    (1, [1, 0, 0]),
  ]
  kept = kept_blocks(timeline_of([1, 1, 1], rows, [9, 9, 1]), [1, 1, 1], 2)
  expect kept.periods.map(period => period.recorded) == [[1, 1, 1], [1, 0, 0], [0, 0, 1], [1, 0, 0]]
}

fn recorded_in_all(timeline: Timeline) -> Int {
  timeline.periods.sum(period => period.recorded.sum())
}

test "what's kept fits, and less important recorders cost the others nothing" (sample: Sample) {
  timeline = sample.timeline()
  capacities = timeline.capacities()
  kept = kept_blocks(timeline, capacities, 0)
  expect route(kept, capacities).stranded == 0
  for priority in timeline.priorities() {
    alone = timeline.down_to(priority, 0)
    lost = recorded_in_all(alone) - recorded_in_all(kept.down_to(priority, 0))
    expect lost == route(alone, capacities).stranded
  }
}
