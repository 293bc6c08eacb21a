import ./network { route }
import ./replay { replay, total_lost }
import ./samples { Sample, Several, most_recorders, timeline_of }

test "the soonest overflow is served first, and only as far as it needs" {
  timeline = timeline_of([9, 9, 9], [(5, [9, 4, 9]), (0, [0, 7, 0]), (0, [8, 0, 0])])
  expect soonest_overflow_first(timeline, [9, 9, 9]).schedule.sent[0] == [3, 2, 0]
}

test "the draft leaves the solver nothing to reroute" (sample: Sample) {
  timeline = sample.timeline()
  Draft { schedule, stranded, .. } = soonest_overflow_first(timeline, timeline.capacities())
  expect total_lost(replay(timeline, schedule)) == route(timeline, timeline.capacities()).stranded
  expect total_lost(replay(timeline, schedule)) == stranded
}

test "it strands as few blocks as the solver, under any limits" (
  sample: Sample,
  drawn_limits: [Several; most_recorders],
) {
  timeline = sample.timeline()
  limits = drawn_limits[..sample.width].map(limit => Blocks(limit))
  expect soonest_overflow_first(timeline, limits).stranded == route(timeline, limits).stranded
}
