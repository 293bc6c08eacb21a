import ./network { route }
import ./replay { replay, total_lost }
import ./samples { Sample, timeline_of }

test "the soonest overflow is served first, and only as far as it needs" {
  timeline = timeline_of([9, 9, 9], [(5, [9, 4, 9]), (0, [0, 7, 0]), (0, [8, 0, 0])])
  expect soonest_overflow_first(timeline, [9, 9, 9]).sent[0] == [3, 2, 0]
}

test "the draft leaves the solver nothing to reroute" (sample: Sample) {
  timeline = sample.timeline()
  schedule = soonest_overflow_first(timeline, timeline.capacities())
  expect total_lost(replay(timeline, schedule)) == route(timeline, timeline.capacities()).stranded
}
