import ./replay { replay, total_lost }
import ./samples { Sample, Several, most_recorders, timeline_of }

test "an early window goes to the recorder that will need the room" {
  routing = route(timeline_of([4, 4], [(3, [4, 3]), (0, [0, 4])]), [4, 4])
  expect routing.stranded == 0 and routing.schedule.sent == [[0, 3], [0, 0]]
}

test "a later window can't help with an earlier overflow" {
  routing = route(timeline_of([4, 4], [(0, [1, 6]), (99, [0, 0])]), [4, 4])
  expect routing.stranded == 2 and routing.bottleneck.marked == [[false, true], [false, false]]
}

test "the bottleneck explains every stranded block" (
  sample: Sample,
  drawn_limits: [Several; most_recorders],
) {
  timeline = sample.timeline()
  limits = drawn_limits[..sample.width].map(limit => Blocks(limit))
  routing = route(timeline, limits)
  expect routing.bottleneck.excess(timeline, limits) == routing.stranded
}

test "at full capacity, the stranded blocks are the ones that a replay loses" (sample: Sample) {
  timeline = sample.timeline()
  routing = route(timeline, timeline.capacities())
  expect total_lost(replay(timeline, routing.schedule)) == routing.stranded
}

test "the solver takes back a flow that it started with, if it's in the way" {
  var edges = Edges {}
  _ = edges.add(source, 2, 5, flow: 5)
  _ = edges.add(2, 3, 5, flow: 5)
  _ = edges.add(3, sink, 5, flow: 5)
  _ = edges.add(source, 3, 4)
  _ = edges.add(2, sink, 3)
  expect edges.max_flow(4) == graph.Flow {
    total: 8,
    edge_flows: [5, 2, 5, 3, 3],
    is_source_side: [true, false, true, true],
  }
}
