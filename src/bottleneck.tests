import ./samples { Sample, Several, most_recorders }

test "each stretch takes its recorder's limit off the excess" (
  sample: Sample,
  marks: List<[Bool; most_recorders]>,
  drawn_limits: [Several; most_recorders],
) {
  timeline = sample.timeline()
  rows = marks.first_items(timeline.periods.size)
  bottleneck = Bottleneck { marked: rows.map(row => copy row[..sample.width]) }
  limits = drawn_limits[..sample.width].map(limit => Blocks(limit))

  var expected = bottleneck.excess(timeline, List.filled(sample.width, Blocks(0)))
  for r, limit in limits { expected -= bottleneck.stretch_count(r) * limit }
  expect bottleneck.excess(timeline, limits) == expected
}
