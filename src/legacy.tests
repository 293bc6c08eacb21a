// These tests call the real C code.
import ./samples { Sample, timeline_of }
import ./timeline { Blocks, max_blocks }

const pair: List<Recorder> = [
  Recorder { name: "a", capacity: 9 },
  Recorder { name: "b", capacity: 9 },
]

fn observe(recorder: Size, start: u32, end: u32, rate: u32) -> Observation {
  Observation { recorder, span: Span { start, end, rate } }
}

test "time is cut wherever something starts or ends" {
  observations = [observe(1, 5, 20, 4), observe(0, 0, 10, 8)]
  expect Legacy.volumes(8, pair, observations, [Span { start: 10, end: 30, rate: 16 }]) == [
    Period { start: 0, end: 5, downlink: 0, recorded: [5, 0] },
    Period { start: 5, end: 10, downlink: 0, recorded: [5, 2] },
    Period { start: 10, end: 20, downlink: 20, recorded: [0, 6] },
    Period { start: 20, end: 30, downlink: 20, recorded: [0, 0] },
  ]
}

test "an empty plan has no periods" { expect Legacy.volumes(8, [], [], []).is_empty() }

test "counts beyond 32 bits are refused, and don't wrap" {
  most = observe(0, 0, max_blocks, max_blocks)
  expect Legacy.volumes(max_blocks, pair, [most], [most.span])
    == [Period { start: 0, end: max_blocks, downlink: max_blocks, recorded: [max_blocks, 0] }]

  expect Legacy.volumes(max_blocks, pair, [most, observe(1, 0, 1, 1)], []) fails TooManyBlocks {}
  expect Legacy.volumes(1, pair, [most], []) fails TooManyBlocks {}
  expect Legacy.volumes(1, pair, [], [most.span]) fails TooManyBlocks {}

  full = Recorder { name: "a", capacity: max_blocks, stored: max_blocks }
  expect Legacy.volumes(1, [full, full], [], []) fails TooManyBlocks {}
  expect Legacy.volumes(1, [full], [observe(0, 0, 1, 1)], []) fails TooManyBlocks {}
}

type Small = u32 where it <= 12
type SmallSpan { start: Small, extra_seconds: Small, rate: Small }

fn SmallSpan.after(self, time: u32) -> Span {
  Span { start: time + @start, end: time + @start + 1 + @extra_seconds, rate: @rate }
}

// Runs an instrument a bit at a time, and lists the second in which each block is finished.
fn finishing_seconds(span: Span, block_bits: Int) -> List<Int> {
  var seconds = List<Int>(), bits = 0
  for second in span.start..span.end {
    for _ in 0..span.rate {
      bits = (bits + 1) % block_bits
      if bits == 0 { seconds.push(second) }
    }
  }

  if bits > 0 { seconds.push(span.end - 1) }
  seconds
}

test "the volumes match a count of single bits" (
  extra_bits: Small,
  recordings: List<(Bool, SmallSpan)>,
  contacts: List<SmallSpan>,
) {
  block_bits = extra_bits + 1
  observations = recordings.map(((is_first, span)) => Observation {
    recorder: if is_first { 0 } else { 1 },
    span: span.after(0),
  })

  var windows = List<Span>()
  for contact in contacts { windows.push(contact.after(windows.last()?.end else 0)) }

  var edges = List<u32>()
  for span in windows + observations.map(observation => observation.span) {
    edges.push_unique(span.start)
    edges.push_unique(span.end)
  }

  edges.sort()
  var expected = List<Period>()
  for at in 1..edges.size {
    var period = Period { start: edges[at - 1], end: edges[at], downlink: 0, recorded: [0, 0] }
    if windows.first_where(span => span.start <= period.start < span.end) is some(window) {
      period.downlink = (period.end - period.start) * window.rate / block_bits
    }

    for observation in observations {
      seconds = finishing_seconds(observation.span, block_bits)
      period.recorded[observation.recorder] += seconds.count(
        second => edges[at - 1] <= second < edges[at]
      )
    }

    expected.push(period)
  }

  expect Legacy.volumes(block_bits, pair, observations, windows.reversed()) == expected
}

test "the fullest recorder is the one with the largest share of its capacity" {
  expect Legacy.fullest_first(timeline_of([100, 10], [(3, [50, 9])])).sent == [[0, 3]]
}

test "a tie goes to the first recorder, at any size" {
  timeline = timeline_of(
    [max_blocks, max_blocks],
    [(0, [max_blocks, max_blocks]), (max_blocks, [max_blocks, max_blocks])],
  )
  expect Legacy.fullest_first(timeline).sent == [[0, 0], [2_147_483_648, 2_147_483_647]]
}

test "the old rule matches a choice for each single block" (sample: Sample) {
  timeline = sample.timeline()
  recorders = timeline.recorders
  positions = List.filled_by(recorders.size, r => r)
  var levels: List<Int> = recorders.map(recorder => Int(recorder.stored))
  var expected = List<List<Blocks>>()
  for period in timeline.periods {
    var sent = List.filled(recorders.size, Blocks(0))
    for r in positions { levels[r] += period.recorded[r] }
    for _ in 0..period.downlink {
      if levels.sum() == 0 { break }
      fullest = positions.sorted_by(r => -F64(levels[r]) / F64(recorders[r].capacity))[0]
      levels[fullest] -= 1
      sent[fullest] += 1
    }

    for r in positions { levels[r] = min(levels[r], recorders[r].capacity) }
    expected.push(sent)
  }

  expect Legacy.fullest_first(timeline).sent == expected
}
