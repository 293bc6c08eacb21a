import ./legacy { Legacy }
import ./replay { replay }
import ./samples { Sample, timeline_of }
import ./timeline { max_blocks }

fn accepts(timeline: Timeline, sent: List<List<Blocks>>) -> Bool {
  schedule = Schedule { sent }
  _ = replay(timeline, schedule) catch _ { return false }
  follows_old_rule(timeline, schedule)
}

test "a block from an emptier recorder, a tie lost or an idle window is refused" {
  timeline = timeline_of([10, 20], [(4, [6, 12])])
  expect accepts(timeline, [[2, 2]])
  expect not accepts(timeline, each([[1, 3]], [[3, 1]], [[1, 2]], [[0, 0]]))
}

test "shares are compared exactly at the largest sizes" {
  timeline = timeline_of([max_blocks, max_blocks - 1], [(1, [max_blocks - 1, max_blocks - 2])])
  expect accepts(timeline, [[1, 0]]) and not accepts(timeline, [[0, 1]])
}

test "the C module's schedule is accepted, and not with any block moved or held back" (
  sample: Sample,
) {
  timeline = sample.timeline()
  sent = Legacy.fullest_first(timeline).sent
  expect accepts(timeline, sent)

  // A change to an earlier period might only be refused for what it does to a later one.
  p = Size.of(sent.size - 1) else return
  for from in 0..sample.width {
    if sent[p][from] == 0 { continue }
    var fewer = copy sent
    fewer[p][from] -= 1
    expect not accepts(timeline, fewer)

    for to in 0..sample.width {
      var moved = copy fewer
      moved[p][to] += 1
      expect accepts(timeline, moved) == (to == from)
    }
  }
}
