import ./legacy { Span }
import ./replay { replay }
import ./samples { timeline_of }
import ./timeline { Blocks, Schedule, Timeline }

// Each command is a recorder, its blocks and its start, in bits. A block has 10, and a period 40.
fn accepts(
  timeline: Timeline,
  sent: List<List<Blocks>>,
  rows: [(Size, Int, Int)],
  rate: u32 = 40,
) -> Bool {
  schedule = Schedule { sent }
  accounts = replay(timeline, schedule)
  commands = rows.map(((recorder, blocks, start)) => {
    Command { recorder, blocks, start: 1000 * start, end: 1000 * (start + 10 * blocks) }
  })

  window = Span { start: 0, end: u32(timeline.periods.size), rate }
  replayed = ReplayedSchedule { block_bits: 10, timeline, schedule, accounts }
  commands_hold(commands, Run.of_window(window, replayed))
}

fn accepts_two_each(rows: [(Size, Int, Int)]) -> Bool {
  timeline = timeline_of([9, 9], [(4, [4, 4]), (4, [5, 5])])
  accepts(timeline, [[1, 1], [1, 1]], rows)
}

test "commands have to send just each recorder's amount" {
  expect accepts_two_each([(0, 2, 0), (1, 2, 20)])
  expect accepts_two_each([(0, 1, 0), (1, 2, 10), (0, 1, 35)])
  expect not accepts_two_each([(0, 2, 0)])
  expect not accepts_two_each([(0, 3, 0), (1, 1, 30)])
  expect not accepts_two_each([(0, 2, 0), (1, 2, 20), (0, 0, 40)])
  expect not accepts_two_each([(0, 2, 0), (1, 2, 20), (2, 1, 40)])
}

test "commands can't overlap, or leave their window, by even a bit" {
  expect accepts_two_each([(0, 2, 0), (1, 2, 60)])
  expect not accepts_two_each([(0, 2, 0), (1, 2, 61)])
  expect not accepts_two_each([(0, 2, -1), (1, 2, 20)])
  expect not accepts_two_each([(0, 2, 0), (1, 2, 19)])
}

test "no part of a block is sent before the period that records it" {
  timeline = timeline_of([9], [(4, [0]), (4, [2])])
  expect accepts(timeline, [[0], [2]], [(0, 2, 40)])
  expect not accepts(timeline, [[0], [2]], [(0, 2, 39)])
}

test "a recorder can't pass its highest fill, even by a block that's almost sent" {
  timeline = timeline_of([each(3, 9)], [(4, [5]), (4, [0])])
  expect accepts(timeline, [[2], [0]], [(0, 2, 20)])
  expect not accepts(timeline, [[2], [0]], [(0, 2, 21)])
}

test "a loss can't move to another period" {
  timeline = timeline_of([3], [(4, [9]), (4, [9])])
  expect accepts(timeline, [[2], [2]], [(0, 4, 11)])
  expect not accepts(timeline, [[2], [2]], [(0, 4, 10)])
}

test "a pause has to end on a whole millisecond, but a command that follows on needn't" {
  timeline = timeline_of([9, 9], [(3, [1, 1])])
  expect accepts(timeline, [[1, 1]], [(0, 1, 3), (1, 1, 13)], rate: 30)
  expect not accepts(timeline, [[1, 1]], [(0, 1, 3), (1, 1, 14)], rate: 30)
  expect not accepts(timeline, [[1, 1]], [(0, 1, 2), (1, 1, 12)], rate: 30)
}
