import ./legacy { Span }
import ./replay { replay }
import ./samples { timeline_of }
import ./timeline { Blocks, Capacity, Schedule }

// One recorder, which records and sends these blocks in each period. Each command is its blocks and
// its start. A block takes 1,000 ticks, and a period 10,000.
fn accepts(capacity: Capacity, periods: [(Blocks, Blocks)], rows: [(Int, Int)]) -> Bool {
  timeline =
    timeline_of([capacity], periods.map(((recorded, _)) => (Blocks(10), List.filled(1, recorded))))
  schedule = Schedule { sent: periods.map(((_, sent)) => List.filled(1, sent)) }
  accounts = replay(timeline, schedule)
  commands = rows.map(((blocks, start)) => Command {
    recorder: 0,
    blocks,
    start,
    end: start + 1000 * blocks,
  })

  window = Span { start: 0, end: u32(periods.size), rate: 10 }
  replayed = ReplayedSchedule { block_bits: 1, timeline, schedule, accounts }
  are_safe(commands, Run.of_window(window, replayed))
}

test "a command can be almost a block ahead of its recording, but not a whole one" {
  expect accepts(9, [(5, 5)], [(5, 3001)])
  expect not accepts(9, [(5, 5)], [(5, 3000)])
  expect accepts(9, [(3, 3)], [(3, 3667)])
  expect not accepts(9, [(3, 3)], [(3, 3666)])
}

test "a recorder can lose almost a block more than is printed, but not a whole one" {
  expect accepts(2, [(5, 3)], [(3, 5999)])
  expect not accepts(2, [(5, 3)], [(3, 6000)])
  expect accepts(2, [(5, 2)], [(2, 7999)])
  expect not accepts(2, [(5, 2)], [(2, 8000)])
}

test "losses add up in a period, and each period has its own margin" {
  expect not accepts(2, [(5, 3)], [(1, 5000), (2, 8000)])
  expect accepts(3, [(5, 2), (5, 5)], [(2, 7500), (5, 13_000)])
}

test "what has overflowed can't be played, even in a later period" {
  expect accepts(3, [(5, 2), (6, 9)], [(2, 7000), (9, 10_167)])
  expect not accepts(3, [(5, 2), (6, 9)], [(2, 7000), (9, 10_166)])
  expect accepts(3, [(5, 2), (6, 9)], [(2, 6000), (9, 10_166)])
}
