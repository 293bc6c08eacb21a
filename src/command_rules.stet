// What commands have to do, in the terms that the claims use. None of this is run.
import ./commands { Command, WindowCommands }
import ./legacy { BlockBits, Span }
import ./plan { Plan, overlaps }
import ./rules { capacity_of, lost_by, lost_in, peak_by, produced_by, sent_by, sent_in }
import ./timeline { Schedule, Timeline }

// Whether these are all the plan's windows, in order and apart, each with commands that carry out
// its amounts.
pub spec fn is_playback_of(
  windows: [WindowCommands],
  plan: Plan,
  timeline: Timeline,
  schedule: Schedule,
) -> Bool {
  is_permutation(windows.map(contact => contact.window), plan.windows)
    and (every w in 1..windows.size { windows[w - 1].window.end <= windows[w].window.start })
    and every contact in windows {
      are_commands_for(contact.commands, contact.window, plan.block_bits, timeline, schedule)
    }
}

pub spec fn are_commands_for(
  commands: [Command],
  window: Span,
  block_bits: BlockBits,
  timeline: Timeline,
  schedule: Schedule,
) -> Bool {
  lie_inside(commands, window, block_bits)
    and are_in_order(commands)
    and start_as_printed(commands, window)
    and every r in 0..timeline.recorders.size {
      blocks_from(commands, r)
          == amount_during(timeline, schedule, window, r, timeline.periods.size)
        and every p, period in timeline.periods {
          if overlaps(period, window.start, window.end) {
            keep_to_replay(commands, window, block_bits, timeline, schedule, r, p)
          }
        }
    }
}

// Whether each command is in the window, and lasts just as long as its blocks take.
pub spec fn lie_inside(commands: [Command], window: Span, block_bits: BlockBits) -> Bool {
  every command in commands {
    tick_of(window, window.start) <= command.start < command.end <= tick_of(window, window.end)
      and command.end - command.start == length_of(command.blocks, block_bits)
  }
}

pub spec fn tick_of(window: Span, seconds: Int) -> Int { 1000 * (seconds * window.rate) }

pub spec fn length_of(blocks: Int, block_bits: BlockBits) -> Int { 1000 * (blocks * block_bits) }

// Whether each pause ends on a whole millisecond. Times are printed rounded down, so a probe would
// end any other pause too soon.
pub spec fn start_as_printed(commands: [Command], window: Span) -> Bool {
  every at, command in commands {
    (at > 0 and command.start == commands[at - 1].end)
      or (window.rate > 0 and command.start % window.rate == 0)
  }
}

pub spec fn are_in_order(commands: [Command]) -> Bool {
  every at, command in commands {
    every earlier in 0..at { commands[earlier].end <= command.start }
  }
}

pub spec fn blocks_from(commands: [Command], r: Int) -> Int {
  commands.sum(command => if command.recorder == r { command.blocks } else { 0 })
}

// How many ticks recorder r has spent sending by this time.
pub spec fn ticks_from(commands: [Command], r: Int, time: Int) -> Int {
  commands.sum(command => progress(command, r, time))
}

pub spec fn progress(command: Command, r: Int, time: Int) -> Int {
  if command.recorder == r and time > command.start {
    min(time, command.end) - command.start
  } else {
    0
  }
}

// What the schedule gives recorder r in those of the first n periods that overlap the window.
pub spec fn amount_during(
  timeline: Timeline,
  schedule: Schedule,
  window: Span,
  r: Int,
  n: Int,
) -> Int {
  if n <= 0 { return 0 }
  is_during =
    timeline.periods.get(n - 1) is some(period) and overlaps(period, window.start, window.end)
  amount_during(timeline, schedule, window, r, n - 1)
    + if is_during { sent_in(schedule, r, n - 1) } else { 0 }
}

// Whether, when period p ends, recorder r has only sent bits that were recorded and not lost, and
// is no fuller than the schedule ever makes it. If the schedule loses blocks then, it has to be
// just as full, so that it loses the same ones.
pub spec fn keep_to_replay(
  commands: [Command],
  window: Span,
  block_bits: BlockBits,
  timeline: Timeline,
  schedule: Schedule,
  r: Int,
  p: Int,
) -> Bool {
  kept = produced_by(timeline, r, p + 1) - lost_by(timeline, schedule, r, p + 1)
  sent_earlier = sent_by(schedule, r, p + 1) - amount_during(timeline, schedule, window, r, p + 1)
  held = length_of(kept - sent_earlier, block_bits)
    - ticks_from(commands, r, tick_of(window, end_of(timeline, p)))
  is_full = held > length_of(capacity_of(timeline, r) - 1, block_bits)
  0 <= held <= length_of(peak_by(timeline, schedule, r, timeline.periods.size), block_bits)
    and (lost_in(timeline, schedule, r, p) == 0 or is_full)
}

spec fn end_of(timeline: Timeline, p: Int) -> Int { timeline.periods.get(p)?.end else 0 }

pub proof fn amounts_outside_are_left_out(
  timeline: Timeline,
  schedule: Schedule,
  window: Span,
  from: Int,
  to: Int,
) {
  require 0 <= from <= to
  require every p, period in timeline.periods {
    if from <= p < to { not overlaps(period, window.start, window.end) }
  }

  claim every r: Int {
    amount_during(timeline, schedule, window, r, to)
      == amount_during(timeline, schedule, window, r, from)
  }

  if from < to {
    amounts_outside_are_left_out(timeline, schedule, window, from, to - 1)
  }
}

pub proof fn all_is_sent_by_the_end(commands: [Command], window: Span, block_bits: BlockBits) {
  require lie_inside(commands, window, block_bits)
  claim every r: Int {
    ticks_from(commands, r, tick_of(window, window.end))
      == length_of(blocks_from(commands, r), block_bits)
  }

  if commands.size > 0 {
    all_is_sent_by_the_end(commands[..commands.size - 1], window, block_bits)
  }
}
