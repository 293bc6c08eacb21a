// Follows commands through every moment of their periods. They're safe if none gets a whole block
// ahead of its recording, and no recorder loses a whole block beyond its printed loss in a period.
import ./commands { Command, Ticks, ticks_at, ticks_for }
import ./exact_ticks { ExactTicks, recorded_by }
import ./legacy { BlockBits, Span }
import ./run { ReplayedSchedule }
import ./timeline { periods_during }

// One recorder, as a window's commands are carried out.
pub type Gauge {
  capacity: Ticks,
  held: Ticks,       // By the printed losses, and leaving out what this period records.
  lost: ExactTicks,  // All that has overflowed, less the printed losses of earlier periods.
}

// The commands have to be in order, and inside the window.
pub fn are_safe(commands: [Command], window: Span, replayed: ReplayedSchedule) -> Bool {
  proved require replayed.are_checked()

  follow(commands, window, replayed, gauges_before(window, replayed)) is not none
}

pub fn gauges_before(window: Span, replayed: ReplayedSchedule) -> List<Gauge> {
  proved require replayed.are_checked()

  ReplayedSchedule { block_bits, timeline, .. } = replayed
  (from, _) = periods_during(timeline.periods, window.start, window.end)
  timeline.positions().map(r => Gauge {
    capacity: ticks_for(timeline.recorders[r].capacity, block_bits),
    held: ticks_for(replayed.level_before(r, from), block_bits),
    lost: ExactTicks(0),
  })
}

// Returns the gauges after a run of a window's periods, or none if its commands aren't safe. A
// level only falls during a command, and then steadily in each period. So it's highest where a
// command starts or a period ends, and lowest where a command's part of a period ends.
pub fn follow(
  commands: [Command],
  span: Span,
  replayed: ReplayedSchedule,
  before: [Gauge],
) -> List<Gauge>? {
  proved require replayed.are_checked()

  ReplayedSchedule { block_bits, timeline, accounts, .. } = replayed
  (from, to) = periods_during(timeline.periods, span.start, span.end)
  block = ticks_for(1, block_bits)
  var gauges = copy before
  for p in from..to {
    period = timeline.periods[p]
    (start, end) = (ticks_at(span, period.start), ticks_at(span, period.end))
    too_much = gauges.map(gauge => gauge.lost.plus(block))

    for command in commands[commands.partition_point(each => each.end <= start)..] {
      if command.start >= end { break }
      (first, last) = (max(command.start, start), min(command.end, end))
      edit gauge = gauges[command.recorder]
      gauge.overflow(recorded_by(first, command.recorder, period, span, block_bits))
      gauge.held -= last - first

      recorded = recorded_by(last, command.recorder, period, span, block_bits)
      if not gauge.lost.is_below(recorded.plus(gauge.held + block)) { return none }
    }

    for r, edit gauge in gauges {
      recorded = ticks_for(period.recorded[r], block_bits)
      printed_loss = ticks_for(accounts[r].losses[p], block_bits)
      gauge.overflow(ExactTicks(recorded))
      gauge.held += recorded - printed_loss
      gauge.lost = gauge.lost.plus(-printed_loss)
      if not gauge.lost.is_below(too_much[r]) { return none }
    }
  }

  gauges
}

// What it has lost beyond the printed losses, rounded up.
pub fn Gauge.extra_loss(self) -> Ticks { @lost.rounded_up() }

// Loses whatever doesn't fit, once this much of the period's data has been recorded.
fn Gauge.overflow(edit self, recorded: ExactTicks) {
  excess = recorded.plus(@held - @capacity)
  if @lost.is_below(excess) { @lost = excess }
}
