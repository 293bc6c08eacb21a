// Follows commands through every moment of their periods. They're safe if none gets a whole block
// ahead of its recording, and no recorder loses a whole block beyond its printed loss in a period.
import ./commands { Command, Ticks }
import ./exact_ticks { ExactTicks, recorded_by }
import ./run { ReplayedSchedule, Run }

// One recorder, as a window's commands are carried out.
pub type Gauge {
  capacity: Ticks,
  held: Ticks,       // By the printed losses, and leaving out what this period records.
  lost: ExactTicks,  // All that has overflowed, less the printed losses of earlier periods.
}

// The commands have to be in order, and inside the window.
pub fn are_safe(commands: [Command], window: Run) -> Bool {
  follow(commands, window, gauges_before(window)) is not none
}

pub fn gauges_before(window: Run) -> List<Gauge> {
  timeline = window.replayed.timeline
  timeline.positions().map(r => Gauge {
    capacity: window.ticks_for(timeline.recorders[r].capacity),
    held: window.ticks_for(window.level_before(r)),
    lost: ExactTicks(0),
  })
}

// Returns the gauges after a run, or none if its commands aren't safe. A
// level only falls during a command, and then steadily in each period. So it's highest where a
// command starts or a period ends, and lowest where a command's part of a period ends.
pub fn follow(commands: [Command], run: Run, before: [Gauge]) -> List<Gauge>? {
  ReplayedSchedule { timeline, accounts, .. } = run.replayed
  block = run.ticks_for(1)
  var gauges = copy before
  for p in run.from..run.to {
    period = timeline.periods[p]
    (start, end) = (run.ticks_at(period.start), run.ticks_at(period.end))
    too_much = gauges.map(gauge => gauge.lost.plus(block))

    for command in commands[commands.partition_point(each => each.end <= start)..] {
      if command.start >= end { break }
      (first, last) = (max(command.start, start), min(command.end, end))
      edit gauge = gauges[command.recorder]
      gauge.overflow(recorded_by(first, command.recorder, period, run))
      gauge.held -= last - first

      recorded = recorded_by(last, command.recorder, period, run)
      if not gauge.lost.is_below(recorded.plus(gauge.held + block)) { return none }
    }

    for r, edit gauge in gauges {
      recorded = run.ticks_for(period.recorded[r])
      printed_loss = run.ticks_for(accounts[r].losses[p])
      gauge.overflow(ExactTicks(recorded))
      gauge.held += recorded - printed_loss
      gauge.lost = gauge.lost.plus(-printed_loss)
      if not gauge.lost.is_below(too_much[r]) { return none }
    }
  }

  gauges
}

// What it has lost beyond the printed losses, rounded up.
pub fn Gauge.extra_loss(self) -> Ticks { @lost.rounded_up() }

// Loses whatever doesn't fit, once this much of the period's data has been recorded.
fn Gauge.overflow(edit self, recorded: ExactTicks) {
  excess = recorded.plus(@held - @capacity)
  if @lost.is_below(excess) { @lost = excess }
}
