// What one recorder has to send in a run of a window's periods, and when it can and must.
import ./commands { Ticks }
import ./run { ReplayedSchedule, Run }

// One period, in blocks. Each total is from the start of the run to the end of this period.
data PeriodTotals {
  start: Ticks,
  end: Ticks,
  recorded: Int,     // In this period alone.
  produced: Int,     // This includes what the recorder began the run with.
  lost_before: Int,  // The printed losses, without this period's.
  lost: Int,
  least_sent: Int,  // Any fewer would leave it above its highest fill, or short of its amount.
  most_sent: Int,   // Any more wouldn't be recorded, or would change a printed loss or its amount.
}

pub type Backlog {
  pub readonly recorder: Size,
  capacity: Int,
  block: Ticks,
  periods: List<PeriodTotals>,  // Those that aren't over.
  amount: Int,
  sent: Int = 0,
  overflowed: Ticks,  // All that had overflowed when its last command started, rounded up.
}

// `overflowed` is what recorder r lost beyond its printed losses, earlier in the window.
pub fn Backlog.new(r: Size, run: Run, overflowed: Ticks) -> Backlog {
  ReplayedSchedule { timeline, schedule, accounts, .. } = run.replayed
  var periods = List<PeriodTotals>(), produced = run.level_before(r), lost = 0, amount = 0
  for p in run.from..run.to {
    (period, loss) = (timeline.periods[p], accounts[r].losses[p])
    produced += period.recorded[r]
    lost += loss
    amount += schedule.sent[p][r]
    periods.push(PeriodTotals {
      start: run.ticks_at(period.start),
      end: run.ticks_at(period.end),
      recorded: period.recorded[r],
      produced,
      lost_before: lost - loss,
      lost,
      least_sent: if p == run.to - 1 { amount } else { produced - lost - accounts[r].peak },
      most_sent: if p == run.to - 1 or loss > 0 { amount } else { produced - lost },
    })
  }

  // What has been sent stays sent, so a later limit applies to the earlier periods too.
  for at in reverse 1..periods.size {
    periods[at - 1].most_sent = min(periods[at - 1].most_sent, periods[at].most_sent)
  }

  capacity = timeline.recorders[r].capacity
  Backlog { recorder: r, capacity, block: run.ticks_for(1), periods, amount, overflowed }
}

pub fn Backlog.unsent(self) -> Int { @amount - @sent }

// What it still has to send by the end of period p, where the current one is 0.
pub fn Backlog.due(self, p: Size) -> Int { max(@periods[p].least_sent - @sent, 0) }

// When it would lose more than `max_loss` beyond its printed loss, if it sent nothing more.
pub fn Backlog.overflows_at(self, max_loss: Ticks) -> Ticks? {
  period = try @periods.first_where(each => each.produced - each.lost - @sent > @capacity)
  excess = period.produced - period.lost - @sent - @capacity
  room = @block * (period.recorded - excess) + max_loss
  period.start + share(period.end - period.start, room, @block * period.recorded, :floor)
}

// The most blocks that a command can send from now, and get at most `max_lead` ahead of its
// recording.
//
// Its slack is what the recorder holds, plus that lead. The slack changes steadily within a period,
// so this follows the command a period at a time, until the slack runs out or `most_sent` stops it.
pub fn Backlog.longest_command(self, now: Ticks, max_lead: Ticks) -> Int {
  overflowed = @overflowed_by(now)
  var reached = now, produced = @produced_by(now, :floor)
  for period in @periods {
    lost = max(overflowed, @block * period.lost_before)

    // Each tick that the command has lasted has sent a tick of data.
    sent = @block * @sent + (reached - now)
    slack = produced - sent - lost + max_lead
    if slack < 0 { break }

    time_left = period.end - reached
    still_to_record = @block * period.produced - produced
    drain = time_left - still_to_record
    runs_out_at = if drain <= slack {
      period.end
    } else {
      reached + share(time_left, slack, drain, :floor)
    }

    reached = min(runs_out_at, now + @block * (period.most_sent - @sent))
    if reached < period.end { break }
    produced += still_to_record
  }

  Int((reached - now) / @block)
}

pub fn Backlog.send(edit self, now: Ticks, blocks: Int) {
  @overflowed = @overflowed_by(now)
  @sent += blocks
}

pub fn Backlog.end_period(edit self) { _ = @periods.remove(0) }

fn Backlog.overflowed_by(self, now: Ticks) -> Ticks {
  max(@overflowed, @produced_by(now, :ceiling) - @block * (@sent + @capacity))
}

fn Backlog.produced_by(self, now: Ticks, rounding: Round) -> Ticks {
  PeriodTotals { start, end, recorded, produced, .. } = @periods[0]
  @block * (produced - recorded) + share(@block * recorded, now - start, end - start, rounding)
}

fn share(ticks: Ticks, part: Ticks, whole: Ticks, rounding: Round) -> Ticks {
  ticks.mul_div(part, whole, rounding) else panic("a part is no more than its whole")
}
