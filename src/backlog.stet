// What one recorder has to send in a run of a window's periods, and when it can and must.
import ./commands { Ticks }
import ./run { ReplayedSchedule, Run }

// One period, in blocks. Each total is from the start of the run to the end of this period.
data Stage {
  start: Ticks,
  end: Ticks,
  recorded: Int,     // In this period alone.
  produced: Int,     // This includes what the recorder began the run with.
  lost_before: Int,  // The printed losses, without this period's.
  lost: Int,
  least_sent: Int,  // Any fewer would leave it above its highest fill, or short of its amount.
  most_sent: Int,   // Any more wouldn't be recorded, or would change a printed loss or its amount.
}

pub type Backlog {
  pub readonly recorder: Size,
  capacity: Int,
  block: Ticks,
  stages: List<Stage>,  // Those that aren't over.
  amount: Int,
  sent: Int = 0,
  overflowed: Ticks,  // When its last command started, rounded up.
}

pub fn Backlog.new(r: Size, run: Run, overflowed: Ticks) -> Backlog {
  ReplayedSchedule { timeline, schedule, accounts, .. } = run.replayed
  var stages = List<Stage>(), produced = run.level_before(r), lost = 0, amount = 0
  for p in run.from..run.to {
    (period, loss) = (timeline.periods[p], accounts[r].losses[p])
    produced += period.recorded[r]
    lost += loss
    amount += schedule.sent[p][r]
    stages.push(Stage {
      start: run.ticks_at(period.start),
      end: run.ticks_at(period.end),
      recorded: period.recorded[r],
      produced,
      lost_before: lost - loss,
      lost,
      least_sent: if p == run.to - 1 { amount } else { produced - lost - accounts[r].peak },
      most_sent: if p == run.to - 1 or loss > 0 { amount } else { produced - lost },
    })
  }

  for at in reverse 1..stages.size {
    stages[at - 1].most_sent = min(stages[at - 1].most_sent, stages[at].most_sent)
  }

  capacity = timeline.recorders[r].capacity
  Backlog { recorder: r, capacity, block: run.ticks_for(1), stages, amount, overflowed }
}

pub fn Backlog.unsent(self) -> Int { @amount - @sent }

// What it still has to send by the end of a period, where the current one is 0.
pub fn Backlog.due(self, period: Size) -> Int { max(@stages[period].least_sent - @sent, 0) }

// When it would lose more than `margin` beyond its printed loss, if it sent nothing more.
pub fn Backlog.overflows_at(self, margin: Ticks) -> Ticks? {
  stage = try @stages.first_where(each => each.produced - each.lost - @sent > @capacity)
  excess = stage.produced - stage.lost - @sent - @capacity
  room = @block * (stage.recorded - excess) + margin
  stage.start + share(stage.end - stage.start, room, @block * stage.recorded, :floor)
}

// The most blocks that a command can send from now, and get at most `margin` ahead of its
// recording.
pub fn Backlog.longest_command(self, now: Ticks, margin: Ticks) -> Int {
  overflowed = @overflowed_by(now)
  var reached = now, produced = @produced_by(now, :floor)
  for stage in @stages {
    // Add a time to this to get all that's been sent or lost by then, less the margin.
    gone = @block * @sent + max(overflowed, @block * stage.lost_before) - margin - now
    first_level = produced - gone - reached
    if first_level < 0 { break }

    produced = @block * stage.produced
    last_level = produced - gone - stage.end
    empty_at = if last_level >= 0 {
      stage.end
    } else {
      reached + share(stage.end - reached, first_level, first_level - last_level, :floor)
    }

    reached = min(empty_at, now + @block * (stage.most_sent - @sent))
    if reached < stage.end { break }
  }

  Int((reached - now) / @block)
}

pub fn Backlog.send(edit self, now: Ticks, blocks: Int) {
  @overflowed = @overflowed_by(now)
  @sent += blocks
}

pub fn Backlog.end_period(edit self) { _ = @stages.remove(0) }

fn Backlog.overflowed_by(self, now: Ticks) -> Ticks {
  max(@overflowed, @produced_by(now, :ceiling) - @block * (@sent + @capacity))
}

fn Backlog.produced_by(self, now: Ticks, rounding: Round) -> Ticks {
  Stage { start, end, recorded, produced, .. } = @stages[0]
  @block * (produced - recorded) + share(@block * recorded, now - start, end - start, rounding)
}

fn share(ticks: Ticks, part: Ticks, whole: Ticks, rounding: Round) -> Ticks {
  ticks.mul_div(part, whole, rounding) else panic("a part is no more than its whole")
}
