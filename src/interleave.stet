// Looks for safe commands, for a window in which gathered ones aren't. It goes forward in time, and
// puts off each command for as long as it can, so that the commands are long and few.
import ./backlog { Backlog }
import ./command_checks { commands_hold }
import ./commands { Command, Ticks, push_or_join }
import ./run { ReplayedSchedule, Run }
import ./safety { Gauge }
import ./timeline { Period }

// For one recorder in one period.
const most_commands = 1000

// Each choice looks at all the periods that are left, which would be quadratic in a long window.
const most_periods_at_once = 32

// Later than any window.
const far_off: Ticks = i128.max_value()

// Returns none if it finds no safe commands.
pub fn interleave(window: Run) -> List<Command>? {
  if needs_too_many(window) { return none }
  var joined = List<Command>(), gauges = safety.gauges_before(window)
  if add_run(edit joined, edit gauges, window) { joined } else { none }
}

// Whether a recorder is so small that searching would be a waste of time. In a period it has to
// send all that would take it above its highest fill, and each command drains it by less than a
// block over its capacity.
fn needs_too_many(window: Run) -> Bool {
  ReplayedSchedule { timeline, accounts, .. } = window.replayed
  for p in window.from..window.to {
    Period { downlink, recorded, .. } = timeline.periods[p]
    for r, account in accounts {
      if recorded[r] >= downlink { continue }
      least_sent = recorded[r] - account.losses[p] - account.peak
      drained = i128(least_sent) * (downlink - recorded[r]) / downlink
      if drained >= most_commands * (timeline.recorders[r].capacity + 1) { return true }
    }
  }

  false
}

// Adds safe commands for a run of periods, or else for each half of it.
fn add_run(edit joined: List<Command>, edit gauges: List<Gauge>, run: Run) -> Bool {
  if run.periods().size <= most_periods_at_once {
    for margin_use in MarginUse.all {
      proposed = lay_out(run, gauges, margin_use) else continue
      if not commands_hold(proposed, run) { continue }
      gauges = safety.follow(proposed, run, gauges) else continue
      for command in proposed { push_or_join(edit joined, command) }
      return true
    }
  }

  if run.is_single_period() { return false }
  middle = (run.from + run.to) / 2
  add_run(edit joined, edit gauges, run.part(run.from, middle))
    and add_run(edit joined, edit gauges, run.part(middle, run.to))
}

// How much use is made of the margin for safety, which is just under a block, in order of
// preference.
type MarginUse = sparing | full

// A run of periods, whose commands have been chosen up to `now`.
type Layout {
  block: Ticks,
  millisecond: Ticks,
  now: Ticks,
  period_ends: List<Ticks>,  // Those that are still to come.
  backlogs: List<Backlog>,   // Those with blocks to send, most important first.
}

// `at` is a position in the list of backlogs.
type Step = send(at: Size, blocks: Int) | wait(until: Ticks)

fn lay_out(run: Run, gauges: [Gauge], margin_use: MarginUse) -> List<Command>? {
  var layout = Layout {
    block: run.ticks_for(1),
    millisecond: run.millisecond(),
    now: run.start(),
    period_ends: run.periods().map(period => run.ticks_at(period.end)),
    backlogs: run.replayed.timeline.by_priority().map(r => Backlog(r, run, gauges[r].extra_loss())),
  }

  var chosen = List<Command>(), counts = List.filled(gauges.size, 0)
  loop {
    layout.backlogs.retain(backlog => backlog.unsent() > 0)
    if layout.backlogs.is_empty() { return chosen }

    while layout.now >= try layout.period_ends.first() {
      end = layout.period_ends.remove(0)
      for edit backlog in layout.backlogs { backlog.end_period() }
      counts = List.filled(gauges.size, 0)
      if chosen.last() is some(last) and last.end > end { counts[last.recorder] = 1 }
    }

    match try layout.next_step(margin_use) {
      :wait(until) => layout.now = until
      :send(at, blocks) => {
        (recorder, start) = (layout.backlogs[at].recorder, layout.now)
        layout.backlogs[at].send(start, blocks)
        layout.now += layout.block * blocks

        size_before = chosen.size
        push_or_join(edit chosen, Command { recorder, blocks, start, end: layout.now })
        counts[recorder] += chosen.size - size_before
        if counts[recorder] > most_commands { return none }
      }
    }
  }
}

// Returns none if the link can neither wait nor send.
fn Layout.next_step(self, margin_use: MarginUse) -> Step? {
  deadlines = @deadlines()
  margin = @block - 1
  (lead, loss) = if margin_use is :sparing { (i128(0), margin / 2) } else { (margin, margin) }
  @finish(deadlines, margin: 0)
    else @wait_until(@free_until(deadlines, none))
    else @finish(deadlines, margin)
    else @send_part(deadlines, margin: lead)
    else @take_turn(deadlines, loss)
    else @wait_for_data(deadlines)
}

// Sends all that the most important recorder has left, of those that can now.
fn Layout.finish(self, deadlines: Deadlines, margin: Ticks) -> Step? {
  for at, backlog in @backlogs {
    if @room_for(at, deadlines, margin) == backlog.unsent() { return :send(at, backlog.unsent()) }
  }

  none
}

// Sends all that it can from the recorder that would overflow first, or else from the one that can
// send most.
fn Layout.send_part(self, deadlines: Deadlines, margin: Ticks) -> Step? {
  lengths = List.filled_by(@backlogs.size, at => @room_for(at, deadlines, margin))
  at = if deadlines.overflows.first() is some((_, first)) and lengths[first] > 0 {
    first
  } else {
    try lengths.find_max_by(blocks => blocks)
  }

  if lengths[at] > 0 { :send(at, @shorten_for_pause(lengths[at], deadlines)) } else { none }
}

// A pause can't use up less than a millisecond, but a fast link would get whole blocks ahead in
// that time. So this stops a command where the time to spare just reaches the next millisecond.
fn Layout.shorten_for_pause(self, blocks: Int, deadlines: Deadlines) -> Int {
  latest_start = @due_from(deadlines, none)
  if not (@block <= latest_start - @now < @millisecond) { return blocks }

  extra = Int((latest_start + @block * blocks) % @millisecond / @block)
  if extra < blocks { blocks - extra } else { blocks }
}

// Several recorders are full, or all are empty, so they take turns within the margin. One that's
// about to lose `loss` goes first, or else the one that filled first. It gets its share of the time
// until another would lose that much, and at least a block.
fn Layout.take_turn(self, deadlines: Deadlines, loss: Ticks) -> Step? {
  positions = List.filled_by(@backlogs.size, at => at)
  lengths = positions.map(at => {
    room = Int((@due_from(deadlines, at) - @now) / @block)
    min(room, @backlogs[at].longest_command(@now, @block - 1))
  })

  round = @block * @backlogs.size
  limits = @backlogs.map(backlog => backlog.overflows_at(loss) else far_off)
  sender = try positions.filter(at => lengths[at] > 0).min_by(at => {
    (min(limits[at], @now + round), @backlogs[at].overflows_at(margin: 0) else far_off)
  })

  var blocks = i128(lengths[sender])
  for at, limit in limits {
    if at != sender { blocks = min(blocks, max((limit - @now) / round, 1)) }
  }

  :send(sender, Int(blocks))
}

// No recorder has a block to send, so this waits until the last moment.
fn Layout.wait_for_data(self, deadlines: Deadlines) -> Step? {
  due = @due_from(deadlines, none)
  @wait_until(min(due, deadlines.overflows.first()?.0 else due))
}

// Stops at the end of the period, when another recorder may be able to finish.
fn Layout.wait_until(self, time: Ticks) -> Step? {
  until = min(time - time.floor_mod(@millisecond), @period_ends[0])
  if until > @now { :wait(until) } else { none }
}

data Deadlines {
  due: List<Int>,                  // What's still to be sent by the end of each period.
  overflows: List<(Ticks, Size)>,  // When each backlog would overflow, if it would, soonest first.
}

fn Layout.deadlines(self) -> Deadlines {
  var overflows = List<(Ticks, Size)>()
  for at, backlog in @backlogs {
    if backlog.overflows_at(margin: 0) is some(time) { overflows.push((time, at)) }
  }

  overflows.sort()
  due = List.filled_by(@period_ends.size, p => @backlogs.sum(backlog => backlog.due(p)))
  Deadlines { due, overflows }
}

// The most blocks that a backlog can send now, without keeping the others waiting too long.
fn Layout.room_for(self, at: Size, deadlines: Deadlines, margin: Ticks) -> Int {
  longest = @backlogs[at].longest_command(@now, margin)
  if longest == 0 {
    0
  } else {
    min(longest, Int((@free_until(deadlines, at) - @now) / @block))
  }
}

// How long all the backlogs but `sender` can wait. If several would overflow, this leaves time for
// a block from each.
fn Layout.free_until(self, deadlines: Deadlines, sender: Size?) -> Ticks {
  due = @due_from(deadlines, sender)
  (first, _) = deadlines.overflows.first_where(((_, at)) => at != sender) else return due
  min(due, first - @block * (deadlines.overflows.count(((_, at)) => at != sender) - 1))
}

// The same, by just the rules for the ends of periods.
fn Layout.due_from(self, deadlines: Deadlines, sender: Size?) -> Ticks {
  var latest = @period_ends[@period_ends.size - 1]
  for p, end in @period_ends {
    blocks = deadlines.due[p] - if sender is some(at) { @backlogs[at].due(p) } else { 0 }
    if blocks > 0 { latest = min(latest, end - @block * blocks) }
  }

  latest
}
