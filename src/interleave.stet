// Looks for safe commands, for a window in which gathered ones aren't. It goes forward in time, and
// puts off each command for as long as it can, so that the commands are long and few.
import ./backlog { Backlog }
import ./command_checks { commands_hold }
import ./commands { Command, Ticks, push_or_join }
import ./run { ReplayedSchedule, Run }
import ./safety { Gauge }
import ./timeline { Period }

// For one recorder in one period.
const most_commands = 1000

// Each choice looks at all the periods that are left, which would be quadratic in a long window.
const most_periods_at_once = 32

// Later than any window.
const far_off: Ticks = i128.max_value()

// Returns none if it finds no safe commands.
pub fn interleave(window: Run) -> List<Command>? {
  if needs_too_many(window) { return none }
  var joined = List<Command>(), gauges = safety.gauges_before(window)
  if add_run(edit joined, edit gauges, window) { joined } else { none }
}

// Whether a recorder is so small that searching would be a waste of time. In a period it has to
// send all that would take it above its highest fill, and each command drains it by less than a
// block over its capacity.
fn needs_too_many(window: Run) -> Bool {
  ReplayedSchedule { timeline, accounts, .. } = window.replayed
  for p in window.from..window.to {
    Period { downlink, recorded, .. } = timeline.periods[p]
    for r, account in accounts {
      if recorded[r] >= downlink { continue }
      least_sent = recorded[r] - account.losses[p] - account.peak
      drained = i128(least_sent) * (downlink - recorded[r]) / downlink
      if drained >= most_commands * (timeline.recorders[r].capacity + 1) { return true }
    }
  }

  false
}

// Adds safe commands for a run of periods, or else for each half of it.
fn add_run(edit joined: List<Command>, edit gauges: List<Gauge>, run: Run) -> Bool {
  if run.periods().size <= most_periods_at_once {
    for margin_use in MarginUse.all {
      proposed = lay_out(run, gauges, margin_use) else continue
      if not commands_hold(proposed, run) { continue }
      gauges = safety.follow(proposed, run, gauges) else continue
      for command in proposed { push_or_join(edit joined, command) }
      return true
    }
  }

  if run.is_single_period() { return false }
  middle = (run.from + run.to) / 2
  add_run(edit joined, edit gauges, run.part(run.from, middle))
    and add_run(edit joined, edit gauges, run.part(middle, run.to))
}

// How much of the margin for safety a search spends, in order of preference. The margin is just
// under a block. What a recorder loses of it leaves that much less to run ahead by, for the rest of
// the window. So all of it is only spent if a sparing search fails.
type MarginUse = sparing | full

// How far a command may run ahead of its recording, if it only sends part of a backlog.
fn MarginUse.max_lead(self, margin: Ticks) -> Ticks {
  if self is :sparing { 0 } else { margin }
}

// How much a full recorder should lose while it waits for its turn. This is only a target: a turn
// is at least a block, so the wait can overrun. Aiming at half the margin leaves the other half for
// that, and for running ahead. It's a rule of thumb, and `add_run` checks what comes of it.
fn MarginUse.max_loss(self, margin: Ticks) -> Ticks {
  if self is :sparing { margin / 2 } else { margin }
}

// A run of periods, whose commands have been chosen up to `now`.
type Search {
  block: Ticks,
  millisecond: Ticks,
  now: Ticks,
  period_ends: List<Ticks>,  // Those that are still to come.
  backlogs: List<Backlog>,   // Those with blocks to send, most important first.
}

// `at` is a position in the list of backlogs.
type Step = send(at: Size, blocks: Int) | wait(until: Ticks)

// Proposes commands, which still have to be checked. Returns none if it gets stuck, or needs too
// many.
fn lay_out(run: Run, gauges: [Gauge], margin_use: MarginUse) -> List<Command>? {
  var search = Search {
    block: run.ticks_for(1),
    millisecond: run.millisecond(),
    now: run.start(),
    period_ends: run.periods().map(period => run.ticks_at(period.end)),
    backlogs: run.replayed.timeline.by_priority().map(r => Backlog(r, run, gauges[r].extra_loss())),
  }

  var chosen = List<Command>(), counts = List.filled(gauges.size, 0)
  loop {
    search.backlogs.retain(backlog => backlog.unsent() > 0)
    if search.backlogs.is_empty() { return chosen }

    while search.now >= try search.period_ends.first() {
      end = search.period_ends.remove(0)
      for edit backlog in search.backlogs { backlog.end_period() }
      counts = List.filled(gauges.size, 0)
      if chosen.last() is some(last) and last.end > end { counts[last.recorder] = 1 }
    }

    match try search.next_step(margin_use) {
      :wait(until) => search.now = until
      :send(at, blocks) => {
        (recorder, start) = (search.backlogs[at].recorder, search.now)
        search.backlogs[at].send(start, blocks)
        search.now += search.block * blocks

        size_before = chosen.size
        push_or_join(edit chosen, Command { recorder, blocks, start, end: search.now })
        counts[recorder] += chosen.size - size_before
        if counts[recorder] > most_commands { return none }
      }
    }
  }
}

// Takes the first step that's possible, or returns none if the link can neither wait nor send. The
// order aims at few commands first, and then at spending little of the margin.
fn Search.next_step(self, margin_use: MarginUse) -> Step? {
  deadlines = @deadlines()

  // A recorder that finishes needs no more commands, so it has nothing to gain by waiting.
  if @finish(deadlines, max_lead: 0) is some(step) { return step }

  // Waiting costs nothing while no deadline is near, and what's recorded makes commands longer.
  if @wait_until(@free_until(deadlines, none)) is some(step) { return step }

  // Something has to be sent now. Running a little ahead is worth it if that saves a command.
  if @finish(deadlines, max_lead: @margin()) is some(step) { return step }

  // This costs another command later, but stops before any other recorder overflows.
  if @send_part(deadlines, margin_use.max_lead(@margin())) is some(step) { return step }

  // Turns are short, and let the waiting recorders overflow, so they're the worst way to send.
  if @take_turn(deadlines, margin_use.max_loss(@margin())) is some(step) { return step }

  // Unlike the wait above, this leaves no time in hand, so it's only for when nothing can be sent.
  @wait_for_data(deadlines)
}

// The most that's less than a block.
fn Search.margin(self) -> Ticks { @block - 1 }

// Sends all that the most important recorder has left, of those that can now.
fn Search.finish(self, deadlines: Deadlines, max_lead: Ticks) -> Step? {
  for at, backlog in @backlogs {
    if @room_for(at, deadlines, max_lead) == backlog.unsent() { return :send(at, backlog.unsent()) }
  }

  none
}

// Sends all that it can from the recorder that would overflow first, or else from the one that can
// send most.
fn Search.send_part(self, deadlines: Deadlines, max_lead: Ticks) -> Step? {
  lengths = List.filled_by(@backlogs.size, at => @room_for(at, deadlines, max_lead))
  at = if deadlines.overflows.first() is some((_, first)) and lengths[first] > 0 {
    first
  } else {
    try lengths.find_max_by(blocks => blocks)
  }

  if lengths[at] > 0 { :send(at, @shorten_for_pause(lengths[at], deadlines)) } else { none }
}

// A pause can't use up less than a millisecond, but a fast link would get whole blocks ahead in
// that time. So this stops a command where the time to spare just reaches the next millisecond.
fn Search.shorten_for_pause(self, blocks: Int, deadlines: Deadlines) -> Int {
  latest_start = @due_from(deadlines, none)
  if not (@block <= latest_start - @now < @millisecond) { return blocks }

  extra = Int((latest_start + @block * blocks) % @millisecond / @block)
  if extra < blocks { blocks - extra } else { blocks }
}

// Several recorders are full, or all are empty, so they take turns within the margin. One that's
// about to lose `max_loss` goes first, or else the one that filled first. It gets its share of the
// time until another would lose that much, and at least a block.
fn Search.take_turn(self, deadlines: Deadlines, max_loss: Ticks) -> Step? {
  positions = List.filled_by(@backlogs.size, at => at)
  lengths = positions.map(at => {
    room = Int((@due_from(deadlines, at) - @now) / @block)
    min(room, @backlogs[at].longest_command(@now, max_lead: @margin()))
  })

  round = @block * @backlogs.size  // The time for a block from each.
  limits = @backlogs.map(backlog => backlog.overflows_at(max_loss) else far_off)
  sender = try positions.filter(at => lengths[at] > 0).min_by(at => {
    (min(limits[at], @now + round), @backlogs[at].overflows_at(max_loss: 0) else far_off)
  })

  var blocks = i128(lengths[sender])
  for at, limit in limits {
    if at != sender { blocks = min(blocks, max((limit - @now) / round, 1)) }
  }

  :send(sender, Int(blocks))
}

// No recorder has a block to send, so this waits until the last moment.
fn Search.wait_for_data(self, deadlines: Deadlines) -> Step? {
  due = @due_from(deadlines, none)
  @wait_until(min(due, deadlines.overflows.first()?.0 else due))
}

// Stops at the end of the period, when another recorder may be able to finish.
fn Search.wait_until(self, time: Ticks) -> Step? {
  until = min(time - time.floor_mod(@millisecond), @period_ends[0])
  if until > @now { :wait(until) } else { none }
}

data Deadlines {
  due: List<Int>,                  // What's still to be sent by the end of each period.
  overflows: List<(Ticks, Size)>,  // When each backlog would overflow, if it would, soonest first.
}

fn Search.deadlines(self) -> Deadlines {
  var overflows = List<(Ticks, Size)>()
  for at, backlog in @backlogs {
    if backlog.overflows_at(max_loss: 0) is some(time) { overflows.push((time, at)) }
  }

  overflows.sort()
  due = List.filled_by(@period_ends.size, p => @backlogs.sum(backlog => backlog.due(p)))
  Deadlines { due, overflows }
}

// The most blocks that a backlog can send now, without keeping the others waiting too long.
fn Search.room_for(self, at: Size, deadlines: Deadlines, max_lead: Ticks) -> Int {
  longest = @backlogs[at].longest_command(@now, max_lead)
  if longest == 0 {
    0
  } else {
    min(longest, Int((@free_until(deadlines, at) - @now) / @block))
  }
}

// How long all the backlogs but `sender` can wait. If several would overflow, this leaves time for
// a block from each.
fn Search.free_until(self, deadlines: Deadlines, sender: Size?) -> Ticks {
  due = @due_from(deadlines, sender)
  (first, _) = deadlines.overflows.first_where(((_, at)) => at != sender) else return due
  min(due, first - @block * (deadlines.overflows.count(((_, at)) => at != sender) - 1))
}

// The same, by just the rules for the ends of periods.
fn Search.due_from(self, deadlines: Deadlines, sender: Size?) -> Ticks {
  var latest = @period_ends[@period_ends.size - 1]
  for p, end in @period_ends {
    blocks = deadlines.due[p] - if sender is some(at) { @backlogs[at].due(p) } else { 0 }
    if blocks > 0 { latest = min(latest, end - @block * blocks) }
  }

  latest
}
