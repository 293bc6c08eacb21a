// Turns the new plan's amounts, which come period by period, into commands for each window.
import ./best_plan { BestPlan }
import ./command_checks { commands_hold }
import ./command_rules { is_playback_of }
import ./commands { Command, WindowCommands, push_or_join, ticks_at, ticks_for }
import ./interleave { interleave }
import ./legacy { Span }
import ./plan { Plan, are_consecutive, has_windows_apart }
import ./replay { are_accounts_of }
import ./run { ReplayedSchedule }
import ./safety { are_safe }
import ./timeline { Period, Timeline, periods_during }

// In order of preference. A pause lets a recorder record the blocks that it has to send.
type Pace = back_to_back | with_pauses

// Returns every window, in order of time.
pub fn commands_for(plan: Plan, timeline: Timeline, new_plan: BestPlan) -> List<WindowCommands> {
  proved require has_windows_apart(plan), are_consecutive(timeline.periods)
  proved require are_accounts_of(new_plan.accounts, timeline, new_plan.schedule)
  claim is_playback_of(result, plan, timeline, new_plan.schedule)

  BestPlan { schedule, accounts, .. } = new_plan
  replayed = ReplayedSchedule { block_bits: plan.block_bits, timeline, schedule, accounts }
  plan.windows_in_order().map(window => {
    proposed = propose(window, replayed)
    if not commands_hold(proposed, window, replayed) { panic("the commands failed their check") }
    WindowCommands { window, commands: proposed, is_safe: are_safe(proposed, window, replayed) }
  })
}

fn propose(window: Span, replayed: ReplayedSchedule) -> List<Command> {
  proved require replayed.are_checked()

  layouts = Pace.all.map(pace => gather(window, pace, replayed))
  gathered = layouts.filter(layout => commands_hold(layout, window, replayed))
  if gathered.first_where(layout => are_safe(layout, window, replayed)) is some(safe) {
    return safe
  }

  // These hold at the ends of periods, so they're also the last resort.
  plain = gathered.first() else gather_in_parts(window, replayed)
  if are_safe(plain, window, replayed) { return plain }
  interleave(window, replayed) else plain
}

// One command for each recorder that sends anything, most important first. With pauses they may run
// past the span's end, unless it's a single period.
fn gather(span: Span, pace: Pace, replayed: ReplayedSchedule) -> List<Command> {
  proved require replayed.are_checked()

  ReplayedSchedule { block_bits, timeline, schedule, .. } = replayed
  (from, to) = periods_during(timeline.periods, span.start, span.end)
  var gathered = List<Command>(), unsent = schedule.sent[from..to].sum(row => row.sum())
  for r in timeline.by_priority() {
    blocks = schedule.sent[from..to].sum(row => row[r])
    if blocks == 0 { continue }

    var start = gathered.last()?.end else ticks_at(span, span.start)
    if pace is :with_pauses {
      ready = ready_at(r, blocks, span, replayed)
      latest = u32((ticks_at(span, span.end) - ticks_for(unsent, block_bits)) / ticks_at(span, 1))
      start = max(start, ticks_at(span, if to - from == 1 { min(ready, latest) } else { ready }))
    }

    gathered.push(Command {
      recorder: r,
      blocks,
      start,
      end: start + ticks_for(blocks, block_bits),
    })

    unsent -= blocks
  }

  gathered
}

// The first whole second from which recorder r can send this many blocks without overtaking its
// recording, if that's steady within each period.
fn ready_at(r: Size, blocks: Int, span: Span, replayed: ReplayedSchedule) -> u32 {
  proved require replayed.are_checked()

  ReplayedSchedule { block_bits, timeline, accounts, .. } = replayed
  (from, to) = periods_during(timeline.periods, span.start, span.end)
  var ready = i128(span.start), available = replayed.level_before(r, from)
  for p in from..to {
    if available >= blocks { break }
    Period { start, end, recorded, .. } = timeline.periods[p]
    kept = recorded[r] - accounts[r].losses[p]
    needed = min(kept, blocks - available)
    available += needed

    // Both times are in bits at the window's rate, so that only their sum is rounded to a second.
    spare = if needed < kept { i128(end - start) * span.rate * (kept - needed) / kept } else { 0 }
    ready = max(ready, end - (spare + i128(available) * block_bits) / span.rate)
  }

  u32(ready)
}

fn gather_in_parts(window: Span, replayed: ReplayedSchedule) -> List<Command> {
  proved require replayed.are_checked()

  var joined = List<Command>(), start = window.start
  while start < window.end {
    part = first_part(Span { ..window, start }, replayed)
    for command in gather(part, :with_pauses, replayed) { push_or_join(edit joined, command) }
    start = part.end
  }

  joined
}

// A run of periods that can be gathered, and couldn't with one more. A single period always can.
// The step doubles and halves, since adding one period at a time would be quadratic in a long
// window.
fn first_part(span: Span, replayed: ReplayedSchedule) -> Span {
  proved require replayed.are_checked()

  periods = replayed.timeline.periods
  (from, to) = periods_during(periods, span.start, span.end)
  var last = from, step = 1
  while step > 0 and last < to - 1 {
    step = min(step, to - 1 - last)
    longer = Span { ..span, end: periods[last + step].end }
    if commands_hold(gather(longer, :with_pauses, replayed), longer, replayed) {
      last += step
      step *= 2
    } else {
      step /= 2
    }
  }

  Span { ..span, end: periods[last].end }
}
