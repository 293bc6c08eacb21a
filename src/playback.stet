// Turns the new plan's amounts, which come period by period, into commands for each window.
import ./best_plan { BestPlan }
import ./command_checks { commands_hold }
import ./command_rules { is_playback_of }
import ./commands { Command, WindowCommands, push_or_join }
import ./interleave { interleave }
import ./plan { Plan, are_consecutive, has_windows_apart }
import ./replay { are_accounts_of }
import ./run { ReplayedSchedule, Run }
import ./safety { are_safe }
import ./timeline { Period, Timeline }

// In order of preference. A pause lets a recorder record the blocks that it has to send.
type Pace = back_to_back | with_pauses

// Returns every window, in order of time.
pub fn commands_for(plan: Plan, timeline: Timeline, new_plan: BestPlan) -> List<WindowCommands> {
  proved require has_windows_apart(plan), are_consecutive(timeline.periods)
  proved require are_accounts_of(new_plan.accounts, timeline, new_plan.schedule)
  claim is_playback_of(result, plan, timeline, new_plan.schedule)

  BestPlan { schedule, accounts, .. } = new_plan
  replayed = ReplayedSchedule { block_bits: plan.block_bits, timeline, schedule, accounts }
  plan.windows_in_order().map(window => {
    run = Run.of_window(window, replayed)
    proposed = propose(run)
    if not commands_hold(proposed, run) { panic("the commands failed their check") }
    WindowCommands { window, commands: proposed, is_safe: are_safe(proposed, run) }
  })
}

fn propose(window: Run) -> List<Command> {
  layouts = Pace.all.map(pace => gather(window, pace))
  gathered = layouts.filter(layout => commands_hold(layout, window))
  if gathered.first_where(layout => are_safe(layout, window)) is some(safe) { return safe }

  // These hold at the ends of periods, so they're also the last resort.
  plain = gathered.first() else gather_in_parts(window)
  if are_safe(plain, window) { return plain }
  interleave(window) else plain
}

// One command for each recorder that sends anything, most important first. With pauses they may go
// past the run's end, unless it's a single period.
fn gather(run: Run, pace: Pace) -> List<Command> {
  var gathered = List<Command>(), unsent = run.total_amount()
  for r in run.replayed.timeline.by_priority() {
    blocks = run.amount(r)
    if blocks == 0 { continue }

    var start = gathered.last()?.end else run.start()
    if pace is :with_pauses {
      ready = ready_at(r, blocks, run)
      latest = u32((run.end() - run.ticks_for(unsent)) / run.ticks_at(1))
      start =
        max(start, run.ticks_at(if run.is_single_period() { min(ready, latest) } else { ready }))
    }

    gathered.push(Command { recorder: r, blocks, start, end: start + run.ticks_for(blocks) })

    unsent -= blocks
  }

  gathered
}

// The first whole second from which recorder r can send this many blocks without overtaking its
// recording, if that's steady within each period.
fn ready_at(r: Size, blocks: Int, run: Run) -> u32 {
  ReplayedSchedule { block_bits, timeline, accounts, .. } = run.replayed
  var ready = i128(run.span.start), available = run.level_before(r)
  for p in run.from..run.to {
    if available >= blocks { break }
    Period { start, end, recorded, .. } = timeline.periods[p]
    kept = recorded[r] - accounts[r].losses[p]
    needed = min(kept, blocks - available)
    available += needed

    // Both times are in bits at the window's rate, so that only their sum is rounded to a second.
    spare = if needed < kept {
      i128(end - start) * run.span.rate * (kept - needed) / kept
    } else {
      0
    }

    ready = max(ready, end - (spare + i128(available) * block_bits) / run.span.rate)
  }

  u32(ready)
}

fn gather_in_parts(window: Run) -> List<Command> {
  var joined = List<Command>(), from = window.from
  while from < window.to {
    run = gatherable_part(window, from)
    for command in gather(run, :with_pauses) { push_or_join(edit joined, command) }
    from = run.to
  }

  joined
}

// A run that starts with period `from`, can be gathered, and couldn't with one more period. A
// single period always can. The step doubles and halves, since adding one period at a time would be
// quadratic in a long window.
fn gatherable_part(window: Run, from: Size) -> Run {
  var to = from + 1, step = 1
  while step > 0 and to < window.to {
    step = min(step, window.to - to)
    longer = window.part(from, to + step)
    if commands_hold(gather(longer, :with_pauses), longer) {
      to += step
      step *= 2
    } else {
      step /= 2
    }
  }

  window.part(from, to)
}
