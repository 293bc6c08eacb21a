// Turns the new plan's amounts, which come period by period, into commands for each window.
import ./best_plan { BestPlan }
import ./command_checks { commands_hold }
import ./command_rules { is_playback_of }
import ./commands { Command, WindowCommands, push_or_join }
import ./interleave { interleave }
import ./plan { Plan, are_consecutive, has_windows_apart }
import ./replay { are_accounts_of }
import ./run { ReplayedSchedule, Run }
import ./safety { are_safe }
import ./timeline { Period, Timeline }

// A pause lets a recorder record the blocks that it has to send.
type Pace = back_to_back | with_pauses

// One layout of a window's commands.
data Candidate { commands: List<Command>, is_safe: Bool }

// Returns every window, in order of time.
pub fn commands_for(plan: Plan, timeline: Timeline, new_plan: BestPlan) -> List<WindowCommands> {
  proved require has_windows_apart(plan), are_consecutive(timeline.periods)
  proved require are_accounts_of(new_plan.accounts, timeline, new_plan.schedule)
  claim is_playback_of(result, plan, timeline, new_plan.schedule)

  BestPlan { schedule, accounts, .. } = new_plan
  replayed = ReplayedSchedule { block_bits: plan.block_bits, timeline, schedule, accounts }
  plan.windows_in_order().map(window => {
    run = Run.of_window(window, replayed)
    Candidate { commands, is_safe } = choose_layout(run)
    if not commands_hold(commands, run) { panic("the commands failed their check") }
    WindowCommands { window, commands, is_safe }
  })
}

// Tries the layouts in README.md's order, and with its numbers.
fn choose_layout(window: Run) -> Candidate {
  // 1. One command for each recorder, back to back.
  back_to_back = gather_if_it_holds(window, :back_to_back)
  if back_to_back is some(layout) and layout.is_safe { return layout }

  // 2. The same commands, with pauses.
  with_pauses = gather_if_it_holds(window, :with_pauses)
  if with_pauses is some(layout) and layout.is_safe { return layout }

  // 3. If neither of those even holds, the window is cut into runs that do.
  first_that_holds = back_to_back else with_pauses else judge(gather_in_parts(window), window)
  if first_that_holds.is_safe { return first_that_holds }

  // 4. Commands that take turns. If there are none, the window gets a warning.
  turns = interleave(window) else return first_that_holds
  judge(turns, window)
}

fn judge(take commands: List<Command>, window: Run) -> Candidate {
  Candidate { is_safe: are_safe(commands, window), commands }
}

fn gather_if_it_holds(window: Run, pace: Pace) -> Candidate? {
  gathered = gather(window, pace)
  if commands_hold(gathered, window) { judge(gathered, window) } else { none }
}

// One command for each recorder that sends anything, most important first. With pauses they may go
// past the run's end, unless it's a single period.
fn gather(run: Run, pace: Pace) -> List<Command> {
  var gathered = List<Command>(), unsent = run.total_amount()
  for recorder in run.replayed.timeline.by_priority() {
    blocks = run.amount(recorder)
    if blocks == 0 { continue }

    free_from = gathered.last()?.end else run.start()
    start = match pace {
      :back_to_back => free_from
      :with_pauses => max(free_from, run.ticks_at(pause_until(recorder, blocks, unsent, run)))
    }

    gathered.push(Command { recorder, blocks, start, end: start + run.ticks_for(blocks) })
    unsent -= blocks
  }

  gathered
}

// The whole second that recorder r's command waits for. `unsent` counts its blocks, and those of
// the commands after it.
fn pause_until(r: Size, blocks: Int, unsent: Int, run: Run) -> u32 {
  ready = ready_at(r, blocks, run)
  if not run.is_single_period() { return ready }

  // A longer run can be cut up if its pauses don't fit. This one can't, so they're cut short.
  last_start = (run.end() - run.ticks_for(unsent)) / run.ticks_at(1)
  min(ready, u32(last_start))
}

// The first whole second from which recorder r can send this many blocks without overtaking its
// recording, if that's steady within each period.
fn ready_at(r: Size, blocks: Int, run: Run) -> u32 {
  ReplayedSchedule { block_bits, timeline, accounts, .. } = run.replayed
  rate = run.span.rate
  var ready = i128(run.span.start), available = run.level_before(r)
  for p in run.from..run.to {
    if available >= blocks { break }
    Period { start, end, recorded, .. } = timeline.periods[p]
    kept = recorded[r] - accounts[r].losses[p]
    needed = min(kept, blocks - available)
    available += needed

    // Both times are in bits at the window's rate, so that only their sum is rounded to a second.
    spare = if needed < kept { i128(end - start) * rate * (kept - needed) / kept } else { 0 }
    ready = max(ready, end - (spare + i128(available) * block_bits) / rate)
  }

  u32(ready)
}

fn gather_in_parts(window: Run) -> List<Command> {
  var joined = List<Command>(), from = window.from
  while from < window.to {
    run = gatherable_part(window, from)
    for command in gather(run, :with_pauses) { push_or_join(edit joined, command) }
    from = run.to
  }

  joined
}

// A run that starts with period `from`, can be gathered, and couldn't with one more period. A
// single period always can. The step doubles and halves, since adding one period at a time would be
// quadratic in a long window.
fn gatherable_part(window: Run, from: Size) -> Run {
  var to = from + 1, step = 1
  while step > 0 and to < window.to {
    step = min(step, window.to - to)
    longer = window.part(from, to + step)
    if commands_hold(gather(longer, :with_pauses), longer) {
      to += step
      step *= 2
    } else {
      step /= 2
    }
  }

  window.part(from, to)
}
