// Turns the new plan's amounts, which come period by period, into commands for each window.
import ./best_plan { BestPlan }
import ./command_checks { Amounts, carry_out }
import ./commands { Command, WindowCommands, ticks_at }
import ./legacy { Span }
import ./plan { Plan, are_consecutive }
import ./timeline { Timeline }
import ./volumes { periods_during }

// Returns every window, in order of time.
pub fn commands_for(plan: Plan, timeline: Timeline, new_plan: BestPlan) -> List<WindowCommands> {
  proved require are_consecutive(timeline.periods)

  BestPlan { schedule, accounts, .. } = new_plan
  amounts = Amounts { block_bits: plan.block_bits, timeline, schedule, accounts }
  plan.windows.sorted_by(window => window.start).map(window => {
    proposed = propose(window, amounts)
    if not carry_out(proposed, window, amounts) { panic("the commands failed their check") }
    WindowCommands { window, commands: proposed }
  })
}

fn propose(window: Span, amounts: Amounts) -> List<Command> {
  proved require are_consecutive(amounts.timeline.periods)

  gathered = gather(window, amounts)
  if carry_out(gathered, window, amounts) { gathered } else { gather_in_parts(window, amounts) }
}

// One command for each recorder that sends anything, most important first.
fn gather(span: Span, amounts: Amounts) -> List<Command> {
  proved require are_consecutive(amounts.timeline.periods)

  Amounts { block_bits, timeline, schedule, .. } = amounts
  (from, to) = periods_during(timeline.periods, span.start, span.end)
  var gathered = List<Command>()
  for r in timeline.positions().sorted_by(each => timeline.recorders[each].priority) {
    blocks = schedule.sent[from..to].sum(row => row[r])
    if blocks == 0 { continue }
    start = gathered.last()?.end else ticks_at(span, span.start)
    gathered.push(Command { recorder: r, blocks, start, end: start + i128(blocks) * block_bits })
  }

  gathered
}

fn gather_in_parts(window: Span, amounts: Amounts) -> List<Command> {
  proved require are_consecutive(amounts.timeline.periods)

  var joined = List<Command>(), start = window.start
  while start < window.end {
    part = first_part(Span { ..window, start }, amounts)
    for command in gather(part, amounts) { push_or_join(edit joined, command) }
    start = part.end
  }

  joined
}

// A run of periods that can be gathered, and couldn't with one more. A single period always can.
// The step doubles and halves, since adding one period at a time would be quadratic in a long
// window.
fn first_part(span: Span, amounts: Amounts) -> Span {
  proved require are_consecutive(amounts.timeline.periods)

  periods = amounts.timeline.periods
  (from, to) = periods_during(periods, span.start, span.end)
  var last = from, step = 1
  while step > 0 and last < to - 1 {
    step = min(step, to - 1 - last)
    longer = Span { ..span, end: periods[last + step].end }
    if carry_out(gather(longer, amounts), longer, amounts) {
      last += step
      step *= 2
    } else {
      step /= 2
    }
  }

  Span { ..span, end: periods[last].end }
}

// A recorder that just carries on needs no new command.
fn push_or_join(edit joined: List<Command>, next: Command) {
  if edit joined.last() is some(last)
      and last.recorder == next.recorder
      and last.end == next.start {
    last.blocks += next.blocks
    last.end = next.end
  } else {
    joined.push(next)
  }
}
