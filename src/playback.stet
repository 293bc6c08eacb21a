// Turns the new plan's amounts, which come period by period, into commands for each window.
import ./best_plan { BestPlan }
import ./commands { Command, WindowCommands, ticks_at }
import ./legacy { Span }
import ./plan { Plan, are_consecutive }
import ./timeline { Timeline }
import ./volumes { periods_during }

// Returns every window, in order of time.
pub fn commands_for(plan: Plan, timeline: Timeline, new_plan: BestPlan) -> List<WindowCommands> {
  proved require are_consecutive(timeline.periods)

  plan.windows.sorted_by(window => window.start).map(window => {
    WindowCommands { window, commands: gather(plan, timeline, new_plan, window) }
  })
}

// One command for each recorder that sends anything, most important first.
fn gather(plan: Plan, timeline: Timeline, new_plan: BestPlan, window: Span) -> List<Command> {
  proved require are_consecutive(timeline.periods)

  (from, to) = periods_during(timeline.periods, window.start, window.end)
  var gathered = List<Command>()
  for r in timeline.positions().sorted_by(each => timeline.recorders[each].priority) {
    blocks = new_plan.schedule.sent[from..to].sum(row => row[r])
    if blocks == 0 { continue }
    start = gathered.last()?.end else ticks_at(window, window.start)
    gathered.push(Command {
      recorder: r,
      blocks,
      start,
      end: start + i128(blocks) * plan.block_bits,
    })
  }

  gathered
}
