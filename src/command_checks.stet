// Checks that commands carry out a schedule. They move blocks between a window's periods, so they
// can break rules that the schedule keeps.
import ./command_rules {
  all_is_sent_by_the_end, amount_during, amounts_outside_are_left_out, are_commands_for,
  are_in_order, keep_to_replay, length_of, lie_inside, start_as_printed, tick_of, ticks_from,
}
import ./commands { Command, Ticks, ticks_for }
import ./legacy { BlockBits }
import ./replay { Account }
import ./rules { blocks_are_conserved }
import ./run { ReplayedSchedule, Run }

// Whether the commands fit in the run, send its amounts, and keep to the replay at the end of each
// of its periods. What happens inside a period is left to safety.stet.
pub fn commands_hold(commands: [Command], run: Run) -> Bool {
  claim if result {
    ReplayedSchedule { block_bits, timeline, schedule, .. } = run.replayed
    are_commands_for(commands, run.span, block_bits, timeline, schedule)
  }

  fit_in(commands, run) and follow_replay(commands, run)
}

fn fit_in(commands: [Command], run: Run) -> Bool {
  claim if result {
    lie_inside(commands, run.span, run.replayed.block_bits)
      and are_in_order(commands)
      and start_as_printed(commands, run.span)
  }

  millisecond = run.millisecond()
  var free_from = run.start()
  for at, command in commands {
    invariant free_from >= tick_of(run.span, run.span.start) and are_in_order(commands[..at])

    Command { recorder, blocks, start, end } = command
    if recorder >= run.replayed.accounts.size or blocks <= 0 { return false }
    if start < free_from or end != start + run.ticks_for(blocks) { return false }
    follows_pause = at == 0 or start != commands[at - 1].end
    if follows_pause and (millisecond == 0 or start % millisecond != 0) { return false }
    free_from = end
  }

  free_from <= run.end()
}

fn follow_replay(commands: [Command], run: Run) -> Bool {
  proved require lie_inside(commands, run.span, run.replayed.block_bits), are_in_order(commands)
  proved require start_as_printed(commands, run.span)
  claim if result {
    ReplayedSchedule { block_bits, timeline, schedule, .. } = run.replayed
    are_commands_for(commands, run.span, block_bits, timeline, schedule)
  }

  Run { replayed, from, to, span } = run
  ReplayedSchedule { block_bits, timeline, schedule, accounts } = replayed

  // The earlier periods add nothing to the run's amounts.
  proof amounts_outside_are_left_out(timeline, schedule, span, 0, from)

  // How much more each recorder has sent by the commands than by the schedule.
  var leads = List.filled(accounts.size, i128(0)), now = span.start
  for p in from..to {
    // The commands have been followed up to the start of period p.
    invariant now == if p == from { span.start } else { timeline.periods[p - 1].end }
    invariant every r, lead in leads {
      lead
        == ticks_from(commands, r, tick_of(span, now))
          - length_of(amount_during(timeline, schedule, span, r, p), block_bits)
    }

    invariant every r in 0..accounts.size {
      every done in from..p {
        keep_to_replay(commands, span, block_bits, timeline, schedule, r, done)
      }
    }

    end = timeline.periods[p].end
    add_ticks(edit leads, commands, run.ticks_at(now), run.ticks_at(end))
    now = end
    for r, account in accounts {
      invariant every done in 0..r {
        keep_to_replay(commands, span, block_bits, timeline, schedule, done, p)
      }

      leads[r] -= run.ticks_for(schedule.sent[p][r])
      if not is_harmless(leads[r], account, p, block_bits) { return false }
      proof blocks_are_conserved(timeline, schedule, r, p + 1)
    }
  }

  proof amounts_outside_are_left_out(timeline, schedule, span, max(from, to), timeline.periods.size)
  proof all_is_sent_by_the_end(commands, span, block_bits)
  now == span.end and leads.all(lead => lead == 0)
}

// Adds what each recorder sends between two times to its total.
fn add_ticks(edit totals: List<i128>, commands: [Command], start: Ticks, end: Ticks) {
  proved require are_in_order(commands), every command in commands { command.start < command.end }
  proved require start <= end
  claim totals.size == (old totals).size
  claim every r, total in totals {
    total == (old totals)[r] + ticks_from(commands, r, end) - ticks_from(commands, r, start)
  }

  from = commands.partition_point(command => command.end <= start)
  to = commands.partition_point(command => command.start < end)
  for at in from..to {
    command = commands[at]
    totals[command.recorder] += min(command.end, end) - max(command.start, start)
  }
}

// Whether a recorder can be this far ahead of the schedule when period p ends.
fn is_harmless(lead: i128, account: Account, p: Size, block_bits: BlockBits) -> Bool {
  held = ticks_for(account.levels[p], block_bits) - lead
  has_same_loss = account.losses[p] == 0 or lead < ticks_for(1, block_bits)
  0 <= held <= ticks_for(account.peak, block_bits) and has_same_loss
}
