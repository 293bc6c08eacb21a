// Checks that commands carry out a schedule. They move blocks between a window's periods, so they
// can break rules that the schedule keeps.
import ./commands { Command, Ticks, ticks_at }
import ./legacy { BlockBits, Span }
import ./plan { are_consecutive }
import ./replay { Account }
import ./timeline { Schedule, Timeline }
import ./volumes { periods_during }

// What the commands have to carry out: a schedule, and the accounts from its replay.
pub data Amounts {
  block_bits: BlockBits,
  timeline: read Timeline,
  schedule: read Schedule,
  accounts: [Account],
}

// `span` is a window, or a run of its periods.
pub fn carry_out(commands: [Command], span: Span, amounts: Amounts) -> Bool {
  proved require are_consecutive(amounts.timeline.periods)

  fit_in(commands, span, amounts) and follow_replay(commands, span, amounts)
}

fn fit_in(commands: [Command], span: Span, amounts: Amounts) -> Bool {
  var free_from = ticks_at(span, span.start)
  for command in commands {
    Command { recorder, blocks, start, end } = command
    if recorder >= amounts.accounts.size or blocks <= 0 { return false }
    if start < free_from or end != start + i128(blocks) * amounts.block_bits { return false }
    free_from = end
  }

  free_from <= ticks_at(span, span.end)
}

fn follow_replay(commands: [Command], span: Span, amounts: Amounts) -> Bool {
  proved require are_consecutive(amounts.timeline.periods)

  // How many more bits each recorder has sent by the commands than by the schedule.
  var leads = List.filled(amounts.accounts.size, i128(0))
  (from, to) = periods_during(amounts.timeline.periods, span.start, span.end)
  for p in from..to {
    period = amounts.timeline.periods[p]
    add_bits(edit leads, commands, ticks_at(span, period.start), ticks_at(span, period.end))
    for r, account in amounts.accounts {
      leads[r] -= i128(amounts.schedule.sent[p][r]) * amounts.block_bits
      if not is_harmless(leads[r], account, p, amounts.block_bits) { return false }
    }
  }

  leads.all(lead => lead == 0)
}

// Adds the bits that each recorder sends between two times to its total.
fn add_bits(edit totals: List<i128>, commands: [Command], start: Ticks, end: Ticks) {
  from = commands.partition_point(command => command.end <= start)
  to = commands.partition_point(command => command.start < end)
  for at in from..to {
    command = commands[at]
    totals[command.recorder] += min(command.end, end) - max(command.start, start)
  }
}

// Whether a recorder can be this many bits ahead of the schedule when period p ends.
fn is_harmless(lead: i128, account: Account, p: Size, block_bits: BlockBits) -> Bool {
  held = i128(account.levels[p]) * block_bits - lead
  has_same_loss = account.losses[p] == 0 or lead < block_bits
  0 <= held <= i128(account.peak) * block_bits and has_same_loss
}
