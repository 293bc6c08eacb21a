// What playback works on: a run of one window's periods, and what the new plan does in them.
import ./commands { Ticks, ticks_at, ticks_for, ticks_per_millisecond }
import ./legacy { BlockBits, Span }
import ./plan { are_consecutive, overlaps, periods_are_in_order }
import ./replay { Account, are_accounts_of }
import ./timeline { Period, Schedule, Timeline, periods_during }

// What the commands have to carry out: a schedule, and the accounts from its replay.
pub data ReplayedSchedule {
  block_bits: BlockBits,
  timeline: read Timeline,
  schedule: read Schedule,
  accounts: [Account],
}

pub spec fn ReplayedSchedule.is_checked(self) -> Bool {
  are_consecutive(@timeline.periods) and are_accounts_of(@accounts, @timeline, @schedule)
}

// The timeline's periods `from..to`, which are all or part of a window.
pub type Run {
  pub readonly replayed: ReplayedSchedule,
  pub readonly from: Size,
  pub readonly to: Size,
  pub readonly span: Span,  // The run's own start and end, and its window's rate.
}
  claim @replayed.is_checked()
  claim @from <= @replayed.timeline.periods.size and @to <= @replayed.timeline.periods.size
  claim every p, period in @replayed.timeline.periods {
    (@from <= p < @to) == overlaps(period, @span.start, @span.end)
  }

pub fn Run.of_window(window: Span, replayed: ReplayedSchedule) -> Run {
  proved require replayed.is_checked()

  (from, to) = periods_during(replayed.timeline.periods, window.start, window.end)
  Run { replayed, from, to, span: window }
}

// A shorter run in the same window. `from` and `to` are positions in the whole timeline.
pub fn Run.part(self, from: Size, to: Size) -> Run {
  require @from <= from < to <= @to

  periods = @replayed.timeline.periods

  // The periods are in order, so the new span overlaps no others.
  proof periods_are_in_order(periods)
  span = Span { start: periods[from].start, end: periods[to - 1].end, rate: @span.rate }
  Run { replayed: @replayed, from, to, span }
}

pub fn Run.periods(self) -> [Period] { @replayed.timeline.periods[@from..@to] }
pub fn Run.is_single_period(self) -> Bool { @to - @from == 1 }

pub fn Run.ticks_at(self, seconds: u32) -> Ticks { ticks_at(@span, seconds) }
pub fn Run.ticks_for(self, blocks: Int) -> Ticks { ticks_for(blocks, @replayed.block_bits) }
pub fn Run.millisecond(self) -> Ticks { ticks_per_millisecond(@span) }
pub fn Run.start(self) -> Ticks { @ticks_at(@span.start) }
pub fn Run.end(self) -> Ticks { @ticks_at(@span.end) }

// The blocks that the schedule has recorder r send in the run.
pub fn Run.amount(self, r: Size) -> Int { @replayed.schedule.sent[@from..@to].sum(row => row[r]) }

pub fn Run.total_amount(self) -> Int { @replayed.schedule.sent[@from..@to].sum(row => row.sum()) }

// The blocks that the replay has recorder r holding when the run begins.
pub fn Run.level_before(self, r: Size) -> Int {
  ReplayedSchedule { timeline, accounts, .. } = @replayed
  if @from == 0 { timeline.recorders[r].stored } else { accounts[r].levels[@from - 1] }
}
