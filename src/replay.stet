// Plays a schedule through, and accounts for every block. It trusts neither planner.
import ./fill { Fill }
import ./rules {
  capacity_of, fits_windows, is_possible, lost_by, lost_in, peak_by, produced_by,
  sends_only_what_it_has, sent_by, stored_after, total_lost_by,
}
import ./timeline { Blocks, Priority, Schedule, Timeline }

// What became of one recorder's blocks.
pub data Account {
  produced: Int,
  sent: Int,
  stored: Blocks,
  lost: Int,
  peak: Blocks,               // The most that it ever held.
  periods_before_loss: Size,  // This is all of them if it lost nothing.
  losses: List<Int>,          // What it lost in each period.
  levels: List<Blocks>,       // What it held at the end of each period.
}

pub type Violation = wrong_shape | beyond_window | not_recorded

// Returns an account for each recorder.
pub fn replay(timeline: Timeline, schedule: Schedule) -> List<Account> {
  claim succeeds == is_possible(timeline, schedule)
  claim if succeeds { are_accounts_of(result, timeline, schedule) }

  // Every block is counted exactly once.
  claim if succeeds {
    every account in result {
      account.produced == account.sent + account.stored + account.lost
    }
  }

  check_windows(timeline, schedule)
  var accounts = List<Account>()
  for r in 0..timeline.recorders.size {
    invariant accounts.sum(account => account.lost)
      == range_list(0, r).sum(each => lost_by(timeline, schedule, each, timeline.periods.size))

    accounts.push(replay_recorder(timeline, schedule, r))
  }

  accounts
}

// The highest level that any recorder reached.
pub fn highest_fill(timeline: Timeline, accounts: [Account]) -> Fill {
  claim every r, account in accounts { result.is_at_least(account.peak, capacity_of(timeline, r)) }

  // It's no higher than that, since it's one recorder's own peak.
  claim result.blocks == 0 or any r, account in accounts {
    result.blocks == account.peak and result.capacity == capacity_of(timeline, r)
  }

  fill.highest_of(timeline.recorders, accounts.map(account => account.peak))
}

// The highest level that any recorder of this priority reached.
pub fn priority_fill(timeline: Timeline, accounts: [Account], priority: Priority) -> Fill {
  fill.highest_of(timeline.recorders, accounts.map(account => account.peak), priority)
}

pub fn total_lost(accounts: [Account]) -> Int { accounts.sum(account => account.lost) }

pub spec fn are_accounts_of(accounts: [Account], timeline: Timeline, schedule: Schedule) -> Bool {
  end = timeline.periods.size
  accounts.size == timeline.recorders.size
    and accounts.sum(account => account.lost) == total_lost_by(timeline, schedule, end)
    and every r, account in accounts { describes(account, timeline, schedule, r, end) }
}

// Whether this is recorder r's account after n periods.
pub spec fn describes(
  account: Account,
  timeline: Timeline,
  schedule: Schedule,
  r: Int,
  n: Int,
) -> Bool {
  account.produced == produced_by(timeline, r, n)
    and account.sent == sent_by(schedule, r, n)
    and account.stored == stored_after(timeline, schedule, r, n)
    and account.lost == lost_by(timeline, schedule, r, n)
    and account.peak == peak_by(timeline, schedule, r, n)
    and lost_by(timeline, schedule, r, account.periods_before_loss) == 0
    and account.losses.size == n
    and (every p, blocks in account.losses { blocks == lost_in(timeline, schedule, r, p) })
    and account.levels.size == n
    and every p, blocks in account.levels { blocks == stored_after(timeline, schedule, r, p + 1) }
}

fn check_windows(timeline: Timeline, schedule: Schedule) {
  claim succeeds == fits_windows(timeline, schedule)

  if schedule.sent.size != timeline.periods.size { fail Violation.wrong_shape }
  for p, row in schedule.sent {
    if row.size != timeline.recorders.size { fail Violation.wrong_shape }
    if row.sum() > timeline.periods[p].downlink { fail Violation.beyond_window }
  }
}

fn replay_recorder(timeline: Timeline, schedule: Schedule, r: Size) -> Account {
  proved require r < timeline.recorders.size, fits_windows(timeline, schedule)
  claim succeeds == sends_only_what_it_has(timeline, schedule, r)
  claim if succeeds {
    describes(result, timeline, schedule, r, timeline.periods.size)
  }

  claim if succeeds { result.produced == result.sent + result.stored + result.lost }

  recorder = timeline.recorders[r]
  start = recorder.stored
  var account = Account {
    produced: start,
    sent: 0,
    stored: start,
    lost: 0,
    peak: start,
    periods_before_loss: 0,
    losses: [],
    levels: [],
  }

  for p, period in timeline.periods {
    invariant describes(account, timeline, schedule, r, p)
    invariant account.produced == account.sent + account.stored + account.lost
    invariant every n in 0..=p { stored_after(timeline, schedule, r, n) >= 0 }

    sent = schedule.sent[p][r]
    left = account.stored + period.recorded[r] - sent
    if left < 0 { fail Violation.not_recorded }

    account.produced += period.recorded[r]
    account.sent += sent
    account.stored = min(left, recorder.capacity)
    account.lost += left - account.stored
    account.losses.push(left - account.stored)
    account.levels.push(account.stored)
    account.peak = max(account.peak, account.stored)
    if account.lost == 0 { account.periods_before_loss = p + 1 }
  }

  account
}
