// Checks the planner's evidence for the aims by priority.
import ./aims {
  fill_is_at_least, fill_is_at_most, has_lowest_fills, is_lowest_fill, is_rival,
  loses_least_down_to, losses_add_up, lost_down_to, no_more_in_all, ties_before,
}
import ./bottleneck { Bottleneck, PriorityReasons, excess_is_lost_down_to, keeps_within }
import ./fill { Fill }
import ./replay { Account, are_accounts_of, highest_fill, priority_fill }
import ./rules { is_possible, stays_within, stored_after }
import ./timeline { Blocks, Priority, Schedule, Timeline, least_important }

// Whether each priority that loses blocks has a bottleneck that shows that it must.
pub fn has_least_losses(
  timeline: Timeline,
  schedule: Schedule,
  accounts: [Account],
  reasons: PriorityReasons,
) -> Bool {
  proved require are_accounts_of(accounts, timeline, schedule)
  claim if result {
    every last in 0..=9 { loses_least_down_to(timeline, schedule, last) }
  }

  capacities = timeline.capacities()
  for priority in 1..least_important + 1 {
    invariant every last in 0..priority { loses_least_down_to(timeline, schedule, last) }

    lost = count_lost(timeline, schedule, accounts, priority)
    if lost == count_lost(timeline, schedule, accounts, priority - 1) {
      prove loses_least_down_to(timeline, schedule, priority - 1)
      prove every other: Schedule {
        if is_possible(timeline, other) {
          lost <= lost_down_to(timeline, other, priority, timeline.periods.size)
        }
      } by {
        losses_add_up(timeline, other, priority)
      }

      continue
    }

    bottleneck = reasons.losses.get(priority) else return false
    if bottleneck.last_priority(timeline, 0) > priority { return false }
    if bottleneck.excess(timeline, capacities) < lost { return false }
    prove every other: Schedule {
      if is_possible(timeline, other) {
        lost <= lost_down_to(timeline, other, priority, timeline.periods.size)
      }
    } by {
      excess_is_lost_down_to(bottleneck, timeline, other, capacities, priority, 0)
    }
  }

  true
}

// Whether each priority's fill is shown to be as low as it can be. The schedule gets through n
// periods without loss.
pub fn has_least_fills(
  timeline: Timeline,
  schedule: Schedule,
  accounts: [Account],
  n: Size,
  reasons: PriorityReasons,
) -> Bool {
  proved require are_accounts_of(accounts, timeline, schedule)
  claim if result { has_lowest_fills(timeline, schedule, n) }

  highest = highest_fill(timeline, accounts)
  var limits = highest.limits(timeline.recorders)
  prove stays_within(timeline, schedule, highest)
  for priority in 1..least_important + 1 {
    invariant every other: Schedule {
      if ties_before(timeline, other, schedule, n, priority) {
        keeps_within(timeline, other, limits)
      }
    }

    level = priority_fill(timeline, accounts, priority)
    prove fill_is_at_most(timeline, schedule, priority, level)
    if limits_to_beat(timeline, limits, priority, level) is some(lower) {
      bottleneck = reasons.why_no_emptier(priority) else return false
      if not rules_out_rivals(timeline, schedule, accounts, n, lower, bottleneck) { return false }
    }

    prove is_lowest_fill(timeline, schedule, n, priority, level)
    prove every other: Schedule {
      if ties_before(timeline, other, schedule, n, priority + 1) {
        ties_before(timeline, other, schedule, n, priority)
          and fill_is_at_most(timeline, other, priority, level)
      }
    }

    level.apply_to(priority, timeline.recorders, edit limits)
  }

  true
}

// Lowers the limits so that the priority stays below this level. Returns none if no schedule can do
// that, since it starts out that full.
fn limits_to_beat(
  timeline: Timeline,
  limits: [Blocks],
  priority: Priority,
  level: Fill,
) -> List<Blocks>? {
  require limits.size == timeline.recorders.size
  claim every other: Schedule {
    if keeps_within(timeline, other, limits)
        and not fill_is_at_least(timeline, other, priority, level) {
      result is some(lower) and keeps_within(timeline, other, lower)
    }
  }

  if level.blocks == 0 { return none }

  recorders = timeline.recorders
  below = level.limits_below(recorders)
  for r, recorder in recorders {
    prove every other: Schedule { stored_after(timeline, other, r, 0) == recorder.stored }
    if recorder.priority == priority and recorder.stored > below[r] { return none }
  }

  List.filled_by(limits.size, r => if recorders[r].priority == priority {
    below[r]
  } else {
    limits[r]
  })
}

// Whether the bottleneck shows that a schedule can't lose as little as this one, get through n
// periods without loss, and keep within the limits.
pub fn rules_out_rivals(
  timeline: Timeline,
  schedule: Schedule,
  accounts: [Account],
  n: Size,
  limits: [Blocks],
  bottleneck: Bottleneck,
) -> Bool {
  proved require are_accounts_of(accounts, timeline, schedule)
  claim if result {
    every other: Schedule {
      not (is_rival(timeline, other, schedule, n) and keeps_within(timeline, other, limits))
    }
  }

  last = bottleneck.last_priority(timeline, n)
  excess = bottleneck.excess(timeline, limits)
  lost = count_lost(timeline, schedule, accounts, last)
  prove every other: Schedule {
    if is_rival(timeline, other, schedule, n) and keeps_within(timeline, other, limits) {
      excess <= lost
    }
  } by {
    excess_is_lost_down_to(bottleneck, timeline, other, limits, last, n)
    no_more_in_all(timeline, other, schedule, last)
  }

  excess > lost
}

fn count_lost(timeline: Timeline, schedule: Schedule, accounts: [Account], last: Int) -> Int {
  proved require are_accounts_of(accounts, timeline, schedule)
  claim result == lost_down_to(timeline, schedule, last, timeline.periods.size)

  var lost = 0
  for r, account in accounts {
    if timeline.recorders[r].priority <= last { lost += account.lost }
  }

  lost
}
