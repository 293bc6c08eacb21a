// Checks the planner's evidence for the aims by priority.
import ./aims {
  is_rival, loses_least_down_to, losses_add_up, lost_down_to, no_more_in_all, priority_loss,
  rivals_lose_by, saves_important_blocks, loses_no_more, counted_loss,
}
import ./bottleneck { Bottleneck, excess_is_lost_down_to, keeps_within }
import ./replay { Account, are_accounts_of }
import ./rules { all_lose, is_possible, total_lost_by }
import ./timeline { Blocks, Priority, Schedule, Timeline, least_important }

// Whether each priority that loses blocks has a bottleneck that shows that it must.
pub fn has_least_losses(
  timeline: Timeline,
  schedule: Schedule,
  accounts: [Account],
  reasons: Map<Priority, Bottleneck>,
) -> Bool {
  proved require are_accounts_of(accounts, timeline, schedule)
  claim if result {
    every last in 0..=9 { loses_least_down_to(timeline, schedule, last) }
  }

  capacities = timeline.capacities()
  for priority in 1..least_important + 1 {
    invariant every last in 0..priority { loses_least_down_to(timeline, schedule, last) }

    lost = count_lost(timeline, schedule, accounts, priority)
    if lost == count_lost(timeline, schedule, accounts, priority - 1) {
      prove loses_least_down_to(timeline, schedule, priority - 1)
      prove every other: Schedule {
        if is_possible(timeline, other) {
          lost <= lost_down_to(timeline, other, priority, timeline.periods.size)
        }
      } by {
        losses_add_up(timeline, other, priority)
      }

      continue
    }

    bottleneck = reasons.get(priority) else return false
    if bottleneck.last_priority(timeline, 0) > priority { return false }
    if bottleneck.excess(timeline, capacities) < lost { return false }
    prove every other: Schedule {
      if is_possible(timeline, other) {
        lost <= lost_down_to(timeline, other, priority, timeline.periods.size)
      }
    } by {
      excess_is_lost_down_to(bottleneck, timeline, other, capacities, priority, 0)
    }
  }

  true
}

// Whether the bottleneck shows that a schedule can't lose as little as this one, get through n
// periods without loss, and keep within the limits.
pub fn rules_out_rivals(
  timeline: Timeline,
  schedule: Schedule,
  accounts: [Account],
  n: Size,
  limits: [Blocks],
  bottleneck: Bottleneck,
) -> Bool {
  proved require are_accounts_of(accounts, timeline, schedule)
  claim if result {
    every other: Schedule {
      not (is_rival(timeline, other, schedule, n) and keeps_within(timeline, other, limits))
    }
  }

  last = bottleneck.last_priority(timeline, n)
  excess = bottleneck.excess(timeline, limits)
  lost = count_lost(timeline, schedule, accounts, last)
  prove every other: Schedule {
    if is_rival(timeline, other, schedule, n) and keeps_within(timeline, other, limits) {
      excess <= lost
    }
  } by {
    excess_is_lost_down_to(bottleneck, timeline, other, limits, last, n)
    no_more_in_all(timeline, other, schedule, last)
  }

  excess > lost
}

fn count_lost(timeline: Timeline, schedule: Schedule, accounts: [Account], last: Int) -> Int {
  proved require are_accounts_of(accounts, timeline, schedule)
  claim result == lost_down_to(timeline, schedule, last, timeline.periods.size)

  var lost = 0
  for r, account in accounts {
    invariant lost == range_list(0, r)
      .sum(each => counted_loss(timeline, schedule, last, each, timeline.periods.size))

    if timeline.recorders[r].priority <= last { lost += account.lost }
  }

  lost
}
