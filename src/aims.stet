// The new plan's aims by priority, in the terms that the claims use. None of this is run.
import ./fill { Fill }
import ./rules {
  all_lose, capacity_of, is_possible, lost_by, peak_by, stays_within, survives, total_lost_by,
}
import ./timeline { Schedule, Timeline }

pub spec fn priority_of(timeline: Timeline, r: Int) -> Int {
  timeline.recorders.get(r)?.priority else 0
}

// What the recorders of one priority lose in all.
pub spec fn priority_loss(timeline: Timeline, schedule: Schedule, priority: Int) -> Int {
  range_list(0, timeline.recorders.size).sum(r => {
    if priority_of(timeline, r) == priority {
      lost_by(timeline, schedule, r, timeline.periods.size)
    } else {
      0
    }
  })
}

// Aim 1: no schedule loses fewer blocks of one priority without losing more of a more important
// one.
pub spec fn saves_important_blocks(timeline: Timeline, schedule: Schedule) -> Bool {
  every other: Schedule {
    every priority in 1..=9 {
      if is_possible(timeline, other) and loses_no_more(timeline, other, schedule, priority - 1) {
        priority_loss(timeline, other, priority) >= priority_loss(timeline, schedule, priority)
      }
    }
  }
}

// Whether `other` loses no more than `schedule` of each priority from 1 to `last`.
pub spec fn loses_no_more(
  timeline: Timeline,
  other: Schedule,
  schedule: Schedule,
  last: Int,
) -> Bool {
  every priority in 1..=last {
    priority_loss(timeline, other, priority) <= priority_loss(timeline, schedule, priority)
  }
}

// Whether `other` is as good by aim 1, and gets through n periods without loss.
pub spec fn is_rival(timeline: Timeline, other: Schedule, schedule: Schedule, n: Int) -> Bool {
  survives(timeline, other, n) and loses_no_more(timeline, other, schedule, 9)
}

// Aim 2, with loss: no schedule that's as good by aim 1 gets through period p.
pub spec fn rivals_lose_by(timeline: Timeline, schedule: Schedule, p: Int) -> Bool {
  every other: Schedule { not is_rival(timeline, other, schedule, p + 1) }
}

// Aim 3: each priority's fill is as low as the aims before it allow. The schedule gets through n
// periods without loss.
pub spec fn has_lowest_fills(timeline: Timeline, schedule: Schedule, n: Int) -> Bool {
  every priority in 1..=9 {
    any level: Fill { is_lowest_fill(timeline, schedule, n, priority, level) }
  }
}

pub spec fn is_lowest_fill(
  timeline: Timeline,
  schedule: Schedule,
  n: Int,
  priority: Int,
  level: Fill,
) -> Bool {
  fill_is_at_most(timeline, schedule, priority, level) and every other: Schedule {
    if ties_before(timeline, other, schedule, n, priority) {
      fill_is_at_least(timeline, other, priority, level)
    }
  }
}

// Whether `other` is as good by every aim that comes before this priority's fill. A schedule that
// loses blocks fills a recorder, and then its highest fill rules out no other.
pub spec fn ties_before(
  timeline: Timeline,
  other: Schedule,
  schedule: Schedule,
  n: Int,
  priority: Int,
) -> Bool {
  is_rival(timeline, other, schedule, n) and every level: Fill {
    (not stays_within(timeline, schedule, level) or stays_within(timeline, other, level))
      and every earlier in 1..priority {
        if fill_is_at_most(timeline, schedule, earlier, level) {
          fill_is_at_most(timeline, other, earlier, level)
        }
      }
  }
}

pub spec fn fill_is_at_most(
  timeline: Timeline,
  schedule: Schedule,
  priority: Int,
  level: Fill,
) -> Bool {
  every r in 0..timeline.recorders.size {
    peak = peak_by(timeline, schedule, r, timeline.periods.size)
    if priority_of(timeline, r) == priority { level.is_at_least(peak, capacity_of(timeline, r)) }
  }
}

pub spec fn fill_is_at_least(
  timeline: Timeline,
  schedule: Schedule,
  priority: Int,
  level: Fill,
) -> Bool {
  level.blocks == 0 or any r in 0..timeline.recorders.size {
    peak = peak_by(timeline, schedule, r, timeline.periods.size)
    priority_of(timeline, r) == priority and level.is_at_most(peak, capacity_of(timeline, r))
  }
}

// The rest of this file adds up the losses of several priorities, since that's what a bottleneck
// gives a bound on.

// What the priorities from 1 to `last` have lost after n periods.
pub spec fn lost_down_to(timeline: Timeline, schedule: Schedule, last: Int, n: Int) -> Int {
  range_list(0, timeline.recorders.size).sum(r => counted_loss(timeline, schedule, last, r, n))
}

pub spec fn counted_loss(timeline: Timeline, schedule: Schedule, last: Int, r: Int, n: Int) -> Int {
  if priority_of(timeline, r) <= last { lost_by(timeline, schedule, r, n) } else { 0 }
}

// Whether the priorities from 1 to `last` lose as few blocks between them as they can.
pub spec fn loses_least_down_to(timeline: Timeline, schedule: Schedule, last: Int) -> Bool {
  end = timeline.periods.size
  every other: Schedule {
    if is_possible(timeline, other) {
      lost_down_to(timeline, other, last, end) >= lost_down_to(timeline, schedule, last, end)
    }
  }
}

pub proof fn losses_add_up(timeline: Timeline, schedule: Schedule, last: Int) {
  claim lost_down_to(timeline, schedule, last, timeline.periods.size)
    == lost_down_to(timeline, schedule, last - 1, timeline.periods.size)
      + priority_loss(timeline, schedule, last)
}

pub proof fn no_more_in_all(timeline: Timeline, other: Schedule, schedule: Schedule, last: Int) {
  require loses_no_more(timeline, other, schedule, last)
  claim lost_down_to(timeline, other, last, timeline.periods.size)
    <= lost_down_to(timeline, schedule, last, timeline.periods.size)

  if last > 0 {
    no_more_in_all(timeline, other, schedule, last - 1)
    losses_add_up(timeline, other, last)
  }
}

// Priorities never cost a block, since the last of these sums is the total.
pub proof fn least_sums_meet_first_aim(timeline: Timeline, schedule: Schedule) {
  require every last in 0..=9 { loses_least_down_to(timeline, schedule, last) }
  claim saves_important_blocks(timeline, schedule)
  claim all_lose(
    timeline,
    total_lost_by(timeline, schedule, timeline.periods.size),
    timeline.periods.size,
  )

  end = timeline.periods.size
  prove every other: Schedule {
    lost_down_to(timeline, other, 9, end) == total_lost_by(timeline, other, end)
  }

  prove every other: Schedule {
    every priority in 1..=9 {
      if is_possible(timeline, other) and loses_no_more(timeline, other, schedule, priority - 1) {
        priority_loss(timeline, other, priority) >= priority_loss(timeline, schedule, priority)
      }
    }
  } by {
    no_more_in_all(timeline, other, schedule, priority - 1)
    losses_add_up(timeline, other, priority)
  }
}
