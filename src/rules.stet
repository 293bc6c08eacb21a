// What a schedule does to the probe, in the terms that the claims use. None of this is run.
//
// Here r is a recorder's position, p is a period's, and n is the number of periods that have
// passed.
import ./fill { Fill }
import ./timeline { Schedule, Timeline }

pub spec fn capacity_of(timeline: Timeline, r: Int) -> Int {
  timeline.recorders.get(r)?.capacity else 0
}

pub spec fn stored_at_start(timeline: Timeline, r: Int) -> Int {
  timeline.recorders.get(r)?.stored else 0
}

pub spec fn downlink_in(timeline: Timeline, p: Int) -> Int {
  timeline.periods.get(p)?.downlink else 0
}

pub spec fn recorded_in(timeline: Timeline, r: Int, p: Int) -> Int {
  period = timeline.periods.get(p) else return 0
  period.recorded.get(r) else 0
}

pub spec fn sent_in(schedule: Schedule, r: Int, p: Int) -> Int {
  row = schedule.sent.get(p) else return 0
  row.get(r) else 0
}

// This includes what the recorder held at the start.
pub spec fn produced_by(timeline: Timeline, r: Int, n: Int) -> Int {
  if n <= 0 { return stored_at_start(timeline, r) }
  produced_by(timeline, r, n - 1) + recorded_in(timeline, r, n - 1)
}

pub spec fn sent_by(schedule: Schedule, r: Int, n: Int) -> Int {
  if n <= 0 { 0 } else { sent_by(schedule, r, n - 1) + sent_in(schedule, r, n - 1) }
}

pub spec fn stored_after(timeline: Timeline, schedule: Schedule, r: Int, n: Int) -> Int {
  claim result <= capacity_of(timeline, r)

  if n <= 0 { return stored_at_start(timeline, r) }
  change = recorded_in(timeline, r, n - 1) - sent_in(schedule, r, n - 1)
  min(stored_after(timeline, schedule, r, n - 1) + change, capacity_of(timeline, r))
}

pub spec fn lost_by(timeline: Timeline, schedule: Schedule, r: Int, n: Int) -> Int {
  claim result >= 0

  if n <= 0 { return 0 }
  change = recorded_in(timeline, r, n - 1) - sent_in(schedule, r, n - 1)
  overflow = stored_after(timeline, schedule, r, n - 1) + change - capacity_of(timeline, r)
  lost_by(timeline, schedule, r, n - 1) + max(overflow, 0)
}

pub spec fn lost_in(timeline: Timeline, schedule: Schedule, r: Int, p: Int) -> Int {
  lost_by(timeline, schedule, r, p + 1) - lost_by(timeline, schedule, r, p)
}

pub spec fn total_lost_by(timeline: Timeline, schedule: Schedule, n: Int) -> Int {
  range_list(0, timeline.recorders.size).sum(r => lost_by(timeline, schedule, r, n))
}

pub spec fn peak_by(timeline: Timeline, schedule: Schedule, r: Int, n: Int) -> Int {
  claim every earlier in 0..=n { stored_after(timeline, schedule, r, earlier) <= result }
  claim if n >= 0 {
    any earlier in 0..=n { stored_after(timeline, schedule, r, earlier) == result }
  }

  if n <= 0 { return stored_at_start(timeline, r) }
  max(peak_by(timeline, schedule, r, n - 1), stored_after(timeline, schedule, r, n))
}

pub spec fn fits_windows(timeline: Timeline, schedule: Schedule) -> Bool {
  schedule.sent.size == timeline.periods.size and every p, row in schedule.sent {
    row.size == timeline.recorders.size and row.sum() <= downlink_in(timeline, p)
  }
}

pub spec fn sends_only_what_it_has(timeline: Timeline, schedule: Schedule, r: Int) -> Bool {
  every n in 0..=timeline.periods.size { stored_after(timeline, schedule, r, n) >= 0 }
}

// Whether the probe could carry out the schedule.
pub spec fn is_possible(timeline: Timeline, schedule: Schedule) -> Bool {
  fits_windows(timeline, schedule)
    and every r in 0..timeline.recorders.size { sends_only_what_it_has(timeline, schedule, r) }
}

// Whether the schedule is possible, and gets through n periods without loss.
pub spec fn survives(timeline: Timeline, schedule: Schedule, n: Int) -> Bool {
  is_possible(timeline, schedule) and total_lost_by(timeline, schedule, n) == 0
}

// Whether every possible schedule has lost at least this many blocks after n periods.
pub spec fn all_lose(timeline: Timeline, blocks: Int, n: Int) -> Bool {
  every other: Schedule {
    if is_possible(timeline, other) { total_lost_by(timeline, other, n) >= blocks }
  }
}

// Whether no recorder ever goes above this level.
pub spec fn stays_within(timeline: Timeline, schedule: Schedule, level: Fill) -> Bool {
  every r in 0..timeline.recorders.size {
    level.is_at_least(
      peak_by(timeline, schedule, r, timeline.periods.size),
      capacity_of(timeline, r),
    )
  }
}

// Whether some recorder gets as full as this level.
pub spec fn reaches(timeline: Timeline, schedule: Schedule, level: Fill) -> Bool {
  level.blocks == 0 or any r in 0..timeline.recorders.size {
    any n in 0..=timeline.periods.size {
      level.is_at_most(stored_after(timeline, schedule, r, n), capacity_of(timeline, r))
    }
  }
}

pub spec fn is_lossless(timeline: Timeline, schedule: Schedule) -> Bool {
  is_possible(timeline, schedule) and total_lost_by(timeline, schedule, timeline.periods.size) == 0
}

// Whether every schedule that loses nothing reaches this level.
pub spec fn all_reach(timeline: Timeline, level: Fill) -> Bool {
  every other: Schedule {
    if is_lossless(timeline, other) { reaches(timeline, other, level) }
  }
}

pub spec fn has_lowest_fill(timeline: Timeline, schedule: Schedule) -> Bool {
  any level: Fill {
    stays_within(timeline, schedule, level) and all_reach(timeline, level)
  }
}

pub proof fn loss_only_grows(timeline: Timeline, schedule: Schedule, n: Int, later: Int) {
  require n <= later
  decreases later - n
  claim every r: Int {
    lost_by(timeline, schedule, r, n) <= lost_by(timeline, schedule, r, later)
  }

  claim total_lost_by(timeline, schedule, n) <= total_lost_by(timeline, schedule, later)

  if n < later { loss_only_grows(timeline, schedule, n, later - 1) }
}

pub proof fn nothing_is_sent_early(timeline: Timeline, schedule: Schedule, r: Int, n: Int) {
  require is_possible(timeline, schedule)
  require 0 <= r < timeline.recorders.size, 0 <= n <= timeline.periods.size
  claim sent_by(schedule, r, n) <= produced_by(timeline, r, n) - lost_by(timeline, schedule, r, n)

  blocks_are_conserved(timeline, schedule, r, n)
}

pub proof fn blocks_are_conserved(timeline: Timeline, schedule: Schedule, r: Int, n: Int) {
  claim produced_by(timeline, r, n)
    == sent_by(schedule, r, n)
      + stored_after(timeline, schedule, r, n)
      + lost_by(timeline, schedule, r, n)

  if n > 0 { blocks_are_conserved(timeline, schedule, r, n - 1) }
}
