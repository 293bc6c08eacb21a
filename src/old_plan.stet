// Checks that the C module's schedule follows the fullest-first rule, so that the new plan is
// compared with the real old one.
import ./rules { capacity_of, fits_windows, recorded_in, sent_in, stored_after }
import ./timeline { Blocks, Schedule, Timeline }

pub spec fn is_fullest_first(timeline: Timeline, schedule: Schedule) -> Bool {
  every p in 0..timeline.periods.size { takes_from_fullest(timeline, schedule, p) }
}

// Whether period p sends all that it can, and takes each block from the recorder that's fullest
// then. A recorder only gets emptier as it sends, so it's enough to look at its last block.
spec fn takes_from_fullest(timeline: Timeline, schedule: Schedule, p: Int) -> Bool {
  count = timeline.recorders.size
  is_window_full = schedule.sent.get(p)?.sum() == timeline.periods.get(p)?.downlink
  (is_window_full or every r in 0..count { backlog_after(timeline, schedule, r, p) == 0 })
    and every r in 0..count {
      sent_in(schedule, r, p) == 0 or every other in 0..count {
        held = backlog_after(timeline, schedule, r, p) + 1
        goes_first(timeline, r, held, other, backlog_after(timeline, schedule, other, p))
      }
    }
}

// Whether the rule prefers recorder r to another, when they hold these many blocks. It compares
// their shares of capacity, and a tie goes to the one that's listed first.
spec fn goes_first(timeline: Timeline, r: Int, held: Int, other: Int, other_held: Int) -> Bool {
  share = held * capacity_of(timeline, other)
  other_share = other_held * capacity_of(timeline, r)
  share > other_share or (share == other_share and r < other)
}

// What recorder r has left after sending in period p, including any blocks that it has no room for.
spec fn backlog_after(timeline: Timeline, schedule: Schedule, r: Int, p: Int) -> Int {
  stored_after(timeline, schedule, r, p) + recorded_in(timeline, r, p) - sent_in(schedule, r, p)
}

pub fn follows_old_rule(timeline: Timeline, schedule: Schedule) -> Bool {
  proved require fits_windows(timeline, schedule)
  claim result == is_fullest_first(timeline, schedule)

  recorders = timeline.recorders
  var levels = recorders.map(recorder => Int(recorder.stored))
  for p, period in timeline.periods {
    invariant every r, level in levels { level == stored_after(timeline, schedule, r, p) }
    invariant every earlier in 0..p { takes_from_fullest(timeline, schedule, earlier) }

    sent = schedule.sent[p]
    backlog = List.filled_by(recorders.size, r => levels[r] + period.recorded[r] - sent[r])
    prove every r, blocks in backlog { blocks == backlog_after(timeline, schedule, r, p) }
    if sent.sum() != period.downlink and backlog.any(blocks => blocks != 0) { return false }
    if not were_fullest(timeline, sent, backlog) { return false }
    levels = List.filled_by(recorders.size, r => min(backlog[r], recorders[r].capacity))
  }

  true
}

// Whether each recorder that sent anything was the fullest when it sent its last block.
fn were_fullest(timeline: Timeline, sent: [Blocks], backlog: [Int]) -> Bool {
  require sent.size == backlog.size == timeline.recorders.size
  claim result == every r in 0..sent.size {
    sent[r] == 0 or every other in 0..sent.size {
      goes_first(timeline, r, backlog[r] + 1, other, backlog[other])
    }
  }

  recorders = timeline.recorders
  for r, recorder in recorders {
    if sent[r] == 0 { continue }
    for other, other_recorder in recorders {
      share = i128(backlog[r] + 1) * other_recorder.capacity
      other_share = i128(backlog[other]) * recorder.capacity
      if share < other_share or (share == other_share and r >= other) { return false }
    }
  }

  true
}
