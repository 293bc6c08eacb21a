// Chooses which blocks to lose. A flow can't, since all of its blocks are worth the same.
import ./draft { soonest_overflow_first }
import ./timeline { Blocks, Priority, Schedule, Timeline }

// Returns the timeline without the blocks that are to be lost, so that the rest fit the limits.
// Each priority in turn keeps as many as it can. None is lost before period `first_loss`, which has
// to be early enough to allow that.
pub fn kept_blocks(timeline: Timeline, limits: [Blocks], first_loss: Size) -> Timeline {
  var kept = timeline
  for priority in timeline.priorities() {
    part = kept.down_to(priority, first_loss)
    var schedule = soonest_overflow_first(part, limits).schedule
    give_way(edit schedule, part, limits, priority, first_loss)
    for p, lost in overflows(part, schedule, limits) {
      for r in timeline.members(priority) { kept.periods[p].recorded[r] -= lost[r] }
    }
  }

  kept
}

// For each more important block that the draft loses, cancels the last one that this priority sent
// by then. The link has been busy ever since with blocks that were due no later, and the more
// important ones all fit by themselves, so they can move up into the time that's freed.
fn give_way(
  edit schedule: Schedule,
  timeline: Timeline,
  limits: [Blocks],
  priority: Priority,
  first_loss: Size,
) {
  // What each recorder sends beyond what it must, if it's to lose nothing too soon. These are its
  // last blocks, so going backward uses them up.
  var optional = List.filled_by(limits.size, r => {
    early = timeline.periods[..first_loss].sum(period => period.recorded[r])
    schedule.sent.sum(row => row[r]) - max(timeline.recorders[r].stored + early - limits[r], 0)
  })

  members = timeline.members(priority)
  losses = overflows(timeline, schedule, limits)
  var owed = 0
  for p, lost in reverse losses {
    owed += lost.sum() - members.sum(r => lost[r])
    for r in members {
      cancelable = min(schedule.sent[p][r], optional[r])
      optional[r] -= cancelable
      canceled = min(owed, cancelable)
      schedule.sent[p][r] -= canceled
      owed -= canceled
    }
  }
}

// For each period, the blocks that each recorder has no room for.
fn overflows(timeline: Timeline, schedule: Schedule, limits: [Blocks]) -> List<List<Int>> {
  var levels = timeline.recorders.map(recorder => Int(recorder.stored)), rows = List<List<Int>>()
  for p, period in timeline.periods {
    var row = List<Int>()
    for r, limit in limits {
      backlog = levels[r] + period.recorded[r] - schedule.sent[p][r]
      levels[r] = min(backlog, limit)
      row.push(backlog - levels[r])
    }

    rows.push(row)
  }

  rows
}
