import ./exhaustive { ShortSample, best_possible }
import ./replay { highest_fill, replay, total_lost }
import ./samples { timeline_of }

test "a window is shared so that the later peaks are level" {
  timeline = timeline_of([100, 200], [(60, [50, 50]), (0, [0, 80])])
  expect propose(timeline).schedule.sent == [[10, 50], [0, 0]]
}

test "loss is unavoidable only once two recorders have both needed the same window" {
  timeline = timeline_of([4, 4], [(3, [4, 4]), (0, [2, 0]), (0, [0, 2]), (9, [0, 0])])
  proposal = propose(timeline)
  expect proposal.evidence is :least_loss(_, first) and first.marked.size == 3
  expect proposal.schedule.sent[0] == [2, 1]
}

test "no schedule loses less, loses later or has a lower highest fill" (sample: ShortSample) {
  timeline = sample.timeline()
  best = best_possible(sample)
  Proposal { schedule, evidence } = propose(timeline)
  accounts = replay(timeline, schedule)
  highest = highest_fill(timeline, accounts)
  expect total_lost(accounts) == best.lost
  expect F64(highest.blocks) / F64(highest.capacity) == best.highest_fill

  match evidence {
    :lowest_fill(_) => expect best.first_loss is none
    :least_loss(_, first) => {
      p = first.marked.size - 1
      before = Timeline { ..timeline, periods: timeline.periods[..p] }
      expect best.first_loss == p
      expect total_lost(replay(before, Schedule { sent: schedule.sent[..p] })) == 0
    }
  }
}
