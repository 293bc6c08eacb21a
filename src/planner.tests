import ./exhaustive { ShortSample, best_possible }
import ./replay { highest_fill, replay, total_lost }
import ./samples { timeline_of }

test "a window is shared so that the later peaks are level" {
  timeline = timeline_of([100, 200], [(60, [50, 50]), (0, [0, 80])])
  expect minimize_fill(timeline) is some((schedule, _)) and schedule.sent == [[10, 50], [0, 0]]
}

test "no schedule has a lower highest fill" (sample: ShortSample) {
  timeline = sample.timeline()
  best = best_possible(sample)
  (schedule, _) = minimize_fill(timeline) else {
    expect best.lost > 0
    return
  }

  accounts = replay(timeline, schedule)
  highest = highest_fill(timeline, accounts)
  expect total_lost(accounts) == 0
  expect F64(highest.blocks) / F64(highest.capacity) == best.highest_fill
}
