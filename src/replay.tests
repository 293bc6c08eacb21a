import ./legacy { Legacy }
import ./samples { Sample, timeline_of }

fn two_periods() -> Timeline { timeline_of([5, 5], [(2, [8, 0]), (9, [0, 4])]) }

test "each block is sent, stored or lost" {
  expect replay(two_periods(), Schedule { sent: [[2, 0], [4, 3]] }) == [
    Account {
      produced: 8,
      sent: 6,
      stored: 1,
      lost: 1,
      peak: 5,
      periods_before_loss: 0,
      losses: [1, 0],
      levels: [5, 1],
    },
    Account {
      produced: 4,
      sent: 3,
      stored: 1,
      lost: 0,
      peak: 1,
      periods_before_loss: 2,
      losses: [0, 0],
      levels: [0, 1],
    },
  ]
}

test "a block can't be sent before it's recorded, or after it's lost" {
  expect replay(two_periods(), Schedule { sent: [[0, 1], [0, 0]] }) fails :not_recorded
  expect replay(two_periods(), Schedule { sent: [[0, 0], [6, 0]] }) fails :not_recorded
}

test "the recorders share a window's capacity" {
  expect replay(timeline_of([5, 5], [(3, [2, 2])]), Schedule {
    sent: [[2, 2]],
  }) fails :beyond_window
}

test "a schedule has to cover every period and recorder" {
  expect replay(two_periods(), Schedule { sent: [[0, 0]] }) fails :wrong_shape
  expect replay(two_periods(), Schedule { sent: [[0, 0], [0]] }) fails :wrong_shape
}

test "the highest fill is the largest share of a capacity, and not the most blocks" {
  timeline = timeline_of([100, 10, 8], [(0, [50, 6, 1]), (6, [0, 0, 0])])
  accounts = replay(timeline, Schedule { sent: [[0, 0, 0], [0, 6, 0]] })
  expect highest_fill(timeline, accounts) == Fill { blocks: 6, capacity: 10 }
}

test "the old plan can always be carried out" (sample: Sample) {
  timeline = sample.timeline()
  expect replay(timeline, Legacy.fullest_first(timeline)).size == sample.width
}
