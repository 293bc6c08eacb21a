// The best that can be done on a small timeline, found by trying every schedule. It shares no code
// with the planner or the replay.
//
// There are two searches, since neither can do the other's job.
// - `best_possible` ignores priorities, so it only has to keep one score for each set of levels.
//   That lets it try every schedule, even those that leave the link idle. It also finds the first
//   period that no schedule gets through.
// - `best_rank` judges by all of README.md's aims. Which of two schedules ends up better by those
//   can depend on what comes later, so it has to keep them all. To afford that, it leaves out those
//   that leave the link idle.
import ./samples { Sample }
import ./timeline { Schedule, Timeline }

pub data Best {
  lost: Int,
  highest_fill: F64,
  first_loss: Int?,  // The first period that no schedule gets through without loss.
}

pub type ShortSample = Sample where it.width <= 4 and it.periods.size <= 6

// The least total loss of any schedule, and then the lowest highest fill.
pub fn best_possible(sample: ShortSample) -> Best {
  recorders = sample.recorders[..sample.width]
  capacities = recorders.map(recorder => recorder.stored + recorder.free)
  start = recorders.map(recorder => Int(recorder.stored))

  // For each set of levels that can be reached, the least loss, and then the lowest peak, so far.
  var reached = Map<List<Int>, (Int, F64)>(), first_loss: Int? = none
  reached[start] = (0, fullest(start, capacities))
  for p, period in sample.periods {
    var next = Map<List<Int>, (Int, F64)>()
    for levels, (lost, peak) in reached {
      backlog = List.filled_by(sample.width, r => levels[r] + period.recorded[r])
      for left in ways_to_send(backlog, period.downlink else 0) {
        kept = List.filled_by(sample.width, r => min(left[r], capacities[r]))
        score = (lost + left.sum() - kept.sum(), max(peak, fullest(kept, capacities)))
        if next.get(kept) is some(known) and known <= score { continue }
        next[kept] = score
      }
    }

    reached = next
    if first_loss is none and reached.all((_, score) => score.0 > 0) { first_loss = p }
  }

  (lost, highest_fill) =
    reached.values().min_by(score => score) else panic("sending nothing is possible")
  Best { lost, highest_fill, first_loss }
}

// Where a schedule has got to. The losses and fills are by priority, most important first.
data Progress { levels: List<Int>, lost: [Int; 9], periods_before_loss: Int, fills: [Int; 9] }

// A lower rank is a better schedule. Its parts are README.md's aims, in order: each priority's
// loss, how soon the first loss comes, the highest fill, and each priority's fill. A schedule that
// loses fills a recorder, so the highest fill only tells apart those that don't.
pub type Rank = (List<Int>, Int, Int, List<Int>)

fn Progress.rank(self) -> Rank {
  (copy @lost[..], -@periods_before_loss, @fills.max() else 0, copy @fills[..])
}

pub fn rank_of(timeline: Timeline, schedule: Schedule) -> Rank {
  var progress = Progress(timeline)
  for p, period in timeline.periods {
    left = List.filled_by(period.recorded.size, r => {
      progress.levels[r] + period.recorded[r] - schedule.sent[p][r]
    })

    progress = progress.holding(timeline, left)
  }

  progress.rank()
}

// The best of the schedules that leave no capacity unused while a recorder holds a block.
pub fn best_rank(timeline: Timeline) -> Rank {
  var reached = Set.of([Progress(timeline)])
  for period in timeline.periods {
    var next = Set<Progress>()
    for progress in reached {
      backlog = List.filled_by(period.recorded.size, r => progress.levels[r] + period.recorded[r])
      unsent = max(backlog.sum() - period.downlink, 0)
      for left in ways_to_send(backlog, period.downlink) {
        if left.sum() == unsent { next.add(progress.holding(timeline, left)) }
      }
    }

    reached = next
  }

  reached.map(progress => progress.rank()).sorted()[0]
}

fn Progress.new(timeline: Timeline) -> Progress {
  before = Progress { levels: [], lost: [0; 9], periods_before_loss: -1, fills: [0; 9] }
  before.holding(timeline, timeline.recorders.map(recorder => Int(recorder.stored)))
}

// Every capacity up to 12 divides this, so fills are exact.
const whole_fill = 27_720

// Ends a period with this much left to store.
fn Progress.holding(self, timeline: Timeline, left: [Int]) -> Progress {
  var next = Progress { ..self, levels: [] }
  for r, recorder in timeline.recorders {
    at = recorder.priority - 1
    level = min(left[r], recorder.capacity)
    next.levels.push(level)
    next.lost[at] += left[r] - level
    next.fills[at] = max(next.fills[at], level * whole_fill / recorder.capacity)
  }

  if next.lost.sum() == 0 { next.periods_before_loss += 1 }
  next
}

// What may be left of the backlog after one period.
fn ways_to_send(backlog: [Int], downlink: Int) -> List<List<Int>> {
  last = backlog.last() else return [[]]
  var ways = List<List<Int>>()
  for sent in 0..=min(last, downlink) {
    for others in ways_to_send(backlog[..backlog.size - 1], downlink - sent) {
      ways.push(others + [last - sent])
    }
  }

  ways
}

fn fullest(levels: [Int], capacities: [Int]) -> F64 {
  var highest = 0.0
  for r, level in levels { highest = max(highest, F64(level) / F64(capacities[r])) }
  highest
}
