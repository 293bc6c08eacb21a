// The best that can be done on a small timeline, found by trying every schedule. It shares no code
// with the planner or the replay.
import ./samples { Sample }

pub data Best {
  lost: Int,
  highest_fill: F64,
  first_loss: Int?,  // The first period that no schedule gets through without loss.
}

pub type ShortSample = Sample where it.width <= 4 and it.periods.size <= 6

pub fn best_possible(sample: ShortSample) -> Best {
  recorders = sample.recorders[..sample.width]
  capacities = recorders.map(recorder => recorder.stored + recorder.free)
  start = recorders.map(recorder => Int(recorder.stored))

  // For each set of levels that can be reached, the least loss, and then the lowest peak, so far.
  var reached = Map<List<Int>, (Int, F64)>(), first_loss: Int? = none
  reached[start] = (0, fullest(start, capacities))
  for p, period in sample.periods {
    var next = Map<List<Int>, (Int, F64)>()
    for levels, (lost, peak) in reached {
      backlog = List.filled_by(sample.width, r => levels[r] + period.recorded[r])
      for left in ways_to_send(backlog, period.downlink else 0) {
        kept = List.filled_by(sample.width, r => min(left[r], capacities[r]))
        score = (lost + left.sum() - kept.sum(), max(peak, fullest(kept, capacities)))
        if next.get(kept) is some(known) and known <= score { continue }
        next[kept] = score
      }
    }

    reached = next
    if first_loss is none and reached.all((_, score) => score.0 > 0) { first_loss = p }
  }

  (lost, highest_fill) =
    reached.values().min_by(score => score) else panic("sending nothing is possible")
  Best { lost, highest_fill, first_loss }
}

// What may be left of the backlog after one period.
fn ways_to_send(backlog: [Int], downlink: Int) -> List<List<Int>> {
  last = backlog.last() else return [[]]
  var ways = List<List<Int>>()
  for sent in 0..=min(last, downlink) {
    for others in ways_to_send(backlog[..backlog.size - 1], downlink - sent) {
      ways.push(others + [last - sent])
    }
  }

  ways
}

fn fullest(levels: [Int], capacities: [Int]) -> F64 {
  var highest = 0.0
  for r, level in levels { highest = max(highest, F64(level) / F64(capacities[r])) }
  highest
}
