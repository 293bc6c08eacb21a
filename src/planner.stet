// The new plan, which looks ahead across all the windows.
import ./bottleneck { Bottleneck }
import ./fill { Fill }
import ./network { route }
import ./timeline { Schedule, Timeline }

// Finds the schedule with the lowest highest fill, and the bottleneck that rules out any lower
// level. Returns none if even full recorders aren't enough.
//
// Each round raises the level just enough to clear the last round's bottleneck. That can't
// overshoot, and it takes far fewer flows than a binary search.
fn minimize_fill(timeline: Timeline) -> (Schedule, Bottleneck)? {
  var level = fill.empty, bottleneck = Bottleneck { marked: [] }
  loop {
    routing = route(timeline, level.limits(timeline.recorders))
    if routing.stranded == 0 { return (routing.schedule, bottleneck) }
    bottleneck = routing.bottleneck
    level = try lowest_level_to_clear(timeline, bottleneck)
  }
}

fn clears(timeline: Timeline, bottleneck: Bottleneck, level: Fill) -> Bool {
  bottleneck.excess(timeline, level.limits(timeline.recorders)) <= 0
}

// A limit only changes at a whole number of some recorder's blocks, so only those levels are tried.
fn lowest_level_to_clear(timeline: Timeline, bottleneck: Bottleneck) -> Fill? {
  if not clears(timeline, bottleneck, fill.full) { return none }

  var lowest = fill.full
  for r, recorder in timeline.recorders {
    capacity = recorder.capacity
    most = lowest.limits(timeline.recorders)[r]
    if clears(timeline, bottleneck, Fill { blocks: most, capacity }) {
      blocks = least_where(most, n => clears(timeline, bottleneck, Fill { blocks: n, capacity }))
      lowest = Fill { blocks, capacity }
    }
  }

  lowest
}

// The least number in 0..=most that passes a test, given that `most` does, and so does every number
// above one that does.
fn least_where(most: Int, passes: fn(Int) -> Bool) -> Int {
  var low = 0, high = most
  while low < high {
    middle = (low + high) / 2
    if passes(middle) { high = middle } else { low = middle + 1 }
  }

  low
}
