// A first schedule, for the flow solver to start from.
//
// The solver crosses the whole network once for each length of path that it needs, and a block may
// wait for thousands of periods. So from an empty flow, its time is quadratic in the plan's length.
//
// No schedule strands fewer blocks than the draft, or starts later. It's far quicker than the
// solver, so the planner's searches use it alone wherever they need no minimum cut.
import ./timeline { Blocks, Schedule, Timeline }

// `stranded` counts the blocks that the schedule has no room for, and `first_stranded` is the
// period of the first.
pub data Draft { schedule: Schedule, stranded: Int, first_stranded: Size? }

// Always sends from the recorder that would be the first to go over its limit. A block that would
// never be in the way stays stored.
pub fn soonest_overflow_first(timeline: Timeline, limits: [Blocks]) -> Draft {
  var forecasts = List.filled_by(limits.size, r => Forecast(timeline, r, limits[r]))
  var schedule = Schedule { sent: [] }, stranded = 0, first_stranded: Size? = none
  for p, period in timeline.periods {
    schedule.sent.push(share_period(edit forecasts, p, period.downlink))
    for edit forecast in forecasts {
      overflow = forecast.overflow_in(p)
      if overflow > 0 { forecast.remove(overflow) }
      stranded += overflow
    }

    if stranded > 0 and first_stranded is none { first_stranded = p }
  }

  Draft { schedule, stranded, first_stranded }
}

// Returns what each recorder sends in period p.
fn share_period(edit forecasts: List<Forecast>, p: Size, downlink: Blocks) -> List<Blocks> {
  var sent = List.filled(forecasts.size, Blocks(0)), spare = downlink
  var waiting = Heap<(Size, Size)>()
  for r, forecast in forecasts {
    if forecast.next_overflow is some(due) { waiting.push((due, r), is_sooner) }
  }

  while spare > 0 and waiting.pop(is_sooner) is some((due, r)) {
    edit forecast = forecasts[r]
    blocks = min(spare, min(forecast.backlog_in(p), forecast.overflow_in(due)))
    sent[r] += blocks
    spare -= blocks
    forecast.remove(blocks)
    if forecast.backlog_in(p) > 0 and forecast.next_overflow is some(later) {
      waiting.push((later, r), is_sooner)
    }
  }

  sent
}

fn is_sooner(a: (Size, Size), b: (Size, Size)) -> Bool { a < b }

// What will happen to one recorder if it sends nothing more.
type Forecast {
  limit: Blocks,
  produced: List<Int>,   // The total by the end of each period.
  removed: Int = 0,      // What it has sent or lost so far.
  next_overflow: Size?,  // The first period that ends with it over its limit.
}

fn Forecast.new(timeline: Timeline, r: Size, limit: Blocks) -> Forecast {
  var total: Int = timeline.recorders[r].stored, produced = List<Int>()
  for period in timeline.periods {
    total += period.recorded[r]
    produced.push(total)
  }

  Forecast { limit, next_overflow: first_above(produced, limit), produced }
}

fn Forecast.backlog_in(self, p: Size) -> Int { @produced[p] - @removed }
fn Forecast.overflow_in(self, p: Size) -> Int { max(@backlog_in(p) - @limit, 0) }

fn Forecast.remove(edit self, blocks: Int) {
  @removed += blocks
  @next_overflow = first_above(@produced, @removed + @limit)
}

fn first_above(rising: [Int], bound: Int) -> Size? {
  at = rising.partition_point(total => total <= bound)
  if at < rising.size { at } else { none }
}
