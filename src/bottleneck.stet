// The reason that no schedule can do better, in a form that can be checked without the flow solver.
import ./aims { counted_loss, lost_down_to, priority_of }
import ./rules {
  downlink_in, is_possible, loss_only_grows, lost_by, recorded_in, stored_after, stored_at_start,
  survives, total_lost_by,
}
import ./timeline { Blocks, Priority, Schedule, Timeline }

// Some stretches of time for each recorder: `marked[p][r]` says whether period p is in one of
// recorder r's. It may cover only the first few periods.
//
// A block that's recorded in a stretch has just three ways out. It's sent in a period that has a
// mark, it's still stored when the stretch ends, or it's lost.
pub data Bottleneck { marked: List<List<Bool>> }

fn Bottleneck.has(self, r: Int, p: Int) -> Bool {
  0 <= p < @marked.size and 0 <= r < @marked[p].size and @marked[p][r]
}

pub fn Bottleneck.stretch_count(self, r: Int) -> Int {
  var count = 0
  for p in 0..@marked.size {
    if @has(r, p) and not @has(r, p + 1) { count += 1 }
  }

  count
}

// The least important priority that's marked in period `from` or later, or 0 if none is.
pub fn Bottleneck.last_priority(self, timeline: Timeline, from: Size) -> Int {
  claim 0 <= result <= 9, @narrows_to(timeline, result, from)

  var last = 0
  for r, recorder in timeline.recorders {
    if recorder.priority > last and any p in from..@marked.size { @has(r, p) } {
      last = recorder.priority
    }
  }

  last
}

// How many of the stretches' blocks can be neither sent nor stored, if recorder r may hold
// `limits[r]`. It's zero or less if there may be room for them all.
pub fn Bottleneck.excess(self, timeline: Timeline, limits: [Blocks]) -> Int {
  require @marked.size <= timeline.periods.size, limits.size == timeline.recorders.size
  claim result == @excess_by(timeline, limits, @marked.size)

  var excess = 0
  for r, recorder in timeline.recorders {
    invariant excess == @opening(timeline, r)

    if @has(r, 0) { excess += recorder.stored }
  }

  for p in 0..@marked.size {
    period = timeline.periods[p]
    for r, recorded in period.recorded {
      invariant excess == @excess_by(timeline, limits, p) + @gain(timeline, limits, p, r)

      if @has(r, p) {
        excess += if @has(r, p + 1) { recorded } else { recorded - limits[r] }
      }
    }

    if @marked[p].has(true) { excess -= period.downlink }
  }

  excess
}

// The evidence about each priority.
pub data PriorityReasons {
  losses: Map<Priority, Bottleneck>,  // Why each that loses blocks can't lose fewer.
  fills: Map<Priority, Bottleneck>,   // Why each of the others can't be emptier.
}

// A priority that has to lose blocks has to be full, for the same reason.
pub fn PriorityReasons.why_no_emptier(self, priority: Priority) -> read Bottleneck? {
  @fills.get(priority) else @losses.get(priority)
}

// The rest of this file defines the excess for claims, and proves that it has to be lost.

spec fn Bottleneck.covers(self, r: Int, p: Int) -> Bool {
  @marked.get(p) is some(row) and row.get(r) == true
}

// The excess of the first n periods.
pub spec fn Bottleneck.excess_by(self, timeline: Timeline, limits: [Blocks], n: Int) -> Int {
  count = timeline.recorders.size
  if n <= 0 { return @opening(timeline, count) }

  has_mark = @marked.get(n - 1) is some(row) and row.has(true)
  sendable = if has_mark { downlink_in(timeline, n - 1) } else { 0 }
  @excess_by(timeline, limits, n - 1) + @gain(timeline, limits, n - 1, count) - sendable
}

// What the first `count` recorders bring to the excess at the start.
spec fn Bottleneck.opening(self, timeline: Timeline, count: Int) -> Int {
  if count <= 0 { return 0 }
  r = count - 1
  @opening(timeline, r) + if @covers(r, 0) { stored_at_start(timeline, r) } else { 0 }
}

// What the first `count` recorders add to the excess in period p.
spec fn Bottleneck.gain(self, timeline: Timeline, limits: [Blocks], p: Int, count: Int) -> Int {
  if count <= 0 { return 0 }
  r = count - 1
  storable = if @covers(r, p + 1) { 0 } else { limits.get(r) else 0 }
  @gain(timeline, limits, p, r)
    + if @covers(r, p) { recorded_in(timeline, r, p) - storable } else { 0 }
}

// What the first `count` recorders hold in an unfinished stretch after n periods, or have lost if
// their priority is from 1 to `last`.
spec fn Bottleneck.trapped(
  self,
  timeline: Timeline,
  schedule: Schedule,
  last: Int,
  n: Int,
  count: Int,
) -> Int {
  if count <= 0 { return 0 }
  r = count - 1
  held = if @covers(r, n) { stored_after(timeline, schedule, r, n) } else { 0 }
  @trapped(timeline, schedule, last, n, r) + counted_loss(timeline, schedule, last, r, n) + held
}

// Whether it marks only the priorities from 1 to `last`, from period `from` on.
pub spec fn Bottleneck.narrows_to(self, timeline: Timeline, last: Int, from: Int) -> Bool {
  every r in 0..timeline.recorders.size {
    priority_of(timeline, r) <= last or every p in from..@marked.size { not @covers(r, p) }
  }
}

// Whether the schedule is possible, and recorder r never holds more than `limits[r]`.
pub spec fn keeps_within(timeline: Timeline, schedule: Schedule, limits: [Blocks]) -> Bool {
  is_possible(timeline, schedule)
    and limits.size == timeline.recorders.size
    and every r, limit in limits {
      every n in 0..=timeline.periods.size { stored_after(timeline, schedule, r, n) <= limit }
    }
}

// Any schedule that keeps within the limits has lost the excess by the time the bottleneck ends.
pub proof fn excess_is_lost(
  bottleneck: Bottleneck,
  timeline: Timeline,
  schedule: Schedule,
  limits: [Blocks],
) {
  require keeps_within(timeline, schedule, limits), bottleneck.marked.size <= timeline.periods.size
  claim bottleneck.excess_by(timeline, limits, bottleneck.marked.size)
    <= total_lost_by(timeline, schedule, bottleneck.marked.size)

  excess_is_trapped(bottleneck, timeline, schedule, limits, 9, 0, bottleneck.marked.size)
}

// If it loses nothing while the bottleneck marks any others, the priorities from 1 to `last` lose
// all of the excess.
pub proof fn excess_is_lost_down_to(
  bottleneck: Bottleneck,
  timeline: Timeline,
  schedule: Schedule,
  limits: [Blocks],
  last: Int,
  from: Int,
) {
  require keeps_within(timeline, schedule, limits), bottleneck.marked.size <= timeline.periods.size
  require bottleneck.narrows_to(timeline, last, from), survives(timeline, schedule, from)
  claim bottleneck.excess_by(timeline, limits, bottleneck.marked.size)
    <= lost_down_to(timeline, schedule, last, timeline.periods.size)

  n = bottleneck.marked.size
  excess_is_trapped(bottleneck, timeline, schedule, limits, last, from, n)
}

proof fn excess_is_trapped(
  bottleneck: Bottleneck,
  timeline: Timeline,
  schedule: Schedule,
  limits: [Blocks],
  last: Int,
  from: Int,
  n: Int,
) {
  require keeps_within(timeline, schedule, limits),
    0 <= n <= bottleneck.marked.size <= timeline.periods.size
  require bottleneck.narrows_to(timeline, last, from), survives(timeline, schedule, from)
  claim bottleneck.excess_by(timeline, limits, n)
    <= bottleneck.trapped(timeline, schedule, last, n, limits.size)

  if n > 0 {
    excess_is_trapped(bottleneck, timeline, schedule, limits, last, from, n - 1)
    if n <= from { loss_only_grows(timeline, schedule, n, from) }
    gain_is_trapped_or_sent(bottleneck, timeline, schedule, limits, last, n - 1, limits.size)
  }
}

proof fn gain_is_trapped_or_sent(
  bottleneck: Bottleneck,
  timeline: Timeline,
  schedule: Schedule,
  limits: [Blocks],
  last: Int,
  p: Int,
  count: Int,
) {
  require keeps_within(timeline, schedule, limits), 0 <= count <= limits.size
  require 0 <= p < bottleneck.marked.size <= timeline.periods.size
  require every r in 0..limits.size {
    if bottleneck.covers(r, p) {
      priority_of(timeline, r) <= last or lost_by(timeline, schedule, r, p + 1) == 0
    }
  }

  claim bottleneck.trapped(timeline, schedule, last, p, count)
      + bottleneck.gain(timeline, limits, p, count)
    <= bottleneck.trapped(timeline, schedule, last, p + 1, count)
      + if bottleneck.marked[p].has(true) { schedule.sent[p][..count].sum() } else { 0 }

  if count > 0 {
    gain_is_trapped_or_sent(bottleneck, timeline, schedule, limits, last, p, count - 1)

    r = count - 1
    held = if bottleneck.covers(r, p) { stored_after(timeline, schedule, r, p) } else { 0 }
    kept = if bottleneck.covers(r, p) { stored_after(timeline, schedule, r, p + 1) } else { 0 }
    change = if bottleneck.covers(r, p) {
      recorded_in(timeline, r, p) - schedule.sent[p][r]
    } else {
      0
    }

    prove counted_loss(timeline, schedule, last, r, p) + held + change
      <= counted_loss(timeline, schedule, last, r, p + 1) + kept
    prove 0 <= stored_after(timeline, schedule, r, p + 1) <= limits[r]
  }
}
