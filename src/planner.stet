// The new plan, which looks ahead across all the windows.
import ./allowance { Allowance, bottleneck_down_to, least_allowances, losing_priorities }
import ./bottleneck { Bottleneck, PriorityReasons }
import ./draft { soonest_overflow_first }
import ./fill { Fill }
import ./network { route }
import ./replay { highest_fill, replay }
import ./timeline { Blocks, Priority, Recorder, Schedule, Timeline, least_important }
import ./triage { kept_blocks }

// A schedule, and the evidence that no other is better.
pub data Proposal { schedule: Schedule, evidence: Evidence, reasons: PriorityReasons }

// The evidence about all the recorders together.
pub type Evidence =
  // Nothing is lost, and any lower level would leave this bottleneck with an excess.
  | lowest_fill(Bottleneck)
  // `why_unavoidable` ends with the period in which loss is unavoidable, and `survivor` gets that
  // far without any. `why_no_later` shows that the proposal's own first loss can't be put off.
  | loss_periods(why_unavoidable: Bottleneck, survivor: Schedule, why_no_later: Bottleneck)

pub fn propose(timeline: Timeline) -> Proposal {
  var proposal = minimize_fill(timeline) else minimize_loss(timeline)
  use_spare_downlink(timeline, edit proposal.schedule)
  proposal
}

// Finds the schedule with the lowest highest fill, or none if full recorders aren't enough.
//
// Each round raises the level just enough to clear the last round's bottleneck. That can't
// overshoot, and it takes far fewer flows than a binary search.
fn minimize_fill(timeline: Timeline) -> Proposal? {
  var level = fill.empty, bottleneck = Bottleneck { marked: [] }
  loop {
    limits = level.limits(timeline.recorders)
    routing = route(timeline, limits)
    if routing.stranded == 0 {
      return favor_important_recorders(timeline, routing.schedule, bottleneck)
    }

    bottleneck = routing.bottleneck
    level = try lowest_level_to_clear(timeline, bottleneck, limits, timeline.positions())
  }
}

// Lowers each priority's fill in turn, given a schedule that loses nothing, and the bottleneck that
// sets its highest fill.
fn favor_important_recorders(
  timeline: Timeline,
  take schedule: Schedule,
  take bottleneck: Bottleneck,
) -> Proposal {
  if timeline.priorities() is [only] {
    reasons = PriorityReasons { losses: Map(), fills: Map.of_pairs([(only, bottleneck)]) }
    return Proposal { schedule, evidence: :lowest_fill(bottleneck), reasons }
  }

  // The highest fill is above the flow's level if a recorder starts out fuller than that.
  accounts = replay(timeline, schedule) catch _ { panic("a flow can be carried out") }
  highest = highest_fill(timeline, accounts)

  nothing = Allowance { down_to: least_important, blocks: 0 }
  (limits, fill_reasons) = lowest_limits(timeline, highest, [nothing], timeline.periods.size)
  Proposal {
    schedule: route(timeline, limits).schedule,
    evidence: :lowest_fill(bottleneck),
    reasons: PriorityReasons { losses: Map(), fills: fill_reasons },
  }
}

// Finds a schedule in which each priority in turn loses as few blocks as it can. Then its first
// loss is as late as it can be, and then each priority's fill is as low.
fn minimize_loss(timeline: Timeline) -> Proposal {
  capacities = timeline.capacities()
  allowances = least_allowances(timeline)
  draft = soonest_overflow_first(timeline, capacities)
  unavoidable = draft.first_stranded else panic("full recorders weren't enough")
  why_unavoidable = route(timeline.through(unavoidable), capacities).bottleneck
  (first_loss, why_no_later) =
    earlier_loss(timeline, allowances, unavoidable) else (unavoidable, why_unavoidable)

  var loss_reasons = Map<Priority, Bottleneck>()
  for priority in losing_priorities(allowances) {
    loss_reasons[priority] = bottleneck_down_to(timeline, priority, capacities, 0)
  }

  (limits, fill_reasons) = lowest_limits(timeline, fill.full, allowances, first_loss)
  Proposal {
    schedule: route(kept_blocks(timeline, limits, first_loss), limits).schedule,
    evidence: :loss_periods(why_unavoidable, draft.schedule, why_no_later),
    reasons: PriorityReasons { losses: loss_reasons, fills: fill_reasons },
  }
}

// If the allowances force a loss before the period in which it's unavoidable, returns the latest
// period that it can be in, and the bottleneck that shows why.
fn earlier_loss(
  timeline: Timeline,
  allowances: [Allowance],
  unavoidable: Size,
) -> (Size, Bottleneck)? {
  capacities = timeline.capacities()
  var latest = unavoidable, tightest: Allowance? = none
  for allowance in reverse allowances {
    if allowance.is_enough(timeline, capacities, latest) { continue }
    latest = least_where(latest - 1, p => not allowance.is_enough(timeline, capacities, p + 1))
    tightest = allowance
  }

  (latest, bottleneck_down_to(timeline, (try tightest).down_to, capacities, latest + 1))
}

// What each recorder may hold, once each priority in turn has come down from the ceiling to the
// lowest level at which the allowances are enough. Also returns the bottleneck that stops each.
fn lowest_limits(
  timeline: Timeline,
  ceiling: Fill,
  allowances: [Allowance],
  first_loss: Size,
) -> (List<Blocks>, Map<Priority, Bottleneck>) {
  recorders = timeline.recorders
  var limits = ceiling.limits(recorders), reasons = Map<Priority, Bottleneck>()
  for priority in timeline.priorities() {
    // A priority that loses blocks is full, whatever the schedule.
    if losing_priorities(allowances).has(priority) { continue }

    members = timeline.members(priority)
    var level = fill.highest_of(recorders, recorders.map(recorder => recorder.stored), priority)
    for allowance in reverse allowances {
      loop {
        level.apply_to(priority, recorders, edit limits)
        if allowance.is_enough(timeline, limits, first_loss) { break }
        bottleneck = bottleneck_down_to(timeline, allowance.down_to, limits, first_loss)
        level = lowest_level_to_clear(timeline, bottleneck, limits, members, allowance.blocks)
          else panic("the allowance was enough at the ceiling")
        reasons[priority] = bottleneck
      }
    }
  }

  (limits, reasons)
}

// A flow is as content to store a block as to send it, so it may leave a window idle. This gives
// that time to the fullest recorders. No level is ever higher for it, so the schedule is still
// best.
fn use_spare_downlink(timeline: Timeline, edit schedule: Schedule) {
  recorders = timeline.recorders
  positions = timeline.positions()
  var levels = recorders.map(recorder => Int(recorder.stored))
  for p, period in timeline.periods {
    edit sent = schedule.sent[p]
    for r in positions {
      levels[r] += period.recorded[r]

      // Some of these blocks may have gone in earlier spare time.
      sent[r] = min(sent[r], levels[r])
      levels[r] -= sent[r]
    }

    var spare = period.downlink - sent.sum()
    for r in positions.sorted_by(each => -F64(levels[each]) / F64(recorders[each].capacity)) {
      extra = min(spare, levels[r])
      spare -= extra
      sent[r] += extra
      levels[r] = min(levels[r] - extra, recorders[r].capacity)
    }
  }
}

// The lowest level for the recorders in `members` that leaves an excess of at most `allowed`, while
// the others keep their limits.
//
// A limit only changes at a whole number of some recorder's blocks, so only those levels are tried.
fn lowest_level_to_clear(
  timeline: Timeline,
  bottleneck: Bottleneck,
  limits: [Blocks],
  members: [Int],
  allowed: Int = 0,
) -> Fill? {
  recorders = members.map(r => timeline.recorders[r])
  stretches = members.map(r => bottleneck.stretch_count(r))
  var unsent = bottleneck.excess(timeline, limits) - allowed
  for at, r in members { unsent += stretches[at] * limits[r] }
  if room_at(fill.full, recorders, stretches) < unsent { return none }

  var lowest = fill.full
  for r, recorder in recorders {
    capacity = recorder.capacity
    most = lowest.limits(recorders)[r]
    if room_at(Fill { blocks: most, capacity }, recorders, stretches) >= unsent {
      blocks = least_where(most, n => {
        room_at(Fill { blocks: n, capacity }, recorders, stretches) >= unsent
      })

      lowest = Fill { blocks, capacity }
    }
  }

  lowest
}

// How many of a bottleneck's blocks can stay stored, if each of its stretches ends at this level.
fn room_at(level: Fill, recorders: [Recorder], stretches: [Int]) -> Int {
  var room = 0
  for r, limit in level.limits(recorders) { room += stretches[r] * limit }
  room
}

// The least number in 0..=most that passes a test, given that `most` does, and so does every number
// above one that does.
fn least_where(most: Int, passes: fn(Int) -> Bool) -> Int {
  var low = 0, high = most
  while low < high {
    middle = (low + high) / 2
    if passes(middle) { high = middle } else { low = middle + 1 }
  }

  low
}
