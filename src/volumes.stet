// Checks the C module's volumes against the plan as it was written, so that nothing else has to
// trust the C code, or what's passed to it.
import ./plan {
  Plan, are_consecutive, are_cuts_of, are_downlinks_of, are_volumes_of, has_downlink_of, is_cut_at,
  overlaps, periods_are_in_order, starts_or_ends_at,
}
import ./timeline { Period, Timeline }

pub fn match_plan(timeline: Timeline, plan: Plan) -> Bool {
  claim result == are_volumes_of(timeline, plan)

  timeline.recorders == plan.recorders
    and cuts_match(timeline.periods, plan)
    and downlinks_match(timeline.periods, plan)
}

fn cuts_match(periods: [Period], plan: Plan) -> Bool {
  claim result == are_cuts_of(periods, plan)

  for p, period in periods {
    if period.start >= period.end or (p > 0 and periods[p - 1].end != period.start) { return false }
  }

  cut_times(periods) == event_times(plan)
}

fn cut_times(periods: [Period]) -> Set<u32> {
  claim every time: u32 { result.has(time) == is_cut_at(periods, time) }

  var times = Set<u32>()
  for period in periods {
    times.add(period.start)
    times.add(period.end)
  }

  times
}

fn event_times(plan: Plan) -> Set<u32> {
  claim every time: u32 { result.has(time) == starts_or_ends_at(plan, time) }

  var times = Set<u32>()
  for window in plan.windows {
    times.add(window.start)
    times.add(window.end)
  }

  for observation in plan.observations {
    times.add(observation.start)
    times.add(observation.end)
  }

  times
}

fn downlinks_match(periods: [Period], plan: Plan) -> Bool {
  proved require are_consecutive(periods)
  claim result == are_downlinks_of(periods, plan)

  var in_contact = List.filled(periods.size, false)
  for at, window in plan.windows {
    invariant in_contact.size == periods.size
    invariant every done in plan.windows[..at] { has_downlink_of(periods, done, plan.block_bits) }
    invariant every p, period in periods {
      in_contact[p] == any done in plan.windows[..at] { overlaps(period, done.start, done.end) }
    }

    (from, to) = periods_during(periods, window.start, window.end)
    for p in from..to {
      period = periods[p]
      bits = u64(period.end - period.start) * window.rate
      if period.downlink != bits / plan.block_bits { return false }
      in_contact[p] = true
    }
  }

  every p, period in periods { period.downlink == 0 or in_contact[p] }
}

// The range of the periods that overlap this stretch of time.
fn periods_during(periods: [Period], start: u32, end: u32) -> (Size, Size) {
  proved require are_consecutive(periods)
  claim result.1 <= periods.size
  claim every p, period in periods { (result.0 <= p < result.1) == overlaps(period, start, end) }

  proof periods_are_in_order(periods)
  (
    periods.partition_point(period => period.end <= start),
    periods.partition_point(period => period.start < end),
  )
}
