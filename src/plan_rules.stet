// The spec's rules in the plan's own terms, which are seconds, bits and names, and a proof that a
// schedule keeps them if it's possible on the plan's volumes. None of this is run.
import ./legacy { Span }
import ./plan {
  NamedObservation, Plan, are_consecutive, are_volumes_of, finished_for, is_cut_at, is_for,
  overlaps, periods_are_in_order, recorded_by, starts_or_ends_at,
}
import ./rules { is_possible, nothing_is_sent_early, produced_by, sent_by, stored_at_start }
import ./timeline { Period, Schedule, Timeline }

pub spec fn keeps_to_plan(plan: Plan, timeline: Timeline, schedule: Schedule) -> Bool {
  end = timeline.periods.size
  (every window in plan.windows {
    sent_during(timeline, schedule, window, end) * plan.block_bits
      <= (window.end - window.start) * window.rate
  })
    and sends_only_in_windows(plan, timeline, schedule)
    and every r in 0..plan.recorders.size {
      sends_nothing_early(plan, timeline, schedule, r)
        and produced_by(timeline, r, end) == stored_at_start(timeline, r) + observed_in_all(plan, r)
    }
}

// What all the recorders send in those of the first n periods that overlap the window.
spec fn sent_during(timeline: Timeline, schedule: Schedule, window: Span, n: Int) -> Int {
  if n <= 0 { return 0 }
  is_during =
    timeline.periods.get(n - 1) is some(period) and overlaps(period, window.start, window.end)
  sent = schedule.sent.get(n - 1)?.sum() else 0
  sent_during(timeline, schedule, window, n - 1) + if is_during { sent } else { 0 }
}

spec fn sends_only_in_windows(plan: Plan, timeline: Timeline, schedule: Schedule) -> Bool {
  every p, period in timeline.periods {
    schedule.sent.get(p)?.sum() == 0 or any window in plan.windows { is_inside(period, window) }
  }
}

spec fn is_inside(period: Period, window: Span) -> Bool {
  window.start <= period.start and period.end <= window.end
}

spec fn sends_nothing_early(plan: Plan, timeline: Timeline, schedule: Schedule, r: Int) -> Bool {
  every p, period in timeline.periods {
    sent_by(schedule, r, p + 1) <= stored_at_start(timeline, r) + recorded_by(plan, r, period.end)
  }
}

// The fewest blocks that hold each of recorder r's observations.
spec fn observed_in_all(plan: Plan, r: Int) -> Int {
  plan.observations.sum(observation => observed_for(plan, observation, r))
}

spec fn observed_for(plan: Plan, observation: NamedObservation, r: Int) -> Int {
  bits = (observation.end - observation.start) * observation.rate
  if is_for(plan, observation, r) { (bits + plan.block_bits - 1) / plan.block_bits } else { 0 }
}

pub proof fn possible_schedules_keep_to_plan(plan: Plan, timeline: Timeline, schedule: Schedule) {
  require are_volumes_of(timeline, plan), is_possible(timeline, schedule)
  claim keeps_to_plan(plan, timeline, schedule)

  end = timeline.periods.size
  prove every window in plan.windows {
    sent_during(timeline, schedule, window, end) * plan.block_bits
      <= (window.end - window.start) * window.rate
  } by {
    window_is_not_exceeded(plan, timeline, schedule, window, end)
  }

  prove every window in plan.windows {
    every period in timeline.periods {
      if overlaps(period, window.start, window.end) { is_inside(period, window) }
    }
  } by {
    periods_are_inside(plan, timeline, window)
  }

  prove every r in 0..plan.recorders.size { sends_nothing_early(plan, timeline, schedule, r) } by {
    prove every p, period in timeline.periods {
      sent_by(schedule, r, p + 1) <= stored_at_start(timeline, r) + recorded_by(plan, r, period.end)
    } by {
      nothing_is_sent_early(timeline, schedule, r, p + 1)
      produced_is_recorded(plan, timeline, r, p)
    }
  }

  prove every r in 0..plan.recorders.size {
    produced_by(timeline, r, end) == stored_at_start(timeline, r) + observed_in_all(plan, r)
  } by {
    everything_is_produced(plan, timeline, r)
  }
}

proof fn periods_are_inside(plan: Plan, timeline: Timeline, window: Span) {
  require are_volumes_of(timeline, plan), plan.windows.has(window)
  claim every period in timeline.periods {
    if overlaps(period, window.start, window.end) { is_inside(period, window) }
  }

  // Time is cut at both ends of the window, so no period straddles either.
  prove starts_or_ends_at(plan, window.start) and starts_or_ends_at(plan, window.end)

  cut_is_between_periods(timeline.periods, window.start)
  cut_is_between_periods(timeline.periods, window.end)
}

proof fn cut_is_between_periods(periods: [Period], time: Int) {
  require are_consecutive(periods), is_cut_at(periods, time)
  claim every period in periods { time <= period.start or period.end <= time }
  claim periods.size > 0 and periods[0].start <= time <= periods[periods.size - 1].end
}

// The first n periods send no more than the window has carried when they end.
proof fn window_is_not_exceeded(
  plan: Plan,
  timeline: Timeline,
  schedule: Schedule,
  window: Span,
  n: Int,
) {
  require are_volumes_of(timeline, plan), is_possible(timeline, schedule)
  require plan.windows.has(window), 0 <= n <= timeline.periods.size
  claim sent_during(timeline, schedule, window, n) * plan.block_bits
    <= seconds_used(timeline, window, n) * window.rate

  if n > 0 {
    window_is_not_exceeded(plan, timeline, schedule, window, n - 1)
    periods_are_inside(plan, timeline, window)

    period = timeline.periods[n - 1]
    seconds = seconds_used(timeline, window, n) - seconds_used(timeline, window, n - 1)
    sent =
      sent_during(timeline, schedule, window, n) - sent_during(timeline, schedule, window, n - 1)
    if overlaps(period, window.start, window.end) {
      prove seconds >= period.end - period.start
      prove sent <= period.downlink
      prove period.downlink * plan.block_bits <= (period.end - period.start) * window.rate
    }
  }
}

// How much of the window has gone by after n periods.
spec fn seconds_used(timeline: Timeline, window: Span, n: Int) -> Int {
  claim 0 <= result <= window.end - window.start

  period = timeline.periods.get(n - 1) else return 0
  max(min(period.end, window.end) - window.start, 0)
}

proof fn produced_is_recorded(plan: Plan, timeline: Timeline, r: Int, p: Int) {
  require are_volumes_of(timeline, plan),
    0 <= r < plan.recorders.size,
    0 <= p < timeline.periods.size
  claim produced_by(timeline, r, p + 1)
    == stored_at_start(timeline, r) + recorded_by(plan, r, timeline.periods[p].end)

  if p > 0 {
    produced_is_recorded(plan, timeline, r, p - 1)
  } else {
    observations_are_covered(plan, timeline)
    prove every observation in plan.observations {
      finished_for(plan, observation, r, timeline.periods[0].start) == 0
    }
  }
}

proof fn everything_is_produced(plan: Plan, timeline: Timeline, r: Int) {
  require are_volumes_of(timeline, plan), 0 <= r < plan.recorders.size
  claim produced_by(timeline, r, timeline.periods.size)
    == stored_at_start(timeline, r) + observed_in_all(plan, r)

  observations_are_covered(plan, timeline)
  if timeline.periods.last() is some(last) {
    produced_is_recorded(plan, timeline, r, timeline.periods.size - 1)

    // By then every observation has ended, and its last block is padded.
    prove every observation in plan.observations {
      finished_for(plan, observation, r, last.end) == observed_for(plan, observation, r)
    }
  }
}

proof fn observations_are_covered(plan: Plan, timeline: Timeline) {
  require are_volumes_of(timeline, plan)
  claim every observation in plan.observations {
    periods = timeline.periods
    periods.size > 0
      and periods[0].start <= observation.start
      and observation.end <= periods[periods.size - 1].end
  } by {
    // Both of its ends are cuts, and no cut is outside the periods.
    cut_is_between_periods(timeline.periods, observation.start)
    cut_is_between_periods(timeline.periods, observation.end)
  }
}
