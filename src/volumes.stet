// Checks the C module's volumes against the plan as it was written, so that nothing else has to
// trust the C code, or what's passed to it.
import ./legacy { BlockBits }
import ./plan {
  NamedObservation, Plan, are_recordings_of, finished_by, finished_for, are_consecutive,
  are_cuts_of, are_downlinks_of, are_volumes_of, has_downlink_of, is_cut_at, overlaps,
  starts_or_ends_at,
}
import ./timeline { Period, Timeline, periods_during }

pub fn match_plan(timeline: Timeline, plan: Plan) -> Bool {
  claim result == are_volumes_of(timeline, plan)

  timeline.recorders == plan.recorders
    and cuts_match(timeline.periods, plan)
    and downlinks_match(timeline.periods, plan)
    and every r in 0..plan.recorders.size { recordings_match(timeline, plan, r) }
}

fn cuts_match(periods: [Period], plan: Plan) -> Bool {
  claim result == are_cuts_of(periods, plan)

  for p, period in periods {
    if period.start >= period.end or (p > 0 and periods[p - 1].end != period.start) { return false }
  }

  cut_times(periods) == event_times(plan)
}

fn cut_times(periods: [Period]) -> Set<u32> {
  claim every time: u32 { result.has(time) == is_cut_at(periods, time) }

  var times = Set<u32>()
  for period in periods {
    times.add(period.start)
    times.add(period.end)
  }

  times
}

fn event_times(plan: Plan) -> Set<u32> {
  claim every time: u32 { result.has(time) == starts_or_ends_at(plan, time) }

  var times = Set<u32>()
  for window in plan.windows {
    times.add(window.start)
    times.add(window.end)
  }

  for observation in plan.observations {
    times.add(observation.start)
    times.add(observation.end)
  }

  times
}

fn downlinks_match(periods: [Period], plan: Plan) -> Bool {
  proved require are_consecutive(periods)
  claim result == are_downlinks_of(periods, plan)

  var in_contact = List.filled(periods.size, false)
  for at, window in plan.windows {
    invariant every p, period in periods {
      in_contact[p] == any done in plan.windows[..at] { overlaps(period, done.start, done.end) }
    }

    (from, to) = periods_during(periods, window.start, window.end)
    for p in from..to {
      period = periods[p]
      bits = u64(period.end - period.start) * window.rate
      if period.downlink != bits / plan.block_bits { return false }
      in_contact[p] = true
    }
  }

  every p, period in periods { period.downlink == 0 or in_contact[p] }
}

fn recordings_match(timeline: Timeline, plan: Plan, r: Size) -> Bool {
  proved require are_consecutive(timeline.periods), timeline.recorders == plan.recorders
  proved require r < plan.recorders.size
  claim result == are_recordings_of(timeline, plan, r)

  periods = timeline.periods
  var expected = List.filled(periods.size, i128(0))
  for at, observation in plan.observations {
    invariant every p, period in periods {
      expected[p]
        == plan.observations[..at].sum(done => finished_for(plan, done, r, period.end))
          - plan.observations[..at].sum(done => finished_for(plan, done, r, period.start))
    }

    if observation.recorder == plan.recorders[r].name {
      add_blocks(edit expected, periods, observation, plan.block_bits)
    }
  }

  every p, period in periods { period.recorded[r] == expected[p] }
}

// Adds the blocks that the observation finishes in each period to that period's total.
fn add_blocks(
  edit totals: List<i128>,
  periods: [Period],
  observation: NamedObservation,
  block_bits: BlockBits,
) {
  proved require are_consecutive(periods), totals.size == periods.size
  claim totals.size == periods.size
  claim every p, period in periods {
    totals[p]
      == (old totals)[p]
        + finished_by(observation, block_bits, period.end)
        - finished_by(observation, block_bits, period.start)
  }

  (from, to) = periods_during(periods, observation.start, observation.end)
  for p in from..to {
    totals[p] += count_finished(observation, block_bits, periods[p].end)
      - count_finished(observation, block_bits, periods[p].start)
  }
}

fn count_finished(observation: NamedObservation, block_bits: BlockBits, time: u32) -> i128 {
  claim result == finished_by(observation, block_bits, time)

  seconds = time.clamp(observation.start, observation.end) - observation.start
  padding = if time >= observation.end { block_bits - 1 } else { 0 }
  (u64(seconds) * observation.rate + padding) / block_bits
}
