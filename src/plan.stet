// The observation plan as it was written.
import json { Json }
import ./legacy { BlockBits, Span }
import ./rules { recorded_in }
import ./timeline { Period, Recorder, Timeline }

pub data Plan is Json {
  block_bits: BlockBits,
  recorders: List<Recorder>,
  observations: List<NamedObservation>,
  windows: List<Span>,
}

pub data NamedObservation is Json { recorder: Text, start: u32, end: u32, rate: u32 }
  where start < end, "end must be after start"

pub fn Plan.windows_in_order(self) -> List<Span> { @windows.sorted_by(window => window.start) }

// The rest of this file says what the plan's volumes are, in the terms that the claims use. None of
// it is run.

pub spec fn are_volumes_of(timeline: Timeline, plan: Plan) -> Bool {
  timeline.recorders == plan.recorders
    and are_cuts_of(timeline.periods, plan)
    and are_downlinks_of(timeline.periods, plan)
    and every r in 0..plan.recorders.size { are_recordings_of(timeline, plan, r) }
}

// Whether the periods follow one another, and are cut just where something starts or ends.
pub spec fn are_cuts_of(periods: [Period], plan: Plan) -> Bool {
  are_consecutive(periods)
    and every time: u32 { is_cut_at(periods, time) == starts_or_ends_at(plan, time) }
}

pub spec fn are_consecutive(periods: [Period]) -> Bool {
  every p, period in periods {
    period.start < period.end and (p == 0 or periods[p - 1].end == period.start)
  }
}

pub spec fn is_cut_at(periods: [Period], time: Int) -> Bool {
  any period in periods { period.start == time or period.end == time }
}

pub spec fn starts_or_ends_at(plan: Plan, time: Int) -> Bool {
  (any window in plan.windows { window.start == time or window.end == time })
    or any observation in plan.observations { observation.start == time or observation.end == time }
}

pub spec fn overlaps(period: Period, start: Int, end: Int) -> Bool {
  start < period.end and period.start < end
}

// Whether each period of a window carries the whole blocks that fit in its own seconds, and the
// other periods carry none.
pub spec fn are_downlinks_of(periods: [Period], plan: Plan) -> Bool {
  (every window in plan.windows { has_downlink_of(periods, window, plan.block_bits) })
    and every period in periods {
      period.downlink == 0
        or any window in plan.windows { overlaps(period, window.start, window.end) }
    }
}

pub spec fn has_downlink_of(periods: [Period], window: Span, block_bits: BlockBits) -> Bool {
  every period in periods {
    if overlaps(period, window.start, window.end) {
      period.downlink == (period.end - period.start) * window.rate / block_bits
    }
  }
}

// Whether each of recorder r's blocks is in the period in which its last bit is recorded.
pub spec fn are_recordings_of(timeline: Timeline, plan: Plan, r: Int) -> Bool {
  every p, period in timeline.periods {
    recorded_in(timeline, r, p)
      == recorded_by(plan, r, period.end) - recorded_by(plan, r, period.start)
  }
}

// The blocks that recorder r's observations have finished by this time.
pub spec fn recorded_by(plan: Plan, r: Int, time: Int) -> Int {
  plan.observations.sum(observation => finished_for(plan, observation, r, time))
}

pub spec fn finished_for(plan: Plan, observation: NamedObservation, r: Int, time: Int) -> Int {
  if is_for(plan, observation, r) { finished_by(observation, plan.block_bits, time) } else { 0 }
}

// The blocks that one observation has finished by this time. When it ends, its last one is padded.
pub spec fn finished_by(observation: NamedObservation, block_bits: BlockBits, time: Int) -> Int {
  NamedObservation { start, end, rate, .. } = observation
  if time <= start { return 0 }
  if time < end { return (time - start) * rate / block_bits }
  bits = (end - start) * rate
  bits / block_bits + if bits % block_bits == 0 { 0 } else { 1 }
}

pub spec fn is_for(plan: Plan, observation: NamedObservation, r: Int) -> Bool {
  plan.recorders.get(r) is some(recorder) and recorder.name == observation.recorder
}

// Whether each observation names just one recorder, so that none is left out or counted twice.
pub spec fn has_clear_names(plan: Plan) -> Bool {
  (every r, recorder in plan.recorders {
    every earlier in 0..r { plan.recorders[earlier].name != recorder.name }
  })
    and every observation in plan.observations {
      any recorder in plan.recorders { recorder.name == observation.recorder }
    }
}

// Whether each name shows in a table, which pads it with spaces and can't print control characters.
pub spec fn has_printable_names(plan: Plan) -> Bool {
  every recorder in plan.recorders {
    name = recorder.name
    name.size > 0
      and name[0] != ' '
      and name[name.size - 1] != ' '
      and every c in name.char_list() { 0x20 <= Int(c) < 0x7f or 0xa0 <= Int(c) }
  }
}

pub spec fn has_windows_apart(plan: Plan) -> Bool {
  in_order = plan.windows_in_order()
  every at in 1..in_order.size { in_order[at - 1].end <= in_order[at].start }
}

pub proof fn periods_are_in_order(periods: [Period]) {
  require are_consecutive(periods)
  claim every p in 0..periods.size {
    every later in p + 1..periods.size { periods[p].end <= periods[later].start }
  }

  if periods.size > 0 { periods_are_in_order(periods[..periods.size - 1]) }
}
