// A model of an observation plan's volumes, by a plain reading of it. It shares no code with the
// program.
import ./plan { Plan }
import ./timeline { Blocks, Period, max_blocks }

// The times at which something starts or ends, in order.
pub fn cuts(plan: Plan) -> List<u32> {
  var times = List<u32>()
  for window in plan.windows { times.extend([window.start, window.end]) }
  for observation in plan.observations { times.extend([observation.start, observation.end]) }
  times.sort()
  times.dedup()
  times
}

// The blocks that recorder r's observations have finished by this time.
pub fn blocks_recorded(plan: Plan, r: Size, time: u32) -> i128 {
  var blocks: i128 = 0
  for observation in plan.observations {
    if observation.recorder != plan.recorders[r].name or time <= observation.start { continue }
    bits = i128(min(time, observation.end) - observation.start) * observation.rate
    blocks += bits / plan.block_bits
    if time >= observation.end and bits % plan.block_bits > 0 { blocks += 1 }
  }

  blocks
}

// The whole blocks that the windows can carry between two times.
pub fn blocks_carried(plan: Plan, from: u32, to: u32) -> i128 {
  var bits: i128 = 0
  for window in plan.windows {
    seconds = i128(min(to, window.end)) - max(from, window.start)
    if seconds > 0 { bits += seconds * window.rate }
  }

  bits / plan.block_bits
}

// Returns none if the plan has too many blocks.
pub fn plain_periods(plan: Plan) -> List<Period>? {
  var total: i128 = 0
  for r, recorder in plan.recorders {
    total += recorder.stored + blocks_recorded(plan, r, max_blocks)
  }

  if total > max_blocks { return none }

  times = cuts(plan)
  var periods = List<Period>()
  for at in 1..times.size {
    (start, end) = (times[at - 1], times[at])
    downlink = blocks_carried(plan, start, end)
    if downlink > max_blocks { return none }
    recorded = List.filled_by(plan.recorders.size, r => {
      Blocks(blocks_recorded(plan, r, end) - blocks_recorded(plan, r, start))
    })

    periods.push(Period { start, end, downlink: Blocks(downlink), recorded })
  }

  periods
}
