// Timelines for the other tests.
import random
import ./timeline { Blocks, Capacity, Period, Priority, Recorder, Timeline }

// Empty recorders, and periods of one second, each given as its downlink and what it records.
pub fn timeline_of(
  capacities: [Capacity],
  rows: [(Blocks, List<Blocks>)],
  priorities: [Priority] = [],
) -> Timeline {
  recorders = List.filled_by(capacities.size, r => Recorder {
    name: "r{r}",
    capacity: capacities[r],
    priority: priorities.get(r) else 5,
  })

  periods = List.filled_by(rows.size, p => Period {
    start: u32(p),
    end: u32(p + 1),
    downlink: rows[p].0,
    recorded: rows[p].1,
  })

  Timeline { recorders, periods }
}

// Recorders that are close to overflowing, and a link that's about fast enough for them, so that
// the aims often pull different ways.
pub fn crowded_timeline(seed: Int, width: Size, length: Size) -> Timeline {
  var rng = random.new(u64(seed))
  priority_count = 2 + rng.below(8)
  room = 2 + rng.below(8)
  recorders = List.filled_by(width, r => {
    stored = 1 + rng.below(4)
    priority = 1 + rng.below(priority_count)
    Recorder { name: "r{r}", capacity: stored + rng.below(room), stored, priority }
  })

  periods = List.filled_by(length, p => Period {
    start: u32(p),
    end: u32(p + 1),
    downlink: if p == 0 or rng.below(2) == 0 { rng.below(2 * width) } else { 0 },
    recorded: List.filled_by(width, _ => Blocks(max(rng.below(10) - 6, 0))),
  })

  Timeline { recorders, periods }
}

pub type Few = Int where 0 <= it <= 3
pub type Several = Int where 0 <= it <= 9

pub const most_recorders = 7

pub type RecorderCount = Int where 0 <= it <= most_recorders

// A timeline to generate. Its numbers are small, so that ties and overflows are common. It uses
// the first `width` recorders.
pub data Sample {
  width: RecorderCount,
  recorders: [SampleRecorder; most_recorders],
  priorities: SamplePriorities?,
  periods: List<SamplePeriod>,
}

// Without these, the recorders all have the same priority.
pub type SamplePriorities = [Priority; most_recorders]

pub data SampleRecorder { stored: Few, free: Several } where stored + free > 0

// A gap has no downlink.
pub data SamplePeriod { downlink: Several?, recorded: [Few; most_recorders] }

pub fn Sample.timeline(self) -> Timeline {
  recorders = List.filled_by(@width, r => {
    SampleRecorder { stored, free } = @recorders[r]
    priority = if @priorities is some(drawn) { drawn[r] } else { 5 }
    Recorder { name: "r{r}", capacity: stored + free, stored, priority }
  })

  periods = List.filled_by(@periods.size, p => Period {
    start: u32(p),
    end: u32(p + 1),
    downlink: @periods[p].downlink else 0,
    recorded: @periods[p].recorded[..@width].map(blocks => Blocks(blocks)),
  })

  Timeline { recorders, periods }
}
