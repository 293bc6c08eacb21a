// Timelines for the other tests.
import ./timeline { Blocks, Capacity, Period, Recorder, Timeline }

// Empty recorders, and periods of one second, each given as its downlink and what it records.
pub fn timeline_of(capacities: [Capacity], rows: [(Blocks, List<Blocks>)]) -> Timeline {
  recorders =
    List.filled_by(capacities.size, r => Recorder { name: "r{r}", capacity: capacities[r] })
  periods = List.filled_by(rows.size, p => Period {
    start: u32(p),
    end: u32(p + 1),
    downlink: rows[p].0,
    recorded: rows[p].1,
  })

  Timeline { recorders, periods }
}

pub type Few = Int where 0 <= it <= 3
pub type Several = Int where 0 <= it <= 9

// A timeline to generate. Its numbers are small, so that ties and overflows are common.
pub data Sample { recorders: [SampleRecorder; 3], periods: List<SamplePeriod> }
pub data SampleRecorder { stored: Few, free: Several } where stored + free > 0
pub data SamplePeriod { downlink: Several?, recorded: [Few; 3] }  // A gap has no downlink.

pub fn Sample.timeline(self) -> Timeline {
  recorders = List.filled_by(3, r => {
    SampleRecorder { stored, free } = @recorders[r]
    Recorder { name: "r{r}", capacity: stored + free, stored }
  })

  periods = List.filled_by(@periods.size, p => {
    SamplePeriod { downlink, recorded: [a, b, c] } = @periods[p]
    Period { start: u32(p), end: u32(p + 1), downlink: downlink else 0, recorded: [a, b, c] }
  })

  Timeline { recorders, periods }
}
