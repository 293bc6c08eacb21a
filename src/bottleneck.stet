// The reason that no schedule can do better, in a form that can be checked without the flow solver.
import ./timeline { Blocks, Timeline }

// Some stretches of time for each recorder: `marked[p][r]` says whether period p is in one of
// recorder r's. It may cover only the first few periods.
//
// A block that's recorded in a stretch has just three ways out. It's sent in a period that has a
// mark, it's still stored when the stretch ends, or it's lost.
pub data Bottleneck { marked: List<List<Bool>> }

fn Bottleneck.has(self, r: Int, p: Int) -> Bool {
  0 <= p < @marked.size and 0 <= r < @marked[p].size and @marked[p][r]
}

// How many of the stretches' blocks can be neither sent nor stored, if recorder r may hold
// `limits[r]`. It's zero or less if there may be room for them all.
pub fn Bottleneck.excess(self, timeline: Timeline, limits: [Blocks]) -> Int {
  require @marked.size <= timeline.periods.size, limits.size == timeline.recorders.size

  var excess = 0
  for r, recorder in timeline.recorders {
    if @has(r, 0) { excess += recorder.stored }
  }

  for p in 0..@marked.size {
    period = timeline.periods[p]
    if @marked[p].has(true) { excess -= period.downlink }
    for r, recorded in period.recorded {
      if @has(r, p) {
        excess += if @has(r, p + 1) { recorded } else { recorded - limits[r] }
      }
    }
  }

  excess
}
