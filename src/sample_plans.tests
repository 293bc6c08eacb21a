// Draws observation plans for the other tests.
import random
import ./legacy { BlockBits, Span }
import ./plan { NamedObservation, Plan }
import ./samples { RecorderCount, SamplePriorities, SampleRecorder, most_recorders }
import ./timeline { Recorder }

// What a drawn number is multiplied by. The larger ones are primes, so that blocks straddle
// periods. At the largest, times and rates come close to 32 bits, and their products to 64.
pub table Scale | seconds: u32 | rate: u32   | block_bits: u32 | blocks: Int {
  tiny          | 1            | 1           | 1               | 3
  usual         | 601          | 1009        | 2003            | 907
  huge          | 13_000_027   | 350_000_041 | 357_000_011     | 40_000_003
}

pub type Units = u32 where it <= 12
pub type BlockUnits = u32 where 1 <= it <= 12
pub data SampleSpan { wait: Units, extra_length: Units, rate: Units }

// A valid plan to generate, though at the largest scale it may have too many blocks.
pub data SamplePlan {
  scale: Scale,
  block_units: BlockUnits,
  width: RecorderCount,
  recorders: [SampleRecorder; most_recorders],
  priorities: SamplePriorities?,
  observations: List<SampleObservation>,
  windows: SampleWindows,
}

// It starts after `2 * lead + span.wait`, so that it can meet any of the first few windows.
pub data SampleObservation { recorder: u8, lead: Units, span: SampleSpan }

// Each waits for the one before it. They're listed in the order of their ranks.
pub type SampleWindows = List<SampleWindow> where it.size <= 12
pub data SampleWindow { rank: u8, span: SampleSpan }

// These aren't in alphabetical order, and some begin or are spelled like others.
const names: List<Text> = ["radar", "camera", "cam", "Radar", "mag", "ir", "dust"]

pub fn SamplePlan.plan(self) -> Plan {
  recorders = List.filled_by(@width, r => {
    SampleRecorder { stored, free } = @recorders[r]
    blocks = @scale.blocks
    Recorder {
      name: names[r],
      capacity: (stored + free) * blocks,
      stored: stored * blocks,
      priority: if @priorities is some(drawn) { drawn[r] } else { 5 },
    }
  })

  var observations = List<NamedObservation>()
  for drawn in @observations {
    if @width == 0 { break }
    Span { start, end, rate } = @span_after(2 * drawn.lead * @scale.seconds, drawn.span)
    observations.push(NamedObservation {
      recorder: names[drawn.recorder % @width],
      start,
      end,
      rate,
    })
  }

  var ranked = List<(u8, Span)>()
  for drawn in @windows {
    ranked.push((drawn.rank, @span_after(ranked.last()?.1.end else 0, drawn.span)))
  }

  windows = ranked.sorted_by(((rank, _)) => rank).map(((_, window)) => window)
  Plan { block_bits: @block_units * @scale.block_bits, recorders, observations, windows }
}

fn SamplePlan.span_after(self, time: u32, span: SampleSpan) -> Span {
  start = time + span.wait * @scale.seconds
  Span {
    start,
    end: start + (span.extra_length + 1) * @scale.seconds,
    rate: span.rate * @scale.rate,
  }
}

// Small recorders, often full or empty, whose observations overlap each other and two windows. No
// period carries more than 1,000 blocks, so none can need too many commands.
pub fn busy_plan(seed: u64) -> Plan {
  var rng = random.new(seed)
  recorders = List.filled_by(1 + rng.below(5), r => {
    capacity = 1 + rng.below(20)
    stored = [0, capacity, rng.below(capacity)][rng.below(3)]
    Recorder { name: names[r], capacity, stored, priority: 1 + rng.below(3) }
  })

  observations = List.filled_by(1 + rng.below(7), _ => {
    start = u32(rng.below(30))
    NamedObservation {
      recorder: names[rng.below(recorders.size)],
      start,
      end: start + u32(1 + rng.below(25)),
      rate: u32(rng.below(13)),
    }
  })

  middle = u32(1 + rng.below(30))
  windows: List<Span> = [
    Span { start: 0, end: middle, rate: u32(1 + rng.below(30)) },
    Span { start: middle + u32(rng.below(5)), end: middle + 25, rate: u32(1 + rng.below(30)) },
  ]

  Plan { block_bits: BlockUnits(1 + rng.below(12)), recorders, observations, windows }
}

// A day of unbroken contact, in which two recorders never stop and the others make 20 observations.
// No set of them records at close to the window's rate.
pub fn mission_day(seed: u64, block_bits: BlockBits) -> Plan {
  var rng = random.new(seed)
  recorders = names.map(name => Recorder {
    name,
    capacity: (40_000_000 + rng.below(200_000_000)) / block_bits,
    priority: 1 + rng.below(9),
  })

  var observations = names[..2].map(name => {
    NamedObservation { recorder: name, start: 0, end: 86_400, rate: 500 }
  })

  for _ in 0..20 {
    start = u32(rng.below(80_000))
    observations.push(NamedObservation {
      recorder: names[2 + rng.below(5)],
      start,
      end: start + u32(600 + rng.below(5400)),
      rate: u32(10_000 * (1 + rng.below(5))),
    })
  }

  window = Span { start: 0, end: 86_400, rate: u32(15_001 + 10_000 * rng.below(8)) }
  Plan { block_bits, recorders, observations, windows: [window] }
}
