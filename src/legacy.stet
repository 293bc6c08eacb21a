// The old C module, which is in legacy/. legacy.c answers the port by calling it.
import json { Json }
import ./timeline { Period, Recorder, Schedule, Timeline }

pub type BlockBits = u32 where it >= 1

// Something that runs from `start` to `end`, in seconds, at `rate` bits a second.
pub data Span is Json { start: u32, end: u32, rate: u32 }
  where start < end, "end must be after start"

// `recorder` is a position in the list of recorders.
pub data Observation { recorder: Size, span: Span }

pub data TooManyBlocks {}

pub port Legacy {
  // Cuts the plan into periods, and counts their blocks. The windows mustn't overlap.
  volumes(
    block_bits: BlockBits,
    recorders: [Recorder],
    observations: [Observation],
    windows: [Span],
  ) readonly -> List<Period> fails TooManyBlocks
    require observations.all(observation => observation.recorder < recorders.size)

  // The old plan, which always sends from the fullest recorder and never looks ahead.
  fullest_first(timeline: Timeline) readonly -> Schedule
}
