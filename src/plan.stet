// The observation plan as it was written.
import json { Json }
import ./legacy { BlockBits, Span }
import ./timeline { Recorder }

pub data Plan is Json {
  block_bits: BlockBits,
  recorders: List<Recorder>,
  observations: List<NamedObservation>,
  windows: List<Span>,
}

pub data NamedObservation is Json { recorder: Text, start: u32, end: u32, rate: u32 }
  where start < end, "end must be after start"
