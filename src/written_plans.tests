// Short ways to write an observation plan in a test, and to turn one into JSON.
import ./legacy { BlockBits, Span }
import ./plan { NamedObservation, Plan }
import ./timeline { Blocks, Capacity, Priority, Recorder }

// With the usual size of block, a rate of 8 is one block a second.
pub fn plan_of(
  recorders: [Recorder],
  observations: [NamedObservation],
  windows: [Span],
  block_bits: BlockBits = 8,
) -> Plan {
  Plan { block_bits, recorders, observations, windows }
}

pub fn recorder(
  name: Str,
  capacity: Capacity,
  stored: Blocks = 0,
  priority: Priority = 5,
) -> Recorder {
  Recorder { name, capacity, stored, priority }
}

pub fn observation(name: Str, start: u32, end: u32, rate: u32) -> NamedObservation {
  NamedObservation { recorder: name, start, end, rate }
}

pub fn window(start: u32, end: u32, rate: u32) -> Span { Span { start, end, rate } }

// Writes the plan as README.md describes it, without the fields that have their default values.
// Names aren't escaped.
pub fn to_json(plan: Plan) -> Text {
  recorders = plan.recorders.map(recorder => {
    stored = if recorder.stored == 0 { "" } else { ", \"stored\": {recorder.stored}" }
    priority = if recorder.priority == 5 { "" } else { ", \"priority\": {recorder.priority}" }
    "\{\"name\": \"{recorder.name}\", \"capacity\": {recorder.capacity}{stored}{priority}}"
  })

  observations = plan.observations.map(observation => {
    NamedObservation { recorder, start, end, rate } = observation
    "\{\"recorder\": \"{recorder}\", \"start\": {start}, \"end\": {end}, \"rate\": {rate}}"
  })

  windows = plan.windows.map(window => {
    "\{\"rate\": {window.rate}, \"end\": {window.end}, \"start\": {window.start}}"
  })

  """
    \{
      "windows": [{windows.join(", ")}],
      "observations": [{observations.join(", ")}],
      "recorders": [{recorders.join(", ")}],
      "block_bits": {plan.block_bits}
    }
    """
}
