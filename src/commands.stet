// Timed commands for the probe.
import ./legacy { Span }

// A time, as its seconds multiplied by a window's rate. A tick is how long that window takes to
// send one bit, so every block starts and ends on a whole tick.
pub type Ticks = i128

pub fn ticks_at(window: Span, seconds: u32) -> Ticks { i128(seconds) * window.rate }

// Sends blocks without a pause. `recorder` is a position in the list of recorders.
pub data Command { recorder: Size, blocks: Int, start: Ticks, end: Ticks }

pub data WindowCommands { window: Span, commands: List<Command> }
