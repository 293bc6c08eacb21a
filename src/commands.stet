// Timed commands for the probe.
import ./legacy { BlockBits, Span }

// A tick is how long a window takes to send a thousandth of a bit, so both a block and a
// millisecond last a whole number of them. Data is measured in ticks too, by how long it takes to
// send.
pub type Ticks = i128

pub fn ticks_at(window: Span, seconds: u32) -> Ticks { 1000 * (i128(seconds) * window.rate) }

pub fn ticks_per_millisecond(window: Span) -> Ticks { window.rate }

pub fn ticks_for(blocks: Int, block_bits: BlockBits) -> Ticks { 1000 * (i128(blocks) * block_bits) }

// Sends blocks without a pause. `recorder` is a position in the list of recorders.
pub data Command { recorder: Size, blocks: Int, start: Ticks, end: Ticks }

// A window that isn't safe gets a warning.
pub data WindowCommands { window: Span, commands: List<Command>, is_safe: Bool }

// A recorder that just carries on needs no new command.
pub fn push_or_join(edit joined: List<Command>, next: Command) {
  if edit joined.last() is some(last)
      and last.recorder == next.recorder
      and last.end == next.start {
    last.blocks += next.blocks
    last.end = next.end
  } else {
    joined.push(next)
  }
}
